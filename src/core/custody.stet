// How a move's items change hands.
import time { Date }
import ./item { Delivery, Item, Items, Receipt, ShipmentKind, Status }
import ./refusal { Refusal }
import ./tag { Tag }
import ./weight

pub data Signing {
  receipt: Receipt,
  tags: Set<Tag>,
  shipment_kind: ShipmentKind,
  unsettled_tags: Set<Tag>,  // Each has an unsettled claim, which holds it to its last signer.
}

// A mover takes some items of a shipment into its care, from the family or from the last mover, or
// into its own warehouse. The paper may be entered after their delivery.
pub fn sign_for(edit items: Items, signing: Signing) {
  claim succeeds == every tag in signing.tags {
    (old items).get(tag) is some(was)
      and may_sign_for(was, signing.shipment_kind, signing.receipt)
      and not signing.unsettled_tags.has(tag)
  }

  claim weight.counted(items) == weight.counted(old items)
  claim every tag, _ in items { (old items).has(tag) }

  // The mover answers for exactly the tags that it signed for, and nothing else about them changes.
  claim if succeeds {
    every tag, was in old items {
      items.get(tag)
        == if signing.tags.has(tag) { Item { ..was, last_receipt: signing.receipt } } else { was }
    }
  }

  // No signature shifts the blame for a claimed loss, or touches another shipment.
  claim every tag, was in old items {
    if signing.unsettled_tags.has(tag) or was.shipment_id != signing.receipt.shipment_id {
      items.get(tag) == was
    }
  }

  // However late the paper comes in, it hides no loss and undoes no delivery.
  claim every tag, was in old items {
    if was.status() is :missing | :delivered {
      items.get(tag) is some(now) and now.status() == was.status() and now.due_with == was.due_with
    }
  }

  // Nobody takes the blame for a thing that was already lost on the day that they signed.
  claim every tag, was in old items {
    if was.due_with is some(due) and due.signed_on < signing.receipt.signed_on {
      items.get(tag) == was
    }
  }

  Signing { receipt, tags, shipment_kind, unsettled_tags } = signing
  for tag in tags {
    item = items.get(tag) else fail Refusal { reason: :unknown_tag, tag }
    if item.shipment_id != receipt.shipment_id { fail Refusal { reason: :unknown_tag, tag } }
    check_under_way_on(tag, item, receipt.signed_on)

    // Only a warehouse's receipt makes an item stored, so it can sign for what it already holds.
    is_intake = shipment_kind == :storage and item.last_receipt?.shipment_id != receipt.shipment_id
    if item.last_receipt?.mover_id == receipt.mover_id and not is_intake {
      fail Refusal { reason: :already_signed, tag }
    }

    check_not_before_last_receipt(tag, item, receipt.signed_on)
  }

  for tag in tags {
    if unsettled_tags.has(tag) { fail Refusal { reason: :already_claimed, tag } }
  }

  for tag in tags {
    invariant every other, was in old items {
      items.get(other)
        == if tags.has(other) and not _rest.has(other) {
          Item { ..was, last_receipt: receipt }
        } else {
          was
        }
    }

    items[tag].last_receipt = receipt
  }
}

spec fn may_sign_for(item: Item, kind: ShipmentKind, receipt: Receipt) -> Bool {
  is_repeat = item.last_receipt is some(last)
    and last.mover_id == receipt.mover_id
    and (kind != :storage or last.shipment_id == receipt.shipment_id)

  item.shipment_id == receipt.shipment_id
    and receipt.signed_on <= (item.due_with?.signed_on else receipt.signed_on)
    and receipt.signed_on <= (item.came_with?.signed_on else receipt.signed_on)
    and not is_repeat
    and not is_signed_after(item, receipt.signed_on)
}

spec fn is_under_way(item: Item) -> Bool { item.due_with is none and item.came_with is none }

spec fn is_signed_after(item: Item, day: Date) -> Bool {
  item.last_receipt is some(last) and last.signed_on > day
}

pub data ReceiptVoiding {
  receipt_id: Int,
  tags: Set<Tag>,
  previous: Map<Tag, Receipt>,  // The receipt that each tag goes back to, unless it had none.
}

// Undoes a receipt that was entered by mistake.
pub fn void_receipt(edit items: Items, voiding: ReceiptVoiding) {
  claim succeeds == every tag in voiding.tags {
    (old items).get(tag) is some(was)
      and was.last_receipt?.id == voiding.receipt_id
      and is_under_way(was)
  }

  claim weight.counted(items) == weight.counted(old items)
  claim every tag, _ in items { (old items).has(tag) }
  claim if succeeds {
    every tag, was in old items {
      items.get(tag)
        == if voiding.tags.has(tag) {
          Item { ..was, last_receipt: voiding.previous.get(tag) }
        } else {
          was
        }
    }
  }

  // It never shifts the blame for a loss, or lets off a mover who signed another receipt.
  claim every tag, was in old items {
    if was.status() == :missing or was.last_receipt?.id != voiding.receipt_id {
      items.get(tag) == was
    }
  }

  ReceiptVoiding { receipt_id, tags, previous } = voiding

  // A receipt that's already voided is no item's last, and its items may have been struck since.
  for tag in tags {
    if items.get(tag)?.last_receipt?.id != receipt_id { fail Refusal { reason: :not_latest } }
  }

  for tag in tags { check_under_way(tag, items[tag]) }
  for tag, edit item in items {
    if tags.has(tag) { item.last_receipt = previous.get(tag) }
  }
}

pub data Transfer {
  shipment_id: Int,
  shipment_kind: ShipmentKind,
  tags: Set<Tag>,
  stored_tags: Set<Tag>,  // Each has been signed for on a storage shipment.
}

// Puts items on another shipment, as when they leave storage. Whoever has them still answers for
// them until the next mover signs.
pub fn transfer(edit items: Items, request: Transfer) {
  claim succeeds == every tag in request.tags {
    (old items).get(tag) is some(was)
      and is_under_way(was)
      and (not request.stored_tags.has(tag) or request.shipment_kind is :storage | :from_storage)
  }

  // Goods moved out of storage never count against the allowance twice.
  claim weight.counted(items) == weight.counted(old items)
  claim every tag, _ in items { (old items).has(tag) }
  claim if succeeds {
    every tag, was in old items {
      items.get(tag)
        == if request.tags.has(tag) {
          Item { ..was, shipment_id: request.shipment_id }
        } else {
          was
        }
    }
  }

  // What's missing or delivered stays on the shipment that its claim period belongs to.
  claim every tag, was in old items {
    if was.status() is :missing | :delivered { items.get(tag) == was }
  }

  Transfer { shipment_id, shipment_kind, tags, stored_tags } = request
  for tag in tags {
    check_under_way(tag, items.get(tag) else fail Refusal { reason: :unknown_tag, tag })
  }

  // Such a shipment's mover lists all that it loads, so stored goods would get a second tag.
  if shipment_kind is :urgent | :main {
    for tag in tags {
      if stored_tags.has(tag) { fail Refusal { reason: :stored_goods, tag } }
    }
  }

  for tag, edit item in items {
    if tags.has(tag) { item.shipment_id = shipment_id }
  }
}

pub data Arrival {
  delivery: Delivery,
  shipment_id: Int,
  tags: Set<Tag>,
  storage_ids: Set<Int>,  // The move's storage shipments.
}

// The family signs for the tags that came with a shipment. A carton may be put on the wrong truck,
// so another shipment's tags will match too, unless it's a storage one. The rest of the shipment is
// then missing.
pub fn deliver(edit items: Items, arrival: Arrival) {
  claim succeeds == may_deliver(old items, arrival)
  claim weight.counted(items) == weight.counted(old items)
  claim every tag, _ in items { (old items).has(tag) }
  claim if succeeds {
    every tag, was in old items {
      items.get(tag)
        == after_delivery(was, arrival.shipment_id, arrival.tags.has(tag), arrival.delivery)
    }
  }

  // A family that's still waiting for a shipment can report it lost, whatever its mover signed.
  spec is_awaited = any _, was in old items {
    was.shipment_id == arrival.shipment_id and was.came_with is none
  }

  spec is_first_and_in_order = every _, was in old items {
    if was.shipment_id == arrival.shipment_id {
      was.due_with is none and not is_signed_after(was, arrival.delivery.signed_on)
    }
  }

  claim if arrival.tags.is_empty() and is_awaited and is_first_and_in_order { succeeds }

  // Nothing on the shipment goes unaccounted for.
  claim if succeeds {
    every tag, was in old items {
      if was.shipment_id == arrival.shipment_id and was.status() != :delivered {
        items[tag].status() == if arrival.tags.has(tag) { Status.delivered } else { Status.missing }
      }
    }
  }

  // It doesn't use up the claim period of goods that are elsewhere, or move one that has begun.
  claim if succeeds {
    every tag, was in old items {
      if was.shipment_id != arrival.shipment_id or was.status() == :missing {
        items[tag].due_with == was.due_with
      }
    }
  }

  // Nothing is delivered twice.
  claim if succeeds {
    every tag, was in old items {
      if was.status() == :delivered {
        not arrival.tags.has(tag) and items[tag].came_with == was.came_with
      }
    }
  }

  Arrival { delivery, shipment_id, tags, .. } = arrival
  check_delivery(items, arrival)
  for tag, edit item in items {
    // The prover can do without this, but only by a long search.
    invariant every other, was in old items {
      items.get(other)
        == if _rest.has(other) {
          was
        } else {
          after_delivery(was, shipment_id, tags.has(other), delivery)
        }
    }

    if tags.has(tag) { item.came_with = delivery }
    if item.shipment_id == shipment_id and item.due_with is none { item.due_with = delivery }
  }
}

spec fn may_deliver(items: Items, arrival: Arrival) -> Bool {
  Arrival { delivery, shipment_id, tags, storage_ids } = arrival
  day = delivery.signed_on
  each_can_come = every tag in tags {
    items.get(tag) is some(item)
      and item.came_with is none
      and not is_signed_after(item, day)
      and not storage_ids.has(item.shipment_id)
  }

  is_in_order = every _, item in items {
    if item.shipment_id == shipment_id {
      not is_signed_after(item, day) and (item.due_with?.signed_on else day) <= day
    }
  }

  concerns_shipment = any tag, item in items {
    item.shipment_id == shipment_id
      and if tags.is_empty() { is_under_way(item) } else { tags.has(tag) }
  }

  each_can_come and is_in_order and concerns_shipment
}

spec fn after_delivery(was: Item, shipment_id: Int, has_come: Bool, delivery: Delivery) -> Item {
  Item {
    ..was,
    due_with: if was.shipment_id == shipment_id {
      some(was.due_with else delivery)
    } else {
      was.due_with
    },
    came_with: if has_come { some(delivery) } else { was.came_with },
  }
}

fn check_delivery(items: Items, arrival: Arrival) {
  claim succeeds == may_deliver(items, arrival)

  Arrival { delivery, shipment_id, tags, storage_ids } = arrival
  signed_on = delivery.signed_on
  for tag in tags {
    item = items.get(tag) else fail Refusal { reason: :unknown_tag, tag }
    if item.status() == :delivered { fail Refusal { reason: :already_delivered, tag } }
    check_not_before_last_receipt(tag, item, signed_on)
  }

  // Without this test, signing under the wrong shipment would declare all of that one missing.
  var is_this_shipment = false
  for tag, item in items {
    if item.shipment_id != shipment_id { continue }
    check_not_before_last_receipt(tag, item, signed_on)
    if item.due_with is some(first) and signed_on < first.signed_on {
      fail Refusal { reason: :out_of_order, tag }
    }

    is_total_loss = tags.is_empty() and item.status() is :awaiting_pickup | :in_care
    if tags.has(tag) or is_total_loss { is_this_shipment = true }
  }

  if not is_this_shipment { fail Refusal { reason: :nothing_to_deliver } }
  for tag in tags {
    if storage_ids.has(items[tag].shipment_id) { fail Refusal { reason: :in_storage, tag } }
  }
}

// Undoes a delivery that was entered by mistake.
pub fn void_delivery(edit items: Items, delivery_id: Int) {
  claim weight.counted(items) == weight.counted(old items)
  claim every tag, _ in items { (old items).has(tag) }
  claim every tag, was in old items { items.get(tag) == without_delivery(was, delivery_id) }

  for _, edit item in items {
    invariant every tag, was in old items {
      items.get(tag) == if _rest.has(tag) { was } else { without_delivery(was, delivery_id) }
    }

    if item.due_with?.id == delivery_id { item.due_with = none }
    if item.came_with?.id == delivery_id { item.came_with = none }
  }
}

spec fn without_delivery(was: Item, delivery_id: Int) -> Item {
  Item {
    ..was,
    due_with: if was.due_with?.id == delivery_id { none } else { was.due_with },
    came_with: if was.came_with?.id == delivery_id { none } else { was.came_with },
  }
}

fn check_under_way(tag: Tag, item: Item) {
  match item.status() {
    :awaiting_pickup | :in_care => {}
    :delivered => fail Refusal { reason: :already_delivered, tag }
    :missing => fail Refusal { reason: :declared_missing, tag }
  }
}

// An item counts as under way up to and including the day that it came, or should have come.
fn check_under_way_on(tag: Tag, item: Item, day: Date) {
  was_due = item.due_with is some(due) and due.signed_on < day
  had_come = item.came_with is some(came) and came.signed_on < day
  if was_due or had_come { check_under_way(tag, item) }
}

fn check_not_before_last_receipt(tag: Tag, item: Item, signed_on: Date) {
  if item.last_receipt is some(last) and signed_on < last.signed_on {
    fail Refusal { reason: :out_of_order, tag }
  }
}
