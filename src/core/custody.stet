// How a move's items change hands.
import time { Date }
import ./item { Item, Items, Receipt }
import ./refusal { Refusal }
import ./tag { Tag }
import ./weight

// A mover takes these items of a shipment into its care, from the family or from the last mover.
pub fn sign_for(edit items: Items, shipment_id: Int, tags: Set<Tag>, receipt: Receipt) {
  claim weight.counted(items) == weight.counted(old items)

  // The mover answers for exactly the tags that it signed for, and nothing else about them changes.
  claim if succeeds {
    every tag, was in old items {
      items.get(tag) == if tags.has(tag) { Item { ..was, last_receipt: receipt } } else { was }
    }
  }

  // No signature shifts the blame for a loss, or touches another shipment.
  claim every tag, was in old items {
    if was.status() == :missing or was.shipment_id != shipment_id { items.get(tag) == was }
  }

  for tag in tags {
    item = items.get(tag) else fail Refusal { reason: :unknown_tag, tag }
    if item.shipment_id != shipment_id { fail Refusal { reason: :unknown_tag, tag } }
    check_under_way(tag, item)
    if item.last_receipt?.mover_id == receipt.mover_id {
      fail Refusal { reason: :already_signed, tag }
    }

    check_date(tag, item, receipt.signed_on)
  }

  for tag in tags {
    invariant every other, was in old items {
      items.get(other)
        == if tags.has(other) and not _rest.has(other) {
          Item { ..was, last_receipt: receipt }
        } else {
          was
        }
    }

    items[tag].last_receipt = receipt
  }
}

fn check_under_way(tag: Tag, item: Item) {
  match item.status() {
    :awaiting_pickup | :in_care => {}
    :delivered => fail Refusal { reason: :already_delivered, tag }
    :missing => fail Refusal { reason: :declared_missing, tag }
  }
}

fn check_date(tag: Tag, item: Item, signed_on: Date) {
  if item.last_receipt is some(last) and signed_on < last.signed_on {
    fail Refusal { reason: :out_of_order, tag }
  }
}
