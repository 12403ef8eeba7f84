// The changes that can be made to a move's items, and the rules that every one of them keeps. A
// route can only ask for one of these, and a new case has to be proved to keep the rules too.
import ./custody { Arrival, ReceiptVoiding, Signing, Transfer }
import ./item { Item, Items }
import ./listing { Addition, Correction, Editor, Entry }
import ./tag { Tag }
import ./weight

pub type Change =
  | add(Addition)
  | correct(Correction)
  | strike(Tag, Editor)
  | sign_for(Signing)
  | void_receipt(ReceiptVoiding)
  | transfer(Transfer)
  | deliver(Arrival)
  | void_delivery(delivery_id: Int)

pub fn Change.apply(self, edit items: Items) {
  claim if succeeds { @keeps_rules(old items, items) }

  match self {
    :add(addition) => listing.add(edit items, addition)
    :correct(correction) => listing.correct(edit items, correction)
    :strike(tag, by) => listing.strike(edit items, tag, by)
    :sign_for(signing) => custody.sign_for(edit items, signing)
    :void_receipt(voiding) => custody.void_receipt(edit items, voiding)
    :transfer(transfer) => custody.transfer(edit items, transfer)
    :deliver(arrival) => custody.deliver(edit items, arrival)
    :void_delivery(delivery_id) => custody.void_delivery(edit items, delivery_id)
  }
}

pub spec fn Change.keeps_rules(self, before: Items, after: Items) -> Bool {
  new_items_are_unsigned = every tag, now in after {
    before.has(tag) or now.status() == :awaiting_pickup
  }

  only_unsigned_items_leave = every tag, was in before {
    after.has(tag) or was.status() == :awaiting_pickup
  }

  signatures_are_kept = every tag, was in before {
    if after.get(tag) is some(now) {
      @keeps_last_signer(tag, was, now)
        and @keeps_arrival(tag, was, now)
        and @keeps_claim_period(was, now)
        and @keeps_blame(tag, was, now)
        and (is_signed_too_late(was) or not is_signed_too_late(now))
    }
  }

  // Only listing adds a tag, and only a strike removes one.
  tags_are_kept = match self {
    :add(Addition { lines, .. }) => (every line in lines { after.has(line.tag) })
      and (every tag, _ in before { after.has(tag) })
      and every tag, _ in after { before.has(tag) or lines.any(line => line.tag == tag) }
    :strike(struck, _) => (every tag, _ in before { after.has(tag) == (tag != struck) })
      and every tag, _ in after { before.has(tag) }
    else => (every tag, _ in before { after.has(tag) })
      and every tag, _ in after { before.has(tag) }
  }

  lines_are_kept = every tag, was in before {
    if after.get(tag) is some(now) {
      @keeps_entry(tag, was, now) and @keeps_shipment(tag, was, now)
    }
  }

  rulings_are_kept = every tag, was in before { @keeps_ruling(tag, was, after.get(tag)) }

  // However often goods are moved, only a change to the inventory itself changes their weight.
  weight_is_kept =
    self is :add(_) | :correct(_) | :strike(_, _) or weight.counted(after) == weight.counted(before)

  new_items_are_unsigned
    and only_unsigned_items_leave
    and signatures_are_kept
    and tags_are_kept
    and lines_are_kept
    and rulings_are_kept
    and weight_is_kept
}

// An item's description, weight and exemption change only by a correction of that item.
spec fn Change.keeps_entry(self, tag: Tag, was: Item, now: Item) -> Bool {
  match self {
    :correct(correction) if correction.tag == tag => {
      Entry { description, weight_lb, is_work_equipment } = correction.entry
      entry_of(now) == (description, weight_lb, is_work_equipment)
    }
    else => entry_of(now) == entry_of(was)
  }
}

// An officer's correction marks a line for good, and nothing else does. Only an officer can then
// change what it says, or strike it.
spec fn Change.keeps_ruling(self, tag: Tag, was: Item, after: Item?) -> Bool {
  now = after else return not was.is_officer_corrected or self is :strike(_, :officer)
  match self {
    :correct(correction) if correction.tag == tag and correction.by == :officer =>
      now.is_officer_corrected
    else => now.is_officer_corrected == was.is_officer_corrected
      and (not was.is_officer_corrected or entry_of(now) == entry_of(was))
  }
}

spec fn entry_of(item: Item) -> (Text, Int, Bool) {
  (item.description, item.weight_lb, item.is_work_equipment)
}

// An item's shipment decides which delivery should include it, and only its transfer changes that.
// Stored goods are never put on an urgent or a main one, wherever they are now.
spec fn Change.keeps_shipment(self, tag: Tag, was: Item, now: Item) -> Bool {
  match self {
    :transfer(Transfer { shipment_id, shipment_kind, tags, stored_tags }) if tags.has(tag) =>
      now.shipment_id == shipment_id
        and not (stored_tags.has(tag) and shipment_kind is :urgent | :main)
    else => now.shipment_id == was.shipment_id
  }
}

// A receipt that lists an item becomes its last, and is dated no earlier than the one before.
// Voiding its last puts the one before back. Nothing else changes who answers for it.
spec fn Change.keeps_last_signer(self, tag: Tag, was: Item, now: Item) -> Bool {
  match self {
    :sign_for(Signing { receipt, tags, .. }) if tags.has(tag) => now.last_receipt == receipt
      and (was.last_receipt?.signed_on else receipt.signed_on) <= receipt.signed_on
    :void_receipt(ReceiptVoiding { receipt_id, tags, previous }) if tags.has(tag) =>
      was.last_receipt?.id == receipt_id and now.last_receipt == previous.get(tag)
    else => now.last_receipt == was.last_receipt
  }
}

// An item is delivered once, by a delivery that lists it, and stays so unless that one is voided.
// None becomes delivered while it's on a storage shipment.
spec fn Change.keeps_arrival(self, tag: Tag, was: Item, now: Item) -> Bool {
  match self {
    :deliver(Arrival { delivery, tags, storage_ids, .. }) if tags.has(tag) =>
      was.came_with is none and now.came_with == delivery and not storage_ids.has(was.shipment_id)
    :void_delivery(id) if was.came_with?.id == id => now.came_with is none
    else => now.came_with == was.came_with
  }
}

// A claim period starts with the first delivery of the item's own shipment, and only voiding that
// delivery undoes it.
spec fn Change.keeps_claim_period(self, was: Item, now: Item) -> Bool {
  match self {
    :deliver(Arrival { delivery, shipment_id, .. })
      if was.shipment_id == shipment_id and was.due_with is none => now.due_with == delivery
    :void_delivery(id) if was.due_with?.id == id => now.due_with is none
    else => now.due_with == was.due_with
  }
}

// Its last receipt is dated after it came, or should have come. No change makes that so.
spec fn is_signed_too_late(item: Item) -> Bool {
  item.last_receipt is some(last)
    and ((item.due_with is some(due) and due.signed_on < last.signed_on)
      or (item.came_with is some(came) and came.signed_on < last.signed_on))
}

// Once an item is missing or delivered, it can't be put on another shipment. Only a receipt can put
// it on another mover, and not while an unsettled claim holds it to the last one.
spec fn Change.keeps_blame(self, tag: Tag, was: Item, now: Item) -> Bool {
  may_shift =
    self is :sign_for(signing) and signing.tags.has(tag) and not signing.unsettled_tags.has(tag)
  if was.status() is :missing | :delivered {
    now.shipment_id == was.shipment_id and (may_shift or now.last_receipt == was.last_receipt)
  }
}
