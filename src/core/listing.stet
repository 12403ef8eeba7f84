// Puts items on a move's inventory, corrects them and takes them off.
import json { Json }
import ./item { Item, Items, Pounds }
import ./name { Name }
import ./refusal { Refusal }
import ./tag { Tag }

// A quota, since a summary reads all of a move's items. A large household has about a thousand.
const max_items = 10_000

// A line of an inventory, as a mover lists it.
pub data Line { tag: Tag, description: Name, weight_lb: Pounds, is_work_equipment: Bool = false }

// The part of a line that can be corrected.
pub data Entry is Json { description: Name, weight_lb: Pounds, is_work_equipment: Bool }

// Who is correcting or striking a line. For a mover, it matters whether the line is on paper:
// whether a voided receipt lists its tag, or its shipment has a delivery, voided or not.
pub type Editor = officer | mover(is_on_paper: Bool)

// Stands for the move's items that aren't loaded: how many there are, and which of the tags that
// are being listed they already have.
pub data Elsewhere { item_count: Size, taken_tags: Set<Tag> }

pub data Addition { shipment_id: Int, lines: List<Line>, elsewhere: Elsewhere }

pub fn add(edit items: Items, addition: Addition) {
  spec has_room = addition.lines.is_empty()
    or (old items).size + addition.elsewhere.item_count + addition.lines.size <= 10_000
  claim succeeds == (has_room and are_new(old items, addition.elsewhere, addition.lines))
  claim if succeeds {
    every line in addition.lines { items.get(line.tag) == unsigned(addition.shipment_id, line) }
  }

  // A tag can't be listed again, so it can't be weighed again or lose its signatures.
  claim every tag, was in old items { items.get(tag) == was }
  claim every tag, _ in items {
    (old items).has(tag) or addition.lines.any(line => line.tag == tag)
  }

  Addition { shipment_id, lines, elsewhere } = addition
  for at, Line { tag, description, weight_lb, is_work_equipment } in lines {
    invariant are_new(old items, elsewhere, lines[..at]) and items.size == (old items).size + at
    invariant every other, _ in items {
      (old items).has(other) or lines[..at].any(line => line.tag == other)
    }

    if items.has(tag) or elsewhere.taken_tags.has(tag) { fail Refusal { reason: :tag_taken, tag } }
    if items.size + elsewhere.item_count >= max_items { fail Refusal { reason: :too_many_items } }
    items[tag] = Item { shipment_id, description, weight_lb, is_work_equipment }
  }
}

spec fn are_new(items: Items, elsewhere: Elsewhere, lines: [Line]) -> Bool {
  every at, line in lines {
    not items.has(line.tag)
      and not elsewhere.taken_tags.has(line.tag)
      and every earlier in lines[..at] { earlier.tag != line.tag }
  }
}

spec fn unsigned(shipment_id: Int, line: Line) -> Item {
  Line { description, weight_lb, is_work_equipment, .. } = line
  Item { shipment_id, description, weight_lb, is_work_equipment }
}

// The whole rule on who may correct or strike a line, in the order of its refusals. An officer
// always may. Voided papers count against a mover, or it could erase what it lost or took.
pub fn check_editor(item: Item, by: Editor) {
  claim succeeds == may_edit(item, by)

  :mover(is_on_paper) = by else return
  if item.status() != :awaiting_pickup or is_on_paper { fail Refusal { reason: :past_pickup } }
  if item.is_officer_corrected { fail Refusal { reason: :officer_corrected } }
}

spec fn may_edit(item: Item, by: Editor) -> Bool {
  is_unsigned = item.last_receipt is none and item.due_with is none and item.came_with is none
  by == :officer
    or (by == :mover(is_on_paper: false) and is_unsigned and not item.is_officer_corrected)
}

pub data Correction { tag: Tag, entry: Entry, by: Editor }

// A new weight replaces the last one, so weighing stored goods again adds nothing.
pub fn correct(edit items: Items, correction: Correction) {
  claim succeeds == ((old items).get(correction.tag) is some(was) and may_edit(was, correction.by))
  claim every tag, _ in items { (old items).has(tag) }
  claim every tag, was in old items {
    items.get(tag)
      == if succeeds and tag == correction.tag {
        Item {
          ..was,
          description: correction.entry.description,
          weight_lb: correction.entry.weight_lb,
          is_work_equipment: correction.entry.is_work_equipment,
          is_officer_corrected: was.is_officer_corrected or correction.by == :officer,
        }
      } else {
        was
      }
  }

  Correction { tag, entry, by } = correction
  edit item = items.get(tag) else fail Refusal { reason: :unknown_tag, tag }
  check_editor(item, by)
  item.description = entry.description
  item.weight_lb = entry.weight_lb
  item.is_work_equipment = entry.is_work_equipment
  if by == :officer { item.is_officer_corrected = true }
}

// Removes an item that was listed by mistake, or stayed behind.
pub fn strike(edit items: Items, tag: Tag, by: Editor) {
  claim succeeds
    == ((old items).get(tag) is some(was)
      and was.status() == :awaiting_pickup
      and may_edit(was, by))
  claim if succeeds { not items.has(tag) }
  claim every other, _ in items { (old items).has(other) }

  // A loss can't be hidden by deleting what's missing, or what someone signed for.
  claim every other, was in old items {
    if other != tag or was.status() != :awaiting_pickup { items.get(other) == was }
  }

  item = items.get(tag) else fail Refusal { reason: :unknown_tag, tag }
  check_editor(item, by)
  if item.last_receipt is not none or item.came_with is not none {
    fail Refusal { reason: :signed_for, tag }
  }

  if item.status() == :missing { fail Refusal { reason: :declared_missing, tag } }
  _ = items.swap_remove(tag)
}
