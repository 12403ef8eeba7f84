// Puts items on a move's inventory, and takes them off.
import ./item { Item, Items }
import ./refusal { Refusal }
import ./tag { Tag }

// A quota, since each change reads all of a move's items. A large household has about a thousand.
const max_items = 10_000

pub fn add(edit items: Items, tag: Tag, item: Item) {
  // A tag can't be listed again, so it can't be weighed again or lose its signatures.
  claim succeeds == (not (old items).has(tag) and (old items).size < 10_000)
  claim if succeeds { items.get(tag) == item }
  claim every other, was in old items { items.get(other) == was }

  if items.has(tag) { fail Refusal { reason: :tag_taken, tag } }
  if items.size >= max_items { fail Refusal { reason: :too_many_items } }
  items[tag] = item
}

// Removes an item that was listed by mistake, or stayed behind.
pub fn strike(edit items: Items, tag: Tag) {
  claim succeeds == ((old items).get(tag) is some(was) and was.status() == :awaiting_pickup)
  claim if succeeds { not items.has(tag) }

  // A loss can't be hidden by deleting what's missing, or what someone signed for.
  claim every other, was in old items {
    if other != tag or was.status() != :awaiting_pickup { items.get(other) == was }
  }

  item = items.get(tag) else fail Refusal { reason: :unknown_tag, tag }
  if item.last_receipt is not none or item.came_with is not none {
    fail Refusal { reason: :signed_for, tag }
  }

  if item.status() == :missing { fail Refusal { reason: :declared_missing, tag } }
  _ = items.swap_remove(tag)
}
