// Loads a move's items for the rules in core/, and saves what those change. Every write to an item
// goes through `update`.
import sql { Row }
import server/db { Tx }
import ./access { OpenMove }
import ./core/change { Change }
import ./core/custody { Arrival, ReceiptVoiding, Signing, Transfer }
import ./core/item { Item, Items, Pounds }
import ./core/listing { Correction }
import ./core/tag { Tag }
import ./records { ItemDetail }
import ./wire

pub fn load(edit tx: Tx, rows: sql.Rows<ItemDetail>) -> Items {
  records.items_in(tx.all<ItemDetail>("select * from {rows} order by id"))
}

// Applies `change` to the move's items. If it's refused, this fails and saves nothing.
pub fn update(edit tx: Tx, move: OpenMove, change: Change) {
  before = load(edit tx, access.item_details_of(move).where(concerned_by(change)))
  var after = copy before
  change.apply(edit after) catch refusal { fail wire.error_for(refusal) }
  save(edit tx, move, change, before, after)
}

// The items that a change names or may alter. If it loaded more, a small change to a large move
// would be slow, and would conflict with every other change to that move.
fn concerned_by(change: Change) -> sql.Where<ItemDetail> {
  match change {
    :add(_) => "false"  // Its `elsewhere` stands for all of them.
    :correct(Correction { tag, .. }) | :strike(tag, _) => "tag = {tag}"
    :sign_for(Signing { tags, .. })
      | :void_receipt(ReceiptVoiding { tags, .. })
      | :transfer(Transfer { tags, .. }) => "tag = any({tags.keys()})"
    // Postgres hashes a subquery. With `any`, it may search all of the tags for each item.
    :deliver(Arrival { shipment_id, tags, .. }) => """
      tag in (select unnest({tags.keys()}::text[]))
      or (shipment_id = {shipment_id} and due_with_id is null)
      """
    :void_delivery(id) => "due_with_id = {id} or came_with_id = {id}"
  }
}

fn save(edit tx: Tx, move: OpenMove, change: Change, before: Items, after: Items) {
  proved require change.keeps_rules(before, after)

  removed = before.filter_map((tag, _) => if after.has(tag) { none } else { some(copy tag) })
  if not removed.is_empty() {
    tx.execute("delete from {access.items_of(move)} where tag = any({removed})")
  }

  var changed = List<ItemRow>()
  for tag, item in after {
    if before.get(tag) != item { changed.push(row_of(move.id, tag, item)) }
  }

  _ = tx.insert_all(access.items_of(move), changed, on_conflict: """
    (move_id, tag) do update set
      shipment_id = excluded.shipment_id,
      description = excluded.description,
      weight_lb = excluded.weight_lb,
      is_work_equipment = excluded.is_work_equipment,
      is_officer_corrected = excluded.is_officer_corrected,
      last_receipt_id = excluded.last_receipt_id,
      due_with_id = excluded.due_with_id,
      came_with_id = excluded.came_with_id
    """)
}

data ItemRow is Row {
  move_id: Int,
  tag: Tag,
  shipment_id: Int,
  description: Text,
  weight_lb: Pounds,
  is_work_equipment: Bool,
  is_officer_corrected: Bool,
  last_receipt_id: Int?,
  due_with_id: Int?,
  came_with_id: Int?,
}

fn row_of(move_id: Int, tag: Tag, item: Item) -> ItemRow {
  ItemRow {
    move_id,
    tag,
    shipment_id: item.shipment_id,
    description: item.description,
    weight_lb: item.weight_lb,
    is_work_equipment: item.is_work_equipment,
    is_officer_corrected: item.is_officer_corrected,
    last_receipt_id: item.last_receipt?.id,
    due_with_id: item.due_with?.id,
    came_with_id: item.came_with?.id,
  }
}
