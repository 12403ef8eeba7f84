// What a relocation officer, or the family, sees of a whole move.
import json { Json }
import sql { Row }
import time { Date }
import server/db { Page, Tx }
import server/http
import server/row
import server/verbs { Verbs }
import /src/access { FamilyOrOfficer }
import /src/core/item { Items, Status }
import /src/core/weight { Weights }
import /src/item_store
import /src/records { ItemDetail, Move }
import /src/wire { ItemView, Paging }

pub fn add_routes(edit router: http.Router<Text>) {
  router.query("GET /moves/:id", summarize_move)
  router.query("GET /moves/:id/items", list_items)
  router.read("GET /missing-items", list_missing)
}

data Counts { awaiting_pickup: Int, in_care: Int, delivered: Int, missing: Int }
data ClaimTotals is Row { open_cents: Int, paid_cents: Int }
data Summary is Json { move: Move, weight: Weights, items: Counts, claims: ClaimTotals }

fn summarize_move(caller: FamilyOrOfficer, edit tx: Tx, id: Int) -> Summary {
  (opened, move) = access.open_move(edit tx, caller.user, id)
  items = item_store.load(edit tx, access.item_details_of(opened))
  Summary {
    move,
    weight: weight.pool(items, move.allowance_lb),
    items: Counts {
      awaiting_pickup: count(items, :awaiting_pickup),
      in_care: count(items, :in_care),
      delivered: count(items, :delivered),
      missing: count(items, :missing),
    },
    claims: row.required(tx.one<ClaimTotals>("""
      select
        coalesce(sum(claimed_cents) filter (where status = 'open'), 0) as open_cents,
        coalesce(sum(paid_cents) filter (where status <> 'withdrawn'), 0) as paid_cents
      from {access.claim_details(caller)} where move_id = {id}
      """)),
  }
}

fn count(items: Items, status: Status) -> Int { items.count((_, item) => item.status() == status) }

fn list_items(caller: FamilyOrOfficer, edit tx: Tx, id: Int, paging: Paging) -> Page<ItemView> {
  (move, _) = access.open_move(edit tx, caller.user, id)
  wire.item_page(tx.page<ItemDetail>(access.item_details_of(move), "id", paging.page()))
}

data MissingFilter is http.Query {
  move_id: Int? = none,
  due_from: Date? = none,
  claimed: Bool? = none,
}

// The database works the deadline out too, but only to sort and filter by it.
data Missing is Row { detail: ItemDetail, deadline: Date? }

// The earliest deadline comes first.
fn list_missing(caller: FamilyOrOfficer, filter: MissingFilter, paging: Paging) -> Page<ItemView> {
  var items = access.item_details(caller)
  if filter.claimed is some(claimed) { items = items.where(access.is_claimed(claimed)) }
  var rows: sql.Rows<Missing> = """
    select detail.*, expected_on + claim_days as deadline
    from {items} detail
    where due_with_id is not null and came_with_id is null
    """
  if filter.move_id is some(move_id) { rows = rows.where("move_id = {move_id}") }
  if filter.due_from is some(day) { rows = rows.where("deadline >= {day}") }
  page = db.page<Missing>(rows, "deadline, id", paging.page())
  wire.item_page(Page { items: page.items.map(missing => missing.detail), next: page.next })
}
