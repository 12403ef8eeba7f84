// The family or an officer claims missing items, and an officer settles those claims. One that was
// a mistake is withdrawn, and stays on record.
import json { Json }
import sql { Row }
import time { Date }
import server/db { Page, Tx }
import server/http { Created }
import server/verbs { Verbs }
import /src/access { FamilyOrOfficer, Officer, OpenMove }
import /src/core/claiming { Claim, ClaimStatus, ClaimedCents, Claims, PaidCents, Payment }
import /src/core/tag { Tag }
import /src/item_store
import /src/records { ClaimDetail, ItemDetail }
import /src/wire { Paging, Tags }

pub fn add_routes(edit router: http.Router<Text>) {
  router.read("GET /claims", list_claims)
  router.with(wire.whole_inventory, group => {
    group.change("POST /moves/:id/claims", file)
    group.change("POST /moves/:id/settlements", settle)
    group.change("POST /moves/:id/withdrawals", withdraw)
  })
}

data Filter is http.Query {
  move_id: Int? = none,
  mover_id: Int? = none,
  status: ClaimStatus? = none,
}

fn list_claims(caller: FamilyOrOfficer, filter: Filter, paging: Paging) -> Page<ClaimDetail> {
  var rows = access.claim_details(caller)
  if filter.move_id is some(move_id) { rows = rows.where("move_id = {move_id}") }
  if filter.mover_id is some(mover_id) { rows = rows.where("mover_id = {mover_id}") }
  if filter.status is some(status) { rows = rows.where("status = {status}") }
  db.page<ClaimDetail>(rows, "id", paging.page())
}

const max_tags = 10_000

data Demand { tag: Tag, claimed_cents: ClaimedCents }

type Demands = List<Demand>
  where 1 <= it.size <= max_tags, wire.are_distinct(it.map(line => line.tag)), "can't repeat a tag"

data Filing is Json { items: Demands }
data Filed is Json { filed: Int }

data NewClaim is Row {
  item_id: Int,
  move_id: Int,
  shipment_id: Int,
  tag: Tag,
  description: Text,
  mover_id: Int?,
  mover_name: Text?,
  claimed_cents: ClaimedCents,
  filed_by: Int,
  filed_on: Date,
  is_late: Bool,
}

fn file(caller: FamilyOrOfficer, edit tx: Tx, id: Int, filing: Filing) -> Created<Filed> {
  (move, terms) = access.open_move(edit tx, caller.user, id)
  (by, now) = (access.claimant(caller), Clock.now())
  tags = filing.items.map(line => line.tag)
  rows = tx.all<ItemDetail>("select * from {items_among(move, tags)}")
  items = Map.of(rows, row => (row.tag, row.item()))
  standing = standing_among(edit tx, move, tags)
  claiming.check_filing(items, standing, tags, by, terms.claim_days, now) catch refusal {
    fail wire.error_for(refusal)
  }

  details = Map.of(rows, row => (row.tag, row))
  claims = filing.items.map(Demand { tag, claimed_cents } => {
    detail = details[tag]
    NewClaim {
      item_id: detail.id,
      move_id: move.id,
      shipment_id: detail.shipment_id,
      tag,
      description: detail.description,
      mover_id: detail.last_mover_id,
      mover_name: detail.last_mover_name,
      claimed_cents,
      filed_by: caller.user.id,
      filed_on: time.date(now),
      is_late: claiming.is_late(items[tag], terms.claim_days, now),
    }
  })

  // If another filing has just taken one of these items, `on_conflict` has Postgres run this one
  // again, so that it gets `already_claimed`. Without it, the index would refuse it with a
  // bare 409.
  filed = tx.insert_all(access.claims_of(move), claims, on_conflict: "do nothing")
  if filed != claims.size { panic("none of these items had a standing claim") }
  Created(Filed { filed })
}

type Payments = List<Payment>
  where 1 <= it.size <= max_tags, wire.are_distinct(it.map(line => line.tag)), "can't repeat a tag"

data Settlement is Json { items: Payments }

fn settle(officer: Officer, edit tx: Tx, id: Int, settlement: Settlement) {
  (move, _) = access.open_move(edit tx, officer.user, id)
  tags = settlement.items.map(line => line.tag)
  items = item_store.load(edit tx, items_among(move, tags))
  standing = standing_among(edit tx, move, tags)
  claiming.check_settlement(items, standing, settlement.items) catch refusal {
    fail wire.error_for(refusal)
  }

  // Postgres finds a key in a jsonb at once, where it would search an array for each claim.
  cents_by_tag = json.AsText(Map.of(settlement.items, line => (line.tag, line.paid_cents)))
  tx.execute("""
    update {access.standing_claims_of(move)}
    set paid_cents = ({cents_by_tag}::jsonb ->> tag)::int,
      settled_by = {officer.user.id}, settled_on = {time.date(Clock.now())}
    where tag = any({tags})
    """)
}

type WithdrawnTags = Tags where 1 <= it.size <= max_tags
data Withdrawal is Json { tags: WithdrawnTags }

fn withdraw(caller: FamilyOrOfficer, edit tx: Tx, id: Int, withdrawal: Withdrawal) {
  (move, _) = access.open_move(edit tx, caller.user, id)
  tags = withdrawal.tags
  items = item_store.load(edit tx, items_among(move, tags))
  standing = standing_among(edit tx, move, tags)
  claiming.check_withdrawal(items, standing, tags, access.claimant(caller)) catch refusal {
    fail wire.error_for(refusal)
  }

  tx.execute("""
    update {access.standing_claims_of(move)} set withdrawn_by = {caller.user.id}
    where tag = any({tags})
    """)
}

fn items_among(move: OpenMove, tags: [Tag]) -> sql.Rows<ItemDetail> {
  access.item_details_of(move).where("tag = any({tags})")
}

data Amounts is Row { tag: Tag, claimed_cents: ClaimedCents, paid_cents: PaidCents? }

fn standing_among(edit tx: Tx, move: OpenMove, tags: [Tag]) -> Claims {
  rows = tx.all<Amounts>("""
    select tag, claimed_cents, paid_cents from {access.standing_claims_of(move)}
    where tag = any({tags})
    """)
  Map.of(
    rows,
    Amounts { tag, claimed_cents, paid_cents } => (tag, Claim { claimed_cents, paid_cents }),
  )
}
