// The family or an officer claims missing items, and an officer settles those claims. One that was
// a mistake is withdrawn, and stays on record.
import json { Json }
import sql { Row }
import time { Date }
import server/db { Page, Tx }
import server/http { Created }
import server/verbs { Verbs }
import /src/access { FamilyOrOfficer, Officer, OpenMove }
import /src/core/claiming { Claim, ClaimStatus, ClaimedCents, Claims, PaidCents, Payment }
import /src/core/item { Items }
import /src/core/refusal { Refusal }
import /src/core/tag { Tag }
import /src/records { ClaimDetail, ItemDetail }
import /src/wire { Paging, Tags }

pub fn add_routes(edit router: http.Router<Text>) {
  router.read("GET /claims", list_claims)
  router.with(wire.whole_inventory, group => {
    group.change("POST /moves/:id/claims", file)
    group.change("POST /moves/:id/settlements", settle)
    group.change("POST /moves/:id/withdrawals", withdraw)
  })
}

data Filter is http.Query {
  move_id: Int? = none,
  mover_id: Int? = none,
  status: ClaimStatus? = none,
}

fn list_claims(caller: FamilyOrOfficer, filter: Filter, paging: Paging) -> Page<ClaimDetail> {
  var rows = access.claim_details(caller)
  if filter.move_id is some(move_id) { rows = rows.where("move_id = {move_id}") }
  if filter.mover_id is some(mover_id) { rows = rows.where("mover_id = {mover_id}") }
  if filter.status is some(status) { rows = rows.where("status = {status}") }
  db.page<ClaimDetail>(rows, "id", paging.page())
}

// ## What the three writes share

const max_tags = 10_000

// What one request asks, with no tag named twice.
type Batch<T: Tagged> = List<T>
  where 1 <= it.size <= max_tags, wire.are_distinct(tags_of(it)), "can't repeat a tag"

trait Tagged { tagged(self) -> Tag uses nothing }

fn tags_of<T: Tagged>(lines: [T]) -> List<Tag> { lines.map(line => line.tagged()) }

data Amounts is Row { tag: Tag, claimed_cents: ClaimedCents, paid_cents: PaidCents? }

// Loads the items that have these tags and their standing claims, and passes both to `rule`. Fails
// if that refuses the request, and otherwise returns the items' rows.
fn load_and_check(
  edit tx: Tx,
  move: OpenMove,
  tags: [Tag],
  rule: fn(Items, Claims) fails Refusal,
) -> List<ItemDetail> {
  details = tx.all<ItemDetail>("""
    select * from {access.item_details_of(move)} where tag = any({tags})
    """)
  amounts = tx.all<Amounts>("""
    select tag, claimed_cents, paid_cents from {access.standing_claims_of(move)}
    where tag = any({tags})
    """)
  standing = Map.of(amounts, Amounts { tag, claimed_cents, paid_cents } => {
    (tag, Claim { claimed_cents, paid_cents })
  })

  rule(records.items_in(details), standing) catch refusal { fail wire.error_for(refusal) }
  details
}

// ## Filing, settling and withdrawing

data Demand { tag: Tag, claimed_cents: ClaimedCents }

Demand is Tagged {
  fn tagged(self) -> Tag { @tag }
}

data Filing is Json { items: Batch<Demand> }
data Filed is Json { filed: Int }

data NewClaim is Row {
  item_id: Int,
  move_id: Int,
  shipment_id: Int,
  tag: Tag,
  description: Text,
  mover_id: Int?,
  mover_name: Text?,
  claimed_cents: ClaimedCents,
  filed_by: Int,
  filed_on: Date,
  is_late: Bool,
}

fn file(caller: FamilyOrOfficer, edit tx: Tx, id: Int, filing: Filing) -> Created<Filed> {
  (move, terms) = access.open_move(edit tx, caller.user, id)
  (by, now) = (access.claimant(caller), Clock.now())
  tags = tags_of(filing.items)
  details = load_and_check(edit tx, move, tags, (items, standing) => {
    claiming.check_filing(items, standing, tags, by, terms.claim_days, now)
  })

  detail_by_tag = Map.of(details, detail => (detail.tag, detail))
  claims = filing.items.map(Demand { tag, claimed_cents } => {
    detail = detail_by_tag[tag]
    NewClaim {
      item_id: detail.id,
      move_id: move.id,
      shipment_id: detail.shipment_id,
      tag,
      description: detail.description,
      mover_id: detail.last_mover_id,
      mover_name: detail.last_mover_name,
      claimed_cents,
      filed_by: caller.user.id,
      filed_on: time.date(now),
      is_late: claiming.is_late(detail.item(), terms.claim_days, now),
    }
  })

  // If another filing has just taken one of these items, `on_conflict` has Postgres run this one
  // again, so that it gets `already_claimed`. Without it, the index would refuse it with a
  // bare 409.
  filed = tx.insert_all(access.claims_of(move), claims, on_conflict: "do nothing")
  if filed != claims.size { panic("none of these items had a standing claim") }
  Created(Filed { filed })
}

Payment is Tagged {
  fn tagged(self) -> Tag { @tag }
}

data Settlement is Json { items: Batch<Payment> }

fn settle(officer: Officer, edit tx: Tx, id: Int, settlement: Settlement) {
  (move, _) = access.open_move(edit tx, officer.user, id)
  tags = tags_of(settlement.items)
  _ = load_and_check(edit tx, move, tags, (items, standing) => {
    claiming.check_settlement(items, standing, settlement.items)
  })

  // Postgres finds a key in a jsonb at once, where it would search an array for each claim.
  cents_by_tag = json.AsText(Map.of(settlement.items, line => (line.tag, line.paid_cents)))
  tx.execute("""
    update {access.standing_claims_of(move)}
    set paid_cents = ({cents_by_tag}::jsonb ->> tag)::int,
      settled_by = {officer.user.id}, settled_on = {time.date(Clock.now())}
    where tag = any({tags})
    """)
}

// This isn't a `Batch`, since a withdrawal that's too long is told of a repeated tag first.
type WithdrawnTags = Tags where 1 <= it.size <= max_tags
data Withdrawal is Json { tags: WithdrawnTags }

fn withdraw(caller: FamilyOrOfficer, edit tx: Tx, id: Int, withdrawal: Withdrawal) {
  (move, _) = access.open_move(edit tx, caller.user, id)
  tags = withdrawal.tags
  _ = load_and_check(edit tx, move, tags, (items, standing) => {
    claiming.check_withdrawal(items, standing, tags, access.claimant(caller))
  })

  tx.execute("""
    update {access.standing_claims_of(move)} set withdrawn_by = {caller.user.id}
    where tag = any({tags})
    """)
}
