// A mover signs for the items that it picks up, or takes over from another mover. An officer can
// void a receipt that was entered by mistake.
import error
import json { Json }
import sql { Row }
import time { Date }
import server/db { Page, Tx }
import server/http { Created }
import server/row
import server/row_ids { Id }
import server/verbs { Verbs }
import /src/access { FamilyOrOfficer, Mover, Officer, OpenMove, Receipts }
import /src/core/custody { ReceiptVoiding, Signing }
import /src/core/item { Receipt }
import /src/core/tag { Tag }
import /src/item_store
import /src/papers
import /src/wire { Paging, Signature }

pub fn add_routes(edit router: http.Router<Text>) {
  router.query("GET /moves/:id/receipts", list_receipts)
  router.with(wire.whole_inventory, group => group.change("POST /shipments/:id/receipts", sign))
  router.change("POST /moves/:move_id/receipts/:id/void", void)
}

data SignedReceipt is Json, Row {
  id: Id<Receipts>,
  shipment_id: Int,
  mover_id: Int,
  signed_by: Text,
  signed_on: Date,
  tags: List<Tag>,
  voided_by: Int?,
}

data Filter is http.Query { tag: Tag? = none }

// With a tag, this is that item's chain of custody.
fn list_receipts(
  caller: FamilyOrOfficer,
  edit tx: Tx,
  id: Int,
  filter: Filter,
  paging: Paging,
) -> Page<SignedReceipt> {
  (move, _) = access.open_move(edit tx, caller.user, id)
  var rows = access.receipts_of(move)
  if filter.tag is some(tag) { rows = rows.where("{tag} = any(tags)") }
  papers.page(edit tx, rows, paging)
}

fn sign(mover: Mover, edit tx: Tx, id: Int, new: Signature) -> Created<SignedReceipt> {
  (move, shipment) = access.open_shipment(edit tx, mover.user, id)
  new.check_date_is_possible()
  error.check(not new.tags.is_empty(), "A receipt needs at least one tag.", code: "no_tags")

  signed = row.required(tx.execute_one<SignedReceipt>("""
    insert into {access.receipts_of(move)} (move_id, shipment_id, mover_id, signed_by, signed_on, tags)
    values ({move.id}, {id}, {mover.user.id}, {new.signed_by}, {new.signed_on}, {new.tags}::text[])
    returning *
    """))
  receipt = Receipt {
    id: signed.id.value,
    shipment_id: signed.shipment_id,
    mover_id: signed.mover_id,
    signed_on: signed.signed_on,
  }

  item_store.update(edit tx, move, :sign_for(Signing {
    receipt,
    tags: Set.of(new.tags),
    shipment_kind: shipment.kind,
    unsettled_tags: unsettled_among(edit tx, move, new.tags),
  }))

  Created(signed)
}

// Returns those of `tags` whose claim is open, or could reopen, and so has to name the last signer.
fn unsettled_among(edit tx: Tx, move: OpenMove, tags: [Tag]) -> Set<Tag> {
  Set.of(tx.all<Tag>("""
    select tag from {access.standing_claims_of(move)} where paid_cents is null and tag = any({tags})
    """))
}

// A voided receipt stays on record.
fn void(officer: Officer, edit tx: Tx, move_id: Int, id: Int) {
  (move, _) = access.open_move(edit tx, officer.user, move_id)
  receipts = access.receipts_of(move)
  receipt = error.found(tx.one<SignedReceipt>("select * from {receipts} where id = {id}"))
  item_store.update(edit tx, move, :void_receipt(ReceiptVoiding {
    receipt_id: id,
    tags: Set.of(receipt.tags),
    previous: receipts_before(edit tx, move, id),
  }))

  tx.must_change("update {receipts} set voided_by = {officer.user.id} where id = {id}")
}

data ReceiptLine is Row { tag: Tag, id: Int, shipment_id: Int, mover_id: Int, signed_on: Date }

// For each of a receipt's tags, returns the latest unvoided receipt before it that lists that tag.
fn receipts_before(edit tx: Tx, move: OpenMove, receipt_id: Int) -> Map<Tag, Receipt> {
  receipts = papers.unvoided_receipts(move).where("id <= {receipt_id}")
  lines = tx.all<ReceiptLine>("""
    select previous.tag, receipt.id, receipt.shipment_id, receipt.mover_id, receipt.signed_on
    from (
      select tag, max(id) filter (where id < {receipt_id}) as id
      from (select id, unnest(tags) as tag from {receipts}) line
      group by tag having max(id) = {receipt_id}) previous
    join {receipts} on receipt.id = previous.id
    """)
  Map.of(lines, ReceiptLine { tag, id, shipment_id, mover_id, signed_on } => {
    (tag, Receipt { id, shipment_id, mover_id, signed_on })
  })
}
