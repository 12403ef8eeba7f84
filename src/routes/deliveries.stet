// The family signs for each delivery. An officer can void one that was entered by mistake.
import error
import json { Json }
import sql { Row }
import time { Date }
import server/db { Page, Tx }
import server/http { Created }
import server/row
import server/row_ids { Id }
import server/verbs { Verbs }
import /src/access { Deliveries, Family, FamilyOrOfficer, Officer, OpenMove }
import /src/core/custody { Arrival }
import /src/core/item { Delivery }
import /src/core/refusal { Refusal }
import /src/core/tag { Tag }
import /src/item_store
import /src/papers
import /src/storage
import /src/wire { Paging, Signature }

pub fn add_routes(edit router: http.Router<Text>) {
  router.query("GET /moves/:id/deliveries", list_deliveries)
  router.with(wire.whole_inventory, group => group.change("POST /shipments/:id/deliveries", sign))
  router.change("POST /moves/:move_id/deliveries/:id/void", void)
}

data SignedDelivery is Json, Row {
  id: Id<Deliveries>,
  shipment_id: Int,
  signed_by: Text,
  signed_on: Date,
  tags: List<Tag>,
  voided_by: Int?,
}

fn list_deliveries(
  caller: FamilyOrOfficer,
  edit tx: Tx,
  id: Int,
  paging: Paging,
) -> Page<SignedDelivery> {
  (move, _) = access.open_move(edit tx, caller.user, id)
  papers.page(edit tx, access.deliveries_of(move), paging)
}

fn sign(family: Family, edit tx: Tx, id: Int, new: Signature) -> Created<SignedDelivery> {
  (move, shipment) = access.open_shipment(edit tx, family.user, id)
  new.check_date_is_possible()

  // Otherwise taking a few things out would start the claim period of all that's left behind.
  if shipment.kind == :storage {
    fail error.conflict(
      "Stored goods are delivered on a from_storage shipment.",
      code: "in_storage",
    )
  }

  signed = row.required(tx.execute_one<SignedDelivery>("""
    insert into {access.deliveries_of(move)} (move_id, shipment_id, signed_by, signed_on, tags)
    values ({move.id}, {id}, {new.signed_by}, {new.signed_on}, {new.tags}::text[]) returning *
    """))
  item_store.update(edit tx, move, :deliver(Arrival {
    delivery: Delivery { id: signed.id.value, signed_on: signed.signed_on },
    shipment_id: id,
    tags: Set.of(new.tags),
    storage_ids: storage.shipment_ids(edit tx, family.user, move),
  }))

  Created(signed)
}

// A voided delivery stays on record. Only a shipment's latest can be voided, since its first is the
// one that starts the claim period.
fn void(officer: Officer, edit tx: Tx, move_id: Int, id: Int) {
  (move, _) = access.open_move(edit tx, officer.user, move_id)
  deliveries = access.deliveries_of(move)
  shipment_id = error.found(tx.one<Int>("select shipment_id from {deliveries} where id = {id}"))
  if papers.latest_delivery_id(edit tx, move, shipment_id) != id {
    fail error.conflict("Only a shipment's latest delivery can be voided.", code: "not_latest")
  }

  check_unclaimed(edit tx, move, id)
  tx.must_change("update {deliveries} set voided_by = {officer.user.id} where id = {id}")
  item_store.update(edit tx, move, :void_delivery(id))
}

// Without the delivery that started its claim period, a claimed item would be under way again. It
// could then be struck, or put in another mover's care.
fn check_unclaimed(edit tx: Tx, move: OpenMove, delivery_id: Int) {
  claimed = tx.one<Tag>("""
    select tag from {access.standing_claims_of(move)}
    intersect
    select tag from {access.item_details_of(move)} where due_with_id = {delivery_id}
    order by tag limit 1
    """)
  if claimed is some(tag) {
    fail wire.error_for(Refusal { reason: :already_claimed, tag })
  }
}
