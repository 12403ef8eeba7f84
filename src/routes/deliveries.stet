// The family signs for each delivery.
import error
import json { Json }
import sql { Row }
import time { Date }
import server/db { Page, Tx }
import server/http { Created }
import server/row
import server/row_ids { Id }
import server/verbs { Verbs }
import /src/access { Deliveries, Family, FamilyOrOfficer }
import /src/core/custody
import /src/core/item { Delivery }
import /src/core/tag { Tag }
import /src/item_store
import /src/wire { Paging, Signature }

pub fn add_routes(edit router: http.Router<Text>) {
  router.query("GET /moves/:id/deliveries", list_deliveries)
  router.with(wire.whole_inventory, group => group.change("POST /shipments/:id/deliveries", sign))
}

data SignedDelivery is Json, Row {
  id: Id<Deliveries>,
  shipment_id: Int,
  signed_by: Text,
  signed_on: Date,
  tags: List<Tag>,
}

fn list_deliveries(
  caller: FamilyOrOfficer,
  edit tx: Tx,
  id: Int,
  paging: Paging,
) -> Page<SignedDelivery> {
  (move, _) = access.open_move(edit tx, caller.user, id)
  tx.page<SignedDelivery>(access.deliveries_of(move), "id", paging.page())
}

fn sign(family: Family, edit tx: Tx, id: Int, new: Signature) -> Created<SignedDelivery> {
  (move, shipment) = access.open_shipment(edit tx, family.user, id)
  new.check_date()

  // Otherwise taking a few things out would start the claim period of all that's left behind.
  if shipment.kind == :storage {
    fail error.conflict(
      "Stored goods are delivered on a from_storage shipment.",
      code: "in_storage",
    )
  }

  signed = row.required(tx.execute_one<SignedDelivery>("""
    insert into {access.deliveries_of(move)} (move_id, shipment_id, signed_by, signed_on, tags)
    values ({move.id}, {id}, {new.signed_by}, {new.signed_on}, {new.tags}::text[]) returning *
    """))
  delivery = Delivery { id: signed.id.value, signed_on: signed.signed_on }
  item_store.update(edit tx, move, items => {
    custody.deliver(edit items, id, Set.of(new.tags), delivery)
  })

  Created(signed)
}
