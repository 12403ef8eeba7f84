// An officer books a move's shipments, and says which mover handles each one now.
import error
import json { Json }
import server/db { Page, Tx }
import server/http { Created }
import server/row
import server/verbs { Verbs }
import /src/access { AnyParty, Officer }
import /src/core/item { ShipmentKind }
import /src/records { Move, Shipment }
import /src/wire { Paging }

pub fn add_routes(edit router: http.Router<Text>) {
  router.read("GET /shipments", list_shipments)
  router.change("POST /moves/:id/shipments", book_shipment)
  router.change("PUT /shipments/:id/mover", assign_mover)
}

data Filter is http.Query { move_id: Int? = none }

fn list_shipments(caller: AnyParty, filter: Filter, paging: Paging) -> Page<Shipment> {
  var rows = access.shipments(caller.user)
  if filter.move_id is some(move_id) { rows = rows.where("move_id = {move_id}") }
  db.page<Shipment>(rows, "id", paging.page())
}

data NewShipment is Json { kind: ShipmentKind, mover_id: Int }

fn book_shipment(officer: Officer, edit tx: Tx, id: Int, new: NewShipment) -> Created<Shipment> {
  move = error.found(tx.find<Move>(access.moves(officer.user), id))
  access.check_role(edit tx, officer, new.mover_id, :mover)
  Created(row.required(tx.execute_one<Shipment>("""
    insert into {access.shipments(officer.user)} (move_id, kind, mover_id)
    values ({move.id}, {new.kind}, {new.mover_id}) returning *
    """)))
}

data Assignment is Json { mover_id: Int }

// Each item stays in the last mover's care until the new one signs for it.
fn assign_mover(officer: Officer, edit tx: Tx, id: Int, new: Assignment) -> Shipment {
  shipments = access.shipments(officer.user)
  before = error.found(tx.find<Shipment>(shipments, id))
  access.check_role(edit tx, officer, new.mover_id, :mover)
  after = Shipment { ..before, mover_id: new.mover_id }
  tx.save(shipments, before, after)
  after
}
