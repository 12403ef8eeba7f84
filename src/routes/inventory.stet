// Movers enter each shipment's numbered inventory, with its weights. An officer can put items on
// another shipment.
import error
import json { Json }
import sql { Row }
import time { Date }
import server/db { Page, Tx }
import server/http { Created }
import server/verbs { Verbs }
import /src/access { AnyParty, FamilyOrOfficer, Mover, MoverOrOfficer, Officer, OpenMove }
import /src/core/custody { Transfer }
import /src/core/item { Pounds }
import /src/core/listing { Addition, Correction, Editor, Entry, Line }
import /src/core/tag { Tag }
import /src/item_store
import /src/papers
import /src/records { ItemDetail }
import /src/storage
import /src/wire { ItemView, Paging, Tags }

pub fn add_routes(edit router: http.Router<Text>) {
  router.query("GET /shipments/:id/items", list_items)
  router.with(wire.whole_inventory, group => {
    group.change("POST /shipments/:id/items", add_items)
    group.change("POST /shipments/:id/transfers", transfer_items)
  })

  router.change("PATCH /shipments/:id/items/:tag", correct_item)
  router.change("DELETE /shipments/:id/items/:tag", strike_item)
  router.query("GET /moves/:id/strikes", list_strikes)
}

fn list_items(caller: AnyParty, edit tx: Tx, id: Int, paging: Paging) -> Page<ItemView> {
  (move, _) = access.open_shipment(edit tx, caller.user, id)
  rows = access.item_details_of(move).where("shipment_id = {id}")
  wire.item_page(tx.page<ItemDetail>(rows, "id", paging.page()))
}

type Lines = List<Line> where not it.is_empty()
data NewItems is Json { items: Lines }
data Added is Json { added: Int }

fn add_items(mover: Mover, edit tx: Tx, id: Int, new: NewItems) -> Created<Added> {
  (move, shipment) = access.open_shipment(edit tx, mover.user, id)
  check_undelivered(edit tx, move, id)

  // Listing stored goods again under new tags would count their weight twice.
  if shipment.kind == :from_storage {
    fail error.conflict("Goods from storage keep the tags that they have.", code: "already_weighed")
  }

  elsewhere = access.look_elsewhere(edit tx, move, new.items.map(line => line.tag))
  item_store.update(edit tx, move, :add(Addition { shipment_id: id, lines: new.items, elsewhere }))
  Created(Added { added: new.items.size })
}

data NewTransfer is Json { tags: Tags }

fn transfer_items(officer: Officer, edit tx: Tx, id: Int, new: NewTransfer) {
  (move, shipment) = access.open_shipment(edit tx, officer.user, id)
  check_undelivered(edit tx, move, id)
  item_store.update(edit tx, move, :transfer(Transfer {
    shipment_id: id,
    shipment_kind: shipment.kind,
    tags: Set.of(new.tags),
    stored_tags: storage.stored_among(edit tx, officer.user, move, new.tags),
  }))
}

// An item that joined a shipment after its delivery would never be checked off.
fn check_undelivered(edit tx: Tx, move: OpenMove, shipment_id: Int) {
  if papers.latest_delivery_id(edit tx, move, shipment_id) is not none {
    fail error.conflict("This shipment has been delivered.", code: "shipment_delivered")
  }
}

// Fails with 404 unless the shipment has this line, and then with 403 unless the caller may edit
// it. Both come before any fault in the request's body.
fn open_line(
  edit tx: Tx,
  caller: MoverOrOfficer,
  shipment_id: Int,
  tag: Tag,
) -> (OpenMove, ItemDetail, Editor) {
  (move, _) = access.open_shipment(edit tx, caller.user, shipment_id)
  detail = error.found(tx.one<ItemDetail>("""
    select * from {access.item_details_of(move)} where shipment_id = {shipment_id} and tag = {tag}
    """))
  by = access.editor(edit tx, caller, move, detail)
  listing.check_editor(detail.item(), by) catch refusal { fail wire.error_for(refusal) }
  (move, detail, by)
}

fn correct_item(caller: MoverOrOfficer, edit tx: Tx, id: Int, tag: Tag, patch: http.Patch<Entry>) {
  (move, detail, by) = open_line(edit tx, caller, id, tag)
  entry = patch.applied_to(Entry {
    // allow(slow-guard): It checks one short description.
    description: detail.description,
    weight_lb: detail.weight_lb,
    is_work_equipment: detail.is_work_equipment,
  })

  item_store.update(edit tx, move, :correct(Correction { tag, entry, by }))
}

fn strike_item(caller: MoverOrOfficer, edit tx: Tx, id: Int, tag: Tag) {
  (move, detail, by) = open_line(edit tx, caller, id, tag)
  item_store.update(edit tx, move, :strike(tag, by))
  tx.execute("""
    insert into {access.strikes_of(move)} (item_id, move_id, shipment_id, tag,
      description, weight_lb, is_work_equipment,
      struck_by, struck_on)
    values ({detail.id}, {move.id}, {id}, {tag},
      {detail.description}, {detail.weight_lb}, {detail.is_work_equipment},
      {caller.user.id}, {time.date(Clock.now())})
    """)
}

data Strike is Row {
  id: Int = 0,  // It's only read to page by.
  tag: Tag,
  shipment_id: Int,
  description: Text,
  weight_lb: Pounds,
  is_work_equipment: Bool,
  struck_by: Int,
  struck_on: Date,
}

Strike is Json { skip id }

fn list_strikes(caller: FamilyOrOfficer, edit tx: Tx, id: Int, paging: Paging) -> Page<Strike> {
  (move, _) = access.open_move(edit tx, caller.user, id)
  tx.page<Strike>(access.strikes_of(move), "id", paging.page())
}
