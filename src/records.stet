// The rows of moves, shipments, items and claims, which several modules read.
import json { Json }
import sql { Row }
import time { Date }
import ./core/claiming { ClaimStatus, ClaimedCents, PaidCents }
import ./core/item { ClaimDays, Delivery, Item, Items, Pounds, Receipt, ShipmentKind }
import ./core/tag { Tag }

pub data Move is Json, Row { id: Int, family_id: Int, allowance_lb: Pounds, claim_days: ClaimDays }

pub data Shipment is Json, Row { id: Int, move_id: Int, kind: ShipmentKind, mover_id: Int }

// An item's row, joined to its move and the signatures that it refers to.
pub data ItemDetail is Row {
  id: Int,
  move_id: Int,
  shipment_id: Int,
  tag: Tag,
  description: Text,
  weight_lb: Pounds,
  is_work_equipment: Bool,
  is_officer_corrected: Bool,
  last_receipt_id: Int?,
  last_shipment_id: Int?,
  last_mover_id: Int?,
  last_mover_name: Text?,
  last_signed_on: Date?,
  due_with_id: Int?,
  expected_on: Date?,
  came_with_id: Int?,
  delivered_on: Date?,
  claim_days: ClaimDays,
}

pub fn ItemDetail.item(self) -> Item {
  Item {
    shipment_id: @shipment_id,
    description: @description,
    weight_lb: @weight_lb,
    is_work_equipment: @is_work_equipment,
    is_officer_corrected: @is_officer_corrected,
    last_receipt: @last_receipt_id.map(id => Receipt {
      id,
      shipment_id: joined(@last_shipment_id),
      mover_id: joined(@last_mover_id),
      signed_on: joined(@last_signed_on),
    }),
    due_with: @due_with_id.map(id => Delivery { id, signed_on: joined(@expected_on) }),
    came_with: @came_with_id.map(id => Delivery { id, signed_on: joined(@delivered_on) }),
  }
}

pub fn items_in(details: [ItemDetail]) -> Items {
  Map.of(details, detail => (detail.tag, detail.item()))
}

fn joined<T>(take column: T?) -> T { column else panic("a foreign key keeps the joined row") }

// A claim's row, with what has become of its item.
pub data ClaimDetail is Row {
  id: Int = 0,  // It's only read to page by.
  move_id: Int,
  tag: Tag,
  status: ClaimStatus,
  claimed_cents: ClaimedCents,
  shipment_id: Int,
  description: Text,
  mover_id: Int?,
  mover_name: Text?,
  filed_by: Int,
  filed_on: Date,
  is_late: Bool,
  paid_cents: PaidCents?,
  settled_by: Int?,
  settled_on: Date?,
  withdrawn_by: Int?,
  recovered_on: Date?,
}

pub ClaimDetail is Json {
  writes_null = true
  skip id
}
