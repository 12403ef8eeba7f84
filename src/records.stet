// The rows of moves, shipments and items, which several modules read.
import json { Json }
import sql { Row }
import ./core/item { ClaimDays, Item, Pounds }
import ./core/tag { Tag }

pub data Move is Json, Row { id: Int, family_id: Int, allowance_lb: Pounds, claim_days: ClaimDays }

// Goods leave `storage` on a `from_storage` shipment, all at once or a few at a time.
pub type ShipmentKind = urgent | main | storage | from_storage
pub ShipmentKind is Json
pub ShipmentKind is Row

pub data Shipment is Json, Row { id: Int, move_id: Int, kind: ShipmentKind, mover_id: Int }

pub data ItemDetail is Row {
  id: Int,
  move_id: Int,
  shipment_id: Int,
  tag: Tag,
  description: Text,
  weight_lb: Pounds,
  is_work_equipment: Bool,
}

pub fn ItemDetail.item(self) -> Item {
  Item {
    shipment_id: @shipment_id,
    description: @description,
    weight_lb: @weight_lb,
    is_work_equipment: @is_work_equipment,
  }
}
