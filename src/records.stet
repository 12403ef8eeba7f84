// The rows of moves and shipments, which several modules read.
import json { Json }
import sql { Row }
import ./core/item { ClaimDays, Pounds }

pub data Move is Json, Row { id: Int, family_id: Int, allowance_lb: Pounds, claim_days: ClaimDays }

// Goods leave `storage` on a `from_storage` shipment, all at once or a few at a time.
pub type ShipmentKind = urgent | main | storage | from_storage
pub ShipmentKind is Json
pub ShipmentKind is Row

pub data Shipment is Json, Row { id: Int, move_id: Int, kind: ShipmentKind, mover_id: Int }
