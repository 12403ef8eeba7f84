// One tagged belonging. Its status isn't stored. It follows from the signatures, so the two can't
// disagree, and an item can't have two statuses.
import json { Json }
import sql
import time { Date }
import ./tag { Tag }

pub type Pounds = Int where 1 <= it <= 1_000_000

// The length of a claim period, in calendar days.
pub type ClaimDays = Int where 1 <= it <= 3650

// A mover's signature for the items that it took into its care.
pub data Receipt { id: Int, shipment_id: Int, mover_id: Int, signed_on: Date }

// The family's signature for the items that arrived.
pub data Delivery { id: Int, signed_on: Date }

pub data Item {
  shipment_id: Int,
  description: Text = "",
  weight_lb: Pounds,
  is_work_equipment: Bool = false,
  is_officer_corrected: Bool = false,
  last_receipt: Receipt? = none,
  due_with: Delivery? = none,   // The delivery that should have included it.
  came_with: Delivery? = none,  // The delivery that did.
}

// One move's items, whichever shipments they're on. A change has only those that it concerns.
pub type Items = Map<Tag, Item>

pub type Status = awaiting_pickup | in_care | delivered | missing
pub Status is Json

pub table status_of(has_come: Bool, was_due: Bool, is_signed_for: Bool) -> Status {
  true  | _     | _     => :delivered
  false | true  | _     => :missing
  false | false | true  => :in_care
  false | false | false => :awaiting_pickup
}

pub fn Item.status(self) -> Status {
  claim (result == :delivered) == (@came_with is not none)
  claim (result == :missing) == (@due_with is not none and @came_with is none)
  claim if result == :in_care { @last_receipt is not none }
  claim if result == :awaiting_pickup { @last_receipt is none }

  status_of(@came_with is not none, @due_with is not none, @last_receipt is not none)
}

pub fn Item.claim_due_on(self, period: ClaimDays) -> Date? {
  // Every missing item has a deadline, and the family gets the whole period.
  claim (result is not none) == (@status() == :missing)
  claim if result is some(last_day) {
    @due_with is some(delivery) and time.days_between(delivery.signed_on, last_day) == period
  }

  if @status() != :missing { return none }
  @due_with.map(delivery => claim_deadline(delivery.signed_on, period))
}

// Returns the last day to claim for an item that should have come on `expected_on`.
fn claim_deadline(expected_on: Date, period: ClaimDays) -> Date {
  claim time.days_between(expected_on, result) == period

  expected_on.plus_days(period) else panic("a delivery isn't dated in the future")
}

// Goods leave `storage` on a `from_storage` shipment, all at once or a few at a time.
pub type ShipmentKind = urgent | main | storage | from_storage
pub ShipmentKind is Json
pub ShipmentKind is sql.Row
