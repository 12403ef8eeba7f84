fn date(text: Str) -> Date { Date.read(text) else panic("not a date") }

test "a claim period counts calendar days, leap days included" {
  expect claim_deadline(date("2027-03-01"), 180) == date("2027-08-28")
  expect claim_deadline(date("2027-12-31"), 60) == date("2028-02-29")
}

test "an item's status follows its signatures" {
  signed_on = date("2027-03-01")
  var item = Item { shipment_id: 1, weight_lb: 40 }
  expect item.status() == :awaiting_pickup
  item.last_receipt = Receipt { id: 1, shipment_id: 1, mover_id: 7, signed_on }
  expect item.status() == :in_care
  item.due_with = Delivery { id: 1, signed_on }
  expect item.status() == :missing
  item.came_with = Delivery { id: 2, signed_on }
  expect item.status() == :delivered
}
