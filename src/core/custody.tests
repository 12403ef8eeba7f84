fn tag(text: Str) -> Tag { Tag.read(text) else panic("not a tag") }
fn june(day: Int) -> Date { Date.of(2026, 6, day) else panic("not a date") }
fn on_june(day: Int) -> Delivery { Delivery { id: day, signed_on: june(day) } }

fn arrival(shipment_id: Int, tags: [Str], delivery: Delivery) -> Arrival {
  Arrival { delivery, shipment_id, tags: Set.of(tags.map(tag)), storage_ids: Set() }
}

const urgent = 1
const main_load = 2

// Everything was picked up on June 5, except RED-3.
fn household() -> Items {
  last_receipt = Receipt { id: 1, shipment_id: main_load, mover_id: 7, signed_on: june(5) }
  Map.of_pairs([
    (tag("AIR-1"), Item { shipment_id: urgent, weight_lb: 10, last_receipt }),
    (tag("AIR-2"), Item { shipment_id: urgent, weight_lb: 10, last_receipt }),
    (tag("RED-1"), Item { shipment_id: main_load, weight_lb: 10, last_receipt }),
    (tag("RED-2"), Item { shipment_id: main_load, weight_lb: 10, last_receipt }),
    (tag("RED-3"), Item { shipment_id: main_load, weight_lb: 10 }),
  ])
}

test "what a delivery leaves out is missing, even if no mover signed for it" {
  var items = household()
  deliver(edit items, arrival(main_load, ["RED-1"], on_june(20)))
  expect items.map((_, item) => item.status())
    == [:in_care, :in_care, :delivered, :missing, :missing]
}

test "a missing item may turn up with another shipment" {
  var items = household()
  deliver(edit items, arrival(urgent, ["AIR-1"], on_june(10)))
  deliver(edit items, arrival(main_load, ["RED-1", "AIR-2"], on_june(20)))
  expect items[tag("AIR-2")].came_with == on_june(20)
}

test "an item that comes early starts no claim period for the rest of its shipment" {
  var items = household()
  deliver(edit items, arrival(urgent, ["AIR-1", "RED-1"], on_june(10)))
  expect items[tag("RED-2")].status() == :in_care
  deliver(edit items, arrival(main_load, ["RED-3"], on_june(20)))
  expect items[tag("RED-1")].status() == :delivered and items[tag("RED-2")].due_with == on_june(20)
}

test "a delivery with no tags declares a whole shipment lost, once" {
  var items = household()
  deliver(edit items, arrival(urgent, [], on_june(10)))
  expect items.count((_, item) => item.status() == :missing) == 2
  expect deliver(edit items, arrival(urgent, [], on_june(11))) fails Refusal {
    reason: :nothing_to_deliver,
    ..,
  }
}

test "signing under the wrong shipment doesn't declare it lost" {
  var items = household()
  expect deliver(edit items, arrival(main_load, ["AIR-1", "AIR-2"], on_june(10))) fails Refusal {
    reason: :nothing_to_deliver,
    ..,
  }
}

test "a delivery isn't dated before the pickup, or before the shipment's first delivery" {
  var items = household()
  expect deliver(edit items, arrival(urgent, [], on_june(4))) fails Refusal {
    reason: :out_of_order,
    ..,
  }

  deliver(edit items, arrival(urgent, ["AIR-1"], on_june(10)))
  expect deliver(edit items, arrival(urgent, ["AIR-2"], on_june(9))) fails Refusal {
    reason: :out_of_order,
    ..,
  }

  deliver(edit items, arrival(urgent, ["AIR-2"], on_june(10)))
}
