import ./item { Item }
import ./tag { Tag }

fn household() -> Items {
  items = [
    ("AIR-1", Item { shipment_id: 1, weight_lb: 300 }),
    ("MAIN-1", Item { shipment_id: 2, weight_lb: 5000 }),
    ("MAIN-2", Item { shipment_id: 2, weight_lb: 450, is_work_equipment: true }),
    ("NTS-1", Item { shipment_id: 3, weight_lb: 2700 }),
  ]
  Map.of(items, ((text, item)) => (Tag.read(text) else panic("not a tag"), item))
}

test "all shipments share one allowance, without work equipment" {
  expect pool(household(), 7000)
    == Weights { total_lb: 8450, exempt_lb: 450, counted_lb: 8000, excess_lb: 1000 }
}

test "the excess starts at the first pound over" {
  expect pool(household(), each(8000, 8001)).excess_lb == 0
  expect pool(household(), 7999).excess_lb == 1
}

test "an empty move weighs nothing" {
  expect pool(Map(), 1) == Weights { total_lb: 0, exempt_lb: 0, counted_lb: 0, excess_lb: 0 }
}
