// Pools a move's weight against its allowance. It adds up items and not shipments, so goods that
// travel on two shipments, as they do out of storage, are still weighed once.
import json { Json }
import ./item { Items, Pounds }

pub data Weights is Json { total_lb: Int, exempt_lb: Int, counted_lb: Int, excess_lb: Int }

// The weight that counts against the allowance.
pub spec fn counted(items: Items) -> Int {
  items.values().sum(item => if item.is_work_equipment { 0 } else { item.weight_lb })
}

pub fn pool(items: Items, allowance_lb: Pounds) -> Weights {
  claim result.counted_lb == counted(items)
  claim result.total_lb == items.values().sum(item => item.weight_lb)
  claim result.exempt_lb + result.counted_lb == result.total_lb
  claim result.excess_lb == max(counted(items) - allowance_lb, 0)

  // No amount of work equipment puts a family over its allowance.
  claim if every item in items.values() { item.is_work_equipment } { result.excess_lb == 0 }

  total_lb = items.values().sum(item => item.weight_lb)
  counted_lb = items.values().filter(item => not item.is_work_equipment).sum(item => item.weight_lb)
  Weights {
    total_lb,
    exempt_lb: total_lb - counted_lb,
    counted_lb,
    excess_lb: max(counted_lb - allowance_lb, 0),
  }
}
