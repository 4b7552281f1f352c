// What has to change to turn an order's stored allocations into the right ones.
import time { Date }
import ./ledger { Allocation }

// What an allocation is for, within its order.
pub data Slot { trade_date: Date, fund: Text }

// None means that the fund has no shares that day.
pub data Change { before: Allocation?, after: Allocation? }

pub fn between(before: Map<Slot, Allocation>, after: Map<Slot, Allocation>) -> Map<Slot, Change> {
  // There's a change for just those that differ, and it says what each was and should be.
  claim every slot: Slot { result.has(slot) == (before.get(slot) != after.get(slot)) }
  claim every slot, change in result {
    change.before == before.get(slot) and change.after == after.get(slot)
  }

  var changes = Map<Slot, Change>()
  for slot in before.keys() + after.keys() {
    change = Change { before: before.get(slot), after: after.get(slot) }
    if change.before != change.after { changes[slot] = change }
  }

  changes
}
