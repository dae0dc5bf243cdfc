// The battery or capacitor, and the accounts of all the energy that has passed through it.

must only panic explicitly

import ./units { Energy, max_energy, max_tick }

pub type Store {
  pub readonly capacity: Energy,
  pub readonly initial_charge: Energy,
  pub readonly charge: Energy,
  pub readonly harvested: i128,
  pub readonly used: i128,
  pub readonly spilled: i128,
}
  claim 0 <= @charge <= @capacity
  claim @harvested == (@charge - @initial_charge) + @used + @spilled
  claim @used >= 0 and @spilled >= 0

pub fn Store.new(capacity: Energy, charge: Energy) -> Store {
  require charge <= capacity
  claim result.capacity == capacity and result.charge == charge and result.initial_charge == charge
  claim result.harvested == 0 and result.used == 0 and result.spilled == 0

  Store { capacity, initial_charge: charge, charge, harvested: 0, used: 0, spilled: 0 }
}

// Books one tick, with the capacity that the store had in it. Work is paid for first, so a store
// that's full or has shrunk spills only what the work left over. This isn't a method, since the
// package's users can call those.
pub fn book_tick(edit store: Store, harvest: Energy, used: Energy, capacity: Energy) {
  require used <= store.charge + harvest
  proved require store.harvested <= max_energy * max_tick
  claim store.harvested == old store.harvested + harvest and store.used == old store.used + used
  claim store.charge == min(old store.charge + harvest - used, capacity)
  claim store.capacity == capacity and store.initial_charge == old store.initial_charge

  left = store.charge + harvest - used
  store.capacity = capacity
  store.charge = min(left, capacity)
  store.harvested += harvest
  store.used += used
  store.spilled += left - store.charge
}

// Books one tick by hand. The package doesn't use this, and keeps it only so that programs which
// call it on a `sunwise.Store` still build.
pub fn Store.settle(edit self, harvest: Energy, used: Energy, capacity: Energy? = none) {
  require used <= @charge + harvest
  proved require @harvested <= max_energy * max_tick
  claim @harvested == old @harvested + harvest and @used == old @used + used
  claim @charge == min(old @charge + harvest - used, @capacity)
  claim @capacity == (capacity else old @capacity) and @initial_charge == old @initial_charge

  book_tick(edit self, harvest, used, capacity else @capacity)
}
