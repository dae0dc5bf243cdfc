// A deadline scheduler for a device that lives on a solar panel.

pub module

import ./src/store
import ./src/units

pub type Energy = units.Energy
pub type PositiveEnergy = units.PositiveEnergy
pub type Tick = units.Tick
pub type Store = store.Store
