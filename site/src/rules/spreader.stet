import json { Json }
import ./limits

pub type Tenths = Decimal(1)
pub type Width = Tenths where limits.width.least <= it.units <= limits.width.most
pub type Sections = Int where limits.sections.least <= it <= limits.sections.most
pub type Hopper = Int where limits.hopper.least <= it <= limits.hopper.most
pub type RateChange = Int where limits.rate_change.least <= it <= limits.rate_change.most
pub type Speed = Int where limits.speed.least <= it <= limits.speed.most
pub type LookAhead = Int where limits.look_ahead.least <= it <= limits.look_ahead.most

pub data Spreader {
  width_meters: Width = 30,
  sections: Sections = 4,
  hopper_kg: Hopper = 1500,
  // The most that a section's rate can change in a second, in kg/ha.
  rate_change: RateChange = 10,
  speed_kmh: Speed = 18,
  // How long before a new rate the controller starts to change to it.
  look_ahead_seconds: LookAhead = 0,
}

pub Spreader is Json

pub fn Spreader.width_mm(self) -> Int { @width_meters.units * 100 }

// How far the spreader goes while its rate changes by this many kg/ha.
pub fn Spreader.meters_to_change(self, change: Int) -> F64 {
  F64(change) / F64(@rate_change) * F64(@speed_kmh) / 3.6
}

// The most that the rate can change over a distance, in g/ha. At 1 km/h, a millimeter takes 3.6 ms.
pub fn Spreader.dose_change_over(self, mm: Int) -> Int {
  @rate_change * mm * 36 / (@speed_kmh * 10)
}

pub fn Spreader.look_ahead_mm(self) -> Int { @look_ahead_seconds * @speed_kmh * 10_000 / 36 }
