import json { Json }

pub type Tenths = Decimal(1)
pub type Width = Tenths where 4 <= it <= 60, "Enter 4 to 60 m."
pub type Sections = Int where 1 <= it <= 16, "Enter a whole number from 1 to 16."
pub type Hopper = Int where 50 <= it <= 50_000, "Enter whole kilograms, from 50 to 50,000."
pub type RateChange = Int where 1 <= it <= 6000, "Enter a whole number from 1 to 6,000."
pub type Speed = Int where 1 <= it <= 40, "Enter a whole number from 1 to 40."
pub type LookAhead = Int where 0 <= it <= 15, "Enter whole seconds, from 0 to 15."

pub data Spreader {
  width_meters: Width = 30,
  sections: Sections = 4,
  hopper_kg: Hopper = 2500,
  // The most that a section's rate can change in a second, in kg/ha.
  rate_change: RateChange = 10,
  speed_kmh: Speed = 18,
  // How long before a new rate the controller starts to change to it.
  look_ahead_seconds: LookAhead = 0,
}

pub Spreader is Json

pub fn Spreader.section_mm(self) -> Int { @width_meters.units * 100 / @sections }

// How far the spreader goes while its rate changes by this many kg/ha.
pub fn Spreader.meters_to_change(self, change: Int) -> F64 {
  F64(change) / F64(@rate_change) * F64(@speed_kmh) / 3.6
}

// The most that the rate can change over a distance, in g/ha. At 1 km/h, a millimeter takes 3.6 ms.
pub fn Spreader.dose_change_over(self, mm: Int) -> Int {
  @rate_change * mm * 36 / (@speed_kmh * 10)
}

pub fn Spreader.look_ahead_mm(self) -> Int { @look_ahead_seconds * @speed_kmh * 10_000 / 36 }
