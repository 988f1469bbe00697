// When to refill the hopper, and with how much. It's only refilled between passes.
import json { Json }
import ./metering { grams_per_kg }
import ./spreader { Hopper }

// Where the truck stands. The start end is the one where the first pass starts.
pub table RefillAt | label: Str {
  either_end       | "Either end"
  start_end        | "Start end"
  far_end          | "Far end"
}

pub RefillAt is Json

// What goes into the hopper just before `first_pass`. It lasts until the end of `last_pass`.
pub data Load { first_pass: Int, last_pass: Int, kilograms: Int }

// The passes from one chance to refill to the next, and the smallest hopper that gets through them.
pub data Leg { first_pass: Int, last_pass: Int, room_kg: Int }

// A leg needs more room than the hopper has, so there's no plan.
pub data HopperTooSmall {}

pub type Plan {
  pub readonly pass_grams: List<Size>,
  pub readonly hopper_kg: Hopper,
  pub readonly refill_at: RefillAt,
  pub readonly loads: List<Load>,
}
  // The loads add up exactly to the product spread, in whole kilograms.
  claim @loads.sum(load => load.kilograms) == @pass_grams.sum().ceil_div(1000)
  // No pass begins without enough product to finish it.
  claim every pass in 0..@pass_grams.size {
    loaded_by(@loads, pass) * 1000 - @pass_grams[..pass].sum() >= @pass_grams[pass]
  }
  // Nobody is asked to load more than the hopper holds, or to stop and load nothing.
  claim every load in @loads { 0 < load.kilograms <= @hopper_kg }
  // Nor does it overflow, counting what's left from the last load.
  claim every pass in 0..@pass_grams.size {
    loaded_by(@loads, pass) * 1000 - @pass_grams[..pass].sum() <= @hopper_kg * 1000
  }
  // The driver goes by the loads' ranges. Unless there's nothing to load, they have every pass
  // once.
  claim @loads.is_empty() or follow_on(@loads, @pass_grams.size)
  // Each load lasts to the end of its range, and less than a kilogram of it is left there.
  claim every load in @loads {
    0 <= loaded_by(@loads, load.first_pass) * 1000 - @pass_grams[..load.last_pass + 1].sum() < 1000
  }
  // The driver is never sent to an end where there's no truck.
  claim every load in @loads { can_load_before(load.first_pass, @refill_at) }
  // Nor does he stop any sooner than he has to.
  claim every load in @loads { is_longest(load, @pass_grams, @hopper_kg, @refill_at) }

// The hopper has no room to take this load on to any later chance to refill, or to the job's end.
spec fn is_longest(load: Load, pass_grams: [Size], hopper_kg: Int, refill_at: RefillAt) -> Bool {
  0 <= load.first_pass <= load.last_pass and every later in load.last_pass + 1..pass_grams.size {
    if later + 1 == pass_grams.size or can_load_before(later + 1, refill_at) {
      not has_room(pass_grams, load.first_pass, later, hopper_kg)
    }
  }
}

// The spreader arrives loaded. These passes count from 0, so the driver's pass 3 is pass 2 here.
spec fn can_load_before(pass: Int, refill_at: RefillAt) -> Bool {
  pass == 0 or match refill_at {
    :either_end => true
    :start_end => pass % 2 == 0
    :far_end => pass % 2 == 1
  }
}

// The ranges begin at pass 0, each begins where the one before left off, and they stop at `end`.
spec fn follow_on(loads: [Load], end: Int) -> Bool {
  next_pass(loads, loads.size) == end and every index, load in loads {
    load.first_pass == next_pass(loads, index) and 0 <= load.first_pass <= load.last_pass < end
  }
}

// The pass that comes after the first `count` loads.
spec fn next_pass(loads: [Load], count: Int) -> Int {
  require 0 <= count <= loads.size

  if count == 0 { 0 } else { loads[count - 1].last_pass + 1 }
}

// The kilograms that have gone into the hopper by the time that a pass begins.
spec fn loaded_by(loads: [Load], pass: Int) -> Int {
  loads.sum(load => if load.first_pass <= pass { load.kilograms } else { 0 })
}

// The product spread, rounded up to a whole kilogram.
pub fn total_kilograms(pass_grams: [Size]) -> Int {
  claim result == pass_grams.sum().ceil_div(1000)

  pass_grams.sum().ceil_div(grams_per_kg)
}

// Whether the hopper has room for these passes at once. Only whole kilograms ever go in, so they
// have to start with their own product and the part of a kilogram that they will leave.
spec fn has_room(pass_grams: [Size], first: Int, last: Int, hopper_kg: Int) -> Bool {
  require 0 <= first <= last < pass_grams.size

  pass_grams[..last + 1].sum().ceil_div(1000) * 1000 - pass_grams[..first].sum() <= hopper_kg * 1000
}

// There's room for each pass, and for any two that have no chance to refill between them.
pub spec fn fits(pass_grams: [Size], hopper_kg: Int, refill_at: RefillAt) -> Bool {
  every pass in 0..pass_grams.size { fits_at(pass_grams, pass, hopper_kg, refill_at) }
}

spec fn fits_at(pass_grams: [Size], pass: Int, hopper_kg: Int, refill_at: RefillAt) -> Bool {
  require 0 <= pass < pass_grams.size

  has_room(pass_grams, pass, pass, hopper_kg)
    and (can_load_before(pass, refill_at) or has_room(pass_grams, pass - 1, pass, hopper_kg))
}

// The last pass of the leg that begins with `first`. It's the next one, if `first` leads away from
// the truck and isn't the end of the job.
fn end_of_leg(first: Int, pass_count: Int, refill_at: RefillAt) -> Int {
  leads_away = match refill_at {
    :either_end => false
    :start_end => first % 2 == 0
    :far_end => first % 2 == 1
  }

  if leads_away and first + 1 < pass_count { first + 1 } else { first }
}

// The leg that needs the most room, which is the smallest hopper that would do.
pub fn tightest(pass_grams: [Size], refill_at: RefillAt) -> Leg? {
  claim (result is none) == pass_grams.is_empty()
  claim if result is some(leg) {
    0 <= leg.first_pass <= leg.last_pass < pass_grams.size
      and not has_room(pass_grams, leg.first_pass, leg.last_pass, leg.room_kg - 1)
      and not fits(pass_grams, leg.room_kg - 1, refill_at)
      and fits(pass_grams, leg.room_kg, refill_at)
  }

  var most: Leg? = none
  var first_pass = 0, spread = 0
  while first_pass < pass_grams.size {
    invariant 0 <= first_pass <= pass_grams.size and spread == pass_grams[..first_pass].sum()
    invariant first_pass == pass_grams.size or can_load_before(first_pass, refill_at)
    invariant (most is none) == (first_pass == 0)
    invariant if most is some(leg) {
      0 <= leg.first_pass <= leg.last_pass < first_pass
        and leg.last_pass == end_of_leg(leg.first_pass, pass_grams.size, refill_at)
        and not has_room(pass_grams, leg.first_pass, leg.last_pass, leg.room_kg - 1)
        and every pass in 0..first_pass { fits_at(pass_grams, pass, leg.room_kg, refill_at) }
    }

    last_pass = end_of_leg(first_pass, pass_grams.size, refill_at)
    grams = pass_grams[first_pass..last_pass + 1].sum()
    room_kg = room_between(spread, spread + grams)
    if most is not some(leg) or room_kg > leg.room_kg {
      most = Leg { first_pass, last_pass, room_kg }
    }

    spread += grams
    first_pass = last_pass + 1
  }

  most
}

// The smallest hopper, in kilograms, that gets from one total of grams spread to another.
fn room_between(start: Int, end: Int) -> Int {
  end.ceil_div(grams_per_kg) - start.floor_div(grams_per_kg)
}

pub fn Plan.new(pass_grams: [Size], hopper_kg: Hopper, refill_at: RefillAt) -> Plan
    fails HopperTooSmall {
  claim succeeds == fits(pass_grams, hopper_kg, refill_at)
  claim if fails {
    any pass, grams in pass_grams {
      before = if can_load_before(pass, refill_at) { 0 } else { pass_grams[pass - 1] }
      before + grams > (hopper_kg - 1) * 1000
    }
  }

  claim if succeeds {
    result.pass_grams == pass_grams
      and result.hopper_kg == hopper_kg
      and result.refill_at == refill_at
  }

  if tightest(pass_grams, refill_at) is some(leg) and leg.room_kg > hopper_kg {
    fail HopperTooSmall {}
  }

  Plan { pass_grams, hopper_kg, refill_at, loads: fill_hopper(pass_grams, hopper_kg, refill_at) }
}

// Each load covers as many legs as fit, which makes for the fewest stops. It's the running total
// that's rounded up, so the crumbs left by one load go toward the next, and don't build up.
fn fill_hopper(pass_grams: [Size], hopper_kg: Hopper, refill_at: RefillAt) -> List<Load> {
  proved require fits(pass_grams, hopper_kg, refill_at)
  claim result.sum(load => load.kilograms) == pass_grams.sum().ceil_div(1000)
  claim every pass in 0..pass_grams.size {
    pass_grams[..pass + 1].sum()
      <= loaded_by(result, pass) * 1000
      <= pass_grams[..pass].sum() + hopper_kg * 1000
  }

  claim every load in result { 0 < load.kilograms <= hopper_kg }
  claim every load in result { can_load_before(load.first_pass, refill_at) }
  claim every load in result { is_longest(load, pass_grams, hopper_kg, refill_at) }
  claim result.is_empty() or follow_on(result, pass_grams.size)
  claim every load in result {
    loaded_by(result, load.first_pass) == pass_grams[..load.last_pass + 1].sum().ceil_div(1000)
  }

  var loads = List<Load>()
  var load = Load { first_pass: 0, last_pass: 0, kilograms: 0 }
  var pass = 0, spread = 0, spread_at_refill = 0
  while pass < pass_grams.size {
    invariant 0 <= load.first_pass <= pass <= pass_grams.size and 0 <= spread_at_refill <= spread
    invariant spread == pass_grams[..pass].sum()
    invariant spread_at_refill == pass_grams[..load.first_pass].sum()
    invariant loads.sum(full => full.kilograms) == spread_at_refill.ceil_div(1000)
    invariant load.kilograms == spread.ceil_div(1000) - spread_at_refill.ceil_div(1000)
    invariant spread.ceil_div(1000) * 1000 <= spread_at_refill + hopper_kg * 1000
    invariant load.first_pass == 0 or load.kilograms > 0
    invariant every full in loads { 0 < full.kilograms <= hopper_kg }
    invariant every done in load.first_pass..=pass {
      spread_at_refill <= pass_grams[..done].sum() <= spread
    }

    invariant every done in 0..load.first_pass {
      pass_grams[..done + 1].sum()
        <= loaded_by(loads, done) * 1000
        <= pass_grams[..done].sum() + hopper_kg * 1000
    }

    invariant every later in load.first_pass..pass_grams.size {
      loaded_by(loads, later) == spread_at_refill.ceil_div(1000)
    }

    invariant pass == pass_grams.size or can_load_before(pass, refill_at)
    invariant can_load_before(load.first_pass, refill_at)
    invariant every full in loads { can_load_before(full.first_pass, refill_at) }
    invariant every full in loads { is_longest(full, pass_grams, hopper_kg, refill_at) }
    invariant follow_on(loads, load.first_pass)
    invariant if pass > 0 {
      load.first_pass <= load.last_pass and load.last_pass == pass - 1
    }

    invariant every full in loads {
      loaded_by(loads, full.first_pass) == pass_grams[..full.last_pass + 1].sum().ceil_div(1000)
    }

    last_pass = end_of_leg(pass, pass_grams.size, refill_at)
    grams = pass_grams[pass..last_pass + 1].sum()
    if room_between(spread_at_refill, spread + grams) > hopper_kg {
      // This leg doesn't fit, and going further only weighs more.
      prove every later in last_pass..pass_grams.size {
        spread + grams <= pass_grams[..later + 1].sum()
      }

      prove is_longest(load, pass_grams, hopper_kg, refill_at)
      loads.push(load)
      load = Load { first_pass: pass, last_pass, kilograms: 0 }
      spread_at_refill = spread
    }

    spread += grams
    pass = last_pass + 1
    load.last_pass = last_pass
    load.kilograms = spread.ceil_div(grams_per_kg) - spread_at_refill.ceil_div(grams_per_kg)
  }

  if load.kilograms > 0 { loads.push(load) }
  loads
}
