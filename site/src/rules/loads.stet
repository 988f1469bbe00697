// When to refill the hopper, and with how much. It's only refilled between passes.
import ./metering { grams_per_kg }
import ./spreader { Hopper }

// What goes into the hopper just before `first_pass`. It lasts until the end of `last_pass`.
pub data Load { first_pass: Int, last_pass: Int, kilograms: Int }

// A pass needs more room than the hopper has, so there's no plan.
pub data HopperTooSmall {}

pub type Plan {
  pub readonly pass_grams: List<Size>,
  pub readonly hopper_kg: Hopper,
  pub readonly loads: List<Load>,
}
  // The loads add up exactly to the product spread, in whole kilograms.
  claim @loads.sum(load => load.kilograms) == @pass_grams.sum().ceil_div(1000)
  // No pass begins without enough product to finish it.
  claim every pass in 0..@pass_grams.size {
    loaded_by(@loads, pass) * 1000 - @pass_grams[..pass].sum() >= @pass_grams[pass]
  }
  // Nobody is asked to load more than the hopper holds, or to stop and load nothing.
  claim every load in @loads { 0 < load.kilograms <= @hopper_kg }
  // Nor does it overflow, counting what's left from the last load.
  claim every pass in 0..@pass_grams.size {
    loaded_by(@loads, pass) * 1000 - @pass_grams[..pass].sum() <= @hopper_kg * 1000
  }
  // The driver goes by the loads' ranges. Unless there's nothing to load, they have every pass
  // once.
  claim @loads.is_empty() or follow_on(@loads, @pass_grams.size)
  // Each load lasts to the end of its range, and less than a kilogram of it is left there.
  claim every load in @loads {
    0 <= loaded_by(@loads, load.first_pass) * 1000 - @pass_grams[..load.last_pass + 1].sum() < 1000
  }

// The ranges begin at pass 0, each begins where the one before left off, and they stop at `end`.
spec fn follow_on(loads: [Load], end: Int) -> Bool {
  next_pass(loads, loads.size) == end and every index, load in loads {
    load.first_pass == next_pass(loads, index) and 0 <= load.first_pass <= load.last_pass < end
  }
}

// The pass that comes after the first `count` loads.
spec fn next_pass(loads: [Load], count: Int) -> Int {
  require 0 <= count <= loads.size

  if count == 0 { 0 } else { loads[count - 1].last_pass + 1 }
}

// The kilograms that have gone into the hopper by the time that a pass begins.
spec fn loaded_by(loads: [Load], pass: Int) -> Int {
  loads.sum(load => if load.first_pass <= pass { load.kilograms } else { 0 })
}

// The product spread, rounded up to a whole kilogram.
pub fn total_kilograms(pass_grams: [Size]) -> Int {
  claim result == pass_grams.sum().ceil_div(1000)

  pass_grams.sum().ceil_div(grams_per_kg)
}

// Whether the hopper has room for a pass. Only whole kilograms ever go in, so a pass has to start
// with its own product and the part of a kilogram that it will leave.
pub spec fn has_room(pass_grams: [Size], pass: Int, hopper_kg: Int) -> Bool {
  require 0 <= pass < pass_grams.size

  pass_grams[..pass + 1].sum().ceil_div(1000) * 1000 - pass_grams[..pass].sum() <= hopper_kg * 1000
}

// Which pass needs the most room, and the smallest hopper that would do, in kilograms.
pub fn tightest(pass_grams: [Size]) -> (Int, Int)? {
  claim (result is none) == pass_grams.is_empty()
  claim if result is some((pass, kilograms)) {
    0 <= pass < pass_grams.size
      and not has_room(pass_grams, pass, kilograms - 1)
      and every other in 0..pass_grams.size { has_room(pass_grams, other, kilograms) }
  }

  var most: (Int, Int)? = none
  var spread = 0
  for pass, grams in pass_grams {
    room = room_between(spread, spread + grams)
    if most is not some((_, kilograms)) or room > kilograms { most = (pass, room) }
    spread += grams
  }

  most
}

// The smallest hopper, in kilograms, that gets from one total of grams spread to another.
fn room_between(start: Int, end: Int) -> Int {
  end.ceil_div(grams_per_kg) - start.floor_div(grams_per_kg)
}

pub fn Plan.new(pass_grams: [Size], hopper_kg: Hopper) -> Plan fails HopperTooSmall {
  claim succeeds == every pass in 0..pass_grams.size { has_room(pass_grams, pass, hopper_kg) }
  claim if fails {
    any grams in pass_grams { grams > (hopper_kg - 1) * 1000 }
  }

  claim if succeeds {
    result.pass_grams == pass_grams and result.hopper_kg == hopper_kg
  }

  if tightest(pass_grams) is some((_, room)) and room > hopper_kg { fail HopperTooSmall {} }
  Plan { pass_grams, hopper_kg, loads: fill_hopper(pass_grams, hopper_kg) }
}

// Each load covers as many passes as fit, which makes for the fewest stops. It's the running total
// that's rounded up, so the crumbs left by one load go toward the next, and don't build up.
fn fill_hopper(pass_grams: [Size], hopper_kg: Hopper) -> List<Load> {
  proved require every pass in 0..pass_grams.size { has_room(pass_grams, pass, hopper_kg) }
  claim result.sum(load => load.kilograms) == pass_grams.sum().ceil_div(1000)
  claim every pass in 0..pass_grams.size {
    pass_grams[..pass + 1].sum()
      <= loaded_by(result, pass) * 1000
      <= pass_grams[..pass].sum() + hopper_kg * 1000
  }

  claim every load in result { 0 < load.kilograms <= hopper_kg }
  claim result.is_empty() or follow_on(result, pass_grams.size)
  claim every load in result {
    loaded_by(result, load.first_pass) == pass_grams[..load.last_pass + 1].sum().ceil_div(1000)
  }

  var loads = List<Load>()
  var load = Load { first_pass: 0, last_pass: 0, kilograms: 0 }
  var spread = 0, spread_at_refill = 0
  for pass, grams in pass_grams {
    invariant 0 <= load.first_pass <= pass and 0 <= spread_at_refill <= spread
    invariant spread == pass_grams[..pass].sum()
    invariant spread_at_refill == pass_grams[..load.first_pass].sum()
    invariant loads.sum(full => full.kilograms) == spread_at_refill.ceil_div(1000)
    invariant load.kilograms == spread.ceil_div(1000) - spread_at_refill.ceil_div(1000)
    invariant spread.ceil_div(1000) * 1000 <= spread_at_refill + hopper_kg * 1000
    invariant load.first_pass == 0 or load.kilograms > 0
    invariant every full in loads { 0 < full.kilograms <= hopper_kg }
    invariant every done in load.first_pass..=pass {
      spread_at_refill <= pass_grams[..done].sum() <= spread
    }

    invariant every done in 0..load.first_pass {
      pass_grams[..done + 1].sum()
        <= loaded_by(loads, done) * 1000
        <= pass_grams[..done].sum() + hopper_kg * 1000
    }

    invariant every later in load.first_pass..pass_grams.size {
      loaded_by(loads, later) == spread_at_refill.ceil_div(1000)
    }

    invariant follow_on(loads, load.first_pass)
    invariant if pass > 0 {
      load.first_pass <= load.last_pass and load.last_pass == pass - 1
    }

    invariant every full in loads {
      loaded_by(loads, full.first_pass) == pass_grams[..full.last_pass + 1].sum().ceil_div(1000)
    }

    if room_between(spread_at_refill, spread + grams) > hopper_kg {
      loads.push(load)
      load = Load { first_pass: pass, last_pass: pass, kilograms: 0 }
      spread_at_refill = spread
    }

    spread += grams
    load.last_pass = pass
    load.kilograms = spread.ceil_div(grams_per_kg) - spread_at_refill.ceil_div(grams_per_kg)
  }

  if load.kilograms > 0 { loads.push(load) }
  loads
}
