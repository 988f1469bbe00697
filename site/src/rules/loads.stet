// When to refill the hopper, and with how much. It's only refilled between passes.
import ./metering { grams_per_kg }
import ./spreader { Hopper }

// What goes into the hopper just before `first_pass`. It lasts until the end of `last_pass`.
pub data Load { first_pass: Int, last_pass: Int, kilograms: Int }

// A pass needs more than the hopper holds, so there's no plan.
pub data HopperTooSmall {}

pub type Plan {
  pub readonly pass_grams: List<Size>,
  pub readonly hopper_kg: Hopper,
  pub readonly loads: List<Load>,
}
  // The loads add up exactly to the product spread, in whole kilograms.
  claim @loads.sum(load => load.kilograms) == @pass_grams.sum().ceil_div(1000)
  // No pass begins without enough product to finish it.
  claim every pass in 0..@pass_grams.size {
    loaded_by(@loads, pass) * 1000 - @pass_grams[..pass].sum() >= @pass_grams[pass]
  }
  // Nobody is asked to load more than the hopper holds, or to stop and load nothing.
  claim every load in @loads { 0 < load.kilograms <= @hopper_kg }
  // Nor does it overflow, counting what's left from the last load.
  claim every pass in 0..@pass_grams.size {
    loaded_by(@loads, pass) * 1000 - @pass_grams[..pass].sum() <= @hopper_kg * 1000
  }
  // The driver goes by the loads' ranges. Unless there's nothing to load, they have every pass
  // once.
  claim @loads.is_empty() or follow_on(@loads, @pass_grams.size)
  // Each load lasts to the end of its range, and less than a kilogram of it is left there.
  claim every load in @loads {
    0 <= loaded_by(@loads, load.first_pass) * 1000 - @pass_grams[..load.last_pass + 1].sum() < 1000
  }

// The ranges begin at pass 0, each begins where the one before left off, and they stop at `end`.
spec fn follow_on(loads: [Load], end: Int) -> Bool {
  next_pass(loads, loads.size) == end and every index, load in loads {
    load.first_pass == next_pass(loads, index) and 0 <= load.first_pass <= load.last_pass < end
  }
}

// The pass that comes after the first `count` loads.
spec fn next_pass(loads: [Load], count: Int) -> Int {
  require 0 <= count <= loads.size

  if count == 0 { 0 } else { loads[count - 1].last_pass + 1 }
}

// The kilograms that have gone into the hopper by the time that a pass begins.
spec fn loaded_by(loads: [Load], pass: Int) -> Int {
  loads.sum(load => if load.first_pass <= pass { load.kilograms } else { 0 })
}

// The product spread, rounded up to a whole kilogram.
pub fn total_kilograms(pass_grams: [Size]) -> Int {
  claim result == pass_grams.sum().ceil_div(1000)

  pass_grams.sum().ceil_div(grams_per_kg)
}

// Which pass is the heaviest, and the smallest hopper that would hold it, in kilograms.
pub fn heaviest(pass_grams: [Size]) -> (Int, Int)? {
  claim (result is none) == pass_grams.is_empty()
  claim if result is some((pass, kilograms)) {
    pass_grams[pass] > (kilograms - 1) * 1000
      and every grams in pass_grams { grams <= kilograms * 1000 }
  }

  most = try pass_grams.max()
  (try pass_grams.find(most), most.ceil_div(grams_per_kg))
}

// What each pass takes, in whole kilograms. It's the running total that's rounded up, so the
// crumbs left by one pass go toward the next, and the rounding doesn't build up.
fn pass_kilograms(pass_grams: [Size]) -> List<Int> {
  claim result.size == pass_grams.size
  claim every kilograms in result { kilograms >= 0 }
  claim every count in 0..=result.size {
    result[..count].sum() == pass_grams[..count].sum().ceil_div(1000)
  }

  var needs = List<Int>(), grams_so_far = 0
  for grams in pass_grams {
    needs.push((grams_so_far + grams).ceil_div(grams_per_kg) - grams_so_far.ceil_div(grams_per_kg))
    grams_so_far += grams
  }

  needs
}

pub fn Plan.new(pass_grams: [Size], hopper_kg: Hopper) -> Plan fails HopperTooSmall {
  claim succeeds == every grams in pass_grams { grams <= hopper_kg * 1000 }
  claim if succeeds {
    result.pass_grams == pass_grams and result.hopper_kg == hopper_kg
  }

  if pass_grams.any(grams => grams > hopper_kg * grams_per_kg) { fail HopperTooSmall {} }
  Plan { pass_grams, hopper_kg, loads: fill_hopper(pass_kilograms(pass_grams), hopper_kg) }
}

// Each load covers as many passes as fit, which makes for the fewest stops.
fn fill_hopper(needs: [Int], hopper_kg: Hopper) -> List<Load> {
  proved require every need in needs { 0 <= need <= hopper_kg }
  claim result.sum(load => load.kilograms) == needs.sum()
  claim every pass in 0..needs.size { loaded_by(result, pass) >= needs[..pass + 1].sum() }
  claim every pass in 0..needs.size { loaded_by(result, pass) <= needs[..pass].sum() + hopper_kg }
  claim every load in result { 0 < load.kilograms <= hopper_kg }
  claim result.is_empty() or follow_on(result, needs.size)
  claim every load in result {
    loaded_by(result, load.first_pass) == needs[..load.last_pass + 1].sum()
  }

  var loads = List<Load>()
  var load = Load { first_pass: 0, last_pass: 0, kilograms: 0 }
  for pass, need in needs {
    invariant loads.sum(full => full.kilograms) + load.kilograms == needs[..pass].sum()
    invariant every full in loads { 0 < full.kilograms <= hopper_kg and full.first_pass <= pass }
    invariant 0 <= load.kilograms <= hopper_kg and 0 <= load.first_pass <= pass
    invariant every done in 0..pass { loaded_by(loads + [load], done) >= needs[..done + 1].sum() }
    invariant loads.sum(full => full.kilograms) == needs[..load.first_pass].sum()
    invariant every done in 0..load.first_pass {
      loaded_by(loads, done) <= needs[..done].sum() + hopper_kg
    }

    invariant every done in load.first_pass..=pass { loaded_by(loads, done) <= needs[..done].sum() }
    invariant follow_on(loads, load.first_pass)
    invariant if pass > 0 {
      load.first_pass <= load.last_pass and load.last_pass == pass - 1
    }

    invariant every full in loads {
      loaded_by(loads, full.first_pass) == needs[..full.last_pass + 1].sum()
    }

    if load.kilograms + need > hopper_kg {
      loads.push(load)
      load = Load { first_pass: pass, last_pass: pass, kilograms: 0 }
    }

    load.last_pass = pass
    load.kilograms += need
  }

  if load.kilograms > 0 { loads.push(load) }
  loads
}
