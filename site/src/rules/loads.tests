fn loads_for(
  pass_grams: [Size],
  hopper_kg: Hopper,
  at: RefillAt = :either_end,
) -> List<(Int, Int, Int)> {
  Plan(pass_grams, hopper_kg, at).loads
    .map(load => (load.first_pass, load.last_pass, load.kilograms))
}

test "a load covers as many whole passes as fit, even to the brim" {
  expect loads_for([400_000, 600_000, 1000, 999_000, 2000], 1000)
    == [(0, 1, 1000), (2, 3, 1000), (4, 4, 2)]
}

test "part of a kilogram is carried over to the next pass" {
  expect loads_for([40_300, 40_300, 40_300, 40_300], 50).map(load => load.2) == [41, 40, 40, 41]
  expect total_kilograms([40_300, 40_300, 40_300, 40_300]) == 162
}

test "there's no plan if one pass would empty the hopper" {
  expect loads_for([10_000, 100_000], 100) == [(0, 0, 10), (1, 1, 100)]
  expect loads_for([10_000, 100_001], 100) fails HopperTooSmall {}
}

test "what's left from one pass doesn't let the next be larger than the hopper" {
  expect loads_for([each(10_000, 10_001, 10_100), 100_500], 100) fails HopperTooSmall {}
  expect loads_for([1, 100_001], 100) fails HopperTooSmall {}
}

test "a pass that fills the hopper has no room for what's left from the one before" {
  expect loads_for([10_100, 100_000], 100) fails HopperTooSmall {}
  expect tightest([10_100, 100_000], :either_end)
    == Leg { first_pass: 1, last_pass: 1, room_kg: 101 }
}

test "passes that spread nothing need no load" {
  expect loads_for([], 100) == []
  expect loads_for([0, 0], 100) == []
  expect loads_for([0, 100_000, 0], 100) == [(0, 2, 100)]
}

// A plain model, in which a driver adds a kilogram at a time until there's enough.
fn can_carry(spread_before: Int, grams: Int, hopper_kg: Int) -> Bool {
  var on_board = -spread_before
  while on_board < grams { on_board += 1000 }
  on_board <= hopper_kg * 1000
}

fn can_be_loaded(pass_grams: [Size], hopper_kg: Int) -> Bool {
  for pass, grams in pass_grams {
    if not can_carry(pass_grams[..pass].sum(), grams, hopper_kg) { return false }
  }

  true
}

type Grams = Int where 0 <= it <= 100_000

test "a hopper is empty at each refill, and is only refilled when it has to be" (
  passes: List<Grams>,
) {
  pass_grams = passes.map(grams => Size(grams))
  loads = Plan(pass_grams, 100, :either_end).loads catch _ {
    expect not can_be_loaded(pass_grams, 100)
    return
  }

  var on_board = 0
  for pass, grams in passes {
    if loads.first_where(load => load.first_pass == pass) is some(refill) {
      expect on_board < 1000
      on_board += refill.kilograms * 1000
      expect on_board <= 100_000
    }

    on_board -= grams
    expect on_board >= 0
  }

  expect on_board < 1000
  for later in 1..loads.size {
    expect loads[later].first_pass == loads[later - 1].last_pass + 1
    (start, end) = (loads[later - 1].first_pass, loads[later].first_pass + 1)
    expect not can_carry(pass_grams[..start].sum(), pass_grams[start..end].sum(), 100)
  }
}

test "a driver who goes by the ranges drives every pass once, and never runs dry" {
  // These are the weights at which the rounding or the brim could go wrong.
  weights: List<Size> = [0, 1, 999, 1000, 49_001, 50_000]
  pass_grams = [weights[each(0..6)], weights[each(0..6)], weights[each(0..6)]]
  plan = Plan(pass_grams, 50, :either_end) catch _ {
    expect not can_be_loaded(pass_grams, 50)
    return
  }

  var driven = List<Int>(), on_board = 0
  for load in plan.loads {
    on_board += load.kilograms * 1000
    expect on_board <= 50_000
    for pass in load.first_pass..=load.last_pass {
      driven.push(pass)
      on_board -= pass_grams[pass]
    }

    expect 0 <= on_board < 1000
  }

  expect driven == [0, 1, 2] or pass_grams.sum() == 0
}

test "a load leaves room for what's still in the hopper" {
  // 900 g is left from the first pass, so 100 kg more wouldn't go in.
  expect loads_for([10_100, 95_000, 5900], 100) == [(0, 0, 11), (1, 1, 95), (2, 2, 5)]
}

// 800 by 600 m at 150 kg/ha, driven north and south with a width of 30 m.
fn even_field() -> List<Size> { List.filled(26, Size(270_000)) + [180_000] }

test "at one end, a load lasts for as many trips out and back as fit" {
  expect loads_for(even_field(), 2000, at: :either_end)
    == [(0, 6, 1890), (7, 13, 1890), (14, 20, 1890), (21, 26, 1530)]
  expect loads_for(even_field(), each(2000, 1620), at: :start_end)
    == [(0, 5, 1620), (6, 11, 1620), (12, 17, 1620), (18, 23, 1620), (24, 26, 720)]
  expect loads_for(even_field(), 2000, at: :far_end)
    == [(0, 6, 1890), (7, 12, 1620), (13, 18, 1620), (19, 24, 1620), (25, 26, 450)]
}

test "a hopper that's a kilogram short of three trips takes two" {
  expect loads_for(even_field(), 1619, at: :start_end)
    == List.filled_by(6, stop => (4 * stop, 4 * stop + 3, 1080)) + [(24, 26, 720)]
}

test "a hopper that holds the whole job is loaded once, wherever the truck is" {
  for at in RefillAt.all {
    expect loads_for(even_field(), 8000, at: at) == [(0, 26, 7200)]
  }
}

test "at 90°, the far end's first load has an odd number of passes, and so may its last" {
  expect loads_for(List.filled(20, Size(360_000)), 2000, at: :far_end)
    == [(0, 4, 1800), (5, 8, 1440), (9, 12, 1440), (13, 16, 1440), (17, 19, 1080)]
}

test "there's no plan at one end if a trip out and back would empty the hopper" {
  pass_grams: List<Size> = [30_000, 60_000, 50_000, 40_000]
  expect loads_for(pass_grams, 100, at: :start_end) == [(0, 1, 90), (2, 3, 90)]
  expect loads_for(pass_grams, 109, at: :far_end) fails HopperTooSmall {}
  expect tightest(pass_grams, :far_end) == Leg { first_pass: 1, last_pass: 2, room_kg: 110 }
  expect loads_for(pass_grams, 110, at: :far_end) == [(0, 0, 30), (1, 2, 110), (3, 3, 40)]
}

test "a pass that spreads nothing still takes the spreader to the other end" {
  expect loads_for([100_000, 0, 0, 100_000], 100, at: :start_end) == [(0, 1, 100), (2, 3, 100)]
  expect loads_for([100_000, 0, 100_000], 100, at: :far_end) == [(0, 0, 100), (1, 2, 100)]
  expect loads_for([0, 0, 100_000], 100, at: :far_end) == [(0, 2, 100)]
}

// A slow model, which tries every place for the next stop. The spreader has driven `done` passes,
// and is about to be loaded.
fn fewest_stops(pass_grams: [Size], done: Int, hopper_kg: Int, at: RefillAt) -> Int? {
  if done == pass_grams.size { return 0 }
  var counts = List<Int>()
  for next in done + 1..=pass_grams.size {
    if next < pass_grams.size and not is_at_truck(next, at) { continue }
    if not can_carry(pass_grams[..done].sum(), pass_grams[done..next].sum(), hopper_kg) { continue }
    if fewest_stops(pass_grams, next, hopper_kg, at) is some(later) { counts.push(later + 1) }
  }

  counts.min()
}

fn is_at_truck(passes_done: Int, at: RefillAt) -> Bool {
  var end = RefillAt.start_end
  for _ in 0..passes_done {
    end = if end == :start_end { :far_end } else { :start_end }
  }

  at == :either_end or at == end
}

type FewPasses = List<Grams> where it.size <= 10

test "the stops are at the truck, and no other plan has fewer" (passes: FewPasses) {
  (pass_grams, hopper_kg) = (passes.map(grams => Size(grams)), each(100, 150, 201))
  for at in RefillAt.all {
    fewest = fewest_stops(pass_grams, 0, hopper_kg, at)
    loads = Plan(pass_grams, hopper_kg, at).loads catch _ {
      expect fewest is none
      continue
    }

    expect fewest == loads.size or (loads.is_empty() and pass_grams.sum() == 0)
    for stop in 1..loads.size { expect is_at_truck(loads[stop].first_pass, at) }
  }
}
