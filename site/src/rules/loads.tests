fn loads_for(pass_grams: [Size], hopper_kg: Hopper) -> List<(Int, Int, Int)> {
  Plan(pass_grams, hopper_kg).loads.map(load => (load.first_pass, load.last_pass, load.kilograms))
}

test "a load covers as many whole passes as fit, even to the brim" {
  expect loads_for([400_000, 600_000, 1000, 999_000, 2000], 1000)
    == [(0, 1, 1000), (2, 3, 1000), (4, 4, 2)]
}

test "part of a kilogram is carried over to the next pass" {
  expect loads_for([40_300, 40_300, 40_300, 40_300], 50).map(load => load.2) == [41, 40, 40, 41]
  expect total_kilograms([40_300, 40_300, 40_300, 40_300]) == 162
}

test "there's no plan if one pass would empty the hopper" {
  expect loads_for([10_000, 100_000], 100) == [(0, 0, 10), (1, 1, 100)]
  expect loads_for([10_000, 100_001], 100) fails HopperTooSmall {}
}

test "what's left from one pass doesn't let the next be larger than the hopper" {
  expect loads_for([each(10_000, 10_001, 10_100), 100_500], 100) fails HopperTooSmall {}
  expect loads_for([1, 100_001], 100) fails HopperTooSmall {}
}

test "a pass that fills the hopper has no room for what's left from the one before" {
  expect loads_for([10_100, 100_000], 100) fails HopperTooSmall {}
  expect tightest([10_100, 100_000]) == some((1, 101))
}

test "passes that spread nothing need no load" {
  expect loads_for([], 100) == []
  expect loads_for([0, 0], 100) == []
  expect loads_for([0, 100_000, 0], 100) == [(0, 2, 100)]
}

// A plain model, in which a driver adds a kilogram at a time until there's enough.
fn can_carry(spread_before: Int, grams: Int, hopper_kg: Int) -> Bool {
  var on_board = -spread_before
  while on_board < grams { on_board += 1000 }
  on_board <= hopper_kg * 1000
}

fn can_be_loaded(pass_grams: [Size], hopper_kg: Int) -> Bool {
  for pass, grams in pass_grams {
    if not can_carry(pass_grams[..pass].sum(), grams, hopper_kg) { return false }
  }

  true
}

type Grams = Int where 0 <= it <= 100_000

test "a hopper is empty at each refill, and is only refilled when it has to be" (
  passes: List<Grams>,
) {
  pass_grams = passes.map(grams => Size(grams))
  loads = Plan(pass_grams, 100).loads catch _ {
    expect not can_be_loaded(pass_grams, 100)
    return
  }

  var on_board = 0
  for pass, grams in passes {
    if loads.first_where(load => load.first_pass == pass) is some(refill) {
      expect on_board < 1000
      on_board += refill.kilograms * 1000
      expect on_board <= 100_000
    }

    on_board -= grams
    expect on_board >= 0
  }

  expect on_board < 1000
  for later in 1..loads.size {
    expect loads[later].first_pass == loads[later - 1].last_pass + 1
    (start, end) = (loads[later - 1].first_pass, loads[later].first_pass + 1)
    expect not can_carry(pass_grams[..start].sum(), pass_grams[start..end].sum(), 100)
  }
}

test "a driver who goes by the ranges drives every pass once, and never runs dry" {
  // These are the weights at which the rounding or the brim could go wrong.
  weights: List<Size> = [0, 1, 999, 1000, 49_001, 50_000]
  pass_grams = [weights[each(0..6)], weights[each(0..6)], weights[each(0..6)]]
  plan = Plan(pass_grams, 50) catch _ {
    expect not can_be_loaded(pass_grams, 50)
    return
  }

  var driven = List<Int>(), on_board = 0
  for load in plan.loads {
    on_board += load.kilograms * 1000
    expect on_board <= 50_000
    for pass in load.first_pass..=load.last_pass {
      driven.push(pass)
      on_board -= pass_grams[pass]
    }

    expect 0 <= on_board < 1000
  }

  expect driven == [0, 1, 2] or pass_grams.sum() == 0
}

test "a load leaves room for what's still in the hopper" {
  // 900 g is left from the first pass, so 100 kg more wouldn't go in.
  expect loads_for([10_100, 95_000, 5900], 100) == [(0, 0, 11), (1, 1, 95), (2, 2, 5)]
}
