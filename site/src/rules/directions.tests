import ./field { CellCount }
import ./sketches { sketch, small }
import ./spreader { Tenths }

fn stripes() -> Field { sketch(["99999999", "99999999", "11111111", "11111111"]) }

test "the best way to drive stripes is along them" {
  expect best(try_all(stripes(), small, 10, :either_end))?.bearing == 90
}

test "a direction whose passes would empty the hopper is never the best" {
  trials = try_all(stripes(), Spreader { ..small, hopper_kg: 143 }, 10, :either_end)
  expect trials[6].load_count is none
  expect best(trials) is some(chosen) and chosen.bearing != 90
}

test "a direction that can't be refilled at the chosen end is never the best" {
  // Going east, the passes take 144 and 16 kg, and only the far end lies between them.
  machine = Spreader { ..small, hopper_kg: 159 }
  expect best(try_all(stripes(), machine, 10, :far_end))?.bearing == 90
  trials = try_all(stripes(), machine, 10, :start_end)
  expect trials[6].load_count is none
  expect best(trials) is some(chosen) and chosen.bearing != 90
}

test "on an even field, the direction with fewer passes wins" {
  expect best(try_all(sketch(["111111", "111111"]), small, 10, :either_end))?.bearing == 90
}

// An even strip of crop that runs from the north-west corner to the south-east one.
fn diagonal(size: CellCount, margin: Int) -> Field {
  var drawn = Field(size, size, 10, :crop(100))
  drawn.paint_all(drawn.crop_places().filter(it => (it.column - it.row).abs() > margin), :excluded)
  drawn
}

test "a slant that truly ties with 0° doesn't win with more passes" {
  // Both open a section for 20 steps, which is 775 m². At 45° that takes 3 passes.
  trials = try_all(diagonal(6, 1), Spreader { ..small, width_meters: 31 }, 10, :either_end)
  expect best(trials).map(trial => (Int(trial.bearing), trial.passes)) == (0, 2)
}

test "on an even field, the best direction opens for the most steps, then has the fewest passes" {
  set_time_limit(2m)
  field = diagonal(each(6, 7, 8), each(1, 2))
  machine = Spreader {
    ..small,
    width_meters: Tenths.units(each(19, 31, 33, 38) * 10),
    sections: each(1, 2),
  }

  ranks = List.filled_by(12, turn => {
    driven = Run(field, machine, turn * 15)
    (-driven.lanes.sum(lane => lane.count(stretch => stretch != :shut)), Int(driven.passes.size))
  })

  chosen = best(try_all(field, machine, 10, :either_end))
  expect chosen.map(trial => ranks[trial.bearing / 15]) == ranks.filter(rank => rank.1 > 0).min()
}

test "where nothing is wanted, every direction ties" {
  trials = try_all(Field(9, 2, 10, :crop(0)), small, 10, :either_end)
  expect trials.all(trial => trial.tally.score() == 100.0) and best(trials)?.bearing == 90
}

test "bare strips of the same area tie, and a smaller one beats fewer passes" {
  // 1 m by 20 m is bare going north, and 40 cm by 50 m going east.
  tied = try_all(
    Field(5, 2, 10, :crop(100)),
    Spreader { width_meters: 4.9, sections: 1 },
    10,
    :either_end,
  )
  expect tied[0].tally == tied[6].tally and best(tied)?.bearing == 90

  // 2 m by 30 m is bare going north, in 12 passes, and 2 m by 50 m going east, in 7.
  apart =
    try_all(Field(5, 3, 10, :crop(100)), Spreader { width_meters: 4, sections: 1 }, 10, :either_end)
  expect best(apart)?.bearing == 0
}
