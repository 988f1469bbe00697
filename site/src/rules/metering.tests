import ./spreader { Spreader }

fn given(doses: [Int?], steps_ahead: Size = 0) -> List<Int> {
  follow(doses, Response { change_per_step: 40, steps_ahead }).map(stretch => stretch.given())
}

test "a pass starts at the right rate, and then climbs and falls at the meter's pace" {
  // The meter ends these steps at 100, 140, 180, 200, 200, 160 and 120.
  expect given([100, 200, 200, 200, 200, 0, 0]) == [100, 120, 160, 195, 200, 180, 140]
}

test "a gate shuts at once, and the meter is where it was when the gate opens again" {
  expect given([none, 200, none, none, 100, 100]) == [0, 200, 0, 0, 180, 140]
}

test "looking ahead starts a change early, and doesn't take it back before an edge" {
  expect given([100, 100, 100, 180, none, none], steps_ahead: 2) == [100, 120, 160, 180, 0, 0]
}

test "a lane may be empty, or shut all the way" {
  expect given([]) == []
  expect given([none, none]) == [0, 0]
}

test "at 18 km/h, a spreader goes 5 m in a second" {
  machine = Spreader { speed_kmh: 18, rate_change: 10, look_ahead_seconds: 3 }
  expect machine.dose_change_over(2500) == 5000
  expect machine.look_ahead_mm() == 15_000
  expect machine.meters_to_change(100) == 50.0
}
