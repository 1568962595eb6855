const building = Pace { speed: 50, build: Build { by: 30, to: 100 } }

test "a build rises at each lap, and is over once it gets to its end" {
  expect building.after(0) == building and building.after(1) == Pace { ..building, speed: 80 }
  expect building.after(each(2, 3, 1 << 47)) == Pace {}
  expect Pace { speed: 80 }.after(5) == Pace { speed: 80 }
}

test "laps of four seconds, at 50, 80, 100 and 100, begin at 0, 8, 13 and 17 seconds" {
  timing = Timing { lap: 176_400, rate: 44_100, pace: building }
  for lap, time in [0s, 8s, 13s, 17s] {
    expect timing.time_to(lap * 176_400) == time and timing.distance_after(time) == lap * 176_400
  }

  expect timing.distance_after(8s - 1us) == 176_399 and timing.distance_after(10.5s) == 264_600
}

test "a lap of eight seconds takes ten at 80, however many have gone by" {
  timing = Timing { lap: 352_800, rate: 44_100, pace: Pace { speed: 80 } }
  expect timing.distance_after(25s) == 882_000 and timing.time_to(1000 * 352_800) == 10_000s
}

// Adds up the laps one at a time, in picoseconds.
fn expect_exact_laps(lap: Frame, rate: SampleRate, speed: Percent, by: Rise, to: Percent) {
  build = if to > speed { some(Build { by, to }) } else { none }
  timing = Timing { lap, rate, pace: Pace { speed, build } }
  var exact: i128 = 0
  for done in 0..200 {
    time = timing.time_to(done * lap)
    expect -100_000_000 < exact - i128(time.micros()) * 1_000_000 < 100_000_000
    expect timing.distance_after(time + 1us) == done * lap
    expect done == 0 or timing.distance_after(time - 1us) == done * lap - 1
    exact += i128(lap) * 1_000_000_000_000 * 100 / (rate * min(speed + done * by, to))
  }
}

type Lap = Int where 1 <= it <= 1 << 31

test "each lap of any build begins within a tenth of a millisecond of its exact time" (
  lap: Lap,
  rate: SampleRate,
  one: Percent,
  other: Percent,
  by: Rise,
) {
  expect_exact_laps(lap, rate, min(one, other), by, max(one, other))
}

test "the longest build keeps time, on the shortest lap and the longest" {
  expect_exact_laps(each(1, 44_101, 1 << 31), each(8000, 44_100, 192_000), 50, 1, 120)
}
