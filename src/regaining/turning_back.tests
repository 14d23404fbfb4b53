// Readers who scroll on past text that a change carried off, and have ten seconds to turn back.
import ../events { Change }
import ../helpers/plain { Hundreds, Spot, ad, close_ad, column, wander }
import ../helpers/readers { passage_of, slow_reader, trips_of }
import ../helpers/samples { Wait, block, close_chart, floods }
import ../passage { Activity }

// The ad closes while the reader is scrolling on, 16 ms before the last of these.
fn swipe() -> List<(Int, Change)> {
  [(20_000, :scroll(3250)), (16, close_ad()), (16, :scroll(3260))]
}

test "turning back after an ad closed in mid-swipe isn't a trip" {
  followed = passage_of(column(), 3000, swipe() + [(1500, :scroll(2660))])
  expect followed.trips == []
  expect [Activity.reading, :skimming, :looking_back].map(each => followed.ms(each))
    == [20_000, 3532, 0]
}

test "the reader has ten seconds from the shift to turn back" {
  (wait, expected) = each((9984, "no trips"), (9985, "p10>p8, 2000"))
  expect trips_of(column(), 3000, swipe() + [(wait, :scroll(2660))]) == expected
}

test "the ten seconds for turning back are of visible time" {
  expect trips_of(column(), 3000, swipe() + [(1968, :hide), (60_000, :show), (8016, :scroll(2660))])
    == "no trips"
}

test "only the first scroll back has to be within ten seconds of the shift" {
  expect trips_of(column(), 3000, swipe() + [(8968, :scroll(2960)), (2000, :scroll(2660))])
    == "no trips"
}

test "only scrolling further than the story was carried counts toward a trip" {
  (y, expected) = each((2394, "no trips"), (2393, "p10>p7, 2000"))
  expect trips_of(column(), 3000, swipe() + [(1500, :scroll(y))]) == expected
}

test "there's nothing to regain if the browser made up for the shift" {
  expect trips_of(column(), 3000, [
    (20_000, :scroll(3250)),
    (16, close_ad()),
    (16, :scroll(2650)),
    (1500, :scroll(2050)),
  ]) == "p8>p7, 2000"
}

type Tenths = Int where 0 <= it <= 10
type Onward = Int where 0 <= it <= 300

test "whatever came first, turning back in time for what a shift carried off adds no trip" (
  spots: List<Spot>,
  height: Hundreds,
  onward: List<(Wait, Onward)>,
  backward: List<(Wait, Tenths)>,
) {
  (earlier, start) = wander(spots)
  var steps = earlier + [(20_000, :shift(ad, height * 100))], y = start, left_ms = 10_000
  for (wait, pixels) in onward {
    if wait.ms > left_ms { break }
    left_ms -= wait.ms
    y += pixels
    steps.push((wait.ms, :scroll(y)))
  }

  stayed = passage_of(column(), 3000, steps + [(left_ms, :show)], slow_reader)
  var left = 600 - height * 100, has_turned = false
  for (wait, tenths) in backward {
    pixels = left * tenths / 10
    if pixels == 0 { continue }
    left -= pixels
    y -= pixels
    steps.push((if has_turned { wait.ms } else { left_ms }, :scroll(y)))
    has_turned = true
  }

  expect passage_of(column(), 3000, steps, slow_reader).trips.size == stayed.trips.size
}

// The reader scrolls on from `y` and rests. After `wait` they go back by `pixels`.
fn turn_back(y: Int, wait: Int, pixels: Int) -> List<(Int, Change)> {
  [(300, :scroll(y + 300)), (wait - 300, :scroll(y + 300 - pixels))]
}

// Checks that the leeway is just `pixels`, `wait` after the steps have left the reader at `y`.
fn expect_leeway(steps: [(Int, Change)], y: Int, wait: Int, pixels: Int) {
  (beyond, trips) = each((266, 0), (267, 1))
  expect passage_of(
    column(),
    3000,
    steps + turn_back(y, wait, pixels + beyond),
    slow_reader,
  ).trips.size == trips
}

test "shifts add up, and each has its own ten seconds" {
  (wait, pixels) = each((6000, 900), (6001, 300), (10_000, 300), (10_001, 0))
  expect_leeway([(500, close_ad()), (4000, :shift(0, 100))], 3000, wait, pixels)
}

test "what the browser makes up for is taken off, whichever is reported first" {
  var pair: List<Change> = [close_ad(), :scroll(2800)]
  if each(false, true) { pair.reverse() }
  expect_leeway([(500, pair[0]), (16, pair[1])], 2800, 9000, 400)
}

test "making up for a later shift doesn't change an earlier one's distance or time" {
  (wait, pixels) = each((6000, 600), (6001, 0))
  later = each(100, 700)
  steps: List<(Int, Change)> = [
    (500, close_ad()),
    (4000, :shift(0, later)),
    (0, :scroll(2600 + later)),
  ]
  expect_leeway(steps, 2600 + later, wait, pixels)
}

test "a shift that carries nothing up the screen gives no leeway" {
  expect_leeway([(500, each(Change.shift(12, 0), :shift(ad, 900)))], 3000, 5000, 0)
}

test "an ad that opens again leaves the reader its distance" {
  expect_leeway([(500, close_ad()), (500, :shift(ad, 600))], 3000, 5000, 600)
}

test "an animated ad doesn't add up, or keep an earlier shift in time" {
  var steps: List<(Int, Change)> = [(100, :shift(0, 0))]
  for n in 0..20 {
    steps.push((16, :shift(ad, if n % 2 == 0 { 500 } else { 600 })))
  }

  (wait, pixels) = each((9000, 400), (9700, 100))
  expect_leeway(steps, 3000, wait, pixels)
}

test "a shift's distance is only excused once" {
  expect_leeway([(500, close_ad()), (300, :scroll(2600))], 2600, 5000, 200)
}

test "what's left of the leeway lasts until the reader is back where they turned" {
  (y, expected) = each((3259, "no trips"), (3260, "p10>p9, 2000"))
  steps = swipe() + [(1500, :scroll(2960)), (20_000, :scroll(y)), (20_000, :scroll(y - 300))]
  expect trips_of(column(), 3000, steps) == expected
}

test "a scroll in a hidden tab isn't turning back" {
  hidden: List<(Int, Change)> = [(1500, :hide), (0, :scroll(3250)), (0, :show)]
  expect trips_of(column(), 3000, swipe() + hidden + [(10_000, :scroll(2660))]) == "p10>p8, 2000"
}

test "a reader who scrolls on, pauses and turns back late has a new place to go back from" {
  (wait, expected) = each((300, "no trips"), (9000, "no trips"), (9001, "p6>p5, 2000"))
  expect trips_of(floods(), 2600, [
    (500, close_chart()),
    (wait, :scroll(2850)),
    (1000, :scroll(2000)),
    (2000, :hide),
  ]) == expected
}

test "a shift far below the screen doesn't break the reader's rest" {
  expect trips_of(floods(), 2600, [
    (500, close_chart()),
    (9000, :scroll(2850)),
    (900, :shift(block("p8"), 500)),
    (900, :scroll(2000)),
    (2000, :hide),
  ]) == "p6>p5, 2000"
}

test "a resize in mid-swipe gives ten seconds to turn back" {
  (wait, expected) = each((9984, "no trips"), (9985, "p8>map, 2000"))
  expect trips_of(floods(), 2600, [
    (20_000, :scroll(2850)),
    (16, :resize(800, "wide")),
    (16, :scroll(2860)),
    (wait, :scroll(1300)),
    (2000, :hide),
  ]) == expected
}
