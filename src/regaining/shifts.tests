// Readers who scroll after the text that a shift carried away, however late.
import ../events { Change }
import ../helpers/plain { Hundreds, Spot, ad, close_ad, column, wander }
import ../helpers/readers { passage_of, slow_reader, trips_of, usual }
import ../helpers/samples { BlockAbove, Height, Wait, block, close_chart, floods, river, visit }
import ../passage

test "scrolling back to where a shift took the text isn't a trip, however late" {
  wait = each(16, 400, 30_000)
  expect trips_of(floods(), 1400, [
    (20_000, :shift(block("p1"), 0)),
    (wait, :scroll(1000)),
    (9000, :hide),
  ]) == "no trips"
  expect trips_of(floods(), 2600, [
    (20_000, :resize(800, "wide")),
    (wait, :scroll(1300)),
    (9000, :hide),
  ]) == "no trips"
}

test "regaining a place in two scrolls, with a pause between, isn't a trip" {
  article = river()
  expect trips_of(article, 6000, [
    (20_000, :shift(article.positions["ad"], 0)),
    (0, :shift(article.positions["rain-chart"], 220)),
    (1500, :scroll(5700)),
    (1500, :scroll(5400)),
    (9000, :hide),
  ]) == "no trips"
}

test "regaining a place isn't a trip if it begins with a nudge, or the reader had just arrived" {
  expect trips_of(floods(), each(0, 2600), [
    (each(0, 2000), :scroll(2600)),
    (each(300, 2000), close_chart()),
    (400, :scroll(each(2500, 2300))),
    (3000, :scroll(2000)),
    (2000, :hide),
  ]) == "no trips"
}

test "regaining a place isn't a trip if the reader scrolled on for a moment before they noticed" {
  expect trips_of(floods(), 2600, [
    (20_000, close_chart()),
    (each(300, 30_000), :scroll(2650)),
    (999, :scroll(2300)),
    (1500, :scroll(2000)),
    (2000, :hide),
  ]) == "no trips"
}

test "regaining a place isn't a trip if a second shift then pushes earlier text onto the screen" {
  expect trips_of(floods(), 2600, [
    (20_000, close_chart()),
    (1500, :scroll(2000)),
    (500, :shift(block("chart"), 600)),
    (600, :hide),
  ]) == "no trips"
}

test "a second shift, while the reader is regaining their place, isn't a trip" {
  expect trips_of(floods(), 1400, [
    (20_000, :shift(block("p1"), 300)),
    (300, :scroll(2900)),
    (300, :shift(block("p2"), 0)),
    (300, :scroll(2800)),
    (1500, :shift(block("p4"), 0)),
    (0, :shift(block("ad"), 0)),
    (300, :scroll(1700)),
    (1200, :hide),
  ]) == "no trips"
}

test "scrolling after text that was below a collapsed block on the screen isn't a trip" {
  // p3 is 500 down the screen, and the chart's collapse takes its first lines off the top.
  expect trips_of(floods(), 900, [
    (20_000, close_chart()),
    (1500, :scroll(each(500, 300))),
    (2000, :hide),
  ]) == "no trips"
}

test "scrolling a third of a screen beyond the regained place is a trip" {
  (y, expected) = each((1734, "no trips"), (1733, "p6>p5, 1200"))
  expect trips_of(floods(), 2600, [
    (20_000, close_chart()),
    (1500, :scroll(2300)),
    (1500, :scroll(y)),
    (1200, :hide),
  ]) == expected
}

test "following text up and down the page doesn't hide a real trip" {
  var steps = List<(Int, Change)>()
  for _ in 0..10 {
    steps.extend([(5000, :shift(block("ad"), 300)), (1500, :scroll(2600))])
    steps.extend([(2000, :shift(block("ad"), 400)), (1500, :scroll(2700))])
  }

  expect trips_of(floods(), 2700, steps + [(2000, :scroll(2300)), (1200, :hide)]) == "p6>p5, 1200"
}

test "a reader who never rests after a shift has that much further to go back, however late" {
  (change, expected) = each((close_chart(), "no trips"), (Change.show, "card2>map, 2000"))
  var steps: List<(Int, Change)> = [(20_000, change)]
  for y in 2610..5000 by 10 { steps.push((300, :scroll(y))) }
  expect trips_of(floods(), 2600, steps + [(300, :scroll(4200)), (2000, :hide)]) == expected
}

test "regaining a place after a real trip isn't another, however late" {
  expect trips_of(column(), 3000, [
    (20_000, :scroll(1400)),
    (2000, :scroll(3000)),
    (20_000, close_ad()),
    (each(1500, 30_000), :scroll(2700)),
    (1500, :scroll(2400)),
  ]) == "p7>p3 and back, 2000"
}

test "scrolling on for a moment and then regaining a place adds no trip to a real one" {
  expect trips_of(column(), 3000, [
    (20_000, :scroll(1400)),
    (2000, :scroll(3000)),
    (20_000, close_ad()),
    (each(1500, 30_000), :scroll(3050)),
    (500, :scroll(2700)),
    (1500, :scroll(2400)),
  ]) == "p7>p3 and back, 2000"
}

test "regaining a place in the middle of a trip doesn't make a second one" {
  // The shift puts the text that they left on the screen, so the trip ends at their next pause.
  expect trips_of(column(), 3000, [
    (2000, :scroll(2000)),
    (2000, :scroll(2500)),
    (1200, close_ad()),
    (1000, :scroll(2200)),
    (1500, :scroll(1900)),
  ]) == "p7>p6 and back, 4200"
}

// The ad changes height, and the reader covers half of the way to their text after each wait.
data Chase { height: Hundreds, drift: Wait?, waits: List<Wait>, last_wait: Wait }

test "a reader who keeps regaining their place adds no trip to the ones that they've made" (
  spots: List<Spot>,
  chases: List<Chase>,
) {
  (earlier, start) = wander(spots)
  var steps = copy earlier, y = start
  for chase in chases {
    steps.push((20_000, :shift(ad, chase.height * 100)))
    goal = start - 600 + chase.height * 100
    if chase.drift is some(wait) and goal < y {
      steps.extend([(wait.ms, :scroll(y + 50)), (500, :scroll(goal))])
      y = goal
    }

    for wait in chase.waits {
      y = (y + goal) / 2
      steps.push((wait.ms, :scroll(y)))
    }

    y = goal
    steps.push((chase.last_wait.ms, :scroll(y)))
  }

  expect passage_of(column(), 3000, steps, slow_reader).trips.size
    == passage_of(column(), 3000, earlier, slow_reader).trips.size
}

// The heights of the blocks above p6. The model keeps these itself, so it shares no geometry with
// the code.
const heights_above: List<Int> = [400, 400, 600, 400, 400, 400, 400, 0]

// A block changes height, and the reader then covers half of the way back after each of `scrolls`.
data Upset { wait: Wait, block: BlockAbove, height: Height, scrolls: List<Wait>, last_scroll: Wait }

test "a reader who keeps regaining their place makes no trip, until they really go back" (
  upsets: List<Upset>,
) {
  var heights = copy heights_above, y = 3000, steps = List<(Int, Change)>()
  for upset in upsets {
    heights[upset.block] = upset.height * 100
    steps.push((upset.wait.ms, :shift(upset.block, upset.height * 100)))
    for wait in upset.scrolls {
      y = (y + heights.sum()) / 2
      steps.push((wait.ms, :scroll(y)))
    }

    y = heights.sum()
    steps.push((upset.last_scroll.ms, :scroll(y)))
  }

  steps.push((20_000, :show))
  regained = passage.follow(floods(), visit(3000, steps), usual)
  expect regained.trips == [] and regained.ms(:looking_back) == 0
  expect regained.stops.all(stop => stop.travel == 0)

  // They read on to a new stop, which is then their place, and go back by a third of the screen.
  steps.extend([(0, :scroll(y + 500)), (20_000, :scroll(y + 500 - 267)), (1000, :hide)])
  expect passage_of(floods(), 3000, steps, slow_reader).ms(:looking_back) == 1000
}

type Row = Int where 0 <= it < 800

test "a reader who keeps their text on any one row of the screen makes no trip" (
  row: Row,
  upsets: List<Upset>,
) {
  var heights = copy heights_above, y = 3000 - row, steps = List<(Int, Change)>()
  for upset in upsets {
    heights[upset.block] = upset.height * 100
    steps.push((upset.wait.ms, :shift(upset.block, upset.height * 100)))
    goal = max(heights.sum() - row, 0)
    for wait in upset.scrolls {
      y = (y + goal) / 2
      steps.push((wait.ms, :scroll(y)))
    }

    y = goal
    steps.push((upset.last_scroll.ms, :scroll(y)))
  }

  steps.push((2000, :hide))
  expect passage_of(floods(), 3000 - row, steps).trips == []
}
