import ./events { Change }
import ./helpers/readers { trips_of }
import ./helpers/samples { block, floods, river }

test "a trip to a graphic includes the way there and back" {
  expect trips_of(floods(), 1500, [
    (20_000, :scroll(1100)),
    (100, :scroll(700)),
    (5000, :scroll(1100)),
    (100, :scroll(1500)),
    (9000, :hide),
  ]) == "p4>chart and back, 5200"
}

test "a reader may make several trips, and not come back from the last" {
  expect trips_of(floods(), 1500, [
    (20_000, :scroll(700)),
    (2000, :scroll(4700)),
    (9000, :scroll(700)),
    (3000, :hide),
  ]) == "p4>chart and back, card2>chart, 5000"
}

test "going back a step over a pinned graphic is a trip to that graphic" {
  expect trips_of(floods(), 3900, [(9000, :scroll(4700)), (9000, :scroll(3900)), (4000, :hide)])
    == "card2>map, 4000"
}

test "with no paragraph in clear view, a trip's origin is the last that was" {
  expect trips_of(floods(), 3900, [(9000, :scroll(5150)), (2000, :scroll(700)), (4000, :hide)])
    == "card1>chart, 4000"
  expect trips_of(floods(), 5150, [(2000, :scroll(0)), (2000, :hide)]) == "none>p1, 2000"
}

test "a graphic is the target even if the reader then rereads for longer" {
  expect trips_of(floods(), 1400, [
    (20_000, :scroll(2700)),
    (20_000, :scroll(700)),
    (2000, :scroll(1400)),
    (15_000, :hide),
  ]) == "p6>chart, 17000"
}

test "a nudge, an overshoot or a bounce isn't a trip" {
  expect trips_of(floods(), 1700, [(20_000, :scroll(1434)), (9000, :hide)]) == "no trips"
  expect trips_of(floods(), 0, [(20_000, :scroll(2000)), (300, :scroll(700)), (9000, :hide)])
    == "no trips"
  expect trips_of(floods(), 1500, [(20_000, :scroll(700)), (900, :scroll(1500)), (9000, :hide)])
    == "no trips"
}

test "moving about within one stop isn't a trip" {
  (y, expected) = each((1500, "no trips"), (1499, "p4>p4, 2000"))
  expect trips_of(floods(), 1700, [(2000, :scroll(1900)), (20_000, :scroll(y)), (2000, :hide)])
    == expected
}

test "small steps back add up to a trip" {
  expect trips_of(floods(), 1700, [(20_000, :scroll(1490)), (2000, :scroll(1280)), (2000, :hide)])
    == "p4>p3, 2000"
}

test "peeking at the end and then reading from the top isn't looking back" {
  expect trips_of(floods(), 0, [
    (500, :scroll(5800)),
    (2000, :scroll(0)),
    (20_000, :scroll(1400)),
    (20_000, :hide),
  ]) == "no trips"
}

test "a trip ends where the reader takes up new text" {
  expect trips_of(floods(), 0, [
    (20_000, :scroll(5900)),
    (2000, :scroll(0)),
    (3000, :scroll(1400)),
    (20_000, :hide),
  ]) == "p8>p1, 3000"
}

test "coming back from below the story isn't a trip" {
  expect trips_of(floods(), 5800, [(20_000, :scroll(9000)), (5000, :scroll(5800)), (5000, :hide)])
    == "no trips"
}

test "an image that pushes an earlier graphic onto the screen isn't a trip" {
  expect trips_of(floods(), 1400, [(20_000, :shift(block("p1"), 1100)), (30_000, :hide)])
    == "no trips"
  expect trips_of(floods(), 1400, [
    (20_000, :shift(block("p1"), 1400)),
    (500, :scroll(1700)),
    (9000, :hide),
  ]) == "no trips"
}

test "nor is scrolling back to where a shift took the text, however late" {
  wait = each(16, 400, 30_000)
  expect trips_of(floods(), 1400, [
    (20_000, :shift(block("p1"), 0)),
    (wait, :scroll(1000)),
    (9000, :hide),
  ]) == "no trips"
  expect trips_of(floods(), 2600, [
    (20_000, :resize(800, "wide")),
    (wait, :scroll(1300)),
    (9000, :hide),
  ]) == "no trips"
}

test "a real trip is still found if an image loads as the reader arrives" {
  expect trips_of(floods(), 2700, [
    (20_000, :scroll(700)),
    (50, :shift(block("chart"), 500)),
    (4000, :hide),
  ]) == "p6>chart, 4050"
}

test "regaining a place in two scrolls, with a pause between, isn't a trip" {
  article = river()
  expect trips_of(article, 6000, [
    (20_000, :shift(article.positions["ad"], 0)),
    (0, :shift(article.positions["rain-chart"], 220)),
    (1500, :scroll(5700)),
    (1500, :scroll(5400)),
    (9000, :hide),
  ]) == "no trips"
}

// This takes the text at 2600 up to 2000.
fn close_chart() -> Change { :shift(block("chart"), 0) }

test "nor is it if the first scroll is a nudge, or the reader had only just arrived" {
  expect trips_of(floods(), each(0, 2600), [
    (each(0, 2000), :scroll(2600)),
    (each(300, 2000), close_chart()),
    (400, :scroll(each(2500, 2300))),
    (3000, :scroll(2000)),
    (2000, :hide),
  ]) == "no trips"
}

test "nor if the reader scrolled on for a moment before they noticed" {
  expect trips_of(floods(), 2600, [
    (20_000, close_chart()),
    (each(300, 30_000), :scroll(2650)),
    (999, :scroll(2300)),
    (1500, :scroll(2000)),
    (2000, :hide),
  ]) == "no trips"
}

test "nor if a second shift then pushes earlier text onto the screen" {
  expect trips_of(floods(), 2600, [
    (20_000, close_chart()),
    (1500, :scroll(2000)),
    (500, :shift(block("chart"), 600)),
    (600, :hide),
  ]) == "no trips"
}

test "a reader who scrolls on, pauses and turns back late has a new place to go back from" {
  (wait, expected) = each((300, "no trips"), (9000, "no trips"), (9001, "p6>p5, 2000"))
  expect trips_of(floods(), 2600, [
    (500, close_chart()),
    (wait, :scroll(2850)),
    (1000, :scroll(2000)),
    (2000, :hide),
  ]) == expected
}

test "scrolling a third of a screen beyond the regained place is a trip" {
  (y, expected) = each((1734, "no trips"), (1733, "p6>p5, 1200"))
  expect trips_of(floods(), 2600, [
    (20_000, close_chart()),
    (1500, :scroll(2300)),
    (1500, :scroll(y)),
    (1200, :hide),
  ]) == expected
}

test "following text up and down the page doesn't hide a real trip" {
  var steps = List<(Int, Change)>()
  for _ in 0..10 {
    steps.extend([(5000, :shift(block("ad"), 300)), (1500, :scroll(2600))])
    steps.extend([(2000, :shift(block("ad"), 400)), (1500, :scroll(2700))])
  }

  expect trips_of(floods(), 2700, steps + [(2000, :scroll(2300)), (1200, :hide)]) == "p6>p5, 1200"
}

test "a reader's place is where they stayed longest in a stop" {
  (y, expected) = each((2700, "no trips"), (2683, "p6>photo, 1000"))
  expect trips_of(floods(), 2950, [
    (60_000, :scroll(3000)),
    (2000, :shift(block("photo"), 500)),
    (0, :scroll(3500)),
    (2000, :scroll(y)),
    (1000, :hide),
  ]) == expected
}

test "a second shift, while the reader is regaining their place, isn't a trip" {
  expect trips_of(floods(), 1400, [
    (20_000, :shift(block("p1"), 300)),
    (300, :scroll(2900)),
    (300, :shift(block("p2"), 0)),
    (300, :scroll(2800)),
    (1500, :shift(block("p4"), 0)),
    (0, :shift(block("ad"), 0)),
    (300, :scroll(1700)),
    (1200, :hide),
  ]) == "no trips"
}

test "scrolling after text that was below a collapsed block on the screen isn't a trip" {
  // p3 is 500 down the screen, and the chart's collapse takes its first lines off the top.
  expect trips_of(floods(), 900, [
    (20_000, close_chart()),
    (1500, :scroll(each(500, 300))),
    (2000, :hide),
  ]) == "no trips"
}

test "a glance at another tab doesn't move the reader's place" {
  expect trips_of(floods(), 1700, [
    (10_000, :hide),
    (5000, :show),
    (10_000, :scroll(1500)),
    (12_000, :scroll(1290)),
    (2000, :hide),
  ]) == "p4>p3, 2000"
}

test "a shift far below the screen doesn't break the reader's rest" {
  expect trips_of(floods(), 2600, [
    (500, close_chart()),
    (9000, :scroll(2850)),
    (900, :shift(block("p8"), 500)),
    (900, :scroll(2000)),
    (2000, :hide),
  ]) == "p6>p5, 2000"
}

test "a reader who never rests after a shift has that much further to go back, however late" {
  (change, expected) = each((close_chart(), "no trips"), (Change.show, "card2>map, 2000"))
  var steps: List<(Int, Change)> = [(20_000, change)]
  for y in 2610..5000 by 10 { steps.push((300, :scroll(y))) }
  expect trips_of(floods(), 2600, steps + [(300, :scroll(4200)), (2000, :hide)]) == expected
}

test "a trip is measured against the screen that the reader pauses on" {
  (height, expected) = each((800, "no trips"), (400, "p4>p3, 4400"))
  expect trips_of(floods(), 1400, [
    (20_000, :scroll(1700)),
    (20_000, :scroll(1490)),
    (2000, :resize(height, none)),
    (2400, :hide),
  ]) == expected
}

test "a resize in mid-swipe gives ten seconds to turn back too" {
  (wait, expected) = each((9984, "no trips"), (9985, "p8>map, 2000"))
  expect trips_of(floods(), 2600, [
    (20_000, :scroll(2850)),
    (16, :resize(800, "wide")),
    (16, :scroll(2860)),
    (wait, :scroll(1300)),
    (2000, :hide),
  ]) == expected
}

test "a scroll in a hidden tab can split a trip, but only before a visit's first shift or resize" {
  (first, expected) = each(
    (Change.show, "p6>chart and back, p6>p5, 3200"),
    (Change.shift(block("p8"), 400), "p6>chart and back, 2000"),
    (Change.resize(800, none), "p6>chart and back, 2000"),
  )

  expect trips_of(floods(), 2700, [
    (0, first),
    (20_000, :scroll(700)),
    (2000, :hide),
    (0, :scroll(2700)),
    (0, :show),
    (0, :scroll(2490)),
    (1200, :scroll(2280)),
    (1200, :hide),
  ]) == expected
}
