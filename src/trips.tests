import ./events { Change }
import ./helpers/readers { trips_of }
import ./helpers/samples { block, floods }

test "a trip to a graphic includes the way there and back" {
  expect trips_of(floods(), 1500, [
    (20_000, :scroll(1100)),
    (100, :scroll(700)),
    (5000, :scroll(1100)),
    (100, :scroll(1500)),
    (9000, :hide),
  ]) == "p4>chart and back, 5200"
}

test "a reader may make several trips, and not come back from the last" {
  expect trips_of(floods(), 1500, [
    (20_000, :scroll(700)),
    (2000, :scroll(4700)),
    (9000, :scroll(700)),
    (3000, :hide),
  ]) == "p4>chart and back, card2>chart, 5000"
}

test "going back a step over a pinned graphic is a trip to that graphic" {
  expect trips_of(floods(), 3900, [(9000, :scroll(4700)), (9000, :scroll(3900)), (4000, :hide)])
    == "card2>map, 4000"
}

test "with no paragraph in clear view, a trip's origin is the last that was" {
  expect trips_of(floods(), 3900, [(9000, :scroll(5150)), (2000, :scroll(700)), (4000, :hide)])
    == "card1>chart, 4000"
  expect trips_of(floods(), 5150, [(2000, :scroll(0)), (2000, :hide)]) == "none>p1, 2000"
}

test "a graphic is the target even if the reader then rereads for longer" {
  expect trips_of(floods(), 1400, [
    (20_000, :scroll(2700)),
    (20_000, :scroll(700)),
    (2000, :scroll(1400)),
    (15_000, :hide),
  ]) == "p6>chart, 17000"
}

test "a nudge, an overshoot or a bounce isn't a trip" {
  expect trips_of(floods(), 1700, [(20_000, :scroll(1434)), (9000, :hide)]) == "no trips"
  expect trips_of(floods(), 0, [(20_000, :scroll(2000)), (300, :scroll(700)), (9000, :hide)])
    == "no trips"
  expect trips_of(floods(), 1500, [(20_000, :scroll(700)), (900, :scroll(1500)), (9000, :hide)])
    == "no trips"
}

test "moving about within one stop isn't a trip" {
  (y, expected) = each((1500, "no trips"), (1499, "p4>p4, 2000"))
  expect trips_of(floods(), 1700, [(2000, :scroll(1900)), (20_000, :scroll(y)), (2000, :hide)])
    == expected
}

test "small steps back add up to a trip" {
  expect trips_of(floods(), 1700, [(20_000, :scroll(1490)), (2000, :scroll(1280)), (2000, :hide)])
    == "p4>p3, 2000"
}

test "a step back of under a quarter of a screen doesn't move the reader's place" {
  // Each flick to 2000 ends a stop, so that the pause after it is a new one.
  expect trips_of(floods(), 1700, [
    (20_000, :scroll(2000)),
    (100, :scroll(1550)),
    (2000, :scroll(2000)),
    (100, :scroll(1400)),
    (2000, :hide),
  ]) == "p4>p3, 2000"
}

test "coming back from below the story isn't a trip" {
  expect trips_of(floods(), 5800, [(20_000, :scroll(9000)), (5000, :scroll(5800)), (5000, :hide)])
    == "no trips"
}

test "an image that pushes an earlier graphic onto the screen isn't a trip" {
  expect trips_of(floods(), 1400, [(20_000, :shift(block("p1"), 1100)), (30_000, :hide)])
    == "no trips"
  expect trips_of(floods(), 1400, [
    (20_000, :shift(block("p1"), 1400)),
    (500, :scroll(1700)),
    (9000, :hide),
  ]) == "no trips"
}

test "a real trip is still found if an image loads as the reader arrives" {
  expect trips_of(floods(), 2700, [
    (20_000, :scroll(700)),
    (50, :shift(block("chart"), 500)),
    (4000, :hide),
  ]) == "p6>chart, 4050"
}

test "a reader's place is where they stayed longest in a stop" {
  (y, expected) = each((2700, "no trips"), (2683, "p6>photo, 1000"))
  expect trips_of(floods(), 2950, [
    (60_000, :scroll(3000)),
    (2000, :shift(block("photo"), 500)),
    (0, :scroll(3500)),
    (2000, :scroll(y)),
    (1000, :hide),
  ]) == expected
}

test "a glance at another tab doesn't move the reader's place" {
  expect trips_of(floods(), 1700, [
    (10_000, :hide),
    (5000, :show),
    (10_000, :scroll(1500)),
    (12_000, :scroll(1290)),
    (2000, :hide),
  ]) == "p4>p3, 2000"
}

test "a trip is measured against the screen that the reader pauses on" {
  (height, expected) = each((800, "no trips"), (400, "p4>p3, 4400"))
  expect trips_of(floods(), 1400, [
    (20_000, :scroll(1700)),
    (20_000, :scroll(1490)),
    (2000, :resize(height, none)),
    (2400, :hide),
  ]) == expected
}

test "a scroll in a hidden tab can split a trip, but only before a visit's first shift or resize" {
  (first, expected) = each(
    (Change.show, "p6>chart and back, p6>p5, 3200"),
    (Change.shift(block("p8"), 400), "p6>chart and back, 2000"),
    (Change.resize(800, none), "p6>chart and back, 2000"),
  )

  expect trips_of(floods(), 2700, [
    (0, first),
    (20_000, :scroll(700)),
    (2000, :hide),
    (0, :scroll(2700)),
    (0, :show),
    (0, :scroll(2490)),
    (1200, :scroll(2280)),
    (1200, :hide),
  ]) == expected
}
