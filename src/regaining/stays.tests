// Readers who stay on whatever screen the page leaves them, and later go back to it.
import ../events { Change }
import ../helpers/readers { slow_reader, trips_of }
import ../helpers/samples { Height, Wait, block, floods, visit }
import ../places
import ../replay { Frame }

fn last_frame(y: Int, steps: [(Int, Change)]) -> Frame {
  replay.frames(floods(), visit(y, steps))[steps.size]
}

type AboveMap = Int where 0 <= it <= 8
type Jolt = shift(AboveMap, Height) | resize(is_wide: Bool)

fn Jolt.change(self) -> Change {
  match self {
    :shift(index, height) => :shift(index, height * 100)
    :resize(is_wide) => :resize(800, if is_wide { "wide" } else { "phone" })
  }
}

test "scrolling back to a screen that they stayed on is no trip, whatever moved before or since" (
  earlier: List<(Wait, Jolt, Height?)>,
  later: List<(Wait, Jolt, Wait?)>,
) {
  // Until then, they only scroll on.
  start = each(1500, 3000)
  var y = start, steps = List<(Int, Change)>()
  for (wait, jolt, onward) in earlier {
    if onward is some(distance) {
      y += distance * 30
      steps.push((wait.ms, :scroll(y)))
    }

    steps.push((wait.ms, jolt.change()))
  }

  steps.push((each(1000, 20_000), :show))
  stayed = last_frame(start, steps)

  // After any change they may scroll half of the way back, and in the end they go all of the way.
  var goal = y
  for (wait, jolt, reaction) in later {
    steps.push((wait.ms, jolt.change()))
    goal = places.same_place(stayed.page, stayed.screen.y, last_frame(start, steps).page)
    if reaction is some(delay) {
      y = (y + goal) / 2
      steps.push((delay.ms, :scroll(y)))
    }
  }

  steps.push((each(1500, 30_000), :scroll(goal)))
  expect trips_of(floods(), start, steps, slow_reader) == "no trips"
}

// The reader is at 3600 when the photo loads, which leaves its last 50 rows at the top of their
// screen, above p6 and the map. Then they take these steps.
fn trips_after(steps: [(Int, Change)]) -> Text {
  trips_of(floods(), 3600, [(20_000, Change.shift(block("photo"), 650))] + steps, slow_reader)
}

// The ad closes after `wait`, and much later they scroll to `y`.
fn carry_off(wait: Int, y: Int) -> List<(Int, Change)> {
  [(wait, :shift(block("ad"), 0)), (30_000, :scroll(y))]
}

test "a stay takes a second, and excuses nothing beyond its screen" {
  (wait, y, trips) = each(
    (1000, 3200, "no trips"),
    (999, 3200, "none>p6, 2000"),
    (1000, 2934, "no trips"),
    (1000, 2933, "none>p6, 2000"),
  )
  expect trips_after(carry_off(wait, y)) == trips
}

test "a stay lasts through shifts that the browser makes up for, or that leave some text in place" {
  is_above = each(true, false)
  var steps = List<(Int, Change)>()
  for n in 1..=20 {
    growth = n % 2 * 50
    steps.push((184, :shift(block(if is_above { "p1" } else { "p6" }), 400 + growth)))
    steps.push((16, :scroll(if is_above { 3600 + growth } else { 3600 })))
  }

  expect trips_after(steps + carry_off(184, 3200)) == "no trips"
}

test "a reader who scrolls on and stays somewhere else has given up the earlier screen" {
  (wait, trips) = each((999, "no trips"), (1000, "card1>p6, 2000"))
  expect trips_after([(20_000, :scroll(4250)), (wait, :scroll(3600))]) == trips
}

test "a reader keeps a screen that they were scrolling down to when a shift carried it off again" {
  pushed: List<(Int, Change)> = [(2000, :shift(block("ad"), 800)), (2000, :scroll(3900))]
  expect trips_after(pushed + carry_off(300, 3200)) == "no trips"
}
