// Readers who stay on whatever screen the page leaves them, and later go back to it.
import ./events { Change }
import ./passage { Settings }
import ./samples { Height, Wait, floods, visit }

// At this speed no pause is a first reading, which would hide a trip.
fn count_trips(y: Int, steps: [(Int, Change)]) -> Int {
  settings = Settings { speed: 1, idle_ms: 180_000 }
  passage.follow(floods(), visit(y, steps + [(2000, :hide)]), settings).trips.size
}

fn last_frame(y: Int, steps: [(Int, Change)]) -> Frame {
  replay.frames(floods(), visit(y, steps))[steps.size]
}

type BlockAbove = Int where 0 <= it <= 8  // Those above the map.
type Jolt = shift(BlockAbove, Height) | resize(is_wide: Bool)

fn Jolt.change(self) -> Change {
  match self {
    :shift(index, height) => :shift(index, height * 100)
    :resize(is_wide) => :resize(800, if is_wide { "wide" } else { "phone" })
  }
}

test "scrolling back to a screen that they stayed on is no trip, whatever moved before or since" (
  earlier: List<(Wait, Jolt, Height?)>,
  later: List<(Wait, Jolt, Wait?)>,
) {
  // Until then, they only scroll on.
  start = each(1500, 3000)
  var y = start, steps = List<(Int, Change)>()
  for (wait, jolt, onward) in earlier {
    if onward is some(distance) {
      y += distance * 30
      steps.push((wait.ms, :scroll(y)))
    }

    steps.push((wait.ms, jolt.change()))
  }

  steps.push((each(1000, 20_000), :show))
  stayed = last_frame(start, steps)

  // After any change they may scroll half of the way back, and in the end they go all of the way.
  var goal = y
  for (wait, jolt, reaction) in later {
    steps.push((wait.ms, jolt.change()))
    goal = stayed.page.same_place(stayed.screen.y, last_frame(start, steps).page)
    if reaction is some(delay) {
      y = (y + goal) / 2
      steps.push((delay.ms, :scroll(y)))
    }
  }

  expect count_trips(start, steps + [(each(1500, 30_000), :scroll(goal))]) == 0
}
