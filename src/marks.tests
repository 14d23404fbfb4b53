import ./events { Change }
import ./passage { Settings }
import ./helpers/readers { passage_of, usual }

// Two graphics that each fill the screen, at 0 and 6000. The blocks between them are as quick to
// read as a block can be, and the outer two are just off those screens.
const far_apart = """
  \{"title": "Far apart", "blocks": [
    \{"id": "start", "kind": "graphic"}, \{"id": "caption", "kind": "text", "words": 1},
    \{"id": "banner", "kind": "text", "words": 1}, \{"id": "heading", "kind": "text", "words": 1},
    \{"id": "end", "kind": "graphic"}],
  "layouts": \{"phone": \{
    "start": \{"top": 0, "height": 800}, "caption": \{"top": 800, "height": 30},
    "banner": \{"top": 3000, "height": 700}, "heading": \{"top": 5970, "height": 30},
    "end": \{"top": 6000, "height": 800}}}}
  """

// The reader reads one graphic and jumps to the other, `count` times. Each jump is reported as a
// scroll of `pixels` every `ms`. The outer blocks reach `peek` rows onto the graphics' screens.
fn outcomes_of_jumps(
  is_backward: Bool,
  count: Int,
  pixels: Int,
  ms: Int,
  speed: WordsPerMinute,
  peek: Int = 0,
) -> List<Outcome> {
  source = far_apart.replace(`"top": 800`, "\"top\": {800 - peek}").replace("5970", "{5970 + peek}")
  start = if is_backward { 6000 } else { 0 }
  var steps = List<(Int, Change)>(), y = start
  for _ in 0..count {
    (from, to) = (y, 6000 - y)
    while y != to {
      wait = if y == from { 20_000 } else { ms }
      y += (to - y).clamp(-pixels, pixels)
      steps.push((wait, :scroll(y)))
    }
  }

  steps.push((20_000, :hide))
  followed = passage_of(story.parse(source), start, steps, Settings { ..usual, speed })
  followed.marks.map(each => each.outcome)
}

test "the first and last moments of many jumps don't add up to reading" {
  expect outcomes_of_jumps(each(false, true), count: 30, pixels: 200, ms: 200, speed: 600)
    == [:read, :skimmed, :skimmed, :skimmed, :read]
}

test "many jumps don't add up to reading a block whose first row stayed on the screen" {
  expect outcomes_of_jumps(false, count: 6, pixels: 200, ms: 200, speed: 1_000_000, peek: 1)[1]
    == :skimmed
}

test "a block in a jump is skimmed once it has had half a second on the screen" {
  expect outcomes_of_jumps(each(false, true), count: 1, pixels: 3000, ms: 499, speed: 600)
    == [:read, :jumped, :jumped, :jumped, :read]
  expect outcomes_of_jumps(each(false, true), count: 1, pixels: 3000, ms: 500, speed: 600)
    == [:read, :jumped, :skimmed, :jumped, :read]
}

type JumpCount = Int where 1 <= it <= 6
type ReportMs = Int where 8 <= it <= 250
type Peek = Int where 0 <= it <= 21  // Up to seven tenths of a block.
type PixelsPerMs = Int where 1 <= it <= 50

test "blocks in an animated jump aren't read, at any speed, in either direction" (
  is_backward: Bool,
  count: JumpCount,
  ms: ReportMs,
  rate: PixelsPerMs,
  peek: Peek,
) {
  outcomes = outcomes_of_jumps(is_backward, count, ms * rate, ms, each(600, 1_000_000), peek)
  expect outcomes.map(outcome => outcome is :read) == [true, false, false, false, true]
}

test "a block that's taller than the screen is read once four fifths of it have been" {
  (y, outcome) = each((3425, Outcome.skimmed), (3426, Outcome.read))
  var steps: List<(Int, Change)> = [(0, :resize(100, none))]
  for next in [3100, 3200, 3300, 3400, y] { steps.push((5000, :scroll(next))) }
  steps.push((5000, :hide))
  expect passage_of(story.parse(far_apart), 3000, steps).marks[2].outcome == outcome
}
