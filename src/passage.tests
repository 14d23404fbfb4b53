import ./events { Change }
import ./marks { Outcome }
import ./helpers/readers { passage_of, usual }
import ./helpers/samples {
  Action, BlockAbove, BlockIndex, Height, Wait, block, floods, steps_of, visit,
}

// Names the blocks that had this outcome.
fn Passage.blocks(self, outcome: Outcome) -> Text {
  var ids = List<Text>()
  for index, each in floods().blocks {
    if @marks[index].outcome == outcome { ids.push(each.id) }
  }

  ids.join(" ")
}

test "a visit is divided among its activities" {
  passage = passage_of(floods(), 0, [
    (20_000, :scroll(800)),
    (1100, :hide),
    (7000, :show),
    (0, :scroll(1400)),
    (200_000, :scroll(9000)),
    (3000, :hide),
  ])

  expect passage.ms(:reading) == 200_000
  expect passage.ms(:skimming) == 1100
  expect passage.ms(:off_story) == 3000
  expect passage.ms(:idle) == 20_000
  expect passage.ms(:hidden) == 7000
  expect passage.blocks(:read) == "p1 p2 p3 p4"
  expect passage.blocks(:skimmed) == "chart"
}

test "a paragraph is read once it has earned the time that its words need" {
  expect passage_of(floods(), 0, [(9999, :hide)]).blocks(:skimmed) == "p1"
  expect passage_of(floods(), 0, [(10_000, :hide)]).blocks(:read) == "p1 p2"
}

test "blocks that are jumped over aren't read, even if the jump is animated" {
  var steps: List<(Int, Change)> = [(20_000, :scroll(0))]
  for y in 0..=2600 by each(100, 2600) { steps.push((16, :scroll(y))) }
  steps.push((20_000, :hide))
  passage = passage_of(floods(), 0, steps)
  expect passage.blocks(:read) == "p1 p2 p5 p6"
  expect passage.blocks(:jumped) == "chart p3 p4 ad photo"
  expect passage.blocks(:unreached) == "map card1 card2 p7 p8"
}

test "a long wait with a paragraph's first lines in view doesn't make it read" {
  passage =
    passage_of(floods(), 700, [(170_000, :scroll(1400)), (16, :scroll(1800)), (20_000, :hide)])
  expect passage.marks[block("p3")].ms > 30_000
  expect passage.marks[block("p3")].outcome == :skimmed
}

test "many quick passes don't add up to reading" {
  var steps = List<(Int, Change)>()
  for _ in 0..50 { steps.extend([(900, :scroll(1400)), (900, :scroll(0))]) }
  expect passage_of(floods(), 0, steps).blocks(:read) == ""
}

test "what was only there in a hidden tab isn't reached" {
  passage =
    passage_of(floods(), 0, [(0, :hide), (60_000, :scroll(1400)), (60_000, :show), (0, :hide)])
  expect passage.marks.all(mark => mark == Mark { ms: 0, outcome: :unreached })
}

test "cards and the graphic that's pinned behind them are all read" {
  passage = passage_of(floods(), 3900, [(8000, :scroll(4700)), (8000, :hide)])
  expect passage.blocks(:read) == "map card1 card2"
}

test "a pinned graphic can be read while a card covers most of it" {
  passage = passage_of(floods(), 4120, [(0, :shift(block("card1"), 720)), (40_000, :hide)])
  expect passage.blocks(:read) == "map card1"
}

test "turning to the next screen is a part of reading, but flying past one isn't" {
  turn = passage_of(floods(), 0, [
    (10_000, :scroll(300)),
    (50, :scroll(600)),
    (50, :scroll(800)),
    (9000, :hide),
  ])
  expect turn.ms(:skimming) == 0

  flight = passage_of(floods(), 0, [
    (10_000, :scroll(300)),
    (50, :scroll(600)),
    (50, :scroll(801)),
    (9000, :hide),
  ])
  expect flight.ms(:skimming) == 100

  detour = passage_of(floods(), 0, [(9000, :scroll(2000)), (50, :scroll(600)), (9000, :hide)])
  expect detour.ms(:skimming) == 50
}

test "the times agree with a stopwatch" (actions: List<(Wait, Action)>) {
  var visible_ms = 0, hidden_ms = 0, is_visible = true
  for (wait, action) in actions {
    if is_visible { visible_ms += wait.ms } else { hidden_ms += wait.ms }
    if action is :hide | :show { is_visible = action is :show }
  }

  passage = follow(floods(), visit(0, steps_of(actions)), usual)
  attention_ms = passage.ms(:reading) + passage.ms(:skimming) + passage.ms(:looking_back)
  expect passage.marks.sum(mark => mark.ms) == attention_ms
  expect attention_ms + passage.ms(:idle) + passage.ms(:off_story) == visible_ms
  expect passage.ms(:hidden) == hidden_ms
  expect passage.trips.sum(trip => passage.trip_ms(trip)) == passage.ms(:looking_back)
}

type Wordy = Int where 21 <= it <= 1_000_000

test "a pinned graphic's words above 20 change nothing but whether it's read itself" (
  words: Wordy,
  actions: List<(Wait, Action)>,
) {
  var wordy = floods()
  wordy.blocks[block("map")].words = words
  whole = visit(each(3000, 3900), steps_of(actions) + [(6000, :hide)])
  (plain, raised) = (follow(floods(), whole, usual), follow(wordy, whole, usual))
  expect (raised.spans, raised.trips) == (plain.spans, plain.trips)
  for index, mark in raised.marks {
    expect mark.ms == plain.marks[index].ms
    expect mark.outcome == plain.marks[index].outcome or index == block("map")
  }
}

test "how long a tab stays hidden makes no difference to its blocks or trips" (
  actions: List<(Wait, Action)>,
) {
  var shortened = steps_of(actions), is_visible = true
  for edit step in shortened {
    if not is_visible { step.0 = 0 }
    if step.1 is :hide | :show { is_visible = step.1 is :show }
  }

  long = follow(floods(), visit(0, steps_of(actions)), usual)
  short = follow(floods(), visit(0, shortened), usual)
  expect long.marks == short.marks
  expect long.trips == short.trips
}

// What a browser does when a block above the screen changes height.
type Anchoring = stays_put | scrolls_after | scrolls_before
type Hop = forward(Height) | shift(BlockIndex, Height, Anchoring, lag: u8)

test "a reader who only goes forward makes no trip, however the page and the browser move" (
  hops: List<(Wait, Hop)>,
) {
  var layout = floods().layouts["phone"].into_owned(), y = 2600, steps = List<(Int, Change)>()
  for (wait, hop) in hops {
    match hop {
      :forward(distance) => {
        y += distance * 100
        steps.push((wait.ms, :scroll(y)))
      }
      :shift(index, height, anchoring, lag) => {
        was = layout.slots[index]
        layout.set_height(index, height * 100)
        if anchoring is not :stays_put and was.pushes and was.top + was.height <= y {
          y += height * 100 - was.height
        }

        var pair: List<Change> = [:shift(index, height * 100), :scroll(y)]
        if anchoring is :scrolls_before { pair.reverse() }
        steps.push((wait.ms, pair[0]))
        steps.push((min(Int(lag), 250), pair[1]))
      }
    }
  }

  steps.push((5000, :hide))
  passage = passage_of(floods(), 2600, steps)
  expect passage.trips == []
  expect passage.ms(:looking_back) == 0
}

// Short scrolls, so that a stop has several places, and its reader often goes back.
type Nudge = Int where -5 <= it <= 5
type Fidget = scroll(Nudge) | shift(BlockAbove, Height)
type Beats = Int where 1 <= it <= 20

test "events that change nothing make no difference to trips or activities" (
  fidgets: List<(Wait, Beats, Fidget)>,
) {
  var y = 1800, quiet = List<(Int, Change)>(), chatty = List<(Int, Change)>()
  for (wait, beats, fidget) in fidgets {
    nothing: List<Change> = [:scroll(y), :show, :resize(800, "phone"), :shift(block("p8"), 400)]
    for beat in 1..beats { chatty.push((wait.ms / beats, nothing[beat % nothing.size])) }

    change: Change = match fidget {
      :scroll(hundreds) => {
        y = max(y + hundreds * 100, 0)
        :scroll(y)
      }
      :shift(index, height) => :shift(index, height * 100)
    }

    quiet.push((wait.ms, change))
    chatty.push((wait.ms / beats + wait.ms % beats, change))
  }

  plain = follow(floods(), visit(1800, quiet), usual)
  padded = follow(floods(), visit(1800, chatty), usual)
  expect padded.trips == plain.trips
  expect Activity.all.map(each => padded.ms(each)) == Activity.all.map(each => plain.ms(each))
}
