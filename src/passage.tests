import ./events { Change }
import ./marks { Outcome }
import ./page { Pixels }
import ./samples { block, floods, visit }

const settings = Settings { speed: 600, idle_ms: 180_000 }

fn passage_of(y: Pixels, steps: [(Int, Change)]) -> Passage {
  follow(floods(), visit(y, steps), settings)
}

// Names the blocks that had this outcome.
fn Passage.blocks(self, outcome: Outcome) -> Text {
  var ids = List<Text>()
  for index, each in floods().blocks {
    if @marks[index].outcome == outcome { ids.push(each.id) }
  }

  ids.join(" ")
}

test "a visit is divided among its activities" {
  passage = passage_of(0, [
    (20_000, :scroll(800)),
    (1100, :hide),
    (7000, :show),
    (0, :scroll(1400)),
    (200_000, :scroll(9000)),
    (3000, :hide),
  ])

  expect passage.ms(:reading) == 200_000
  expect passage.ms(:skimming) == 1100
  expect passage.ms(:off_story) == 3000
  expect passage.ms(:idle) == 20_000
  expect passage.ms(:hidden) == 7000
  expect passage.blocks(:read) == "p1 p2 p3 p4"
  expect passage.blocks(:skimmed) == "chart"
}

test "a paragraph is read once it has earned the time that its words need" {
  expect passage_of(0, [(9999, :hide)]).blocks(:skimmed) == "p1"
  expect passage_of(0, [(10_000, :hide)]).blocks(:read) == "p1 p2"
}

test "blocks that are jumped over aren't read, even if the jump is animated" {
  var steps: List<(Int, Change)> = [(20_000, :scroll(0))]
  for y in 0..=2600 by each(100, 2600) { steps.push((16, :scroll(y))) }
  steps.push((20_000, :hide))
  passage = passage_of(0, steps)
  expect passage.blocks(:read) == "p1 p2 p5 p6"
  expect passage.blocks(:jumped) == "chart p3 p4 ad photo"
  expect passage.blocks(:unreached) == "map card1 card2 p7 p8"
}

test "a long wait with a paragraph's first lines in view doesn't make it read" {
  passage = passage_of(700, [(170_000, :scroll(1400)), (16, :scroll(1800)), (20_000, :hide)])
  expect passage.marks[block("p3")].ms > 30_000
  expect passage.marks[block("p3")].outcome == :skimmed
}

test "many quick passes don't add up to reading" {
  var steps = List<(Int, Change)>()
  for _ in 0..50 { steps.extend([(900, :scroll(1400)), (900, :scroll(0))]) }
  expect passage_of(0, steps).blocks(:read) == ""
}

test "what was only there in a hidden tab isn't reached" {
  passage = passage_of(0, [(0, :hide), (60_000, :scroll(1400)), (60_000, :show)])
  expect passage.marks.all(mark => mark == Mark { ms: 0, outcome: :unreached })
}

test "cards and the graphic that's pinned behind them are all read" {
  passage = passage_of(3900, [(8000, :scroll(4700)), (8000, :hide)])
  expect passage.blocks(:read) == "map card1 card2"
}

test "turning to the next screen is a part of reading, but flying past one isn't" {
  turn =
    passage_of(0, [(10_000, :scroll(300)), (50, :scroll(600)), (50, :scroll(800)), (9000, :hide)])
  expect turn.ms(:skimming) == 0

  flight =
    passage_of(0, [(10_000, :scroll(300)), (50, :scroll(600)), (50, :scroll(801)), (9000, :hide)])
  expect flight.ms(:skimming) == 100

  detour = passage_of(0, [(9000, :scroll(2000)), (50, :scroll(600)), (9000, :hide)])
  expect detour.ms(:skimming) == 50
}
