import ./attention
import ./events { Change }
import ./motion
import ./progress
import ./replay
import ./helpers/samples { block, floods, visit }

// The visit opens on p3 and p4, whose hundred words take ten seconds at the limit of reading.
fn stops_of(steps: [(Int, Change)]) -> List<Stop> {
  frames = replay.frames(floods(), visit(1400, steps))
  moves = motion.own_moves(frames)
  looks = attention.looks(floods(), frames, moves, 60_000)
  find(frames, moves, progress.steps(frames, moves), looks, 600)
}

fn paces(steps: [(Int, Change)]) -> List<Pace> { stops_of(steps).map(stop => stop.pace) }

test "a stop's pace depends on how long it lasts" {
  expect paces([(999, :hide)]) == [:passing]
  expect paces([(each(1000, 2499), :hide)]) == [:pausing]
  expect paces([(2500, :hide)]) == [:reading]
}

test "the further a reader then moves, the longer they need" {
  expect paces([(4999, :scroll(1800)), (1000, :hide)])[0] == :pausing
  expect paces([(5000, :scroll(1800)), (1000, :hide)])[0] == :reading
  expect paces([(9999, :scroll(5000)), (1000, :hide)])[0] == :pausing
  expect paces([(10_000, :scroll(5000)), (1000, :hide)])[0] == :reading
  expect paces([(2500, :scroll(0)), (1000, :hide)])[0] == :reading
}

test "hidden time doesn't lengthen a stop, or end it" {
  expect paces([(400, :hide), (60_000, :show), (400, :hide)]) == [:passing]
  expect paces([(2000, :hide), (60_000, :show), (2000, :hide)]) == [:reading]
}

test "a stop ends a quarter of a screen from its start, in either direction" {
  stops = stops_of([(10, :scroll(1600)), (3000, :scroll(1601)), (10, :scroll(1400)), (10, :hide)])
  expect stops.map(stop => (stop.first, stop.end, stop.travel))
    == [(0, 2, 200), (2, 3, 201), (3, 5, 0)]
}

test "the page's own movement doesn't end a stop" {
  expect stops_of([(1000, :shift(block("chart"), 0)), (16, :scroll(800)), (2000, :hide)])
    == [Stop { first: 0, end: 4, main: 2, placed: 0, travel: 0, ms: 3016, pace: :reading }]
}

// Scrolls steadily for 420 pixels, with an event every `step` of them.
fn crawl(step: Int, ms_per_pixel: Int) -> List<Pace> {
  var steps = List<(Int, Change)>()
  for y in 1400 + step..=1820 by step { steps.push((step * ms_per_pixel, :scroll(y))) }
  copy paces(steps)[..2]
}

test "a steady scroll is judged by its speed, however often it's reported" {
  step = each(1, 5, 30)
  expect crawl(step, 30) == [:reading, :reading]
  expect crawl(step, 7) == [:pausing, :pausing]
  expect crawl(step, 2) == [:passing, :passing]
}
