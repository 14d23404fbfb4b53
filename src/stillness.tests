import ./events { Change }
import ./helpers/samples { block, floods, visit }

// Returns whether the reader has rested and whether they've stayed, half a second after the steps.
// Until then, they've had 20 s on a screen that's filled by the middle of the chart.
fn rest_and_stay(steps: [(Int, Change)]) -> (Bool, Bool) {
  settled: List<(Int, Change)> = [(0, :resize(200, none)), (20_000, :show)]
  frames = replay.frames(floods(), visit(1000, settled + steps + [(500, :hide)]))
  last = frames.size - 1
  (find_rests(frames)[last], find_stays(frames, motion.own_moves(frames))[last])
}

test "a shift below the screen ends neither a rest nor a stay" {
  expect rest_and_stay([(0, :shift(block("p8"), 0))]) == (true, true)
}

test "a reader's scroll ends both a rest and a stay" {
  expect rest_and_stay([(0, :scroll(1001))]) == (false, false)
}

test "a shift that slides a tall block across the screen ends a stay, but not a rest" {
  expect rest_and_stay([(0, :shift(block("p1"), 300))]) == (true, false)
}

test "a shift that the browser makes up for ends a rest, but not a stay" {
  expect rest_and_stay([(0, :shift(block("p1"), 300)), (16, :scroll(900))]) == (false, true)
}
