import ./events { Change }
import ./replay
import ./helpers/samples { block, floods, visit }

// Returns the reader's move at each step of a visit that opens at y = 3000.
fn moves(steps: [(Int, Change)]) -> List<Int> {
  copy own_moves(replay.frames(floods(), visit(3000, steps)))[1..]
}

fn close_ad() -> Change { :shift(block("ad"), 0) }

expect moves([(10, :scroll(3100)), (10, :scroll(2000))]) == [100, -1100]

test "the browser's scroll is excused, whether it's reported before the shift or after it" {
  gap = each(0, 16, 250)
  expect moves([(1000, close_ad()), (gap, :scroll(2600))]) == [0, 0]
  expect moves([(1000, :scroll(2600)), (gap, close_ad())]) == [0, 0]
  expect moves([(1000, :shift(block("ad"), 900)), (gap, :scroll(3500))]) == [0, 0]
  expect moves([(1000, :scroll(1500)), (gap, :resize(400, "wide"))]) == [0, 0]
}

test "one scroll can make up for several shifts" {
  expect moves([(1000, close_ad()), (0, :shift(block("p1"), 100)), (16, :scroll(2300))])
    == [0, 0, 0]
}

test "a shift excuses no more than it could have caused" {
  expect moves([(1000, close_ad()), (251, :scroll(2600))]) == [0, -400]
  expect moves([(1000, :scroll(2600)), (251, close_ad())]) == [-400, 0]
  expect moves([(1000, close_ad()), (16, :scroll(2700)), (16, :scroll(2400))]) == [0, 0, -200]
  expect moves([(1000, :scroll(800)), (50, :shift(block("chart"), 900))]) == [-2200, 0]
  expect moves([(1000, :shift(block("p8"), 900)), (16, :scroll(3100))]) == [0, 100]
}

test "scrolling forward doesn't use up the excuse for a scroll back" {
  expect moves([(1000, close_ad()), (10, :scroll(3400)), (10, :scroll(3000))]) == [0, 400, 0]
}

test "a taller window can pull the page up" {
  expect moves([(1000, :resize(1100, none)), (16, :scroll(2700))]) == [0, 0]
}

test "a hidden tab isn't scrolled by its reader, and catches up when it's shown" {
  expect moves([(1000, :hide), (1000, :scroll(0))]) == [0, 0]
  expect moves([(1000, :hide), (10, close_ad()), (60_000, :show), (16, :scroll(2600))])
    == [0, 0, 0, 0]
}
