// Tells the reader's scrolling from the browser's.
//
// When the layout changes, many browsers scroll to keep the same words on the screen, and that
// looks like any other scroll event. It can come before the report of the change, or after it. So a
// change excuses as much of the scrolling around it as it could have caused.
import ./replay { Frame }

// How far apart, in visible time, a change and the browser's scroll may be.
const settle_ms = 250

// At this much visible time into the visit, a change could have scrolled the page by `pixels`.
type Allowance { clock: Int, pixels: Size }

// The allowances for one direction, oldest first.
type Slack { allowances: Deque<Allowance> = Deque() }

// Returns what's left of a scroll's distance, once the allowances near it have been spent on it.
fn Slack.unexplained(edit self, clock: Int, distance: Size) -> Size {
  var left = distance
  while left > 0 and not @allowances.is_empty() {
    edit oldest = @allowances[0]
    if oldest.clock > clock + settle_ms { break }
    if oldest.clock >= clock - settle_ms {
      spent = min(left, oldest.pixels)
      left -= spent
      oldest.pixels -= spent
      if oldest.pixels > 0 { break }
    }

    _ = @allowances.pop_front()
  }

  left
}

// Returns how far up and how far down a browser might scroll because of a change.
fn reach(before: Frame, after: Frame) -> (Size, Size) {
  var up = 0, down = 0
  for block, was in before.page.slots {
    now = after.page.slots[block]
    top_moved = now.top - was.top
    bottom_moved = top_moved + now.height - was.height

    // A page that shrinks anywhere can pull up a screen that's near its end, but only growth above
    // the screen pushes it down.
    up = max(up, -min(top_moved, bottom_moved))
    if was.top <= before.screen.y { down = max(down, max(top_moved, bottom_moved)) }
  }

  // A screen that's at the end of the page grows upward.
  (up + max(after.screen.height - before.screen.height, 0), down)
}

// Returns how far the reader scrolled to begin each frame. Backward is negative.
pub fn own_moves(frames: [Frame]) -> List<Int> {
  claim result.size == frames.size
  claim every index, move in result {
    if move < 0 {
      index > 0 and frames[index].screen.y < frames[index - 1].screen.y
    }
  }

  var up = Slack {}, down = Slack {}, clocks = List<Int>(), clock = 0
  for index, frame in frames {
    if index > 0 and frame.is_rearranged {
      (upward, downward) = reach(frames[index - 1], frame)
      up.allowances.push_back(Allowance { clock, pixels: upward })
      down.allowances.push_back(Allowance { clock, pixels: downward })
    }

    clocks.push(clock)
    clock += frame.visible_ms()
  }

  var moves = List<Int>()
  for index, frame in frames {
    scrolled = if index > 0 { frame.screen.y - frames[index - 1].screen.y } else { 0 }
    own = if scrolled < 0 {
      -up.unexplained(clocks[index], -scrolled)
    } else {
      down.unexplained(clocks[index], scrolled)
    }

    // Nobody can scroll a tab that they can't see.
    moves.push(if frame.is_visible { own } else { 0 })
  }

  moves
}
