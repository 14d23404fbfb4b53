// Tells the reader's scrolling from the browser's.
//
// When the layout changes, many browsers scroll to keep the same words on the screen, and that
// looks like any other scroll event. It can come before the report of the change, or after it. So a
// change excuses as much of the scrolling around it as it could have caused.
//
// This is the first stage in turning a scroll into a step. progress.stet describes all three.
import ./facts
import ./places
import ./replay { Frame }
import ./slack

// Returns how far up and how far down a browser might scroll because of a change.
fn reach(before: Frame, after: Frame) -> (Size, Size) {
  claim result.0 == facts.pull(before, after)

  var up = 0, down = 0
  end = after.page.end()
  for block, was in before.page.slots {
    now = after.page.slots[block]
    if was.role is :absent { continue }

    // A browser can't follow a block that has gone, but the page may now end above it. And if it
    // was at the top of the screen, the browser follows what comes next.
    if now.role is :absent {
      up = max(up, was.top + was.height - end)
      y = before.screen.y
      if was.top <= y < was.top + was.height {
        down = max(down, places.same_place(before.page, y, after.page) - y)
      }

      continue
    }

    top_moved = now.top - was.top
    bottom_moved = top_moved + now.height - was.height

    // A page that shrinks anywhere can pull up a screen that's near its end, but only growth above
    // the screen pushes it down.
    up = max(up, -min(top_moved, bottom_moved))
    if was.top <= before.screen.y { down = max(down, max(top_moved, bottom_moved)) }
  }

  // A screen that's at the end of the page grows upward.
  (up + max(after.screen.height - before.screen.height, 0), down)
}

// Each move goes the way that the page scrolled, and none that goes up can be the browser's.
pub spec fn are_the_readers(moves: [Int], frames: [Frame]) -> Bool {
  every index, move in moves {
    if move < 0 {
      facts.scroll_to(frames, index) < 0 and not facts.is_browsers_scroll(frames, index)
    } else {
      move == 0 or facts.scroll_to(frames, index) > 0
    }
  }
}

// Returns how far the reader scrolled to begin each frame. Backward is negative.
pub fn own_moves(frames: [Frame]) -> List<Int> {
  claim result.size == frames.size
  claim are_the_readers(result, frames)
  claim every index, move in result {
    if facts.is_readers_scroll(frames, index) { move == facts.scroll_to(frames, index) }
  }

  var may_rise = List<Size>(), may_fall = List<Size>()
  for index, frame in frames {
    invariant may_rise.size == may_fall.size == index
      and every n in 0..index { frames[n].is_rearranged or may_rise[n] == may_fall[n] == 0 }
    invariant every n in 0..=index { may_rise[..n].sum() == facts.pulled_up(frames, n) }

    (upward, downward) = if index > 0 and frame.is_rearranged {
      reach(frames[index - 1], frame)
    } else {
      (0, 0)
    }

    may_rise.push(upward)
    may_fall.push(downward)
  }

  clocks = replay.clocks(frames)
  (rises, falls) = replay.scrolls(frames)
  (up, down) =
    (slack.unexplained(clocks, may_rise, rises), slack.unexplained(clocks, may_fall, falls))

  // Nobody can scroll a tab that they can't see.
  List.filled_by(frames.size, index => if frames[index].is_visible {
    down[index] - up[index]
  } else {
    0
  })
}
