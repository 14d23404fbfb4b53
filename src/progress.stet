// Tells moving through the story from regaining a place in it.
//
// If the browser doesn't make up for a shift, the reader has to scroll after their text. They may
// do that in any number of scrolls, and none of them takes them back or on.
import ./facts
import ./motion
import ./replay { Frame }
import ./stops { pause_ms }

// The reader put the story where this frame has it, when their steps added up to `travel`.
type Bookmark { frame: Size, travel: Int }

// Returns what the reader's travel would be at `now`, if they'd scrolled all the way there.
fn Bookmark.travel_at(self, frames: [Frame], now: Frame) -> Int {
  @travel - now.distance_behind(frames[@frame])
}

// Frame `placed` is the last before frame n in which the reader took a step, or else the first.
spec fn is_last_step(steps: [Int], placed: Int, n: Int) -> Bool {
  0 <= placed < n <= steps.size
    and (placed == 0 or steps[placed] != 0)
    and every between in placed + 1..n { steps[between] == 0 }
}

// Returns each of the reader's moves, less any part of it that only regained their place.
pub fn steps(frames: [Frame], moves: [Int]) -> List<Int> {
  require moves.size == frames.size
  proved require motion.are_the_readers(moves, frames)
  claim result.size == moves.size
  claim every index, step in result { min(moves[index], 0) <= step <= max(moves[index], 0) }
  claim every index, step in result {
    if step < 0 { facts.loses_its_place(frames, index) }
  }

  // Wherever the reader's last step put the story, regaining that is no step back.
  claim every index, step in result {
    every placed in 0..index {
      if is_last_step(result, placed, index)
          and facts.is_level_with(frames[index], frames[placed]) {
        step >= 0
      }
    }
  }

  // Nor is regaining a screen that they stayed on, however they came to it.
  claim every index, step in result {
    if facts.returns_to_a_stay(frames, index) { step >= 0 }
  }

  var all = List<Int>(), travel = 0, is_regaining = false, still_ms = 0

  // A reader may scroll on before they notice that their text has gone. So until they pause, the
  // place where they last rested counts too.
  var latest = Bookmark { frame: 0, travel: 0 }, rested = latest
  for index, frame in frames {
    invariant latest.travel == travel
    invariant if index == 0 { latest.frame == 0 } else { is_last_step(all, latest.frame, index) }

    move = moves[index]
    var step = 0
    if move != 0 {
      // Most scrolls go straight on from the last, and need no search of the page.
      reached = if move > 0 and latest.frame == index - 1 {
        travel + move
      } else {
        max(latest.travel_at(frames, frame), rested.travel_at(frames, frame))
      }

      step = (reached - travel).clamp(min(move, 0), max(move, 0))
      travel += step
      is_regaining = step == 0
      if not is_regaining { latest = Bookmark { frame: index, travel } }
    }

    if not replay.is_still(frames, index) { still_ms = 0 }
    still_ms += frame.visible_ms()
    if still_ms >= pause_ms and not is_regaining { rested = latest }
    all.push(step)
  }

  all
}
