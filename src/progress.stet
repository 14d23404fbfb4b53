// Tells moving through the story from regaining a place in it.
//
// If the browser doesn't make up for a shift, the reader has to scroll after their text. They may
// do that in any number of scrolls, and none of them takes them back or on.
import ./replay { Frame }
import ./stops { pause_ms }

// The reader put the story where this frame has it, when their steps added up to `travel`.
type Bookmark { frame: Size, travel: Int }

// Returns what the reader's travel would be at `now`, if they'd scrolled all the way there.
fn Bookmark.travel_at(self, frames: [Frame], now: Frame) -> Int {
  @travel - now.distance_behind(frames[@frame])
}

// Returns each of the reader's moves, less any part of it that only regained their place.
pub fn steps(frames: [Frame], moves: [Int]) -> List<Int> {
  require moves.size == frames.size
  claim result.size == moves.size
  claim every index, step in result { min(moves[index], 0) <= step <= max(moves[index], 0) }

  var all = List<Int>(), travel = 0
  var latest = Bookmark { frame: 0, travel: 0 }, rested = latest
  for index, frame in frames {
    move = moves[index]

    // A reader may scroll on for a moment before they notice that their text has gone.
    if move < 0 and rested.travel_at(frames, frame) > latest.travel_at(frames, frame) {
      latest = rested
    }

    beyond = if move == 0 { 0 } else { latest.travel_at(frames, frame) - travel }
    step = beyond.clamp(min(move, 0), max(move, 0))
    travel += step
    if step != 0 { latest = Bookmark { frame: index, travel } }
    if frame.visible_ms() >= pause_ms { rested = latest }
    all.push(step)
  }

  all
}
