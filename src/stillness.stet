// Times a reader's second on one screen. There are two clocks, since there are two questions.
//
// A rest asks whether the reader has had a second to take in what's in front of them. It goes by
// what the screen shows, so it lasts until the page scrolls or a block has more or less in view.
//
// A stay asks whether the reader has had the same text in front of them for a second, which they
// may then go back to. It goes by where that text is, so it lasts until they scroll themselves or a
// change carries the text off.
//
// Neither clock can stand in for the other:
//
// - A shift above a block that's taller than the screen can leave the screen just as full of that
//   block, but at other lines of it. The rest goes on, and the stay ends.
// - A shift that the browser makes up for jolts the screen, and leaves the text where it was. The
//   rest ends, and the stay goes on. Otherwise nobody could stay on a page with an animated ad.
import ./facts
import ./motion
import ./places
import ./replay { Frame }
import ./slack { settle_ms }
import ./stops { pause_ms }

// Whether frame n began with an event that left the screen as it was, such as a shift far below it.
pub fn is_still(frames: [Frame], n: Size) -> Bool {
  if n == 0 { return false }
  (was, now) = (frames[n - 1], frames[n])
  now.screen == was.screen and (not now.is_rearranged or show_the_same(now, was))
}

// Each block has as many rows' worth in view. Areas would differ with the layouts' widths alone.
fn show_the_same(one: Frame, other: Frame) -> Bool {
  (ours, theirs) = (one.page.sightings(one.screen), other.page.sightings(other.screen))
  if ours.size != theirs.size { return false }
  for index, seen in ours {
    if seen.block != theirs[index].block { return false }
    (our_width, their_width) =
      (one.page.slots[seen.block].width(), other.page.slots[seen.block].width())
    if i128(seen.area) * their_width != i128(theirs[index].area) * our_width { return false }
  }

  true
}

// Returns whether the reader has rested on each frame's screen for a second, by its end.
pub fn find_rests(frames: [Frame]) -> List<Bool> {
  claim result.size == frames.size

  var all = List<Bool>(), rest_ms = 0
  for index, frame in frames {
    if not is_still(frames, index) { rest_ms = 0 }
    rest_ms += frame.visible_ms()
    all.push(rest_ms >= pause_ms)
  }

  all
}

// Returns whether the reader has stayed on each frame's screen for a second, by its end. A change
// doesn't end a stay if it leaves some of their text where it was, or the browser puts that back.
pub fn find_stays(frames: [Frame], moves: [Int]) -> List<Bool> {
  require moves.size == frames.size
  proved require motion.are_the_readers(moves, frames)
  claim result.size == frames.size
  claim every n, has_stayed in result { has_stayed or facts.least_stay_ms(frames, n) < pause_ms }

  var all = List<Bool>(), first: Size = 0, stay_ms = 0, away_ms = 0, is_away = false
  for index, frame in frames {
    invariant 0 <= away_ms <= stay_ms
    invariant index == 0
      or facts.least_stay_ms(frames, index - 1) <= if is_away { away_ms } else { stay_ms }

    if index == 0 or moves[index] != 0 {
      (first, stay_ms, is_away) = (index, 0, false)
    } else if frame.is_rearranged or frame.screen != frames[index - 1].screen {
      is_away = places.distance_behind(frame, frames[first]) > 0
        or places.distance_behind(frames[first], frame) > 0
    }

    stay_ms += frame.visible_ms()
    away_ms = if is_away { away_ms + frame.visible_ms() } else { 0 }
    if away_ms > settle_ms {
      (first, stay_ms, away_ms, is_away) = (index, away_ms, 0, false)
    }

    all.push(not is_away and stay_ms >= pause_ms)
  }

  all
}
