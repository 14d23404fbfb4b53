// Tells moving through the story from regaining a place in it.
//
// If the browser doesn't make up for a shift, the reader has to scroll after their text. They may
// do that in any number of scrolls, and none of them takes them back or on.
import ./facts
import ./motion
import ./replay { Frame }
import ./stillness

// The reader put the story where this frame has it, when their steps added up to `travel`.
type Bookmark { frame: Size, travel: Int }

// Returns what the reader's travel would be at `now`, if they'd scrolled all the way there.
fn Bookmark.travel_at(self, frames: [Frame], now: Frame) -> Int {
  @travel - now.distance_behind(frames[@frame])
}

spec fn Bookmark.holds(self, frames: [Frame], now: Frame, travel: Int) -> Bool {
  @travel >= travel and @frame < frames.size and facts.is_level_with(now, frames[@frame])
}

// The screens that the reader has stayed on for a second, oldest first. Each shift can leave them
// on another, and they may scroll back up to any.
type Stays {
  bookmarks: List<Bookmark> = [],
  moved_to: Bookmark? = none,  // Their last move, if it went down or beyond all of those.
}

spec fn Stays.keep(self, frame: Int, travel: Int) -> Bool {
  @moved_to is none and any stay in @bookmarks { stay.frame == frame and stay.travel >= travel }
}

// A reader who makes such a move and then stays has given up the screens that it passed. Any that
// it fell short of are further down than it, so its own screen stands for them.
fn Stays.add(edit self, stay: Bookmark) {
  if @moved_to is some(moved) { self = Stays { bookmarks: [moved] } }
  @bookmarks.push(stay)
}

// Returns the part of a step back from `travel` that goes beyond all of the screens. It drops those
// that it finds the reader has passed, or every later scroll would search them again.
fn Stays.beyond(edit self, frames: [Frame], now: Frame, travel: Int, step: Int) -> Int {
  require step < 0
  claim step <= result <= 0
  claim every stay in old @bookmarks {
    if stay.holds(frames, now, travel) { result == 0 and @bookmarks.has(stay) }
  }

  var left = step
  while left < 0 and @bookmarks.last() is some(stay) {
    left = max(left, stay.travel_at(frames, now) - travel)
    if left < 0 { @bookmarks.pop() }
  }

  min(left, 0)
}

// Frame `placed` is the last before frame n in which the reader took a step, or else the first.
spec fn is_last_step(steps: [Int], placed: Int, n: Int) -> Bool {
  0 <= placed < n <= steps.size
    and (placed == 0 or steps[placed] != 0)
    and every between in placed + 1..n { steps[between] == 0 }
}

// Returns each of the reader's moves, less any part of it that only regained their place.
pub fn steps(frames: [Frame], moves: [Int]) -> List<Int> {
  require moves.size == frames.size
  proved require motion.are_the_readers(moves, frames)
  claim result.size == moves.size
  claim every index, step in result { min(moves[index], 0) <= step <= max(moves[index], 0) }
  claim every index, step in result {
    if step < 0 { facts.loses_its_place(frames, index) }
  }

  // Wherever the reader's last step put the story, regaining that is no step back.
  claim every index, step in result {
    every placed in 0..index {
      if is_last_step(result, placed, index)
          and facts.is_level_with(frames[index], frames[placed]) {
        step >= 0
      }
    }
  }

  // Nor is regaining a screen that they stayed on, however they came to it.
  claim every index, step in result {
    if facts.returns_to_a_stay(frames, index) { step >= 0 }
  }

  (has_rested, has_stayed) = (stillness.find_rests(frames), stillness.find_stays(frames, moves))
  var all = List<Int>(), travel = 0, is_regaining = false

  // A reader may scroll on before they notice that their text has gone. So until they pause, the
  // place where they last rested counts too.
  var latest = Bookmark { frame: 0, travel: 0 }, rested = latest, stays = Stays {}
  for index, frame in frames {
    invariant latest.travel == travel
    invariant if index == 0 { latest.frame == 0 } else { is_last_step(all, latest.frame, index) }
    invariant every stay in 0..index {
      if facts.only_returns_to(frames, stay, index - 1) { stays.keep(stay, travel) }
    }

    move = moves[index]
    var step = 0
    if move != 0 {
      // Most scrolls go straight on from the last, and need no search of the page.
      reached = if move > 0 and latest.frame == index - 1 {
        travel + move
      } else {
        max(latest.travel_at(frames, frame), rested.travel_at(frames, frame))
      }

      step = (reached - travel).clamp(min(move, 0), max(move, 0))
      if step < 0 { step = stays.beyond(frames, frame, travel, step) }
      travel += step
      stays.moved_to = if move > 0 or step < 0 { Bookmark { frame: index, travel } } else { none }
      is_regaining = step == 0
      if not is_regaining { latest = Bookmark { frame: index, travel } }
    }

    if has_rested[index] and not is_regaining { rested = latest }
    if has_stayed[index] { stays.add(Bookmark { frame: index, travel }) }
    all.push(step)
  }

  all
}
