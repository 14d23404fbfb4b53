// Tells moving through the story from regaining a place in it.
//
// A scroll event only says where the page is now. `passage.follow` turns it into a step through the
// story in three stages. Each takes something off, and none changes its direction.
//
// 1. `motion.own_moves` takes off what the browser did to make up for a shift or a resize, and any
//    scroll in a hidden tab. `slack` matches each change with the scrolls within 250 ms of it.
//    What's left is the reader's move.
// 2. `steps`, in this file, takes off the part of a move that only regains a place. If the browser
//    doesn't make up for a shift, the reader has to scroll after their text. They may do that in
//    any number of scrolls, and none of them takes them back or on. What's left is their step.
// 3. `leeway.excuse` shortens a step back if the reader turned back within ten seconds of a change,
//    for text that it carried past them. It uses `slack` too, to leave out what the browser undid.
//
// Stops and idleness go by moves. The steps add up to the reader's travel, which pace and trips go
// by.
import ./facts
import ./motion
import ./places
import ./replay { Frame }
import ./stillness

// The reader put the story where this frame has it, when their steps added up to `travel`.
type Bookmark { frame: Size, travel: Int }

// Returns what the reader's travel would be at `now`, if they'd scrolled all the way there.
fn Bookmark.travel_at(self, frames: [Frame], now: Frame) -> Int {
  @travel - places.distance_behind(now, frames[@frame])
}

// The bookmark excuses a step back from `travel` to the screen of `now`.
spec fn Bookmark.holds(self, frames: [Frame], now: Frame, travel: Int) -> Bool {
  @travel >= travel and @frame < frames.size and facts.is_level_with(now, frames[@frame])
}

// The screens that the reader has stayed on for a second, oldest first. Each shift can leave them
// on another, and they may scroll back up to any.
type Stays {
  bookmarks: List<Bookmark> = [],
  moved_to: Bookmark? = none,  // Their last move, if it went down or beyond all of those.
}

// This frame's screen is one of them, and the next stay won't give it up.
spec fn Stays.keep(self, frame: Int, travel: Int) -> Bool {
  @moved_to is none and any stay in @bookmarks { stay.frame == frame and stay.travel >= travel }
}

// A reader who makes such a move and then stays has given up the screens that it passed. Any that
// it fell short of are further down than it, so its own screen stands for them.
fn Stays.add(edit self, stay: Bookmark) {
  if @moved_to is some(moved) { self = Stays { bookmarks: [moved] } }
  @bookmarks.push(stay)
}

// Returns the part of a step back from `travel` that goes beyond all of the screens. It drops those
// that it finds the reader has passed, or every later scroll would search them again.
fn Stays.beyond(edit self, frames: [Frame], now: Frame, travel: Int, step: Int) -> Int {
  require step < 0
  claim step <= result <= 0
  claim every stay in old @bookmarks {
    if stay.holds(frames, now, travel) { result == 0 and @bookmarks.has(stay) }
  }

  var left = step
  while left < 0 and @bookmarks.last() is some(stay) {
    left = max(left, stay.travel_at(frames, now) - travel)
    if left < 0 { @bookmarks.pop() }
  }

  min(left, 0)
}

// Takes the reader's move to frame n, which would be `step` from `travel` but for these screens.
// Returns the part of that step that they don't excuse.
fn Stays.follow(edit self, frames: [Frame], n: Size, move: Int, travel: Int, step: Int) -> Int {
  left = if step < 0 { @beyond(frames, frames[n], travel, step) } else { step }
  @moved_to = if move > 0 or left < 0 { Bookmark { frame: n, travel: travel + left } } else { none }
  left
}

// The places that a reader may scroll to without taking a step.
type Bearings {
  // Where their last step put the story.
  latest: Bookmark = Bookmark { frame: 0, travel: 0 },
  // A reader may scroll on before they notice that their text has gone. So until they rest again,
  // the place where they last rested counts too.
  rested: Bookmark = Bookmark { frame: 0, travel: 0 },
  stays: Stays = Stays {},
  is_regaining: Bool = false,  // Their last move was no step.
}

// Returns the part of the move to frame n that's a step from the latest place or the last rest.
fn Bearings.step_for(self, frames: [Frame], n: Size, move: Int) -> Int {
  // Most scrolls go straight on from the last, and need no search of the page.
  if move > 0 and @latest.frame == n - 1 { return move }

  reached = max(@latest.travel_at(frames, frames[n]), @rested.travel_at(frames, frames[n]))
  (reached - @latest.travel).clamp(min(move, 0), max(move, 0))
}

// Takes the reader's move to frame n, and returns the part of it that's a step.
fn Bearings.follow(edit self, frames: [Frame], n: Size, move: Int) -> Int {
  if move == 0 { return 0 }

  step = @stays.follow(frames, n, move, @latest.travel, @step_for(frames, n, move))
  @is_regaining = step == 0
  if not @is_regaining {
    @latest = Bookmark { frame: n, travel: @latest.travel + step }
  }

  step
}

// A rest on the way back to a place doesn't give that place up.
fn Bearings.rest(edit self) {
  if not @is_regaining { @rested = @latest }
}

fn Bearings.stay(edit self, n: Size) { @stays.add(Bookmark { frame: n, travel: @latest.travel }) }

// Frame `placed` is the last before frame n in which the reader took a step, or else the first.
spec fn is_last_step(steps: [Int], placed: Int, n: Int) -> Bool {
  0 <= placed < n <= steps.size
    and (placed == 0 or steps[placed] != 0)
    and every between in placed + 1..n { steps[between] == 0 }
}

// Returns each of the reader's moves, less any part of it that only regained their place.
pub fn steps(frames: [Frame], moves: [Int]) -> List<Int> {
  require moves.size == frames.size
  proved require motion.are_the_readers(moves, frames)
  claim result.size == moves.size
  claim every index, step in result { min(moves[index], 0) <= step <= max(moves[index], 0) }
  claim every index, step in result {
    if step < 0 { facts.loses_its_place(frames, index) }
  }

  // Wherever the reader's last step put the story, regaining that is no step back.
  claim every index, step in result {
    every placed in 0..index {
      if is_last_step(result, placed, index)
          and facts.is_level_with(frames[index], frames[placed]) {
        step >= 0
      }
    }
  }

  // Nor is regaining a screen that they stayed on, however they came to it.
  claim every index, step in result {
    if facts.returns_to_a_stay(frames, index) { step >= 0 }
  }

  (has_rested, has_stayed) = (stillness.find_rests(frames), stillness.find_stays(frames, moves))
  var all = List<Int>(), bearings = Bearings {}
  for index, move in moves {
    invariant if index == 0 {
      bearings.latest.frame == 0
    } else {
      is_last_step(all, bearings.latest.frame, index)
    }

    invariant every stay in 0..index {
      if facts.only_returns_to(frames, stay, index - 1) {
        bearings.stays.keep(stay, bearings.latest.travel)
      }
    }

    all.push(bearings.follow(frames, index, move))
    if has_rested[index] { bearings.rest() }
    if has_stayed[index] { bearings.stay(index) }
  }

  all
}
