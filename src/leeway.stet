// Lets a reader turn back for the text that a change carried past them.
//
// Someone who's scrolling on may only see that text was skipped once they stop. Scrolling can't
// tell their going back for it from a real trip, so it's excused if it begins soon enough.
//
// This is the last stage in turning a scroll into a step. progress.stet describes all three.
part proofs/leeway

import ./facts
import ./motion
import ./places
import ./replay { Frame }
import ./slack

// How much visible time the reader has to turn back.
const turn_ms = 10_000

// Returns the steps, less any part of them that only went back by what a change had carried off.
pub fn excuse(frames: [Frame], steps: [Int]) -> List<Int> {
  require steps.size == frames.size
  proved require motion.are_the_readers(steps, frames)
  claim result.size == steps.size
  claim every n, step in result { steps[n] <= step <= max(steps[n], 0) }
  claim every n, step in result {
    if facts.turns_back_in_time(frames, n) { step >= 0 }
  }

  claim if frames.all(frame => not frame.is_rearranged) { result == steps }

  if not frames.any(frame => frame.is_rearranged) { return steps }

  clocks = replay.clocks(frames)
  (rises, falls) = replay.scrolls(frames)
  (ups, downs) = displacements(frames)

  // A change and the scrolling that makes up for it cancel each other.
  carried = slack.unexplained(clocks, rises, ups)
  pushed = slack.unexplained(clocks, falls, downs)
  backs = slack.unexplained(clocks, ups, rises)

  beyond = spend(frames, steps, carried, recent_distances(clocks, carried, pushed), backs)
  List.filled_by(steps.size, n => max(steps[n], -beyond[n]))
}

// Spends what was carried on the upward scrolls that follow, and returns what's left of each.
fn spend(
  frames: [Frame],
  steps: [Int],
  carried: [Size],
  limits: [Size],
  backs: [Size],
) -> List<Size> {
  require frames.size == steps.size == carried.size == limits.size == backs.size
  proved require motion.are_the_readers(steps, frames)
  proved require has_every_carry(carried, frames) and has_every_turn(backs, frames)
  proved require every n, limit in limits {
    every change in 0..n + 1 {
      carried[change] <= limit or not is_in_time(frames, change, n)
    }
  }

  claim result.size == frames.size
  claim every n, left in result {
    if facts.turns_back_in_time(frames, n) { left == 0 }
  }

  var leeway = Leeway {}, all = List<Size>()
  for index, frame in frames {
    invariant leeway.is_fair(frames, carried, index)

    leeway.fresh = min(leeway.fresh + carried[index], limits[index])
    left = leeway.go_back(backs[index], frame.is_visible)
    leeway.go_on(max(steps[index], 0))
    all.push(left)
  }

  all
}

// Returns how far the change that began each frame moved its text up the screen, and how far down.
fn displacements(frames: [Frame]) -> (List<Size>, List<Size>) {
  claim result.0.size == result.1.size == frames.size and are_displacements(result.0, frames)

  var ups = List<Size>(), downs = List<Size>()
  for index, frame in frames {
    (up, down) = if index > 0 and frame.is_rearranged {
      (
        -places.distance_behind(frame, frames[index - 1]),
        -places.distance_behind(frames[index - 1], frame),
      )
    } else {
      (0, 0)
    }

    ups.push(max(up, 0))
    downs.push(max(down, 0))
  }

  (ups, downs)
}

// Returns, for each frame, how far the changes that are still in time have carried the story. What
// they push back down is taken off, or an ad that keeps changing would add up to any distance. But
// it's never less than one of them carried it.
fn recent_distances(clocks: [Int], carried: [Size], pushed: [Size]) -> List<Size> {
  require clocks.size == carried.size == pushed.size
  proved require every later in 0..clocks.size {
    every earlier in 0..later { clocks[earlier] <= clocks[later] }
  }

  claim result.size == clocks.size
  claim every n, limit in result {
    every change in 0..n + 1 {
      carried[change] <= limit or clocks[n] - clocks[change] > turn_ms
    }
  }

  var depths = List<Int>(), depth = 0  // How far down the story has been moved, before each frame.
  for index, pixels in carried {
    depths.push(depth)
    depth += pushed[index] - pixels
  }

  (deepest, furthest) = (recent_peaks(clocks, depths), recent_peaks(clocks, carried))
  List.filled_by(clocks.size, n => max(deepest[n] - depths[n] + carried[n], furthest[n]))
}

// Returns, for each frame, the greatest of the values that are still in time.
fn recent_peaks(clocks: [Int], values: [Int]) -> List<Int> {
  require clocks.size == values.size
  proved require every later in 0..clocks.size {
    every earlier in 0..later { clocks[earlier] <= clocks[later] }
  }

  claim result.size == values.size
  claim every n, peak in result {
    every earlier in 0..n + 1 {
      values[earlier] <= peak or clocks[n] - clocks[earlier] > turn_ms
    }
  }

  // The rivals from `first` on are the frames that are in time, and that no later value has
  // matched.
  var peaks = List<Int>(), rivals = List<Size>(), first: Size = 0
  for index, value in values {
    invariant peaks.size == index and are_rivals(rivals, first, values, index)
    invariant every earlier in 0..index {
      clocks[index - 1] - clocks[earlier] > turn_ms or is_matched(rivals, first, values, earlier)
    }

    while rivals.size > first and values[rivals[rivals.size - 1]] <= value { rivals.pop() }

    rivals.push(index)
    while clocks[rivals[first]] < clocks[index] - turn_ms { first += 1 }

    peaks.push(values[rivals[first]])
  }

  peaks
}

// How far the reader may still go back, in pixels.
type Leeway {
  fresh: Size = 0,   // This runs out with its ten seconds.
  held: Size = 0,    // They've turned back for this, so it has no time limit.
  behind: Size = 0,  // How far they are above the point where they turned.
}

// Spends the leeway on an upward scroll, and returns the part that goes beyond it.
fn Leeway.go_back(edit self, pixels: Size, is_visible: Bool) -> Size {
  if pixels == 0 { return 0 }

  spent = min(pixels, @held + @fresh)
  @held = @held + @fresh - spent
  @fresh = 0
  if is_visible { @behind += spent }
  pixels - spent
}

// A reader who gets back to where they turned has given up on the rest, unless it's still in time.
fn Leeway.go_on(edit self, pixels: Size) {
  @behind = max(@behind - pixels, 0)
  if @behind == 0 or @held == 0 { self = Leeway { fresh: @fresh + @held } }
}
