// Who can have made each scroll, where a reader's text went, and which scrolls up really go back.
part of facts

// No scroll event goes up the page. Any shifts and resizes are allowed.
pub spec fn never_scrolls_up(visit: Visit) -> Bool {
  every n, event in visit.events {
    if event.change is :scroll(y) { y >= y_after(visit.opening, visit.events[..n]) }
  }
}

// How far the page scrolled to begin frame n. Up is negative.
pub spec fn scroll_to(frames: [Frame], n: Int) -> Int {
  if 0 < n < frames.size { frames[n].screen.y - frames[n - 1].screen.y } else { 0 }
}

// The bottom edge of the last block that's in the flow.
pub spec fn end_of(page: Page) -> Int {
  last = page.slots.last_where(slot => slot.role is :flow) else return 0
  last.top + last.height
}

// The furthest that a top or bottom edge moved up, among the first `count` blocks. One that has
// gone counts as moving its bottom edge to the end of the new page.
pub spec fn greatest_rise(before: Page, after: Page, count: Int) -> Int {
  claim result >= 0

  if not (0 < count <= min(before.slots.size, after.slots.size)) { return 0 }
  (was, now) = (before.slots[count - 1], after.slots[count - 1])
  rise = if was.role is :absent {
    0
  } else if now.role is :absent {
    was.top + was.height - end_of(after)
  } else {
    was.top - now.top + max(was.height - now.height, 0)
  }

  max(greatest_rise(before, after, count - 1), rise)
}

// How far up a browser may scroll for a change: to follow the text, or to fill a taller screen.
pub spec fn pull(before: Frame, after: Frame) -> Int {
  greatest_rise(before.page, after.page, before.page.slots.size)
    + max(after.screen.height - before.screen.height, 0)
}

// The next three are running totals, over the frames before frame n.
pub spec fn clock(frames: [Frame], n: Int) -> Int {
  if not (0 < n <= frames.size) { return 0 }
  clock(frames, n - 1) + if frames[n - 1].is_visible { frames[n - 1].ms } else { 0 }
}

pub spec fn scrolled_up(frames: [Frame], n: Int) -> Int {
  if n <= 0 { return 0 }
  scrolled_up(frames, n - 1) + max(-scroll_to(frames, n - 1), 0)
}

pub spec fn pulled_up(frames: [Frame], n: Int) -> Int {
  if not (1 < n <= frames.size) { return 0 }
  pulled_up(frames, n - 1)
    + if frames[n - 1].is_rearranged { pull(frames[n - 2], frames[n - 1]) } else { 0 }
}

// The changes during the frames `first..=last`, or within 250 ms of them, could have caused all of
// their upward scrolling.
pub spec fn is_explained(frames: [Frame], first: Int, last: Int) -> Bool {
  any from in 0..=first {
    any to in last..frames.size {
      clock(frames, first) - clock(frames, from) <= 250
        and clock(frames, to) - clock(frames, last) <= 250
        and scrolled_up(frames, last + 1) - scrolled_up(frames, first)
          <= pulled_up(frames, to + 1) - pulled_up(frames, from)
    }
  }
}

// The upward scroll to frame n was in a hidden tab, or changes explain it. They also have to
// explain each unbroken run of events that ends with it, so that one change isn't an excuse twice.
pub spec fn is_browsers_scroll(frames: [Frame], n: Int) -> Bool {
  frame = frames.get(n) else return false
  not frame.is_visible or every first in 0..=n {
    is_explained(frames, first, n)
      or any still in first..n { clock(frames, still + 1) - clock(frames, still) > 500 }
  }
}

// That covers the usual case: on a still screen, a block shrinks and the browser scrolls up by as
// much, in either order.
pub proof fn anchoring_is_the_browsers(
  frames: [Frame],
  scroll: Int,
  shift: Int,
  block: Int,
  height: Int,
) {
  require 0 < scroll < frames.size and 0 < shift < frames.size and (scroll - shift).abs() == 1
  require frames[min(scroll, shift) - 1].visible_ms() > 500 and frames[min(scroll, shift)].ms <= 250
  require frames[shift].is_rearranged and scroll_to(frames, shift) == 0
  require has(frames[shift - 1].page, block)
  require is_shifted(frames[shift - 1].page, block, height, frames[shift].page)
  require scroll_to(frames, scroll) >= height - frames[shift - 1].page.slots[block].height

  claim is_browsers_scroll(frames, scroll)

  (before, after) = (frames[shift - 1].page, frames[shift].page)
  prove every count in block + 1..=before.slots.size {
    greatest_rise(before, after, count) >= before.slots[block].height - height
  }
}

// The first block after this one that's in the flow, unless this is an aside.
spec fn next_in_flow(page: Page, block: Int) -> Slot? {
  if not (0 <= block < page.slots.size) or page.slots[block].role is :aside(_) { return none }
  page.slots[block + 1..].first_where(slot => slot.role is :flow)
}

// How far the pinned sections that have this block go on below `bottom`, among those of the first
// `count` blocks.
pub spec fn overhang_rows(page: Page, block: Int, bottom: Int, count: Int) -> Int {
  claim result >= 0

  if not (0 < count <= page.slots.size) { return 0 }
  pin = page.slots[count - 1].pin
  own = if pin is some(section) and section.last >= block { section.until - bottom } else { 0 }
  max(overhang_rows(page, block, bottom, count - 1), own)
}

// Where `after` has what `before` has at `y`, which is below their last block. That's the same part
// of the way through what's still pinned there, or as many rows below that.
pub spec fn place_below(before: Page, block: Int, y: Int, after: Page) -> Int {
  (some(was), some(now)) = (before.slots.get(block), after.slots.get(block)) else return y
  (was_bottom, now_bottom) = (was.top + was.height, now.top + now.height)
  was_rows = overhang_rows(before, block, was_bottom, before.slots.size)
  now_rows = overhang_rows(after, block, now_bottom, after.slots.size)
  if was_bottom <= y < was_bottom + was_rows {
    now_bottom + (y - was_bottom) * now_rows / was_rows
  } else {
    y - (was_bottom + was_rows) + now_bottom + now_rows
  }
}

// Where `after` has the text that `before` has at `y`. That's the same part of the way from one
// block's top to the next's in each page's flow, or to its own bottom if it has no next or it's now
// an aside. If the block has gone, it's where the flow goes on. A `y` below the last block counts
// as that block's last row, unless it's the last in `after` too.
pub spec fn place_in(before: Page, y: Int, after: Page) -> Int {
  block = before.slots.find_last_where(slot => slot.top <= y and slot.role is :flow) else return y
  now = after.slots.get(block) else return y
  was = before.slots[block]
  (next_was, next_now) = (next_in_flow(before, block)?.top, next_in_flow(after, block)?.top)
  if now.role is :absent { return next_now else end_of(after) }
  if next_was is none and next_now is none and now.role is :flow and y >= was.top + was.height {
    return place_below(before, block, y, after)
  }

  was_end = next_was else max(was.top + was.height, y + 1)
  now_end = next_now else now.top + now.height
  now.top + (y - was.top) * (now_end - now.top) / (was_end - was.top)
}

// A place below a block moves by just as much as that block grows.
pub proof fn a_place_follows_its_text(before: Page, block: Int, height: Int, after: Page, y: Int) {
  require is_shifted(before, block, height, after) and before.slots[block].pushes
  require next_in_flow(before, block) is some(next) and next.top <= y

  claim place_in(before, y, after) == y + height - before.slots[block].height

  growth = height - before.slots[block].height
  prove every last in block + 1..before.slots.size {
    bottom = before.slots[last].top + before.slots[last].height
    every count in 0..=before.slots.size {
      overhang_rows(after, last, bottom + growth, count)
        == overhang_rows(before, last, bottom, count)
    }
  }
}

// The block isn't pinned, and it's an aside or shares no columns with the next in the flow.
pub spec fn is_alongside(page: Page, block: Int) -> Bool {
  slot = page.slots.get(block) else return false
  is_apart =
    next_in_flow(page, block) is some(next) and (slot.right <= next.left or next.right <= slot.left)
  slot.pin is none and (slot.role is :aside(_) or is_apart)
}

// Where the page has to be scrolled to now, for this block to be as it was on the earlier screen.
// That goes by its start if that was on the screen, or by the top row if it's alongside the flow.
pub spec fn place_by(now: Frame, then: Frame, block: Int) -> Int? {
  (some(was), some(slot)) = (then.page.slots.get(block), now.page.slots.get(block)) else return none
  if was.height == 0 or not has(then.page, block) or not has(now.page, block) { return none }

  depth = then.screen.y - was.top
  if -then.screen.height < depth <= 0 { return slot.top + depth }
  if not (0 < depth < was.height and is_alongside(then.page, block)) { return none }

  is_reflowed = slot.right - slot.left != was.right - was.left
  slot.top + if is_reflowed { depth * slot.height / was.height } else { depth }
}

pub spec fn shows_flow(frame: Frame) -> Bool {
  any slot in frame.page.slots {
    slot.role is :flow
      and max(slot.top, frame.screen.y)
        < min(slot.top + slot.height, frame.screen.y + frame.screen.height)
  }
}

// The same for an aside that was only on the earlier screen because it's pinned. If it still is,
// that's as far as the page can scroll with it there.
pub spec fn place_by_pin(now: Frame, then: Frame, block: Int) -> Int? {
  (some(was), some(slot)) = (then.page.slots.get(block), now.page.slots.get(block)) else return none
  row = top_at(was, then.screen.y) - then.screen.y
  is_held = was.role is :aside(_) and was.pin is not none and was.top < then.screen.y
  if not (is_held
      and was.height > 0
      and -was.height < row < then.screen.height
      and has(now.page, block)) {
    return none
  }

  room = if slot.pin is some(pin) { max(pin.until - slot.height - slot.top, 0) } else { 0 }
  slot.top + room - row
}

// Something that was on the earlier screen is at least `pixels` higher on this one: its top row, or
// the start of a block. The reader may have been looking at any of them.
pub spec fn has_risen(now: Frame, then: Frame, pixels: Int) -> Bool {
  now.screen.y - pixels >= place_in(then.page, then.screen.y, now.page)
    or any block in 0..then.page.slots.size {
      place_by(now, then, block) is some(place) and now.screen.y - pixels >= place
    }
    or (not shows_flow(then) and any block in 0..then.page.slots.size {
      place_by_pin(now, then, block) is some(place) and now.screen.y - pixels >= place
    })
}

pub spec fn is_level_with(now: Frame, then: Frame) -> Bool { has_risen(now, then, 0) }

// The reader scrolled up to frame n, and it's above the text that the visit opened on, or some that
// it has scrolled down or back to. Two things can still excuse the scroll: turning back in time,
// and returning to a stay.
pub spec fn loses_its_place(frames: [Frame], n: Int) -> Bool {
  decreases max(n, 0)

  0 < n < frames.size
    and scroll_to(frames, n) < 0
    and not is_browsers_scroll(frames, n)
    and any earlier in 0..n {
      (earlier == 0 or scroll_to(frames, earlier) > 0 or loses_its_place(frames, earlier))
        and not is_level_with(frames[n], frames[earlier])
    }
}

// The change that began this frame carried the story up the screen by as much as the page has
// scrolled up since, as far as frame n. No scroll within 250 ms made up for it.
pub spec fn has_carried(frames: [Frame], change: Int, n: Int) -> Bool {
  0 < change < frames.size
    and frames[change].is_rearranged
    and has_risen(
      frames[change],
      frames[change - 1],
      scrolled_up(frames, n + 1) - scrolled_up(frames, change),
    )
    and every near in 0..frames.size {
      scroll_to(frames, near) >= 0 or (clock(frames, near) - clock(frames, change)).abs() > 250
    }
}

// The reader turned back with their scroll to frame `turn`, and hasn't scrolled on as of frame n.
pub spec fn keeps_going_back(frames: [Frame], turn: Int, n: Int) -> Bool {
  is_readers_scroll(frames, turn) and every since in turn..n + 1 { scroll_to(frames, since) <= 0 }
}

// The scroll to frame n goes no further back than a change carried the story, and the reader turned
// back within ten seconds of that.
pub spec fn turns_back_in_time(frames: [Frame], n: Int) -> Bool {
  any change in 0..n {
    has_carried(frames, change, n) and any turn in change + 1..n + 1 {
      clock(frames, turn) - clock(frames, change) <= 10_000
        and (turn == n or keeps_going_back(frames, turn, n))
    }
  }
}

// The visible time since the last scroll, shift or resize, at the end of frame n. The reader has
// stayed on their screen for at least that long, and for longer if those left their text in place.
pub spec fn least_stay_ms(frames: [Frame], n: Int) -> Int {
  decreases max(n, 0)

  frame = frames.get(n) else return 0
  is_fresh = n == 0 or frame.is_rearranged or frame.screen != frames[n - 1].screen
  (if is_fresh { 0 } else { least_stay_ms(frames, n - 1) })
    + if frame.is_visible { frame.ms } else { 0 }
}

// The reader stayed on the screen of frame `stay` for a second. As of frame n, every scroll since
// has gone up, and none beyond that screen.
pub spec fn only_returns_to(frames: [Frame], stay: Int, n: Int) -> Bool {
  0 <= stay <= n < frames.size
    and least_stay_ms(frames, stay) >= 1000
    and every since in stay + 1..n + 1 {
      scroll_to(frames, since) == 0
        or (scroll_to(frames, since) < 0 and is_level_with(frames[since], frames[stay]))
    }
}

pub spec fn returns_to_a_stay(frames: [Frame], n: Int) -> Bool {
  any stay in 0..n { only_returns_to(frames, stay, n) }
}

// The scroll to frame n goes up with none of the five excuses: a hidden tab, the browser's making
// up for a change, regaining the reader's place, turning back in time, and returning to a stay.
pub spec fn goes_back(frames: [Frame], n: Int) -> Bool {
  loses_its_place(frames, n)
    and not turns_back_in_time(frames, n)
    and not returns_to_a_stay(frames, n)
}

// Every scroll up has one of those excuses.
pub spec fn never_goes_back(frames: [Frame]) -> Bool {
  every n in 0..frames.size { not goes_back(frames, n) }
}

// The reader scrolled to frame n, since the tab was visible and nothing changed within 250 ms.
pub spec fn is_readers_scroll(frames: [Frame], n: Int) -> Bool {
  frame = frames.get(n) else return false
  frame.is_visible and scroll_to(frames, n) != 0 and every other, change in frames {
    if change.is_rearranged { (clock(frames, other) - clock(frames, n)).abs() > 250 }
  }
}
