// Who can have made each scroll.
part of facts

// No scroll event goes up the page. Any shifts and resizes are allowed.
pub spec fn never_scrolls_up(visit: Visit) -> Bool {
  every n, event in visit.events {
    if event.change is :scroll(y) { y >= y_after(visit.opening, visit.events[..n]) }
  }
}

// How far the page scrolled to begin frame n. Up is negative.
pub spec fn scroll_to(frames: [Frame], n: Int) -> Int {
  if 0 < n < frames.size { frames[n].screen.y - frames[n - 1].screen.y } else { 0 }
}

// The furthest that a top or bottom edge moved up, among the first `count` blocks.
pub spec fn greatest_rise(before: Page, after: Page, count: Int) -> Int {
  claim result >= 0

  if not (0 < count <= min(before.slots.size, after.slots.size)) { return 0 }
  (was, now) = (before.slots[count - 1], after.slots[count - 1])
  max(greatest_rise(before, after, count - 1), was.top - now.top + max(was.height - now.height, 0))
}

// How far up a browser may scroll for a change: to follow the text, or to fill a taller screen.
pub spec fn pull(before: Frame, after: Frame) -> Int {
  greatest_rise(before.page, after.page, before.page.slots.size)
    + max(after.screen.height - before.screen.height, 0)
}

// The next three are running totals, over the frames before frame n.
pub spec fn clock(frames: [Frame], n: Int) -> Int {
  if not (0 < n <= frames.size) { return 0 }
  clock(frames, n - 1) + if frames[n - 1].is_visible { frames[n - 1].ms } else { 0 }
}

pub spec fn scrolled_up(frames: [Frame], n: Int) -> Int {
  if n <= 0 { return 0 }
  scrolled_up(frames, n - 1) + max(-scroll_to(frames, n - 1), 0)
}

pub spec fn pulled_up(frames: [Frame], n: Int) -> Int {
  if not (1 < n <= frames.size) { return 0 }
  pulled_up(frames, n - 1)
    + if frames[n - 1].is_rearranged { pull(frames[n - 2], frames[n - 1]) } else { 0 }
}

// The changes during the frames `first..=last`, or within 250 ms of them, could have caused all of
// their upward scrolling.
pub spec fn is_explained(frames: [Frame], first: Int, last: Int) -> Bool {
  any from in 0..=first {
    any to in last..frames.size {
      clock(frames, first) - clock(frames, from) <= 250
        and clock(frames, to) - clock(frames, last) <= 250
        and scrolled_up(frames, last + 1) - scrolled_up(frames, first)
          <= pulled_up(frames, to + 1) - pulled_up(frames, from)
    }
  }
}

// The upward scroll to frame n was in a hidden tab, or changes explain it. They also have to
// explain each unbroken run of events that ends with it, so that one change isn't an excuse twice.
pub spec fn is_browsers_scroll(frames: [Frame], n: Int) -> Bool {
  frame = frames.get(n) else return false
  not frame.is_visible or every first in 0..=n {
    is_explained(frames, first, n)
      or any still in first..n { clock(frames, still + 1) - clock(frames, still) > 500 }
  }
}

// Every upward scroll is the browser's.
pub spec fn never_goes_back(frames: [Frame]) -> Bool {
  every n in 0..frames.size { scroll_to(frames, n) >= 0 or is_browsers_scroll(frames, n) }
}

// The reader scrolled to frame n, since the tab was visible and nothing changed within 250 ms.
pub spec fn is_readers_scroll(frames: [Frame], n: Int) -> Bool {
  frame = frames.get(n) else return false
  frame.is_visible and scroll_to(frames, n) != 0 and every other, change in frames {
    if change.is_rearranged { (clock(frames, other) - clock(frames, n)).abs() > 250 }
  }
}
