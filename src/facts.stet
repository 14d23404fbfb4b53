// What a visit's events say, worked out slowly and plainly. Only claims use these.
import ./events { Event, Opening, Visit }
import ./page { Page, Screen }
import ./replay { Frame }

pub spec fn time_after(opening: Opening, events: [Event]) -> Int {
  last = events.last() else return opening.at
  last.at
}

pub spec fn is_visible_after(opening: Opening, events: [Event]) -> Bool {
  last = events.last() else return opening.is_visible
  match last.change {
    :hide => false
    :show => true
    else => is_visible_after(opening, events[..events.size - 1])
  }
}

pub spec fn visible_ms(opening: Opening, events: [Event]) -> Int {
  last = events.last() else return 0
  earlier = events[..events.size - 1]
  gap = last.at - time_after(opening, earlier)
  visible_ms(opening, earlier) + if is_visible_after(opening, earlier) { gap } else { 0 }
}

pub spec fn total_ms(visit: Visit) -> Int {
  time_after(visit.opening, visit.events) - visit.opening.at
}

pub spec fn y_after(opening: Opening, events: [Event]) -> Int {
  last = events.last() else return opening.screen.y
  if last.change is :scroll(y) { y } else { y_after(opening, events[..events.size - 1]) }
}

// Frame n has the time, the scroll position and the visibility that the first n events leave, and
// lasts until the next one.
pub spec fn follows_events(frames: [Frame], visit: Visit) -> Bool {
  every n, frame in frames {
    n <= visit.events.size
      and frame.at == time_after(visit.opening, visit.events[..n])
      and frame.ms == if n < visit.events.size { visit.events[n].at - frame.at } else { 0 }
      and frame.screen.y == y_after(visit.opening, visit.events[..n])
      and frame.is_visible == is_visible_after(visit.opening, visit.events[..n])
  }
}

// Some of the block is on the screen, or if it's pinned, some of the section that it's pinned for.
pub spec fn is_on_screen(page: Page, screen: Screen, block: Int) -> Bool {
  slot = page.slots.get(block) else return false
  bottom = max(slot.top + slot.height, if slot.pin is some(pin) { pin.until } else { slot.top })
  slot.height > 0 and slot.top < screen.y + screen.height and bottom > screen.y
}

pub spec fn frame_on_screen_ms(frame: Frame, block: Int) -> Int {
  if frame.is_visible and is_on_screen(frame.page, frame.screen, block) { frame.ms } else { 0 }
}

// How long the block was on the screen of a visible tab.
pub spec fn on_screen_ms(frames: [Frame], block: Int) -> Int {
  frames.sum(frame => frame_on_screen_ms(frame, block))
}

// No scroll event goes up the page. Any shifts and resizes are allowed.
pub spec fn never_scrolls_up(visit: Visit) -> Bool {
  every n, event in visit.events {
    if event.change is :scroll(y) { y >= y_after(visit.opening, visit.events[..n]) }
  }
}
