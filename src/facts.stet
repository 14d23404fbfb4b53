// What a visit's events say, worked out slowly and plainly. Only claims use these.
import ./events { Event, Opening, Visit }

pub spec fn time_after(opening: Opening, events: [Event]) -> Int {
  last = events.last() else return opening.at
  last.at
}

pub spec fn is_visible_after(opening: Opening, events: [Event]) -> Bool {
  last = events.last() else return opening.is_visible
  match last.change {
    :hide => false
    :show => true
    else => is_visible_after(opening, events[..events.size - 1])
  }
}

pub spec fn visible_ms(opening: Opening, events: [Event]) -> Int {
  last = events.last() else return 0
  earlier = events[..events.size - 1]
  gap = last.at - time_after(opening, earlier)
  visible_ms(opening, earlier) + if is_visible_after(opening, earlier) { gap } else { 0 }
}

pub spec fn total_ms(visit: Visit) -> Int {
  time_after(visit.opening, visit.events) - visit.opening.at
}
