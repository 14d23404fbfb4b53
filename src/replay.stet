// Replays a visit's events, to find what was on the screen at every moment.
import ./events { Event, Opening, Time, Visit }
import ./facts
import ./page { Page, Screen }
import ./story { Story }

// The state of the tab from one event until the next, which comes `ms` later.
pub data Frame {
  at: Time,
  ms: Time = 0,
  page: Frozen<Page>,
  screen: Screen,
  is_visible: Bool,
  is_rearranged: Bool = false,  // It began with a resize, or a shift of a block that's there.
}

pub fn Frame.visible_ms(self) -> Time {
  if @is_visible { @ms } else { 0 }
}

// Returns how far this screen is above the text that was on an earlier one. If a shift parted that
// text, the reader may be following any of it, so it's the least distance that counts.
pub fn Frame.distance_behind(self, then: Frame) -> Int {
  claim (result <= 0) == facts.is_level_with(self, then)
  claim every pixels: Int { (result <= -pixels) == facts.has_risen(self, then, pixels) }

  var place = then.page.same_place(then.screen.y, @page)
  shown = then.screen.strip()
  for block, was in then.page.slots {
    // This is the least of the places by the top row and by each block so far.
    invariant every y: Int {
      (y >= place)
        == (y >= facts.place_in(then.page, then.screen.y, @page) or any done in 0..block {
          facts.place_by(self, then, done) is some(found) and y >= found
        })
    }

    if was.top >= shown.bottom or was.top <= shown.top - was.height { continue }
    now = @page.slots[block]
    if was.height == 0 or was.role is :absent or now.role is :absent { continue }

    row = was.top - shown.top
    if row >= 0 {
      place = min(place, now.top - row)
    } else if then.page.is_alongside(block) {
      // Its text only takes more rows or fewer if its width changes.
      depth = if now.width() == was.width() { -row } else { -row * now.height / was.height }
      place = min(place, now.top + depth)
    }
  }

  if not then.shows_flow() { place = @place_by_pinned_asides(then, place) }
  place - @screen.y
}

// Whether the flow has a block in this screen's rows of the page.
fn Frame.shows_flow(self) -> Bool {
  claim result == facts.shows_flow(self)

  shown = @screen.strip()
  @page.slots.any(
    slot => slot.top > shown.top - slot.height
      and slot.top < shown.bottom
      and slot.height > 0
      and slot.role is :flow
  )
}

// Returns `place`, or if a pinned aside that was stuck on the earlier screen has left by then, the
// last place that has it as it was.
fn Frame.place_by_pinned_asides(self, then: Frame, place: Int) -> Int {
  claim every y: Int {
    (y >= result)
      == (y >= place or any block in 0..then.page.slots.size {
        facts.place_by_pin(self, then, block) is some(found) and y >= found
      })
  }

  var least = place
  for block, was in then.page.slots {
    if was.role is not :aside(_) or was.pin is none or was.top >= then.screen.y { continue }
    (now, row) = (@page.slots[block], was.drawn(then.screen.y).top - then.screen.y)
    if was.height == 0 or now.role is :absent or not (-was.height < row < then.screen.height) {
      continue
    }

    lowest = if now.pin is some(pin) { max(now.top, pin.until - now.height) } else { now.top }
    least = min(least, lowest - row)
  }

  least
}

// Returns how much visible time had passed when each frame began.
pub fn clocks(frames: [Frame]) -> List<Int> {
  claim result.size == frames.size and every n, clock in result { clock == facts.clock(frames, n) }

  var all = List<Int>(), clock = 0
  for frame in frames {
    all.push(clock)
    clock += frame.visible_ms()
  }

  all
}

// Returns how far the page scrolled up to begin each frame, and how far down.
pub fn scrolls(frames: [Frame]) -> (List<Size>, List<Size>) {
  claim result.0.size == result.1.size == frames.size
  claim every n, rise in result.0 { rise == max(-facts.scroll_to(frames, n), 0) }
  claim every n, fall in result.1 { fall == max(facts.scroll_to(frames, n), 0) }
  claim every n in 0..=frames.size { result.0[..n].sum() == facts.scrolled_up(frames, n) }

  var rises = List<Size>(), falls = List<Size>()
  for index, frame in frames {
    scrolled = if index > 0 { frame.screen.y - frames[index - 1].screen.y } else { 0 }
    rises.push(max(-scrolled, 0))
    falls.push(max(scrolled, 0))
  }

  (rises, falls)
}

// Returns a frame for the opening, and one for each event. The visit ends at its last event.
pub fn frames(story: Story, visit: Visit) -> List<Frame> {
  claim facts.are_frames_of(result, story, visit)
  claim result.sum(frame => frame.ms) == facts.total_ms(visit)
  claim result.sum(frame => frame.visible_ms()) == facts.visible_ms(visit.opening, visit.events)

  opening = visit.opening
  var layout = opening.layout, done = List<Frame>()
  var frame = Frame {
    at: opening.at,
    page: story.layouts[layout],
    screen: opening.screen,
    is_visible: opening.is_visible,
  }

  for index, event in visit.events {
    invariant done.size == index and layout == facts.layout_after(opening, visit.events[..index])
    invariant facts.are_frames_after(done + [frame], story, opening, visit.events, index)
    invariant done.sum(each => each.ms) == frame.at - opening.at
    invariant done.sum(each => each.visible_ms())
      == facts.visible_ms(opening, visit.events[..index])

    done.push(Frame { ..frame, ms: event.at - frame.at })
    frame.at = event.at
    frame.is_rearranged = event.change is :resize(_, _)
    match event.change {
      :scroll(y) => frame.screen.y = y
      :resize(height, named) => {
        frame.screen.height = height

        // The page keeps its shifts for as long as it keeps its layout.
        if named is some(name) and name != layout {
          layout = name
          frame.page = story.layouts[name]
        }
      }
      :shift(block, height) => if frame.page.slots[block].role is not :absent {
        frame.page.edit_value(page => page.set_height(block, height))
        frame.is_rearranged = true
      }
      :hide => frame.is_visible = false
      :show => frame.is_visible = true
    }
  }

  done.push(frame)
  done
}
