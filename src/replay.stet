// Replays a visit's events as frames, which say what was on the screen at every moment. The later
// stages also get each frame's clock and scroll from here.
import ./events { Event, Opening, Time, Visit }
import ./facts
import ./page { Page, Screen }
import ./story { Story }

// The state of the tab from one event until the next, which comes `ms` later.
pub data Frame {
  at: Time,
  ms: Time = 0,
  page: Frozen<Page>,
  screen: Screen,
  is_visible: Bool,
  is_rearranged: Bool = false,  // It began with a resize, or a shift of a block that's there.
}

pub fn Frame.visible_ms(self) -> Time {
  if @is_visible { @ms } else { 0 }
}

// Returns how much visible time had passed when each frame began.
pub fn clocks(frames: [Frame]) -> List<Int> {
  claim result.size == frames.size and every n, clock in result { clock == facts.clock(frames, n) }

  var all = List<Int>(), clock = 0
  for frame in frames {
    all.push(clock)
    clock += frame.visible_ms()
  }

  all
}

// Returns how far the page scrolled up to begin each frame, and how far down.
pub fn scrolls(frames: [Frame]) -> (List<Size>, List<Size>) {
  claim result.0.size == result.1.size == frames.size
  claim every n, rise in result.0 { rise == max(-facts.scroll_to(frames, n), 0) }
  claim every n, fall in result.1 { fall == max(facts.scroll_to(frames, n), 0) }
  claim every n in 0..=frames.size { result.0[..n].sum() == facts.scrolled_up(frames, n) }

  var rises = List<Size>(), falls = List<Size>()
  for index, frame in frames {
    scrolled = if index > 0 { frame.screen.y - frames[index - 1].screen.y } else { 0 }
    rises.push(max(-scrolled, 0))
    falls.push(max(scrolled, 0))
  }

  (rises, falls)
}

// Returns a frame for the opening, and one for each event. The visit ends at its last event.
pub fn frames(story: Story, visit: Visit) -> List<Frame> {
  claim facts.are_frames_of(result, story, visit)
  claim result.sum(frame => frame.ms) == facts.total_ms(visit)
  claim result.sum(frame => frame.visible_ms()) == facts.visible_ms(visit.opening, visit.events)

  opening = visit.opening
  var layout = opening.layout, done = List<Frame>()
  var frame = Frame {
    at: opening.at,
    page: story.layouts[layout],
    screen: opening.screen,
    is_visible: opening.is_visible,
  }

  for index, event in visit.events {
    invariant done.size == index and layout == facts.layout_after(opening, visit.events[..index])
    invariant facts.are_frames_after(done + [frame], story, opening, visit.events, index)
    invariant done.sum(each => each.ms) == frame.at - opening.at
    invariant done.sum(each => each.visible_ms())
      == facts.visible_ms(opening, visit.events[..index])

    done.push(Frame { ..frame, ms: event.at - frame.at })
    frame.at = event.at
    frame.is_rearranged = event.change is :resize(_, _)
    match event.change {
      :scroll(y) => frame.screen.y = y
      :resize(height, named) => {
        frame.screen.height = height

        // The page keeps its shifts for as long as it keeps its layout.
        if named is some(name) and name != layout {
          layout = name
          frame.page = story.layouts[name]
        }
      }
      :shift(block, height) => if frame.page.slots[block].role is not :absent {
        frame.page.edit_value(page => page.set_height(block, height))
        frame.is_rearranged = true
      }
      :hide => frame.is_visible = false
      :show => frame.is_visible = true
    }
  }

  done.push(frame)
  done
}
