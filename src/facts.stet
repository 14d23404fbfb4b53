// What a visit's events say, worked out slowly and plainly. Only claims use these, and they're kept
// apart from the code that they judge, however alike the two look.
part facts/dues, facts/scrolls

import ./events { Change, Event, Opening, Visit }
import ./page { Page, Screen, Slot, end_column, first_column }
import ./replay { Frame }
import ./story { Block, Story }

pub spec fn time_after(opening: Opening, events: [Event]) -> Int {
  last = events.last() else return opening.at
  last.at
}

pub spec fn is_visible_after(opening: Opening, events: [Event]) -> Bool {
  last = events.last() else return opening.is_visible
  match last.change {
    :hide => false
    :show => true
    else => is_visible_after(opening, events[..events.size - 1])
  }
}

pub spec fn visible_ms(opening: Opening, events: [Event]) -> Int {
  last = events.last() else return 0
  earlier = events[..events.size - 1]
  gap = last.at - time_after(opening, earlier)
  visible_ms(opening, earlier) + if is_visible_after(opening, earlier) { gap } else { 0 }
}

pub spec fn total_ms(visit: Visit) -> Int {
  time_after(visit.opening, visit.events) - visit.opening.at
}

pub spec fn ends_with_hide(visit: Visit) -> Bool {
  visit.events.size > 0 and visit.events[visit.events.size - 1].change is :hide
}

// A visit that ended with `hide` is as it was. Any other lasts `ms` longer, and nothing happens in
// that time.
pub spec fn has_lingered(was: Visit, ms: Int, now: Visit) -> Bool {
  if ends_with_hide(was) { return now == was }
  now.id == was.id
    and now.opening == was.opening
    and ends_with_hide(now)
    and now.events[..now.events.size - 1] == was.events
    and total_ms(now) == total_ms(was) + ms
}

pub spec fn y_after(opening: Opening, events: [Event]) -> Int {
  last = events.last() else return opening.screen.y
  if last.change is :scroll(y) { y } else { y_after(opening, events[..events.size - 1]) }
}

pub spec fn height_after(opening: Opening, events: [Event]) -> Int {
  last = events.last() else return opening.screen.height
  if last.change is :resize(height, _) { return height }
  height_after(opening, events[..events.size - 1])
}

pub spec fn layout_after(opening: Opening, events: [Event]) -> Text {
  last = events.last() else return opening.layout
  if last.change is :resize(_, some(name)) { return name }
  layout_after(opening, events[..events.size - 1])
}

// The page's layout doesn't lack this block.
pub spec fn has(page: Page, block: Int) -> Bool {
  page.slots.get(block) is some(slot) and slot.role is not :absent
}

// None of the visit's layouts has this block.
pub spec fn is_absent(frames: [Frame], block: Int) -> Bool {
  every frame in frames { not has(frame.page, block) }
}

// One of the visit's layouts makes this block an aside.
pub spec fn is_ever_an_aside(frames: [Frame], block: Int) -> Bool {
  any frame in frames {
    frame.page.slots.get(block) is some(slot) and slot.role is :aside(_)
  }
}

// When a block gets a new height, the blocks after it move by its growth. So does the end of each
// pinned section that isn't wholly above it. An aside counts as being where the block that it's
// beside is in the story. But a backdrop or an aside pushes nothing, so only its own height
// changes.
pub spec fn is_shifted(before: Page, block: Int, height: Int, after: Page) -> Bool {
  shifted = before.slots.get(block) else return false
  growth = if shifted.pushes { height - shifted.height } else { 0 }
  after.slots.size == before.slots.size and every index, was in before.slots {
    is_moved(
      was,
      after.slots[index],
      top_by: if (if was.role is :aside(beside) { beside > block } else { index > block }) {
        growth
      } else {
        0
      },
      end_by: if was.pin is some(pin) and pin.last < block { 0 } else { growth },
    ) and after.slots[index].height == if index == block { height } else { was.height }
  }
}

// An aside moves just as far as the top of the block that it's beside.
pub proof fn an_aside_keeps_up(
  before: Page,
  block: Int,
  height: Int,
  after: Page,
  aside: Size,
  beside: u32,
) {
  require is_shifted(before, block, height, after)
  require before.slots.get(aside)?.role == :aside(beside)
    and before.slots.get(beside)?.role == :flow

  claim after.slots[aside].top - before.slots[aside].top
    == after.slots[beside].top - before.slots[beside].top
}

// A block that goes back to its old height leaves the page as it was.
pub proof fn a_shift_can_be_undone(
  before: Page,
  block: Int,
  height: Int,
  during: Page,
  after: Page,
) {
  require is_shifted(before, block, height, during)
  require is_shifted(during, block, before.slots[block].height, after)

  claim every index, slot in after.slots { slot == before.slots[index] }
}

spec fn is_moved(was: Slot, now: Slot, top_by: Int, end_by: Int) -> Bool {
  is_same_block =
    (now.left, now.right, now.pushes, now.role) == (was.left, was.right, was.pushes, was.role)
  is_same_block and now.top == was.top + top_by and match was.pin {
    some(pin) => now.pin is some(moved)
      and (moved.offset, moved.last) == (pin.offset, pin.last)
      and moved.until == pin.until + end_by
    none => now.pin is none
  }
}

// The change turns one page into the other, where the first was in this layout.
pub spec fn is_next_page(
  story: Story,
  layout: Text,
  before: Page,
  change: Change,
  after: Page,
) -> Bool {
  match change {
    :shift(block, height) if has(before, block) => is_shifted(before, block, height, after)
    :resize(_, some(name)) if name != layout => is_measured(story, name, after)
    else => after == before
  }
}

pub spec fn is_measured(story: Story, layout: Text, page: Page) -> Bool {
  story.layouts.get(layout) is some(measured) and measured.slots == page.slots
}

// The frame has the time, the screen and the visibility that these events leave.
pub spec fn is_left_by(frame: Frame, opening: Opening, events: [Event]) -> Bool {
  frame.at == time_after(opening, events)
    and frame.screen.y == y_after(opening, events)
    and frame.screen.height == height_after(opening, events)
    and frame.is_visible == is_visible_after(opening, events)
    and frame.is_rearranged == (events.last() is some(last) and rearranges(last.change, frame.page))
}

spec fn rearranges(change: Change, page: Page) -> Bool {
  change is :resize(_, _) or (change is :shift(block, _) and has(page, block))
}

// The page only changes in a frame that says so.
pub spec fn keep_their_pages(frames: [Frame]) -> Bool {
  every n in 1..frames.size {
    frames[n].is_rearranged or frames[n].page.slots == frames[n - 1].page.slots
  }
}

// Frame n is what the first n events leave, and lasts until the next one. This fixes every field,
// so a visit has only one list of frames.
pub spec fn are_frames_of(frames: [Frame], story: Story, visit: Visit) -> Bool {
  are_frames_after(frames, story, visit.opening, visit.events, visit.events.size)
}

pub spec fn are_frames_after(
  frames: [Frame],
  story: Story,
  opening: Opening,
  events: [Event],
  count: Int,
) -> Bool {
  0 <= count <= events.size
    and frames.size == count + 1
    and is_measured(story, opening.layout, frames[0].page)
    and frames[count].ms == 0
    and every n, frame in frames { is_left_by(frame, opening, events[..n]) }
    and every n in 0..count {
      frames[n].ms == events[n].at - frames[n].at
        and is_next_page(
          story,
          layout_after(opening, events[..n]),
          frames[n].page,
          events[n].change,
          frames[n + 1].page,
        )
    }
}

// Where a block's top edge is while the page is scrolled to `y`. A pinned one scrolls in, sticks,
// and then leaves with the end of its section.
pub spec fn top_at(slot: Slot, y: Int) -> Int {
  pin = slot.pin else return slot.top
  room = max(pin.until - slot.height - slot.top, 0)
  slot.top + min(max(y + pin.offset - slot.top, 0), room)
}

pub spec fn is_drawn_on(slot: Slot, y: Int, row: Int, column: Int) -> Bool {
  slot.role is not :absent
    and top_at(slot, y) <= row < top_at(slot, y) + slot.height
    and slot.left <= column < slot.right
}

// No block from `first` on is drawn on this pixel of the page.
pub spec fn is_clear(page: Page, y: Int, first: Int, row: Int, column: Int) -> Bool {
  every block, slot in page.slots { block < first or not is_drawn_on(slot, y, row, column) }
}

pub spec fn is_in_front(page: Page, y: Int, block: Int, row: Int, column: Int) -> Bool {
  slot = page.slots.get(block) else return false
  is_drawn_on(slot, y, row, column) and is_clear(page, y, block + 1, row, column)
}

// The page has this block, and gives it some rows and columns.
pub spec fn has_room(page: Page, block: Int) -> Bool {
  has(page, block)
    and page.slots[block].height > 0
    and page.slots[block].left < page.slots[block].right
}

// Counts the pixels of one row, left of `end`, that show this block.
pub spec fn pixels_in_view(page: Page, y: Int, block: Int, row: Int, end: Int) -> Int {
  claim result >= 0 and (has_room(page, block) or result == 0)
  decreases max(end - first_column, 0)

  if end <= first_column { return 0 }
  pixels_in_view(page, y, block, row, end - 1)
    + if is_in_front(page, y, block, row, end - 1) { 1 } else { 0 }
}

// Counts the pixels on a screen that show this block.
pub spec fn area_in_view(page: Page, y: Int, height: Int, block: Int) -> Int {
  claim result >= 0 and (has_room(page, block) or result == 0)

  if height <= 0 { return 0 }
  area_in_view(page, y, height - 1, block)
    + pixels_in_view(page, y, block, y + height - 1, end_column)
}

spec fn share_no_columns(one: Slot, other: Slot) -> Bool {
  one.right <= other.left or other.right <= one.left
}

// The pages have this block in the same place, and differ only in blocks that share no columns with
// it.
spec fn differ_beside(one: Page, other: Page, block: Int) -> Bool {
  slot = one.slots.get(block) else return false
  one.slots.size == other.slots.size
    and other.slots[block] == slot
    and every index, each in one.slots {
      each == other.slots[index]
        or (share_no_columns(slot, each) and share_no_columns(slot, other.slots[index]))
    }
}

// Blocks that share no columns never hide each other, wherever they are and however tall.
pub proof fn neighbors_hide_nothing(one: Page, other: Page, y: Int, height: Int, block: Int) {
  require differ_beside(one, other, block)
  claim area_in_view(one, y, height, block) == area_in_view(other, y, height, block)

  if height > 0 { neighbors_hide_nothing(one, other, y, height - 1, block) }
}

pub spec fn is_on_screen(page: Page, screen: Screen, block: Int) -> Bool {
  area_in_view(page, screen.y, screen.height, block) > 0
}

// Lists the blocks from `first` on that are on the screen.
pub spec fn blocks_on(page: Page, screen: Screen, first: Int) -> [Int] {
  range_list(first, page.slots.size).filter(block => is_on_screen(page, screen, block))
}

pub spec fn frame_on_screen_ms(frame: Frame, block: Int) -> Int {
  // A block has no time on the screen, and so earns nothing, while its layout lacks it.
  claim result == 0 or has(frame.page, block)

  if frame.is_visible and is_on_screen(frame.page, frame.screen, block) { frame.ms } else { 0 }
}

// How long the block was on the screen of a visible tab.
pub spec fn on_screen_ms(frames: [Frame], block: Int) -> Int {
  frames.sum(frame => frame_on_screen_ms(frame, block))
}

// The block is on the screen, and the screen doesn't cut off the middle of this tenth of it.
pub spec fn shows_tenth(frame: Frame, block: Int, tenth: Int) -> Bool {
  slot = frame.page.slots.get(block) else return false
  row = top_at(slot, frame.screen.y) + slot.height * (2 * tenth + 1) / 20 - frame.screen.y
  is_on_screen(frame.page, frame.screen, block) and 0 <= row < frame.screen.height
}

// A tenth's exposure is the visible time that it has had on the screen without leaving it. This is
// how long that is when frame n begins.
pub spec fn exposure_ms(frames: [Frame], n: Int, block: Int, tenth: Int) -> Int {
  claim result >= 0

  if not (0 < n <= frames.size) { return 0 }
  frame = frames[n - 1]
  if not frame.is_visible or frame.ms == 0 { return exposure_ms(frames, n - 1, block, tenth) }
  if shows_tenth(frame, block, tenth) {
    exposure_ms(frames, n - 1, block, tenth) + frame.ms
  } else {
    0
  }
}

// Before frame n, the tenth had an exposure of half a second.
pub spec fn tenth_is_exposed(frames: [Frame], n: Int, block: Int, tenth: Int) -> Bool {
  n > 0
    and (exposure_ms(frames, n, block, tenth) >= 500
      or tenth_is_exposed(frames, n - 1, block, tenth))
}

// Before frame n, eight of the block's tenths had such an exposure, though not always together.
pub spec fn is_mostly_exposed(frames: [Frame], n: Int, block: Int) -> Bool {
  range_list(0, 10).count(tenth => tenth_is_exposed(frames, n, block, tenth)) >= 8
}
