// Finds a reader's text again after a shift or a resize.
//
// A place is a row of the page, where the top of a screen might be. `same_place` follows one row
// from a page to another. But the reader may have been looking at anything on their screen, and a
// change can part those things, so `distance_behind` also follows each block that was there.
import ./facts
import ./page { Page, Slot, Strip }
import ./replay { Frame }

// Returns the block that follows this one in the flow. Nothing follows an aside.
fn next_in_flow(page: Page, block: Size) -> read Slot? {
  if page.slots[block].role is :aside(_) { return none }
  page.slots[block + 1..].first_where(slot => slot.role is :flow)
}

fn ends_the_story(page: Page, block: Size) -> Bool {
  page.slots[block].role is :flow and next_in_flow(page, block) is none
}

// Returns the rows from this block's top to the next one's, or to its own bottom if it has no next.
// Each page has its own next block, or one that only the other has would stretch this one's text.
fn room_of(page: Page, block: Size) -> Strip {
  slot = page.slots[block]
  Strip { top: slot.top, bottom: next_in_flow(page, block)?.top else slot.top + slot.height }
}

// Returns the rows from this block's bottom edge to the end of any pinned section that has it.
fn overhang(page: Page, block: Size) -> Strip {
  require block < page.slots.size
  claim result.top == page.slots[block].top + page.slots[block].height
  claim result.bottom == result.top + facts.overhang_rows(page, block, result.top, page.slots.size)

  top = page.slots[block].top + page.slots[block].height
  var bottom = top
  for slot in page.slots {
    if slot.pin is some(pin) and block <= pin.last { bottom = max(bottom, pin.until) }
  }

  Strip { top, bottom }
}

// Returns the row that's as far through `now` as `y` is through `was`.
fn as_far_through(y: Int, was: Strip, now: Strip) -> Int {
  now.top + (y - was.top) * now.height() / was.height()
}

// Finds the place in `after` that has what `before` has at `y`.
pub fn same_place(before: Page, y: Int, after: Page) -> Int {
  require before.slots.size == after.slots.size
  claim result == facts.place_in(before, y, after)

  // A place above the story stays where it is, and one in a block that has gone moves on.
  block = before.slots.find_last_where(slot => slot.top <= y and slot.role is :flow) else return y
  if after.slots[block].role is :absent { return next_in_flow(after, block)?.top else after.end() }

  room = room_of(before, block)
  if y >= room.bottom { return same_place_below(before, block, y, after) }
  as_far_through(y, room, room_of(after, block))
}

// Finds the place in `after` for a `y` that's below this block, which is the last in `before`.
fn same_place_below(before: Page, block: Size, y: Int, after: Page) -> Int {
  require block < before.slots.size == after.slots.size
    and y >= before.slots[block].top + before.slots[block].height
  claim if ends_the_story(after, block) { result == facts.place_below(before, block, y, after) }

  // If the block no longer ends the story, the rows below it have no match. So `y` counts as the
  // block's last row, which keeps the place near its end and short of whatever now follows it. A
  // strip doesn't include its bottom, so that one ends at `y + 1`.
  if not ends_the_story(after, block) {
    stretched = Strip { top: before.slots[block].top, bottom: y + 1 }
    return as_far_through(y, stretched, room_of(after, block))
  }

  (was, now) = (overhang(before, block), overhang(after, block))
  if y < was.bottom { as_far_through(y, was, now) } else { now.bottom + y - was.bottom }
}

// Returns how far the screen of `now` is above the text that was on an earlier one. If a change
// parted that text, the reader may be following any of it, so it's the least distance that counts.
pub fn distance_behind(now: Frame, then: Frame) -> Int {
  claim (result <= 0) == facts.is_level_with(now, then)
  claim every pixels: Int { (result <= -pixels) == facts.has_risen(now, then, pixels) }

  var place = same_place(then.page, then.screen.y, now.page)
  place = place_by_blocks(now, then, place)
  if not shows_flow(then) { place = place_by_pinned_asides(now, then, place) }
  place - now.screen.y
}

// Returns `place`, or a higher one that has a block where it was on the earlier screen. That goes
// by the block's start, or by the screen's top row in a block that's alongside the flow.
fn place_by_blocks(now: Frame, then: Frame, place: Int) -> Int {
  claim every y: Int {
    (y >= result)
      == (y >= place or any block in 0..then.page.slots.size {
        facts.place_by(now, then, block) is some(found) and y >= found
      })
  }

  var least = place
  shown = then.screen.strip()
  for block, was in then.page.slots {
    // This is the least of `place` and the places by each block so far.
    invariant every y: Int {
      (y >= least)
        == (y >= place or any done in 0..block {
          facts.place_by(now, then, done) is some(found) and y >= found
        })
    }

    if was.top >= shown.bottom or was.top <= shown.top - was.height { continue }
    slot = now.page.slots[block]
    if was.height == 0 or was.role is :absent or slot.role is :absent { continue }

    row = was.top - shown.top
    if row >= 0 {
      least = min(least, slot.top - row)
    } else if is_alongside(then.page, block) {
      // Its text only takes more rows or fewer if its width changes.
      depth = if slot.width() == was.width() { -row } else { -row * slot.height / was.height }
      least = min(least, slot.top + depth)
    }
  }

  least
}

// Whether the block scrolls by in columns of its own, so that the flow doesn't say where it is.
fn is_alongside(page: Page, block: Size) -> Bool {
  claim result == facts.is_alongside(page, block)

  slot = page.slots[block]
  if slot.pin is not none { return false }
  slot.role is :aside(_)
    or (next_in_flow(page, block) is some(next)
      and (next.left >= slot.right or slot.left >= next.right))
}

// Whether the flow has a block in this screen's rows of the page.
fn shows_flow(frame: Frame) -> Bool {
  claim result == facts.shows_flow(frame)

  shown = frame.screen.strip()
  frame.page.slots.any(
    slot => slot.top > shown.top - slot.height
      and slot.top < shown.bottom
      and slot.height > 0
      and slot.role is :flow
  )
}

// Returns `place`, or if a pinned aside that was stuck on the earlier screen has left by then, the
// last place that has it as it was.
fn place_by_pinned_asides(now: Frame, then: Frame, place: Int) -> Int {
  claim every y: Int {
    (y >= result)
      == (y >= place or any block in 0..then.page.slots.size {
        facts.place_by_pin(now, then, block) is some(found) and y >= found
      })
  }

  var least = place
  for block, was in then.page.slots {
    if was.role is not :aside(_) or was.pin is none or was.top >= then.screen.y { continue }
    (slot, row) = (now.page.slots[block], was.drawn(then.screen.y).top - then.screen.y)
    if was.height == 0 or slot.role is :absent or not (-was.height < row < then.screen.height) {
      continue
    }

    lowest = if slot.pin is some(pin) { max(slot.top, pin.until - slot.height) } else { slot.top }
    least = min(least, lowest - row)
  }

  least
}
