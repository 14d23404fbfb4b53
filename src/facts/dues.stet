// The least attention that a reader's time has to earn.
part of facts

// The visible time before frame n since the reader opened the tab, showed it, or surely scrolled.
pub spec fn quiet_ms(frames: [Frame], n: Int) -> Int {
  claim result >= 0

  if not (0 < n < frames.size) or not frames[n].is_visible or is_readers_scroll(frames, n) {
    return 0
  }

  quiet_ms(frames, n - 1) + if frames[n - 1].is_visible { frames[n - 1].ms } else { 0 }
}

// How much of frame n is visible, and comes before the reader can be idle.
pub spec fn awake_ms(frames: [Frame], n: Int, idle_ms: Int) -> Int {
  claim result >= 0

  frame = frames.get(n) else return 0
  if frame.is_visible { max(min(frame.ms, idle_ms - quiet_ms(frames, n)), 0) } else { 0 }
}

// The words that a block competes for attention with. A graphic has 20 at most while it's pinned.
pub spec fn counted_words(written: Block, slot: Slot) -> Int {
  claim result >= 1

  if written.kind is :graphic and slot.pin is not none and written.words > 20 { return 20 }
  written.words
}

// Those words are spread evenly over its area. This counts thousandths of a word.
pub spec fn milliwords_of(story: Story, frame: Frame, block: Int) -> Int {
  claim result >= 0

  (some(written), some(slot)) = (story.blocks.get(block), frame.page.slots.get(block)) else return 0
  in_view = area_in_view(frame.page, frame.screen.y, frame.screen.height, block)
  whole = slot.height * (slot.right - slot.left)
  if in_view == 0 or whole <= 0 { return 0 }
  (counted_words(written, slot) * 1000 * in_view).ceil_div(whole)
}

pub spec fn milliwords_on(story: Story, frame: Frame) -> Int {
  range_list(0, frame.page.slots.size).sum(block => milliwords_of(story, frame, block))
}

// The block's part of `ms` on this frame's screen, rounded down.
pub spec fn share_ms(story: Story, frame: Frame, block: Int, ms: Int) -> Int {
  whole = milliwords_on(story, frame)
  if whole <= 0 { 0 } else { ms * milliwords_of(story, frame, block) / whole }
}

// The block's part of the reader's time awake, before frame n.
pub spec fn due_ms(story: Story, frames: [Frame], n: Int, block: Int, idle_ms: Int) -> Int {
  if not (0 < n <= frames.size) { return 0 }
  due_ms(story, frames, n - 1, block, idle_ms)
    + share_ms(story, frames[n - 1], block, awake_ms(frames, n - 1, idle_ms))
}

pub spec fn shows_story(frame: Frame) -> Bool {
  any block in 0..frame.page.slots.size { is_on_screen(frame.page, frame.screen, block) }
}

// The reader's time awake with some block on the screen, before frame n.
pub spec fn story_ms(frames: [Frame], n: Int, idle_ms: Int) -> Int {
  if not (0 < n <= frames.size) { return 0 }
  story_ms(frames, n - 1, idle_ms)
    + if shows_story(frames[n - 1]) { awake_ms(frames, n - 1, idle_ms) } else { 0 }
}

// The reader's time awake with this block on the screen, before frame n.
pub spec fn seen_ms(frames: [Frame], n: Int, block: Int, idle_ms: Int) -> Int {
  if not (0 < n <= frames.size) { return 0 }
  is_shown = is_on_screen(frames[n - 1].page, frames[n - 1].screen, block)
  seen_ms(frames, n - 1, block, idle_ms)
    + if is_shown { awake_ms(frames, n - 1, idle_ms) } else { 0 }
}

// The screen cuts off none of the block, though other blocks may cover a part of it.
pub spec fn is_wholly_on_screen(frame: Frame, block: Int) -> Bool {
  slot = frame.page.slots.get(block) else return false
  top = top_at(slot, frame.screen.y) - frame.screen.y
  is_on_screen(frame.page, frame.screen, block)
    and top >= 0
    and top + slot.height <= frame.screen.height
}

// In frame n the reader stops on the whole block for a second or more. That's long enough to read
// the visit's wordiest screen, and the block's own part of it is enough for its words.
pub spec fn stops_to_read(
  story: Story,
  frames: [Frame],
  n: Int,
  block: Int,
  speed: Int,
  idle_ms: Int,
) -> Bool {
  (some(frame), some(written)) = (frames.get(n), story.blocks.get(block)) else return false
  ms = awake_ms(frames, n, idle_ms)
  ms >= 1000
    and is_wholly_on_screen(frame, block)
    and share_ms(story, frame, block, ms) * speed >= written.words * 60_000
    and every other in frames { ms * speed >= milliwords_on(story, other) * 60 }
}

pub spec fn ever_stops_to_read(
  story: Story,
  frames: [Frame],
  block: Int,
  speed: Int,
  idle_ms: Int,
) -> Bool {
  any n in 0..frames.size { stops_to_read(story, frames, n, block, speed, idle_ms) }
}
