// Shares each frame's time among the blocks on its screen.
part proofs/attention

import ./events { Time }
import ./facts
import ./page { Sighting }
import ./replay { Frame }
import ./story { Story }

// A pinned graphic is on the screen with each of its cards, and isn't read afresh at every one. So
// it competes with them as no more than this.
const max_pinned_words = 20

pub data Share { block: Size, area: Int, milliwords: Size, ms: Time }

// The attention that one frame earned.
pub data Look {
  present_ms: Time = 0,  // How long the tab was visible, and its reader not idle.
  milliwords: Int = 0,   // How much there was to take in, in thousandths of a word.
  shares: List<Share> = [],
}

pub fn Look.shared_ms(self) -> Time {
  if @shares.is_empty() { 0 } else { @present_ms }
}

// The look shares out only the frame's visible time, and only to blocks on its screen.
pub spec fn Look.is_fair_to(self, frame: Frame) -> Bool {
  @present_ms <= frame.visible_ms()
    and (@present_ms > 0 or @shares.is_empty())
    and @shares.sum(share => share.ms) == @shared_ms()
    and every share in @shares { facts.is_on_screen(frame.page, frame.screen, share.block) }
}

pub spec fn Look.ms_for(self, block: Int) -> Int {
  @shares.sum(share => if share.block == block { share.ms } else { 0 })
}

// Each block on the screen has one share, which is no less than its words in view deserve.
pub spec fn Look.is_complete(self, story: Story, frame: Frame) -> Bool {
  if @present_ms == 0 { return @milliwords == 0 }
  @milliwords == facts.milliwords_on(story, frame)
    and every share in @shares {
      share.ms >= facts.share_ms(story, frame, share.block, @present_ms)
    }
    and every block in 0..frame.page.slots.size {
      if facts.is_on_screen(frame.page, frame.screen, block) {
        @shares.count(share => share.block == block) == 1
      }
    }
}

// Each frame has a look, which shares out all of the reader's time awake and no more than is fair.
pub spec fn are_looks_at(all: [Look], story: Story, frames: [Frame], idle_ms: Int) -> Bool {
  all.size == frames.size and every n, look in all {
    look.is_fair_to(frames[n])
      and look.is_complete(story, frames[n])
      and look.present_ms >= facts.awake_ms(frames, n, idle_ms)
  }
}

// Splits `ms` in proportion to the weights. What rounding takes from one part goes to the next.
//
// Frames can be a few milliseconds long, so the same parts mustn't lose every time. Each `turn`
// begins with a different carry, and steps of the golden ratio spread those evenly.
fn split(ms: Time, weights: [Size], turn: Size) -> List<Time> {
  require every weight in weights { weight > 0 }
  claim result.size == weights.size
  claim result.sum() == if weights.is_empty() { 0 } else { ms }
  claim every index, part in result { part >= ms * weights[index] / weights.sum() }

  whole = weights.sum()
  millionths = i128(turn) * 618_034 % 1_000_000
  first_carry = whole * millionths / 1_000_000
  var parts = List<Time>(), carry = first_carry
  for index, weight in weights {
    invariant parts.size == index and 0 <= carry and (weights.is_empty() or carry < whole)
    invariant parts.sum() * whole + carry == ms * weights[..index].sum() + first_carry

    due = i128(ms) * weight + carry
    parts.push(Int(due / whole))
    carry = due % whole
  }

  parts
}

// A block's words are spread evenly over its area. This rounds up, so that a sliver has some.
fn milliwords_in_view(story: Story, frame: Frame, seen: Sighting) -> Size {
  proved require seen.area > 0
    and seen.area == facts.area_in_view(frame.page, frame.screen.y, frame.screen.height, seen.block)
  claim result == facts.milliwords_of(story, frame, seen.block)

  slot = frame.page.slots[seen.block]
  whole_area = slot.height * slot.width()
  block = story.blocks[seen.block]
  words = if block.is_pinned_graphic(slot) {
    min(block.words, max_pinned_words)
  } else {
    block.words
  }

  in_view = i128(words * 1000) * seen.area
  Int((in_view + whole_area - 1) / whole_area)
}

// Time is shared by words and not by area, or a short card over a large graphic would get almost
// none of it.
fn look_at(story: Story, frame: Frame, present_ms: Time, turn: Size) -> Look {
  require present_ms <= frame.visible_ms()
  claim result.present_ms == present_ms and result.is_fair_to(frame)
  claim result.is_complete(story, frame)

  if present_ms == 0 { return Look {} }

  sightings = frame.page.sightings(frame.screen)
  var weights = List<Size>()
  for index, seen in sightings {
    invariant weights.size == index and every done, weight in weights {
      weight == facts.milliwords_of(story, frame, sightings[done].block)
    }

    invariant weights.sum()
      == sightings[..index].sum(each => facts.milliwords_of(story, frame, each.block))

    weights.push(milliwords_in_view(story, frame, seen))
  }

  prove weights.sum() == facts.blocks_on(frame.page, frame.screen, 0)
    .sum(block => facts.milliwords_of(story, frame, block))
  prove weights.sum() == facts.milliwords_on(story, frame)
  parts = split(present_ms, weights, turn)
  var shares = List<Share>()
  for index, seen in sightings {
    invariant every share in shares {
      share.ms >= facts.share_ms(story, frame, share.block, present_ms)
    }

    invariant every block in 0..frame.page.slots.size {
      shares.count(share => share.block == block)
        == sightings[..index].count(each => each.block == block)
    }

    shares.push(Share {
      block: seen.block,
      area: seen.area,
      milliwords: weights[index],
      ms: parts[index],
    })
  }

  Look { present_ms, milliwords: weights.sum(), shares }
}

// Returns a look for each frame. A reader is idle from `idle_ms` after they last scrolled or showed
// the tab. A page that moves by itself doesn't wake them.
pub fn looks(story: Story, frames: [Frame], moves: [Int], idle_ms: Size) -> List<Look> {
  require moves.size == frames.size
  proved require every n in 0..moves.size {
    if facts.is_readers_scroll(frames, n) { moves[n] != 0 }
  }

  claim are_looks_at(result, story, frames, idle_ms)

  var all = List<Look>(), until_idle = idle_ms
  for index, frame in frames {
    invariant until_idle
      >= idle_ms
        - if index == 0 {
          0
        } else {
          facts.quiet_ms(frames, index - 1) + frames[index - 1].visible_ms()
        }

    invariant all.size == index and every n, look in all {
      look.is_fair_to(frames[n])
        and look.is_complete(story, frames[n])
        and look.present_ms >= facts.awake_ms(frames, n, idle_ms)
    }

    if moves[index] != 0 or not frame.is_visible { until_idle = idle_ms }
    present_ms = min(frame.visible_ms(), until_idle)
    until_idle -= present_ms
    all.push(look_at(story, frame, present_ms, turn: index))
  }

  all
}
