// Shares each frame's time among the blocks on its screen.
import ./events { Time }
import ./facts
import ./replay { Frame }
import ./story { Story }

pub data Share { block: Size, rows: Int, ms: Time }

// The attention that one frame earned.
pub data Look {
  present_ms: Time = 0,  // How long the tab was visible, and its reader not idle.
  milliwords: Int = 0,   // How much there was to take in, in thousandths of a word.
  shares: List<Share> = [],
}

pub fn Look.shared_ms(self) -> Time {
  if @shares.is_empty() { 0 } else { @present_ms }
}

// The look shares out only the frame's visible time, and only to blocks on its screen.
pub spec fn Look.is_fair_to(self, frame: Frame) -> Bool {
  @present_ms <= frame.visible_ms()
    and (@present_ms > 0 or @shares.is_empty())
    and @shares.sum(share => share.ms) == @shared_ms()
    and every share in @shares { facts.is_on_screen(frame.page, frame.screen, share.block) }
}

// Splits `ms` in proportion to the weights. What rounding takes from one part goes to the next.
fn split(ms: Time, weights: [Size]) -> List<Time> {
  require every weight in weights { weight > 0 }
  claim result.size == weights.size
  claim result.sum() == if weights.is_empty() { 0 } else { ms }

  whole = weights.sum()
  var parts = List<Time>(), carry: i128 = 0
  for index, weight in weights {
    invariant parts.size == index and 0 <= carry and (weights.is_empty() or carry < whole)
    invariant parts.sum() * whole + carry == ms * weights[..index].sum()

    due = i128(ms) * weight + carry
    parts.push(Int(due / whole))
    carry = due % whole
  }

  parts
}

// Time is shared by words and not by area, or a short card over a large graphic would get almost
// none of it.
fn look_at(story: Story, frame: Frame, present_ms: Time) -> Look {
  require present_ms <= frame.visible_ms()
  claim result.present_ms == present_ms and result.is_fair_to(frame)

  if present_ms == 0 { return Look {} }

  sightings = frame.page.sightings(frame.screen)
  var weights = List<Size>()
  for seen in sightings {
    whole_block = story.blocks[seen.block].words * 1000
    weights.push((whole_block * seen.rows).ceil_div(frame.page.slots[seen.block].height))
  }

  parts = split(present_ms, weights)
  var shares = List<Share>()
  for index, seen in sightings {
    shares.push(Share { block: seen.block, rows: seen.rows, ms: parts[index] })
  }

  Look { present_ms, milliwords: weights.sum(), shares }
}

// Returns a look for each frame. A reader is idle from `idle_ms` after they last scrolled or showed
// the tab. A page that moves by itself doesn't wake them.
pub fn looks(story: Story, frames: [Frame], moves: [Int], idle_ms: Size) -> List<Look> {
  require moves.size == frames.size
  claim result.size == frames.size
  claim every index, look in result { look.is_fair_to(frames[index]) }

  var all = List<Look>(), until_idle = idle_ms
  for index, frame in frames {
    if moves[index] != 0 or not frame.is_visible { until_idle = idle_ms }
    present_ms = min(frame.visible_ms(), until_idle)
    until_idle -= present_ms
    all.push(look_at(story, frame, present_ms))
  }

  all
}
