// Adds up what each block earned in one visit, and decides whether it was read.
import ./attention { Look }
import ./facts
import ./page { Strip }
import ./replay { Frame }
import ./stops { Pace, WordsPerMinute }
import ./story { Block, Story }

// A block that's on the screen for less than this, as in an animated jump, wasn't seen.
const glance_ms = 500

// To be read, this many of a block's ten slices have to be seen. Otherwise a long wait with its
// first line in view would do.
const slices_to_read = 8

pub type Outcome = read | skimmed | jumped | unreached

pub data Mark { ms: Size, outcome: Outcome }

// A block gets no more attention than its time on the screen. It's only read if that attention was
// enough for all of its words, and it did more than flash by.
pub spec fn Mark.is_earned(self, frames: [Frame], block: Int, words: Int, speed: Int) -> Bool {
  @ms <= facts.on_screen_ms(frames, block)
    and if @outcome is :read {
      @ms * speed >= words * 60_000 and facts.has_stayed(frames, frames.size, block)
    }
}

// A stretch of the visit's visible time.
type Stay { from: Int = 0, until: Int = 0 }

type Tally {
  ms: Size = 0,
  shown_ms: Int = 0,              // Its time on the screen, whatever shared the screen with it.
  reading_ms: Int = 0,            // The part of `ms` that it earned at a reading pace.
  slice_ms: [Int; 10] = [0; 10],  // Each slice's time on the screen at a reading pace.
  stay: Stay = Stay {},           // Its latest unbroken time on the screen at a reading pace.
  has_stayed: Bool = false,       // One of those lasted for a glance.
}

// A jump's first and last moments are part of the stops at its ends, and have their pace. Without
// this, many jumps would add up to reading a block that's just off the screen there.
fn Tally.add_stay(edit self, clock: Int, ms: Int) {
  if @stay.until != clock { @stay.from = clock }
  @stay.until = clock + ms
  if @stay.until - @stay.from >= glance_ms { @has_stayed = true }
}

// The tally's stays are no longer than the block's real ones, before frame n.
spec fn Tally.has_real_stays(self, frames: [Frame], n: Int, block: Int) -> Bool {
  now = facts.clock(frames, n)
  @stay.until <= now
    and (@stay.until < now or now - @stay.from <= facts.stay_ms(frames, n, block))
    and (not @has_stayed or facts.has_stayed(frames, n, block))
}

fn Tally.add_slices(edit self, drawn: Strip, screen: Strip, ms: Int) {
  for slice in 0..10 {
    middle = drawn.top + (drawn.bottom - drawn.top) * (2 * slice + 1) / 20
    if screen.top <= middle < screen.bottom { @slice_ms[slice] += ms }
  }
}

fn Tally.is_read(self, block: Block, speed: WordsPerMinute) -> Bool {
  @has_stayed
    and @slice_ms.count(ms => ms >= glance_ms) >= slices_to_read
    and stops.is_time_to_read(@reading_ms, block.words * 1000, speed)
}

fn tally(block_count: Size, frames: [Frame], looks: [Look], paces: [Pace]) -> List<Tally> {
  require frames.size == looks.size == paces.size
  proved require every index, look in looks { look.is_fair_to(frames[index]) }
  claim result.size == block_count
  claim every block, earned in result {
    earned.reading_ms <= earned.ms <= facts.on_screen_ms(frames, block)
  }

  claim every block, earned in result { earned.has_real_stays(frames, frames.size, block) }
  claim every block, earned in result { earned.ms == looks.sum(look => look.ms_for(block)) }
  claim result.sum(earned => earned.ms) == looks.sum(look => look.shares.sum(share => share.ms))

  var tallies = List.filled(block_count, Tally {}), clock = 0
  for index, look in looks {
    invariant every block, earned in tallies {
      earned.ms == looks[..index].sum(each => each.ms_for(block))
    }

    invariant clock == facts.clock(frames, index)
    invariant every block, earned in tallies { earned.has_real_stays(frames, index, block) }
    invariant every block, earned in tallies {
      earned.reading_ms <= earned.ms <= facts.on_screen_ms(frames[..index], block)
    }

    frame = frames[index]
    for done, share in look.shares {
      invariant every block, earned in tallies {
        earned.ms
          == looks[..index].sum(each => each.ms_for(block))
            + look.shares[..done].sum(each => if each.block == block { each.ms } else { 0 })
      }

      invariant every block, earned in tallies {
        earned.reading_ms
          <= earned.ms
          <= facts.on_screen_ms(frames[..index], block)
            + if facts.is_on_screen(frame.page, frame.screen, block) {
              look.shares[..done].sum(each => each.ms)
            } else {
              0
            }
      }

      invariant every block, earned in tallies {
        earned.has_real_stays(
          frames,
          if earned.stay.until > clock { index + 1 } else { index },
          block,
        )
      }

      prove facts.stay_ms(frames, index + 1, share.block)
        == facts.stay_ms(frames, index, share.block) + frame.visible_ms()
      prove facts.has_stayed(frames, index + 1, share.block)
        == (facts.has_stayed(frames, index, share.block)
          or facts.stay_ms(frames, index + 1, share.block) >= 500)
      prove facts.clock(frames, index + 1) == clock + frame.visible_ms()
      edit earned = tallies[share.block]
      earned.ms += share.ms
      earned.shown_ms += look.present_ms
      if paces[index] is :reading {
        earned.reading_ms += share.ms
        drawn = frame.page.slots[share.block].drawn(frame.screen.y)
        earned.add_slices(drawn, frame.screen.strip(), look.present_ms)
        earned.add_stay(clock, look.present_ms)
      }
    }

    clock += frame.visible_ms()
  }

  tallies
}

// Returns a mark for each block. There's a look and a pace for each frame.
pub fn mark(
  story: Story,
  frames: [Frame],
  looks: [Look],
  paces: [Pace],
  speed: WordsPerMinute,
) -> List<Mark> {
  proved require frames.size == looks.size
  proved require every index, look in looks { look.is_fair_to(frames[index]) }
  claim result.size == story.blocks.size
  claim every block, mark in result {
    mark.is_earned(frames, block, story.blocks[block].words, speed)
  }

  claim every block, mark in result { mark.ms == looks.sum(look => look.ms_for(block)) }
  claim result.sum(mark => mark.ms) == looks.sum(look => look.shares.sum(share => share.ms))

  tallies = tally(story.blocks.size, frames, looks, paces)
  furthest = tallies.find_last_where(earned => earned.shown_ms >= glance_ms)
  var marks = List<Mark>()
  for block, earned in tallies {
    outcome: Outcome = if earned.is_read(story.blocks[block], speed) {
      :read
    } else if earned.shown_ms >= glance_ms {
      :skimmed
    } else if furthest is some(last) and block < last {
      :jumped
    } else {
      :unreached
    }

    marks.push(Mark { ms: earned.ms, outcome })
  }

  marks
}
