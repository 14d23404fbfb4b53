// Adds up what each block earned in one visit, and decides whether it was read.
import ./attention { Look }
import ./facts
import ./page { Strip }
import ./replay { Frame }
import ./stops { Pace, WordsPerMinute }
import ./story { Block, Story }

// A block that's on the screen for less than this, as in an animated jump, wasn't seen.
const glance_ms = 500

// To be read, this many of a block's ten slices have to be seen. Otherwise a long wait with its
// first line in view would do.
const slices_to_read = 8

pub type Outcome = read | skimmed | jumped | unreached

pub data Mark { ms: Size, outcome: Outcome }

// A block gets no more attention than its time on the screen. It's only read if that attention was
// enough for all of its words.
pub spec fn Mark.is_earned(self, block: Block, on_screen_ms: Int, speed: Int) -> Bool {
  @ms <= on_screen_ms and if @outcome is :read { @ms * speed >= block.words * 60_000 }
}

type Tally {
  ms: Size = 0,
  shown_ms: Int = 0,              // Its time on the screen, whatever shared the screen with it.
  reading_ms: Int = 0,            // The part of `ms` that it earned at a reading pace.
  slice_ms: [Int; 10] = [0; 10],  // Each slice's time on the screen at a reading pace.
}

fn Tally.add_slices(edit self, drawn: Strip, screen: Strip, ms: Int) {
  for slice in 0..10 {
    middle = drawn.top + (drawn.bottom - drawn.top) * (2 * slice + 1) / 20
    if screen.top <= middle < screen.bottom { @slice_ms[slice] += ms }
  }
}

fn Tally.is_read(self, block: Block, speed: WordsPerMinute) -> Bool {
  @slice_ms.count(ms => ms >= glance_ms) >= slices_to_read
    and stops.is_time_to_read(@reading_ms, block.words * 1000, speed)
}

fn tally(block_count: Size, frames: [Frame], looks: [Look], paces: [Pace]) -> List<Tally> {
  require frames.size == looks.size == paces.size
  proved require every index, look in looks { look.is_fair_to(frames[index]) }
  claim result.size == block_count
  claim every block, earned in result {
    earned.reading_ms <= earned.ms <= facts.on_screen_ms(frames, block)
  }

  claim result.sum(earned => earned.ms) == looks.sum(look => look.shares.sum(share => share.ms))

  var tallies = List.filled(block_count, Tally {})
  for index, look in looks {
    invariant every block, earned in tallies {
      earned.reading_ms <= earned.ms <= facts.on_screen_ms(frames[..index], block)
    }

    frame = frames[index]
    for done, share in look.shares {
      invariant every block, earned in tallies {
        earned.reading_ms
          <= earned.ms
          <= facts.on_screen_ms(frames[..index], block)
            + if facts.is_on_screen(frame.page, frame.screen, block) {
              look.shares[..done].sum(each => each.ms)
            } else {
              0
            }
      }

      edit earned = tallies[share.block]
      earned.ms += share.ms
      earned.shown_ms += look.present_ms
      if paces[index] is :reading {
        earned.reading_ms += share.ms
        drawn = frame.page.slots[share.block].drawn(frame.screen.y)
        earned.add_slices(drawn, frame.screen.strip(), look.present_ms)
      }
    }
  }

  tallies
}

// Returns a mark for each block. There's a look and a pace for each frame.
pub fn mark(
  story: Story,
  frames: [Frame],
  looks: [Look],
  paces: [Pace],
  speed: WordsPerMinute,
) -> List<Mark> {
  proved require frames.size == looks.size
  proved require every index, look in looks { look.is_fair_to(frames[index]) }
  claim result.size == story.blocks.size
  claim every block, mark in result {
    mark.is_earned(story.blocks[block], facts.on_screen_ms(frames, block), speed)
  }

  claim result.sum(mark => mark.ms) == looks.sum(look => look.shares.sum(share => share.ms))

  tallies = tally(story.blocks.size, frames, looks, paces)
  furthest = tallies.find_last_where(earned => earned.shown_ms >= glance_ms)
  var marks = List<Mark>()
  for block, earned in tallies {
    outcome: Outcome = if earned.is_read(story.blocks[block], speed) {
      :read
    } else if earned.shown_ms >= glance_ms {
      :skimmed
    } else if furthest is some(last) and block < last {
      :jumped
    } else {
      :unreached
    }

    marks.push(Mark { ms: earned.ms, outcome })
  }

  marks
}
