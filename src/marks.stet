// Adds up what each block earned in one visit, and decides whether it was read.
part proofs/marks

import ./attention { Look, Share }
import ./facts
import ./page { Strip }
import ./passage { Settings }
import ./replay { Frame }
import ./stops { Pace, WordsPerMinute }
import ./story { Block, Story }

// A block that's on the screen for less than this, as in an animated jump, wasn't seen.
const glance_ms = 500

// To be read, this many of a block's ten slices have to be seen. Otherwise a long wait with its
// first line in view would do.
const slices_to_read = 8

pub type Outcome = read | skimmed | jumped | unreached

pub data Mark { ms: Size, outcome: Outcome }

// A block gets no more attention than its time on the screen. It's only read if that attention was
// enough for all of its words, and it did more than flash by.
pub spec fn Mark.is_earned(self, frames: [Frame], block: Int, words: Int, speed: Int) -> Bool {
  @ms <= facts.on_screen_ms(frames, block)
    and if @outcome is :read {
      @ms * speed >= words * 60_000 and facts.has_stayed(frames, frames.size, block)
    }
}

pub spec fn Mark.is_seen(self) -> Bool { @outcome is :read | :skimmed }

// A block is seen if it had half a second on the screen. One that wasn't is jumped if a later one
// was.
pub spec fn are_sorted_by_sight(all: [Mark], frames: [Frame], idle_ms: Int) -> Bool {
  every block, each in all {
    if each.is_seen() {
      facts.on_screen_ms(frames, block) >= 500
    } else {
      facts.seen_ms(frames, frames.size, block, idle_ms) < 500
        and (each.outcome is :jumped) == any later in block + 1..all.size { all[later].is_seen() }
    }
  }
}

pub spec fn is_good_look(frame: Frame, look: Look, pace: Pace, block: Int) -> Bool {
  pace is :reading and look.present_ms >= glance_ms and facts.is_wholly_on_screen(frame, block)
}

// A stretch of the visit's visible time.
type Stay { from: Int = 0, until: Int = 0 }

type Tally {
  ms: Size = 0,
  shown_ms: Int = 0,              // Its time on the screen, whatever shared the screen with it.
  reading_ms: Int = 0,            // The part of `ms` that it earned at a reading pace.
  slice_ms: [Int; 10] = [0; 10],  // Each slice's time on the screen at a reading pace.
  stay: Stay = Stay {},           // Its latest unbroken time on the screen at a reading pace.
  has_stayed: Bool = false,       // One of those lasted for a glance.
}

// A jump's first and last moments are part of the stops at its ends, and have their pace. Without
// this, many jumps would add up to reading a block that's just off the screen there.
fn Tally.add_stay(edit self, clock: Int, ms: Int) {
  if @stay.until != clock { @stay.from = clock }
  @stay.until = clock + ms
  if @stay.until - @stay.from >= glance_ms { @has_stayed = true }
}

fn Tally.add_slices(edit self, drawn: Strip, screen: Strip, ms: Size) {
  claim self == Tally { ..old self, slice_ms: @slice_ms }
  claim every slice in 0..10 {
    @slice_ms[slice]
      >= (old @slice_ms)[slice]
        + if screen.top <= drawn.top < drawn.bottom <= screen.bottom { ms } else { 0 }
  }

  for slice in 0..10 {
    middle = drawn.top + (drawn.bottom - drawn.top) * (2 * slice + 1) / 20
    if screen.top <= middle < screen.bottom { @slice_ms[slice] += ms }
  }
}

fn Tally.is_read(self, block: Block, speed: WordsPerMinute) -> Bool {
  @has_stayed
    and @slice_ms.count(ms => ms >= glance_ms) >= slices_to_read
    and stops.is_time_to_read(@reading_ms, block.words * 1000, speed)
}

// The frame begins `clock` into the visit's visible time.
fn add_look(edit tallies: List<Tally>, frame: Frame, look: Look, pace: Pace, clock: Int) {
  claim tallies.size == (old tallies).size
  claim every block, earned in tallies {
    earned.is_after((old tallies)[block], frame, look, look.shares, block, pace, clock)
  }

  claim tallies.sum(earned => earned.ms)
    == (old tallies).sum(earned => earned.ms) + look.shares.sum(share => share.ms)

  for done, share in look.shares {
    invariant every block, earned in tallies {
      earned.is_after((old tallies)[block], frame, look, look.shares[..done], block, pace, clock)
    }

    edit earned = tallies[share.block]
    earned.ms += share.ms
    earned.shown_ms += look.present_ms
    if pace is :reading {
      earned.reading_ms += share.ms
      drawn = frame.page.slots[share.block].drawn(frame.screen.y)
      earned.add_slices(drawn, frame.screen.strip(), look.present_ms)
      earned.add_stay(clock, look.present_ms)
    }
  }
}

// Returns a mark for each block. There's a look and a pace for each frame.
pub fn mark(
  story: Story,
  frames: [Frame],
  looks: [Look],
  paces: [Pace],
  settings: Settings,
) -> List<Mark> {
  require frames.size == looks.size == paces.size
  proved require attention.are_looks_at(looks, story, frames, settings.idle_ms)
  claim result.size == story.blocks.size
  claim every block, mark in result {
    mark.is_earned(frames, block, story.blocks[block].words, settings.speed)
  }

  claim every block, mark in result { mark.ms == looks.sum(look => look.ms_for(block)) }
  claim result.sum(mark => mark.ms) == looks.sum(look => look.shares.sum(share => share.ms))
  claim are_sorted_by_sight(result, frames, settings.idle_ms)
  claim every block, mark in result {
    every n, look in looks {
      if is_good_look(frames[n], look, paces[n], block)
          and look.ms_for(block) * settings.speed >= story.blocks[block].words * 60_000 {
        mark.outcome is :read
      }
    }
  }

  var tallies = List.filled(story.blocks.size, Tally {}), clock = 0
  for n, frame in frames {
    invariant tallies.sum(earned => earned.ms)
      == looks[..n].sum(look => look.shares.sum(share => share.ms))
    invariant every block, earned in tallies {
      earned.is_modest(frames, n, block)
        and earned.is_full(frames, looks, paces, n, block, settings.idle_ms)
    }

    spec before = tallies
    add_look(edit tallies, frame, looks[n], paces[n], clock)
    clock += frame.visible_ms()
    prove every block, earned in tallies {
      earned.is_modest(frames, n + 1, block)
        and earned.is_full(frames, looks, paces, n + 1, block, settings.idle_ms)
    } by {
      one_more_frame(before[block], earned, story, frames, looks, paces, n, block, settings.idle_ms)
    }
  }

  judge(story, tallies, settings.speed)
}

fn judge(story: Story, tallies: [Tally], speed: WordsPerMinute) -> List<Mark> {
  claim result.size == tallies.size
  claim result.sum(each => each.ms) == tallies.sum(earned => earned.ms)
  claim every block, each in result { each.is_verdict_on(story, tallies, block, speed) }

  furthest = tallies.find_last_where(earned => earned.shown_ms >= glance_ms)
  var marks = List<Mark>()
  for block, earned in tallies {
    invariant marks.size == block
      and every done, each in marks { each.is_verdict_on(story, tallies, done, speed) }

    outcome: Outcome = if earned.is_read(story.blocks[block], speed) {
      :read
    } else if earned.shown_ms >= glance_ms {
      :skimmed
    } else if furthest is some(last) and block < last {
      :jumped
    } else {
      :unreached
    }

    marks.push(Mark { ms: earned.ms, outcome })
  }

  marks
}
