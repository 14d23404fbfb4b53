// Adds up what each block earned in one visit, and decides whether it was read.
part proofs/marks

import ./attention { Look, Share }
import ./facts
import ./page { Strip }
import ./passage { Settings }
import ./replay { Frame }
import ./stops { Pace, WordsPerMinute }
import ./story { Block, Story }

// A block that's on the screen for less than this, as in an animated jump, wasn't seen.
pub const glance_ms = 500

// To be read, this many of a block's tenths have to be seen. Otherwise a long wait with its
// first line in view would do.
const tenths_to_read = 8

pub type Outcome = read | skimmed | jumped | unreached | absent

pub data Mark { ms: Size, outcome: Outcome }

// A block gets no more attention than its time on the screen. It's only read if that attention was
// enough for all of its words, and it did more than flash by.
pub spec fn Mark.is_earned(self, frames: [Frame], block: Int, words: Int, speed: Int) -> Bool {
  @ms <= facts.on_screen_ms(frames, block)
    and if @outcome is :read {
      @ms * speed >= words * 60_000 and facts.is_mostly_exposed(frames, frames.size, block)
    }
}

pub spec fn Mark.is_seen(self) -> Bool { @outcome is :read | :skimmed }

// A block is seen if it had half a second on the screen. One that wasn't is jumped if a later one
// was, unless it's absent or that one is ever an aside.
pub spec fn are_sorted_by_sight(all: [Mark], frames: [Frame], idle_ms: Int) -> Bool {
  every block, each in all {
    (each.outcome is :absent) == facts.is_absent(frames, block)
      and if each.is_seen() {
        facts.on_screen_ms(frames, block) >= 500
      } else {
        is_passed = any later in block + 1..all.size {
          all[later].is_seen() and not facts.is_ever_an_aside(frames, later)
        }

        facts.seen_ms(frames, frames.size, block, idle_ms) < 500
          and (each.outcome is :jumped) == (is_passed and not facts.is_absent(frames, block))
      }
  }
}

pub spec fn is_good_look(frame: Frame, look: Look, pace: Pace, block: Int) -> Bool {
  pace is :reading and look.present_ms >= glance_ms and facts.is_wholly_on_screen(frame, block)
}

// A tenth of a block. `from..until` is its latest exposure, which is an unbroken time on the screen
// at a reading pace, on a clock of the visit's visible time. It's exposed once one lasts a glance.
type Tenth { from: Int = 0, until: Int = 0, is_exposed: Bool = false }

// A jump's first and last moments are part of the stops at its ends, and have their pace. So only
// unbroken time counts, or many jumps would add up to reading a block that's just off the screen.
fn Tenth.add_exposure(edit self, clock: Int, ms: Int) {
  if @until != clock { @from = clock }
  @until = clock + ms
  if @until - @from >= glance_ms { @is_exposed = true }
}

type Tally {
  ms: Size = 0,
  shown_ms: Int = 0,    // Its time on the screen, whatever shared the screen with it.
  reading_ms: Int = 0,  // The part of `ms` that it earned at a reading pace.
  tenths: [Tenth; 10] = [Tenth {}; 10],
}

fn Tally.add_exposures(edit self, drawn: Strip, screen: Strip, clock: Int, ms: Int) {
  claim self == Tally { ..old self, tenths: @tenths }
  claim every index in 0..10 {
    if screen.top <= drawn.top + (drawn.bottom - drawn.top) * (2 * index + 1) / 20 < screen.bottom {
      @tenths[index].is_after((old @tenths)[index], clock, ms)
    } else {
      @tenths[index] == (old @tenths)[index]
    }
  }

  for index in 0..10 {
    middle = drawn.top + (drawn.bottom - drawn.top) * (2 * index + 1) / 20
    if screen.top <= middle < screen.bottom { @tenths[index].add_exposure(clock, ms) }
  }
}

fn Tally.is_read(self, block: Block, speed: WordsPerMinute) -> Bool {
  @tenths.count(tenth => tenth.is_exposed) >= tenths_to_read
    and stops.is_time_to_read(@reading_ms, block.words * 1000, speed)
}

// The frame begins `clock` into the visit's visible time.
fn add_look(edit tallies: List<Tally>, frame: Frame, look: Look, pace: Pace, clock: Int) {
  proved require look.is_fair_to(frame)
  claim tallies.size == (old tallies).size
  claim every block, earned in tallies {
    earned.is_after((old tallies)[block], frame, look, look.shares, block, pace, clock)
  }

  claim tallies.sum(earned => earned.ms)
    == (old tallies).sum(earned => earned.ms) + look.shares.sum(share => share.ms)

  for done, share in look.shares {
    invariant every block, earned in tallies {
      earned.is_after((old tallies)[block], frame, look, look.shares[..done], block, pace, clock)
    }

    edit earned = tallies[share.block]
    earned.ms += share.ms
    earned.shown_ms += look.present_ms
    if pace is :reading {
      earned.reading_ms += share.ms
      drawn = frame.page.slots[share.block].drawn(frame.screen.y)
      earned.add_exposures(drawn, frame.screen.strip(), clock, look.present_ms)
    }
  }
}

// What a visit's layouts made of a block.
type Presence { is_absent: Bool = true, is_ever_an_aside: Bool = false }

fn presences(story: Story, frames: [Frame]) -> List<Presence> {
  proved require facts.keep_their_pages(frames)
  claim result.size == story.blocks.size
  claim every block, presence in result { presence.is_in(frames, block) }

  var all = List.filled(story.blocks.size, Presence {})
  for n, frame in frames {
    if n > 0 and not frame.is_rearranged { continue }
    for block, edit presence in all {
      role = frame.page.slots[block].role
      if role is not :absent { presence.is_absent = false }
      if role is :aside(_) { presence.is_ever_an_aside = true }
    }
  }

  all
}

// Returns a mark for each block. There's a look and a pace for each frame.
pub fn mark(
  story: Story,
  frames: [Frame],
  looks: [Look],
  paces: [Pace],
  settings: Settings,
) -> List<Mark> {
  require frames.size == looks.size == paces.size
  proved require attention.are_looks_at(looks, story, frames, settings.idle_ms)
  proved require facts.keep_their_pages(frames)
  claim result.size == story.blocks.size
  claim every block, mark in result {
    mark.is_earned(frames, block, story.blocks[block].words, settings.speed)
  }

  claim every block, mark in result { mark.ms == looks.sum(look => look.ms_for(block)) }
  claim result.sum(mark => mark.ms) == looks.sum(look => look.shares.sum(share => share.ms))
  claim are_sorted_by_sight(result, frames, settings.idle_ms)
  claim every block, mark in result {
    every n, look in looks {
      if is_good_look(frames[n], look, paces[n], block)
          and look.ms_for(block) * settings.speed >= story.blocks[block].words * 60_000 {
        mark.outcome is :read
      }
    }
  }

  var tallies = List.filled(story.blocks.size, Tally {}), clock = 0
  for n, frame in frames {
    invariant tallies.sum(earned => earned.ms)
      == looks[..n].sum(look => look.shares.sum(share => share.ms))
    invariant every block, earned in tallies {
      earned.is_modest(frames, n, block)
        and earned.is_full(frames, looks, paces, n, block, settings.idle_ms)
    }

    spec before = tallies
    add_look(edit tallies, frame, looks[n], paces[n], clock)
    clock += frame.visible_ms()
    prove every block, earned in tallies {
      earned.is_modest(frames, n + 1, block)
        and earned.is_full(frames, looks, paces, n + 1, block, settings.idle_ms)
    } by {
      one_more_frame(before[block], earned, story, frames, looks, paces, n, block, settings.idle_ms)
    }
  }

  prove every block, earned in tallies {
    if earned.tenths.count(tenth => tenth.is_exposed) >= 8 {
      earned.shown_ms >= glance_ms and facts.is_mostly_exposed(frames, frames.size, block)
    }
  } by {
    enough_tenths_are_exposed(earned, frames, block)
  }

  judge(story, tallies, presences(story, frames), settings.speed)
}

fn judge(story: Story, tallies: [Tally], present: [Presence], speed: WordsPerMinute) -> List<Mark> {
  require present.size == tallies.size
  claim result.size == tallies.size
  claim result.sum(each => each.ms) == tallies.sum(earned => earned.ms)
  claim every block, each in result { each.is_verdict_on(story, tallies, present, block, speed) }

  // An aside may be listed anywhere, so seeing it doesn't say how far the reader got.
  var furthest: Size? = none
  for block, earned in tallies {
    invariant every index in 0..block {
      if shows_progress(tallies, present, index) { furthest is some(last) and index <= last }
    }

    invariant if furthest is some(last) { last < block and shows_progress(tallies, present, last) }

    if earned.shown_ms >= glance_ms and not present[block].is_ever_an_aside { furthest = block }
  }

  var marks = List<Mark>()
  for block, earned in tallies {
    outcome: Outcome = if earned.is_read(story.blocks[block], speed) {
      :read
    } else if earned.shown_ms >= glance_ms {
      :skimmed
    } else if present[block].is_absent {
      :absent
    } else if furthest is some(last) and block < last {
      :jumped
    } else {
      :unreached
    }

    marks.push(Mark { ms: earned.ms, outcome })
  }

  marks
}
