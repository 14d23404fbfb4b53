// What a tally holds after each frame.
part of marks

// This is `was`, after `ms` more on the screen from `clock`.
spec fn Tenth.is_after(self, was: Tenth, clock: Int, ms: Int) -> Bool {
  @until == clock + ms
    and @from == (if was.until == clock { was.from } else { clock })
    and @is_exposed == (was.is_exposed or @until - @from >= glance_ms)
}

// This is `was`, after a frame in which the block was on the screen and earned `ms`.
spec fn Tally.is_credited(
  self,
  was: Tally,
  frame: Frame,
  look: Look,
  block: Int,
  ms: Int,
  pace: Pace,
  clock: Int,
) -> Bool {
  if @ms != was.ms + ms or @shown_ms != was.shown_ms + look.present_ms { return false }
  if pace is not :reading { return self == Tally { ..was, ms: @ms, shown_ms: @shown_ms } }

  @reading_ms == was.reading_ms + ms and every index in 0..10 {
    if facts.shows_tenth(frame, block, index) {
      @tenths[index].is_after(was.tenths[index], clock, look.present_ms)
    } else {
      @tenths[index] == was.tenths[index]
    }
  }
}

// This is `was`, after these of a look's shares.
spec fn Tally.is_after(
  self,
  was: Tally,
  frame: Frame,
  look: Look,
  shares: [Share],
  block: Int,
  pace: Pace,
  clock: Int,
) -> Bool {
  ms = shares.sum(share => if share.block == block { share.ms } else { 0 })
  match shares.count(share => share.block == block) {
    0 => self == was and ms == 0
    1 => @is_credited(was, frame, look, block, ms, pace, clock)
    else => true
  }
}

// The tenth has no more than its time on the screen before frame n allows.
spec fn Tenth.is_modest(
  self,
  frames: [Frame],
  n: Int,
  block: Int,
  index: Int,
  shown_ms: Int,
) -> Bool {
  now = facts.clock(frames, n)
  @from <= @until <= now
    and @until - @from <= shown_ms
    and (@until < now or now - @from <= facts.exposure_ms(frames, n, block, index))
    and if @is_exposed {
      shown_ms >= glance_ms and facts.tenth_is_exposed(frames, n, block, index)
    }
}

// Nor has the whole tally.
spec fn Tally.is_modest(self, frames: [Frame], n: Int, block: Int) -> Bool {
  0 <= n <= frames.size
    and 0 <= @reading_ms <= @ms <= @shown_ms <= facts.on_screen_ms(frames[..n], block)
    and every index in 0..10 { @tenths[index].is_modest(frames, n, block, index, @shown_ms) }
}

// The tally has all that a look at the whole block, at a reading pace, gave it.
spec fn Tally.includes(self, look: Look, block: Int) -> Bool {
  @reading_ms >= look.ms_for(block) and every index in 0..10 { @tenths[index].is_exposed }
}

// The tally has all that the block earned before frame n.
spec fn Tally.is_full(
  self,
  frames: [Frame],
  looks: [Look],
  paces: [Pace],
  n: Int,
  block: Int,
  idle_ms: Int,
) -> Bool {
  0 <= n <= frames.size
    and frames.size == looks.size == paces.size
    and @ms == looks[..n].sum(look => look.ms_for(block))
    and @shown_ms >= facts.seen_ms(frames, n, block, idle_ms)
    and every each in 0..n {
      if is_good_look(frames[each], looks[each], paces[each], block) {
        @includes(looks[each], block)
      }
    }
}

proof fn one_more_frame(
  was: Tally,
  now: Tally,
  story: Story,
  frames: [Frame],
  looks: [Look],
  paces: [Pace],
  n: Int,
  block: Int,
  idle_ms: Int,
) {
  require 0 <= n < frames.size == paces.size
    and attention.are_looks_at(looks, story, frames, idle_ms)
  require was.is_modest(frames, n, block) and was.is_full(frames, looks, paces, n, block, idle_ms)
  require now.is_after(
    was,
    frames[n],
    looks[n],
    looks[n].shares,
    block,
    paces[n],
    facts.clock(frames, n),
  )
  claim now.is_modest(frames, n + 1, block)
  claim now.is_full(frames, looks, paces, n + 1, block, idle_ms)

  (frame, look) = (frames[n], looks[n])
  is_shown = look.present_ms > 0 and facts.is_on_screen(frame.page, frame.screen, block)
  prove look.shares.count(share => share.block == block) == if is_shown { 1 } else { 0 }
  prove every index in 0..10 {
    if facts.is_wholly_on_screen(frame, block) { facts.shows_tenth(frame, block, index) }
  }
}

proof fn enough_tenths_are_exposed(earned: Tally, frames: [Frame], block: Int) {
  require earned.is_modest(frames, frames.size, block)
  claim if earned.tenths.count(tenth => tenth.is_exposed) >= 8 {
    earned.shown_ms >= glance_ms and facts.is_mostly_exposed(frames, frames.size, block)
  }

  prove range_list(0, 10) == [0, 1, 2, 3, 4, 5, 6, 7, 8, 9]
}

spec fn Presence.is_in(self, frames: [Frame], block: Int) -> Bool {
  @is_absent == facts.is_absent(frames, block)
    and @is_ever_an_aside == facts.is_ever_an_aside(frames, block)
}

// The block was seen, and is never an aside.
spec fn shows_progress(tallies: [Tally], present: [Presence], block: Int) -> Bool {
  (some(earned), some(presence)) = (tallies.get(block), present.get(block)) else return false
  earned.shown_ms >= glance_ms and not presence.is_ever_an_aside
}

spec fn Mark.is_verdict_on(
  self,
  story: Story,
  tallies: [Tally],
  present: [Presence],
  block: Int,
  speed: Int,
) -> Bool {
  if present.size != tallies.size { return false }
  (some(earned), some(written)) = (tallies.get(block), story.blocks.get(block)) else return false
  is_read = earned.tenths.count(tenth => tenth.is_exposed) >= 8
    and earned.reading_ms * speed >= written.words * 60_000
  if @ms != earned.ms or (@outcome is :read) != is_read { return false }
  if is_read { return true }
  if @outcome is :skimmed { return earned.shown_ms >= glance_ms }

  earned.shown_ms < glance_ms
    and (@outcome is :absent) == present[block].is_absent
    and (@outcome is :jumped)
      == (not present[block].is_absent
        and any later in block + 1..tallies.size { shows_progress(tallies, present, later) })
}
