// What a tally holds after each frame.
part of marks

// This is `was`, after a frame in which the block was on the screen and earned `ms`.
spec fn Tally.is_credited(
  self,
  was: Tally,
  frame: Frame,
  look: Look,
  block: Int,
  ms: Int,
  pace: Pace,
  clock: Int,
) -> Bool {
  if @ms != was.ms + ms or @shown_ms != was.shown_ms + look.present_ms { return false }
  if pace is not :reading { return self == Tally { ..was, ms: @ms, shown_ms: @shown_ms } }

  gain = if facts.is_wholly_on_screen(frame, block) { look.present_ms } else { 0 }
  @reading_ms == was.reading_ms + ms
    and @stay.until == clock + look.present_ms
    and @stay.from == (if was.stay.until == clock { was.stay.from } else { clock })
    and @has_stayed == (was.has_stayed or @stay.until - @stay.from >= glance_ms)
    and every slice in 0..10 { @slice_ms[slice] >= was.slice_ms[slice] + gain }
}

// This is `was`, after these of a look's shares.
spec fn Tally.is_after(
  self,
  was: Tally,
  frame: Frame,
  look: Look,
  shares: [Share],
  block: Int,
  pace: Pace,
  clock: Int,
) -> Bool {
  ms = shares.sum(share => if share.block == block { share.ms } else { 0 })
  match shares.count(share => share.block == block) {
    0 => self == was and ms == 0
    1 => @is_credited(was, frame, look, block, ms, pace, clock)
    else => true
  }
}

// The tally has no more than the block's time on the screen before frame n allows.
spec fn Tally.is_modest(self, frames: [Frame], n: Int, block: Int) -> Bool {
  now = facts.clock(frames, n)
  0 <= n <= frames.size
    and 0 <= @reading_ms <= @ms <= @shown_ms <= facts.on_screen_ms(frames[..n], block)
    and @stay.from <= @stay.until <= now
    and @stay.until - @stay.from <= @shown_ms
    and (@stay.until < now
      or any tenth in 0..10 { now - @stay.from <= facts.stay_ms(frames, n, block, tenth) })
    and (not @has_stayed or (@shown_ms >= glance_ms and facts.has_stayed(frames, n, block)))
    and every slice in 0..10 { @slice_ms[slice] >= 0 }
}

// The tally has all that a look at the whole block, at a reading pace, gave it.
spec fn Tally.includes(self, look: Look, block: Int) -> Bool {
  @has_stayed
    and @reading_ms >= look.ms_for(block)
    and every slice in 0..10 { @slice_ms[slice] >= glance_ms }
}

// The tally has all that the block earned before frame n.
spec fn Tally.is_full(
  self,
  frames: [Frame],
  looks: [Look],
  paces: [Pace],
  n: Int,
  block: Int,
  idle_ms: Int,
) -> Bool {
  0 <= n <= frames.size
    and frames.size == looks.size == paces.size
    and @ms == looks[..n].sum(look => look.ms_for(block))
    and @shown_ms >= facts.seen_ms(frames, n, block, idle_ms)
    and every each in 0..n {
      if is_good_look(frames[each], looks[each], paces[each], block) {
        @includes(looks[each], block)
      }
    }
}

proof fn one_more_frame(
  was: Tally,
  now: Tally,
  story: Story,
  frames: [Frame],
  looks: [Look],
  paces: [Pace],
  n: Int,
  block: Int,
  idle_ms: Int,
) {
  require 0 <= n < frames.size == paces.size
    and attention.are_looks_at(looks, story, frames, idle_ms)
  require was.is_modest(frames, n, block) and was.is_full(frames, looks, paces, n, block, idle_ms)
  require now.is_after(
    was,
    frames[n],
    looks[n],
    looks[n].shares,
    block,
    paces[n],
    facts.clock(frames, n),
  )
  claim now.is_modest(frames, n + 1, block)
  claim now.is_full(frames, looks, paces, n + 1, block, idle_ms)

  (frame, look) = (frames[n], looks[n])
  is_shown = look.present_ms > 0 and facts.is_on_screen(frame.page, frame.screen, block)
  prove look.shares.count(share => share.block == block) == if is_shown { 1 } else { 0 }
}

spec fn Mark.is_verdict_on(self, story: Story, tallies: [Tally], block: Int, speed: Int) -> Bool {
  (some(earned), some(written)) = (tallies.get(block), story.blocks.get(block)) else return false
  has_time = earned.has_stayed and earned.reading_ms * speed >= written.words * 60_000
  if @ms != earned.ms { return false }
  if @outcome is :read { return has_time }
  if has_time and every slice in 0..10 { earned.slice_ms[slice] >= glance_ms } { return false }
  if @outcome is :skimmed { return earned.shown_ms >= glance_ms }

  earned.shown_ms < glance_ms
    and (@outcome is :jumped)
      == any later in block + 1..tallies.size { tallies[later].shown_ms >= glance_ms }
}
