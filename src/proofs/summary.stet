// The bounds on one visit hold for the totals of many.
part of summary

// This is `was`, with one more visit's mark.
spec fn BlockTotals.is_after(self, was: BlockTotals, mark: Mark) -> Bool {
  @id == was.id
    and @attention_ms == was.attention_ms + mark.ms
    and @read == was.read + (if mark.outcome is :read { 1 } else { 0 })
    and @skimmed == was.skimmed + (if mark.outcome is :skimmed { 1 } else { 0 })
    and @jumped == was.jumped + (if mark.outcome is :jumped { 1 } else { 0 })
    and @unreached == was.unreached + (if mark.outcome is :unreached { 1 } else { 0 })
    and @absences() == was.absences() + (if mark.outcome is :absent { 1 } else { 0 })
}

spec fn readers_of(senders: Map<Size?, Sender>, origin: Size?) -> Int {
  senders.get(origin)?.readers else 0
}

// This is `was`, with one more visit.
spec fn Summary.is_after(self, was: Summary, followed: Passage) -> Bool {
  @total_ms == was.total_ms + followed.spans.sum(span => span.ms)
    and @visits == was.visits + 1
    and @replays == was.replays + [followed.frames]
    and @activity_ms.size == was.activity_ms.size == Activity.all.size
    and every activity: Activity {
      @activity_ms[Int(activity)]
        == was.activity_ms[Int(activity)] + time_in(followed.spans, activity)
    }
    and @blocks.size == was.blocks.size == followed.marks.size
    and every block, totals in @blocks { totals.is_after(was.blocks[block], followed.marks[block]) }
    and @blocks.sum(totals => totals.attention_ms)
      == was.blocks.sum(totals => totals.attention_ms) + followed.marks.sum(mark => mark.ms)
    and every origin: Size? {
      readers_of(@senders, origin) <= readers_of(was.senders, origin) + 1
    }
    and if followed.trips.is_empty() { identical(@senders, was.senders) }
}

proof fn each_span_has_one_activity(spans: [Span]) {
  claim spans.sum(span => span.ms)
    == passage.attended_ms(spans)
      + time_in(spans, :off_story)
      + time_in(spans, :idle)
      + time_in(spans, :hidden)

  if spans.size > 0 { each_span_has_one_activity(spans[..spans.size - 1]) }
}

proof fn time_adds_up(
  was: Summary,
  now: Summary,
  followed: Passage,
  earlier: [Visit],
  visit: Visit,
) {
  require was.divides_time_of(earlier) and now.is_after(was, followed)
  require followed.spans.sum(span => span.ms) == facts.total_ms(visit)
  require time_in(followed.spans, :hidden)
    == facts.total_ms(visit) - facts.visible_ms(visit.opening, visit.events)
  require followed.marks.sum(mark => mark.ms) == passage.attended_ms(followed.spans)
  claim now.divides_time_of(earlier + [visit])

  each_span_has_one_activity(followed.spans)
}

proof fn trips_add_up(was: Summary, now: Summary, followed: Passage) {
  require was.has_real_trips(was.replays) and now.is_after(was, followed)
  require if facts.never_goes_back(followed.frames) { followed.never_looks_back() }

  claim now.has_real_trips(now.replays)
}

proof fn marks_add_up(
  was: BlockTotals,
  now: BlockTotals,
  mark: Mark,
  story: Story,
  earlier: [List<Frame>],
  frames: List<Frame>,
  block: Int,
  settings: Settings,
) {
  require was.is_earned_in(story, earlier, block, settings) and now.is_after(was, mark)
  require facts.due_ms(story, frames, frames.size, block, settings.idle_ms)
    <= mark.ms
    <= facts.on_screen_ms(frames, block)
  require (mark.outcome is :absent) == facts.is_absent(frames, block)
  require if mark.outcome is :read {
    facts.is_mostly_exposed(frames, frames.size, block)
  } else {
    not facts.ever_stops_to_read(story, frames, block, settings.speed, settings.idle_ms)
  }

  claim now.is_earned_in(story, earlier + [frames], block, settings)
}

spec fn differ_only_in_trips(now: [BlockTotals], was: [BlockTotals]) -> Bool {
  now.size == was.size
    and now.sum(totals => totals.attention_ms) == was.sum(totals => totals.attention_ms)
    and every block, totals in now {
      totals == BlockTotals { ..was[block], trips_to: totals.trips_to }
    }
}
