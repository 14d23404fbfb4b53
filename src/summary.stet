// Adds up many visits, into what an editor wants to know.
part proofs/summary

import ./events { Visit }
import ./facts
import ./marks { Mark }
import ./passage { Activity, Passage, Settings, Span, time_in }
import ./replay { Frame }
import ./story { Kind, Story }
import ./trips { Trip }

// The five outcomes count visits, and add up to all of them.
pub data BlockTotals {
  id: Text,
  kind: Kind,
  words: Int,
  attention_ms: Int = 0,
  read: Int = 0,
  skimmed: Int = 0,
  jumped: Int = 0,
  unreached: Int = 0,
  absent: Int? = none,  // A block that every layout has doesn't have this count.
  trips_to: Int = 0,
}

pub fn BlockTotals.absences(self) -> Int { @absent else 0 }

// The trips that began at one paragraph.
pub data Sender {
  paragraph: Text?,
  readers: Int = 0,  // The visits with at least one such trip.
  trips: Int = 0,
  returned: Int = 0,
  ms: Int = 0,
  targets: Map<Text, Int> = Map(),
}

pub data Summary {
  title: Text,
  visits: Int = 0,
  total_ms: Int = 0,
  activity_ms: List<Int>,  // In the order of `Activity.all`.
  blocks: List<BlockTotals>,
  senders: Map<Size?, Sender> = Map(),
  replays: ProofOnly<List<List<Frame>>> = proof_only([]),  // Each visit's frames.
}

pub data TooMuchTime {}

// The visits' time is all counted once, and the blocks' attention is a part of the visible time.
pub spec fn Summary.divides_time_of(self, visits: [Visit]) -> Bool {
  [reading, skimming, looking_back, off_story, idle, hidden] = @activity_ms else return false
  visible_ms = visits.sum(visit => facts.visible_ms(visit.opening, visit.events))
  attention_ms = @blocks.sum(block => block.attention_ms)
  @visits == visits.size
    and @total_ms == visits.sum(visit => facts.total_ms(visit))
    and @total_ms == visible_ms + hidden
    and visible_ms == attention_ms + off_story + idle
    and attention_ms == reading + skimming + looking_back
    and attention_ms <= visible_ms
}

// `replays` has each visit's frames.
pub spec fn BlockTotals.is_earned_in(
  self,
  story: Story,
  replays: [List<Frame>],
  block: Int,
  settings: Settings,
) -> Bool {
  @read + @skimmed + @jumped + @unreached + @absences() == replays.size
    and @absences() == replays.count(frames => facts.is_absent(frames, block))
    and @attention_ms <= replays.sum(frames => facts.on_screen_ms(frames, block))
    and @attention_ms
      >= replays.sum(frames => facts.due_ms(story, frames, frames.size, block, settings.idle_ms))
    and @read <= replays.count(frames => facts.is_mostly_exposed(frames, frames.size, block))
    and @read >= replays.count(
      frames => facts.ever_stops_to_read(story, frames, block, settings.speed, settings.idle_ms)
    )
}

// No paragraph sends back more readers than really went back.
pub spec fn Summary.has_real_trips(self, replays: [List<Frame>]) -> Bool {
  went_back = replays.count(frames => not facts.never_goes_back(frames))
  every _, sender in @senders { sender.readers <= went_back }
    and if went_back == 0 {
      @senders.is_empty() and @activity_ms.get(Int(Activity.looking_back)) == 0
    }
}

pub spec fn Summary.is_true_to(self, story: Story, visits: [Visit], settings: Settings) -> Bool {
  @replays.size == visits.size
    and every index, visit in visits { facts.are_frames_of(@replays[index], story, visit) }
    and @divides_time_of(visits)
    and @has_real_trips(@replays)
    and @blocks.size == story.blocks.size
    and every block, totals in @blocks {
      totals.id == story.blocks[block].id and totals.is_earned_in(story, @replays, block, settings)
    }
}

// Follows each visit, shows its passage to `inspect`, and adds it up.
pub fn summarize(
  story: Story,
  visits: [Visit],
  settings: Settings,
  inspect: fn(Passage),
) -> Summary {
  claim if succeeds { result.is_true_to(story, visits, settings) }
  claim if fails {
    any count in 0..=visits.size {
      visits[..count].sum(visit => facts.total_ms(visit)) > Int.max_value()
    }
  }

  var summary = Summary.new(story)
  for index, visit in visits {
    invariant summary.is_true_to(story, visits[..index], settings)

    followed = passage.follow(story, visit, settings)
    inspect(followed)
    spec was = summary
    summary.add(followed)
    proof time_adds_up(was, summary, followed, visits[..index], visit)
    proof trips_add_up(was, summary, followed)
    prove every block, totals in summary.blocks {
      totals.is_earned_in(story, summary.replays, block, settings)
    } by {
      marks_add_up(
        was.blocks[block],
        totals,
        followed.marks[block],
        story,
        was.replays,
        followed.frames,
        block,
        settings,
      )
    }
  }

  summary
}

fn Summary.new(story: Story) -> Summary {
  Summary {
    title: story.title,
    activity_ms: List.filled(Activity.all.size, 0),
    blocks: List.filled_by(story.blocks.size, index => {
      block = story.blocks[index]
      can_be_absent = story.layouts.any((_, page) => page.slots[index].role is :absent)
      BlockTotals {
        id: block.id,
        kind: block.kind,
        words: block.words,
        absent: if can_be_absent { 0 } else { none },
      }
    }),
  }
}

fn Summary.add(edit self, passage: Passage) {
  proved require @activity_ms.size == Activity.all.size and @blocks.size == passage.marks.size
  claim fails == (old @total_ms + passage.spans.sum(span => span.ms) > Int.max_value())
  claim if succeeds { @is_after(old self, passage) }

  // Every other sum of times is a part of this one.
  @total_ms = @total_ms.checked_add(passage.spans.sum(span => span.ms)) else fail TooMuchTime {}
  @visits += 1
  @replays = proof_only(@replays + [passage.frames])
  add_time(edit @activity_ms, passage)
  add_marks(edit @blocks, passage.marks)

  var origins = Set<Size?>()
  for trip in passage.trips {
    invariant every origin: Size? {
      readers_of(@senders, origin)
        <= readers_of(old @senders, origin) + if origins.has(origin) { 1 } else { 0 }
    }

    @add_trip(trip, passage.trip_ms(trip), is_new_reader: not origins.has(trip.origin))
    origins.add(trip.origin)
  }
}

fn add_time(edit activity_ms: List<Int>, passage: Passage) {
  require activity_ms.size == Activity.all.size
  claim activity_ms.size == Activity.all.size
  claim every index, activity in Activity.all {
    activity_ms[index] == (old activity_ms)[index] + time_in(passage.spans, activity)
  }

  for index, edit ms in activity_ms { ms += passage.ms(Activity.all[index]) }
}

fn add_marks(edit blocks: List<BlockTotals>, earned: [Mark]) {
  require blocks.size == earned.size
  claim blocks.size == earned.size
  claim every block, totals in blocks { totals.is_after((old blocks)[block], earned[block]) }
  claim blocks.sum(totals => totals.attention_ms)
    == (old blocks).sum(totals => totals.attention_ms) + earned.sum(mark => mark.ms)

  for block, mark in earned {
    edit totals = blocks[block]
    totals.attention_ms += mark.ms
    match mark.outcome {
      :read => totals.read += 1
      :skimmed => totals.skimmed += 1
      :jumped => totals.jumped += 1
      :unreached => totals.unreached += 1
      :absent => totals.absent = totals.absences() + 1
    }
  }
}

fn Summary.add_trip(edit self, trip: Trip, ms: Int, is_new_reader: Bool) {
  claim differ_only_in_trips(@blocks, old @blocks)
  claim every origin: Size? {
    readers_of(@senders, origin)
      == readers_of(old @senders, origin)
        + if is_new_reader and origin == trip.origin { 1 } else { 0 }
  }

  @blocks[trip.target].trips_to += 1
  paragraph: Text? = if trip.origin is some(block) { @blocks[block].id } else { none }
  edit sender = @senders.get_or_insert(trip.origin, Sender { paragraph })
  if is_new_reader { sender.readers += 1 }
  if trip.has_returned { sender.returned += 1 }
  sender.trips += 1
  sender.ms += ms
  sender.targets.increment(@blocks[trip.target].id)
}

// Lists first the paragraphs that sent the most readers back, and breaks ties by the story's order.
pub fn Summary.ranked_senders(self) -> List<Sender> {
  @senders.entry_list()
    .sorted_by(entry => (-entry.value.readers, entry.key else @blocks.size))
    .map(entry => entry.value)
}
