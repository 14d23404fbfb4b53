// Adds up many visits, into what an editor wants to know.
import ./passage { Activity, Passage }
import ./story { Kind, Story }
import ./trips { Trip }

// The four outcomes count visits, and add up to all of them.
pub data BlockTotals {
  id: Text,
  kind: Kind,
  words: Int,
  attention_ms: Int = 0,
  read: Int = 0,
  skimmed: Int = 0,
  jumped: Int = 0,
  unreached: Int = 0,
  trips_to: Int = 0,
}

// The trips that began at one paragraph.
pub data Sender {
  paragraph: Text?,
  readers: Int = 0,  // The visits with at least one such trip.
  trips: Int = 0,
  returned: Int = 0,
  ms: Int = 0,
  targets: Map<Text, Int> = Map(),
}

pub data Summary {
  title: Text,
  visits: Int = 0,
  total_ms: Int = 0,
  activity_ms: List<Int>,  // In the order of `Activity.all`.
  blocks: List<BlockTotals>,
  senders: Map<Size?, Sender> = Map(),
}

pub data TooMuchTime {}

pub fn Summary.new(story: Story) -> Summary {
  Summary {
    title: story.title,
    activity_ms: List.filled(Activity.all.size, 0),
    blocks: story.blocks.map(block => BlockTotals {
      id: block.id,
      kind: block.kind,
      words: block.words,
    }),
  }
}

pub fn Summary.add(edit self, passage: Passage) {
  // Every other sum of times is a part of this one.
  @total_ms = @total_ms.checked_add(passage.spans.sum(span => span.ms)) else fail TooMuchTime {}
  @visits += 1
  for activity in Activity.all { @activity_ms[Int(activity)] += passage.ms(activity) }

  for block, mark in passage.marks {
    edit totals = @blocks[block]
    totals.attention_ms += mark.ms
    match mark.outcome {
      :read => totals.read += 1
      :skimmed => totals.skimmed += 1
      :jumped => totals.jumped += 1
      :unreached => totals.unreached += 1
    }
  }

  var origins = Set<Size?>()
  for trip in passage.trips {
    @add_trip(trip, passage.trip_ms(trip), is_new_reader: not origins.has(trip.origin))
    origins.add(trip.origin)
  }
}

fn Summary.add_trip(edit self, trip: Trip, ms: Int, is_new_reader: Bool) {
  @blocks[trip.target].trips_to += 1
  paragraph: Text? = if trip.origin is some(block) { @blocks[block].id } else { none }
  edit sender = @senders.get_or_insert(trip.origin, Sender { paragraph })
  if is_new_reader { sender.readers += 1 }
  if trip.has_returned { sender.returned += 1 }
  sender.trips += 1
  sender.ms += ms
  sender.targets.increment(@blocks[trip.target].id)
}

// Lists first the paragraphs that sent the most readers back, and breaks ties by the story's order.
pub fn Summary.ranked_senders(self) -> List<Sender> {
  @senders.entry_list()
    .sorted_by(entry => (-entry.value.readers, entry.key else @blocks.size))
    .map(entry => entry.value)
}
