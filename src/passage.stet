// One reader's way through the story.
part proofs/passage

import ./attention { Look }
import ./events { Time, Visit }
import ./facts
import ./leeway
import ./marks { Mark }
import ./motion
import ./progress
import ./replay { Frame }
import ./stops { Pace, Stop, WordsPerMinute }
import ./story { Story }
import ./trips { Trip }

pub data Settings { speed: WordsPerMinute, idle_ms: Size }

pub table Activity | title: Str      | earns_attention: Bool {
  reading          | "reading"       | true
  skimming         | "skimming"      | true
  looking_back     | "looking back"  | true
  off_story        | "off the story" | false
  idle             | "idle"          | false
  hidden           | "hidden"        | false
}

// A stretch of one frame, in which the reader did one thing.
pub data Span { ms: Time, activity: Activity, frame: Size }

pub data Passage {
  frames: List<Frame>,
  looks: List<Look>,
  stops: List<Stop>,
  spans: List<Span>,
  marks: List<Mark>,
  trips: List<Trip>,
}

pub spec fn time_in(spans: [Span], activity: Activity) -> Int {
  spans.sum(span => if span.activity == activity { span.ms } else { 0 })
}

pub spec fn attended_ms(spans: [Span]) -> Int {
  time_in(spans, :reading) + time_in(spans, :skimming) + time_in(spans, :looking_back)
}

// The reader went back, after the main frame of the stop that the trip left and before its end.
pub spec fn is_real(trip: Trip, all_stops: [Stop], frames: [Frame]) -> Bool {
  trip.place < trip.end <= all_stops.size
    and any n in all_stops[trip.place].main + 1..all_stops[trip.end - 1].end {
      facts.goes_back(frames, n)
    }
}

pub spec fn Passage.never_looks_back(self) -> Bool {
  @trips.is_empty() and every span in @spans { span.activity is not :looking_back }
}

pub fn Passage.ms(self, activity: Activity) -> Int {
  claim result == time_in(@spans, activity)

  @spans.sum(span => if span.activity == activity { span.ms } else { 0 })
}

pub fn Passage.trip_ms(self, trip: Trip) -> Int {
  trip.stops_behind(@stops).sum(index => @stops[index].ms)
}

pub fn follow(story: Story, visit: Visit, settings: Settings) -> Passage {
  // The first four claims are SPEC.md's rules, as plainly as they can be put.
  //
  // A layout shift never counts as the reader scrolling back.
  claim if facts.never_scrolls_up(visit) { result.never_looks_back() }

  // Hidden tabs earn no attention: a block gets at most its time on the screen of a visible tab.
  claim every block, mark in result.marks { mark.ms <= facts.on_screen_ms(result.frames, block) }

  // Blocks that were jumped over are never marked as read.
  claim every block, mark in result.marks {
    if facts.on_screen_ms(result.frames, block) == 0 { mark.outcome is not :read }
  }

  // The attention shared among blocks never exceeds the visit's visible time.
  claim result.marks.sum(mark => mark.ms) <= facts.visible_ms(visit.opening, visit.events)

  // Each of the rest says something more.
  //
  // The frames that the claims speak of are the visit's own, and each block has a mark.
  claim facts.are_frames_of(result.frames, story, visit)
  claim result.marks.size == story.blocks.size

  // Time: every moment is counted once, and the blocks get just the time that earns attention.
  claim result.spans.sum(span => span.ms) == facts.total_ms(visit)
  claim time_in(result.spans, :hidden)
    == facts.total_ms(visit) - facts.visible_ms(visit.opening, visit.events)
  claim result.marks.sum(mark => mark.ms) == attended_ms(result.spans)

  // Attention: none is lost. The blocks get all of the time that the reader is awake with the story
  // on the screen, and each gets its part by the words that it has in view.
  claim result.marks.sum(mark => mark.ms)
    >= facts.story_ms(result.frames, result.frames.size, settings.idle_ms)
  claim every block, mark in result.marks {
    mark.ms >= facts.due_ms(story, result.frames, result.frames.size, block, settings.idle_ms)
  }

  // Outcomes: a block is only read if it earned the time for its words, and did more than flash by.
  claim every block, mark in result.marks {
    if mark.outcome is :read {
      mark.ms * settings.speed >= story.blocks[block].words * 60_000
        and facts.is_mostly_exposed(result.frames, result.frames.size, block)
    }
  }

  // A block that the reader stops to read is read.
  claim every block, mark in result.marks {
    every n in 0..result.frames.size {
      if facts.stops_to_read(story, result.frames, n, block, settings.speed, settings.idle_ms) {
        mark.outcome is :read
      }
    }
  }

  // Any other is skimmed, jumped, unreached or absent by what was on the screen.
  claim marks.are_sorted_by_sight(result.marks, result.frames, settings.idle_ms)

  // Trips: scrolls that make up for a change aren't looking back, whether they're the browser's or
  // the reader's.
  claim if facts.never_goes_back(result.frames) { result.never_looks_back() }

  // That holds after a real trip too: each trip has a scroll back since the pause that it left.
  claim every trip in result.trips { is_real(trip, result.stops, result.frames) }

  frames = replay.frames(story, visit)
  moves = motion.own_moves(frames)
  looks = attention.looks(story, frames, moves, settings.idle_ms)
  steps = leeway.excuse(frames, progress.steps(frames, moves))
  all_stops = stops.find(frames, moves, steps, looks, settings.speed)
  all_trips = trips.find(story, frames, looks, all_stops, settings.speed)
  prove every trip in all_trips { is_real(trip, all_stops, frames) } by {
    a_trip_has_a_step_back(trip, all_stops, steps, frames)
  }

  prove if facts.never_scrolls_up(visit) { facts.never_goes_back(frames) }
  prove if not all_trips.is_empty() { is_real(all_trips[0], all_stops, frames) }

  activities = for_each_frame(all_stops, activities_of(frames, all_stops, all_trips))
  spans = divide(frames, looks, activities)
  paces = paces_of(all_stops)
  marked = marks.mark(story, frames, looks, paces, settings)
  proof attention.no_time_is_lost(looks, story, frames, frames.size, settings.idle_ms)
  prove every block, mark in marked {
    mark.ms >= facts.due_ms(story, frames, frames.size, block, settings.idle_ms)
  } by {
    attention.a_block_gets_its_due(looks, story, frames, frames.size, block, settings.idle_ms)
  }

  proof every_long_stop_is_reading(story, frames, looks, all_stops, paces, settings)
  Passage { frames, looks, stops: all_stops, spans, marks: marked, trips: all_trips }
}

fn activities_of(frames: [Frame], all_stops: [Stop], all_trips: [Trip]) -> List<Activity> {
  claim if all_trips.is_empty() { not result.has(:looking_back) }
  claim every activity in result { activity.earns_attention }

  var activities: List<Activity> =
    all_stops.map(stop => if stop.pace is :reading { :reading } else { :skimming })
  for index in stops.page_turns(frames, all_stops) { activities[index] = :reading }
  for trip in all_trips {
    for index in trip.stops_behind(all_stops) { activities[index] = :looking_back }
  }

  activities
}

fn paces_of(all_stops: [Stop]) -> List<Pace> {
  claim are_paces_of(result, all_stops)

  for_each_frame(all_stops, all_stops.map(stop => stop.pace))
}

// Repeats each stop's value for each of its frames.
fn for_each_frame<T: Plain + Equal>(all_stops: [Stop], values: [T]) -> List<T> {
  claim every n, value in result {
    any index, stop in all_stops {
      values.get(index) == value and n < stop.end and (index == 0 or all_stops[index - 1].end <= n)
    }
  }

  var repeated = List<T>()
  for index, stop in all_stops {
    invariant index == 0 or all_stops[index - 1].end <= repeated.size

    repeated.grow_to(stop.end, values[index])
  }

  repeated
}

// `activities` says what the reader did in each frame, while they were attending to the story.
fn divide(frames: [Frame], looks: [Look], activities: [Activity]) -> List<Span> {
  require frames.size == looks.size == activities.size
  require every index, look in looks { look.present_ms <= frames[index].visible_ms() }
  proved require every activity in activities { activity.earns_attention }
  claim result.sum(span => span.ms) == frames.sum(frame => frame.ms)
  claim time_in(result, :hidden)
    == frames.sum(frame => frame.ms) - frames.sum(frame => frame.visible_ms())
  claim attended_ms(result) == looks.sum(look => look.shared_ms())
  claim every span in result {
    if span.activity is :looking_back { activities.has(:looking_back) }
  }

  var spans = List<Span>()
  for index, frame in frames {
    invariant spans.sum(span => span.ms) == frames[..index].sum(each => each.ms)
    invariant time_in(spans, :hidden)
      == frames[..index].sum(each => each.ms) - frames[..index].sum(each => each.visible_ms())
    invariant attended_ms(spans) == looks[..index].sum(look => look.shared_ms())

    present_ms = looks[index].present_ms
    if present_ms > 0 {
      activity = if looks[index].shares.is_empty() { Activity.off_story } else { activities[index] }
      spans.push(Span { ms: present_ms, activity, frame: index })
    }

    if frame.ms > present_ms {
      activity: Activity = if frame.is_visible { :idle } else { :hidden }
      spans.push(Span { ms: frame.ms - present_ms, activity, frame: index })
    }
  }

  spans
}
