// One reader's way through the story.
import ./attention { Look }
import ./events { Time, Visit }
import ./marks { Mark }
import ./motion
import ./replay { Frame }
import ./stops { WordsPerMinute }
import ./story { Story }

pub data Settings { speed: WordsPerMinute, idle_ms: Size }

pub table Activity | title: Str      | earns_attention: Bool {
  reading          | "reading"       | true
  skimming         | "skimming"      | true
  off_story        | "off the story" | false
  idle             | "idle"          | false
  hidden           | "hidden"        | false
}

// A stretch of one frame, in which the reader did one thing.
pub data Span { ms: Time, activity: Activity, frame: Size }

pub data Passage { frames: List<Frame>, looks: List<Look>, spans: List<Span>, marks: List<Mark> }

pub fn Passage.ms(self, activity: Activity) -> Int {
  @spans.sum(span => if span.activity == activity { span.ms } else { 0 })
}

pub fn follow(story: Story, visit: Visit, settings: Settings) -> Passage {
  frames = replay.frames(story, visit)
  moves = motion.own_moves(frames)
  looks = attention.looks(story, frames, moves, settings.idle_ms)
  all_stops = stops.find(frames, moves, looks, settings.speed)

  paces = all_stops.flat_map(stop => List.filled(stop.end - stop.first, stop.pace))
  activities =
    paces.map(pace => if pace is :reading { Activity.reading } else { Activity.skimming })
  spans = divide(frames, looks, activities)
  marked = marks.mark(story, frames, looks, paces, settings.speed)
  Passage { frames, looks, spans, marks: marked }
}

// `activities` says what the reader did in each frame, while they were attending to the story.
fn divide(frames: [Frame], looks: [Look], activities: [Activity]) -> List<Span> {
  require frames.size == looks.size == activities.size

  var spans = List<Span>()
  for index, frame in frames {
    present_ms = looks[index].present_ms
    if present_ms > 0 {
      activity = if looks[index].shares.is_empty() { Activity.off_story } else { activities[index] }
      spans.push(Span { ms: present_ms, activity, frame: index })
    }

    if frame.ms > present_ms {
      activity: Activity = if frame.is_visible { :idle } else { :hidden }
      spans.push(Span { ms: frame.ms - present_ms, activity, frame: index })
    }
  }

  spans
}
