// Groups frames into stops, and judges the reader's pace at each.
//
// A stop lasts until the reader has scrolled a quarter of a screen from where it began. So a steady
// crawl and a page at a time are judged alike, however often the page sends its events.
import ./attention { Look }
import ./page { Screen }
import ./replay { Frame }
import ./stillness

const stops_per_screen = 4
pub const pause_ms = 1000

pub type WordsPerMinute = Int where it >= 1, "must be at least 1"

pub type Pace =
  | passing  // It was over in less than a second.
  | pausing
  | reading  // It lasted long enough to read what the reader then scrolled past.

pub data Stop {
  first: Size,  // It has the frames `first..end`.
  end: Size,
  main: Size,        // A frame of its still screen that earned the most attention.
  placed: Size,      // The latest frame, up to the main one, that the reader scrolled to.
  travel: Int,       // The sum of the reader's steps through the story, up to the main frame.
  ms: Int = 0,       // Its attention.
  advance: Int = 0,  // How far on the reader next paused.
  pace: Pace = :passing,
}

// The stops are in order, and one is only behind an earlier one if the reader stepped back between
// their main frames.
pub spec fn follow_their_steps(stops: [Stop], steps: [Int]) -> Bool {
  every later, stop in stops {
    stop.main < stop.end and every earlier in 0..later {
      stops[earlier].end <= stop.end
        and if stop.travel < stops[earlier].travel {
          steps_back(steps, stops[earlier].main, stop.main)
        }
    }
  }
}

pub spec fn steps_back(steps: [Int], from: Int, to: Int) -> Bool {
  any n, step in steps { from < n <= to and step < 0 }
}

// Each stop begins where the last one ended, and has the attention of each of its frames.
pub spec fn hold_their_looks(stops: [Stop], looks: [Look]) -> Bool {
  every index, stop in stops {
    stop.first == (if index == 0 { 0 } else { stops[index - 1].end })
      and stop.end <= looks.size
      and stop.main < looks.size
      and stop.ms >= 0
      and every n in stop.first..stop.end { stop.ms >= looks[n].shared_ms() }
  }
}

// A pause with time for all of its screen's words is reading.
pub spec fn Stop.is_fairly_paced(self, looks: [Look], speed: Int) -> Bool {
  look = looks.get(@main) else return false
  @pace is :reading or @ms < 1000 or @ms * speed < look.milliwords * 60
}

pub fn is_time_to_read(ms: Int, milliwords: Int, speed: WordsPerMinute) -> Bool {
  i128(ms) * speed >= i128(milliwords) * 60
}

// Judges the stop against this many milliwords on its screen. To be reading, the reader needs time
// for the part of the screen that they then left behind, and for at least a quarter of it.
pub fn Stop.pace_for(self, milliwords: Int, screen: Screen, speed: WordsPerMinute) -> Pace {
  claim if @ms >= pause_ms and @ms * speed >= milliwords * 60 { result is :reading }

  if @ms < pause_ms { return :passing }

  passed = Int(i128(milliwords) * @advance.clamp(0, screen.height) / screen.height)
  needed = max(passed, milliwords / stops_per_screen)
  if is_time_to_read(@ms, needed, speed) { :reading } else { :pausing }
}

pub fn find(
  frames: [Frame],
  moves: [Int],
  steps: [Int],
  looks: [Look],
  speed: WordsPerMinute,
) -> List<Stop> {
  claim follow_their_steps(result, steps)
  claim hold_their_looks(result, looks)
  claim every stop in result { stop.is_fairly_paced(looks, speed) }

  var stops = group(frames, moves, steps, looks), next_pause: Int? = none
  for edit stop in reverse stops {
    stop.advance = (next_pause else stop.travel) - stop.travel
    stop.pace = stop.pace_for(looks[stop.main].milliwords, frames[stop.main].screen, speed)
    if stop.pace is not :passing { next_pause = stop.travel }
  }

  stops
}

fn group(frames: [Frame], moves: [Int], steps: [Int], looks: [Look]) -> List<Stop> {
  require frames.size == moves.size == steps.size == looks.size
  claim follow_their_steps(result, steps)
  claim hold_their_looks(result, looks)

  var stops = List<Stop>(), travel = 0, scrolled = 0, placed: Size = 0
  var still_ms = 0, main_ms = 0  // The attention of the latest still screen, and of the main one.
  for index, frame in frames {
    invariant hold_their_looks(stops, looks) and (stops.last()?.end else 0) == index
    invariant follow_their_steps(stops, steps) and every stop in stops {
      stop.end <= index and (stop.travel <= travel or steps_back(steps, stop.main, index - 1))
    }

    travel += steps[index]
    scrolled += moves[index]
    if moves[index] != 0 { placed = index }

    has_left = moves[index] != 0 and scrolled.abs() * stops_per_screen > frame.screen.height
    if stops.is_empty() or has_left {
      stops.push(Stop { first: index, end: index, main: index, placed, travel })
      scrolled = 0
      main_ms = 0
    }

    if not stillness.is_still(frames, index) { still_ms = 0 }
    still_ms += looks[index].shared_ms()

    edit stop = stops[stops.size - 1]
    if still_ms > main_ms {
      main_ms = still_ms
      stop = Stop { ..stop, main: index, placed, travel }
    }

    stop.end = index + 1
    stop.ms += looks[index].shared_ms()
  }

  stops
}

// Lists the passing stops that only carry a reader from one screen that they read to the next.
pub fn page_turns(frames: [Frame], stops: [Stop]) -> List<Size> {
  var turns = List<Size>(), last_pause: Size? = none
  for index, stop in stops {
    if stop.pace is :passing { continue }
    before = replace(edit last_pause, index) else continue
    if stops[before].pace is not :reading or stop.pace is not :reading { continue }

    height = frames[stop.main].screen.height
    if stops[before..=index].all(each => (each.travel - stops[before].travel).abs() <= height) {
      for turn in before + 1..index { turns.push(turn) }
    }
  }

  turns
}
