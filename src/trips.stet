// Finds the trips that a reader makes back to an earlier part of the story.
//
// The reader's place is the furthest stop where they paused. A trip is a pause well behind it, and
// lasts until they're back, or until they settle down to text that they haven't read.
import ./attention { Look }
import ./pauses { Companion, Memory, Pause, Subject }
import ./replay { Frame }
import ./stops { Stop, WordsPerMinute }
import ./story { Story }

// A trip goes back by at least a third of the screen.
const screen_fraction = 3

pub data Trip {
  origin: Size?,  // The paragraph that they left, if they'd come to one.
  target: Size,   // The block that they went back to.
  has_returned: Bool,
  place: Size,  // The stop that they left.
  first: Size,  // It happened within the stops `first..end`.
  end: Size,
}

// Lists the stops that were spent looking back. That leaves out any that passed the reader's place.
pub fn Trip.stops_behind(self, stops: [Stop]) -> List<Size> {
  var behind = List<Size>()
  for index in @first..@end {
    if stops[index].travel < stops[@place].travel { behind.push(index) }
  }

  behind
}

// One of the trip's stops is behind the one that it left.
pub spec fn Trip.gets_behind(self, stops: [Stop]) -> Bool {
  @place < @end <= stops.size
    and any index in @place + 1..@end { stops[index].travel < stops[@place].travel }
}

// `travel` is the stop's, less any going back that a shift undid on a trip that's over.
type Place { stop: Size, travel: Int, paragraph: Size? }

// Returns how far a stop is behind the reader's place. They have to have scrolled that far back
// themselves, and the story has to be that far back on the screen. A shift can fake either of
// those, by carrying the story down the screen, or by carrying it up so that they scroll after it.
fn distance_back(frames: [Frame], stops: [Stop], place: Place, stop: Stop) -> Int {
  in_story = frames[stop.main].distance_behind(frames[stops[place.stop].placed])
  min(place.travel - stop.travel, in_story)
}

// A trip that's under way. `from` is the first stop after the reader's last pause before it.
type Outing {
  place: Place,
  from: Size,
  companions: List<Companion>,
  target: Subject? = none,  // It has one from its first pause on.
  has_found_graphic: Bool = false,
}

// Takes a pause that's behind the reader's place, and returns whether it's a part of the trip. It
// isn't if they've settled down to new text.
fn Outing.take_in(edit self, pause: Pause, memory: Memory, speed: WordsPerMinute) -> Bool {
  origin = @place.paragraph

  // Someone who skimmed past a graphic finds it among text that they haven't read.
  if not @has_found_graphic and pause.reaches_graphic(origin, @companions) {
    @has_found_graphic = true
  } else if pause.is_first_reading(memory, @companions, speed) {
    return false
  }

  subject = pause.subject(origin, @companions)
  if @target is not some(best) or subject.outranks(best) { @target = subject }
  true
}

fn Outing.ending(self, end: Size, has_returned: Bool) -> Trip {
  Trip {
    origin: @place.paragraph,
    target: @target?.block else panic("a trip has a pause"),
    has_returned,
    place: @place.stop,
    first: @from,
    end,
  }
}

pub fn find(
  story: Story,
  frames: [Frame],
  looks: [Look],
  stops: [Stop],
  speed: WordsPerMinute,
) -> List<Trip> {
  claim every trip in result { trip.gets_behind(stops) }

  var trips = List<Trip>(), memory = Memory(story)
  var place: Place? = none, outing: Outing? = none, after_pause: Size = 0
  first_change = frames.find_where(frame => frame.is_rearranged) else frames.size
  for index, stop in stops {
    invariant if place is some(left) {
      left.stop < index and left.travel <= stops[left.stop].travel
    }

    invariant if outing is some(going) {
      going.place == place and any behind in going.place.stop + 1..index {
        stops[behind].travel < stops[going.place.stop].travel
      }
    }

    if stop.pace is :passing { continue }
    from = replace(edit after_pause, index + 1)
    pause = Pause(story, frames, looks, stop)
    distance = if place is some(left) { distance_back(frames, stops, left, stop) } else { 0 }
    is_behind = distance * screen_fraction >= pause.frame.screen.height

    if place is some(left) and is_behind {
      if edit outing is some(going) {
        if going.take_in(pause, memory, speed) { continue }
      } else {
        companions = Pause(story, frames, looks, stops[left.stop]).companions()
        var going = Outing { place: left, from, companions }
        if going.take_in(pause, memory, speed) {
          outing = going
          continue
        }
      }
    }

    if outing.take() is some(over) {
      trips.push(over.ending(index, has_returned: not is_behind))

      // A shift may have carried the reader back to their place. If they then scroll after their
      // text, the scrolling that made this trip mustn't make another.
      if first_change <= stop.main {
        place = Place { ..over.place, travel: stop.travel + distance }
      }
    }

    // A small step back leaves the place where it was, so that several can add up to a trip.
    if distance <= 0 or is_behind {
      paragraph = pause.paragraph() else place?.paragraph
      place = Place { stop: index, travel: stop.travel, paragraph }
    }

    memory.add(pause)
  }

  if outing is some(over) { trips.push(over.ending(stops.size, has_returned: false)) }
  trips
}
