// Finds the trips that a reader makes back to an earlier part of the story.
//
// The reader's place is the furthest stop where they paused. A trip is a pause well behind it, and
// lasts until they're back, or until they settle down to text that they haven't read.
import ./attention { Look }
import ./pauses { Companion, Memory, Pause, Subject }
import ./places
import ./replay { Frame }
import ./stops { Stop, WordsPerMinute }
import ./story { Story }

// A trip goes back by at least a third of the screen.
const screen_fraction = 3

pub data Trip {
  origin: Size?,  // The paragraph that they left, if they'd come to one.
  target: Size,   // The block that they went back to.
  has_returned: Bool,
  place: Size,  // The stop that they left.
  first: Size,  // It happened within the stops `first..end`.
  end: Size,
}

// Lists the stops that were spent looking back. That leaves out any that passed the reader's place.
pub fn Trip.stops_behind(self, stops: [Stop]) -> List<Size> {
  var behind = List<Size>()
  for index in @first..@end {
    if stops[index].travel < stops[@place].travel { behind.push(index) }
  }

  behind
}

// One of the trip's stops is behind the one that it left.
pub spec fn Trip.gets_behind(self, stops: [Stop]) -> Bool {
  @place < @end <= stops.size
    and any index in @place + 1..@end { stops[index].travel < stops[@place].travel }
}

// The visit that's being searched.
type Route {
  story: read Story,
  frames: [Frame],
  looks: [Look],
  stops: [Stop],
  speed: WordsPerMinute,
  first_change: Size,  // The frame of its first shift or resize, or the end if it has none.
}

fn Route.pause_at(self, stop: Size) -> Pause { Pause(@story, @frames, @looks, @stops[stop]) }

// `travel` is the stop's, less any going back that a shift undid on a trip that's over.
type Place { stop: Size, travel: Int, paragraph: Size? }

// Returns how far a stop is behind the reader's place. They have to have scrolled that far back
// themselves, and the story has to be that far back on the screen. A shift can fake either of
// those, by carrying the story down the screen, or by carrying it up so that they scroll after it.
fn Route.distance_back(self, place: Place, stop: Stop) -> Int {
  in_story = places.distance_behind(@frames[stop.main], @frames[@stops[place.stop].placed])
  min(place.travel - stop.travel, in_story)
}

// A pause, measured against the reader's place.
type Arrival {
  stop: Size,
  from: Size,       // The first stop after the pause before it.
  distance: Int,    // How far back it is.
  is_behind: Bool,  // That's far enough for a trip.
}

fn Route.arrival_at(self, stop: Size, from: Size, place: Place?) -> Arrival {
  distance = if place is some(left) { @distance_back(left, @stops[stop]) } else { 0 }
  height = @frames[@stops[stop].main].screen.height
  Arrival { stop, from, distance, is_behind: distance * screen_fraction >= height }
}

// A trip that's under way. `from` is the first stop after the reader's last pause before it.
type Outing {
  place: Place,
  from: Size,
  companions: List<Companion>,
  target: Subject? = none,  // It has one from its first pause on.
  has_found_graphic: Bool = false,
}

// Takes a pause that's behind the reader's place, and returns whether it's a part of the trip. It
// isn't if they've settled down to new text.
fn Outing.take_in(edit self, pause: Pause, memory: Memory, speed: WordsPerMinute) -> Bool {
  origin = @place.paragraph

  // Someone who skimmed past a graphic finds it among text that they haven't read.
  if not @has_found_graphic and pause.reaches_graphic(origin, @companions) {
    @has_found_graphic = true
  } else if pause.is_first_reading(memory, @companions, speed) {
    return false
  }

  subject = pause.subject(origin, @companions)
  if @target is not some(best) or subject.outranks(best) { @target = subject }
  true
}

fn Outing.ending(self, end: Size, has_returned: Bool) -> Trip {
  Trip {
    origin: @place.paragraph,
    target: @target?.block else panic("a trip has a pause"),
    has_returned,
    place: @place.stop,
    first: @from,
    end,
  }
}

// What's known of the reader after each pause.
type Reader {
  memory: Memory,
  place: Place? = none,
  outing: Outing? = none,
  trips: List<Trip> = [],  // Those that are over.
}

// The reader's place is before stop n, and each of their trips has got behind the place that it
// left.
spec fn Reader.is_sound(self, stops: [Stop], n: Int) -> Bool {
  n <= stops.size
    and every trip in @trips { trip.gets_behind(stops) }
    and (@place is not some(left) or (left.stop < n and left.travel <= stops[left.stop].travel))
    and if @outing is some(going) {
      going.place == @place and any behind in going.place.stop + 1..n {
        stops[behind].travel < stops[going.place.stop].travel
      }
    }
}

// Returns whether the pause is spent looking back. If so, it begins a trip or is added to one.
fn Reader.looks_back(edit self, route: Route, arrival: Arrival) -> Bool {
  left = @place else return false
  if not arrival.is_behind { return false }

  pause = route.pause_at(arrival.stop)
  if edit @outing is some(going) { return going.take_in(pause, @memory, route.speed) }

  companions = route.pause_at(left.stop).companions()
  var begun = Outing { place: left, from: arrival.from, companions }
  if not begun.take_in(pause, @memory, route.speed) { return false }
  @outing = begun
  true
}

// Ends any trip that's under way, at a pause that's no part of it.
//
// A shift or a resize may have carried the reader back to their place, with none of their scrolling
// undone. If they then scroll after their text, the scrolling that made this trip mustn't make
// another. So from now on, their place is only as far ahead in travel as it is on the page.
//
// That's an allowance for shifts and resizes, so a visit only gets it once it has had one. Until
// then, only a scroll in a hidden tab can carry a reader back, and that can still split a trip in
// two. README.md lists it as a limit, and dropping the condition would change those reports.
fn Reader.end_trip(edit self, route: Route, arrival: Arrival) {
  over = @outing.take() else return
  @trips.push(over.ending(arrival.stop, has_returned: not arrival.is_behind))

  stop = route.stops[arrival.stop]
  if route.first_change <= stop.main {
    @place = Place { ..over.place, travel: stop.travel + arrival.distance }
  }
}

// Takes a pause that's no part of a trip. It's the reader's new place if they've moved on, or gone
// well back for new text. A small step back leaves the place where it was, so that several can add
// up to a trip.
fn Reader.settle(edit self, route: Route, arrival: Arrival) {
  pause = route.pause_at(arrival.stop)
  @memory.add(pause)
  if arrival.distance <= 0 or arrival.is_behind {
    paragraph = pause.paragraph() else @place?.paragraph
    @place = Place { stop: arrival.stop, travel: pause.stop.travel, paragraph }
  }
}

pub fn find(
  story: Story,
  frames: [Frame],
  looks: [Look],
  stops: [Stop],
  speed: WordsPerMinute,
) -> List<Trip> {
  claim every trip in result { trip.gets_behind(stops) }

  first_change = frames.find_where(frame => frame.is_rearranged) else frames.size
  route = Route { story, frames, looks, stops, speed, first_change }
  var reader = Reader { memory: Memory(story) }, from: Size = 0
  for index, stop in stops {
    invariant reader.is_sound(stops, index)

    if stop.pace is :passing { continue }
    arrival = route.arrival_at(index, from, reader.place)
    from = index + 1
    if not reader.looks_back(route, arrival) {
      reader.end_trip(route, arrival)
      reader.settle(route, arrival)
    }
  }

  if reader.outing is some(over) {
    reader.trips.push(over.ending(stops.size, has_returned: false))
  }

  reader.trips
}
