// Finds the trips that a reader makes back to an earlier part of the story.
//
// The reader's place is the furthest stop where they paused. A trip is a pause well behind it, and
// lasts until they're back, or until they settle down to text that they haven't read.
import ./attention { Look, Share }
import ./replay { Frame }
import ./stops { Stop, WordsPerMinute }
import ./story { Kind, Story }

// A trip goes back by at least a third of the screen.
const screen_fraction = 3

pub data Trip {
  origin: Size?,  // The paragraph that they left, if they'd come to one.
  target: Size,   // The block that they went back to.
  has_returned: Bool,
  place: Size,  // The stop that they left.
  first: Size,  // It happened within the stops `first..end`.
  end: Size,
}

// Lists the stops that were spent looking back. That leaves out any that passed the reader's place.
pub fn Trip.stops_behind(self, stops: [Stop]) -> List<Size> {
  var behind = List<Size>()
  for index in @first..@end {
    if stops[index].travel < stops[@place].travel { behind.push(index) }
  }

  behind
}

// One of the trip's stops is behind the one that it left.
pub spec fn Trip.gets_behind(self, stops: [Stop]) -> Bool {
  @place < @end <= stops.size
    and any index in @place + 1..@end { stops[index].travel < stops[@place].travel }
}

// `travel` is the stop's, less any going back that a shift undid on a trip that's over.
type Place { stop: Size, travel: Int, paragraph: Size? }

// What a reader was looking at in one pause of a trip. A companion is an aside that they already
// had half in view on the screen that they left, so they'll hardly have gone back for it.
type Subject { block: Size, is_graphic: Bool, ms: Int, is_companion: Bool }

// A trip's target is the graphic that it paused longest on, or failing that, any such block.
// Companions come after all of those.
fn Subject.outranks(self, other: Subject) -> Bool {
  (not @is_companion, @is_graphic, @ms) > (not other.is_companion, other.is_graphic, other.ms)
}

// Returns how far a stop is behind the reader's place. They have to have scrolled that far back
// themselves, and the story has to be that far back on the screen. A shift can fake either of
// those, by carrying the story down the screen, or by carrying it up so that they scroll after it.
fn distance_back(frames: [Frame], stops: [Stop], place: Place, stop: Stop) -> Int {
  in_story = frames[stop.main].distance_behind(frames[stops[place.stop].placed])
  min(place.travel - stop.travel, in_story)
}

// Whether the block is at least half in view, or as much of it as would fill half of its columns.
fn is_half_in_view(frame: Frame, share: Share) -> Bool {
  slot = frame.page.slots[share.block]
  share.area * 2 >= min(slot.height, frame.screen.height) * slot.width()
}

fn in_clear_view(story: Story, frame: Frame, shares: [Share], kind: Kind) -> List<Share> {
  shares.filter(share => story.blocks[share.block].kind == kind and is_half_in_view(frame, share))
}

fn is_aside(frame: Frame, share: Share) -> Bool { frame.page.slots[share.block].role is :aside(_) }

// Returns the paragraph that's nearest to the middle of the screen, and isn't an aside.
fn paragraph_in_view(story: Story, frame: Frame, look: Look) -> Size? {
  middle = frame.screen.y + frame.screen.height / 2
  var paragraphs = in_clear_view(story, frame, look.shares, :text)
  paragraphs.retain(share => not is_aside(frame, share))
  paragraphs.min_by(share => {
    drawn = frame.page.slots[share.block].drawn(frame.screen.y)
    max(drawn.top - middle, middle - drawn.bottom)
  })?.block
}

// Returns the largest graphic that comes before the origin.
fn graphic_in_view(story: Story, frame: Frame, shares: [Share], origin: Size?) -> Size? {
  var graphics = in_clear_view(story, frame, shares, :graphic)
  if origin is some(paragraph) { graphics.retain(share => share.block < paragraph) }
  graphics.max_by(share => share.area)?.block
}

fn companions_on(frame: Frame, look: Look) -> List<Size> {
  look.shares
    .filter(share => is_aside(frame, share) and is_half_in_view(frame, share))
    .map(share => share.block)
}

fn pinned_graphics_on(story: Story, frame: Frame, look: Look) -> List<Size> {
  in_clear_view(story, frame, look.shares, :graphic)
    .map(share => share.block)
    .filter(block => story.blocks[block].is_pinned_graphic(frame.page.slots[block]))
}

fn without(shares: [Share], blocks: [Size]) -> List<Share> {
  shares.filter(share => not blocks.has(share.block))
}

fn subject_of(
  story: Story,
  frame: Frame,
  look: Look,
  stop: Stop,
  origin: Size?,
  companions: [Size],
) -> Subject {
  others = without(look.shares, companions)
  is_companion = others.is_empty()
  shares = if is_companion { look.shares } else { others }
  if graphic_in_view(story, frame, shares, origin) is some(block) {
    return Subject { block, is_graphic: true, ms: stop.ms, is_companion }
  }

  largest = shares.max_by(share => share.area) else panic("a pause has a block in view")
  Subject { block: largest.block, is_graphic: false, ms: stop.ms, is_companion }
}

// Whether the reader is reading these shares of the screen, and they're mostly text that the reader
// hasn't stopped to read before.
fn is_first_reading(
  story: Story,
  frame: Frame,
  stop: Stop,
  shares: [Share],
  is_familiar: [Bool],
  speed: WordsPerMinute,
) -> Bool {
  milliwords = shares.sum(share => share.milliwords)
  fresh = shares.filter(share => {
    story.blocks[share.block].kind is :text and not is_familiar[share.block]
  })

  stop.pace_for(milliwords, frame.screen, speed) is :reading
    and fresh.sum(share => share.milliwords) * 2 > milliwords
}

// A trip that's under way. `from` is the first stop after the reader's last pause before it.
type Outing { place: Place, from: Size, target: Subject, has_found_graphic: Bool = false }

fn Outing.ending(self, end: Size, has_returned: Bool) -> Trip {
  Trip {
    origin: @place.paragraph,
    target: @target.block,
    has_returned,
    place: @place.stop,
    first: @from,
    end,
  }
}

pub fn find(
  story: Story,
  frames: [Frame],
  looks: [Look],
  stops: [Stop],
  speed: WordsPerMinute,
) -> List<Trip> {
  claim every trip in result { trip.gets_behind(stops) }

  var trips = List<Trip>(), is_familiar = List.filled(story.blocks.size, false)
  var place: Place? = none, outing: Outing? = none, after_pause: Size = 0
  first_change = frames.find_where(frame => frame.is_rearranged) else frames.size
  for index, stop in stops {
    invariant if place is some(left) {
      left.stop < index and left.travel <= stops[left.stop].travel
    }

    invariant if outing is some(going) {
      going.place == place and any behind in going.place.stop + 1..index {
        stops[behind].travel < stops[going.place.stop].travel
      }
    }

    if stop.pace is :passing { continue }
    from = replace(edit after_pause, index + 1)
    (frame, look) = (frames[stop.main], looks[stop.main])
    distance = if place is some(left) { distance_back(frames, stops, left, stop) } else { 0 }
    is_behind = distance * screen_fraction >= frame.screen.height

    if place is some(left) and is_behind {
      departure = stops[left.stop].main
      companions = companions_on(frames[departure], looks[departure])
      subject = subject_of(story, frame, look, stop, left.paragraph, companions)

      // A graphic that was pinned where they left from says nothing about what they're reading now.
      shares = without(look.shares, pinned_graphics_on(story, frames[departure], looks[departure]))

      // Someone who skimmed past a graphic finds it among text that they haven't read.
      had_graphic = outing is some(so_far) and so_far.has_found_graphic
      finds_graphic = not had_graphic
        and graphic_in_view(story, frame, without(shares, companions), left.paragraph) is not none
      if finds_graphic or not is_first_reading(story, frame, stop, shares, is_familiar, speed) {
        var going = outing else Outing { place: left, from, target: subject }
        if subject.outranks(going.target) { going.target = subject }
        if finds_graphic { going.has_found_graphic = true }
        outing = going
        continue
      }
    }

    if outing.take() is some(over) {
      trips.push(over.ending(index, has_returned: not is_behind))

      // A shift may have carried the reader back to their place. If they then scroll after their
      // text, the scrolling that made this trip mustn't make another.
      if first_change <= stop.main {
        place = Place { ..over.place, travel: stop.travel + distance }
      }
    }

    // A small step back leaves the place where it was, so that several can add up to a trip.
    if distance <= 0 or is_behind {
      paragraph = paragraph_in_view(story, frame, look) else place?.paragraph
      place = Place { stop: index, travel: stop.travel, paragraph }
    }

    if stop.pace is :reading {
      for share in in_clear_view(story, frame, look.shares, :text) {
        is_familiar[share.block] = true
      }
    }
  }

  if outing is some(over) { trips.push(over.ending(stops.size, has_returned: false)) }
  trips
}
