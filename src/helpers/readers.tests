// Follows one reader through a story, for the tests of whole visits.
import ../events { Change }
import ../page { Pixels }
import ../passage { Passage, Settings }
import ../story { Story }
import ./samples

// The command's defaults.
pub const usual = Settings { speed: 600, idle_ms: 180_000 }

// Going back to read new text isn't a trip, so a first reading can hide one that a test is looking
// for. At one word a minute, no pause is long enough to be a first reading.
pub const slow_reader = Settings { ..usual, speed: 1 }

// Opens the story's first layout at `y`. Each step waits some milliseconds, and then makes its
// change. If the last one isn't `hide`, the reader closes the tab 2,000 ms after it.
pub fn passage_of(
  article: Story,
  y: Pixels,
  steps: [(Int, Change)],
  settings: Settings = usual,
) -> Passage {
  is_closed = steps.last() is some((_, :hide))
  var visit = samples.visit(y, if is_closed { steps } else { steps + [(2000, :hide)] })
  visit.opening.layout = article.layouts.keys()[0]
  passage.follow(article, visit, settings)
}

// Describes each of that passage's trips, and then gives the milliseconds spent looking back, as in
// "p4>chart and back, p6>map, 5200".
pub fn trips_of(
  article: Story,
  y: Pixels,
  steps: [(Int, Change)],
  settings: Settings = usual,
) -> Text {
  followed = passage_of(article, y, steps, settings)
  ms = followed.ms(:looking_back)
  if followed.trips.is_empty() and ms == 0 { return "no trips" }

  var text = ""
  for trip in followed.trips {
    origin = if trip.origin is some(index) { article.blocks[index].id } else { "none" }
    ending = if trip.has_returned { " and back" } else { "" }
    text.add("{origin}>{article.blocks[trip.target].id}{ending}, ")
  }

  "{text}{ms}"
}
