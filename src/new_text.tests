// Going back to read text for the first time, which isn't a trip.
import ./events { Change }
import ./helpers/readers { passage_of, trips_of }
import ./helpers/samples { floods }
import ./helpers/stories { aside, box, story_of }
import ./story { Story }

test "peeking at the end and then reading from the top isn't looking back" {
  expect trips_of(floods(), 0, [
    (500, :scroll(5800)),
    (2000, :scroll(0)),
    (20_000, :scroll(1400)),
    (20_000, :hide),
  ]) == "no trips"
}

test "a trip ends where the reader takes up new text" {
  expect trips_of(floods(), 0, [
    (20_000, :scroll(5900)),
    (2000, :scroll(0)),
    (3000, :scroll(1400)),
    (20_000, :hide),
  ]) == "p8>p1, 3000"
}

test "only the first graphic that a trip reaches keeps it going among new text" {
  expect trips_of(floods(), 5900, [(20_000, :scroll(700)), (2000, :scroll(3900)), (20_000, :hide)])
    == "p8>chart, 2000"
}

type CardWords = Int where 1 <= it <= 80
type MapWords = Int where 1 <= it <= 200
type CardRows = Int where 1 <= it <= 400
data Scroller { is_aside: Bool, map_words: MapWords, card_words: CardWords, card_rows: CardRows }

// The map is pinned behind two cards, or beside them. The screen shows c1 at 1400, and c2 at 2400.
// At 0 it shows a chart and p0.
fn Scroller.story(self) -> Story {
  pinned = aside("map", "c1", 800, 800, until: 4000)
  behind = box("map", 800, 800, until: 4000)
  var article = story_of("chart p0 map c1 c2", [
    [
      box("chart", 0, 300),
      box("p0", 300, 500),
      if @is_aside { pinned } else { behind },
      box("c1", 1700, @card_rows),
      box("c2", 2700, 200),
    ],
  ])

  article.blocks[2].words = @map_words
  article.blocks[3].words = @card_words
  article
}

fn Scroller.targets(self, y: Int, steps: [(Int, Change)]) -> Text {
  article = @story()
  passage_of(article, y, steps).trips.map(trip => article.blocks[trip.target].id).join(" ")
}

test "going back to a card is a trip just if it was read before, or isn't given time to be read" (
  scroller: Scroller,
) {
  // They then go on by a whole screen, so they need a tenth of a second for each of its words.
  needed_ms = max(scroller.card_words * 100, 1000)
  (start, ms) = (each(0, 1400), each(1000, max(needed_ms - 1, 1000), needed_ms, 20_000))
  target = if scroller.is_aside { "c1" } else { "map" }
  steps: List<(Int, Change)> = [
    (30_000, :scroll(2400)),
    (each(1000, 20_000), :scroll(1400)),
    (ms, :scroll(2400)),
  ]

  expect scroller.targets(start, steps) == if start == 0 and ms >= needed_ms { "" } else { target }
}

test "a pinned map doesn't use up the first graphic that a trip reaches among new text" (
  scroller: Scroller,
) {
  steps: List<(Int, Change)> = [
    (30_000, :scroll(2400)),
    (2000, :scroll(1400)),
    (2000, :scroll(0)),
    (20_000, :show),
  ]

  expect scroller.targets(1400, steps) == "chart"
}

type Rows = Int where 1 <= it <= 2400
type RowsInView = Int where 0 <= it <= 800

test "text was read before just if half of it, or half a screen of it, was in view" (
  height: Rows,
  drawn: RowsInView,
  is_aside: Bool,
  is_from_above: Bool,
) {
  // Nothing else is within a screen of p2.
  p2 = if is_aside { aside("p2", "p1", 2000, height) } else { box("p2", 2000, height) }
  article = story_of("p1 p2 p3", [[box("p1", 0, 100), p2, box("p3", 8000, 800)]])
  half = min(height, 800).ceil_div(2)
  rows = each(min(drawn, height), half - 1, half)
  y = if is_from_above { 1200 + rows } else { 2000 + height - rows }

  // They read there, peek at the end, and come back to read p2.
  followed =
    passage_of(article, y, [(30_000, :scroll(8000)), (2000, :scroll(2000)), (30_000, :show)])
  expect followed.trips.size == if rows >= half { 1 } else { 0 }
}
