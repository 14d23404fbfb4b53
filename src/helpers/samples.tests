// The stories and visits that the tests share.
import ../events { Change, Event, Opening, Visit }
import ../page { Pixels, Screen }
import ../story { Story }
import ./stories { aside, box, lacks, story_of }

// On the phone, whose screen is 800 high:
//
//   p1 0, p2 400, chart 800 (600 high), p3 1400, p4 1800, ad 2200, p5 2600, photo 3000 (not yet
//   loaded), p6 3000, map 3400 (pinned until 5800) with card1 4200 and card2 5000, p7 5800, p8 6200
//
// In the wide layout, everything is half as high.
pub const story_json = """
  \{"title": "Floods", "blocks": [
    \{"id": "p1", "kind": "text", "words": 50}, \{"id": "p2", "kind": "text", "words": 50},
    \{"id": "chart", "kind": "graphic"},
    \{"id": "p3", "kind": "text", "words": 50}, \{"id": "p4", "kind": "text", "words": 50},
    \{"id": "ad", "kind": "other"}, \{"id": "p5", "kind": "text", "words": 50},
    \{"id": "photo", "kind": "graphic"}, \{"id": "p6", "kind": "text", "words": 50},
    \{"id": "map", "kind": "graphic"},
    \{"id": "card1", "kind": "text", "words": 30}, \{"id": "card2", "kind": "text", "words": 30},
    \{"id": "p7", "kind": "text", "words": 50}, \{"id": "p8", "kind": "text", "words": 50}],
  "layouts": \{
    "phone": \{
      "p1": \{"top": 0, "height": 400}, "p2": \{"top": 400, "height": 400},
      "chart": \{"top": 800, "height": 600},
      "p3": \{"top": 1400, "height": 400}, "p4": \{"top": 1800, "height": 400},
      "ad": \{"top": 2200, "height": 400}, "p5": \{"top": 2600, "height": 400},
      "photo": \{"top": 3000, "height": 0}, "p6": \{"top": 3000, "height": 400},
      "map": \{"top": 3400, "height": 800, "pin": \{"until": 5800}},
      "card1": \{"top": 4200, "height": 200}, "card2": \{"top": 5000, "height": 200},
      "p7": \{"top": 5800, "height": 400}, "p8": \{"top": 6200, "height": 400}},
    "wide": \{
      "p1": \{"top": 0, "height": 200}, "p2": \{"top": 200, "height": 200},
      "chart": \{"top": 400, "height": 300},
      "p3": \{"top": 700, "height": 200}, "p4": \{"top": 900, "height": 200},
      "ad": \{"top": 1100, "height": 200}, "p5": \{"top": 1300, "height": 200},
      "photo": \{"top": 1500, "height": 0}, "p6": \{"top": 1500, "height": 200},
      "map": \{"top": 1700, "height": 400, "pin": \{"until": 2900}},
      "card1": \{"top": 2100, "height": 100}, "card2": \{"top": 2500, "height": 100},
      "p7": \{"top": 2900, "height": 200}, "p8": \{"top": 3100, "height": 200}}}}
  """

pub fn floods() -> Story { story.parse(story_json) }

// The example that README.md runs.
const river_file: [u8] = embed "../../examples/story.json"

pub fn river_json() -> Text { river_file.utf8() else panic("the example is text") }

pub fn river() -> Story { story.parse(river_file) }

// Layout "a" has an ad of 1,000 rows after p2 and another at the end. Layout "b" has neither.
pub fn with_ads() -> Story {
  story_of("p1 p2 ad p3 foot", [
    [
      box("p1", 0, 1000),
      box("p2", 1000, 1000),
      box("ad", 2000, 1000),
      box("p3", 3000, 1000),
      box("foot", 4000, 1000),
    ],
    [box("p1", 0, 500), box("p2", 500, 1000), lacks("ad"), box("p3", 1500, 500), lacks("foot")],
  ])
}

// The note is beside p1 and p2 in layout "a", and comes first in layout "b".
pub fn with_note(until: Int? = none) -> Story {
  story_of("p0 note p1 p2", [
    [
      box("p0", 0, 1000),
      aside("note", "p1", 1000, 2000, until: until),
      box("p1", 1000, 400),
      box("p2", 1400, 3000),
    ],
    [box("p0", 0, 500), box("note", 500, 1000), box("p1", 1500, 400), box("p2", 1900, 3000)],
  ])
}

// Returns where a block is in `floods`.
pub fn block(id: Str) -> Size { floods().positions[id] }

// This takes the text at 2600 up to 2000.
pub fn close_chart() -> Change { :shift(block("chart"), 0) }

// Opens the story on a phone, at `y`. Each step waits some milliseconds, and then makes its change.
pub fn visit(y: Pixels, steps: [(Int, Change)]) -> Visit {
  var at = 0, timed = List<Event>()
  for (wait, change) in steps {
    at += wait
    timed.push(Event { at, change })
  }

  opening = Opening { at: 0, layout: "phone", screen: Screen { y, height: 800 } }
  Visit { id: "a", opening, events: timed }
}

// Generated visits. Their waits fall on both sides of each threshold.
pub table Wait | ms: Int {
  instant      | 0
  frame        | 16
  beat         | 300
  pause        | 1500
  long         | 12_000
  away         | 200_000
}

pub type Hundreds = Int where 0 <= it <= 70
pub type Height = Int where 0 <= it <= 12
pub type BlockIndex = Int where 0 <= it <= 13
pub type BlockAbove = Int where 0 <= it <= 7  // Those above p6.

pub type Action =
  | scroll(Hundreds)
  | resize(Height, is_wide: Bool)
  | shift(BlockIndex, Height)
  | hide
  | show

fn change_of(action: Action) -> Change {
  match action {
    :scroll(y) => :scroll(y * 100)
    :resize(height, is_wide) => :resize(height * 100 + 1, if is_wide { "wide" } else { "phone" })
    :shift(index, height) => :shift(index, height * 100)
    :hide => :hide
    :show => :show
  }
}

pub fn steps_of(actions: [(Wait, Action)]) -> List<(Int, Change)> {
  actions.map(((wait, action)) => (wait.ms, change_of(action)))
}
