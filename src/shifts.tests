// Whole visits in which the story moves under its reader. The story is a plain column:
//
//   p1 0, p2 400, ad 800 (600 high), p3 1400, p4 1800, and so on to p12 5000
import ./events { Change }
import ./passage { Passage, Settings }
import ./samples
import ./story { Story }

const ad = 2

fn column() -> Story {
  var blocks = List<Text>(), slots = List<Text>(), top = 0
  for index in 0..13 {
    (id, kind, height): (Text, Str, Int) = if index == ad {
      ("ad", `"other"`, 600)
    } else {
      ("p{if index < ad { index + 1 } else { index }}", `"text", "words": 50`, 400)
    }

    blocks.push("\{\"id\": \"{id}\", \"kind\": {kind}}")
    slots.push("\"{id}\": \{\"top\": {top}, \"height\": {height}}")
    top += height
  }

  story.parse("""
    \{"title": "T", "blocks": [{blocks.join(", ")}], "layouts": \{"phone": \{{slots.join(", ")}}}}
    """)
}

// Opens at y = 3000, and ends 2,000 ms after the last step. Each step first waits as long as it
// says.
fn passage_of(steps: [(Int, Change)], speed: Int = 600) -> Passage {
  visit = samples.visit(3000, steps + [(2000, :hide)])
  passage.follow(column(), visit, Settings { speed, idle_ms: 180_000 })
}

// Returns the number of trips, and the time spent looking back.
fn trips_of(steps: [(Int, Change)]) -> (Int, Int) {
  followed = passage_of(steps)
  (followed.trips.size, followed.ms(:looking_back))
}

fn close_ad() -> Change { :shift(ad, 0) }

test "regaining a place in the middle of a trip doesn't make a second one" {
  // The shift puts the text that they left on the screen, so the trip ends at their next pause.
  expect trips_of([
    (2000, :scroll(2000)),
    (2000, :scroll(2500)),
    (1200, close_ad()),
    (1000, :scroll(2200)),
    (1500, :scroll(1900)),
  ]) == (1, 4200)
}
