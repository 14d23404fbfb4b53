// Whole visits to stories with columns, asides and absent blocks.
import ./events { Change }
import ./motion
import ./passage { Passage, Settings }
import ./replay
import ./samples { Action, Wait }
import ./story { Story }

const settings = Settings { speed: 600, idle_ms: 180_000 }

// A block's entry in a layout.
fn box(id: Str, top: Int, height: Int, left: Int = 0, width: Int = 500) -> Text {
  "\"{id}\": \{\"top\": {top}, \"height\": {height}, \"left\": {left}, \"width\": {width}}"
}

// An aside's entry, to the right of the others. It's pinned if it has an `until`.
fn aside(id: Str, beside: Str, top: Int, height: Int, until: Int? = none) -> Text {
  pin: Text = if until is some(end) { ", \"pin\": \{\"until\": {end}}" } else { "" }
  box(id, top, height, left: 500, width: 700).replace("}", ", \"beside\": \"{beside}\"{pin}}")
}

fn lacks(id: Str) -> Text { "\"{id}\": null" }

// Of the ids, "map" and "chart" are graphics, and the rest are paragraphs of 50 words. The layouts
// are named "a", "b" and so on.
fn story_of(ids: Str, layouts: [List<Text>]) -> Story {
  blocks = ids.words().map(id => {
    kind = if id == "map" or id == "chart" { `"graphic"` } else { `"text", "words": 50` }
    "\{\"id\": \"{id}\", \"kind\": {kind}}"
  })

  named = List.filled_by(layouts.size, n => "\"{Char('a' + u8(n))}\": \{{layouts[n].join(", ")}}")
  story.parse(
    "\{\"title\": \"\", \"blocks\": [{blocks.join(", ")}], \"layouts\": \{{named.join(", ")}}}"
  )
}

// Opens layout "a" at `y`, and ends 2,000 ms after the last step.
fn passage_of(article: Story, y: Int, steps: [(Int, Change)], speed: Int = 600) -> Passage {
  var visit = samples.visit(y, steps + [(2000, :hide)])
  visit.opening.layout = "a"
  passage.follow(article, visit, Settings { ..settings, speed })
}

// Gives each trip's origin and target. At this speed no pause is a first reading, which would hide
// a trip.
fn trips_of(article: Story, y: Int, steps: [(Int, Change)]) -> Text {
  passage_of(article, y, steps, speed: 1).trips
    .map(trip => {
      origin = if trip.origin is some(index) { article.blocks[index].id } else { "none" }
      "{origin}>{article.blocks[trip.target].id}"
    })
    .join(" ")
}

test "a block is only covered where a later one overlaps it both ways" {
  (left, expected) = each((700, [4000, 10_000]), (350, [2333, 11_667]))
  article = story_of("map p1", [[box("map", 0, 800, width: 700), box("p1", 0, 800, left)]])
  expect passage_of(article, 0, [(12_000, :show)]).marks.map(mark => Int(mark.ms)) == expected
}

test "the largest block goes by area" {
  (width, expected) = each((599, "p3>p1"), (601, "p3>p2"))
  article = story_of("p1 p2 p3", [
    [box("p1", 0, 600, width: 200), box("p2", 600, 200, width: width), box("p3", 800, 800)],
  ])
  expect trips_of(article, 800, [(2000, :scroll(0))]) == expected
}

test "half in view is half of a block's area, or half of its width times the screen's height" {
  (left, expected) = each((250, "p2>map"), (249, "p2>p1"))
  article = story_of("map p1 p2", [
    [box("map", 0, each(400, 2000)), box("p1", 0, 2000, left), box("p2", 2000, 800)],
  ])
  expect trips_of(article, 2000, [(2000, :scroll(0))]) == expected
}

// The sample story, with the same columns for all the blocks of each layout.
fn floods_in_columns(phone: Str, wide: Str) -> Story {
  (first, some(second)) = samples.story_json.cut_text(`"wide"`) else panic("there's a wide layout")
  story.parse(
    first.replace(`"top"`, phone + `"top"`) + `"wide"` + second.replace(`"top"`, wide + `"top"`)
  )
}

test "giving all the blocks the same columns changes nothing" (actions: List<(Wait, Action)>) {
  visit = samples.visit(0, samples.steps_of(actions))
  article = floods_in_columns(each("", `"left": 8, "width": 377, `), `"left": -3, "width": 1201, `)
  (plain, ruled) =
    (passage.follow(samples.floods(), visit, settings), passage.follow(article, visit, settings))
  expect (ruled.marks, ruled.trips, ruled.stops, ruled.spans)
    == (plain.marks, plain.trips, plain.stops, plain.spans)
}

test "a resize that only changes the blocks' widths leaves the screen still" {
  article = story_of("p1", [[box("p1", 0, 800)], [box("p1", 0, 800, width: 900)]])
  expect replay.is_still(passage_of(article, 100, [(500, :resize(800, "b"))]).frames, 1)
}

// Layout "a" has an ad of 1,000 rows after p2 and another at the end. Layout "b" has neither.
fn with_ads() -> Story {
  story_of("p1 p2 ad p3 foot", [
    [
      box("p1", 0, 1000),
      box("p2", 1000, 1000),
      box("ad", 2000, 1000),
      box("p3", 3000, 1000),
      box("foot", 4000, 1000),
    ],
    [box("p1", 0, 500), box("p2", 500, 1000), lacks("ad"), box("p3", 1500, 500), lacks("foot")],
  ])
}

test "a block earns nothing while its layout lacks it, even if it's shifted" {
  followed = passage_of(with_ads(), 2000, [
    (3000, :resize(800, "b")),
    (0, :shift(2, 900)),
    (0, :scroll(each(0, 1200))),
  ])
  expect followed.marks[2].ms == 3000
}

test "a block is absent only if none of the visit's layouts has it, however briefly" {
  article = story_of("p1 ad p2", [
    [box("p1", 0, 0), lacks("ad"), box("p2", 0, 800)],
    [box("p1", 0, 0), box("ad", 0, 0), box("p2", 0, 800)],
  ])
  expect passage_of(article, 0, []).marks.map(mark => mark.outcome) == [:jumped, :absent, :skimmed]

  glimpse: List<(Int, Change)> = [
    (0, :hide),
    (0, :resize(800, "b")),
    (0, :resize(800, "a")),
    (0, :show),
  ]
  expect passage_of(article, 0, glimpse).marks[1].outcome == :jumped
}

test "shifting an absent block excuses no scroll, and is forgotten by the next layout" {
  frames = passage_of(with_ads(), 0, [
    (0, :resize(800, "b")),
    (900, :shift(2, 5)),
    (0, :resize(800, "a")),
  ]).frames
  expect frames[2].page == frames[1].page and not frames[2].is_rearranged
  expect frames[3].page == frames[0].page
}

// Checks that `place` is just where the reader's text is after the steps, however late they go
// there.
fn expect_place(article: Story, y: Int, steps: [(Int, Change)], place: Int) {
  (beyond, count) = each((0, 0), (266, 0), (267, 1))
  back = (each(1500, 30_000), Change.scroll(place - beyond))
  expect passage_of(article, y, steps + [back], speed: 1).trips.size == count
}

test "a place is regained whether the block after it comes or goes" {
  expect_place(with_ads(), 1100, [(2000, :resize(800, "b"))], 600)

  article = story_of("p1 p2 ad p3", [
    [box("p1", 0, 2000), box("p2", 2000, 800), lacks("ad"), box("p3", 2800, 800)],
    [box("p1", 0, 1000), box("p2", 1000, 800), box("ad", 1800, 800), box("p3", 2600, 800)],
  ])

  expect_place(article, 2400, [(2000, :resize(800, "b"))], 1400)
}

test "a place in what's now the last block is as far through it" {
  expect_place(with_ads(), 3200, [(2000, :resize(800, "b"))], 1600)
}

test "if the reader's text has gone, their place is where the story goes on or ends" {
  (y, place) = each((2100, 1500), (4100, 2000))
  expect_place(with_ads(), y, [(2000, :resize(800, "b"))], place)
}

test "a browser may scroll up because the last block has gone" {
  article = story_of("p1 foot", [
    [box("p1", 0, 2000), box("foot", 2000, 1000)],
    [box("p1", 0, 2000), lacks("foot")],
  ])
  (y, expected) = each((1200, ""), (900, "foot>p1"))
  var pair: List<Change> = [:resize(800, "b"), :scroll(y)]
  if each(false, true) { pair.reverse() }
  expect trips_of(article, 2200, [(2000, pair[0]), (16, pair[1])]) == expected
}

test "a browser may scroll down to the block after one that has gone" {
  article = story_of("ad p1", [
    [box("ad", 0, 400), box("p1", 400, 800)],
    [lacks("ad"), box("p1", 900, 800)],
  ])
  frames = passage_of(article, 0, [(2000, :resize(800, "b")), (16, :scroll(500))]).frames
  expect motion.own_moves(frames) == [0, 0, 0, 0]
}

test "a block that every layout lacks changes nothing for the others" (
  actions: List<(Wait, Action)>,
) {
  source = samples.story_json
    .replace(`"words": 50}],`, `"words": 50}, {"id": "x", "kind": "other"}],`)
    .replace(`"p1": `, `"x": null, "p1": `)
  visit = samples.visit(0, samples.steps_of(actions))
  (plain, padded) = (
    passage.follow(samples.floods(), visit, settings),
    passage.follow(story.parse(source), visit, settings),
  )
  expect padded.marks[..plain.marks.size] == plain.marks
  expect (padded.trips, padded.stops, padded.spans) == (plain.trips, plain.stops, plain.spans)
}

test "a map that's pinned beside the text earns attention, and is read" {
  article = story_of("p1 p2 map", [
    [box("p1", 0, 800), box("p2", 800, 800), aside("map", "p1", 0, 800, until: 1600)],
  ])
  followed = passage_of(article, 0, [(14_000, :scroll(800)), (12_000, :show)])
  expect followed.marks.map(mark => (Int(mark.ms), mark.outcome))
    == [(10_000, :read), (10_000, :read), (8000, :read)]
}

type Pick = Int where 0 <= it <= 3
type Hundreds = Int where 0 <= it <= 9

test "after any shifts, an aside is where a browser would put it, wherever it's listed" (
  listed: Pick,
  beside: Pick,
  shifts: List<(Pick?, Hundreds)>,
) {
  var ids: List<Text> = ["p0", "p1", "p2", "p3"], heights = [400; 4]
  entries = List.filled_by(4, n => box(ids[n], n * 400, 400))
    + [aside("map", ids[beside], beside * 400 + 50, 300, until: min(beside + 2, 4) * 400)]
  ids.insert(listed + each(0, 1), "map")
  article = story_of(ids.join(" "), [entries])

  var page = article.layouts["a"].into_owned()
  for (pick, hundreds) in shifts {
    if pick is some(n) { heights[n] = hundreds * 100 }
    page.set_height(article.positions[if pick is some(n) { "p{n}" } else { "map" }], hundreds * 100)

    for n in 0..4 {
      expect page.slots[article.positions["p{n}"]].top == heights[..n].sum()
    }

    map = page.slots[article.positions["map"]]
    expect (map.top, map.pin?.until)
      == (heights[..beside].sum() + 50, heights[..min(beside + 2, 4)].sum())
  }
}
