// Whole visits to stories with columns, asides and absent blocks.
import ./events { Change }
import ./marks { Outcome }
import ./motion
import ./passage
import ./helpers/readers { passage_of, slow_reader, trips_of, usual }
import ./helpers/samples { Action, Wait }
import ./places
import ./stillness
import ./helpers/stories { Entry, aside, box, lacks, story_of }
import ./story { Story }

test "a block is only covered where a later one overlaps it both ways" {
  (left, expected) = each((700, [4000, 10_000]), (350, [2333, 11_667]))
  article = story_of("map p1", [[box("map", 0, 800, width: 700), box("p1", 0, 800, left)]])
  expect passage_of(article, 0, [(12_000, :show)]).marks.map(mark => Int(mark.ms)) == expected
}

test "the largest block goes by area" {
  (width, expected) = each((599, "p3>p1, 2000"), (601, "p3>p2, 2000"))
  article = story_of("p1 p2 p3", [
    [box("p1", 0, 600, width: 200), box("p2", 600, 200, width: width), box("p3", 800, 800)],
  ])
  expect trips_of(article, 800, [(2000, :scroll(0))], slow_reader) == expected
}

test "half in view is half of a block's area, or half of its width times the screen's height" {
  (left, expected) = each((250, "p2>map, 2000"), (249, "p2>p1, 2000"))
  article = story_of("map p1 p2", [
    [box("map", 0, each(400, 2000)), box("p1", 0, 2000, left), box("p2", 2000, 800)],
  ])
  expect trips_of(article, 2000, [(2000, :scroll(0))], slow_reader) == expected
}

// The sample story, with the same columns for all the blocks of each layout.
fn floods_in_columns(phone: Str, wide: Str) -> Story {
  (first, some(second)) = samples.story_json.cut_text(`"wide"`) else panic("there's a wide layout")
  story.parse(
    first.replace(`"top"`, phone + `"top"`) + `"wide"` + second.replace(`"top"`, wide + `"top"`)
  )
}

test "giving all the blocks the same columns changes nothing" (actions: List<(Wait, Action)>) {
  visit = samples.visit(0, samples.steps_of(actions))
  article = floods_in_columns(each("", `"left": 8, "width": 377, `), `"left": -3, "width": 1201, `)
  (plain, ruled) =
    (passage.follow(samples.floods(), visit, usual), passage.follow(article, visit, usual))
  expect (ruled.marks, ruled.trips, ruled.stops, ruled.spans)
    == (plain.marks, plain.trips, plain.stops, plain.spans)
}

test "a resize that only changes the blocks' widths leaves the screen still" {
  article = story_of("p1", [[box("p1", 0, 800)], [box("p1", 0, 800, width: 900)]])
  expect stillness.is_still(passage_of(article, 100, [(500, :resize(800, "b"))]).frames, 1)
}

// Layout "a" has an ad of 1,000 rows after p2 and another at the end. Layout "b" has neither.
fn with_ads() -> Story {
  story_of("p1 p2 ad p3 foot", [
    [
      box("p1", 0, 1000),
      box("p2", 1000, 1000),
      box("ad", 2000, 1000),
      box("p3", 3000, 1000),
      box("foot", 4000, 1000),
    ],
    [box("p1", 0, 500), box("p2", 500, 1000), lacks("ad"), box("p3", 1500, 500), lacks("foot")],
  ])
}

test "a block earns nothing while its layout lacks it, even if it's shifted" {
  followed = passage_of(with_ads(), 2000, [
    (3000, :resize(800, "b")),
    (0, :shift(2, 900)),
    (0, :scroll(each(0, 1200))),
  ])
  expect followed.marks[2].ms == 3000
}

test "a block is absent only if none of the visit's layouts has it, however briefly" {
  article = story_of("p1 ad p2", [
    [box("p1", 0, 0), lacks("ad"), box("p2", 0, 800)],
    [box("p1", 0, 0), box("ad", 0, 0), box("p2", 0, 800)],
  ])
  expect passage_of(article, 0, []).marks.map(mark => mark.outcome) == [:jumped, :absent, :skimmed]

  glimpse: List<(Int, Change)> = [
    (0, :hide),
    (0, :resize(800, "b")),
    (0, :resize(800, "a")),
    (0, :show),
  ]
  expect passage_of(article, 0, glimpse).marks[1].outcome == :jumped
}

test "shifting an absent block excuses no scroll, and is forgotten by the next layout" {
  frames = passage_of(with_ads(), 0, [
    (0, :resize(800, "b")),
    (900, :shift(2, 5)),
    (0, :resize(800, "a")),
  ]).frames
  expect frames[2].page == frames[1].page and not frames[2].is_rearranged
  expect frames[3].page == frames[0].page
}

// Checks that `place` is just where the reader's text is after the steps, however late they go
// there.
fn expect_place(article: Story, y: Int, steps: [(Int, Change)], place: Int) {
  (beyond, count) = each((0, 0), (266, 0), (267, 1))
  back = (each(1500, 30_000), Change.scroll(place - beyond))
  expect passage_of(article, y, steps + [back], slow_reader).trips.size == count
}

test "a place is regained whether the block after it comes or goes" {
  expect_place(with_ads(), 1100, [(2000, :resize(800, "b"))], 600)

  article = story_of("p1 p2 ad p3", [
    [box("p1", 0, 2000), box("p2", 2000, 800), lacks("ad"), box("p3", 2800, 800)],
    [box("p1", 0, 1000), box("p2", 1000, 800), box("ad", 1800, 800), box("p3", 2600, 800)],
  ])

  expect_place(article, 2400, [(2000, :resize(800, "b"))], 1400)
}

test "a place in what's now the last block is as far through it" {
  expect_place(with_ads(), 3200, [(2000, :resize(800, "b"))], 1600)
}

test "if the reader's text has gone, their place is where the story goes on or ends" {
  (y, place) = each((2100, 1500), (4100, 2000))
  expect_place(with_ads(), y, [(2000, :resize(800, "b"))], place)
}

test "a browser may scroll up because the last block has gone" {
  article = story_of("p1 foot", [
    [box("p1", 0, 2000), box("foot", 2000, 1000)],
    [box("p1", 0, 2000), lacks("foot")],
  ])
  is_scroll_first = each(false, true)
  trip = if is_scroll_first { "foot>p1, 2016" } else { "foot>p1, 2000" }
  (y, expected) = each((1200, "no trips"), (900, trip))
  var pair: List<Change> = [:resize(800, "b"), :scroll(y)]
  if is_scroll_first { pair.reverse() }
  expect trips_of(article, 2200, [(2000, pair[0]), (16, pair[1])], slow_reader) == expected
}

test "a browser may scroll down to the block after one that has gone" {
  article = story_of("ad p1", [
    [box("ad", 0, 400), box("p1", 400, 800)],
    [lacks("ad"), box("p1", 900, 800)],
  ])
  frames = passage_of(article, 0, [(2000, :resize(800, "b")), (16, :scroll(500))]).frames
  expect motion.own_moves(frames) == [0, 0, 0, 0]
}

test "a block that every layout lacks changes nothing for the others" (
  actions: List<(Wait, Action)>,
) {
  source = samples.story_json
    .replace(`"words": 50}],`, `"words": 50}, {"id": "x", "kind": "other"}],`)
    .replace(`"p1": `, `"x": null, "p1": `)
  visit = samples.visit(0, samples.steps_of(actions))
  (plain, padded) = (
    passage.follow(samples.floods(), visit, usual),
    passage.follow(story.parse(source), visit, usual),
  )
  expect padded.marks[..plain.marks.size] == plain.marks
  expect (padded.trips, padded.stops, padded.spans) == (plain.trips, plain.stops, plain.spans)
}

test "a map that's pinned beside the text earns attention, and is read" {
  article = story_of("p1 p2 map", [
    [box("p1", 0, 800), box("p2", 800, 800), aside("map", "p1", 0, 800, until: 1600)],
  ])
  followed = passage_of(article, 0, [(14_000, :scroll(800)), (12_000, :show)])
  expect followed.marks.map(mark => (Int(mark.ms), mark.outcome))
    == [(10_000, :read), (10_000, :read), (8000, :read)]
}

type Pick = Int where 0 <= it <= 3
type Hundreds = Int where 0 <= it <= 9

test "after any shifts, an aside is where a browser would put it, wherever it's listed" (
  listed: Pick,
  beside: Pick,
  shifts: List<(Pick?, Hundreds)>,
) {
  var ids: List<Text> = ["p0", "p1", "p2", "p3"], heights = [400; 4]
  entries = List.filled_by(4, n => box(ids[n], n * 400, 400))
    + [aside("map", ids[beside], beside * 400 + 50, 300, until: min(beside + 2, 4) * 400)]
  ids.insert(listed + each(0, 1), "map")
  article = story_of(ids.join(" "), [entries])

  var page = article.layouts["a"].into_owned()
  for (pick, hundreds) in shifts {
    if pick is some(n) { heights[n] = hundreds * 100 }
    page.set_height(article.positions[if pick is some(n) { "p{n}" } else { "map" }], hundreds * 100)

    for n in 0..4 {
      expect page.slots[article.positions["p{n}"]].top == heights[..n].sum()
    }

    map = page.slots[article.positions["map"]]
    expect (map.top, map.pin?.until)
      == (heights[..beside].sum() + 50, heights[..min(beside + 2, 4)].sum())
  }
}

test "a place is regained in a block that becomes an aside, wherever it's listed" {
  article = story_of("p1 p2 chart p3", [
    [box("p1", 0, 2000), box("p2", 2000, 2000), box("chart", 4000, 1200), box("p3", 5200, 800)],
    [
      box("p1", 0, 2000),
      box("p2", 2000, 2000),
      aside("chart", "p2", 2000, 600),
      box("p3", 4000, 800),
    ],
  ])

  (y, place) = each((4200, 2100), (3700, 1700))
  expect_place(article, y, [(2000, :resize(800, "b"))], place)
}

// The note is beside p1 and p2 in layout "a", and comes first in layout "b".
fn with_note(until: Int? = none) -> Story {
  story_of("p0 note p1 p2", [
    [
      box("p0", 0, 1000),
      aside("note", "p1", 1000, 2000, until: until),
      box("p1", 1000, 400),
      box("p2", 1400, 3000),
    ],
    [box("p0", 0, 500), box("note", 500, 1000), box("p1", 1500, 400), box("p2", 1900, 3000)],
  ])
}

test "a place is regained in an aside that a shift or a resize parts from its text" {
  expect_place(with_note(), 2000, [(2000, :resize(800, "b"))], 1000)
}

test "the same holds if the browser follows the text" {
  expect_place(with_note(), 2000, [(2000, :shift(2, 900)), (16, :scroll(2500))], 2000)
}

test "a pinned aside that's stuck beside text doesn't hold the reader's place" {
  expect_place(with_note(until: 4400), 2000, [(2000, :shift(2, 900)), (16, :scroll(2500))], 2500)
}

test "it does if it's all that they can see" {
  article = story_of("map p1 p2", [
    [aside("map", "p1", 1000, 800, until: 4200), box("p1", 1000, 800), box("p2", 3400, 800)],
    [box("map", 1000, 800), box("p1", 1800, 800), box("p2", 2600, 800)],
  ])

  (y, layout, place) = each((2200, "b", 1000), (2200, "a", 2200), (1600, "b", 2000))
  expect_place(article, y, [(2000, :resize(800, layout)), (16, :scroll(max(y, place)))], place)
}

test "an aside's own shift carries nothing away" {
  expect_place(with_note(), 2000, [(2000, :shift(1, each(0, 1100, 3000)))], 2000)
}

test "a place is regained in the first of two blocks that were side by side" {
  article = story_of("p0 chart map", [
    [box("p0", 0, 2000), box("chart", 2000, 900), box("map", 2000, 900, left: 500)],
    [box("p0", 0, 1000), box("chart", 1000, 900), box("map", 1900, 900)],
  ])

  expect_place(article, 2300, [(2000, :resize(800, "b"))], 1300)
}

// What a layout makes of a block. An aside is beside the first or the last block in the flow.
type Casting = flow | aside(is_late: Bool) | absent
type Tall = Int where 1 <= it <= 12
data Placement { casting: Casting, hundreds: Tall }

// Stacks the blocks as a browser would. Returns the layout, and each block's top if it has one.
fn stacked(entries: [Placement], aside_width: Int) -> (List<Entry>, List<Int?>) {
  flow_top = List.filled_by(
    entries.size + 1,
    n => 900
      + entries[..n].sum(entry => if entry.casting is :flow { entry.hundreds * 100 } else { 0 }),
  )
  var layout: List<Entry> = [box("first", 0, 900), box("last", flow_top[entries.size], 900)]
  var tops = List<Int?>()
  for n, entry in entries {
    (id, height) = ("p{n}", entry.hundreds * 100)
    match entry.casting {
      :flow => {
        tops.push(flow_top[n])
        layout.push(box(id, flow_top[n], height))
      }
      :aside(is_late) => {
        top = if is_late { flow_top[entries.size] } else { 0 }
        tops.push(top)
        layout.push(aside(id, if is_late { "last" } else { "first" }, top, height, aside_width))
      }
      :absent => {
        tops.push(none)
        layout.push(lacks(id))
      }
    }
  }

  (layout, tops)
}

// Up to seven tenths of the screen above the start of a block, or nine tenths of the way through
// it.
type Tenths = Int where -7 <= it <= 9

test "following any block through a change of layout is never a trip" (
  blocks: [(Placement, Placement); 4],
  followed: Pick,
  tenths: Tenths,
  waits: (Wait, Wait),
) {
  (before, after) = (blocks.map(both => both.0), blocks.map(both => both.1))

  // The asides are narrower in the new layout, which is why the heights differ.
  ((from, old_tops), (to, new_tops)) = (stacked(before, 700), stacked(after, 300))
  (some(was), some(now)) = (old_tops[followed], new_tops[followed]) else return
  (old_depth, new_depth) = if tenths <= 0 {
    (tenths * 80, tenths * 80)
  } else {
    (tenths * 10 * before[followed].hundreds, tenths * 10 * after[followed].hundreds)
  }

  if was + old_depth < 0 { return }

  article = story_of("first p0 p1 p2 p3 last", [from, to])
  (y, goal) = (was + old_depth, max(now + new_depth, 0))
  expect trips_of(
    article,
    y,
    [(2000, :resize(800, "b")), (waits.0.ms, :scroll((y + goal) / 2)), (waits.1.ms, :scroll(goal))],
    slow_reader,
  ) == "no trips"
}

// A story that ends with p2, and with a map that may stay pinned for some way below that.
data Ending { top: Tall, height: Tall, overhang: Hundreds }

fn Ending.layout(self) -> List<Entry> {
  (top, height) = (@top * 400, @height * 400)
  map = aside("map", "p1", 0, 100, until: top + height + @overhang * 400)
  [box("p1", 0, top), map, box("p2", top, height)]
}

type Part = block | overhang | comments
type TenthsThrough = Int where 0 <= it <= 9

fn Ending.place(self, within: Part, tenths: Int) -> Int {
  match within {
    :block => @top * 400 + @height * 40 * tenths
    :overhang => (@top + @height) * 400 + @overhang * 40 * tenths
    :comments => (@top + @height + @overhang) * 400 + tenths * 100
  }
}

test "a place in the last block or below it is followed through any change, and can be regained" (
  before: Ending,
  after: Ending,
  within: Part,
  tenths: TenthsThrough,
  wait: Wait,
) {
  if within is :overhang and before.overhang == 0 { return }

  article = story_of("p1 map p2", [before.layout(), after.layout()])
  y = before.place(within, tenths)
  (change, now) = each(
    (Change.resize(800, "b"), after),
    (Change.shift(2, after.height * 400), Ending { ..before, height: after.height }),
  )

  goal = now.place(within, tenths)
  steps: List<(Int, Change)> = [(2000, change), (wait.ms, :scroll(goal))]
  expect trips_of(article, y, steps, slow_reader) == "no trips"

  frames = passage_of(article, y, steps).frames
  expect places.same_place(frames[0].page, y, frames[1].page) == goal
}

test "a block that's an aside in any of a visit's layouts makes no other block jumped" {
  article = story_of("p1 p2 map", [
    [box("p1", 0, 800), box("p2", 800, 800), box("map", 1600, 800)],
    [box("p1", 0, 800), box("p2", 800, 800), aside("map", "p1", 0, 800)],
  ])

  (layout, outcome) = each(("a", Outcome.jumped), ("b", Outcome.unreached))
  followed = passage_of(article, 1600, [(2000, :hide), (0, :resize(800, layout))])
  expect followed.marks.map(mark => mark.outcome) == [outcome, outcome, :read]
}

test "an aside can itself be jumped" {
  expect passage_of(with_note(), 3200, []).marks[1].outcome == :jumped
}

test "an aside is never a trip's origin" {
  article = story_of("p1 p2 note", [
    [box("p1", 0, 800), box("p2", 800, 100), aside("note", "p2", 800, 2000)],
  ])
  (y, expected) = each((800, "p2>p1, 2000"), (1200, "none>p1, 2000"))
  expect trips_of(article, y, [(2000, :scroll(0))], slow_reader) == expected
}

// The map is pinned until 4000, and is alone on the screen from 800 to 1600.
fn with_pinned_map() -> Story {
  story_of("map p1 p2 p3 p4", [
    [
      aside("map", "p1", 0, 800, until: 4000),
      box("p1", 0, 800),
      box("p2", 2400, 800),
      box("p3", 3200, 800),
      box("p4", 4000, 800),
    ],
  ])
}

test "an aside is a trip's target unless it was half in view on the screen that the reader left" {
  (y, expected) = each((3200, "p3>p1, 2000"), (3600, "p3>p1, 2000"), (3601, "p4>map, 2000"))
  expect trips_of(with_pinned_map(), y, [(2000, :scroll(0))], slow_reader) == expected
}

test "then it's the target only if the trip's pauses show nothing else" {
  expect trips_of(with_pinned_map(), 3200, [(2000, :scroll(800))], slow_reader) == "p3>map, 2000"

  // One row of a paragraph is enough, however brief its pause and whenever it comes. This one has
  // too many words for that to be a first reading.
  var article = with_pinned_map()
  article.blocks[1].words = 5000
  expect trips_of(article, 3200, [(2000, :scroll(1200)), (9000, :scroll(799))], slow_reader)
    == "p3>p1, 11000"
  expect trips_of(article, 3200, [(2000, :scroll(799)), (1000, :scroll(1200))], slow_reader)
    == "p3>p1, 3000"
}

test "a map that came along doesn't make a trip of reading new text" {
  (y, count) = each((3200, 0), (4000, 1))
  expect passage_of(with_pinned_map(), y, [(2000, :scroll(0)), (20_000, :show)]).trips.size == count
}

type CardWords = Int where 1 <= it <= 80
type MapWords = Int where 1 <= it <= 200
type CardRows = Int where 1 <= it <= 400
data Scroller { is_aside: Bool, map_words: MapWords, card_words: CardWords, card_rows: CardRows }

// The map is pinned behind two cards, or beside them. The screen shows c1 at 1400, and c2 at 2400.
// At 0 it shows a chart and p0.
fn Scroller.story(self) -> Story {
  pinned = aside("map", "c1", 800, 800, until: 4000)
  behind = box("map", 800, 800, until: 4000)
  var article = story_of("chart p0 map c1 c2", [
    [
      box("chart", 0, 300),
      box("p0", 300, 500),
      if @is_aside { pinned } else { behind },
      box("c1", 1700, @card_rows),
      box("c2", 2700, 200),
    ],
  ])

  article.blocks[2].words = @map_words
  article.blocks[3].words = @card_words
  article
}

fn Scroller.targets(self, y: Int, steps: [(Int, Change)]) -> Text {
  article = @story()
  passage_of(article, y, steps).trips.map(trip => article.blocks[trip.target].id).join(" ")
}

test "going back to a card is a trip just if it was read before, or isn't given time to be read" (
  scroller: Scroller,
) {
  // They then go on by a whole screen, so they need a tenth of a second for each of its words.
  needed_ms = max(scroller.card_words * 100, 1000)
  (start, ms) = (each(0, 1400), each(1000, max(needed_ms - 1, 1000), needed_ms, 20_000))
  target = if scroller.is_aside { "c1" } else { "map" }
  steps: List<(Int, Change)> = [
    (30_000, :scroll(2400)),
    (each(1000, 20_000), :scroll(1400)),
    (ms, :scroll(2400)),
  ]

  expect scroller.targets(start, steps) == if start == 0 and ms >= needed_ms { "" } else { target }
}

test "a pinned map doesn't use up the first graphic that a trip reaches among new text" (
  scroller: Scroller,
) {
  steps: List<(Int, Change)> = [
    (30_000, :scroll(2400)),
    (2000, :scroll(1400)),
    (2000, :scroll(0)),
    (20_000, :show),
  ]

  expect scroller.targets(1400, steps) == "chart"
}

type Rows = Int where 1 <= it <= 2400
type RowsInView = Int where 0 <= it <= 800

test "text was read before just if half of it, or half a screen of it, was in view" (
  height: Rows,
  drawn: RowsInView,
  is_aside: Bool,
  is_from_above: Bool,
) {
  // Nothing else is within a screen of p2.
  p2 = if is_aside { aside("p2", "p1", 2000, height) } else { box("p2", 2000, height) }
  article = story_of("p1 p2 p3", [[box("p1", 0, 100), p2, box("p3", 8000, 800)]])
  half = min(height, 800).ceil_div(2)
  rows = each(min(drawn, height), half - 1, half)
  y = if is_from_above { 1200 + rows } else { 2000 + height - rows }

  // They read there, peek at the end, and come back to read p2.
  followed =
    passage_of(article, y, [(30_000, :scroll(8000)), (2000, :scroll(2000)), (30_000, :show)])
  expect followed.trips.size == if rows >= half { 1 } else { 0 }
}
