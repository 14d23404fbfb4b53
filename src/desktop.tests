// Whole visits to stories with columns, asides and absent blocks.
import ./events { Change }
import ./marks { Outcome }
import ./motion
import ./passage
import ./helpers/readers { passage_of, slow_reader, trips_of, usual }
import ./helpers/samples { Action, Wait, with_ads, with_note }
import ./stillness
import ./helpers/stories { aside, box, lacks, story_of }
import ./story { Story }

test "a block is only covered where a later one overlaps it both ways" {
  (left, expected) = each((700, [4000, 10_000]), (350, [2333, 11_667]))
  article = story_of("map p1", [[box("map", 0, 800, width: 700), box("p1", 0, 800, left)]])
  expect passage_of(article, 0, [(12_000, :show)]).marks.map(mark => Int(mark.ms)) == expected
}

test "the largest block goes by area" {
  (width, expected) = each((599, "p3>p1, 2000"), (601, "p3>p2, 2000"))
  article = story_of("p1 p2 p3", [
    [box("p1", 0, 600, width: 200), box("p2", 600, 200, width: width), box("p3", 800, 800)],
  ])
  expect trips_of(article, 800, [(2000, :scroll(0))], slow_reader) == expected
}

test "half in view is half of a block's area, or half of its width times the screen's height" {
  (left, expected) = each((250, "p2>map, 2000"), (249, "p2>p1, 2000"))
  article = story_of("map p1 p2", [
    [box("map", 0, each(400, 2000)), box("p1", 0, 2000, left), box("p2", 2000, 800)],
  ])
  expect trips_of(article, 2000, [(2000, :scroll(0))], slow_reader) == expected
}

// The sample story, with the same columns for all the blocks of each layout.
fn floods_in_columns(phone: Str, wide: Str) -> Story {
  (first, some(second)) = samples.story_json.cut_text(`"wide"`) else panic("there's a wide layout")
  story.parse(
    first.replace(`"top"`, phone + `"top"`) + `"wide"` + second.replace(`"top"`, wide + `"top"`)
  )
}

test "giving all the blocks the same columns changes nothing" (actions: List<(Wait, Action)>) {
  visit = samples.visit(0, samples.steps_of(actions))
  article = floods_in_columns(each("", `"left": 8, "width": 377, `), `"left": -3, "width": 1201, `)
  (plain, ruled) =
    (passage.follow(samples.floods(), visit, usual), passage.follow(article, visit, usual))
  expect (ruled.marks, ruled.trips, ruled.stops, ruled.spans)
    == (plain.marks, plain.trips, plain.stops, plain.spans)
}

test "a resize that only changes the blocks' widths leaves the screen still" {
  article = story_of("p1", [[box("p1", 0, 800)], [box("p1", 0, 800, width: 900)]])
  expect stillness.is_still(passage_of(article, 100, [(500, :resize(800, "b"))]).frames, 1)
}

test "a block earns nothing while its layout lacks it, even if it's shifted" {
  followed = passage_of(with_ads(), 2000, [
    (3000, :resize(800, "b")),
    (0, :shift(2, 900)),
    (0, :scroll(each(0, 1200))),
  ])
  expect followed.marks[2].ms == 3000
}

test "a block is absent only if none of the visit's layouts has it, however briefly" {
  article = story_of("p1 ad p2", [
    [box("p1", 0, 0), lacks("ad"), box("p2", 0, 800)],
    [box("p1", 0, 0), box("ad", 0, 0), box("p2", 0, 800)],
  ])
  expect passage_of(article, 0, []).marks.map(mark => mark.outcome) == [:jumped, :absent, :skimmed]

  glimpse: List<(Int, Change)> = [
    (0, :hide),
    (0, :resize(800, "b")),
    (0, :resize(800, "a")),
    (0, :show),
  ]
  expect passage_of(article, 0, glimpse).marks[1].outcome == :jumped
}

test "shifting an absent block excuses no scroll, and is forgotten by the next layout" {
  frames = passage_of(with_ads(), 0, [
    (0, :resize(800, "b")),
    (900, :shift(2, 5)),
    (0, :resize(800, "a")),
  ]).frames
  expect frames[2].page == frames[1].page and not frames[2].is_rearranged
  expect frames[3].page == frames[0].page
}

test "a browser may scroll up because the last block has gone" {
  article = story_of("p1 foot", [
    [box("p1", 0, 2000), box("foot", 2000, 1000)],
    [box("p1", 0, 2000), lacks("foot")],
  ])
  is_scroll_first = each(false, true)
  trip = if is_scroll_first { "foot>p1, 2016" } else { "foot>p1, 2000" }
  (y, expected) = each((1200, "no trips"), (900, trip))
  var pair: List<Change> = [:resize(800, "b"), :scroll(y)]
  if is_scroll_first { pair.reverse() }
  expect trips_of(article, 2200, [(2000, pair[0]), (16, pair[1])], slow_reader) == expected
}

test "a browser may scroll down to the block after one that has gone" {
  article = story_of("ad p1", [
    [box("ad", 0, 400), box("p1", 400, 800)],
    [lacks("ad"), box("p1", 900, 800)],
  ])
  frames = passage_of(article, 0, [(2000, :resize(800, "b")), (16, :scroll(500))]).frames
  expect motion.own_moves(frames) == [0, 0, 0, 0]
}

test "a block that every layout lacks changes nothing for the others" (
  actions: List<(Wait, Action)>,
) {
  source = samples.story_json
    .replace(`"words": 50}],`, `"words": 50}, {"id": "x", "kind": "other"}],`)
    .replace(`"p1": `, `"x": null, "p1": `)
  visit = samples.visit(0, samples.steps_of(actions))
  (plain, padded) = (
    passage.follow(samples.floods(), visit, usual),
    passage.follow(story.parse(source), visit, usual),
  )
  expect padded.marks[..plain.marks.size] == plain.marks
  expect (padded.trips, padded.stops, padded.spans) == (plain.trips, plain.stops, plain.spans)
}

test "a map that's pinned beside the text earns attention, and is read" {
  article = story_of("p1 p2 map", [
    [box("p1", 0, 800), box("p2", 800, 800), aside("map", "p1", 0, 800, until: 1600)],
  ])
  followed = passage_of(article, 0, [(14_000, :scroll(800)), (12_000, :show)])
  expect followed.marks.map(mark => (Int(mark.ms), mark.outcome))
    == [(10_000, :read), (10_000, :read), (8000, :read)]
}

type Pick = Int where 0 <= it <= 3
type Hundreds = Int where 0 <= it <= 9

test "after any shifts, an aside is where a browser would put it, wherever it's listed" (
  listed: Pick,
  beside: Pick,
  shifts: List<(Pick?, Hundreds)>,
) {
  var ids: List<Text> = ["p0", "p1", "p2", "p3"], heights = [400; 4]
  entries = List.filled_by(4, n => box(ids[n], n * 400, 400))
    + [aside("map", ids[beside], beside * 400 + 50, 300, until: min(beside + 2, 4) * 400)]
  ids.insert(listed + each(0, 1), "map")
  article = story_of(ids.join(" "), [entries])

  var page = article.layouts["a"].into_owned()
  for (pick, hundreds) in shifts {
    if pick is some(n) { heights[n] = hundreds * 100 }
    page.set_height(article.positions[if pick is some(n) { "p{n}" } else { "map" }], hundreds * 100)

    for n in 0..4 {
      expect page.slots[article.positions["p{n}"]].top == heights[..n].sum()
    }

    map = page.slots[article.positions["map"]]
    expect (map.top, map.pin?.until)
      == (heights[..beside].sum() + 50, heights[..min(beside + 2, 4)].sum())
  }
}

test "a block that's an aside in any of a visit's layouts makes no other block jumped" {
  article = story_of("p1 p2 map", [
    [box("p1", 0, 800), box("p2", 800, 800), box("map", 1600, 800)],
    [box("p1", 0, 800), box("p2", 800, 800), aside("map", "p1", 0, 800)],
  ])

  (layout, outcome) = each(("a", Outcome.jumped), ("b", Outcome.unreached))
  followed = passage_of(article, 1600, [(2000, :hide), (0, :resize(800, layout))])
  expect followed.marks.map(mark => mark.outcome) == [outcome, outcome, :read]
}

test "an aside can itself be jumped" {
  expect passage_of(with_note(), 3200, []).marks[1].outcome == :jumped
}

test "an aside is never a trip's origin" {
  article = story_of("p1 p2 note", [
    [box("p1", 0, 800), box("p2", 800, 100), aside("note", "p2", 800, 2000)],
  ])
  (y, expected) = each((800, "p2>p1, 2000"), (1200, "none>p1, 2000"))
  expect trips_of(article, y, [(2000, :scroll(0))], slow_reader) == expected
}

// The map is pinned until 4000, and is alone on the screen from 800 to 1600.
fn with_pinned_map() -> Story {
  story_of("map p1 p2 p3 p4", [
    [
      aside("map", "p1", 0, 800, until: 4000),
      box("p1", 0, 800),
      box("p2", 2400, 800),
      box("p3", 3200, 800),
      box("p4", 4000, 800),
    ],
  ])
}

test "an aside is a trip's target unless it was half in view on the screen that the reader left" {
  (y, expected) = each((3200, "p3>p1, 2000"), (3600, "p3>p1, 2000"), (3601, "p4>map, 2000"))
  expect trips_of(with_pinned_map(), y, [(2000, :scroll(0))], slow_reader) == expected
}

test "an aside that came along is a trip's target only if its pauses show nothing else" {
  expect trips_of(with_pinned_map(), 3200, [(2000, :scroll(800))], slow_reader) == "p3>map, 2000"

  // One row of a paragraph is enough, however brief its pause and whenever it comes. This one has
  // too many words for that to be a first reading.
  var article = with_pinned_map()
  article.blocks[1].words = 5000
  expect trips_of(article, 3200, [(2000, :scroll(1200)), (9000, :scroll(799))], slow_reader)
    == "p3>p1, 11000"
  expect trips_of(article, 3200, [(2000, :scroll(799)), (1000, :scroll(1200))], slow_reader)
    == "p3>p1, 3000"
}

test "a map that came along doesn't make a trip of reading new text" {
  (y, count) = each((3200, 0), (4000, 1))
  expect passage_of(with_pinned_map(), y, [(2000, :scroll(0)), (20_000, :show)]).trips.size == count
}
