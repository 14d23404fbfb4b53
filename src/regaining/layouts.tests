// Where a reader's place is after a change of layout, or among asides, and that they may go there.
import ../events { Change }
import ../helpers/readers { passage_of, slow_reader, trips_of }
import ../helpers/samples { Wait, with_ads, with_note }
import ../helpers/stories { Entry, aside, box, lacks, story_of }
import ../places
import ../story { Story }

// Checks that `place` is just where the reader's text is after the steps, however late they go
// there.
fn expect_place(article: Story, y: Int, steps: [(Int, Change)], place: Int) {
  (beyond, count) = each((0, 0), (266, 0), (267, 1))
  back = (each(1500, 30_000), Change.scroll(place - beyond))
  expect passage_of(article, y, steps + [back], slow_reader).trips.size == count
}

test "a place is regained whether the block after it comes or goes" {
  expect_place(with_ads(), 1100, [(2000, :resize(800, "b"))], 600)

  article = story_of("p1 p2 ad p3", [
    [box("p1", 0, 2000), box("p2", 2000, 800), lacks("ad"), box("p3", 2800, 800)],
    [box("p1", 0, 1000), box("p2", 1000, 800), box("ad", 1800, 800), box("p3", 2600, 800)],
  ])

  expect_place(article, 2400, [(2000, :resize(800, "b"))], 1400)
}

test "if the reader's text has gone, their place is where the story goes on or ends" {
  (y, place) = each((2100, 1500), (4100, 2000))
  expect_place(with_ads(), y, [(2000, :resize(800, "b"))], place)
}

test "a place is regained in a block that becomes an aside, wherever it's listed" {
  article = story_of("p1 p2 chart p3", [
    [box("p1", 0, 2000), box("p2", 2000, 2000), box("chart", 4000, 1200), box("p3", 5200, 800)],
    [
      box("p1", 0, 2000),
      box("p2", 2000, 2000),
      aside("chart", "p2", 2000, 600),
      box("p3", 4000, 800),
    ],
  ])

  (y, place) = each((4200, 2100), (3700, 1700))
  expect_place(article, y, [(2000, :resize(800, "b"))], place)
}

test "a place is regained in an aside that a shift or a resize parts from its text" {
  expect_place(with_note(), 2000, [(2000, :resize(800, "b"))], 1000)
}

test "a place is regained in an aside even if the browser follows the text beside it" {
  expect_place(with_note(), 2000, [(2000, :shift(2, 900)), (16, :scroll(2500))], 2000)
}

test "a pinned aside that's stuck beside text doesn't hold the reader's place" {
  expect_place(with_note(until: 4400), 2000, [(2000, :shift(2, 900)), (16, :scroll(2500))], 2500)
}

test "a pinned aside holds the reader's place if it's all that they can see" {
  article = story_of("map p1 p2", [
    [aside("map", "p1", 1000, 800, until: 4200), box("p1", 1000, 800), box("p2", 3400, 800)],
    [box("map", 1000, 800), box("p1", 1800, 800), box("p2", 2600, 800)],
  ])

  (y, layout, place) = each((2200, "b", 1000), (2200, "a", 2200), (1600, "b", 2000))
  expect_place(article, y, [(2000, :resize(800, layout)), (16, :scroll(max(y, place)))], place)
}

test "an aside's own shift carries nothing away" {
  expect_place(with_note(), 2000, [(2000, :shift(1, each(0, 1100, 3000)))], 2000)
}

test "a place is regained in the first of two blocks that were side by side" {
  article = story_of("p0 chart map", [
    [box("p0", 0, 2000), box("chart", 2000, 900), box("map", 2000, 900, left: 500)],
    [box("p0", 0, 1000), box("chart", 1000, 900), box("map", 1900, 900)],
  ])

  expect_place(article, 2300, [(2000, :resize(800, "b"))], 1300)
}

// What a layout makes of a block. An aside is beside the first or the last block in the flow.
type Casting = flow | aside(is_late: Bool) | absent
type Tall = Int where 1 <= it <= 12
data Placement { casting: Casting, hundreds: Tall }

// Stacks the blocks as a browser would. Returns the layout, and each block's top if it has one.
fn stacked(entries: [Placement], aside_width: Int) -> (List<Entry>, List<Int?>) {
  flow_top = List.filled_by(
    entries.size + 1,
    n => 900
      + entries[..n].sum(entry => if entry.casting is :flow { entry.hundreds * 100 } else { 0 }),
  )
  var layout: List<Entry> = [box("first", 0, 900), box("last", flow_top[entries.size], 900)]
  var tops = List<Int?>()
  for n, entry in entries {
    (id, height) = ("p{n}", entry.hundreds * 100)
    match entry.casting {
      :flow => {
        tops.push(flow_top[n])
        layout.push(box(id, flow_top[n], height))
      }
      :aside(is_late) => {
        top = if is_late { flow_top[entries.size] } else { 0 }
        tops.push(top)
        layout.push(aside(id, if is_late { "last" } else { "first" }, top, height, aside_width))
      }
      :absent => {
        tops.push(none)
        layout.push(lacks(id))
      }
    }
  }

  (layout, tops)
}

// Up to seven tenths of the screen above the start of a block, or nine tenths of the way through
// it.
type Tenths = Int where -7 <= it <= 9

type Pick = Int where 0 <= it <= 3

test "following any block through a change of layout is never a trip" (
  blocks: [(Placement, Placement); 4],
  followed: Pick,
  tenths: Tenths,
  waits: (Wait, Wait),
) {
  (before, after) = (blocks.map(both => both.0), blocks.map(both => both.1))

  // The asides are narrower in the new layout, which is why the heights differ.
  ((from, old_tops), (to, new_tops)) = (stacked(before, 700), stacked(after, 300))
  (some(was), some(now)) = (old_tops[followed], new_tops[followed]) else return
  (old_depth, new_depth) = if tenths <= 0 {
    (tenths * 80, tenths * 80)
  } else {
    (tenths * 10 * before[followed].hundreds, tenths * 10 * after[followed].hundreds)
  }

  if was + old_depth < 0 { return }

  article = story_of("first p0 p1 p2 p3 last", [from, to])
  (y, goal) = (was + old_depth, max(now + new_depth, 0))
  expect trips_of(
    article,
    y,
    [(2000, :resize(800, "b")), (waits.0.ms, :scroll((y + goal) / 2)), (waits.1.ms, :scroll(goal))],
    slow_reader,
  ) == "no trips"
}

test "a place in what's now the last block is as far through it" {
  expect_place(with_ads(), 3200, [(2000, :resize(800, "b"))], 1600)
}

type Hundreds = Int where 0 <= it <= 9

// A story that ends with p2, and with a map that may stay pinned for some way below that.
data Ending { top: Tall, height: Tall, overhang: Hundreds }

fn Ending.layout(self) -> List<Entry> {
  (top, height) = (@top * 400, @height * 400)
  map = aside("map", "p1", 0, 100, until: top + height + @overhang * 400)
  [box("p1", 0, top), map, box("p2", top, height)]
}

type Part = block | overhang | comments
type TenthsThrough = Int where 0 <= it <= 9

fn Ending.place(self, within: Part, tenths: Int) -> Int {
  match within {
    :block => @top * 400 + @height * 40 * tenths
    :overhang => (@top + @height) * 400 + @overhang * 40 * tenths
    :comments => (@top + @height + @overhang) * 400 + tenths * 100
  }
}

test "a place in the last block or below it is followed through any change, and can be regained" (
  before: Ending,
  after: Ending,
  within: Part,
  tenths: TenthsThrough,
  wait: Wait,
) {
  if within is :overhang and before.overhang == 0 { return }

  article = story_of("p1 map p2", [before.layout(), after.layout()])
  y = before.place(within, tenths)
  (change, now) = each(
    (Change.resize(800, "b"), after),
    (Change.shift(2, after.height * 400), Ending { ..before, height: after.height }),
  )

  goal = now.place(within, tenths)
  steps: List<(Int, Change)> = [(2000, change), (wait.ms, :scroll(goal))]
  expect trips_of(article, y, steps, slow_reader) == "no trips"

  frames = passage_of(article, y, steps).frames
  expect places.same_place(frames[0].page, y, frames[1].page) == goal
}
