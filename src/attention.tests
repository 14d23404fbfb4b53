import ./events { Change }
import ./motion
import ./page { Pixels }
import ./replay
import ./helpers/samples { block, floods, visit }
import ./story { Block, Kind }

// Readers go idle after a minute.
fn looks_of(y: Pixels, steps: [(Int, Change)]) -> List<Look> {
  frames = replay.frames(floods(), visit(y, steps))
  looks(floods(), frames, motion.own_moves(frames), 60_000)
}

fn shares_at(y: Pixels, ms: Int) -> Text {
  blocks = floods().blocks
  looks_of(y, [(ms, :hide)])[0].shares.map(share => "{blocks[share.block].id}={share.ms}").join(" ")
}

test "time is shared by the words in view" {
  expect shares_at(0, 9000) == "p1=4500 p2=4500"
  expect shares_at(300, 7250) == "p1=1250 p2=5000 chart=1000"

  // The card has 30 words, and covers a quarter of the map's 20.
  expect shares_at(3900, 4500) == "map=1500 card1=3000"
  expect shares_at(9000, 4500) == ""
}

test "only a graphic's words are capped, and only while its layout pins it" {
  (kind, words, is_pinned, counted) = each(
    (Kind.graphic, 150, true, 20),
    (Kind.graphic, 8, true, 8),
    (Kind.graphic, 150, false, 150),
    (Kind.text, 150, true, 150),
    (Kind.other, 150, true, 150),
  )

  // The map is always pinned on the phone. The reader turns to the wide layout, where it fills the
  // screen.
  wide_pin = `, "pin": {"until": 2900}`
  var article =
    story.parse(samples.story_json.replace(wide_pin, if is_pinned { wide_pin } else { "" }))
  article.blocks[block("map")] = Block { id: "map", kind, words }
  frames = replay.frames(article, visit(1700, [(0, :resize(400, "wide")), (9, :hide)]))
  expect look_at(article, frames[1], 9, turn: 0).milliwords == counted * 1000
}

expect [0, 1, 3].map(turn => split(10, [1, 1, 1], turn)) == [[3, 3, 4], [3, 4, 3], [4, 3, 3]]

expect split(10_000_000_000_000, [1_000_000_000, 1_000_000_000], turn: each(0, 1))
  == [5_000_000_000_000, 5_000_000_000_000]

test "a hidden tab earns nothing" {
  expect looks_of(0, [(1000, :hide), (50_000, :show), (2000, :hide)]).map(look => look.shared_ms())
    == [1000, 0, 2000, 0]
}

test "an idle reader is woken by their own scroll or return, and not by the page" {
  all = looks_of(3000, [
    (50_000, :shift(block("ad"), 300)),
    (0, :scroll(2900)),
    (50_000, :scroll(2910)),
    (70_000, :hide),
    (10, :show),
    (5000, :hide),
  ])

  expect all.map(look => look.present_ms) == [50_000, 0, 10_000, 60_000, 0, 5000, 0]
}

// What each block earns while the screen stays at `y`, and the page reports that every `ms`.
fn earned_at(y: Pixels, count: Int, ms: Int) -> List<Int> {
  var earned = List.filled(floods().blocks.size, 0)
  for look in looks_of(y, List.filled(count, (ms, Change.scroll(y)))) {
    for share in look.shares { earned[share.block] += share.ms }
  }

  earned
}

test "a pinned graphic gets its third when the page reports 125 times a second" {
  expect 7990 <= earned_at(3900, count: 3000, ms: 8)[block("map")] <= 8010
}

type Place = Int where 0 <= it <= 6600
type ReportMs = Int where 1 <= it <= 30
type Reports = Int where 1 <= it <= 2000

test "rounding doesn't add up, however often the page reports" (
  y: Place,
  count: Reports,
  ms: ReportMs,
) {
  at_once = earned_at(y, 1, count * ms)
  for index, earned in earned_at(y, count, ms) { expect (earned - at_once[index]).abs() <= 10 }
}
