import ./helpers/stories { Entry, band, story_of }

const source = """
  \{"title": "Floods",
   "blocks": [\{"id": "map", "kind": "graphic"}, \{"id": "p1", "kind": "text", "words": 40},
              \{"id": "ad", "kind": "other"}],
   "layouts": \{"phone": \{"map": \{"top": 0, "height": 800, "pin": \{"offset": 50, "until": 2000}},
                         "p1": \{"top": 600.5, "height": 199.5},
                         "ad": \{"top": 800, "height": 0}}}}
  """

test "a story is read with its defaults, and its measurements are rounded" {
  story = parse(source)
  expect story.title == "Floods"
  expect story.blocks.map(block => block.words) == [20, 40, 5]
  expect story.layouts["phone"].slots == [
    Slot { top: 0, height: 800, pin: Pin { offset: 50, until: 2000, last: 2 }, pushes: false },
    Slot { top: 601, height: 200 },
    Slot { top: 800, height: 0 },
  ]
}

fn problem(from: Str, to: Str) -> Text {
  _ = parse(source.replace(from, to)) catch e { return "{e.path} {e.reason}" }
  "no problem"
}

test "a mistake in a story is refused, with its place" {
  expect problem(`"id": "ad"`, `"id": "p1"`) == "blocks[2].id is the id of an earlier block"
  expect problem(`, "words": 40`, "") == "blocks[1].words is needed for text"
  expect problem(`"other"`, `"video"`) == "blocks[2].kind must be text, graphic or other"
  expect problem(`"ad": `, `"ads": `) == "layouts.phone.ads isn't one of the blocks"
  expect problem(`"other"}`, `"other"}, {"id": "x", "kind": "other"}`)
    == "layouts.phone.x is needed"
  expect problem("600.5", "900") == "layouts.phone.ad is above the block before it"
  expect problem("600.5", "1e30") == "layouts.phone.p1.top must be 0 to 100000000"
  expect problem("2000", "700") == "layouts.phone.map.pin.until is above the block's bottom edge"
  expect problem(`"pin"`, `"pinned"`).starts_with("layouts.phone.map.pinned ")
}

const desktop = """
  \{"title": "Floods",
   "blocks": [\{"id": "p1", "kind": "text", "words": 40}, \{"id": "map", "kind": "graphic"},
              \{"id": "p2", "kind": "text", "words": 40}],
   "layouts": \{"wide": \{"p1": \{"top": 0, "height": 400, "left": -10.4, "width": 499.5},
                        "map": \{"top": 0, "height": 800, "left": 500, "width": 700},
                        "p2": \{"top": 400, "height": 400, "left": 0, "width": 0.5}}}}
  """

test "columns are rounded, and may begin left of the page" {
  expect parse(desktop).layouts["wide"].slots.map(slot => (Int(slot.left), slot.width()))
    == [(-10, 500), (500, 700), (0, 1)]
}

fn desktop_problem(from: Str, to: Str) -> Text {
  _ = parse(desktop.replace(from, to)) catch e { return "{e.path} {e.reason}" }
  "no problem"
}

test "a layout has columns for all of its blocks or none" {
  expect desktop_problem(`, "left": -10.4, "width": 499.5`, "") == "layouts.wide.p1.left is needed"
  expect desktop_problem(`, "width": 700`, "") == "layouts.wide.map.width is needed"
  expect problem(`"height": 0`, `"height": 0, "width": 5`) == "layouts.phone.map.left is needed"
  expect desktop_problem("0.5", each("0.4", "100000001"))
    == "layouts.wide.p2.width must be 1 to 100000000"
  expect desktop_problem("-10.4", each("-100000001", "100000001"))
    == "layouts.wide.p1.left must be -100000000 to 100000000"
}

test "the rules on order, backdrops and sections pass over an absent block" {
  lacking = source.replace(`{"top": 600.5, "height": 199.5}`, "null")
  (top, pushes) = each(("800", true), ("700", false))
  slots = parse(lacking.replace(`"top": 800`, `"top": ` + top)).layouts["phone"].slots
  expect slots.map(slot => slot.role) == [:flow, :absent, :flow]
  expect slots[0].pushes == pushes and slots[0].pin?.last == 2
  expect parse(lacking.replace(`"top": 0`, `"top": 801`)) fails json.Error {
    path: "layouts.phone.ad",
    ..,
  }
}

test "an absent block needs no columns, but a layout needs a block" {
  expect desktop_problem(`{"top": 0, "height": 800, "left": 500, "width": 700}`, "null")
    == "no problem"
  expect problem(`"layouts": {`, `"layouts": {"none": {"map": null, "p1": null, "ad": null}, `)
    == "layouts.none needs at least one block"
}

test "an aside has to be beside a block of its layout that isn't one, in a layout with columns" {
  refusal = "layouts.wide.map.beside must be a block of this layout that isn't an aside"
  expect desktop_problem("700", `700, "beside": ` + each(`"map"`, `"p9"`)) == refusal
  expect desktop_problem("700", `700, "beside": 1`).starts_with("layouts.wide.map.beside ")
  expect problem(`"height": 0`, `"height": 0, "beside": "p1"`)
    == "layouts.phone.ad.beside needs a layout with left and width"

  (from, to) = each(
    ("0.5", `0.5, "beside": "p1"`),
    (`{"top": 400, "height": 400, "left": 0, "width": 0.5}`, "null"),
  )
  expect parse(desktop.replace("700", `700, "beside": "p2"`).replace(from, to)) fails json.Error {
    path: "layouts.wide.map.beside",
    ..,
  }
}

test "the rules on order and backdrops pass over an aside" {
  map = `"beside": "p1", "top": ` + each("0", "200", "9000") + `, "height": 800`
  slots = parse(desktop.replace(`"top": 0, "height": 800`, map)).layouts["wide"].slots
  expect slots.map(slot => (slot.role, slot.pushes))
    == [(:flow, true), (:aside(0), false), (:flow, true)]
}

// A page of three blocks, at 0, 400 and 800, and a pinned aside that's listed first.
fn with_pinned_aside(beside: Str, top: Int, until: Int) -> Page {
  box = (`"left": 0, "width": 9, "height": 400`)
  parse("""
    \{"title": "", "blocks": [\{"id": "map", "kind": "graphic"}, \{"id": "a", "kind": "other"},
      \{"id": "b", "kind": "other"}, \{"id": "c", "kind": "other"}],
    "layouts": \{"wide": \{"a": \{"top": 0, {box}}, "b": \{"top": 400, {box}}, "c": \{"top": 800, {box}},
      "map": \{"top": {top}, {box}, "beside": "{beside}", "pin": \{"until": {until}}}}}}
    """).layouts["wide"]
    .into_owned()
}

// Returns how far the aside's top and its section's end move, when each block in turn grows by 1.
fn aside_moves(page: Page) -> List<(Int, Int)> {
  List.filled_by(page.slots.size, block => {
    var shifted = copy page
    shifted.set_height(block, 401)
    (was, now) = (page.slots[0], shifted.slots[0])
    (now.top - was.top, (now.pin?.until else 0) - (was.pin?.until else 0))
  })
}

test "a pinned aside moves with its block's top, and its section stretches with the blocks in it" {
  expect aside_moves(with_pinned_aside("b", 400, 800)) == [(0, 0), (1, 1), (0, 1), (0, 0)]
  expect aside_moves(with_pinned_aside("a", 400, 801)) == [(0, 0), (0, 1), (0, 1), (0, 1)]
  expect aside_moves(with_pinned_aside("c", 0, 400)) == [(0, 0), (1, 1), (1, 1), (0, 0)]
}

expect parse(`{"title": "", "blocks": [], "layouts": {}}`) fails json.Error { path: "blocks", .. }

type Few = Int where 0 <= it <= 3

// A block and the gap above it. A pinned one sticks until the end of the block `pinned_for` later.
data Box { gap: Few, height: Few, pinned_for: Few? }

// Stacks the blocks as a browser would, and returns each one's top and the end of its section.
fn stack(boxes: [Box]) -> List<(Int, Int?)> {
  bottoms = List.filled_by(boxes.size, n => boxes[..n + 1].sum(box => 100 * (box.gap + box.height)))
  List.filled_by(
    boxes.size,
    n => (
      bottoms[n] - 100 * boxes[n].height,
      boxes[n].pinned_for.map(count => bottoms[min(n + count, boxes.size - 1)]),
    ),
  )
}

fn measured(boxes: [Box]) -> Page {
  var entries = List<Entry>()
  for n, (top, until) in stack(boxes) {
    entries.push(band("b{n}", top, 100 * boxes[n].height, until))
  }

  story_of(entries.map(entry => entry.id).join(" "), [entries]).layouts["a"].into_owned()
}

test "after any shifts, the page is as a browser would stack it" (
  first: Box,
  rest: List<Box>,
  shifts: List<(u8, Few)>,
) {
  // Measurements can't say if a block with no height, at the very end of a section, is in it.
  var boxes = ([first] + rest).map(box => Box { ..box, height: max(box.height, 1) })
  var shifted = measured(boxes)
  for (pick, height) in shifts {
    block = Int(pick) % boxes.size
    boxes[block].height = height
    shifted.set_height(block, 100 * height)
    expect shifted.slots.map(slot => (slot.top, slot.pin?.until)) == stack(boxes)
  }
}
