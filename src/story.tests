const source = """
  \{"title": "Floods",
   "blocks": [\{"id": "map", "kind": "graphic"}, \{"id": "p1", "kind": "text", "words": 40},
              \{"id": "ad", "kind": "other"}],
   "layouts": \{"phone": \{"map": \{"top": 0, "height": 800, "pin": \{"offset": 50, "until": 2000}},
                         "p1": \{"top": 600.5, "height": 199.5},
                         "ad": \{"top": 800, "height": 0}}}}
  """

test "a story is read with its defaults, and its measurements are rounded" {
  story = parse(source)
  expect story.title == "Floods"
  expect story.blocks.map(block => block.words) == [20, 40, 5]
  expect story.layouts["phone"].slots == [
    Slot { top: 0, height: 800, pin: Pin { offset: 50, until: 2000 }, pushes: false },
    Slot { top: 601, height: 200 },
    Slot { top: 800, height: 0 },
  ]
}

fn problem(from: Str, to: Str) -> Text {
  _ = parse(source.replace(from, to)) catch e { return "{e.path} {e.reason}" }
  "no problem"
}

test "a mistake in a story is refused, with its place" {
  expect problem(`"id": "ad"`, `"id": "p1"`) == "blocks[2].id is the id of an earlier block"
  expect problem(`, "words": 40`, "") == "blocks[1].words is needed for text"
  expect problem(`"other"`, `"video"`) == "blocks[2].kind must be text, graphic or other"
  expect problem(`"ad": `, `"ads": `) == "layouts.phone.ads isn't one of the blocks"
  expect problem(`"other"}`, `"other"}, {"id": "x", "kind": "other"}`)
    == "layouts.phone.x is needed"
  expect problem("600.5", "900") == "layouts.phone.ad is above the block before it"
  expect problem("600.5", "1e30") == "layouts.phone.p1.top must be 0 to 100000000"
  expect problem("2000", "700") == "layouts.phone.map.pin.until is above the block's bottom edge"
  expect problem(`"pin"`, `"pinned"`).starts_with("layouts.phone.map.pinned ")
}

expect parse(`{"title": "", "blocks": [], "layouts": {}}`) fails json.Error { path: "blocks", .. }
