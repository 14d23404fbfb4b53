import ./helpers/samples { block, floods, visit }

fn on_screen(frame: Frame) -> Text {
  blocks = floods().blocks
  frame.page.sightings(frame.screen).map(seen => blocks[seen.block].id).join(" ")
}

test "a late image changes what's on the screen, with no scroll" {
  replayed = frames(floods(), visit(3000, [(10, :shift(block("photo"), 600))]))
  expect replayed.map(frame => on_screen(frame)) == ["p6 map", "photo p6"]
}

test "a resize keeps the shifts, unless it changes the layout" {
  replayed = frames(
    floods(),
    visit(3000, [
      (10, :shift(block("photo"), 600)),
      (10, :resize(500, none)),
      (10, :resize(700, "phone")),
      (10, :resize(400, "wide")),
      (10, :scroll(1300)),
    ]),
  )

  expect replayed[2..].map(frame => on_screen(frame)) == ["photo", "photo p6", "p7 p8", "p5 p6"]
}

test "each frame lasts until the next event" {
  replayed = frames(floods(), visit(0, [(10, :hide), (20, :hide), (30, :show), (40, :scroll(5))]))
  expect replayed.map(frame => frame.ms) == [10, 20, 30, 40, 0]
  expect replayed.map(frame => frame.visible_ms()) == [10, 0, 0, 40, 0]
}

// The ad is the last block in the map's pinned section.
const ends_in_an_ad = """
  \{"title": "", "blocks": [
    \{"id": "map", "kind": "graphic"}, \{"id": "ad", "kind": "other"},
    \{"id": "after", "kind": "text", "words": 50}],
  "layouts": \{"phone": \{
    "map": \{"top": 0, "height": 800, "pin": \{"until": 2400}},
    "ad": \{"top": 2100, "height": 300}, "after": \{"top": 2400, "height": 800}}}}
  """

test "a pinned section stretches back when its last block collapses and grows again" {
  refilled = visit(1600, [(10, :shift(1, 0)), (10, :shift(1, 300))])
  frame = frames(story.parse(ends_in_an_ad), refilled)[2]
  expect frame.page.slots[0].drawn(frame.screen.y).top == frame.screen.y
}
