import ./places

// A paragraph, a graphic that's pinned behind two cards, and a last paragraph.
fn scroller() -> Page {
  Page {
    slots: [
      Slot { top: 0, height: 500 },
      Slot { top: 500, height: 800, pin: Pin { until: 3000, last: 3 }, pushes: false },
      Slot { top: 1000, height: 200 },
      Slot { top: 2000, height: 200 },
      Slot { top: 3000, height: 500 },
    ],
  }
}

// The area of one row, in a layout without columns.
const row_area = end_column - first_column

// Lists each block on the screen, with its rows in view.
fn seen(page: Page, y: Pixels) -> List<(Int, Int)> {
  page.sightings(Screen { y, height: 800 }).map(each => (Int(each.block), each.area / row_area))
}

test "a graphic scrolls in, stays pinned under the text, and scrolls away" {
  expect seen(scroller(), 0) == [(0, 500), (1, 300)]
  expect seen(scroller(), 1200) == [(1, 800)]
  expect seen(scroller(), 1700) == [(1, 600), (3, 200)]
  expect seen(scroller(), 2700) == [(1, 300), (4, 500)]
  expect seen(scroller(), 3500) == []
}

test "a graphic can be pinned below a header" {
  slot = Slot { top: 500, height: 300, pin: Pin { offset: 60, until: 3000, last: 0 } }
  expect slot.drawn(1000) == Strip { top: 1060, bottom: 1360 }
}

test "a block that grows pushes what's after it, and stretches its pinned section" {
  var page = scroller()
  page.set_height(2, 600)
  expect page.slots.map(slot => slot.top) == [0, 500, 1000, 2400, 3400]
  expect page.slots[1].pin == Pin { until: 3400, last: 3 }

  page.set_height(2, 200)
  expect page == scroller()
}

test "a pinned section moves with a block above it, and not with one below" {
  var page = scroller()
  page.set_height(0, 100)
  page.set_height(4, 900)
  expect page.slots[1]
    == Slot { top: 100, height: 800, pin: Pin { until: 2600, last: 3 }, pushes: false }
}

test "a backdrop that changes height moves nothing" {
  var page = scroller()
  page.set_height(1, 400)
  expect page.slots.map(slot => slot.top) == [0, 500, 1000, 2000, 3000]
  expect seen(page, 1200) == [(1, 400)]
}

type Small = Int where 0 <= it <= 40

test "each row of the screen belongs to the last block that's drawn on it" (
  boxes: List<(Small, Small, Small?)>,
  y: Small,
) {
  page = Page {
    slots: boxes.map(((top, height, until)) => Slot {
      top,
      height,
      pin: until.map(end => Pin { until: end, last: 0 }),
    }),
  }

  var rows = List.filled(boxes.size, 0)
  for row in y..y + 12 {
    front = boxes.find_last_where(((top, height, until)) => {
      var start = Int(top)
      while start < y and start + height < (until else 0) { start += 1 }
      start <= row < start + height
    })

    if front is some(block) { rows[block] += 1 }
  }

  var expected = List<Sighting>()
  for block, count in rows {
    if count > 0 { expected.push(Sighting { block, area: count * row_area }) }
  }

  expect page.sightings(Screen { y, height: 12 }) == expected
}

type Edge = i32 where -4 <= it <= 4
type Breadth = i32 where 1 <= it <= 6
type Rows = Int where 0 <= it <= 12

test "each pixel of the screen belongs to the last block that's drawn on it" (
  boxes: List<(Rows, Rows, Edge, Breadth)>,
  y: Rows,
) {
  slots = boxes.map(((top, height, left, width)) => Slot { top, height, left, right: left + width })
  var areas = List.filled(boxes.size, 0)
  for row in y..y + 8 {
    for column in -4..10 {
      front = boxes.find_last_where(
        ((top, height, left, width)) => top <= row < top + height and left <= column < left + width
      )
      if front is some(block) { areas[block] += 1 }
    }
  }

  expected = List.filled_by(areas.size, block => Sighting { block, area: areas[block] })
  expect Page { slots }.sightings(Screen { y, height: 8 }) == expected.filter(each => each.area > 0)
}

test "a place in the story is followed through a shift" {
  var shifted = scroller()
  shifted.set_height(0, 1000)
  expect [0, 250, 500, 2100, 4000].map(y => places.same_place(scroller(), y, shifted))
    == [0, 500, 1000, 2600, 4500]
}
