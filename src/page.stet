// Where a story's blocks are, and which of them a screen shows. Distances are in CSS pixels, down
// from the top of the page.
part proofs/page

import ./facts

pub const max_pixels = 100_000_000  // Browsers can't lay out a page of even half this height.

pub type Pixels = Int where 0 <= it <= max_pixels
pub type ScreenHeight = Int where 1 <= it <= max_pixels

// A pinned block sticks `offset` below the top of the screen, until its bottom edge reaches
// `until`. That's the end of its section, which has the blocks up to `last` however they shift.
pub data Pin { offset: Pixels = 0, until: Int, last: Size }

pub data Slot {
  top: Int,
  height: Pixels,
  pin: Pin? = none,
  // Whether the blocks after this one move when its height changes. A backdrop pushes nothing.
  pushes: Bool = true,
}

// One slot for each block, in the story's order. Where two overlap, the later one is in front.
pub data Page { slots: List<Slot> }

pub data Screen { y: Pixels, height: ScreenHeight }

pub data Strip { top: Int, bottom: Int }

// A block on a screen, and how many of its rows no other block covers.
pub data Sighting { block: Size, rows: Int }

// Returns the part of the page where the block is drawn, while the page is scrolled to `y`.
pub fn Slot.drawn(self, y: Pixels) -> Strip {
  top = match @pin {
    some(pin) => max(@top, min(y + pin.offset, pin.until - @height))
    none => @top
  }

  Strip { top, bottom: top + @height }
}

pub fn Screen.strip(self) -> Strip { Strip { top: @y, bottom: @y + @height } }

pub fn Strip.overlap(self, other: Strip) -> Int {
  max(min(@bottom, other.bottom) - max(@top, other.top), 0)
}

// Lists the blocks that can be seen on the screen, in the story's order.
pub fn Page.sightings(self, screen: Screen) -> List<Sighting> {
  claim every seen in result {
    seen.block < @slots.size
      and seen.rows > 0
      and seen.rows == facts.rows_in_view(self, screen.y, screen.height, seen.block)
  }

  claim every block in 0..@slots.size {
    result.count(seen => seen.block == block)
      == if facts.is_on_screen(self, screen, block) { 1 } else { 0 }
  }

  claim result.map(seen => Int(seen.block)) == facts.blocks_on(self, screen, 0)

  var uncovered: List<Strip> = [screen.strip()], found = List<Sighting>()
  for block, slot in reverse @slots {
    invariant are_clear_rows(uncovered, self, screen, block)

    invariant every later in 0..@slots.size {
      found.count(seen => seen.block == later)
        == if later >= block and facts.is_on_screen(self, screen, later) { 1 } else { 0 }
    }

    drawn = slot.drawn(screen.y)
    proof overlaps_are_rows_in_view(uncovered, self, screen, block, screen.height)
    proof one_more_block(self, screen, block)
    proof unseen_block_covers_nothing(self, screen.y, screen.height, block)
    if drawn.overlap(screen.strip()) == 0 { continue }
    rows = uncovered.sum(strip => strip.overlap(drawn))
    prove rows == uncovered.sum(
      strip => rows_between(strip, drawn.top, min(drawn.bottom, screen.y + screen.height))
    )
    prove rows == facts.rows_in_view(self, screen.y, screen.height, block)
    if rows > 0 {
      prove (found + [Sighting { block, rows }]).reversed()
        == [Sighting { block, rows }] + found.reversed()
      found.push(Sighting { block, rows })
      uncovered = cut_out(uncovered, drawn)
    }
  }

  found.reverse()
  found
}

fn cut_out(strips: [Strip], hole: Strip) -> List<Strip> {
  proved require hole.top <= hole.bottom
  claim every piece in result {
    any strip in strips { strip.top <= piece.top and piece.bottom <= strip.bottom }
  }

  claim every row: Int {
    strips_on(result, row) == if hole.top <= row < hole.bottom { 0 } else { strips_on(strips, row) }
  }

  var rest = List<Strip>()
  for index, strip in strips {
    invariant every row: Int {
      strips_on(rest, row)
        == if hole.top <= row < hole.bottom { 0 } else { strips_on(strips[..index], row) }
    }

    if strip.top < hole.top {
      rest.push(Strip { ..strip, bottom: min(strip.bottom, hole.top) })
    }

    if strip.bottom > hole.bottom {
      rest.push(Strip { ..strip, top: max(strip.top, hole.bottom) })
    }
  }

  rest
}

// Gives a block a new height, as when its image arrives. The blocks after it move, and a pinned
// section that holds it stretches.
pub fn Page.set_height(edit self, block: Size, height: Pixels) {
  require block < @slots.size
  claim facts.is_shifted(old self, block, height, self)

  before = @slots[block]
  @slots[block].height = height
  if not before.pushes { return }

  growth = height - before.height
  for index, edit slot in @slots {
    if index > block { slot.top += growth }
    if edit slot.pin is some(pin) and block <= pin.last { pin.until += growth }
  }
}

// Finds the place in `other` that has what this page has at `y`.
pub fn Page.same_place(self, y: Int, other: Page) -> Int {
  require @slots.size == other.slots.size
  claim result == facts.place_in(self, y, other)

  block = @slots.find_last_where(slot => slot.top <= y) else return y
  (was, now) = (@slots[block].top, other.slots[block].top)
  if block + 1 == @slots.size { return now + y - was }

  now + (y - was) * (other.slots[block + 1].top - now) / (@slots[block + 1].top - was)
}
