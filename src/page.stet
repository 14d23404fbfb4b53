// Where a story's blocks are, and which of them a screen shows. Distances are in CSS pixels, down
// from the top of the page and across from its left.
part proofs/page

import ./facts

pub const max_pixels = 100_000_000  // Browsers can't lay out a page of even half this height.

pub type Pixels = Int where 0 <= it <= max_pixels
pub type ScreenHeight = Int where 1 <= it <= max_pixels

// A screen shows all of these. They're small, since each shift copies the page.
pub const first_column = -100_000_000
pub const end_column = 200_000_000
pub type Column = i32 where first_column <= it <= end_column

// A pinned block sticks `offset` below the top of the screen, until its bottom edge reaches
// `until`. That's the end of its section, which has the blocks up to `last` however they shift.
pub data Pin { offset: Pixels = 0, until: Int, last: Int }

pub type Role =
  | flow                // It follows the blocks before it down the page.
  | aside(beside: u32)  // It moves with the top of that block, which is in the flow.
  | absent              // The layout lacks it, so its slot means nothing.

pub data Slot {
  top: Int,
  height: Pixels,
  left: Column = first_column,  // In a layout without columns, every block has them all.
  right: Column = end_column,
  pin: Pin? = none,
  // Whether the blocks after this one move when its height changes. A backdrop or an aside
  // pushes nothing.
  pushes: Bool = true,
  role: Role = :flow,
}

// One slot for each block, in the story's order. Where two overlap, the later one is in front.
pub data Page { slots: List<Slot> }

pub data Screen { y: Pixels, height: ScreenHeight }

pub data Strip { top: Int, bottom: Int }

data Patch { top: Int, bottom: Int, left: Int, right: Int }

// A block on a screen, and how many of its pixels no other block covers.
pub data Sighting { block: Size, area: Int }

pub fn Slot.width(self) -> Int { Int(@right) - @left }

// Returns the part of the page where the block is drawn, while the page is scrolled to `y`.
pub fn Slot.drawn(self, y: Pixels) -> Strip {
  top = match @pin {
    some(pin) => max(@top, min(y + pin.offset, pin.until - @height))
    none => @top
  }

  Strip { top, bottom: top + @height }
}

pub fn Strip.height(self) -> Int { @bottom - @top }

pub fn Screen.strip(self) -> Strip { Strip { top: @y, bottom: @y + @height } }

fn Patch.overlap(self, other: Patch) -> Int {
  max(min(@bottom, other.bottom) - max(@top, other.top), 0)
    * max(min(@right, other.right) - max(@left, other.left), 0)
}

// Lists the blocks that can be seen on the screen, in the story's order.
pub fn Page.sightings(self, screen: Screen) -> List<Sighting> {
  claim every seen in result {
    seen.block < @slots.size
      and seen.area > 0
      and seen.area == facts.area_in_view(self, screen.y, screen.height, seen.block)
  }

  claim every block in 0..@slots.size {
    result.count(seen => seen.block == block)
      == if facts.is_on_screen(self, screen, block) { 1 } else { 0 }
  }

  claim result.map(seen => Int(seen.block)) == facts.blocks_on(self, screen, 0)

  whole = Patch {
    top: screen.y,
    bottom: screen.y + screen.height,
    left: first_column,
    right: end_column,
  }

  var uncovered: List<Patch> = [whole], found = List<Sighting>()
  for block, slot in reverse @slots {
    invariant are_clear_pixels(uncovered, self, screen, block)

    invariant every later in 0..@slots.size {
      found.count(seen => seen.block == later)
        == if later >= block and facts.is_on_screen(self, screen, later) { 1 } else { 0 }
    }

    drawn = slot.drawn(screen.y)
    if slot.role is not :absent {
      proof overlaps_are_area_in_view(uncovered, self, screen, block, screen.height)
    }

    proof one_more_block(self, screen, block)
    proof unseen_block_covers_nothing(self, screen.y, screen.height, block)
    if drawn.top >= whole.bottom or drawn.bottom <= whole.top or slot.role is :absent { continue }
    patch = Patch { top: drawn.top, bottom: drawn.bottom, left: slot.left, right: slot.right }
    area = uncovered.sum(piece => piece.overlap(patch))
    prove area == uncovered.sum(
      piece => rows_between(piece, drawn.top, min(drawn.bottom, screen.y + screen.height))
        * columns_between(piece, slot.left, slot.right)
    )
    prove area == facts.area_in_view(self, screen.y, screen.height, block)
    if area > 0 {
      prove (found + [Sighting { block, area }]).reversed()
        == [Sighting { block, area }] + found.reversed()
      found.push(Sighting { block, area })
      uncovered = cut_out(uncovered, patch)
    }
  }

  found.reverse()
  found
}

fn cut_out(patches: [Patch], hole: Patch) -> List<Patch> {
  claim every piece in result {
    any patch in patches { patch.top <= piece.top and piece.bottom <= patch.bottom }
  }

  claim every row: Int, column: Int {
    patches_on(result, row, column)
      == if hole.has(row, column) { 0 } else { patches_on(patches, row, column) }
  }

  var rest = List<Patch>()
  for index, patch in patches {
    invariant every row: Int, column: Int {
      patches_on(rest, row, column)
        == if hole.has(row, column) { 0 } else { patches_on(patches[..index], row, column) }
    }

    (top, bottom) = (max(patch.top, hole.top), min(patch.bottom, hole.bottom))
    if top >= bottom or max(patch.left, hole.left) >= min(patch.right, hole.right) {
      rest.push(patch)
      continue
    }

    if patch.top < top { rest.push(Patch { ..patch, bottom: top }) }
    if patch.bottom > bottom { rest.push(Patch { ..patch, top: bottom }) }
    if patch.left < hole.left {
      rest.push(Patch { top, bottom, left: patch.left, right: hole.left })
    }

    if patch.right > hole.right {
      rest.push(Patch { top, bottom, left: hole.right, right: patch.right })
    }
  }

  rest
}

// Gives a block a new height, as when its image arrives. The blocks after it move with
// their asides, and a pinned section that holds it stretches.
pub fn Page.set_height(edit self, block: Size, height: Pixels) {
  require block < @slots.size and @slots[block].role is not :absent
  claim facts.is_shifted(old self, block, height, self)

  before = @slots[block]
  @slots[block].height = height
  if not before.pushes { return }

  growth = height - before.height
  for index, edit slot in @slots {
    leader = if slot.role is :aside(beside) { Int(beside) } else { index }
    if leader > block { slot.top += growth }
    if edit slot.pin is some(pin) and block <= pin.last { pin.until += growth }
  }
}

// Returns the bottom edge of the last block in the flow.
pub fn Page.end(self) -> Int {
  claim result == facts.end_of(self)

  last = @slots.last_where(slot => slot.role is :flow) else panic("a layout has a block")
  last.top + last.height
}
