// Why cutting patches out of a screen counts the same pixels as looking at each one does.
part of page

spec fn Patch.has(self, row: Int, column: Int) -> Bool {
  @top <= row < @bottom and @left <= column < @right
}

spec fn patches_on(patches: [Patch], row: Int, column: Int) -> Int {
  patches.count(patch => patch.has(row, column))
}

spec fn rows_between(patch: Patch, top: Int, bottom: Int) -> Int {
  max(min(patch.bottom, bottom) - max(patch.top, top), 0)
}

spec fn columns_between(patch: Patch, left: Int, right: Int) -> Int {
  max(min(patch.right, right) - max(patch.left, left), 0)
}

// How much the patches have of one row, from `left` to `right`.
spec fn pixels_on(patches: [Patch], row: Int, left: Int, right: Int) -> Int {
  patches.sum(patch => if patch.top <= row < patch.bottom {
    columns_between(patch, left, right)
  } else {
    0
  })
}

// The patches have, once each, the screen's pixels that no block from `first` on covers.
spec fn are_clear_pixels(patches: [Patch], page: Page, screen: Screen, first: Int) -> Bool {
  bottom = screen.y + screen.height
  every patch in patches { screen.y <= patch.top and patch.bottom <= bottom }
    and every row in screen.y..bottom {
      every column in first_column..end_column {
        patches_on(patches, row, column)
          == if facts.is_clear(page, screen.y, first, row, column) { 1 } else { 0 }
      }
    }
}

proof fn one_more_column(patches: [Patch], row: Int, left: Int, column: Int) {
  require left <= column
  claim pixels_on(patches, row, left, column + 1)
    == pixels_on(patches, row, left, column) + patches_on(patches, row, column)
}

proof fn one_more_row(patches: [Patch], top: Int, row: Int, left: Int, right: Int) {
  require top <= row
  claim patches.sum(
    patch => rows_between(patch, top, row + 1) * columns_between(patch, left, right)
  )
    == patches.sum(patch => rows_between(patch, top, row) * columns_between(patch, left, right))
      + pixels_on(patches, row, left, right)
}

proof fn overlaps_are_pixels_in_view(
  patches: [Patch],
  page: Page,
  screen: Screen,
  block: Int,
  row: Int,
  end: Int,
) {
  require 0 <= block < page.slots.size and screen.y <= row < screen.y + screen.height
  require end <= end_column
  require are_clear_pixels(patches, page, screen, block + 1) and facts.has(page, block)

  spec slot = page.slots[block]
  spec top = facts.top_at(slot, screen.y)
  claim facts.pixels_in_view(page, screen.y, block, row, end)
    == if top <= row < top + slot.height {
      pixels_on(patches, row, slot.left, min(end, slot.right))
    } else {
      0
    }

  decreases max(end - first_column, 0)

  if end > first_column {
    overlaps_are_pixels_in_view(patches, page, screen, block, row, end - 1)
    if slot.left < end { one_more_column(patches, row, slot.left, end - 1) }
  }
}

proof fn overlaps_are_area_in_view(
  patches: [Patch],
  page: Page,
  screen: Screen,
  block: Int,
  height: Int,
) {
  require 0 <= block < page.slots.size and 0 <= height <= screen.height
  require are_clear_pixels(patches, page, screen, block + 1) and facts.has(page, block)

  spec slot = page.slots[block]
  spec top = facts.top_at(slot, screen.y)
  claim patches.sum(
    patch => rows_between(patch, top, min(top + slot.height, screen.y + height))
      * columns_between(patch, slot.left, slot.right)
  ) == facts.area_in_view(page, screen.y, height, block)

  if height > 0 {
    row = screen.y + height - 1
    overlaps_are_area_in_view(patches, page, screen, block, height - 1)
    overlaps_are_pixels_in_view(patches, page, screen, block, row, end_column)
    if top <= row { one_more_row(patches, top, row, slot.left, slot.right) }
  }
}

proof fn unseen_block_covers_nothing(page: Page, y: Int, height: Int, block: Int) {
  claim (facts.area_in_view(page, y, height, block) == 0) == every row in y..y + height {
    every column in first_column..end_column { not facts.is_in_front(page, y, block, row, column) }
  }

  if height > 0 { unseen_block_covers_nothing(page, y, height - 1, block) }
}

proof fn one_more_block(page: Page, screen: Screen, block: Int) {
  require 0 <= block < page.slots.size

  spec later = facts.blocks_on(page, screen, block + 1)
  claim facts.blocks_on(page, screen, block)
    == if facts.is_on_screen(page, screen, block) { [block] + later } else { later }

  prove range_list(block, page.slots.size) == [block] + range_list(block + 1, page.slots.size)
}
