// Why cutting strips out of a screen counts the same rows as looking at each row does.
part of page

spec fn strips_on(strips: [Strip], row: Int) -> Int {
  strips.count(strip => strip.top <= row < strip.bottom)
}

spec fn rows_between(strip: Strip, top: Int, bottom: Int) -> Int {
  max(min(strip.bottom, bottom) - max(strip.top, top), 0)
}

// The strips have, once each, the screen's rows that no block from `first` on covers.
spec fn are_clear_rows(strips: [Strip], page: Page, screen: Screen, first: Int) -> Bool {
  bottom = screen.y + screen.height
  every strip in strips { screen.y <= strip.top and strip.bottom <= bottom }
    and every row in screen.y..bottom {
      strips_on(strips, row) == if facts.is_clear(page, screen.y, first, row) { 1 } else { 0 }
    }
}

proof fn one_more_row(strips: [Strip], top: Int, row: Int) {
  require top <= row
  claim strips.sum(strip => rows_between(strip, top, row + 1))
    == strips.sum(strip => rows_between(strip, top, row)) + strips_on(strips, row)
}

proof fn overlaps_are_rows_in_view(
  strips: [Strip],
  page: Page,
  screen: Screen,
  block: Int,
  height: Int,
) {
  require 0 <= block < page.slots.size and 0 <= height <= screen.height
  require are_clear_rows(strips, page, screen, block + 1)

  spec top = facts.top_at(page.slots[block], screen.y)
  spec bottom = top + page.slots[block].height
  claim strips.sum(strip => rows_between(strip, top, min(bottom, screen.y + height)))
    == facts.rows_in_view(page, screen.y, height, block)

  if height > 0 {
    overlaps_are_rows_in_view(strips, page, screen, block, height - 1)
    if top <= screen.y + height - 1 { one_more_row(strips, top, screen.y + height - 1) }
  }
}

proof fn unseen_block_covers_nothing(page: Page, y: Int, height: Int, block: Int) {
  claim (facts.rows_in_view(page, y, height, block) == 0)
    == every row in y..y + height { not facts.is_in_front(page, y, block, row) }
}

proof fn one_more_block(page: Page, screen: Screen, block: Int) {
  require 0 <= block < page.slots.size

  spec later = facts.blocks_on(page, screen, block + 1)
  claim facts.blocks_on(page, screen, block)
    == if facts.is_on_screen(page, screen, block) { [block] + later } else { later }

  prove range_list(block, page.slots.size) == [block] + range_list(block + 1, page.slots.size)
}
