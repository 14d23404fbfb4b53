// A page of blocks with these heights, one below another. It lacks any that has none.
fn stack_of(heights: [Int?]) -> Page {
  var slots = List<Slot>(), top = 0
  for given in heights {
    height = given else 0
    slots.push(Slot { top, height, role: if given is none { :absent } else { :flow } })
    top += height
  }

  Page { slots }
}

test "a place below a block that no longer ends the story counts as that block's last row" {
  (before, after) = (stack_of([1000, none]), stack_of([500, 800]))
  expect [500, 999, 1000, 9000].map(y => same_place(before, y, after)) == [250, 499, 499, 499]
}
