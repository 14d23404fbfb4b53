// The gaps add up to both sides of the limit.
table Gap | ms: Int {
  instant | 0
  tick    | 1
  half    | 5000
  whole   | 10_000
}

type Few = Int where 0 <= it <= 9

test "the recent distance is the most that one change carried, or that all did since one" (
  changes: List<(Gap, Few, Few)>,
) {
  var clocks = List<Int>(), carried = List<Size>(), pushed = List<Size>()
  for (gap, up, down) in changes {
    clocks.push((clocks.last() else 0) + gap.ms)
    carried.push(up)
    pushed.push(down)
  }

  for n, distance in recent_distances(clocks, carried, pushed) {
    var most = 0
    for change in 0..=n {
      if clocks[n] - clocks[change] > 10_000 { continue }
      most = max(most, max(carried[change], carried[change..=n].sum() - pushed[change..n].sum()))
    }

    expect distance == most
  }
}
