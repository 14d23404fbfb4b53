// The gaps add up to both sides of the limit.
table Gap | ms: Int {
  instant | 0
  tick    | 1
  half    | 125
  whole   | 250
}

type Few = Int where 0 <= it <= 9

test "each scroll spends the oldest allowances that are within 250 ms" (
  frames: List<(Gap, Few, Few)>,
) {
  var clocks = List<Int>(), allowances = List<Size>(), distances = List<Size>()
  for (gap, allowance, distance) in frames {
    clocks.push((clocks.last() else 0) + gap.ms)
    allowances.push(allowance)
    distances.push(distance)
  }

  left = unexplained(clocks, allowances, distances)
  for scroll, edit distance in distances {
    for change, edit allowance in allowances {
      while distance > 0 and allowance > 0 and (clocks[scroll] - clocks[change]).abs() <= 250 {
        distance -= 1
        allowance -= 1
      }
    }
  }

  expect left == distances
}
