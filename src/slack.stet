// Spends the distance that each layout change could have scrolled the page on the scrolls near it.
// Each list has an item for each frame, and the clocks count visible time.

// How far apart, in visible time, a change and the browser's scroll may be.
pub const settle_ms = 250

// Returns what's left of each frame's scroll in one direction, once the allowances near it have
// been spent on it. The oldest are spent first, so the ones that are gone are always the first
// `used` pixels of them all.
pub fn unexplained(clocks: [Int], allowances: [Size], distances: [Size]) -> List<Size> {
  require clocks.size == allowances.size == distances.size
  proved require every later in 0..clocks.size {
    every earlier in 0..later { clocks[earlier] <= clocks[later] }
  }

  claim result.size == distances.size
  claim every index, left in result { left <= distances[index] }
  claim every index, left in result {
    if left < distances[index] {
      any near, pixels in allowances {
        pixels > 0 and (clocks[near] - clocks[index]).abs() <= settle_ms
      }
    }
  }

  claim every index, left in result {
    if left > 0 {
      any first in 0..=index { is_overdrawn(clocks, allowances, distances, first, index) }
    }
  }

  var all = List<Size>(), used = 0
  var expired: Size = 0, expired_pixels = 0, arrived: Size = 0, arrived_pixels = 0
  spec var first = 0
  spec var first_expired = 0
  for index, clock in clocks {
    invariant all.size == index and expired <= index <= arrived <= clocks.size
    invariant expired_pixels == allowances[..expired].sum()
      and arrived_pixels == allowances[..arrived].sum()
    invariant 0 <= used <= arrived_pixels
    invariant if index == 0 {
      arrived == 0
    } else {
      every each in 0..arrived { clocks[each] <= clocks[index - 1] + settle_ms }
        and every each in 0..expired { clocks[each] < clocks[index - 1] - settle_ms }
    }

    invariant if index > 0 {
      0 <= first_expired <= first < index
        and every each in first..index - 1 { clocks[each + 1] - clocks[each] <= 2 * settle_ms }
        and every each in 0..first_expired { clocks[each] < clocks[first] - settle_ms }
        and used
          <= allowances[..first_expired].sum() + distances[..index].sum() - distances[..first].sum()
    }

    while arrived < clocks.size and clocks[arrived] <= clock + settle_ms {
      arrived_pixels += allowances[arrived]
      arrived += 1
    }

    while clocks[expired] < clock - settle_ms {
      expired_pixels += allowances[expired]
      expired += 1
    }

    if used <= expired_pixels {
      used = expired_pixels
      spec first = index
      spec first_expired = expired
    }

    spent = min(distances[index], arrived_pixels - used)
    prove if spent < distances[index] { is_overdrawn(clocks, allowances, distances, first, index) }
    prove if spent > 0 { allowances[expired..arrived].sum() > 0 }
    prove if spent > 0 {
      any near in expired..arrived { allowances[near] > 0 }
    }

    used += spent
    all.push(distances[index] - spent)
  }

  all
}

// The frames `first..=last` come close together, and scroll further than all the allowances near
// them.
pub spec fn is_overdrawn(
  clocks: [Int],
  allowances: [Size],
  distances: [Size],
  first: Int,
  last: Int,
) -> Bool {
  clocks.size == allowances.size == distances.size
    and 0 <= first <= last < clocks.size
    and every each in first..last { clocks[each + 1] - clocks[each] <= 2 * settle_ms }
    and every from in 0..=first {
      every to in last..clocks.size {
        if clocks[from] >= clocks[first] - settle_ms and clocks[to] <= clocks[last] + settle_ms {
          allowances[..to + 1].sum() - allowances[..from].sum()
            < distances[..last + 1].sum() - distances[..first].sum()
        }
      }
    }
}
