// Why the leeway is enough for any reader who turns back in time.
part of leeway

spec fn is_in_time(frames: [Frame], change: Int, n: Int) -> Bool {
  facts.clock(frames, n) - facts.clock(frames, change) <= 10_000
}

// How far the page scrolled up in the frames `from..to`.
spec fn scrolled_up(frames: [Frame], from: Int, to: Int) -> Int {
  facts.scrolled_up(frames, to) - facts.scrolled_up(frames, from)
}

spec fn are_displacements(ups: [Size], frames: [Frame]) -> Bool {
  ups.size <= frames.size and every n, up in ups {
    if n > 0 and frames[n].is_rearranged {
      every pixels: Int {
        pixels <= up or not facts.has_risen(frames[n], frames[n - 1], pixels)
      }
    } else {
      up == 0
    }
  }
}

spec fn has_every_carry(carried: [Size], frames: [Frame]) -> Bool {
  every change, pixels in carried {
    every n in change..frames.size {
      if facts.has_carried(frames, change, n) { pixels >= scrolled_up(frames, change, n + 1) }
    }
  }
}

spec fn has_every_turn(backs: [Size], frames: [Frame]) -> Bool {
  every n, back in backs {
    back <= max(-facts.scroll_to(frames, n), 0)
      and if facts.is_readers_scroll(frames, n) { back >= -facts.scroll_to(frames, n) }
  }
}

// As frame n begins, it has what's left of each change that's in time, and holds what's left of
// each that the reader has turned back for.
spec fn Leeway.is_fair(self, frames: [Frame], carried: [Size], n: Int) -> Bool {
  (@held == 0 or @behind > 0) and n <= carried.size and every change in 0..n {
    left = carried[change] - scrolled_up(frames, change, n)
    (@fresh + @held >= left or not is_in_time(frames, change, n - 1))
      and every turn in change + 1..n {
        @held >= left
          or not (is_in_time(frames, change, turn) and facts.keeps_going_back(frames, turn, n - 1))
      }
  }
}

// They're frames before frame n, and from `first` on their values only fall.
spec fn are_rivals(rivals: [Size], first: Int, values: [Int], n: Int) -> Bool {
  0 <= first <= rivals.size
    and n <= values.size
    and every rival in rivals { rival < n }
    and every later in first..rivals.size {
      every earlier in first..later { values[rivals[earlier]] > values[rivals[later]] }
    }
}

spec fn is_matched(rivals: [Size], first: Int, values: [Int], n: Int) -> Bool {
  any at, rival in rivals {
    at >= first and 0 <= n <= rival < values.size and values[rival] >= values[n]
  }
}
