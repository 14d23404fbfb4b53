// Visits that are cut off, and the time that their readers linger.
import ./events { Change, LingerMs, Opening, Visit, Visits }
import ./passage { Activity, Passage }
import ./helpers/readers { usual }
import ./helpers/samples { Action, Wait, block, floods, steps_of, visit }

fn follow(followed: Visit) -> Passage { passage.follow(floods(), followed, usual) }

fn lingering(sent: Visit, ms: LingerMs) -> Visit {
  var visits = Visits { sound: [sent] }
  _ = visits.linger(ms)
  visits.sound[0]
}

fn attention_ms(followed: Passage) -> Int { followed.marks.sum(mark => mark.ms) }

fn length_ms(followed: Passage) -> Int { Activity.all.sum(activity => followed.ms(activity)) }

test "a visit is cut off unless its last event is hide" {
  endings: List<Change> = [:scroll(5), :resize(700, none), :shift(0, 5), :show, :hide]
  var visits = Visits { sound: endings.map(ending => visit(0, [(10, :hide), (10, ending)])) }
  visits.sound.push(visit(0, []))
  expect visits.linger(1000) == 5
  expect visits.sound.map(each => length_ms(follow(each))) == [1020, 1020, 1020, 1020, 20, 1000]
}

test "the last screen's blocks share the lingering time by their words in view" {
  followed = follow(lingering(visit(0, [(20_000, :scroll(2200))]), 11_000))
  expect (followed.marks[block("ad")].ms, followed.marks[block("p5")].ms) == (1000, 10_000)
  expect followed.marks[block("p5")].outcome == :read
}

test "a visit that's cut off in a hidden tab gains only hidden time" {
  last: Change = each(:scroll(1400), :resize(400, "wide"), :shift(block("p1"), 0))
  sent = visit(0, [(2000, :hide), (500, last)])
  followed = follow(lingering(sent, 60_000))
  expect followed.marks == follow(sent).marks
  expect followed.ms(:hidden) == 60_500
}

test "a visit that opens hidden and is never shown gains only hidden time" {
  var sent = visit(0, [])
  sent.opening.is_visible = false
  followed = follow(lingering(sent, 60_000))
  expect (attention_ms(followed), followed.ms(:hidden)) == (0, 60_000)
}

test "lingering on a screen with no block gives no block attention" {
  followed = follow(lingering(visit(9000, []), 5000))
  expect (attention_ms(followed), followed.ms(:off_story)) == (0, 5000)
}

test "a last scroll up that makes up for a shift doesn't become a trip" {
  wait = each(16, 2000)  // The browser's, or the reader's.
  sent = visit(2600, [(20_000, :shift(block("chart"), 0)), (wait, :scroll(2000))])
  expect follow(lingering(sent, 600_000)).trips == []
}

test "a visit gains just the time that it lingers, and no more attention than that" (
  actions: List<(Wait, Action)>,
  ms: LingerMs,
) {
  var is_visible = true, gain = ms
  for (_, action) in actions {
    if action is :hide | :show { is_visible = action is :show }
    gain = if action is :hide { 0 } else { ms }
  }

  sent = visit(0, steps_of(actions))
  (before, after) = (follow(sent), follow(lingering(sent, ms)))
  expect length_ms(after) == length_ms(before) + gain
  expect after.ms(:hidden) == before.ms(:hidden) + if is_visible { 0 } else { gain }
  expect attention_ms(after) <= attention_ms(before) + gain
  for index, mark in after.marks { expect mark.ms >= before.marks[index].ms }
  if not is_visible {
    expect (after.marks, after.trips) == (before.marks, before.trips)
  }
}
