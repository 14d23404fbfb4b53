import random
import ./helpers/samples

const open_a = `{"visit": "a", "at": 0, "type": "open", "layout": "phone", "height": 800}`

const open_b =
  `{"visit": "b", "at": 5, "type": "open", "layout": "wide", "height": 400, "y": 9, "hidden": true}`

fn read(lines: [Str]) -> Visits {
  floods = samples.floods()
  var log = EventLog.new()
  for line in lines { log.add_line(floods, line) }
  log.into_visits()
}

test "mixed, late and repeated lines are sorted into visits" {
  visits = read([
    `{"visit": "a", "at": 40, "type": "hide"}`,
    `{"visit": "a", "at": 40, "type": "show"}`,
    open_b,
    `{"visit": "a", "at": 9.6, "type": "scroll", "y": -30.5, "browser": "ignored"}`,
    "",
    open_a,
    open_a,
    `{"visit": "a", "at": 30, "type": "resize", "height": 400, "layout": "wide"}`,
    `{"visit": "a", "at": 20, "type": "shift", "block": "chart", "height": 300}`,
  ])

  a = samples.visit(0, [
    (10, :scroll(0)),
    (10, :shift(2, 300)),
    (10, :resize(400, "wide")),
    (10, :hide),
    (0, :show),
  ])

  opening = Opening {
    at: 5,
    layout: "wide",
    screen: Screen { y: 9, height: 400 },
    is_visible: false,
  }

  expect visits == Visits { sound: [a, Visit { id: "b", opening, events: [] }] }
}

// Says why visit a is left out if it has this line. Visit b has to survive.
fn damage(line: Str) -> Text {
  visits = read([open_a, open_b, line])
  expect visits.sound.map(visit => visit.id) == ["b"]
  "{visits.damaged[0].line_number}: {visits.damaged[0].reason}"
}

test "a bad line spoils only its own visit" {
  expect damage(`{"visit": "a", "type": "hide"}`) == "3: at is needed"
  expect damage(`{"visit": "a", "at": -1, "type": "hide"}`) == "3: at must be 0 to 10000000000000"
  expect damage(`{"visit": "a", "at": 1, "type": "hid"}`)
    == "3: type must be open, scroll, resize, shift, hide or show"
  expect damage(`{"visit": "a", "at": 1, "type": "resize", "height": 0}`)
    == "3: height must be 1 to 100000000"
  expect damage(`{"visit": "a", "at": 1, "type": "resize", "height": 1, "layout": "tv"}`)
    == "3: layout isn't one of the story's layouts"
  expect damage(`{"visit": "a", "at": 1, "type": "shift", "block": "x", "height": 1}`)
    == "3: block isn't one of the story's blocks"
  expect damage(open_a.replace("800", "700")) == "3: the visit is opened twice"
}

test "a visit has to begin with its opening" {
  visits = read([
    `{"visit": "a", "at": 1, "type": "hide"}`,
    open_b,
    `{"visit": "b", "at": 4, "type": "show"}`,
  ])

  expect visits.sound == []
  expect visits.damaged.map(visit => visit.reason)
    == ["the visit is never opened", "an event is before the opening"]
}

test "a line that names no visit spoils the log" {
  expect read([
    open_a,
    each(`{"visit": "a", "at"`, `{"at": 1, "type": "hide"}`, "[]"),
  ]) fails DamagedLog { line_number: 2, .. }
}

test "events that are less than a millisecond apart are still put in order" {
  visits = read([
    open_a,
    `{"visit": "a", "at": 1000.4, "type": "hide"}`,
    `{"visit": "a", "at": 1000.1, "type": "show"}`,
  ])

  expect visits.sound == [samples.visit(0, [(1000, :show), (0, :hide)])]
}

// The time between two events, in thousandths of a millisecond.
type Micros = Int where 1 <= it <= 1500

test "events come in the order that they happened, however the log has them" (
  gaps: List<Micros>,
  seed: u64,
) {
  var lines: List<Text> = [open_a], micros = each(0, 1_800_000_000_000_000)
  for n, gap in gaps {
    micros += gap
    at = "{micros / 1000}.{(micros % 1000).zero_pad(3)}"
    lines.push("\{\"visit\": \"a\", \"at\": {at}, \"type\": \"scroll\", \"y\": {n}}")
  }

  var rng = random.new(seed)
  rng.shuffle(edit lines)
  expect read(lines.map(line => line[..])).sound[0].events.map(event => event.change)
    == List.filled_by(gaps.size, n => Change.scroll(n))
}

test "only a visit's own shifts count toward its limit" {
  var lines: List<Text> = [open_a, open_b]
  shift = `"shift", "block": "ad", "height": 0`
  for id in ["a", "b"] {
    lines.grow_by(20_000, "\{\"visit\": \"{id}\", \"at\": 9, \"type\": {shift}}")
  }

  for event in [`"scroll", "y": 1`, `"resize", "height": 9`, `"hide"`, `"show"`] {
    lines.push("\{\"visit\": \"a\", \"at\": 9, \"type\": {event}}")
  }

  expect read(lines.map(line => line[..])).sound.map(visit => visit.events.size) == [20_004, 20_000]
}
