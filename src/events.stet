// Reads a log of events, one JSON object on each line, and sorts it into visits.
import json
import ./facts
import ./numbers
import ./page { Pixels, Screen, ScreenHeight, max_pixels }
import ./story { Story }

const max_time = 10_000_000_000_000  // This leaves room for a clock that counts from 1970.
const max_shifts = 20_000
const max_linger_ms = 600_000

// Milliseconds on the visit's own clock. A reader can linger past the last time that a log may
// give.
pub type Time = Int where 0 <= it <= max_time + max_linger_ms

pub type LingerMs = Int where 0 <= it <= max_linger_ms

pub data Opening { at: Time, layout: Text, screen: Screen, is_visible: Bool = true }

pub type Change =
  | scroll(y: Pixels)
  | resize(height: ScreenHeight, layout: Text?)
  | shift(block: Size, height: Pixels)
  | hide
  | show

pub data Event { at: Time, change: Change }

fn Event.is_shift(self) -> Bool { @change is :shift(_, _) }

// The events are in order of time, and none is before the opening.
pub data Visit { id: Text, opening: Opening, events: List<Event> }

fn Visit.is_cut_off(self) -> Bool { not (@events.last()?.change is some(:hide)) }

// Gives a visit that was cut off the `hide` that it never sent, `ms` after its last event.
fn Visit.linger(edit self, ms: LingerMs) {
  claim facts.has_lingered(old self, ms, self)

  // No visit gains more than `ms`, and a hidden tab gains no visible time.
  claim facts.total_ms(self) <= facts.total_ms(old self) + ms
  claim facts.visible_ms(@opening, @events)
    <= facts.visible_ms(@opening, old @events)
      + if facts.is_visible_after(@opening, old @events) { ms } else { 0 }

  if not @is_cut_off() { return }
  last_at = @events.last()?.at else @opening.at
  @events.push(Event { at: last_at + ms, change: :hide })
}

// A visit with a bad line is left out whole, since that line may have hidden its tab.
pub data DamagedVisit { id: Text, line_number: Int, reason: Text }

// A line that can't be traced to a visit spoils the whole log, for the same reason.
pub data DamagedLog { line_number: Int, reason: Text }

pub data Visits { sound: List<Visit> = [], damaged: List<DamagedVisit> = [] }

pub fn Visits.keep_only(edit self, id: Str) {
  @sound.retain(visit => visit.id == id)
  @damaged.retain(visit => visit.id == id)
}

// Makes each visit that was cut off last `ms` longer, and returns how many there are.
pub fn Visits.linger(edit self, ms: LingerMs) -> Int {
  claim result == (old @sound).count(visit => not facts.ends_with_hide(visit))
  claim @sound.size == (old @sound).size and @damaged == old @damaged
  claim every index, visit in @sound { facts.has_lingered((old @sound)[index], ms, visit) }

  cut_off = @sound.count(visit => visit.is_cut_off())
  for edit visit in @sound { visit.linger(ms) }
  cut_off
}

type Draft {
  first_line: Int,
  opening: Opening? = none,
  events: List<(F64, Event)> = [],  // Each has its time before rounding, to sort it by.
  shifts: Size = 0,
  damage: DamagedVisit? = none,
}
  claim @shifts == @events.count(((_, event)) => event.is_shift()) and @shifts <= max_shifts

pub type EventLog { drafts: Map<Text, Draft>, line_number: Int = 0 }

pub fn EventLog.new() -> EventLog { EventLog { drafts: Map() } }

pub fn EventLog.add_line(edit self, story: Story, line: [u8]) {
  // A line changes only the visit that it names.
  claim if json.parse(line) returns doc and doc.at("visit").text() returns id {
    every other: Text {
      other == id or identical(@drafts.get(other), (old @drafts).get(other))
    }
  }

  @line_number += 1
  line_number = @line_number
  if line.trim().is_empty() { return }

  doc = json.parse(line) catch e { fail DamagedLog { line_number, reason: describe(e) } }
  id = doc.at("visit").text() catch e { fail DamagedLog { line_number, reason: describe(e) } }
  edit draft = @drafts.get_or_insert_by(id, () => Draft { first_line: line_number })
  if draft.damage is not none { return }

  draft.add(story, doc.root()) catch e {
    draft.damage = DamagedVisit { id, line_number, reason: describe(e) }
  }
}

pub fn describe(problem: json.Error) -> Text {
  if problem.path.is_empty() { "{problem.reason}" } else { "{problem.path} {problem.reason}" }
}

fn Draft.add(edit self, story: Story, node: json.Node) {
  at: Time = numbers.rounded(node.at("at"), 0, max_time)
  if node.at("type").text() != "open" {
    (exact_ms, event) = (node.at("at").float(), Event { at, change: parse_change(story, node) })
    if event.is_shift() {
      if @shifts == max_shifts {
        fail node.error("the visit has more than {max_shifts} shifts")
      }

      @shifts += 1
    }

    @events.push((exact_ms, event))
    return
  }

  opening = Opening {
    at,
    layout: layout_name(story, node.at("layout")),
    screen: Screen {
      y: if node.at("y").has_value() { scroll_position(node.at("y")) } else { 0 },
      height: screen_height(node.at("height")),
    },
    is_visible: not (node.at("hidden").opt_bool() else false),
  }

  // An exact repeat is a beacon that was sent twice.
  if @opening is some(first) and first != opening { fail node.error("the visit is opened twice") }
  @opening = opening
}

fn parse_change(story: Story, node: json.Node) -> Change {
  match node.at("type").text() {
    "scroll" => :scroll(scroll_position(node.at("y")))
    "resize" => {
      named = node.at("layout")
      layout: Text? = if named.has_value() { layout_name(story, named) } else { none }
      :resize(screen_height(node.at("height")), layout)
    }
    "shift" => {
      block = story.positions.get(node.at("block").text())
        else fail node.at("block").error("isn't one of the story's blocks")
      :shift(block, numbers.pixels(node.at("height")))
    }
    "hide" => :hide
    "show" => :show
    else => fail node.at("type").error("must be open, scroll, resize, shift, hide or show")
  }
}

// Some browsers report a negative position while the page bounces at its top.
fn scroll_position(node: json.Node) -> Pixels {
  max(numbers.rounded(node, -max_pixels, max_pixels), 0)
}

fn screen_height(node: json.Node) -> ScreenHeight { numbers.rounded(node, 1, max_pixels) }

fn layout_name(story: Story, node: json.Node) -> Text {
  name = node.text()
  if not story.layouts.has(name) { fail node.error("isn't one of the story's layouts") }
  name
}

// Returns the visits in the order that the log first names them.
pub fn EventLog.into_visits(take self) -> Visits {
  // Following a visit takes a copy of the page for each shift, so none may have a flood of them.
  claim every visit in result.sound { visit.events.count(event => event.is_shift()) <= 20_000 }

  var visits = Visits {}
  for id, draft in take @drafts {
    visit = draft.into_visit(id) catch damaged {
      visits.damaged.push(damaged)
      continue
    }

    visits.sound.push(visit)
  }

  visits
}

fn Draft.into_visit(take self, id: Str) -> Visit {
  if @damage is some(damaged) { fail damaged }
  opening = @opening
    else fail DamagedVisit { id, line_number: @first_line, reason: "the visit is never opened" }

  var timed = take @events
  timed.sort_by(((exact_ms, _)) => exact_ms)
  events = timed.map(((_, event)) => event)
  if events.first() is some(first) and first.at < opening.at {
    fail DamagedVisit { id, line_number: @first_line, reason: "an event is before the opening" }
  }

  Visit { id, opening, events }
}
