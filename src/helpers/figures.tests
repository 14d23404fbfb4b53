// Checks every figure of a JSON report, while a test only writes down those that aren't zero.
// These types spell out the format afresh, and share nothing with the code that prints it.
import json { Json }
import server/scenarios { CommandResult }
import ./tool { expect_result }

pub data Report {
  visits: Int,
  cut_off: Int? = none,
  activity_ms: Times,
  blocks: List<Row>,
  // The furthest block that each visit saw, if `blocks` leaves out those that nobody saw. Each
  // visit has to have jumped any of those that's before its furthest, and not have reached the
  // others.
  furthest: List<Text> = [],
  senders: List<Sender> = [],
  timeline: List<Scene>? = none,
}

pub data Times is Json {
  reading: Int = 0,
  skimming: Int = 0,
  looking_back: Int = 0,
  off_story: Int = 0,
  idle: Int = 0,
  hidden: Int = 0,
}

// A block's figures. Its kind and words have to be those that the story gives.
pub data Row {
  id: Text,
  ms: Int = 0,
  read: Int = 0,
  skimmed: Int = 0,
  jumped: Int = 0,
  unreached: Int = 0,
  absent: Int? = none,
  trips_to: Int = 0,
}

pub data Sender {
  paragraph: Text,
  readers: Int,
  trips: Int,
  returned: Int = 0,
  ms: Int,
  targets: List<(Text, Int)>,
}

pub data Scene is Json { at_ms: Int, ms: Int, activity: Text, blocks: List<Text> }

data Written is Json { title: Text, blocks: List<WrittenBlock> }
data WrittenBlock { id: Text, kind: Text, words: Int? }

fn Report.row_for(self, ids: [Text], block: Size) -> Row {
  if @blocks.first_where(row => row.id == ids[block]) is some(row) { return row }

  jumped = @furthest.count(id => ids[block + 1..].has(id))
  Row { id: ids[block], jumped, unreached: @furthest.size - jumped }
}

fn Row.to_json(self, block: WrittenBlock) -> Text {
  words = block.words else if block.kind == "graphic" { 20 } else { 5 }
  absent: Text = if @absent is some(count) { "\"absent\": {count}," } else { "" }
  """
    \{"id": "{@id}", "kind": "{block.kind}", "words": {words}, "attention_ms": {@ms},
    "read": {@read}, "skimmed": {@skimmed}, "jumped": {@jumped}, "unreached": {@unreached},
    {absent} "trips_to": {@trips_to}}
    """
}

fn Sender.to_json(self) -> Text {
  """
    \{"paragraph": "{@paragraph}", "readers": {@readers}, "trips": {@trips},
    "returned": {@returned}, "ms": {@ms}, "targets": {json.encode(Map.of_pairs(@targets))}}
    """
}

fn Report.to_json(self, story: Written) -> Text {
  ids = story.blocks.map(block => block.id)
  expect @blocks.all(row => ids.has(row.id)) and @furthest.all(id => ids.has(id))

  blocks = List.filled_by(ids.size, n => @row_for(ids, n).to_json(story.blocks[n]))
  cut_off: Text = if @cut_off is some(count) { "\"cut_off\": {count}," } else { "" }
  timeline: Text = if @timeline is some(scenes) {
    ", \"timeline\": {json.encode(scenes)}"
  } else {
    ""
  }

  """
    \{"title": "{story.title}", "visits": {@visits}, "left_out": 0, {cut_off}
    "activity_ms": {json.encode(@activity_ms)}, "blocks": [{blocks.join(",")}],
    "senders": [{@senders.map(sender => sender.to_json()).join(",")}] {timeline}}
    """
}

// Compares all that the command prints with --json.
pub fn expect_report(story: Str, log: Str, expected: Report, options: Str = "") {
  whole = json.pretty(expected.to_json(json.decode<Written>(story)))
  expect_result(story, log, CommandResult { stdout: "{whole}\n" }, options: "--json {options}")
}
