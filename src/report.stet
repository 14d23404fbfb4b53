// The reports that people read.
import printf
import unicode { Align }
import ./passage { Activity }
import ./summary { BlockTotals, Sender, Summary }
import ./timeline { Scene }

const bar_width = 20

// Shows tenths of a second below a minute, and never rounds up.
pub fn duration(ms: Int) -> Text {
  seconds = ms / 1000
  if seconds < 60 { return "{seconds}.{ms % 1000 / 100}s" }
  if seconds < 3600 { return "{seconds / 60}m {(seconds % 60).zero_pad(2)}s" }
  "{seconds / 3600}h {(seconds % 3600 / 60).zero_pad(2)}m"
}

// Returns `part / whole` of `scale`, rounded.
fn scaled(part: Int, whole: Int, scale: Int) -> Int {
  if whole == 0 { return 0 }
  part.mul_div(scale, whole, :half_even) else panic("a part is no larger than its whole")
}

fn percent(part: Int, whole: Int) -> Text { "{scaled(part, whole, 100)}%" }

fn of_visits(count: Int, summary: Summary) -> Text {
  "{count.with_commas()} of {summary.visits.with_noun("visit", "visits")}"
}

fn section(heading: Str, rows: [List<Text>], alignments: [Align]) -> Text {
  "\n{heading}\n{unicode.format_table(rows, alignments)}"
}

// `left_out` is the number of damaged visits. `cut_off` is none without --linger.
pub fn overview(summary: Summary, left_out: Int, cut_off: Int?) -> Text {
  var text =
    "{printf.replace_control_chars(summary.title)}: {summary.visits.with_noun("visit", "visits")}"
  if left_out > 0 { text.add(", and {left_out} left out as damaged") }
  text.add("\n")
  if cut_off is some(count) { text.add("cut off: {of_visits(count, summary)}\n") }
  if summary.visits == 0 { return text }

  text
    + time_section(summary)
    + block_section(summary)
    + absence_lines(summary)
    + sender_section(summary)
}

fn time_section(summary: Summary) -> Text {
  visible_ms = summary.total_ms - summary.activity_ms[Int(Activity.hidden)]
  var rows: List<List<Text>> = [["activity", "total", "per visit", "of visible time"]]
  for activity in Activity.all {
    ms = summary.activity_ms[Int(activity)]
    share = if activity is :hidden { "" } else { percent(ms, visible_ms) }
    rows.push([activity.title, duration(ms), duration(ms / summary.visits), share])
  }

  section("WHERE THE TIME WENT", rows, [:left, :right, :right, :right])
}

fn block_section(summary: Summary) -> Text {
  var rows: List<List<Text>> = [
    [
      "block", "kind", "attention", "per visit", "read", "skimmed", "jumped", "trips to",
      "# read  - skimmed",
    ],
  ]

  for block in summary.blocks {
    visits = summary.visits - block.absences()
    rows.push([
      block.id,
      block.kind.name,
      duration(block.attention_ms),
      duration(if visits == 0 { 0 } else { block.attention_ms / visits }),
      percent(block.read, visits),
      percent(block.skimmed, visits),
      percent(block.jumped, visits),
      if block.trips_to > 0 { "{block.trips_to}" } else { "" },
      bar(block, visits),
    ])
  }

  section("ATTENTION BY BLOCK", rows, [
    :left,
    :left,
    :right,
    :right,
    :right,
    :right,
    :right,
    :right,
  ])
}

fn absence_lines(summary: Summary) -> Text {
  var text = ""
  for block in summary.blocks {
    if block.absences() == 0 { continue }
    count = of_visits(block.absences(), summary)
    text.add("{printf.replace_control_chars(block.id)}: absent from {count}\n")
  }

  text
}

fn bar(block: BlockTotals, visits: Int) -> Text {
  read = scaled(block.read, visits, bar_width)
  seen = scaled(block.read + block.skimmed, visits, bar_width)
  "#".repeat(read) + "-".repeat(seen - read)
}

fn sender_section(summary: Summary) -> Text {
  if summary.senders.is_empty() { return "\nNobody looked back.\n" }

  var rows: List<List<Text>> = [
    ["paragraph", "readers", "of visits", "trips", "came back", "per trip", "went to"],
  ]

  for sender in summary.ranked_senders() {
    rows.push([
      sender.paragraph else "(none)",
      "{sender.readers}",
      percent(sender.readers, summary.visits),
      "{sender.trips}",
      "{sender.returned}",
      duration(sender.ms / sender.trips),
      targets(sender),
    ])
  }

  section("PARAGRAPHS THAT SEND READERS BACK", rows, [
    :left,
    :right,
    :right,
    :right,
    :right,
    :right,
  ])
}

// Lists the commonest first.
fn targets(sender: Sender) -> Text {
  sender.targets.entry_list()
    .sorted_by(entry => (-entry.value, entry.key[..]))
    .map(entry => "{entry.key} ({entry.value})")
    .join(", ")
}

pub fn timeline_section(scenes: [Scene]) -> Text {
  var rows: List<List<Text>> = [["at", "for", "activity", "on screen"]]
  for scene in scenes {
    rows.push([
      duration(scene.at_ms),
      duration(scene.ms),
      scene.activity.title,
      scene.blocks.join(" "),
    ])
  }

  section("TIMELINE", rows, [:right, :right])
}
