// The command's options, exit codes and output formats, tried on the real main.
import json
import random
import server/scenarios { CommandResult, run_command, start_command }
import ./helpers/samples { river_json }
import ./helpers/tool { refused, with_tool }

const story_file = """
  \{"title": "Floods",
   "blocks": [\{"id": "intro", "kind": "text", "words": 50}, \{"id": "chart", "kind": "graphic"},
              \{"id": "why", "kind": "text", "words": 50}],
   "layouts": \{"phone": \{"intro": \{"top": 0, "height": 800}, "chart": \{"top": 800, "height": 800},
                         "why": \{"top": 1600, "height": 800}}}}
  """

// Visit a reads, and goes back to the chart. Visit b glances at the top, and jumps to the end.
const event_file = """
  \{"visit": "a", "at": 0, "type": "open", "layout": "phone", "height": 800}
  \{"visit": "b", "at": 0, "type": "open", "layout": "phone", "height": 800}
  \{"visit": "b", "at": 1000, "type": "scroll", "y": 1600}
  \{"visit": "a", "at": 12000, "type": "scroll", "y": 800}
  \{"visit": "a", "at": 16000, "type": "scroll", "y": 1600}
  \{"visit": "b", "at": 2000, "type": "hide"}
  \{"visit": "a", "at": 26000, "type": "scroll", "y": 800}
  \{"visit": "a", "at": 32000, "type": "scroll", "y": 1600}
  \{"visit": "a", "at": 38000, "type": "hide"}
  \{"visit": "a", "at": 98000, "type": "show"}

  """

const overview = """
  Floods: 2 visits

  WHERE THE TIME WENT
  activity        total  per visit  of visible time
  reading         32.0s      16.0s              80%
  skimming         2.0s       1.0s               5%
  looking back     6.0s       3.0s              15%
  off the story    0.0s       0.0s               0%
  idle             0.0s       0.0s               0%
  hidden         1m 00s      30.0s

  ATTENTION BY BLOCK
  block  kind     attention  per visit  read  skimmed  jumped  trips to  # read  - skimmed
  intro  text         13.0s       6.5s   50%      50%      0%            ##########----------
  chart  graphic      10.0s       5.0s   50%       0%     50%         1  ##########
  why    text         17.0s       8.5s   50%      50%      0%            ##########----------

  PARAGRAPHS THAT SEND READERS BACK
  paragraph  readers  of visits  trips  came back  per trip  went to
  why              1        50%      1          1      6.0s  chart (1)

  """

test "the overview, from a file or standard input" with scenarios {
  with_tool(story_file, event_file, () => {
    expect run_command("story log") == CommandResult { stdout: overview }
    expect run_command("story -", input: event_file) == CommandResult { stdout: overview }
    expect run_command("story -", input: "") == CommandResult { stdout: "Floods: 0 visits\n" }
  })
}

const river_events: [u8] = embed "../examples/events.jsonl"
const readme: [u8] = embed "../README.md"

test "the README's example prints what it says" with scenarios {
  (_, some(rest)) = readme.cut_bytes("It prints this report:\n\n") else panic("it has an example")
  var shown = ""
  for line in rest.utf8_lossy().lines() {
    if line.is_empty() or line.starts_with("    ") {
      shown.add("{line.trim_prefix("    ")}\n")
    } else {
      break
    }
  }

  with_tool(river_json(), river_events.utf8_lossy(), () => {
    expect run_command("story log") == CommandResult { stdout: "{shown.trim_end()}\n" }
  })
}

test "the example's desktop map earns attention beside its text" with scenarios {
  log = log_line(:a, 0, `"open", "layout": "desktop", "height": 800, "y": 2120`)
    + log_line(:a, 10_000, `"hide"`)
  with_tool(river_json(), "", () => {
    totals = printed_totals(log)
    expect (totals["flood-map attention_ms"], totals["map-monday attention_ms"]) == (4000, 6000)
  })
}

test "the options move the thresholds" with scenarios {
  with_tool(story_file, event_file, () => {
    expect run_command("story log --speed 3000").stdout.contains("skimming         0.0s")
    expect run_command("story log --idle 10s").stdout.contains("idle             2.0s")
    expect run_command("story log {each("--speed 0", "--idle 0s")}").exit_code == 2
  })
}

test "a damaged visit is named and left out, and the rest are reported" with scenarios {
  with_tool(story_file, event_file, () => {
    expect run_command("story -", input: event_file + `{"visit": "c\u001b", "at": 1, "type": "x"}`)
      == CommandResult {
        exit_code: 1,
        stdout: overview.replace("2 visits", "2 visits, and 1 left out as damaged"),
        stderr: "scrollstory: -:11: type must be open, scroll, resize, shift, hide or show, so visit c\\x1b is left out\n",
      }
  })
}

test "a visit with more than 20,000 shifts is left out, and changes nobody else's figures"
    with scenarios {
  opening = `"open", "layout": "phone", "height": 800`
  closing = `"shift", "block": "chart", "height": 0`
  quiet = log_line(:a, 0, opening) + log_line(:a, 2000, `"hide"`)
  var log = quiet + log_line(:b, 0, opening)
  for at in 1..=20_000 { log.add(log_line(:b, at, closing)) }

  with_tool(story_file, event_file, () => {
    allowed = run_command("story -", input: log)
    expect allowed.exit_code == 0 and allowed.stdout.starts_with("Floods: 2 visits\n")

    alone = run_command("story -", input: quiet).stdout
    expect run_command("story -", input: log + log_line(:b, 20_001, closing)) == CommandResult {
      exit_code: 1,
      stdout: alone.replace("1 visit", "1 visit, and 1 left out as damaged"),
      stderr: "scrollstory: -:20004: the visit has more than 20000 shifts, so visit b is left out\n",
    }
  })
}

test "--linger takes a time from 1s to 10m" with scenarios {
  (time, ms) = each(("1s", 1000), ("1500ms", 1500), ("90s", 90_000), ("10m", 600_000))
  with_tool(story_file, event_file, () => {
    printed = json.parse(run_command("story log --json --linger {time}").stdout)
    expect printed.at("activity_ms").entries().list().sum(entry => entry.value.int())
      == 100_000 + ms
  })
}

test "a --linger that isn't a time from 1s to 10m is refused by name" with scenarios {
  with_tool(story_file, event_file, () => {
    result =
      run_command("story log --linger {each("0s", "999ms", "600001ms", "-5s", "10", "x", "")}")
    expect result.exit_code == 2 and result.stdout == "" and result.stderr.contains("--linger")
  })
}

test "with --linger, both reports count the visits that were cut off, even if none was"
    with scenarios {
  with_tool(story_file, event_file, () => {
    expect run_command("story - --linger 5s", input: "")
      == CommandResult { stdout: "Floods: 0 visits\ncut off: 0 of 0 visits\n" }
    expect run_command("story log --linger 5s --visit a").stdout
      .starts_with("Floods: 1 visit\ncut off: 1 of 1 visit\n\n")

    // Visit b ends with hide, so the count is all that changes.
    expect run_command("story log --linger 5s --visit b").stdout
      == run_command("story log --visit b").stdout
        .replace("1 visit\n", "1 visit\ncut off: 0 of 1 visit\n")
    expect run_command("story log --linger 5s --visit b --json").stdout
      == run_command("story log --visit b --json").stdout
        .replace(`"left_out": 0,`, "\"left_out\": 0,\n  \"cut_off\": 0,")
  })
}

test "a damaged visit is still left out with --linger, and isn't counted as cut off"
    with scenarios {
  with_tool(story_file, event_file, () => {
    result = run_command("story - --linger 5s", input: event_file + log_line(:c, 0, `"show"`))
    expect result.exit_code == 1
    expect result.stdout == run_command("story log --linger 5s").stdout
      .replace("Floods: 2 visits", "Floods: 2 visits, and 1 left out as damaged")
  })
}

test "a reader can linger past the latest time that a log may give" with scenarios {
  log = log_line(:a, 10_000_000_000_000, `"open", "layout": "phone", "height": 800`)
  with_tool(story_file, event_file, () => {
    output = run_command("story - --linger 10m --visit a", input: log).stdout
    expect output.cut_text("TIMELINE\n").1 == """
          at     for  activity  on screen
        0.0s  3m 00s  reading   intro
      3m 00s  7m 00s  idle

      """
  })
}

// The story, with a layout that has only its last block.
fn with_short_layout() -> Text {
  story_file.replace(
    `"layouts": {`,
    `"layouts": {"short": {"intro": null, "chart": null, "why": {"top": 0, "height": 800}}, `,
  )
}

const short_opening = `"open", "layout": "short", "height": 800`

test "a block's figures in the text are of the visits that had it, or zero" with scenarios {
  log = event_file + log_line(:c, 0, short_opening) + log_line(:c, 1000, `"hide"`)
  with_tool(with_short_layout(), event_file, () => {
    expect run_command("story log").stdout == overview
    expect run_command("story -", input: log).stdout.contains("""
      intro  text         13.0s       6.5s   50%      50%      0%            ##########----------
      chart  graphic      10.0s       5.0s   50%       0%     50%         1  ##########
      why    text         18.0s       6.0s   33%      67%      0%            #######-------------
      intro: absent from 1 of 3 visits
      chart: absent from 1 of 3 visits

      PARAGRAPHS
      """)

    expect run_command("story - --visit c", input: log).stdout.contains("""
      chart  graphic       0.0s       0.0s    0%       0%      0%
      why    text          1.0s       1.0s    0%     100%      0%            --------------------
      intro: absent from 1 of 1 visit
      """)
  })
}

test "an absent block's id can't send controls to the terminal" with scenarios {
  with_tool(with_short_layout().replace("intro", `in\u001bro`), event_file, () => {
    output = run_command("story -", input: log_line(:c, 0, short_opening)).stdout
    expect output.contains("ro: absent from") and not output.has(27)
  })
}

test "only a block that some layout lacks has an absent count in JSON" with scenarios {
  with_tool(with_short_layout(), event_file, () => {
    printed = json.parse(run_command("story log --json").stdout)
    expect printed.at("blocks").items().map(block => block.at("absent").json())
      == ["0", "0", "null"]
    expect printed.at("blocks").item(2).get("absent") is none
  })
}

test "shifts of an absent block aren't damage, but count toward the limit" with scenarios {
  (count, exit_code) = each((20_000, 0), (20_001, 1))
  var log = log_line(:c, 0, short_opening)
  for at in 0..count {
    log.add(log_line(:c, at, `"shift", "block": "chart", "height": 5`))
  }

  with_tool(with_short_layout(), event_file, () => {
    expect run_command("story -", input: log).exit_code == exit_code
  })
}

test "input that can't be used gives no report" with scenarios {
  with_tool(story_file, event_file, () => {
    expect run_command("x log") == refused("x: no such file or folder")
    expect run_command("story x") == refused("x: no such file or folder")
    expect run_command("story -", input: event_file + "\{}") == refused("-:11: visit is needed")
    scenarios.write_file("bad", story_file.replace("graphic", "film"))
    expect run_command("bad log") == refused("bad: blocks[1].kind must be text, graphic or other")
  })
}

test "one visit can be followed from start to end" with scenarios {
  with_tool(story_file, event_file, () => {
    output = run_command("story log --visit a").stdout
    expect output.starts_with("Floods: 1 visit\n")
    expect output.cut_text("TIMELINE\n").1 == """
         at     for  activity      on screen
       0.0s   12.0s  reading       intro
      12.0s    4.0s  reading       chart
      16.0s   10.0s  reading       why
      26.0s    6.0s  looking back  chart
      32.0s    6.0s  reading       why
      38.0s  1m 00s  hidden

      """

    expect run_command("story log --visit c") == refused("log has no visit c")
  })
}

test "--json prints the overview's figures, and a visit's timeline" with scenarios {
  with_tool(story_file, event_file, () => {
    expect run_command("story log --json").stdout.words().list().join("")
      == """
        \{"title":"Floods","visits":2,"left_out":0,
        "activity_ms":\{"reading":32000,"skimming":2000,"looking_back":6000,"off_story":0,"idle":0,"hidden":60000},
        "blocks":[
        \{"id":"intro","kind":"text","words":50,"attention_ms":13000,"read":1,"skimmed":1,"jumped":0,"unreached":0,"trips_to":0},
        \{"id":"chart","kind":"graphic","words":20,"attention_ms":10000,"read":1,"skimmed":0,"jumped":1,"unreached":0,"trips_to":1},
        \{"id":"why","kind":"text","words":50,"attention_ms":17000,"read":1,"skimmed":1,"jumped":0,"unreached":0,"trips_to":0}],
        "senders":[\{"paragraph":"why","readers":1,"trips":1,"returned":1,"ms":6000,"targets":\{"chart":1}}]}
        """.replace("\n", "")

    one = json.parse(run_command("story log --json --visit a").stdout)
    expect one.at("timeline").item(3).json()
      == `{"at_ms":26000,"ms":6000,"activity":"looking_back","blocks":["chart"]}`
  })
}

test "the order of the log's lines doesn't change the report" (seed: u64) with scenarios {
  var lines = event_file.lines(), rng = random.new(seed)
  rng.shuffle(edit lines)
  with_tool(story_file, event_file, () => {
    expect run_command("story -", input: lines.join("\n")) == CommandResult { stdout: overview }
  })
}

test "a damaged byte in either file never crashes the tool" (
  is_in_story: Bool,
  position: u16,
  byte: u8,
) with scenarios {
  var damaged = copy (if is_in_story { story_file } else { event_file }).bytes
  damaged[Int(position) % damaged.size] = byte
  with_tool(story_file, event_file, () => {
    scenarios.write_file(if is_in_story { "story" } else { "log" }, damaged)
    result = run_command("story log")
    expect result.exit_code <= 2
    expect result.stderr.is_empty() == (result.exit_code == 0)
    expect result.stdout.is_empty() == (result.exit_code == 2)
  })
}

test "a reader that goes away ends the tool with 141" with scenarios {
  with_tool(story_file, event_file, () => {
    process = start_command("story log")
    process.close_output()
    expect process.wait_for_exit(1m) == 141
  })
}

type Reader = a | b | c
type Hundreds = Int where 0 <= it <= 26
type Action = scroll(Hundreds) | resize(Hundreds) | shift(Hundreds) | hide | show

table Wait | ms: Int {
  instant  | 0
  beat     | 240
  pause    | 1500
  long     | 12_345
  away     | 200_000
}

data Step { reader: Reader, wait: Wait, action: Action }

// All of the readers share one clock, so that their events are mixed in the log.
fn log_of(steps: [Step], readers: [Reader]) -> Text {
  var log = "", at = 0
  for reader in readers {
    log.add(log_line(reader, 0, `"open", "layout": "phone", "height": 800`))
  }

  for step in steps {
    at += step.wait.ms
    event: Text = match step.action {
      :scroll(y) => "\"scroll\", \"y\": {y * 100}"
      :resize(height) => "\"resize\", \"height\": {height * 100 + 1}"
      :shift(height) => "\"shift\", \"block\": \"chart\", \"height\": {height * 100}"
      :hide => `"hide"`
      :show => `"show"`
    }

    if readers.has(step.reader) { log.add(log_line(step.reader, at, event)) }
  }

  log
}

fn log_line(reader: Reader, at: Int, event: Str) -> Text {
  "\{\"visit\": \"{reader.name}\", \"at\": {at}, \"type\": {event}}\n"
}

fn stopwatch_ms(steps: [Step], reader: Reader) -> Int {
  var visible_ms = 0, waited = 0, is_visible = true
  for step in steps {
    waited += step.wait.ms
    if step.reader != reader { continue }
    if is_visible { visible_ms += waited }
    if step.action is :hide | :show { is_visible = step.action is :show }
    waited = 0
  }

  visible_ms
}

const block_ids: List<Text> = ["intro", "chart", "why"]

// Returns the JSON report's numbers, by names such as "idle" and "chart read".
fn printed_totals(log: Str) -> Map<Text, Int> {
  printed = json.parse(run_command("story - --json", input: log).stdout)
  var totals = Map<Text, Int>()
  for entry in printed.at("activity_ms").entries() { totals[entry.name] = entry.value.int() }
  for block in printed.at("blocks").items() {
    for field in ["attention_ms", "read", "skimmed", "jumped", "unreached", "trips_to"] {
      totals["{block.at("id").text()} {field}"] = block.at(field).int()
    }
  }

  totals
}

test "a mixed log's totals are the sums of each reader's alone" (steps: List<Step>) with scenarios {
  with_tool(story_file, event_file, () => {
    var sums = Map<Text, Int>()
    for reader in Reader.all {
      for name, number in printed_totals(log_of(steps, [reader])) {
        sums.get_or_insert(name, 0) += number
      }
    }

    expect printed_totals(log_of(steps, Reader.all)) == sums
  })
}

test "both reports print the attention that a stopwatch allows" (steps: List<Step>) with scenarios {
  with_tool(story_file, event_file, () => {
    log = log_of(steps, Reader.all)
    totals = printed_totals(log)
    expect totals.all((_, number) => number >= 0)
    expect block_ids.sum(id => totals["{id} attention_ms"]) + totals["idle"] + totals["off_story"]
      == Reader.all.sum(reader => stopwatch_ms(steps, reader))

    text = run_command("story -", input: log).stdout.words().list().join(" ")
    thirds = ["0%", "33%", "67%", "100%"]
    for id in block_ids {
      ms = totals["{id} attention_ms"]
      kind = if id == "chart" { "graphic" } else { "text" }
      outcomes = ["read", "skimmed", "jumped"].map(outcome => thirds[totals["{id} {outcome}"]])
      expect text.contains(
        "{id} {kind} {report.duration(ms)} {report.duration(ms / 3)} {outcomes.join(" ")}"
      )
    }
  })
}
