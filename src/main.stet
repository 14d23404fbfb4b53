// The command. It's the only module that touches files or streams.
import cli
import io
import system
import ./events { DamagedLog, EventLog, Visits }
import ./export
import ./passage { Settings }
import ./report
import ./stops { WordsPerMinute }
import ./story { Story }
import ./summary
import ./timeline { Scene }

type IdleTime = Duration where 1s <= it <= 24h, "must be from 1s to 24h"
type LingerTime = Duration where 1s <= it <= 10m, "must be from 1s to 10m"

// Rebuilds readers' passage through a story from their scroll and layout events.
data Options {
  story: cli.File,              // the story's blocks and layouts, as JSON
  events: cli.FileOrDash,       // the events, one JSON object on each line, or - for standard input
  visit: Text?,                 // report on just this visit, and add its timeline
  is_json: Bool,                // print JSON, with times in milliseconds
  speed: WordsPerMinute = 600,  // anything faster than this many words a minute is skimming
  idle: IdleTime = 3m,          // a reader is idle after this long without scrolling
  linger: LingerTime?,          // a visit that doesn't end with hide lasts this much longer
}

Options is cli.Cli {
  story as "STORY",
  events as "EVENTS",
  visit as "--visit ID",
  is_json as "--json",
  speed as "--speed WPM",
  idle as "--idle TIME",
  linger as "--linger TIME"
}

fn Options.settings(self) -> Settings { Settings { speed: @speed, idle_ms: @idle.ms() } }

// The run can't make a report.
type Refusal { message: Text }

const exit_damaged = 1
const exit_refused = 2
const exit_output_lost = 3

fn read_story(file: cli.File) -> Story {
  source = io.read(file.path()) catch e { fail Refusal { message: e.unquoted() } }
  story.parse(source) catch e {
    fail Refusal { message: "{file.text()}: {events.describe(e)}" }
  }
}

fn read_visits(article: Story, file: cli.FileOrDash) -> Visits {
  var log = EventLog.new()
  io.reader_or_stdin(file.path()).each_line(line => log.add_line(article, line)) catch e {
    fail Refusal {
      message: match e {
        DamagedLog(damaged) => "{file.text()}:{damaged.line_number}: {damaged.reason}"
        io.Error(problem) => problem.unquoted()
      },
    }
  }

  log.into_visits()
}

fn report_on(article: Story, visits: Visits, cut_off: Int?, options: Options) -> Text {
  // Both reports are made from totals that keep the bounds on each visit, added up.
  claim before report.overview(totals, _, _) {
    totals.is_true_to(article, visits.sound, options.settings())
  }

  claim before export.to_json(totals, _, _, _) {
    totals.is_true_to(article, visits.sound, options.settings())
  }

  var scenes: List<Scene>? = none
  totals = summary.summarize(article, visits.sound, options.settings(), followed => {
    if options.visit is not none { scenes = timeline.scenes(article, followed) }
  }) catch _ {
    fail Refusal { message: "the visits' times are too long to add up" }
  }

  if options.is_json {
    return export.to_json(totals, visits.damaged.size, cut_off, scenes)
  }

  overview = report.overview(totals, visits.damaged.size, cut_off)
  if scenes is some(told) { overview + report.timeline_section(told) } else { overview }
}

// Prints the message on standard error, with any control characters escaped, and returns the code.
fn complain(exit_code: u8, message: Str) -> u8 {
  io.report(exit_code, "scrollstory: {system.unquoted_line(message)}")
}

fn run(options: Options) -> u8 {
  article = read_story(options.story)
  var visits = read_visits(article, options.events)
  if options.visit is some(id) {
    visits.keep_only(id)
    if visits == Visits {} {
      fail Refusal { message: "{options.events.text()} has no visit {id}" }
    }
  }

  var exit_code: u8 = 0
  for damaged in visits.damaged {
    place = "{options.events.text()}:{damaged.line_number}"
    exit_code =
      complain(exit_damaged, "{place}: {damaged.reason}, so visit {damaged.id} is left out")
  }

  cut_off: Int? = if options.linger is some(time) { visits.linger(time.ms()) } else { none }
  output = report_on(article, visits, cut_off, options)
  io.with_stdout(print => print(output)) catch e {
    return complain(exit_output_lost, "the output is incomplete: {e.text()}")
  }

  exit_code
}

fn main() -> u8 {
  options = cli.read<Options>("scrollstory") catch e { return cli.report(e) }
  run(options) catch refusal { complain(exit_refused, refusal.message) }
}
