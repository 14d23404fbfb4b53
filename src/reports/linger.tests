// Whole reports, on visits that are cut off.
import server/scenarios { CommandResult }
import ../helpers/figures { Report, Row, Scene, Sender, Times, expect_report }
import ../helpers/tool { expect_result, refused }

const two_screens = """
  \{"title": "T", "blocks": [
    \{"id": "p1", "kind": "text", "words": 60},
    \{"id": "p2", "kind": "text", "words": 60}],
  "layouts": \{"phone": \{
    "p1": \{"top": 0, "height": 800},
    "p2": \{"top": 800, "height": 800}}}}
  """

// Both readers get to the end, but only b's page sends its hide.
const one_lost_hide = """
  \{"visit": "a", "at": 0, "type": "open", "layout": "phone", "height": 800, "y": 0}
  \{"visit": "a", "at": 20000, "type": "scroll", "y": 800}
  \{"visit": "b", "at": 0, "type": "open", "layout": "phone", "height": 800, "y": 0}
  \{"visit": "b", "at": 20000, "type": "scroll", "y": 800}
  \{"visit": "b", "at": 34000, "type": "hide"}
  """

test "with --linger, a reader whose hide was lost reads the last paragraph" with scenarios {
  report = Report {
    visits: 2,
    cut_off: 1,
    activity_ms: Times { reading: 64_000 },
    blocks: [Row { id: "p1", ms: 40_000, read: 2 }, Row { id: "p2", ms: 24_000, read: 2 }],
  }

  expect_report(two_screens, one_lost_hide, report, options: "--linger 10s")
}

test "without --linger, a reader whose hide was lost never reaches the last paragraph"
    with scenarios {
  report = Report {
    visits: 2,
    activity_ms: Times { reading: 54_000 },
    blocks: [
      Row { id: "p1", ms: 40_000, read: 2 },
      Row { id: "p2", ms: 14_000, read: 1, unreached: 1 },
    ],
  }

  expect_report(two_screens, one_lost_hide, report)
}

test "the text's second line counts the visits that were cut off" with scenarios {
  report = """
    T: 2 visits
    cut off: 1 of 2 visits

    WHERE THE TIME WENT
    activity        total  per visit  of visible time
    reading        1m 04s      32.0s             100%
    skimming         0.0s       0.0s               0%
    looking back     0.0s       0.0s               0%
    off the story    0.0s       0.0s               0%
    idle             0.0s       0.0s               0%
    hidden           0.0s       0.0s

    ATTENTION BY BLOCK
    block  kind  attention  per visit  read  skimmed  jumped  trips to  # read  - skimmed
    p1     text      40.0s      20.0s  100%       0%      0%            ####################
    p2     text      24.0s      12.0s  100%       0%      0%            ####################

    Nobody looked back.

    """
  expect_result(
    two_screens,
    one_lost_hide,
    CommandResult { stdout: report },
    options: "--linger 10s",
  )
}

test "a visit lingers on the screen that its opening or its last shift left" with scenarios {
  story = """
    \{"title": "T", "blocks": [
      \{"id": "p1", "kind": "text", "words": 60},
      \{"id": "photo", "kind": "graphic"},
      \{"id": "p2", "kind": "text", "words": 60}],
    "layouts": \{"phone": \{
      "p1": \{"top": 0, "height": 400},
      "photo": \{"top": 400, "height": 0},
      "p2": \{"top": 400, "height": 400}}}}
    """
  log = """
    \{"visit": "a", "at": 0, "type": "open", "layout": "phone", "height": 800, "y": 0}
    \{"visit": "b", "at": 0, "type": "open", "layout": "phone", "height": 800, "y": 0}
    \{"visit": "b", "at": 4000, "type": "shift", "block": "photo", "height": 400}
    """
  report = Report {
    visits: 2,
    cut_off: 2,
    activity_ms: Times { reading: 36_000 },
    blocks: [
      Row { id: "p1", ms: 22_000, read: 2 },
      Row { id: "photo", ms: 4000, read: 1, jumped: 1 },
      Row { id: "p2", ms: 10_000, read: 1, skimmed: 1 },
    ],
  }

  expect_report(story, log, report, options: "--linger 16s")
}

test "whether a visit is cut off goes by time, and not by the log's order" with scenarios {
  log = """
    \{"visit": "a", "at": 0, "type": "open", "layout": "phone", "height": 800, "y": 0}
    \{"visit": "a", "at": 30000, "type": "show"}
    \{"visit": "a", "at": 10000, "type": "hide"}
    \{"visit": "b", "at": 0, "type": "open", "layout": "phone", "height": 800, "y": 0}
    \{"visit": "b", "at": 35000, "type": "hide"}
    \{"visit": "b", "at": 20000, "type": "scroll", "y": 800}
    """
  report = Report {
    visits: 2,
    cut_off: 1,
    activity_ms: Times { reading: 55_000, hidden: 20_000 },
    blocks: [
      Row { id: "p1", ms: 40_000, read: 2 },
      Row { id: "p2", ms: 15_000, read: 1, unreached: 1 },
    ],
  }

  expect_report(two_screens, log, report, options: "--linger 10s")
}

test "a reader can go idle while they linger" with scenarios {
  log = """
    \{"visit": "a", "at": 0, "type": "open", "layout": "phone", "height": 800, "y": 0}
    \{"visit": "a", "at": 20000, "type": "scroll", "y": 800}
    \{"visit": "a", "at": 40000, "type": "resize", "height": 800}
    """
  report = Report {
    visits: 1,
    cut_off: 1,
    activity_ms: Times { reading: 45_000, idle: 5000 },
    blocks: [Row { id: "p1", ms: 20_000, read: 1 }, Row { id: "p2", ms: 25_000, read: 1 }],
  }

  expect_report(two_screens, log, report, options: "--linger 10s --idle 25s")
}

test "lingering after a last scroll up makes a trip, and is in the timeline" with scenarios {
  story = """
    \{"title": "T", "blocks": [
      \{"id": "chart", "kind": "graphic"},
      \{"id": "p1", "kind": "text", "words": 60},
      \{"id": "p2", "kind": "text", "words": 60}],
    "layouts": \{"phone": \{
      "chart": \{"top": 0, "height": 800},
      "p1": \{"top": 800, "height": 800},
      "p2": \{"top": 1600, "height": 800}}}}
    """
  log = """
    \{"visit": "a", "at": 0, "type": "open", "layout": "phone", "height": 800, "y": 0}
    \{"visit": "a", "at": 5000, "type": "scroll", "y": 800}
    \{"visit": "a", "at": 25000, "type": "scroll", "y": 1600}
    \{"visit": "a", "at": 45000, "type": "scroll", "y": 0}
    """
  report = Report {
    visits: 1,
    cut_off: 1,
    activity_ms: Times { reading: 45_000, looking_back: 10_000 },
    blocks: [
      Row { id: "chart", ms: 15_000, read: 1, trips_to: 1 },
      Row { id: "p1", ms: 20_000, read: 1 },
      Row { id: "p2", ms: 20_000, read: 1 },
    ],
    senders: [
      Sender { paragraph: "p2", readers: 1, trips: 1, ms: 10_000, targets: [("chart", 1)] },
    ],
    timeline: [
      Scene { at_ms: 0, ms: 5000, activity: "reading", blocks: ["chart"] },
      Scene { at_ms: 5000, ms: 20_000, activity: "reading", blocks: ["p1"] },
      Scene { at_ms: 25_000, ms: 20_000, activity: "reading", blocks: ["p2"] },
      Scene { at_ms: 45_000, ms: 10_000, activity: "looking_back", blocks: ["chart"] },
    ],
  }

  expect_report(story, log, report, options: "--linger 10s --visit a")
}

test "a reader can't linger for over ten minutes" with scenarios {
  refusal = refused("--linger: must be from 1s to 10m (see --help)")
  expect_result(two_screens, one_lost_hide, refusal, options: "--linger 11m")
}
