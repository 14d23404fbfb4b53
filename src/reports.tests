// Whole reports from the real main.
import server/scenarios { CommandResult }
import ./helpers/figures { Report, Row, Scene, Sender, Times, expect_report }
import ./helpers/samples { river_json }
import ./helpers/tool { expect_result, refused }

test "a map that's pinned beside the text is read, and makes nothing jumped" with scenarios {
  story = """
    \{"title": "T", "blocks": [
      \{"id": "intro", "kind": "text", "words": 40}, \{"id": "s1", "kind": "text", "words": 60},
      \{"id": "s2", "kind": "text", "words": 60}, \{"id": "s3", "kind": "text", "words": 60},
      \{"id": "map", "kind": "graphic"}, \{"id": "end", "kind": "text", "words": 60}],
    "layouts": \{
      "wide": \{
        "intro": \{"top": 0, "height": 800, "left": 0, "width": 1200},
        "s1": \{"top": 800, "height": 800, "left": 0, "width": 500},
        "s2": \{"top": 1600, "height": 800, "left": 0, "width": 500},
        "s3": \{"top": 2400, "height": 800, "left": 0, "width": 500},
        "map": \{"top": 800, "height": 800, "left": 500, "width": 700, "beside": "s1",
          "pin": \{"until": 3200}},
        "end": \{"top": 3200, "height": 800, "left": 0, "width": 1200}}}}
    """
  log = """
    \{"visit": "a", "at": 0, "type": "open", "layout": "wide", "height": 800, "y": 0}
    \{"visit": "a", "at": 12000, "type": "scroll", "y": 800}
    \{"visit": "a", "at": 32000, "type": "scroll", "y": 1600}
    \{"visit": "a", "at": 52000, "type": "scroll", "y": 2400}
    \{"visit": "a", "at": 72000, "type": "scroll", "y": 3200}
    \{"visit": "a", "at": 87000, "type": "hide"}
    \{"visit": "b", "at": 0, "type": "open", "layout": "wide", "height": 800, "y": 0}
    \{"visit": "b", "at": 12000, "type": "scroll", "y": 800}
    \{"visit": "b", "at": 32000, "type": "hide"}
    """
  expect_report(story, log, Report {
    visits: 2,
    activity_ms: Times { reading: 119_000 },
    blocks: [
      Row { id: "intro", ms: 24_000, read: 2 },
      Row { id: "s1", ms: 30_000, read: 2 },
      Row { id: "s2", ms: 15_000, read: 1, unreached: 1 },
      Row { id: "s3", ms: 15_000, read: 1, unreached: 1 },
      Row { id: "map", ms: 20_000, read: 2 },
      Row { id: "end", ms: 15_000, read: 1, unreached: 1 },
    ],
  })
}

test "cards cover only the area that they overlap" with scenarios {
  story = """
    \{"title": "T", "blocks": [
      \{"id": "map", "kind": "graphic"}, \{"id": "c1", "kind": "text", "words": 20},
      \{"id": "c2", "kind": "text", "words": 12}],
    "layouts": \{
      "wide": \{
        "map": \{"top": 0, "height": 800, "left": -10, "width": 1000},
        "c1": \{"top": 200, "height": 400, "left": 100, "width": 400},
        "c2": \{"top": 400, "height": 400, "left": 300, "width": 400}}}}
    """
  log = """
    \{"visit": "a", "at": 0, "type": "open", "layout": "wide", "height": 800, "y": 0}
    \{"visit": "a", "at": 20000, "type": "hide"}
    """
  expect_report(story, log, Report {
    visits: 1,
    activity_ms: Times { reading: 20_000 },
    blocks: [
      Row { id: "map", ms: 6500, read: 1 },
      Row { id: "c1", ms: 7500, read: 1 },
      Row { id: "c2", ms: 6000, read: 1 },
    ],
  })
}

test "an aside moves with its block, and moves nothing itself" with scenarios {
  story = """
    \{"title": "T", "blocks": [
      \{"id": "p1", "kind": "text", "words": 50}, \{"id": "ad", "kind": "other"},
      \{"id": "p2", "kind": "text", "words": 50}, \{"id": "photo", "kind": "graphic"},
      \{"id": "p3", "kind": "text", "words": 50}, \{"id": "p4", "kind": "text", "words": 50}],
    "layouts": \{
      "wide": \{
        "p1": \{"top": 0, "height": 400, "left": 0, "width": 700},
        "ad": \{"top": 400, "height": 400, "left": 0, "width": 700},
        "p2": \{"top": 800, "height": 400, "left": 0, "width": 700},
        "photo": \{"top": 800, "height": 0, "left": 750, "width": 400, "beside": "p2"},
        "p3": \{"top": 1200, "height": 400, "left": 0, "width": 700},
        "p4": \{"top": 1600, "height": 400, "left": 0, "width": 700}}}}
    """
  log = """
    \{"visit": "a", "at": 0, "type": "open", "layout": "wide", "height": 800, "y": 800}
    \{"visit": "a", "at": 10000, "type": "shift", "block": "photo", "height": 300}
    \{"visit": "a", "at": 22000, "type": "shift", "block": "p2", "height": 800}
    \{"visit": "a", "at": 36000, "type": "shift", "block": "ad", "height": 0}
    \{"visit": "a", "at": 36000, "type": "scroll", "y": 400}
    \{"visit": "a", "at": 43000, "type": "hide"}
    """
  expect_report(story, log, Report {
    visits: 1,
    activity_ms: Times { reading: 43_000 },
    blocks: [
      Row { id: "p1", jumped: 1 },
      Row { id: "ad", jumped: 1 },
      Row { id: "p2", ms: 25_000, read: 1 },
      Row { id: "photo", ms: 8000, read: 1 },
      Row { id: "p3", ms: 10_000, read: 1 },
      Row { id: "p4", unreached: 1 },
    ],
  })
}

test "a map that came along isn't a trip's target, and a note isn't its origin" with scenarios {
  story = """
    \{"title": "T", "blocks": [
      \{"id": "map", "kind": "graphic"}, \{"id": "s1", "kind": "text", "words": 60},
      \{"id": "s2", "kind": "text", "words": 60}, \{"id": "s3", "kind": "text", "words": 60},
      \{"id": "note", "kind": "text", "words": 20}, \{"id": "end", "kind": "text", "words": 60}],
    "layouts": \{
      "wide": \{
        "map": \{"top": 0, "height": 800, "left": 500, "width": 700, "beside": "s1",
          "pin": \{"until": 2400}},
        "s1": \{"top": 0, "height": 800, "left": 0, "width": 500},
        "s2": \{"top": 800, "height": 800, "left": 0, "width": 500},
        "s3": \{"top": 1600, "height": 800, "left": 0, "width": 500},
        "note": \{"top": 2600, "height": 400, "left": 600, "width": 300, "beside": "end"},
        "end": \{"top": 2400, "height": 500, "left": 0, "width": 500}}}}
    """
  log = """
    \{"visit": "a", "at": 0, "type": "open", "layout": "wide", "height": 800, "y": 0}
    \{"visit": "a", "at": 20000, "type": "scroll", "y": 800}
    \{"visit": "a", "at": 40000, "type": "scroll", "y": 1600}
    \{"visit": "a", "at": 60000, "type": "scroll", "y": 0}
    \{"visit": "a", "at": 64000, "type": "scroll", "y": 1600}
    \{"visit": "a", "at": 72000, "type": "hide"}
    \{"visit": "b", "at": 0, "type": "open", "layout": "wide", "height": 800, "y": 2400}
    \{"visit": "b", "at": 20000, "type": "scroll", "y": 800}
    \{"visit": "b", "at": 26000, "type": "scroll", "y": 2400}
    \{"visit": "b", "at": 34000, "type": "hide"}
    """
  expect_report(story, log, Report {
    visits: 2,
    activity_ms: Times { reading: 96_000, looking_back: 10_000 },
    blocks: [
      Row { id: "map", ms: 19_500, read: 1, skimmed: 1, trips_to: 1 },
      Row { id: "s1", ms: 18_000, read: 1, jumped: 1, trips_to: 1 },
      Row { id: "s2", ms: 19_500, read: 1, skimmed: 1 },
      Row { id: "s3", ms: 21_000, read: 1, jumped: 1 },
      Row { id: "note", ms: 7000, read: 1, unreached: 1 },
      Row { id: "end", ms: 21_000, read: 1, unreached: 1 },
    ],
    senders: [
      Sender { paragraph: "s3", readers: 1, trips: 1, returned: 1, ms: 4000, targets: [("s1", 1)] },
      Sender {
        paragraph: "end",
        readers: 1,
        trips: 1,
        returned: 1,
        ms: 6000,
        targets: [("map", 1)],
      },
    ],
  })
}

test "regaining a place in a layout with other asides and absent blocks isn't a trip"
    with scenarios {
  story = """
    \{"title": "T", "blocks": [
      \{"id": "intro", "kind": "text", "words": 40}, \{"id": "banner", "kind": "other"},
      \{"id": "s1", "kind": "text", "words": 60}, \{"id": "s2", "kind": "text", "words": 60},
      \{"id": "s3", "kind": "text", "words": 60}, \{"id": "map", "kind": "graphic"},
      \{"id": "end", "kind": "text", "words": 60}],
    "layouts": \{
      "wide": \{
        "intro": \{"top": 0, "height": 800, "left": 0, "width": 1200},
        "s1": \{"top": 800, "height": 800, "left": 0, "width": 500},
        "s2": \{"top": 1600, "height": 800, "left": 0, "width": 500},
        "s3": \{"top": 2400, "height": 800, "left": 0, "width": 500},
        "map": \{"top": 800, "height": 800, "left": 500, "width": 700, "beside": "s1",
          "pin": \{"until": 3200}},
        "end": \{"top": 3200, "height": 800, "left": 0, "width": 1200},
        "banner": null},
      "tall": \{
        "intro": \{"top": 0, "height": 800},
        "banner": \{"top": 800, "height": 800},
        "s1": \{"top": 1600, "height": 800},
        "s2": \{"top": 2400, "height": 800},
        "s3": \{"top": 3200, "height": 800},
        "map": \{"top": 4000, "height": 800},
        "end": \{"top": 4800, "height": 800}}}}
    """
  log = """
    \{"visit": "a", "at": 0, "type": "open", "layout": "tall", "height": 800, "y": 2400}
    \{"visit": "a", "at": 20000, "type": "resize", "height": 800, "layout": "wide"}
    \{"visit": "a", "at": 25000, "type": "scroll", "y": 1600}
    \{"visit": "a", "at": 45000, "type": "hide"}
    """
  expect_report(story, log, Report {
    visits: 1,
    activity_ms: Times { reading: 45_000 },
    blocks: [
      Row { id: "intro", jumped: 1 },
      Row { id: "banner", jumped: 1, absent: 0 },
      Row { id: "s1", jumped: 1 },
      Row { id: "s2", ms: 35_000, read: 1 },
      Row { id: "s3", ms: 3750, skimmed: 1 },
      Row { id: "map", ms: 6250, read: 1 },
      Row { id: "end", unreached: 1 },
    ],
  })
}

const with_rail = """
  \{"title": "T", "blocks": [
    \{"id": "p1", "kind": "text", "words": 60}, \{"id": "p2", "kind": "text", "words": 60},
    \{"id": "rail", "kind": "other", "words": 20}, \{"id": "p3", "kind": "text", "words": 60}],
  "layouts": \{
    "phone": \{
      "p1": \{"top": 0, "height": 800},
      "p2": \{"top": 800, "height": 800},
      "rail": null,
      "p3": \{"top": 1600, "height": 800}},
    "wide": \{
      "p1": \{"top": 0, "height": 800, "left": 0, "width": 700},
      "p2": \{"top": 800, "height": 800, "left": 0, "width": 700},
      "rail": \{"top": 800, "height": 600, "left": 800, "width": 300, "beside": "p2"},
      "p3": \{"top": 1600, "height": 800, "left": 0, "width": 700}}}}
  """

const phone_and_wide = """
  \{"visit": "a", "at": 0, "type": "open", "layout": "phone", "height": 800, "y": 0}
  \{"visit": "a", "at": 5000, "type": "shift", "block": "rail", "height": 600}
  \{"visit": "a", "at": 20000, "type": "scroll", "y": 800}
  \{"visit": "a", "at": 40000, "type": "scroll", "y": 1600}
  \{"visit": "a", "at": 60000, "type": "hide"}
  \{"visit": "b", "at": 0, "type": "open", "layout": "wide", "height": 800, "y": 0}
  \{"visit": "b", "at": 20000, "type": "scroll", "y": 800}
  \{"visit": "b", "at": 40000, "type": "scroll", "y": 1600}
  \{"visit": "b", "at": 60000, "type": "hide"}

  """

test "JSON counts the visits that a block was absent from" with scenarios {
  log = phone_and_wide + """
    \{"visit": "c", "at": 0, "type": "open", "layout": "phone", "height": 800, "y": 0}
    \{"visit": "c", "at": 10000, "type": "resize", "height": 800, "layout": "wide"}
    \{"visit": "c", "at": 20000, "type": "hide"}
    """
  expect_report(with_rail, log, Report {
    visits: 3,
    activity_ms: Times { reading: 140_000 },
    blocks: [
      Row { id: "p1", ms: 60_000, read: 3 },
      Row { id: "p2", ms: 35_000, read: 2, unreached: 1 },
      Row { id: "rail", ms: 5000, read: 1, unreached: 1, absent: 1 },
      Row { id: "p3", ms: 40_000, read: 2, unreached: 1 },
    ],
  })
}

test "the text counts the visits that a block was absent from" with scenarios {
  report = """
    T: 2 visits

    WHERE THE TIME WENT
    activity        total  per visit  of visible time
    reading        2m 00s     1m 00s             100%
    skimming         0.0s       0.0s               0%
    looking back     0.0s       0.0s               0%
    off the story    0.0s       0.0s               0%
    idle             0.0s       0.0s               0%
    hidden           0.0s       0.0s

    ATTENTION BY BLOCK
    block  kind   attention  per visit  read  skimmed  jumped  trips to  # read  - skimmed
    p1     text       40.0s      20.0s  100%       0%      0%            ####################
    p2     text       35.0s      17.5s  100%       0%      0%            ####################
    rail   other       5.0s       5.0s  100%       0%      0%            ####################
    p3     text       40.0s      20.0s  100%       0%      0%            ####################
    rail: absent from 1 of 2 visits

    Nobody looked back.

    """
  expect_result(with_rail, phone_and_wide, CommandResult { stdout: report })
}

test "an aside can't be beside a block that its layout lacks" with scenarios {
  story = with_rail.replace(`{"top": 800, "height": 800, "left": 0, "width": 700}`, "null")
  refusal =
    refused("story: layouts.wide.rail.beside must be a block of this layout that isn't an aside")
  expect_result(story, phone_and_wide, refusal)
}

const two_screens = """
  \{"title": "T", "blocks": [
    \{"id": "p1", "kind": "text", "words": 60},
    \{"id": "p2", "kind": "text", "words": 60}],
  "layouts": \{"phone": \{
    "p1": \{"top": 0, "height": 800},
    "p2": \{"top": 800, "height": 800}}}}
  """

// Both readers get to the end, but only b's page sends its hide.
const one_lost_hide = """
  \{"visit": "a", "at": 0, "type": "open", "layout": "phone", "height": 800, "y": 0}
  \{"visit": "a", "at": 20000, "type": "scroll", "y": 800}
  \{"visit": "b", "at": 0, "type": "open", "layout": "phone", "height": 800, "y": 0}
  \{"visit": "b", "at": 20000, "type": "scroll", "y": 800}
  \{"visit": "b", "at": 34000, "type": "hide"}
  """

test "with --linger, a reader whose hide was lost reads the last paragraph" with scenarios {
  report = Report {
    visits: 2,
    cut_off: 1,
    activity_ms: Times { reading: 64_000 },
    blocks: [Row { id: "p1", ms: 40_000, read: 2 }, Row { id: "p2", ms: 24_000, read: 2 }],
  }

  expect_report(two_screens, one_lost_hide, report, options: "--linger 10s")
}

test "without --linger, a reader whose hide was lost never reaches the last paragraph"
    with scenarios {
  report = Report {
    visits: 2,
    activity_ms: Times { reading: 54_000 },
    blocks: [
      Row { id: "p1", ms: 40_000, read: 2 },
      Row { id: "p2", ms: 14_000, read: 1, unreached: 1 },
    ],
  }

  expect_report(two_screens, one_lost_hide, report)
}

test "the text's second line counts the visits that were cut off" with scenarios {
  report = """
    T: 2 visits
    cut off: 1 of 2 visits

    WHERE THE TIME WENT
    activity        total  per visit  of visible time
    reading        1m 04s      32.0s             100%
    skimming         0.0s       0.0s               0%
    looking back     0.0s       0.0s               0%
    off the story    0.0s       0.0s               0%
    idle             0.0s       0.0s               0%
    hidden           0.0s       0.0s

    ATTENTION BY BLOCK
    block  kind  attention  per visit  read  skimmed  jumped  trips to  # read  - skimmed
    p1     text      40.0s      20.0s  100%       0%      0%            ####################
    p2     text      24.0s      12.0s  100%       0%      0%            ####################

    Nobody looked back.

    """
  expect_result(
    two_screens,
    one_lost_hide,
    CommandResult { stdout: report },
    options: "--linger 10s",
  )
}

test "a visit lingers on the screen that its opening or its last shift left" with scenarios {
  story = """
    \{"title": "T", "blocks": [
      \{"id": "p1", "kind": "text", "words": 60},
      \{"id": "photo", "kind": "graphic"},
      \{"id": "p2", "kind": "text", "words": 60}],
    "layouts": \{"phone": \{
      "p1": \{"top": 0, "height": 400},
      "photo": \{"top": 400, "height": 0},
      "p2": \{"top": 400, "height": 400}}}}
    """
  log = """
    \{"visit": "a", "at": 0, "type": "open", "layout": "phone", "height": 800, "y": 0}
    \{"visit": "b", "at": 0, "type": "open", "layout": "phone", "height": 800, "y": 0}
    \{"visit": "b", "at": 4000, "type": "shift", "block": "photo", "height": 400}
    """
  report = Report {
    visits: 2,
    cut_off: 2,
    activity_ms: Times { reading: 36_000 },
    blocks: [
      Row { id: "p1", ms: 22_000, read: 2 },
      Row { id: "photo", ms: 4000, read: 1, jumped: 1 },
      Row { id: "p2", ms: 10_000, read: 1, skimmed: 1 },
    ],
  }

  expect_report(story, log, report, options: "--linger 16s")
}

test "whether a visit is cut off goes by time, and not by the log's order" with scenarios {
  log = """
    \{"visit": "a", "at": 0, "type": "open", "layout": "phone", "height": 800, "y": 0}
    \{"visit": "a", "at": 30000, "type": "show"}
    \{"visit": "a", "at": 10000, "type": "hide"}
    \{"visit": "b", "at": 0, "type": "open", "layout": "phone", "height": 800, "y": 0}
    \{"visit": "b", "at": 35000, "type": "hide"}
    \{"visit": "b", "at": 20000, "type": "scroll", "y": 800}
    """
  report = Report {
    visits: 2,
    cut_off: 1,
    activity_ms: Times { reading: 55_000, hidden: 20_000 },
    blocks: [
      Row { id: "p1", ms: 40_000, read: 2 },
      Row { id: "p2", ms: 15_000, read: 1, unreached: 1 },
    ],
  }

  expect_report(two_screens, log, report, options: "--linger 10s")
}

test "a reader can go idle while they linger" with scenarios {
  log = """
    \{"visit": "a", "at": 0, "type": "open", "layout": "phone", "height": 800, "y": 0}
    \{"visit": "a", "at": 20000, "type": "scroll", "y": 800}
    \{"visit": "a", "at": 40000, "type": "resize", "height": 800}
    """
  report = Report {
    visits: 1,
    cut_off: 1,
    activity_ms: Times { reading: 45_000, idle: 5000 },
    blocks: [Row { id: "p1", ms: 20_000, read: 1 }, Row { id: "p2", ms: 25_000, read: 1 }],
  }

  expect_report(two_screens, log, report, options: "--linger 10s --idle 25s")
}

test "lingering after a last scroll up makes a trip, and is in the timeline" with scenarios {
  story = """
    \{"title": "T", "blocks": [
      \{"id": "chart", "kind": "graphic"},
      \{"id": "p1", "kind": "text", "words": 60},
      \{"id": "p2", "kind": "text", "words": 60}],
    "layouts": \{"phone": \{
      "chart": \{"top": 0, "height": 800},
      "p1": \{"top": 800, "height": 800},
      "p2": \{"top": 1600, "height": 800}}}}
    """
  log = """
    \{"visit": "a", "at": 0, "type": "open", "layout": "phone", "height": 800, "y": 0}
    \{"visit": "a", "at": 5000, "type": "scroll", "y": 800}
    \{"visit": "a", "at": 25000, "type": "scroll", "y": 1600}
    \{"visit": "a", "at": 45000, "type": "scroll", "y": 0}
    """
  report = Report {
    visits: 1,
    cut_off: 1,
    activity_ms: Times { reading: 45_000, looking_back: 10_000 },
    blocks: [
      Row { id: "chart", ms: 15_000, read: 1, trips_to: 1 },
      Row { id: "p1", ms: 20_000, read: 1 },
      Row { id: "p2", ms: 20_000, read: 1 },
    ],
    senders: [
      Sender { paragraph: "p2", readers: 1, trips: 1, ms: 10_000, targets: [("chart", 1)] },
    ],
    timeline: [
      Scene { at_ms: 0, ms: 5000, activity: "reading", blocks: ["chart"] },
      Scene { at_ms: 5000, ms: 20_000, activity: "reading", blocks: ["p1"] },
      Scene { at_ms: 25_000, ms: 20_000, activity: "reading", blocks: ["p2"] },
      Scene { at_ms: 45_000, ms: 10_000, activity: "looking_back", blocks: ["chart"] },
    ],
  }

  expect_report(story, log, report, options: "--linger 10s --visit a")
}

test "a reader can't linger for over ten minutes" with scenarios {
  refusal = refused("--linger: must be from 1s to 10m (see --help)")
  expect_result(two_screens, one_lost_hide, refusal, options: "--linger 11m")
}

test "regaining a screen that an earlier shift left isn't a trip, but going beyond it is"
    with scenarios {
  story = river_json()
  log = """
    \{"visit": "a", "at": 0, "type": "open", "layout": "phone", "height": 800, "y": 2900}
    \{"visit": "a", "at": 20000, "type": "shift", "block": "breach-photo", "height": 450}
    \{"visit": "a", "at": 40000, "type": "shift", "block": "ad", "height": 0}
    \{"visit": "a", "at": 51000, "type": "scroll", "y": 2600}
    \{"visit": "a", "at": 70000, "type": "hide"}
    \{"visit": "b", "at": 0, "type": "open", "layout": "phone", "height": 800, "y": 2900}
    \{"visit": "b", "at": 5000, "type": "shift", "block": "breach-photo", "height": 450}
    \{"visit": "b", "at": 30000, "type": "shift", "block": "ad", "height": 0}
    \{"visit": "b", "at": 45000, "type": "scroll", "y": 1100}
    \{"visit": "b", "at": 53000, "type": "scroll", "y": 3050}
    \{"visit": "b", "at": 70000, "type": "hide"}
    """
  expect_report(story, log, Report {
    visits: 2,
    activity_ms: Times { reading: 132_000, looking_back: 8000 },
    blocks: [
      Row { id: "rain-chart", ms: 2527, read: 1, jumped: 1, trips_to: 1 },
      Row { id: "records", ms: 5473, skimmed: 1, jumped: 1 },
      Row { id: "breach-photo", ms: 18_201, read: 2 },
      Row { id: "that-night", ms: 103_173, read: 2 },
      Row { id: "flood-map", ms: 10_626, skimmed: 2 },
    ],
    furthest: ["flood-map", "flood-map"],
    senders: [
      Sender {
        paragraph: "that-night",
        readers: 1,
        trips: 1,
        returned: 1,
        ms: 8000,
        targets: [("rain-chart", 1)],
      },
    ],
  })
}

fn with_words(story: Str, graphic: Str, words: Int) -> Text {
  entry = "\"{graphic}\", \"kind\": \"graphic\""
  story.replace(entry, "{entry}, \"words\": {words}")
}

test "cards over a wordy pinned map are read, and the map needs time for its own words"
    with scenarios {
  story = with_words(river_json(), "flood-map", 150)
  log = """
    \{"visit": "a", "at": 0, "type": "open", "layout": "phone", "height": 800, "y": 3240}
    \{"visit": "a", "at": 30000, "type": "scroll", "y": 3750}
    \{"visit": "a", "at": 42000, "type": "scroll", "y": 4450}
    \{"visit": "a", "at": 54000, "type": "hide"}
    \{"visit": "b", "at": 0, "type": "open", "layout": "phone", "height": 800, "y": 3240}
    \{"visit": "b", "at": 3000, "type": "scroll", "y": 3750}
    \{"visit": "b", "at": 15000, "type": "scroll", "y": 4450}
    \{"visit": "b", "at": 27000, "type": "hide"}
    """
  expect_report(story, log, Report {
    visits: 2,
    activity_ms: Times { reading: 81_000 },
    blocks: [
      Row { id: "flood-map", ms: 48_292, read: 1, skimmed: 1 },
      Row { id: "map-monday", ms: 15_824, read: 2 },
      Row { id: "map-tuesday", ms: 16_884, read: 2 },
    ],
    furthest: ["map-tuesday", "map-tuesday"],
  })
}

test "a pinned aside counts as 20 words at most, but an unpinned graphic keeps its own"
    with scenarios {
  story = with_words(with_words(river_json(), "flood-map", 150), "rain-chart", 150)
  log = """
    \{"visit": "a", "at": 0, "type": "open", "layout": "desktop", "height": 800, "y": 2120}
    \{"visit": "a", "at": 20000, "type": "hide"}
    \{"visit": "b", "at": 0, "type": "open", "layout": "phone", "height": 800, "y": 1230}
    \{"visit": "b", "at": 35500, "type": "hide"}
    """
  expect_report(story, log, Report {
    visits: 2,
    activity_ms: Times { reading: 55_500 },
    blocks: [
      Row { id: "rain-chart", ms: 22_500, read: 1, jumped: 1 },
      Row { id: "records", ms: 13_000, read: 1, jumped: 1 },
      Row { id: "flood-map", ms: 8000, skimmed: 1, unreached: 1 },
      Row { id: "map-monday", ms: 12_000, read: 1, unreached: 1 },
    ],
    furthest: ["map-monday", "records"],
  })
}

test "going back for a card that was overshot isn't a trip, but for one that was read it is"
    with scenarios {
  story = river_json()
  log = """
    \{"visit": "a", "at": 0, "type": "open", "layout": "phone", "height": 800, "y": 3240}
    \{"visit": "a", "at": 10000, "type": "scroll", "y": 4450}
    \{"visit": "a", "at": 11500, "type": "scroll", "y": 3750}
    \{"visit": "a", "at": 25000, "type": "scroll", "y": 4450}
    \{"visit": "a", "at": 40000, "type": "hide"}
    \{"visit": "b", "at": 0, "type": "open", "layout": "phone", "height": 800, "y": 3750}
    \{"visit": "b", "at": 12000, "type": "scroll", "y": 4450}
    \{"visit": "b", "at": 24000, "type": "scroll", "y": 3750}
    \{"visit": "b", "at": 32000, "type": "scroll", "y": 4450}
    \{"visit": "b", "at": 44000, "type": "hide"}
    """
  expect_report(story, log, Report {
    visits: 2,
    activity_ms: Times { reading: 76_000, looking_back: 8000 },
    blocks: [
      Row { id: "flood-map", ms: 33_420, read: 2, trips_to: 1 },
      Row { id: "map-monday", ms: 22_089, read: 2 },
      Row { id: "map-tuesday", ms: 28_491, read: 2 },
    ],
    furthest: ["map-tuesday", "map-tuesday"],
    senders: [
      Sender {
        paragraph: "map-tuesday",
        readers: 1,
        trips: 1,
        returned: 1,
        ms: 8000,
        targets: [("flood-map", 1)],
      },
    ],
  })
}

test "going back for an overshot card with fewer words than the map isn't a trip, in either layout"
    with scenarios {
  story = river_json().replace(`"words": 30`, `"words": 10`)
  log = """
    \{"visit": "a", "at": 0, "type": "open", "layout": "phone", "height": 800, "y": 3240}
    \{"visit": "a", "at": 10000, "type": "scroll", "y": 4450}
    \{"visit": "a", "at": 11500, "type": "scroll", "y": 3750}
    \{"visit": "a", "at": 25000, "type": "scroll", "y": 4450}
    \{"visit": "a", "at": 40000, "type": "hide"}
    \{"visit": "b", "at": 0, "type": "open", "layout": "desktop", "height": 800, "y": 1400}
    \{"visit": "b", "at": 20000, "type": "scroll", "y": 3000}
    \{"visit": "b", "at": 22000, "type": "scroll", "y": 2200}
    \{"visit": "b", "at": 35000, "type": "scroll", "y": 3000}
    \{"visit": "b", "at": 50000, "type": "hide"}
    """
  expect_report(story, log, Report {
    visits: 2,
    activity_ms: Times { reading: 90_000 },
    blocks: [
      Row { id: "ad", ms: 555, read: 1, jumped: 1 },
      Row { id: "levees", ms: 11_355, read: 1, jumped: 1 },
      Row { id: "that-night", ms: 7806, read: 1, jumped: 1 },
      Row { id: "flood-map", ms: 38_231, read: 2 },
      Row { id: "map-monday", ms: 9628, read: 2 },
      Row { id: "map-tuesday", ms: 22_425, read: 2 },
    ],
    furthest: ["map-tuesday", "map-tuesday"],
  })
}

test "a paragraph was only read before if half of it was in view" with scenarios {
  story = river_json()
  log = """
    \{"visit": "a", "at": 0, "type": "open", "layout": "phone", "height": 800, "y": 1571}
    \{"visit": "a", "at": 30000, "type": "scroll", "y": 5910}
    \{"visit": "a", "at": 33000, "type": "scroll", "y": 2370}
    \{"visit": "a", "at": 63000, "type": "hide"}
    \{"visit": "b", "at": 0, "type": "open", "layout": "phone", "height": 800, "y": 1809}
    \{"visit": "b", "at": 30000, "type": "scroll", "y": 5910}
    \{"visit": "b", "at": 33000, "type": "scroll", "y": 2370}
    \{"visit": "b", "at": 63000, "type": "hide"}
    \{"visit": "c", "at": 0, "type": "open", "layout": "phone", "height": 800, "y": 1810}
    \{"visit": "c", "at": 30000, "type": "scroll", "y": 5910}
    \{"visit": "c", "at": 33000, "type": "scroll", "y": 2370}
    \{"visit": "c", "at": 63000, "type": "hide"}
    """
  expect_report(story, log, Report {
    visits: 3,
    activity_ms: Times { reading: 150_000, skimming: 9000, looking_back: 30_000 },
    blocks: [
      Row { id: "rain-chart", ms: 784, skimmed: 1, jumped: 2 },
      Row { id: "records", ms: 54_063, read: 1, skimmed: 2 },
      Row { id: "ad", ms: 5756, read: 3 },
      Row { id: "levees", ms: 86_238, read: 3, trips_to: 1 },
      Row { id: "that-night", ms: 33_159, read: 3 },
      Row { id: "compared", ms: 1185, skimmed: 3 },
      Row { id: "costs", ms: 4263, skimmed: 3 },
      Row { id: "ending", ms: 3552, skimmed: 3 },
    ],
    furthest: ["ending", "ending", "ending"],
    senders: [
      Sender { paragraph: "costs", readers: 1, trips: 1, ms: 30_000, targets: [("levees", 1)] },
    ],
  })
}

test "regaining a place in the last block isn't a trip, but going beyond it is" with scenarios {
  story = """
    \{"title": "T", "blocks": [
      \{"id": "p1", "kind": "text", "words": 60}, \{"id": "p2", "kind": "text", "words": 600}],
    "layouts": \{
      "tall": \{"p1": \{"top": 0, "height": 800}, "p2": \{"top": 800, "height": 4000}},
      "flat": \{"p1": \{"top": 0, "height": 400}, "p2": \{"top": 400, "height": 2000}}}}
    """
  log = """
    \{"visit": "a", "at": 0, "type": "open", "layout": "tall", "height": 800, "y": 0}
    \{"visit": "a", "at": 15000, "type": "scroll", "y": 2800}
    \{"visit": "a", "at": 40000, "type": "resize", "height": 800, "layout": "flat"}
    \{"visit": "a", "at": 43000, "type": "scroll", "y": 1400}
    \{"visit": "a", "at": 70000, "type": "hide"}
    \{"visit": "b", "at": 0, "type": "open", "layout": "tall", "height": 800, "y": 0}
    \{"visit": "b", "at": 15000, "type": "scroll", "y": 2800}
    \{"visit": "b", "at": 40000, "type": "resize", "height": 800, "layout": "flat"}
    \{"visit": "b", "at": 43000, "type": "scroll", "y": 600}
    \{"visit": "b", "at": 48000, "type": "scroll", "y": 1400}
    \{"visit": "b", "at": 70000, "type": "hide"}
    """
  expect_report(story, log, Report {
    visits: 2,
    activity_ms: Times { reading: 129_000, looking_back: 5000, off_story: 6000 },
    blocks: [
      Row { id: "p1", ms: 30_000, read: 2 },
      Row { id: "p2", ms: 104_000, skimmed: 2, trips_to: 1 },
    ],
    senders: [
      Sender { paragraph: "p2", readers: 1, trips: 1, returned: 1, ms: 5000, targets: [("p2", 1)] },
    ],
  })
}
