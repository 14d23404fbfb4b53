// Whole reports, on what trips are put down to and on going back for new text.
import server/scenarios { CommandResult }
import ../helpers/figures { Report, Row, Sender, Times, expect_report }
import ../helpers/samples { river_json }
import ../helpers/tool { expect_result }

test "the text lists each paragraph's targets, and puts a trip with no paragraph down to (none)"
    with scenarios {
  story = """
    \{"title": "T", "blocks": [
      \{"id": "intro", "kind": "text", "words": 60},
      \{"id": "chart", "kind": "graphic"},
      \{"id": "why", "kind": "text", "words": 60},
      \{"id": "map", "kind": "graphic"}],
    "layouts": \{"phone": \{
      "intro": \{"top": 0, "height": 800},
      "chart": \{"top": 800, "height": 800},
      "why": \{"top": 1600, "height": 800},
      "map": \{"top": 2400, "height": 800}}}}
    """
  log = """
    \{"visit": "a", "at": 0, "type": "open", "layout": "phone", "height": 800, "y": 1600}
    \{"visit": "a", "at": 20000, "type": "scroll", "y": 800}
    \{"visit": "a", "at": 24000, "type": "scroll", "y": 1600}
    \{"visit": "a", "at": 34000, "type": "scroll", "y": 800}
    \{"visit": "a", "at": 36000, "type": "scroll", "y": 1600}
    \{"visit": "a", "at": 46000, "type": "scroll", "y": 0}
    \{"visit": "a", "at": 47200, "type": "hide"}
    \{"visit": "b", "at": 0, "type": "open", "layout": "phone", "height": 800, "y": 2400}
    \{"visit": "b", "at": 10000, "type": "scroll", "y": 800}
    \{"visit": "b", "at": 12800, "type": "hide"}
    """
  report = """
    T: 2 visits

    WHERE THE TIME WENT
    activity       total  per visit  of visible time
    reading        50.0s      25.0s              83%
    skimming        0.0s       0.0s               0%
    looking back   10.0s       5.0s              17%
    off the story   0.0s       0.0s               0%
    idle            0.0s       0.0s               0%
    hidden          0.0s       0.0s

    ATTENTION BY BLOCK
    block  kind     attention  per visit  read  skimmed  jumped  trips to  # read  - skimmed
    intro  text          1.2s       0.6s    0%      50%     50%         1  ----------
    chart  graphic       8.8s       4.4s  100%       0%      0%         3  ####################
    why    text         40.0s      20.0s   50%       0%     50%            ##########
    map    graphic      10.0s       5.0s   50%       0%      0%            ##########

    PARAGRAPHS THAT SEND READERS BACK
    paragraph  readers  of visits  trips  came back  per trip  went to
    why              1        50%      3          2      2.4s  chart (2), intro (1)
    (none)           1        50%      1          0      2.8s  chart (1)

    """
  expect_result(story, log, CommandResult { stdout: report })
}

test "a map that came along isn't a trip's target, and a note isn't its origin" with scenarios {
  story = """
    \{"title": "T", "blocks": [
      \{"id": "map", "kind": "graphic"}, \{"id": "s1", "kind": "text", "words": 60},
      \{"id": "s2", "kind": "text", "words": 60}, \{"id": "s3", "kind": "text", "words": 60},
      \{"id": "note", "kind": "text", "words": 20}, \{"id": "end", "kind": "text", "words": 60}],
    "layouts": \{
      "wide": \{
        "map": \{"top": 0, "height": 800, "left": 500, "width": 700, "beside": "s1",
          "pin": \{"until": 2400}},
        "s1": \{"top": 0, "height": 800, "left": 0, "width": 500},
        "s2": \{"top": 800, "height": 800, "left": 0, "width": 500},
        "s3": \{"top": 1600, "height": 800, "left": 0, "width": 500},
        "note": \{"top": 2600, "height": 400, "left": 600, "width": 300, "beside": "end"},
        "end": \{"top": 2400, "height": 500, "left": 0, "width": 500}}}}
    """
  log = """
    \{"visit": "a", "at": 0, "type": "open", "layout": "wide", "height": 800, "y": 0}
    \{"visit": "a", "at": 20000, "type": "scroll", "y": 800}
    \{"visit": "a", "at": 40000, "type": "scroll", "y": 1600}
    \{"visit": "a", "at": 60000, "type": "scroll", "y": 0}
    \{"visit": "a", "at": 64000, "type": "scroll", "y": 1600}
    \{"visit": "a", "at": 72000, "type": "hide"}
    \{"visit": "b", "at": 0, "type": "open", "layout": "wide", "height": 800, "y": 2400}
    \{"visit": "b", "at": 20000, "type": "scroll", "y": 800}
    \{"visit": "b", "at": 26000, "type": "scroll", "y": 2400}
    \{"visit": "b", "at": 34000, "type": "hide"}
    """
  expect_report(story, log, Report {
    visits: 2,
    activity_ms: Times { reading: 96_000, looking_back: 10_000 },
    blocks: [
      Row { id: "map", ms: 19_500, read: 1, skimmed: 1, trips_to: 1 },
      Row { id: "s1", ms: 18_000, read: 1, jumped: 1, trips_to: 1 },
      Row { id: "s2", ms: 19_500, read: 1, skimmed: 1 },
      Row { id: "s3", ms: 21_000, read: 1, jumped: 1 },
      Row { id: "note", ms: 7000, read: 1, unreached: 1 },
      Row { id: "end", ms: 21_000, read: 1, unreached: 1 },
    ],
    senders: [
      Sender { paragraph: "s3", readers: 1, trips: 1, returned: 1, ms: 4000, targets: [("s1", 1)] },
      Sender {
        paragraph: "end",
        readers: 1,
        trips: 1,
        returned: 1,
        ms: 6000,
        targets: [("map", 1)],
      },
    ],
  })
}

test "going back for a card that was overshot isn't a trip, but for one that was read it is"
    with scenarios {
  story = river_json()
  log = """
    \{"visit": "a", "at": 0, "type": "open", "layout": "phone", "height": 800, "y": 3240}
    \{"visit": "a", "at": 10000, "type": "scroll", "y": 4450}
    \{"visit": "a", "at": 11500, "type": "scroll", "y": 3750}
    \{"visit": "a", "at": 25000, "type": "scroll", "y": 4450}
    \{"visit": "a", "at": 40000, "type": "hide"}
    \{"visit": "b", "at": 0, "type": "open", "layout": "phone", "height": 800, "y": 3750}
    \{"visit": "b", "at": 12000, "type": "scroll", "y": 4450}
    \{"visit": "b", "at": 24000, "type": "scroll", "y": 3750}
    \{"visit": "b", "at": 32000, "type": "scroll", "y": 4450}
    \{"visit": "b", "at": 44000, "type": "hide"}
    """
  expect_report(story, log, Report {
    visits: 2,
    activity_ms: Times { reading: 76_000, looking_back: 8000 },
    blocks: [
      Row { id: "flood-map", ms: 33_420, read: 2, trips_to: 1 },
      Row { id: "map-monday", ms: 22_089, read: 2 },
      Row { id: "map-tuesday", ms: 28_491, read: 2 },
    ],
    furthest: ["map-tuesday", "map-tuesday"],
    senders: [
      Sender {
        paragraph: "map-tuesday",
        readers: 1,
        trips: 1,
        returned: 1,
        ms: 8000,
        targets: [("flood-map", 1)],
      },
    ],
  })
}

test "going back for an overshot card with fewer words than the map isn't a trip, in either layout"
    with scenarios {
  story = river_json().replace(`"words": 30`, `"words": 10`)
  log = """
    \{"visit": "a", "at": 0, "type": "open", "layout": "phone", "height": 800, "y": 3240}
    \{"visit": "a", "at": 10000, "type": "scroll", "y": 4450}
    \{"visit": "a", "at": 11500, "type": "scroll", "y": 3750}
    \{"visit": "a", "at": 25000, "type": "scroll", "y": 4450}
    \{"visit": "a", "at": 40000, "type": "hide"}
    \{"visit": "b", "at": 0, "type": "open", "layout": "desktop", "height": 800, "y": 1400}
    \{"visit": "b", "at": 20000, "type": "scroll", "y": 3000}
    \{"visit": "b", "at": 22000, "type": "scroll", "y": 2200}
    \{"visit": "b", "at": 35000, "type": "scroll", "y": 3000}
    \{"visit": "b", "at": 50000, "type": "hide"}
    """
  expect_report(story, log, Report {
    visits: 2,
    activity_ms: Times { reading: 90_000 },
    blocks: [
      Row { id: "ad", ms: 555, read: 1, jumped: 1 },
      Row { id: "levees", ms: 11_355, read: 1, jumped: 1 },
      Row { id: "that-night", ms: 7806, read: 1, jumped: 1 },
      Row { id: "flood-map", ms: 38_231, read: 2 },
      Row { id: "map-monday", ms: 9628, read: 2 },
      Row { id: "map-tuesday", ms: 22_425, read: 2 },
    ],
    furthest: ["map-tuesday", "map-tuesday"],
  })
}

test "a pinned map adds no time to a first reading, but counts in telling reading from skimming"
    with scenarios {
  // Visit a gives the overshot card just the 2,625 ms that it needs, and b a millisecond less.
  log = """
    \{"visit": "a", "at": 0, "type": "open", "layout": "phone", "height": 800, "y": 3240}
    \{"visit": "a", "at": 10000, "type": "scroll", "y": 4450}
    \{"visit": "a", "at": 11500, "type": "scroll", "y": 3750}
    \{"visit": "a", "at": 14125, "type": "scroll", "y": 4450}
    \{"visit": "a", "at": 34125, "type": "hide"}
    \{"visit": "b", "at": 0, "type": "open", "layout": "phone", "height": 800, "y": 3240}
    \{"visit": "b", "at": 10000, "type": "scroll", "y": 4450}
    \{"visit": "b", "at": 11500, "type": "scroll", "y": 3750}
    \{"visit": "b", "at": 14124, "type": "scroll", "y": 4450}
    \{"visit": "b", "at": 34124, "type": "hide"}
    """
  expect_report(river_json(), log, Report {
    visits: 2,
    activity_ms: Times { reading: 63_000, skimming: 2625, looking_back: 2624 },
    blocks: [
      Row { id: "flood-map", ms: 34_538, read: 2, trips_to: 1 },
      Row { id: "map-monday", ms: 3461, skimmed: 2 },
      Row { id: "map-tuesday", ms: 30_250, read: 2 },
    ],
    furthest: ["map-tuesday", "map-tuesday"],
    senders: [
      Sender {
        paragraph: "map-tuesday",
        readers: 1,
        trips: 1,
        returned: 1,
        ms: 2624,
        targets: [("flood-map", 1)],
      },
    ],
  })
}

test "a paragraph was only read before if half of it was in view" with scenarios {
  story = river_json()
  log = """
    \{"visit": "a", "at": 0, "type": "open", "layout": "phone", "height": 800, "y": 1571}
    \{"visit": "a", "at": 30000, "type": "scroll", "y": 5910}
    \{"visit": "a", "at": 33000, "type": "scroll", "y": 2370}
    \{"visit": "a", "at": 63000, "type": "hide"}
    \{"visit": "b", "at": 0, "type": "open", "layout": "phone", "height": 800, "y": 1809}
    \{"visit": "b", "at": 30000, "type": "scroll", "y": 5910}
    \{"visit": "b", "at": 33000, "type": "scroll", "y": 2370}
    \{"visit": "b", "at": 63000, "type": "hide"}
    \{"visit": "c", "at": 0, "type": "open", "layout": "phone", "height": 800, "y": 1810}
    \{"visit": "c", "at": 30000, "type": "scroll", "y": 5910}
    \{"visit": "c", "at": 33000, "type": "scroll", "y": 2370}
    \{"visit": "c", "at": 63000, "type": "hide"}
    """
  expect_report(story, log, Report {
    visits: 3,
    activity_ms: Times { reading: 150_000, skimming: 9000, looking_back: 30_000 },
    blocks: [
      Row { id: "rain-chart", ms: 784, skimmed: 1, jumped: 2 },
      Row { id: "records", ms: 54_063, read: 1, skimmed: 2 },
      Row { id: "ad", ms: 5756, read: 3 },
      Row { id: "levees", ms: 86_238, read: 3, trips_to: 1 },
      Row { id: "that-night", ms: 33_159, read: 3 },
      Row { id: "compared", ms: 1185, skimmed: 3 },
      Row { id: "costs", ms: 4263, skimmed: 3 },
      Row { id: "ending", ms: 3552, skimmed: 3 },
    ],
    furthest: ["ending", "ending", "ending"],
    senders: [
      Sender { paragraph: "costs", readers: 1, trips: 1, ms: 30_000, targets: [("levees", 1)] },
    ],
  })
}
