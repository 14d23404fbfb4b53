// Whole reports, on readers who regain their place and readers who go beyond it.
import server/scenarios
import ../helpers/figures { Report, Row, Sender, Times, expect_report }
import ../helpers/samples { river_json }

test "regaining a screen that an earlier shift left isn't a trip, but going beyond it is"
    with scenarios {
  story = river_json()
  log = """
    \{"visit": "a", "at": 0, "type": "open", "layout": "phone", "height": 800, "y": 2900}
    \{"visit": "a", "at": 20000, "type": "shift", "block": "breach-photo", "height": 450}
    \{"visit": "a", "at": 40000, "type": "shift", "block": "ad", "height": 0}
    \{"visit": "a", "at": 51000, "type": "scroll", "y": 2600}
    \{"visit": "a", "at": 70000, "type": "hide"}
    \{"visit": "b", "at": 0, "type": "open", "layout": "phone", "height": 800, "y": 2900}
    \{"visit": "b", "at": 5000, "type": "shift", "block": "breach-photo", "height": 450}
    \{"visit": "b", "at": 30000, "type": "shift", "block": "ad", "height": 0}
    \{"visit": "b", "at": 45000, "type": "scroll", "y": 1100}
    \{"visit": "b", "at": 53000, "type": "scroll", "y": 3050}
    \{"visit": "b", "at": 70000, "type": "hide"}
    """
  expect_report(story, log, Report {
    visits: 2,
    activity_ms: Times { reading: 132_000, looking_back: 8000 },
    blocks: [
      Row { id: "rain-chart", ms: 2527, read: 1, jumped: 1, trips_to: 1 },
      Row { id: "records", ms: 5473, skimmed: 1, jumped: 1 },
      Row { id: "breach-photo", ms: 18_201, read: 2 },
      Row { id: "that-night", ms: 103_173, read: 2 },
      Row { id: "flood-map", ms: 10_626, skimmed: 2 },
    ],
    furthest: ["flood-map", "flood-map"],
    senders: [
      Sender {
        paragraph: "that-night",
        readers: 1,
        trips: 1,
        returned: 1,
        ms: 8000,
        targets: [("rain-chart", 1)],
      },
    ],
  })
}

test "a screen can only be regained after a whole second there, and until the reader stays elsewhere"
    with scenarios {
  // Visit a stays for 1,000 ms and b for 999. Visit c scrolls on, and stays there for a second.
  log = """
    \{"visit": "a", "at": 0, "type": "open", "layout": "phone", "height": 800, "y": 2900}
    \{"visit": "a", "at": 20000, "type": "shift", "block": "breach-photo", "height": 450}
    \{"visit": "a", "at": 21000, "type": "shift", "block": "ad", "height": 0}
    \{"visit": "a", "at": 51000, "type": "scroll", "y": 2600}
    \{"visit": "a", "at": 60000, "type": "hide"}
    \{"visit": "b", "at": 0, "type": "open", "layout": "phone", "height": 800, "y": 2900}
    \{"visit": "b", "at": 20000, "type": "shift", "block": "breach-photo", "height": 450}
    \{"visit": "b", "at": 20999, "type": "shift", "block": "ad", "height": 0}
    \{"visit": "b", "at": 51000, "type": "scroll", "y": 2600}
    \{"visit": "b", "at": 60000, "type": "hide"}
    \{"visit": "c", "at": 0, "type": "open", "layout": "phone", "height": 800, "y": 2900}
    \{"visit": "c", "at": 20000, "type": "shift", "block": "breach-photo", "height": 450}
    \{"visit": "c", "at": 40000, "type": "scroll", "y": 3350}
    \{"visit": "c", "at": 41000, "type": "scroll", "y": 2900}
    \{"visit": "c", "at": 50000, "type": "hide"}
    """
  expect_report(river_json(), log, Report {
    visits: 3,
    activity_ms: Times { reading: 151_000, skimming: 1000, looking_back: 18_000 },
    blocks: [
      Row { id: "breach-photo", ms: 17_075, read: 3, trips_to: 2 },
      Row { id: "that-night", ms: 135_109, read: 3 },
      Row { id: "flood-map", ms: 17_816, skimmed: 3 },
    ],
    furthest: ["flood-map", "flood-map", "flood-map"],
    senders: [
      Sender {
        paragraph: "that-night",
        readers: 2,
        trips: 2,
        ms: 18_000,
        targets: [("breach-photo", 2)],
      },
    ],
  })
}

test "regaining a place in a layout with other asides and absent blocks isn't a trip"
    with scenarios {
  story = """
    \{"title": "T", "blocks": [
      \{"id": "intro", "kind": "text", "words": 40}, \{"id": "banner", "kind": "other"},
      \{"id": "s1", "kind": "text", "words": 60}, \{"id": "s2", "kind": "text", "words": 60},
      \{"id": "s3", "kind": "text", "words": 60}, \{"id": "map", "kind": "graphic"},
      \{"id": "end", "kind": "text", "words": 60}],
    "layouts": \{
      "wide": \{
        "intro": \{"top": 0, "height": 800, "left": 0, "width": 1200},
        "s1": \{"top": 800, "height": 800, "left": 0, "width": 500},
        "s2": \{"top": 1600, "height": 800, "left": 0, "width": 500},
        "s3": \{"top": 2400, "height": 800, "left": 0, "width": 500},
        "map": \{"top": 800, "height": 800, "left": 500, "width": 700, "beside": "s1",
          "pin": \{"until": 3200}},
        "end": \{"top": 3200, "height": 800, "left": 0, "width": 1200},
        "banner": null},
      "tall": \{
        "intro": \{"top": 0, "height": 800},
        "banner": \{"top": 800, "height": 800},
        "s1": \{"top": 1600, "height": 800},
        "s2": \{"top": 2400, "height": 800},
        "s3": \{"top": 3200, "height": 800},
        "map": \{"top": 4000, "height": 800},
        "end": \{"top": 4800, "height": 800}}}}
    """
  log = """
    \{"visit": "a", "at": 0, "type": "open", "layout": "tall", "height": 800, "y": 2400}
    \{"visit": "a", "at": 20000, "type": "resize", "height": 800, "layout": "wide"}
    \{"visit": "a", "at": 25000, "type": "scroll", "y": 1600}
    \{"visit": "a", "at": 45000, "type": "hide"}
    """
  expect_report(story, log, Report {
    visits: 1,
    activity_ms: Times { reading: 45_000 },
    blocks: [
      Row { id: "intro", jumped: 1 },
      Row { id: "banner", jumped: 1, absent: 0 },
      Row { id: "s1", jumped: 1 },
      Row { id: "s2", ms: 35_000, read: 1 },
      Row { id: "s3", ms: 3750, skimmed: 1 },
      Row { id: "map", ms: 6250, read: 1 },
      Row { id: "end", unreached: 1 },
    ],
  })
}

test "regaining a place in the last block isn't a trip, but going beyond it is" with scenarios {
  story = """
    \{"title": "T", "blocks": [
      \{"id": "p1", "kind": "text", "words": 60}, \{"id": "p2", "kind": "text", "words": 600}],
    "layouts": \{
      "tall": \{"p1": \{"top": 0, "height": 800}, "p2": \{"top": 800, "height": 4000}},
      "flat": \{"p1": \{"top": 0, "height": 400}, "p2": \{"top": 400, "height": 2000}}}}
    """
  log = """
    \{"visit": "a", "at": 0, "type": "open", "layout": "tall", "height": 800, "y": 0}
    \{"visit": "a", "at": 15000, "type": "scroll", "y": 2800}
    \{"visit": "a", "at": 40000, "type": "resize", "height": 800, "layout": "flat"}
    \{"visit": "a", "at": 43000, "type": "scroll", "y": 1400}
    \{"visit": "a", "at": 70000, "type": "hide"}
    \{"visit": "b", "at": 0, "type": "open", "layout": "tall", "height": 800, "y": 0}
    \{"visit": "b", "at": 15000, "type": "scroll", "y": 2800}
    \{"visit": "b", "at": 40000, "type": "resize", "height": 800, "layout": "flat"}
    \{"visit": "b", "at": 43000, "type": "scroll", "y": 600}
    \{"visit": "b", "at": 48000, "type": "scroll", "y": 1400}
    \{"visit": "b", "at": 70000, "type": "hide"}
    """
  expect_report(story, log, Report {
    visits: 2,
    activity_ms: Times { reading: 129_000, looking_back: 5000, off_story: 6000 },
    blocks: [
      Row { id: "p1", ms: 30_000, read: 2 },
      Row { id: "p2", ms: 104_000, skimmed: 2, trips_to: 1 },
    ],
    senders: [
      Sender { paragraph: "p2", readers: 1, trips: 1, returned: 1, ms: 5000, targets: [("p2", 1)] },
    ],
  })
}

test "a shift can end a trip as coming back, and following the text afterward isn't another"
    with scenarios {
  story = """
    \{"title": "T", "blocks": [
      \{"id": "p1", "kind": "text", "words": 60},
      \{"id": "ad", "kind": "other"},
      \{"id": "p2", "kind": "text", "words": 60},
      \{"id": "p3", "kind": "text", "words": 60},
      \{"id": "p4", "kind": "text", "words": 60}],
    "layouts": \{"phone": \{
      "p1": \{"top": 0, "height": 800},
      "ad": \{"top": 800, "height": 600},
      "p2": \{"top": 1400, "height": 800},
      "p3": \{"top": 2200, "height": 800},
      "p4": \{"top": 3000, "height": 800}}}}
    """
  log = """
    \{"visit": "a", "at": 0, "type": "open", "layout": "phone", "height": 800, "y": 2200}
    \{"visit": "a", "at": 20000, "type": "scroll", "y": 3000}
    \{"visit": "a", "at": 40000, "type": "scroll", "y": 2400}
    \{"visit": "a", "at": 44000, "type": "shift", "block": "ad", "height": 0}
    \{"visit": "a", "at": 45500, "type": "scroll", "y": 2150}
    \{"visit": "a", "at": 47500, "type": "scroll", "y": 1800}
    \{"visit": "a", "at": 57500, "type": "hide"}
    """
  expect_report(story, log, Report {
    visits: 1,
    activity_ms: Times { reading: 52_000, looking_back: 5500 },
    blocks: [
      Row { id: "p1", jumped: 1 },
      Row { id: "ad", jumped: 1 },
      Row { id: "p2", jumped: 1 },
      Row { id: "p3", ms: 31_125, read: 1, trips_to: 1 },
      Row { id: "p4", ms: 26_375, read: 1 },
    ],
    senders: [
      Sender { paragraph: "p4", readers: 1, trips: 1, returned: 1, ms: 5500, targets: [("p3", 1)] },
    ],
  })
}
