// Whole reports, on how time is shared among the blocks and which of them are read.
import server/scenarios
import ../helpers/figures { Report, Row, Times, expect_report }
import ../helpers/samples { river_json }

test "cards cover only the area that they overlap" with scenarios {
  story = """
    \{"title": "T", "blocks": [
      \{"id": "map", "kind": "graphic"}, \{"id": "c1", "kind": "text", "words": 20},
      \{"id": "c2", "kind": "text", "words": 12}],
    "layouts": \{
      "wide": \{
        "map": \{"top": 0, "height": 800, "left": -10, "width": 1000},
        "c1": \{"top": 200, "height": 400, "left": 100, "width": 400},
        "c2": \{"top": 400, "height": 400, "left": 300, "width": 400}}}}
    """
  log = """
    \{"visit": "a", "at": 0, "type": "open", "layout": "wide", "height": 800, "y": 0}
    \{"visit": "a", "at": 20000, "type": "hide"}
    """
  expect_report(story, log, Report {
    visits: 1,
    activity_ms: Times { reading: 20_000 },
    blocks: [
      Row { id: "map", ms: 6500, read: 1 },
      Row { id: "c1", ms: 7500, read: 1 },
      Row { id: "c2", ms: 6000, read: 1 },
    ],
  })
}

test "a map that's pinned beside the text is read, and makes nothing jumped" with scenarios {
  story = """
    \{"title": "T", "blocks": [
      \{"id": "intro", "kind": "text", "words": 40}, \{"id": "s1", "kind": "text", "words": 60},
      \{"id": "s2", "kind": "text", "words": 60}, \{"id": "s3", "kind": "text", "words": 60},
      \{"id": "map", "kind": "graphic"}, \{"id": "end", "kind": "text", "words": 60}],
    "layouts": \{
      "wide": \{
        "intro": \{"top": 0, "height": 800, "left": 0, "width": 1200},
        "s1": \{"top": 800, "height": 800, "left": 0, "width": 500},
        "s2": \{"top": 1600, "height": 800, "left": 0, "width": 500},
        "s3": \{"top": 2400, "height": 800, "left": 0, "width": 500},
        "map": \{"top": 800, "height": 800, "left": 500, "width": 700, "beside": "s1",
          "pin": \{"until": 3200}},
        "end": \{"top": 3200, "height": 800, "left": 0, "width": 1200}}}}
    """
  log = """
    \{"visit": "a", "at": 0, "type": "open", "layout": "wide", "height": 800, "y": 0}
    \{"visit": "a", "at": 12000, "type": "scroll", "y": 800}
    \{"visit": "a", "at": 32000, "type": "scroll", "y": 1600}
    \{"visit": "a", "at": 52000, "type": "scroll", "y": 2400}
    \{"visit": "a", "at": 72000, "type": "scroll", "y": 3200}
    \{"visit": "a", "at": 87000, "type": "hide"}
    \{"visit": "b", "at": 0, "type": "open", "layout": "wide", "height": 800, "y": 0}
    \{"visit": "b", "at": 12000, "type": "scroll", "y": 800}
    \{"visit": "b", "at": 32000, "type": "hide"}
    """
  expect_report(story, log, Report {
    visits: 2,
    activity_ms: Times { reading: 119_000 },
    blocks: [
      Row { id: "intro", ms: 24_000, read: 2 },
      Row { id: "s1", ms: 30_000, read: 2 },
      Row { id: "s2", ms: 15_000, read: 1, unreached: 1 },
      Row { id: "s3", ms: 15_000, read: 1, unreached: 1 },
      Row { id: "map", ms: 20_000, read: 2 },
      Row { id: "end", ms: 15_000, read: 1, unreached: 1 },
    ],
  })
}

test "an aside moves with its block, and moves nothing itself" with scenarios {
  story = """
    \{"title": "T", "blocks": [
      \{"id": "p1", "kind": "text", "words": 50}, \{"id": "ad", "kind": "other"},
      \{"id": "p2", "kind": "text", "words": 50}, \{"id": "photo", "kind": "graphic"},
      \{"id": "p3", "kind": "text", "words": 50}, \{"id": "p4", "kind": "text", "words": 50}],
    "layouts": \{
      "wide": \{
        "p1": \{"top": 0, "height": 400, "left": 0, "width": 700},
        "ad": \{"top": 400, "height": 400, "left": 0, "width": 700},
        "p2": \{"top": 800, "height": 400, "left": 0, "width": 700},
        "photo": \{"top": 800, "height": 0, "left": 750, "width": 400, "beside": "p2"},
        "p3": \{"top": 1200, "height": 400, "left": 0, "width": 700},
        "p4": \{"top": 1600, "height": 400, "left": 0, "width": 700}}}}
    """
  log = """
    \{"visit": "a", "at": 0, "type": "open", "layout": "wide", "height": 800, "y": 800}
    \{"visit": "a", "at": 10000, "type": "shift", "block": "photo", "height": 300}
    \{"visit": "a", "at": 22000, "type": "shift", "block": "p2", "height": 800}
    \{"visit": "a", "at": 36000, "type": "shift", "block": "ad", "height": 0}
    \{"visit": "a", "at": 36000, "type": "scroll", "y": 400}
    \{"visit": "a", "at": 43000, "type": "hide"}
    """
  expect_report(story, log, Report {
    visits: 1,
    activity_ms: Times { reading: 43_000 },
    blocks: [
      Row { id: "p1", jumped: 1 },
      Row { id: "ad", jumped: 1 },
      Row { id: "p2", ms: 25_000, read: 1 },
      Row { id: "photo", ms: 8000, read: 1 },
      Row { id: "p3", ms: 10_000, read: 1 },
      Row { id: "p4", unreached: 1 },
    ],
  })
}

fn with_words(story: Str, graphic: Str, words: Int) -> Text {
  entry = "\"{graphic}\", \"kind\": \"graphic\""
  story.replace(entry, "{entry}, \"words\": {words}")
}

test "cards over a wordy pinned map are read, and the map needs time for its own words"
    with scenarios {
  story = with_words(river_json(), "flood-map", 150)
  log = """
    \{"visit": "a", "at": 0, "type": "open", "layout": "phone", "height": 800, "y": 3240}
    \{"visit": "a", "at": 30000, "type": "scroll", "y": 3750}
    \{"visit": "a", "at": 42000, "type": "scroll", "y": 4450}
    \{"visit": "a", "at": 54000, "type": "hide"}
    \{"visit": "b", "at": 0, "type": "open", "layout": "phone", "height": 800, "y": 3240}
    \{"visit": "b", "at": 3000, "type": "scroll", "y": 3750}
    \{"visit": "b", "at": 15000, "type": "scroll", "y": 4450}
    \{"visit": "b", "at": 27000, "type": "hide"}
    """
  expect_report(story, log, Report {
    visits: 2,
    activity_ms: Times { reading: 81_000 },
    blocks: [
      Row { id: "flood-map", ms: 48_292, read: 1, skimmed: 1 },
      Row { id: "map-monday", ms: 15_824, read: 2 },
      Row { id: "map-tuesday", ms: 16_884, read: 2 },
    ],
    furthest: ["map-tuesday", "map-tuesday"],
  })
}

test "a pinned aside counts as 20 words at most, but an unpinned graphic keeps its own"
    with scenarios {
  story = with_words(with_words(river_json(), "flood-map", 150), "rain-chart", 150)
  log = """
    \{"visit": "a", "at": 0, "type": "open", "layout": "desktop", "height": 800, "y": 2120}
    \{"visit": "a", "at": 20000, "type": "hide"}
    \{"visit": "b", "at": 0, "type": "open", "layout": "phone", "height": 800, "y": 1230}
    \{"visit": "b", "at": 35500, "type": "hide"}
    """
  expect_report(story, log, Report {
    visits: 2,
    activity_ms: Times { reading: 55_500 },
    blocks: [
      Row { id: "rain-chart", ms: 22_500, read: 1, jumped: 1 },
      Row { id: "records", ms: 13_000, read: 1, jumped: 1 },
      Row { id: "flood-map", ms: 8000, skimmed: 1, unreached: 1 },
      Row { id: "map-monday", ms: 12_000, read: 1, unreached: 1 },
    ],
    furthest: ["map-monday", "records"],
  })
}

test "a map pinned below its card shares the time, once a tab that opened hidden is shown"
    with scenarios {
  story = """
    \{"title": "T", "blocks": [
      \{"id": "map", "kind": "graphic"},
      \{"id": "card", "kind": "text", "words": 30}],
    "layouts": \{"phone": \{
      "map": \{"top": 0, "height": 400, "pin": \{"until": 3000, "offset": 400}},
      "card": \{"top": 1000, "height": 200}}}}
    """
  log = """
    \{"visit": "a", "at": 0, "type": "open", "layout": "phone", "height": 800, "y": 0, "hidden": true}
    \{"visit": "a", "at": 500, "type": "scroll", "y": 1000}
    \{"visit": "a", "at": 5000, "type": "show"}
    \{"visit": "a", "at": 15000, "type": "hide"}
    """
  expect_report(story, log, Report {
    visits: 1,
    activity_ms: Times { reading: 10_000, hidden: 5000 },
    blocks: [Row { id: "map", ms: 4000, read: 1 }, Row { id: "card", ms: 6000, read: 1 }],
  })
}
