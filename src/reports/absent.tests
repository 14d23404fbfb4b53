// Whole reports, on blocks that a layout lacks.
import server/scenarios { CommandResult }
import ../helpers/figures { Report, Row, Times, expect_report }
import ../helpers/tool { expect_result, refused }

const with_rail = """
  \{"title": "T", "blocks": [
    \{"id": "p1", "kind": "text", "words": 60}, \{"id": "p2", "kind": "text", "words": 60},
    \{"id": "rail", "kind": "other", "words": 20}, \{"id": "p3", "kind": "text", "words": 60}],
  "layouts": \{
    "phone": \{
      "p1": \{"top": 0, "height": 800},
      "p2": \{"top": 800, "height": 800},
      "rail": null,
      "p3": \{"top": 1600, "height": 800}},
    "wide": \{
      "p1": \{"top": 0, "height": 800, "left": 0, "width": 700},
      "p2": \{"top": 800, "height": 800, "left": 0, "width": 700},
      "rail": \{"top": 800, "height": 600, "left": 800, "width": 300, "beside": "p2"},
      "p3": \{"top": 1600, "height": 800, "left": 0, "width": 700}}}}
  """

const phone_and_wide = """
  \{"visit": "a", "at": 0, "type": "open", "layout": "phone", "height": 800, "y": 0}
  \{"visit": "a", "at": 5000, "type": "shift", "block": "rail", "height": 600}
  \{"visit": "a", "at": 20000, "type": "scroll", "y": 800}
  \{"visit": "a", "at": 40000, "type": "scroll", "y": 1600}
  \{"visit": "a", "at": 60000, "type": "hide"}
  \{"visit": "b", "at": 0, "type": "open", "layout": "wide", "height": 800, "y": 0}
  \{"visit": "b", "at": 20000, "type": "scroll", "y": 800}
  \{"visit": "b", "at": 40000, "type": "scroll", "y": 1600}
  \{"visit": "b", "at": 60000, "type": "hide"}

  """

test "JSON counts the visits that a block was absent from" with scenarios {
  log = phone_and_wide + """
    \{"visit": "c", "at": 0, "type": "open", "layout": "phone", "height": 800, "y": 0}
    \{"visit": "c", "at": 10000, "type": "resize", "height": 800, "layout": "wide"}
    \{"visit": "c", "at": 20000, "type": "hide"}
    """
  expect_report(with_rail, log, Report {
    visits: 3,
    activity_ms: Times { reading: 140_000 },
    blocks: [
      Row { id: "p1", ms: 60_000, read: 3 },
      Row { id: "p2", ms: 35_000, read: 2, unreached: 1 },
      Row { id: "rail", ms: 5000, read: 1, unreached: 1, absent: 1 },
      Row { id: "p3", ms: 40_000, read: 2, unreached: 1 },
    ],
  })
}

test "the text counts the visits that a block was absent from" with scenarios {
  report = """
    T: 2 visits

    WHERE THE TIME WENT
    activity        total  per visit  of visible time
    reading        2m 00s     1m 00s             100%
    skimming         0.0s       0.0s               0%
    looking back     0.0s       0.0s               0%
    off the story    0.0s       0.0s               0%
    idle             0.0s       0.0s               0%
    hidden           0.0s       0.0s

    ATTENTION BY BLOCK
    block  kind   attention  per visit  read  skimmed  jumped  trips to  # read  - skimmed
    p1     text       40.0s      20.0s  100%       0%      0%            ####################
    p2     text       35.0s      17.5s  100%       0%      0%            ####################
    rail   other       5.0s       5.0s  100%       0%      0%            ####################
    p3     text       40.0s      20.0s  100%       0%      0%            ####################
    rail: absent from 1 of 2 visits

    Nobody looked back.

    """
  expect_result(with_rail, phone_and_wide, CommandResult { stdout: report })
}

test "an aside can't be beside a block that its layout lacks" with scenarios {
  story = with_rail.replace(`{"top": 800, "height": 800, "left": 0, "width": 700}`, "null")
  refusal =
    refused("story: layouts.wide.rail.beside must be a block of this layout that isn't an aside")
  expect_result(story, phone_and_wide, refusal)
}
