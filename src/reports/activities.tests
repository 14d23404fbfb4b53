// Whole reports, on how a visit's time is divided and which visits count.
import server/scenarios { CommandResult }
import ../helpers/figures { Report, Row, Times, expect_report }
import ../helpers/tool { expect_result }

const three_screens = """
  \{"title": "T", "blocks": [
    \{"id": "intro", "kind": "text", "words": 60},
    \{"id": "chart", "kind": "graphic"},
    \{"id": "why", "kind": "text", "words": 60}],
  "layouts": \{"phone": \{
    "intro": \{"top": 0, "height": 800},
    "chart": \{"top": 800, "height": 800},
    "why": \{"top": 1600, "height": 800}}}}
  """

test "at --speed 200, reading 60 words takes just 18 s" with scenarios {
  log = """
    \{"visit": "a", "at": 0, "type": "open", "layout": "phone", "height": 800, "y": 0}
    \{"visit": "a", "at": 17999, "type": "scroll", "y": 800}
    \{"visit": "a", "at": 23999, "type": "hide"}
    \{"visit": "b", "at": 0, "type": "open", "layout": "phone", "height": 800, "y": 0}
    \{"visit": "b", "at": 18000, "type": "scroll", "y": 800}
    \{"visit": "b", "at": 23999, "type": "hide"}
    """
  report = Report {
    visits: 2,
    activity_ms: Times { reading: 29_999, skimming: 17_999 },
    blocks: [
      Row { id: "intro", ms: 35_999, read: 1, skimmed: 1 },
      Row { id: "chart", ms: 11_999, read: 1, skimmed: 1 },
      Row { id: "why", unreached: 2 },
    ],
  }

  expect_report(three_screens, log, report, options: "--speed 200")
}

test "--visit tells hidden, idle and off-story time, and doesn't mind another visit's damage"
    with scenarios {
  log = """
    \{"visit": "a", "at": 0, "type": "open", "layout": "phone", "height": 800, "y": 0}
    \{"visit": "a", "at": 12000, "type": "scroll", "y": 800}
    \{"visit": "a", "at": 16000, "type": "hide"}
    \{"visit": "a", "at": 21000, "type": "show"}
    \{"visit": "a", "at": 21000, "type": "scroll", "y": 1600}
    \{"visit": "a", "at": 61000, "type": "scroll", "y": 5000}
    \{"visit": "a", "at": 65000, "type": "hide"}
    \{"visit": "b", "at": 0, "type": "open", "layout": "phone", "height": 800, "y": 0}
    \{"visit": "b", "at": 5000, "type": "swipe"}
    \{"visit": "b", "at": 9000, "type": "hide"}
    """
  report = """
    T: 1 visit

    WHERE THE TIME WENT
    activity       total  per visit  of visible time
    reading        46.0s      46.0s              77%
    skimming        0.0s       0.0s               0%
    looking back    0.0s       0.0s               0%
    off the story   4.0s       4.0s               7%
    idle           10.0s      10.0s              17%
    hidden          5.0s       5.0s

    ATTENTION BY BLOCK
    block  kind     attention  per visit  read  skimmed  jumped  trips to  # read  - skimmed
    intro  text         12.0s      12.0s  100%       0%      0%            ####################
    chart  graphic       4.0s       4.0s  100%       0%      0%            ####################
    why    text         30.0s      30.0s  100%       0%      0%            ####################

    Nobody looked back.

    TIMELINE
        at    for  activity       on screen
      0.0s  12.0s  reading        intro
     12.0s   4.0s  reading        chart
     16.0s   5.0s  hidden
     21.0s  30.0s  reading        why
     51.0s  10.0s  idle
    1m 01s   4.0s  off the story

    """
  expect_result(
    three_screens,
    log,
    CommandResult { stdout: report },
    options: "--visit a --idle 30s",
  )
}

test "a visit with an unknown event is left out of every figure" with scenarios {
  log = """
    \{"visit": "a", "at": 0, "type": "open", "layout": "phone", "height": 800, "y": 0}
    \{"visit": "a", "at": 12000, "type": "scroll", "y": 1600}
    \{"visit": "a", "at": 13000, "type": "hide"}
    \{"visit": "b", "at": 0, "type": "open", "layout": "phone", "height": 800, "y": 0}
    \{"visit": "b", "at": 5000, "type": "swipe"}
    \{"visit": "b", "at": 9000, "type": "hide"}
    """
  report = """
    T: 1 visit, and 1 left out as damaged

    WHERE THE TIME WENT
    activity       total  per visit  of visible time
    reading        12.0s      12.0s              92%
    skimming        1.0s       1.0s               8%
    looking back    0.0s       0.0s               0%
    off the story   0.0s       0.0s               0%
    idle            0.0s       0.0s               0%
    hidden          0.0s       0.0s

    ATTENTION BY BLOCK
    block  kind     attention  per visit  read  skimmed  jumped  trips to  # read  - skimmed
    intro  text         12.0s      12.0s  100%       0%      0%            ####################
    chart  graphic       0.0s       0.0s    0%       0%    100%
    why    text          1.0s       1.0s    0%     100%      0%            --------------------

    Nobody looked back.

    """
  complaint = "scrollstory: log:5: type must be open, scroll, resize, shift, hide or show, so visit b is left out\n"
  expect_result(three_screens, log, CommandResult {
    exit_code: 1,
    stdout: report,
    stderr: complaint,
  })
}
