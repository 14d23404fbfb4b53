// The report that programs read.
import json { Json }
import ./passage { Activity }
import ./summary { BlockTotals, Sender, Summary }
import ./timeline { Scene }

data Export is Json {
  title: Text,
  visits: Int,
  left_out: Int,
  cut_off: Int?,
  activity_ms: Map<Text, Int>,
  blocks: List<BlockTotals>,
  senders: List<Sender>,
  timeline: List<Scene>?,
}

// `left_out` is the number of damaged visits. `cut_off` is none without --linger.
pub fn to_json(summary: Summary, left_out: Int, cut_off: Int?, scenes: List<Scene>?) -> Text {
  export = Export {
    title: summary.title,
    visits: summary.visits,
    left_out,
    cut_off,
    activity_ms: Map.of(Activity.all, each => ("{each.name}", summary.activity_ms[Int(each)])),
    blocks: summary.blocks,
    senders: summary.ranked_senders(),
    timeline: scenes,
  }

  json.pretty(json.encode(export)) + "\n"
}
