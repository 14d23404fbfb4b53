// Tells one visit as a list of scenes.
import ./passage { Activity, Passage }
import ./story { Story }

// A stretch of time with one activity, which begins `at_ms` after the opening. Its blocks are those
// on the screen where the reader paused, or if they didn't pause, all that went by.
pub data Scene { at_ms: Int, ms: Int, activity: Activity, blocks: List<Text> }

pub fn scenes(story: Story, passage: Passage) -> List<Scene> {
  var all = List<Scene>(), at_ms = 0, stop_index = 0, is_in_motion = false
  for span in passage.spans {
    while span.frame >= passage.stops[stop_index].end { stop_index += 1 }
    stop = passage.stops[stop_index]
    is_passing = stop.pace is :passing
    look = passage.looks[if is_passing { span.frame } else { stop.main }]
    blocks: List<Text> = if span.activity.earns_attention {
      look.shares.map(share => story.blocks[share.block].id)
    } else {
      []
    }

    if edit all.last() is some(scene)
        and scene.activity == span.activity
        and (is_passing or scene.blocks == blocks) {
      scene.ms += span.ms
      is_in_motion = is_in_motion and is_passing
      if is_in_motion {
        for id in blocks { scene.blocks.push_unique(id) }
      }
    } else {
      all.push(Scene { at_ms, ms: span.ms, activity: span.activity, blocks })
      is_in_motion = is_passing
    }

    at_ms += span.ms
  }

  all
}
