// Tells one visit as a list of scenes.
import ./marks { glance_ms }
import ./passage { Activity, Passage }
import ./stops { pause_ms }
import ./story { Story }

// A stretch of time with one activity, which begins `at_ms` after the opening. Its blocks are those
// on the screen where the reader paused, or if they didn't pause, all that went by.
pub data Scene { at_ms: Int, ms: Int, activity: Activity, blocks: List<Text> }

pub fn scenes(story: Story, passage: Passage) -> List<Scene> {
  var all = List<Scene>()
  for scene in join_flights(screens(story, passage)) {
    // Less than a glance, such as the turn to the next screen, needs no scene of its own.
    if edit all.last() is some(last)
        and last.activity == scene.activity
        and (scene.ms < glance_ms or last.blocks == scene.blocks) {
      last.ms += scene.ms
    } else {
      all.push(scene)
    }
  }

  all
}

// Begins a scene whenever the activity changes, or a block comes onto the screen or leaves it.
fn screens(story: Story, passage: Passage) -> List<Scene> {
  var all = List<Scene>(), at_ms = 0
  for span in passage.spans {
    blocks: List<Text> = if span.activity.earns_attention {
      passage.looks[span.frame].shares.map(share => story.blocks[share.block].id)
    } else {
      []
    }

    if edit all.last() is some(last) and last.activity == span.activity and last.blocks == blocks {
      last.ms += span.ms
    } else {
      all.push(Scene { at_ms, ms: span.ms, activity: span.activity, blocks })
    }

    at_ms += span.ms
  }

  all
}

// Makes one scene of each run of screens that went by without a pause.
fn join_flights(shown: [Scene]) -> List<Scene> {
  var all = List<Scene>()
  for index, screen in shown {
    if edit all.last() is some(last)
        and last.activity == screen.activity
        and max(shown[index - 1].ms, screen.ms) < pause_ms {
      last.ms += screen.ms
      for id in screen.blocks { last.blocks.push_unique(id) }
    } else {
      all.push(screen)
    }
  }

  all
}
