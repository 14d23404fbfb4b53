import ./events { Change }
import ./page { Pixels }
import ./passage { Settings }
import ./helpers/readers { usual }
import ./helpers/samples { Action, Wait, block, floods, steps_of, visit }

const settings = Settings { ..usual, idle_ms: 60_000 }

fn scenes_of(y: Pixels, steps: [(Int, Change)]) -> List<Scene> {
  scenes(floods(), passage.follow(floods(), visit(y, steps), settings))
}

test "a pause shows its screen, and a flight shows what went by" {
  told = scenes_of(0, [
    (9000, :scroll(300)),
    (100, :scroll(600)),
    (9000, :scroll(1400)),
    (100, :scroll(2000)),
    (100, :scroll(2600)),
    (2000, :hide),
    (5000, :hide),
    (5000, :show),
  ])

  expect told == [
    Scene { at_ms: 0, ms: 9100, activity: :reading, blocks: ["p1", "p2"] },
    Scene { at_ms: 9100, ms: 9000, activity: :reading, blocks: ["p2", "chart"] },
    Scene { at_ms: 18_100, ms: 200, activity: :skimming, blocks: ["p3", "p4", "ad", "p5"] },
    Scene { at_ms: 18_300, ms: 2000, activity: :skimming, blocks: ["p5", "p6"] },
    Scene { at_ms: 20_300, ms: 10_000, activity: :hidden, blocks: [] },
  ]
}

test "a late image that changes the screen begins a new scene" {
  expect scenes_of(1400, [(20_000, :shift(block("p1"), 1400)), (30_000, :hide)]) == [
    Scene { at_ms: 0, ms: 20_000, activity: :reading, blocks: ["p3", "p4"] },
    Scene { at_ms: 20_000, ms: 30_000, activity: :reading, blocks: ["p2", "chart"] },
  ]
}

test "skimming on from a pause shows what went by" {
  expect scenes_of(0, [(1500, :scroll(800)), (700, :scroll(1400)), (700, :hide)]) == [
    Scene { at_ms: 0, ms: 1500, activity: :skimming, blocks: ["p1", "p2"] },
    Scene { at_ms: 1500, ms: 1400, activity: :skimming, blocks: ["chart", "p3", "p4"] },
  ]
}

// The block's longest unbroken time on the screen during the scene.
fn longest_exposure(followed: Passage, scene: Scene, index: Size) -> Int {
  var longest = 0, exposure = 0
  for frame in followed.frames {
    ms = min(frame.at + frame.ms, scene.at_ms + scene.ms) - max(frame.at, scene.at_ms)
    if ms <= 0 { continue }
    is_shown = frame.page.sightings(frame.screen).any(seen => seen.block == index)
    exposure = if is_shown { exposure + ms } else { 0 }
    longest = max(longest, exposure)
  }

  longest
}

test "a scene names only blocks that were on its screen, and all that had half a second there" (
  actions: List<(Wait, Action)>,
) {
  article = floods()
  followed = passage.follow(article, visit(0, steps_of(actions)), settings)
  var at_ms = 0
  for scene in scenes(article, followed) {
    expect scene.at_ms == at_ms
    at_ms += scene.ms
    for index, each in article.blocks {
      exposure = if scene.activity.earns_attention {
        longest_exposure(followed, scene, index)
      } else {
        0
      }

      expect if scene.blocks.has(each.id) { exposure > 0 } else { exposure < 500 }
    }
  }

  for activity in Activity.all {
    told = scenes(article, followed).filter(scene => scene.activity == activity)
    expect told.sum(scene => scene.ms) == followed.ms(activity)
  }
}
