import ./passage { Settings }
import ./samples { floods, visit }

test "a pause shows its screen, and a flight shows what went by" {
  steps = visit(0, [
    (9000, :scroll(300)),
    (100, :scroll(600)),
    (9000, :scroll(1400)),
    (100, :scroll(2000)),
    (100, :scroll(2600)),
    (2000, :hide),
    (5000, :hide),
    (5000, :show),
  ])

  told = scenes(floods(), passage.follow(floods(), steps, Settings { speed: 600, idle_ms: 60_000 }))
  expect told == [
    Scene { at_ms: 0, ms: 9100, activity: :reading, blocks: ["p1", "p2"] },
    Scene { at_ms: 9100, ms: 9000, activity: :reading, blocks: ["p2", "chart"] },
    Scene { at_ms: 18_100, ms: 200, activity: :skimming, blocks: ["p3", "p4", "ad", "p5"] },
    Scene { at_ms: 18_300, ms: 2000, activity: :skimming, blocks: ["p5", "p6"] },
    Scene { at_ms: 20_300, ms: 10_000, activity: :hidden, blocks: [] },
  ]
}
