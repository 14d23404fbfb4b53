import ./events { Visit }
import ./helpers/readers { usual }
import ./helpers/samples { block, floods, visit }

fn summary_of(visits: [Visit]) -> Summary {
  summarize(floods(), visits, usual, _ => {})
}

test "a paragraph is ranked by its readers, so one restless reader counts once" {
  restless = visit(1500, [
    (20_000, :scroll(700)),
    (2000, :scroll(1500)),
    (2000, :scroll(700)),
    (2000, :scroll(1500)),
    (2000, :scroll(0)),
    (1500, :hide),
  ])

  puzzled = visit(2700, [(20_000, :scroll(700)), (3000, :hide)])
  summary = summary_of([restless, puzzled, puzzled])
  expect summary.ranked_senders() == [
    Sender {
      paragraph: "p6",
      readers: 2,
      trips: 2,
      ms: 6000,
      targets: Map.of_pairs([("chart", 2)]),
    },
    Sender {
      paragraph: "p4",
      readers: 1,
      trips: 3,
      returned: 2,
      ms: 5500,
      targets: Map.of_pairs([("chart", 2), ("p1", 1)]),
    },
  ]

  expect summary.blocks[block("chart")].trips_to == 4
  expect summary.activity_ms[Int(Activity.looking_back)] == 11_500
}

test "each visit gives each block one outcome" {
  summary = summary_of([
    visit(1400, [(20_000, :hide)]),
    visit(1400, [(2000, :hide)]),
    visit(2600, [(2000, :hide)]),
    visit(0, []),
  ])

  expect summary.blocks[block("p3")] == BlockTotals {
    id: "p3",
    kind: :text,
    words: 50,
    attention_ms: 11_000,
    read: 1,
    skimmed: 1,
    jumped: 1,
    unreached: 1,
  }
}

test "a total that's too large to hold is refused" {
  var summary = Summary { ..summary_of([]), total_ms: Int.max_value() - 5 }
  followed = passage.follow(floods(), visit(0, [(6, :hide)]), usual)
  expect summary.add(followed) fails TooMuchTime {}
}
