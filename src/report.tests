expect [0, 59_999, 60_000, 3_599_999, 3_660_000].map(ms => duration(ms))
  == ["0.0s", "59.9s", "1m 00s", "59m 59s", "1h 01m"]

expect [percent(0, 0), percent(2, 3), percent(Int.max_value(), Int.max_value())]
  == ["0%", "67%", "100%"]
