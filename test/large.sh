#!/bin/sh
# Runs a large log, one very long visit and the largest numbers through the built program.
set -eu

expect_text() {
  grep -qF -- "$2" "$1" || { echo "expected '$2' in $1, but got: $(head -40 "$1")"; exit 1; }
}

# 200 blocks that each fill the screen. Every tenth is a graphic.
awk 'BEGIN {
  printf "{\"title\": \"Long\", \"blocks\": ["
  for (b = 0; b < 200; b++)
    printf "%s{\"id\": \"b%d\", \"kind\": \"%s\", \"words\": 50}", b ? "," : "", b, b % 10 ? "text" : "graphic"
  printf "], \"layouts\": {\"phone\": {"
  for (b = 0; b < 200; b++) printf "%s\"b%d\": {\"top\": %d, \"height\": 800}", b ? "," : "", b, b * 800
  print "}}}"
}' > story.json

# 5,000 interleaved visits read every block for 10 s, and then go back to b190: a million events.
awk 'BEGIN {
  for (step = 0; step <= 201; step++) for (v = 0; v < 5000; v++) {
    if (step == 0) event = "\"open\", \"layout\": \"phone\", \"height\": 800"
    else if (step == 201) event = "\"hide\""
    else event = "\"scroll\", \"y\": " (step == 200 ? 190 : step) * 800
    printf "{\"visit\": \"v%d\", \"at\": %d, \"type\": %s}\n", v, step * 10000, event
  }
}' > events.jsonl
"$PROGRAM" story.json - --json < events.jsonl > out
expect_text out '"reading": 10000000000,'
expect_text out '"looking_back": 50000000,'
expect_text out '"paragraph": "b199",'
expect_text out '"b190": 5000'

# 1,000 of them lose their hide. Each lingers on b190 for three minutes, and is idle for seven.
grep -v '"v[0-9]*[05]", .*"hide"' events.jsonl | "$PROGRAM" story.json - --linger 10m > out
expect_text out 'cut off: 1,000 of 5,000 visits'
expect_text out 'looking back     61h 06m'
expect_text out 'idle            116h 40m'

# One visit in which a block above the screen changes 20,000 times, and the browser follows it.
awk 'BEGIN {
  print "{\"visit\": \"a\", \"at\": 0, \"type\": \"open\", \"layout\": \"phone\", \"height\": 800, \"y\": 8800}"
  for (n = 1; n <= 20000; n++) {
    height = n % 2 ? 0 : 800
    printf "{\"visit\": \"a\", \"at\": %d, \"type\": \"scroll\", \"y\": %d}\n", n * 2000, 8000 + height
    printf "{\"visit\": \"a\", \"at\": %d, \"type\": \"shift\", \"block\": \"b1\", \"height\": %d}\n", n * 2000 + 16, height
  }
}' | "$PROGRAM" story.json - --visit a --idle 24h > out
expect_text out 'Nobody looked back.'

# 20,000 shifts each leave the reader on a screen for a second. They then creep back to the furthest
# of those, a pixel at a time.
awk 'BEGIN {
  print "{\"visit\": \"a\", \"at\": 0, \"type\": \"open\", \"layout\": \"phone\", \"height\": 800, \"y\": 80000}"
  for (n = 1; n <= 20000; n++)
    printf "{\"visit\": \"a\", \"at\": %d, \"type\": \"shift\", \"block\": \"b1\", \"height\": %d}\n", n * 1000, 20800 - n
  for (n = 1; n < 20000; n++)
    printf "{\"visit\": \"a\", \"at\": %d, \"type\": \"scroll\", \"y\": %d}\n", 20020000 + n * 1000, 80000 - n
}' | "$PROGRAM" story.json - --idle 24h > out
expect_text out 'Nobody looked back.'

# An ad changes sixty times a second for an hour. That visit is left out, and the other is reported.
awk 'BEGIN {
  print "{\"visit\": \"x\", \"at\": 0, \"type\": \"open\", \"layout\": \"phone\", \"height\": 800}"
  print "{\"visit\": \"v\", \"at\": 0, \"type\": \"open\", \"layout\": \"phone\", \"height\": 800}"
  for (n = 1; n <= 216000; n++)
    printf "{\"visit\": \"x\", \"at\": %d, \"type\": \"shift\", \"block\": \"b1\", \"height\": %d}\n", n * 50 / 3, n % 800
  print "{\"visit\": \"v\", \"at\": 2000, \"type\": \"hide\"}"
}' | { code=0; "$PROGRAM" story.json - > out 2> err || code=$?; echo "exit $code" >> err; }
expect_text out '1 visit, and 1 left out'
expect_text err 'more than 20000 shifts, so visit x is left out'
expect_text err 'exit 1'

cat > story.json <<'END'
{"title": "Huge",
 "blocks": [{"id": "a", "kind": "graphic", "words": 1000000}, {"id": "b", "kind": "text", "words": 1000000}],
 "layouts": {"tall": {"a": {"top": 0, "height": 100000000, "pin": {"offset": 100000000, "until": 100000000}},
                      "b": {"top": 100000000, "height": 100000000}}}}
END
cat > events.jsonl <<'END'
{"visit": "a", "at": 0, "type": "open", "layout": "tall", "height": 100000000, "y": 100000000}
{"visit": "a", "at": 5000000000000, "type": "scroll", "y": -100000000}
{"visit": "a", "at": 10000000000000, "type": "hide"}
END
"$PROGRAM" story.json events.jsonl --idle 24h --speed 9223372036854775807 --json > out
expect_text out '"reading": 86400000,'
expect_text out '"looking_back": 86400000,'
expect_text out '"idle": 9999827200000,'

# The widest blocks, at both ends of the page, and a resize to a layout that lacks one.
cat > story.json <<'END'
{"title": "Wide",
 "blocks": [{"id": "a", "kind": "graphic", "words": 1000000}, {"id": "b", "kind": "text", "words": 1000000}],
 "layouts": {"wide": {"a": {"top": 0, "height": 100000000, "left": -100000000, "width": 100000000, "beside": "b"},
                      "b": {"top": 0, "height": 100000000, "left": 100000000, "width": 100000000}},
             "tall": {"a": null, "b": {"top": 100000000, "height": 100000000}}}}
END
cat > events.jsonl <<'END'
{"visit": "a", "at": 0, "type": "open", "layout": "wide", "height": 100000000, "y": 50000000}
{"visit": "a", "at": 10000000000000, "type": "resize", "layout": "tall", "height": 100000000}
END
"$PROGRAM" story.json events.jsonl --idle 24h --json > out
[ "$(grep -cF '"attention_ms": 43200000,' out)" = 2 ] || { echo "uneven shares: $(cat out)"; exit 1; }

# That visit is cut off at the latest time that a log may give.
"$PROGRAM" story.json events.jsonl --idle 24h --linger 10m --json > out
expect_text out '"idle": 9999914200000,'

# 100 paragraphs that each have an aside, which a phone lacks. One visit has 20,000 shifts, and
# 20,000 resizes between those layouts.
awk 'BEGIN {
  printf "{\"title\": \"Asides\", \"blocks\": ["
  for (b = 0; b < 100; b++)
    printf "%s{\"id\": \"p%d\", \"kind\": \"text\", \"words\": 50}, {\"id\": \"a%d\", \"kind\": \"graphic\"}", b ? "," : "", b, b
  printf "], \"layouts\": {\"phone\": {"
  for (b = 0; b < 100; b++)
    printf "%s\"p%d\": {\"top\": %d, \"height\": 800}, \"a%d\": null", b ? "," : "", b, b * 800, b
  printf "}, \"wide\": {"
  for (b = 0; b < 100; b++) {
    printf "%s\"p%d\": {\"top\": %d, \"height\": 400, \"left\": 0, \"width\": 500},", b ? "," : "", b, b * 400
    printf "\"a%d\": {\"top\": %d, \"height\": 300, \"left\": 500, \"width\": 500, \"beside\": \"p%d\"}", b, b * 400, b
  }
  print "}}}"
}' > story.json
awk 'BEGIN {
  print "{\"visit\": \"v\", \"at\": 0, \"type\": \"open\", \"layout\": \"phone\", \"height\": 800}"
  print "{\"visit\": \"a\", \"at\": 0, \"type\": \"open\", \"layout\": \"phone\", \"height\": 800, \"y\": 40200}"
  for (n = 1; n <= 20000; n++) {
    printf "{\"visit\": \"a\", \"at\": %d, \"type\": \"resize\", \"height\": 800, \"layout\": \"%s\"}\n", n * 4000, n % 2 ? "wide" : "phone"
    printf "{\"visit\": \"a\", \"at\": %d, \"type\": \"shift\", \"block\": \"a50\", \"height\": 400}\n", n * 4000 + 500
    printf "{\"visit\": \"a\", \"at\": %d, \"type\": \"scroll\", \"y\": %d}\n", n * 4000 + 2000, n % 2 ? 20100 : 40200
  }
}' | "$PROGRAM" story.json - > out
expect_text out 'a99: absent from 1 of 2 visits'
expect_text out 'Nobody looked back.'
