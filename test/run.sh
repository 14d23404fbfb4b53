#!/bin/sh
# Tests the output and exit codes of the built program, $PROGRAM. It runs in an empty folder.
set -eu

# Runs a command, saves what it prints in the files out and err, and checks its exit code.
expect_exit() {
  expected_code=$1
  shift
  code=0
  "$@" > out 2> err || code=$?
  if [ "$code" != "$expected_code" ]; then
    echo "$*: expected exit code $expected_code, but got $code: $(cat err)"
    exit 1
  fi
}

expect_text() {
  grep -qF -- "$2" "$1" || { echo "expected '$2' in $1, but got: $(cat "$1")"; exit 1; }
}

cat > story.json <<'END'
{"title": "Short", "blocks": [{"id": "only", "kind": "text", "words": 50}],
 "layouts": {"phone": {"only": {"top": 0, "height": 400}}}}
END
cat > events.jsonl <<'END'
{"visit": "a", "at": 0, "type": "open", "layout": "phone", "height": 800}
{"visit": "a", "at": 12000, "type": "hide"}
END

expect_exit 0 "$PROGRAM" story.json events.jsonl
expect_text out 'only   text      12.0s      12.0s  100%'

echo '{"visit": "b", "at": 0, "type": "hide"}' >> events.jsonl
expect_exit 1 "$PROGRAM" story.json - < events.jsonl
expect_text out '1 visit, and 1 left out'
expect_text err 'never opened'

expect_exit 2 "$PROGRAM" story.json missing
expect_text err 'no such file or folder'

expect_exit 0 "$PROGRAM" --help
expect_text out usage
