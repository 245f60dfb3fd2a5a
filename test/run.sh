#!/bin/sh
# Tests the output and exit codes of the built program, $PROGRAM. It runs in an empty folder.
set -eu

# Runs a command, saves what it prints in the files out and err, and checks its exit code.
expect_exit() {
  expected_code=$1
  shift
  code=0
  "$@" > out 2> err || code=$?
  if [ "$code" != "$expected_code" ]; then
    echo "$*: expected exit code $expected_code, but got $code: $(cat err)"
    exit 1
  fi
}

expect_text() {
  grep -qF -- "$2" "$1" || { echo "expected '$2' in $1, but got: $(cat "$1")"; exit 1; }
}

# Fails unless the command prints nothing. It's used to look for what a run left behind.
expect_none() {
  found=$("$@")
  [ -z "$found" ] || { echo "$*: expected nothing, but found: $found"; exit 1; }
}

# Writes a shell script. The first argument is its path, and each other is a line.
write_script() {
  path=$1
  shift
  printf '%s\n' '#!/bin/sh' "$@" > "$path"
  chmod +x "$path"
}

expect_exit 2 "$PROGRAM" missing --helper true --out pieces
expect_text err 'no such file or folder'

expect_exit 0 "$PROGRAM" --help
expect_text out usage
expect_text out '--name NAME'

echo '{"sample_rate":1,"recording":{"file":"take.wav","samples":1200}}' > job.json

expect_exit 1 "$PROGRAM" job.json --helper ./absent --out pieces
expect_text err "couldn't measure"

expect_exit 2 "$PROGRAM" job.json --helper true --out job.json
expect_exit 2 "$PROGRAM" job.json --helper true --out "$(printf 'bad\377')"
expect_text err UTF-8

# The limits in package.stet run no program that's inside --out, and the user is told what to change.
mkdir -p show/bin
write_script show/bin/helper
for folder in . "$PWD" show show/bin/; do
  expect_exit 1 "$PROGRAM" job.json --helper show/bin/helper --out "$folder"
  expect_text err "can't be inside --out"
  expect_none find "$folder" -name 'run-*' -o -name '.work-*'
done

# This helper says what it was asked, and fails.
write_script tells 'cat >&2' 'exit 1'

# A job that's piped in has no folder, so its names are passed on as they are.
for pipe in /dev/stdin /dev/fd/0 /proc/self/fd/0; do
  echo '{"sample_rate":10,"recording":{"file":"take.wav","samples":50},
    "inserts":[{"at":0,"file":"../intro.wav","samples":5}]}' |
    expect_exit 1 "$PROGRAM" $pipe --helper ./tells --out pieces
  expect_text err '[{"file":"../intro.wav","start":0,"end":5},{"file":"take.wav",'
done

# The helper is told to write in the run's work folder. This one measures first, and then tells.
write_script tells-later '[ "$1" = measure ] || exec ./tells' 'cat levels'
echo '{"loudness":-26,"peak":-12}' > levels
expect_exit 1 "$PROGRAM" job.json --helper ./tells-later --out pieces --name 7 --piece 1h
grep -qE '"output":"pieces/\.work-7-[0-9a-f-]{36}/0-1200\.wav"' err

for name in '' -a 'ep 12' "$(printf 'bad\377')"; do
  expect_exit 2 "$PROGRAM" job.json --helper ./tells --out unmade --name "$name"
  expect_text err --name
  test ! -e unmade
done

# A helper that prints without end is stopped.
expect_exit 1 "$PROGRAM" job.json --helper yes --out pieces
expect_text err 'the helper printed more than 1 MiB'

# Four helpers run at once, and SIGTERM ends them along with what they started.
write_script stuck 'sleep 60 &' 'echo $! >> sleepers' 'wait'
: > sleepers
"$PROGRAM" job.json --helper ./stuck --out pieces > out 2> err &
mastering=$!
for _ in $(seq 300); do
  [ "$(wc -l < sleepers)" -lt 4 ] || break
  sleep 0.1
done

kill -TERM $mastering
code=0
wait $mastering || code=$?
test "$code" = 143
test "$(wc -l < sleepers)" = 4
for sleeper in $(cat sleepers); do
  if kill -0 "$sleeper" 2> /dev/null; then echo "process $sleeper was left running"; exit 1; fi
done

test ! -s out

# None of the runs above left its folder, or its hidden work folder.
expect_none ls -A pieces
