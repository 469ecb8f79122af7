# What the scripts here share. They run the built program, $PROGRAM, with real processes, files and
# signals. This file has no #! line, so it isn't run as a test.
set -eu

project=$(cd "$(dirname "$0")/.." && pwd)

# These fit the demo segmenter.
short_targets='--part-target 500ms --segment-target 2s'

# Runs a function in a folder and a shell of its own, so nothing passes from one scene to the next.
# The folder starts with just the demo segmenter, as ./demo.
scene() (
  scene_name=$1 running=
  trap end_scene EXIT
  mkdir "$1"
  cd "$1"
  cp "$project/demo/segmenter.sh" demo
  "$1"
)

end_scene() {
  status=$?
  [ -z "$running" ] || kill -KILL $running 2> /dev/null || :
  [ $status != 0 ] || return 0
  echo "The scene $scene_name failed."
  [ ! -f log ] || grep -v 'segmenter output' log | tail -20
  exit $status
}

fail() {
  echo "$*"
  exit 1
}

# Waits up to that many seconds for a command to succeed.
within() {
  tries_left=$(($1 * 10))
  shift
  until "$@" 2> /dev/null; do
    tries_left=$((tries_left - 1))
    [ $tries_left -gt 0 ] || fail "this didn't happen in time: $*"
    sleep 0.1
  done
}

eventually() { within 30 "$@"; }

# Saves the shell script on standard input as ./segmenter.
write_segmenter() {
  { echo '#!/bin/sh'; cat; } > segmenter
  chmod +x segmenter
}

# Starts a packager, whose id is then $packager. The log is emptied first, and not by the child's
# redirection, or a wait could match the last run's records.
start() {
  : > log
  start_logging_to log "$@"
}

# The same, but it adds to that file or pipe.
start_logging_to() {
  log_file=$1
  shift
  "$PROGRAM" "$@" 2>> "$log_file" &
  packager=$!
  running="$running $packager"
}

# Sends TERM or KILL to the latest packager, or to the one given, which has to end by that signal.
stop() {
  stopped=${2:-$packager} code=0
  kill -"$1" "$stopped"
  wait "$stopped" 2> /dev/null || code=$?
  running=$(printf '%s\n' $running | grep -vx "$stopped" || :)
  [ $code -gt 128 ] && [ "$(kill -l $code)" = "$1" ] || fail "the exit code after SIG$1 was $code"
}

# Runs a packager that has to exit with 1, and log just one record, which has that message.
expect_refusal() {
  message=$1 code=0
  shift
  "$PROGRAM" "$@" 2> refusal || code=$?
  [ $code = 1 ] || fail "the exit code was $code with $*"
  grep -q "$message" refusal && [ "$(wc -l < refusal)" = 1 ] || fail "wrong refusal: $(cat refusal)"
}
