#!/bin/sh
# Runs the built program, $PROGRAM, with real processes, files and signals.
set -eu

cp "$(dirname "$0")/../demo/segmenter.sh" demo

# Waits up to 30 seconds for a command to succeed.
eventually() {
  tries=0
  until "$@" 2> /dev/null; do
    tries=$((tries + 1))
    [ $tries -lt 300 ] || { echo "never happened: $*"; cat log; exit 1; }
    sleep 0.1
  done
}

start() {
  "$PROGRAM" --out live --window 1 --part-target 500ms --segment-target 2s "$@" 2>> log &
  packager=$!
  trap 'kill $packager 2> /dev/null || :' EXIT
}

# Sends a signal, and checks the packager's exit code.
stop() {
  kill -"$1" $packager
  code=0
  wait $packager || code=$?
  [ $code = "$2" ] || { echo "exit code $code after SIG$1"; exit 1; }
}

# The window slides, and expired files go.
start --segmenter ./demo -r hd=3000000 -r sd=800000
for name in hd sd; do
  eventually grep -q '^segment-1.ts' live/$name/playlist.m3u8
  eventually test ! -e live/$name/segment-0.ts -a ! -e live/$name/part-0.ts
done
stop TERM 143
grep -q 'hd/playlist.m3u8' live/index.m3u8

code=0
"$PROGRAM" --out other --segmenter ./missing -r hd=1 2> err || code=$?
[ $code = 1 ]
grep -q "can't start the segmenter" err
