#!/bin/sh
# Pauses the packager for longer than --stall-after, while real pipes fill up.
. "$(dirname "$0")/helpers.sh"

long_pause() {
  # It prints 100 KB a second on standard error. Only the sound one goes on after its first part.
  write_segmenter <<'END'
noise=$(seq -f '%099g' 100)
segment=$3 part=$4
while :; do
  if [ "$1" = sound ] || [ $part = "$4" ]; then
    echo "part $part 1"
    part=$((part + 1))
    [ $((part % 4)) != 0 ] || { echo "segment $segment"; segment=$((segment + 1)); }
  fi

  for _ in 0 1 2 3 4 5 6 7 8 9; do
    echo "$noise" >&2
    sleep 0.1
  done
done
END
  start --out live --segmenter ./segmenter -r sound=1 -r stuck=1
  eventually grep -q '^#EXT-X-PART:.*part-1.ts' live/sound/playlist.m3u8
  kill -STOP $packager
  sleep 6
  kill -CONT $packager
  sleep 8

  [ "$(grep -v 'segmenter output' log | grep -c '"sound"')" = 1 ] || fail "the pause was taken for a stall"
  grep -q '^segment-0.ts' live/sound/playlist.m3u8 || fail "the parts didn't go on"
  grep -q '"restarted","segment":1,"part":2,.*"stuck"' log || fail "the real stall was missed"
}

scene long_pause
