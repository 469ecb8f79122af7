#!/bin/sh
# Pauses the built program, $PROGRAM, for longer than --stall-after, while real pipes fill up.
set -eu

# Prints 100 KB a second on standard error. Only the sound one announces more than its first part.
cat > segmenter <<'END'
#!/bin/sh
noise=$(seq -f '%099g' 100)
segment=$3 part=$4
while :; do
  if [ "$1" = sound ] || [ $part = "$4" ]; then
    echo "part $part 1"
    part=$((part + 1))
    [ $((part % 4)) != 0 ] || { echo "segment $segment"; segment=$((segment + 1)); }
  fi

  for _ in 0 1 2 3 4 5 6 7 8 9; do
    echo "$noise" >&2
    sleep 0.1
  done
done
END
chmod +x segmenter

fail() { echo "$*"; grep -v 'segmenter output' log; exit 1; }

"$PROGRAM" --out live --segmenter ./segmenter -r sound=1 -r stuck=1 2> log &
packager=$!
trap 'kill -KILL $packager 2> /dev/null || :' EXIT

tries=0
until grep -qs '^#EXT-X-PART:.*part-1.ts' live/sound/playlist.m3u8; do
  tries=$((tries + 1))
  [ $tries -lt 300 ] || fail "the stream never began"
  sleep 0.1
done

kill -STOP $packager
sleep 6
kill -CONT $packager
sleep 8

[ "$(grep -v 'segmenter output' log | grep -c '"sound"')" = 1 ] || fail "the pause was taken for a stall"
grep -q '^segment-0.ts' live/sound/playlist.m3u8 || fail "the parts didn't go on"
grep -q '"restarted","segment":1,"part":2,.*"stuck"' log || fail "the real stall was missed"
