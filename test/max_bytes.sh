#!/bin/sh
# Runs the built program, $PROGRAM, with --max-bytes and real files.
set -eu

fail() { echo "$*"; tail -20 log; exit 1; }

# Waits up to 30 seconds for a command to succeed.
eventually() {
  tries=0
  until "$@" 2> /dev/null; do
    tries=$((tries + 1))
    [ $tries -lt 300 ] || fail "never happened: $*"
    sleep 0.1
  done
}

start() {
  : > log
  "$PROGRAM" --out live --stall-after 1m "$@" 2>> log &
  packager=$!
  trap 'kill $packager 2> /dev/null || :' EXIT
}

stop() {
  kill $packager
  wait $packager 2> /dev/null || :
}

listed() { grep '^segment-' "live/$1/playlist.m3u8" | xargs; }

# Writes five segments of one part each, and names each rendition after the size of its files.
cat > sized <<'END'
#!/bin/sh
for i in 0 1 2 3 4; do
  truncate -s "$1" "$2/part-$i.ts" "$2/segment-$i.ts"
  printf 'part %d 1\nsegment %d\n' $i $i
  until grep -q "HINT.*part-$((i + 1)).ts" "$2/playlist.m3u8"; do sleep 0.02; done
done
exec sleep 100
END
chmod +x sized

# Each has the cap to itself. Other files don't count, and nor does what a link leads to.
mkdir -p live/100
truncate -s 1M live/100/notes.txt outside
ln -s ../../outside live/100/segment-99.ts
start --segmenter ./sized --max-bytes 4000 -r 100=1 -r 1000=1 -r 5000000000=1
for name in 100 1000 5000000000; do eventually grep -q 'HINT.*part-5.ts' live/$name/playlist.m3u8; done
eventually test ! -e live/1000/segment-2.ts -a ! -e live/5000000000/segment-4.ts
stop
[ "$(listed 100 | wc -w)" = 5 ] || fail "a rendition under the cap lost a segment"
[ "$(listed 1000)" = "segment-3.ts segment-4.ts" ] || fail "the wrong segments went"
[ "$(cat live/1000/*.ts | wc -c)" = 4000 ] || fail "the wrong files went"
[ "$(listed 5000000000)" = "" ] || fail "a segment that's over the cap stayed"
[ "$(grep -c '"trimmed","segments":1,"bytes":4000,"rendition":"1000"' log)" = 3 ] || fail "wrong records"
[ "$(grep -c -e '"gap"' -e '"error"' log)" = 0 ] || fail "the cap caused trouble"

# A run with a cap takes over a window of 50,000 segments, and all but ten go at once.
cat > burst <<'END'
#!/bin/sh
[ "$3" != 0 ] || awk 'BEGIN { for (i = 0; i < 50000; i++) printf "part %d 1\nsegment %d\n", i, i }'
exec sleep 100
END
chmod +x burst
rm -r live
start --segmenter ./burst --window 100000 -r hd=1
eventually grep -q '^segment-49999.ts' live/hd/playlist.m3u8
stop
seq -f 'live/hd/segment-%g.ts' 0 49999 | xargs truncate -s 100
start --segmenter ./burst --window 100000 --max-bytes 1000 -r hd=1
eventually grep -q '"started"' log
stop
grep -q '"trimmed","segments":49990,"bytes":1000,' log || fail "wrong record"
[ "$(ls live/hd | grep -c '\.ts$')" = 10 ] || fail "the wrong files went"
