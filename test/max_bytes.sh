#!/bin/sh
# --max-bytes, with real files.
. "$(dirname "$0")/helpers.sh"

listed() { grep '^segment-' "live/$1/playlist.m3u8" | xargs; }

# Each rendition has the cap to itself. Other files don't count, and nor does what a link leads to.
files_of_three_sizes() {
  # It writes five segments of one part each, and each rendition is named for the size of its files.
  write_segmenter <<'END'
for i in 0 1 2 3 4; do
  truncate -s "$1" "$2/part-$i.ts" "$2/segment-$i.ts"
  printf 'part %d 1\nsegment %d\n' $i $i
  until grep -q "HINT.*part-$((i + 1)).ts" "$2/playlist.m3u8"; do sleep 0.02; done
done
exec sleep 100
END
  mkdir -p live/100
  truncate -s 1M live/100/notes.txt outside
  ln -s ../../outside live/100/segment-99.ts
  start --out live --segmenter ./segmenter --stall-after 1m --max-bytes 4000 \
    -r 100=1 -r 1000=1 -r 5000000000=1
  for name in 100 1000 5000000000; do
    eventually grep -q 'HINT.*part-5.ts' live/$name/playlist.m3u8
  done
  eventually test ! -e live/1000/segment-2.ts -a ! -e live/5000000000/segment-4.ts
  stop TERM
  [ "$(listed 100 | wc -w)" = 5 ] || fail "a rendition under the cap lost a segment"
  [ "$(listed 1000)" = "segment-3.ts segment-4.ts" ] || fail "the wrong segments went"
  [ "$(cat live/1000/*.ts | wc -c)" = 4000 ] || fail "the wrong files went"
  [ "$(listed 5000000000)" = "" ] || fail "a segment that's over the cap stayed"
  [ "$(grep -c '"trimmed","segments":1,"bytes":4000,"rendition":"1000"' log)" = 3 ] || fail "wrong records"
  [ "$(grep -c -e '"gap"' -e '"error"' log)" = 0 ] || fail "the cap caused trouble"
}

# A run with a cap takes over a window of 50,000 segments, and all but ten go at once.
long_window() {
  write_segmenter <<'END'
[ "$3" != 0 ] || awk 'BEGIN { for (i = 0; i < 50000; i++) printf "part %d 1\nsegment %d\n", i, i }'
exec sleep 100
END
  options='--out live --segmenter ./segmenter --stall-after 1m --window 100000 -r hd=1'
  start $options
  eventually grep -q '^segment-49999.ts' live/hd/playlist.m3u8
  stop TERM
  seq -f 'live/hd/segment-%g.ts' 0 49999 | xargs truncate -s 100
  start $options --max-bytes 1000
  eventually grep -q '"started"' log
  stop TERM
  grep -q '"trimmed","segments":49990,"bytes":1000,' log || fail "wrong record"
  [ "$(ls live/hd | grep -c '\.ts$')" = 10 ] || fail "the wrong files went"
}

scene files_of_three_sizes
scene long_window
