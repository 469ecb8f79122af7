#!/bin/sh
# The sliding window, with sound segmenters.
. "$(dirname "$0")/helpers.sh"

window_slides_and_resumes() {
  start --out live --segmenter ./demo --window 1 $short_targets -r hd=3000000 -r sd=800000
  for name in hd sd; do
    eventually grep -q '^segment-1.ts' live/$name/playlist.m3u8
    eventually test ! -e live/$name/segment-0.ts -a ! -e live/$name/part-0.ts
  done
  stop TERM
  grep -q 'hd/playlist.m3u8' live/index.m3u8 || fail "the index doesn't name hd"

  # The next run goes on after a gap, which is counted once it has left the window.
  start --out live --segmenter ./demo --window 1 $short_targets -r hd=3000000
  eventually grep -q '^#EXT-X-DISCONTINUITY-SEQUENCE:1' live/hd/playlist.m3u8
  stop TERM
}

# Fifty renditions each announce 2,000 segments at once, into a window of 1,000.
fifty_bursts() {
  write_segmenter <<'END'
awk 'BEGIN { for (i = 0; i < 2000; i++) { print "part", 2*i, 0.5; print "part", 2*i+1, 0.5; print "segment", i } }'
exec sleep 100
END
  start --out live --segmenter ./segmenter --window 1000 $short_targets --stall-after 1m \
    $(seq -f '-r r%g=1' 50)
  for name in $(seq -f 'r%g' 50); do
    eventually grep -q '^segment-1999.ts' live/$name/playlist.m3u8
    [ "$(grep -c '^segment-' live/$name/playlist.m3u8)" = 1000 ] || fail "$name's window isn't 1,000"
  done
  stop TERM
}

scene window_slides_and_resumes
scene fifty_bursts
