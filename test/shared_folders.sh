#!/bin/sh
# Tries to make renditions share a folder, with real links, locks and processes.
. "$(dirname "$0")/helpers.sh"

# A rendition that's down is linked to a sound one, and later gets a folder of its own again.
link_during_a_run() {
  write_segmenter <<'END'
[ "$1" = hd ] || exec ./demo "$@"
echo "$3" >> hd_starts
exit 1
END
  start --out live --segmenter ./segmenter $short_targets --stall-after 1m -r hd=2 -r sd=1
  eventually grep -q '"gap"' log
  rm -r live/hd
  ln -s sd live/hd
  eventually grep -q "can't publish.*also rendition sd" log
  starts=$(wc -l < hd_starts)
  eventually grep -q '^segment-2.ts' live/sd/playlist.m3u8
  [ "$(wc -l < hd_starts)" = "$starts" ] || fail "hd's segmenter was started in sd's folder"
  [ "$(grep -c '"rendition":"sd"' log)" = 1 ] || fail "sd was disturbed"
  [ -e live/sd/segment-0.ts ] || fail "sd lost a file"

  rm live/hd
  mkdir live/hd
  eventually grep -q '^gap.ts' live/hd/playlist.m3u8
  eventually awk "END { exit NR <= $starts }" hd_starts
  sort -cnu hd_starts || fail "hd's segment numbers didn't increase"
  stop TERM
}

# One packager's --out is inside another's, which only matters once a link joins their renditions.
nested_packagers() {
  options="--segmenter ./demo $short_targets --stall-after 1m"
  start --out live/ch2 $options -r a=1
  inner=$packager
  start_logging_to log --out live $options -r c=1
  for name in ch2/a c; do eventually grep -q '^#EXT-X-PART:' live/$name/playlist.m3u8; done
  stop TERM

  ln -s ch2/a live/b
  expect_refusal 'another packager is using the folder' --out live --segmenter ./demo -r b=1
  [ "$(grep -c '"gap"' log)" = 0 ] || fail "the first packager was disturbed"

  stop KILL $inner
  start --out live $options -r b=1
  eventually grep -q '"started".*"rendition":"b"' log
}

scene link_during_a_run
scene nested_packagers
