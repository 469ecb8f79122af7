#!/bin/sh
# --switchable, with the real clock.
. "$(dirname "$0")/helpers.sh"

options="--out live --switchable $short_targets"

first_date() { grep -m 1 DATE-TIME live/hd/playlist.m3u8; }

# Fails unless hd's playlist has a report on that rendition, which goes on with that pattern.
expect_report() {
  grep -q "REPORT:URI=\"../$1/playlist.m3u8\",$2" live/hd/playlist.m3u8 || fail "wrong report on $1"
}

# One rendition stalls, one floods and one can't be saved, and hd carries on and reports on them.
reports_on_faulty_renditions() {
  write_segmenter <<'END'
case $1 in
  hung) exec sleep 100 ;;
  flood)
    exec awk -v s="$3" -v p="$4" 'BEGIN { for (;;) printf "part %d 0.5\nsegment %d\n", p++, s++ }' ;;
  unsaved)
    echo "part 0 0.5"
    until grep -q '^#EXT-X-PART:' "$2/playlist.m3u8"; do sleep 0.1; done
    rm "$2/playlist.m3u8"
    mkdir "$2/playlist.m3u8"
    echo "part 1 0.5"
    exec sleep 100 ;;
  *) exec ./demo "$@" ;;
esac
END
  start $options --segmenter ./segmenter --stall-after 3s --window 100 \
    -r hd=1 -r hung=1 -r flood=1 -r unsaved=1
  eventually grep -q '^segment-2.ts' live/hd/playlist.m3u8
  stop KILL
  [ "$(grep -c '"gap".*"hd"' log)" = 0 ] || fail "hd was held up"
  grep -q "can't publish.*\"unsaved\"" log || fail "the failed save wasn't logged"
  grep -q '"gap","segment":0,"gaps":2,"rendition":"hung"' log || fail "the stall wasn't two gaps"
  expect_report hung 'LAST-MSN=[0-9]*$'
  expect_report flood 'LAST-MSN='
  expect_report unsaved 'LAST-MSN=0,LAST-PART=0$'

  # The dates outlive the kill.
  before=$(first_date) || fail "hd has no date"
  start $options --segmenter ./demo --window 100 -r hd=1
  eventually grep -q '"started"' log
  stop TERM
  [ "$(first_date)" = "$before" ] || fail "a date changed"
}

# Fifty renditions have been out since 1970, which is some 900 million gaps each.
very_long_outage() {
  limits='{"capacity":1000,"part_target":0.5,"segment_target":2,"is_switchable":true}'
  for name in $(seq -f 'r%g' 50); do
    mkdir -p live/$name
    echo "{\"limits\":$limits,\"next_date\":0}" > live/$name/window.json
  done
  start $options --segmenter ./demo --window 1000 $(seq -f '-r r%g=1' 50)
  eventually grep -q '"started".*"r50"' log
  stop TERM
  [ "$(grep -c '^gap.ts' live/r50/playlist.m3u8)" = 1000 ] || fail "the gaps don't fill the window"
  [ "$(grep -c '^#EXT-X-RENDITION-REPORT:' live/r50/playlist.m3u8)" = 49 ] || fail "a report is missing"
}

scene reports_on_faulty_renditions
scene very_long_outage
