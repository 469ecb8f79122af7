#!/bin/sh
# Segmenters that hang, flood, die or can't be started.
. "$(dirname "$0")/helpers.sh"

is_gone() { ! kill -0 "$1" 2> /dev/null; }

# One segmenter hangs, leaving a child that ignores SIGTERM, and another floods its output. Both are
# restarted, and the sound one isn't disturbed.
hang_and_flood() {
  write_segmenter <<'END'
case $1 in
  hung)
    sh -c 'trap "" TERM; echo $$ >> pids; exec sleep 100' &
    echo "part $4 0.5"
    wait ;;
  noisy) exec yes "$(printf '%01000d' 0)" ;;
  *) exec ./demo "$@" ;;
esac
END
  mkfifo log.pipe
  grep --line-buffered -v 'segmenter output' < log.pipe > log &
  start_logging_to log.pipe --out live --segmenter ./segmenter --window 1 $short_targets \
    --stall-after 3s -r hd=3000000 -r hung=1 -r noisy=1
  for name in hung noisy; do
    eventually grep -q "\"restarted\".*\"$name\"" log
    grep -q '^#EXT-X-GAP' live/$name/playlist.m3u8 || fail "$name was restarted with no gap"
  done
  is_gone "$(head -1 pids)" || fail "the hung segmenter's child outlived it"
  eventually grep -q '^segment-' live/hd/playlist.m3u8
  [ "$(grep -c '"stalled".*"hd"' log)" = 0 ] || fail "the sound segmenter was taken to have stalled"

  # Nothing outlives a packager that's killed.
  stop KILL
  for pid in $(cat pids); do eventually is_gone "$pid"; done
}

# A segmenter announces parts of a microsecond, for as long as it's left to run.
tiny_parts() {
  write_segmenter <<'END'
exec awk -v part="$4" 'BEGIN { for (;;) printf "part %d 0.000001\n", part++ }'
END
  start --out live --segmenter ./segmenter $short_targets -r hd=1
  eventually grep -q '"restarted".*"restarts":2' log
  stop TERM
  [ "$(grep -c '^#EXT-X-PART:' live/hd/playlist.m3u8)" -le 10000 ] || fail "the playlist kept growing"
  grep -q 'too many parts' log || fail "the log doesn't say why it was restarted"
}

# A segmenter prints 1,000 progress lines, which is more than a pipe holds, and then an error.
error_after_progress() {
  write_segmenter <<'END'
awk 'BEGIN { for (i = 0; i < 1000; i++) printf "%097d\r", i; print "camera lost" }' >&2
exit 1
END
  start --out live --segmenter ./segmenter $short_targets -r hd=1
  eventually grep -q '"gap"' log
  stop TERM
  sed '/"exited"/q' log | grep '"segmenter output"' > first_run || :
  [ "$(wc -l < first_run)" = 1001 ] || fail "$(wc -l < first_run) of 1,001 lines were logged"
  tail -1 first_run | grep -q '"line":"camera lost"' || fail "the error wasn't logged last"
}

killed_segmenter() {
  write_segmenter <<'END'
[ "$3" = 0 ] || exec sleep 100
echo "part 0 1"
kill -KILL $$
END
  start --out live --segmenter ./segmenter -r a=1
  eventually grep -q '"restarted","segment":1,"part":2,' log
  stop TERM
  [ "$(cut -d '"' -f 12 log | xargs)" = "started exited gap restarted" ] || fail "wrong records"
  grep -q '"exited","status":"signal 9"' log || fail "the log doesn't name the signal"
}

# A run whose segmenter is missing or can't be executed leaves the stream as it was.
segmenter_cannot_start() {
  start --out live --segmenter ./demo -r hd=1
  eventually grep -q '^#EXT-X-PART:' live/hd/playlist.m3u8
  stop TERM
  cp -r live before
  cp demo plain
  chmod -x plain
  mkdir folder
  for segmenter in ./missing ./plain ./folder; do
    expect_refusal "can't start the segmenter" --out live --segmenter $segmenter -r hd=1 -r new=1
    diff -r before live || fail "a run with $segmenter changed the stream"
  done
}

scene hang_and_flood
scene tiny_parts
scene error_after_progress
scene killed_segmenter
scene segmenter_cannot_start
