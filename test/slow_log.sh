#!/bin/sh
# One segmenter floods a log that's read slowly or not at all, through a real pipe. The other
# rendition has to keep getting playlists.
. "$(dirname "$0")/helpers.sh"

progress_lines='while :; do seq -f frame=%g 1000; sleep 0.1; done'

# Runs the packager, with its log on log.pipe, until hd has had 16 new playlists. Meanwhile the
# other segmenter sends what this command prints to standard error.
run_beside_flood() {
  write_segmenter <<END
[ "\$1" = noisy ] || exec ./demo "\$@"
exec >&2
$1
END
  start_logging_to log.pipe --out live --segmenter ./segmenter -r noisy=1 -r hd=1
  for part in $(seq 0 15); do
    # A part is due every half second. The rest of the three seconds is for a busy machine.
    within 3 grep -q "^#EXT-X-PART:.*\"part-$part.ts\"" live/hd/playlist.m3u8
  done
  stop TERM
}

unread_log() {
  mkfifo log.pipe
  exec 3<> log.pipe
  run_beside_flood "$progress_lines"
}

# The flood is of CRs alone, as fast as they can be printed, so every byte is a line.
unread_log_of_empty_lines() {
  mkfifo log.pipe
  exec 3<> log.pipe
  run_beside_flood "exec tr '\\0' '\\r' < /dev/zero"
  grep -q '^#EXT-X-GAP' live/noisy/playlist.m3u8 || fail "the flood put off a stall"
}

slow_log() {
  mkfifo log.pipe

  # This reads at most 100 KB a second, until the packager has gone.
  while dd bs=10k count=1 > piece 2> /dev/null && [ -s piece ]; do
    cat piece >> log
    sleep 0.1
  done < log.pipe &
  reader=$!
  run_beside_flood "$progress_lines"
  wait $reader

  grep -q '"dropped segmenter output".*"noisy"' log || fail "no lines were reported as dropped"
  grep -q '"started".*"hd"' log || fail "hd's own record was lost"
  [ "$(grep -cv '^{"time":.*}$' log)" = 0 ] || fail "a line of the log was torn"
}

scene unread_log
scene unread_log_of_empty_lines
scene slow_log
