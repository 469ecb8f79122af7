#!/bin/sh
# One segmenter floods a log that's read slowly or not at all, through a real pipe. The other
# rendition has to keep getting playlists.
set -eu

cp "$(dirname "$0")/../demo/segmenter.sh" demo
cat > segmenter <<'END'
#!/bin/sh
[ "$1" = noisy ] || exec ./demo "$@"
case $2 in */crs/*) exec tr '\0' '\r' < /dev/zero >&2 ;; esac
while :; do
  seq -f 'frame=%g' 1000 >&2
  sleep 0.1
done
END
chmod +x segmenter

fail() { echo "$*"; exit 1; }

# Runs the packager in a folder, with its log on a pipe, until hd has had 16 new playlists.
watch() {
  "$PROGRAM" --out "$1" --segmenter ./segmenter -r noisy=1 -r hd=1 2> "$1.pipe" &
  packager=$!
  trap 'kill -KILL $packager 2> /dev/null || :' EXIT
  for part in $(seq 0 15); do
    # A part is due every half second. The rest of the three seconds is for a busy machine.
    tries=0
    until grep -qs "^#EXT-X-PART:.*\"part-$part.ts\"" "$1/hd/playlist.m3u8"; do
      tries=$((tries + 1))
      [ $tries -lt 30 ] || fail "$1 log: hd's part $part was held up"
      sleep 0.1
    done
  done

  kill $packager
  code=0
  wait $packager || code=$?
  [ $code = 143 ] || fail "$1 log: exit code $code"
}

mkfifo unread.pipe crs.pipe slow.pipe

exec 3<> unread.pipe
watch unread
exec 3<&-

# Here the flood is of CRs alone, as fast as they can be printed, so every byte is a line.
exec 3<> crs.pipe
watch crs
exec 3<&-
grep -q '^#EXT-X-GAP' crs/noisy/playlist.m3u8 || fail "the flood put off a stall"

# This reads at most 100 KB a second, until the packager has gone.
while dd bs=10k count=1 > piece 2> /dev/null && [ -s piece ]; do
  cat piece >> log
  sleep 0.1
done < slow.pipe &
reader=$!
watch slow
wait $reader

grep -q '"dropped segmenter output".*"noisy"' log || fail "no lines were reported as dropped"
grep -q '"started".*"hd"' log || fail "hd's own record was lost"
[ "$(grep -cv '^{"time":.*}$' log)" = 0 ] || fail "a line of the log was torn"
