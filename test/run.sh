#!/bin/sh
# Runs the built program, $PROGRAM, with real processes, files and signals.
set -eu

cp "$(dirname "$0")/../demo/segmenter.sh" demo

# Waits up to 30 seconds for a command to succeed.
eventually() {
  tries=0
  until "$@" 2> /dev/null; do
    tries=$((tries + 1))
    [ $tries -lt 300 ] || { echo "never happened: $*"; cat log; exit 1; }
    sleep 0.1
  done
}

start() {
  "$PROGRAM" --out live --window "${window:-1}" --part-target 500ms --segment-target 2s "$@" \
    2>> "${log_file:-log}" &
  packager=$!
  trap 'kill $packager 2> /dev/null || :' EXIT
}

# Sends a signal, and checks the packager's exit code.
stop() {
  kill -"$1" $packager
  code=0
  wait $packager || code=$?
  [ $code = "$2" ] || { echo "exit code $code after SIG$1"; exit 1; }
}

# The window slides, and expired files go.
start --segmenter ./demo -r hd=3000000 -r sd=800000
for name in hd sd; do
  eventually grep -q '^segment-1.ts' live/$name/playlist.m3u8
  eventually test ! -e live/$name/segment-0.ts -a ! -e live/$name/part-0.ts
done
stop TERM 143
grep -q 'hd/playlist.m3u8' live/index.m3u8

# One segmenter hangs, leaving a child that ignores SIGTERM, and another floods its output. Both are
# restarted, and the sound one isn't disturbed.
cat > faulty <<'END'
#!/bin/sh
case $1 in
  hung)
    sh -c 'trap "" TERM; echo $$ >> pids; exec sleep 100' &
    echo "part $4 0.5"
    wait ;;
  noisy) exec yes "$(printf '%01000d' 0)" ;;
  *) exec ./demo "$@" ;;
esac
END
chmod +x faulty
is_gone() { ! kill -0 "$1"; }

rm log
mkfifo log.pipe
grep --line-buffered -v 'segmenter output' < log.pipe > log &
log_file=log.pipe
start --segmenter ./faulty --stall-after 3s -r hd=3000000 -r hung=1 -r noisy=1
for name in hung noisy; do
  eventually grep -q "\"restarted\".*\"$name\"" log
  grep -q '^#EXT-X-GAP' live/$name/playlist.m3u8
done
is_gone "$(head -1 pids)" 2> /dev/null
[ "$(grep -c '"stalled".*"hd"' log)" = 0 ]

# That was hd's second run, so its numbers went on from the first.
eventually grep -q '^#EXT-X-DISCONTINUITY-SEQUENCE:1' live/hd/playlist.m3u8

# Nothing outlives a packager that's killed.
stop KILL 137
for pid in $(cat pids); do eventually is_gone "$pid"; done

# Fifty renditions each announce 2,000 segments at once, into a window of 1,000.
cat > burst <<'END'
#!/bin/sh
awk 'BEGIN { for (i = 0; i < 2000; i++) { print "part", 2*i, 0.5; print "part", 2*i+1, 0.5; print "segment", i } }'
exec sleep 100
END
chmod +x burst
rm -r live
window=1000 log_file=log
start --segmenter ./burst --stall-after 1m $(seq -f '-r r%g=1' 50)
for name in $(seq -f 'r%g' 50); do
  eventually grep -q '^segment-1999.ts' live/$name/playlist.m3u8
  [ "$(grep -c '^segment-' live/$name/playlist.m3u8)" = 1000 ]
done
stop TERM 143

# A segmenter announces parts of a microsecond, for as long as it's left to run.
cat > tiny <<'END'
#!/bin/sh
exec awk -v part="$4" 'BEGIN { for (;;) printf "part %d 0.000001\n", part++ }'
END
chmod +x tiny
rm -r live log
window=6
start --segmenter ./tiny -r hd=1
eventually grep -q '"restarted".*"restarts":2' log
stop TERM 143
[ "$(grep -c '^#EXT-X-PART:' live/hd/playlist.m3u8)" -le 10000 ]
grep -q 'too many parts' log

# A segmenter prints 1,000 progress lines, which is more than a pipe holds, and then an error.
cat > progress <<'END'
#!/bin/sh
awk 'BEGIN { for (i = 0; i < 1000; i++) printf "%097d\r", i; print "camera lost" }' >&2
exit 1
END
chmod +x progress
rm -r live log
start --segmenter ./progress -r hd=1
eventually grep -q '"gap"' log
stop TERM 143
sed '/"exited"/q' log | grep '"segmenter output"' > first_run
[ "$(wc -l < first_run)" = 1001 ]
tail -1 first_run | grep -q '"line":"camera lost"'

# A run whose segmenter is missing or can't be executed leaves that stream as it was.
cp -r live before
cp demo plain
chmod -x plain
for segmenter in ./missing ./plain ./before; do
  code=0
  "$PROGRAM" --out live --segmenter $segmenter -r hd=1 -r new=1 2> err || code=$?
  [ $code = 1 ]
  grep -q "can't start the segmenter" err
  [ "$(wc -l < err)" = 1 ]
  diff -r before live
done
