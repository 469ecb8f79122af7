#!/bin/sh
# Tries to make renditions share a folder, with real links, locks and processes.
set -eu

cp "$(dirname "$0")/../demo/segmenter.sh" demo
cat > segmenter <<'END'
#!/bin/sh
[ "$1" = hd ] || exec ./demo "$@"
echo "$3" >> hd_starts
exit 1
END
chmod +x segmenter

fail() { echo "$*"; tail -20 log; exit 1; }

# Waits up to 30 seconds for a command to succeed.
eventually() {
  tries=0
  until "$@" 2> /dev/null; do
    tries=$((tries + 1))
    [ $tries -lt 300 ] || fail "never happened: $*"
    sleep 0.1
  done
}

packagers=
trap 'kill $packagers 2> /dev/null || :' EXIT
start() {
  "$PROGRAM" --segmenter ./segmenter --part-target 500ms --segment-target 2s --stall-after 1m \
    "$@" 2>> log &
  packager=$!
  packagers="$packagers $packager"
}

# A rendition that's down is linked to a sound one, and later gets a folder of its own again.
start --out live -r hd=2 -r sd=1
eventually grep -q '"gap"' log
rm -r live/hd
ln -s sd live/hd
eventually grep -q "can't publish.*also rendition sd" log
starts=$(wc -l < hd_starts)
eventually grep -q '^segment-2.ts' live/sd/playlist.m3u8
[ "$(wc -l < hd_starts)" = "$starts" ] || fail "hd's segmenter was started in sd's folder"
[ "$(grep -c '"rendition":"sd"' log)" = 1 ] || fail "sd was disturbed"
[ -e live/sd/segment-0.ts ] || fail "sd lost a file"

rm live/hd
mkdir live/hd
eventually grep -q '^gap.ts' live/hd/playlist.m3u8
eventually awk "END { exit NR <= $starts }" hd_starts
sort -cnu hd_starts
kill $packager
wait $packager 2> /dev/null || :

# One packager's --out is inside another's, which only matters once a link joins their renditions.
rm -r live log
start --out live/ch2 -r a=1
inner=$packager
start --out live -r c=1
for name in ch2/a c; do eventually grep -q '^#EXT-X-PART:' live/$name/playlist.m3u8; done
kill $packager
wait $packager 2> /dev/null || :

ln -s ch2/a live/b
code=0
"$PROGRAM" --out live --segmenter ./segmenter -r b=1 2> refusal || code=$?
[ $code = 1 ] || fail "the second packager's exit code was $code"
grep -q 'another packager is using the folder' refusal
[ "$(grep -c '"gap"' log)" = 0 ] || fail "the first packager was disturbed"

kill -KILL $inner
wait $inner 2> /dev/null || :
start --out live -r b=1
eventually grep -q '"started".*"rendition":"b"' log
