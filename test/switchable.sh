#!/bin/sh
# Runs the built program, $PROGRAM, with --switchable and the real clock.
set -eu

cp "$(dirname "$0")/../demo/segmenter.sh" demo

fail() { echo "$*"; tail -20 log; exit 1; }

# Waits up to 30 seconds for a command to succeed.
eventually() {
  tries=0
  until "$@" 2> /dev/null; do
    tries=$((tries + 1))
    [ $tries -lt 300 ] || fail "never happened: $*"
    sleep 0.1
  done
}

start() {
  : > log
  "$PROGRAM" --out live --switchable --part-target 500ms --segment-target 2s "$@" 2>> log &
  packager=$!
  trap 'kill $packager 2> /dev/null || :' EXIT
}

stop() {
  kill -"$1" $packager
  wait $packager 2> /dev/null || :
}

first_date() { grep -m 1 DATE-TIME "live/$1/playlist.m3u8"; }

# One rendition stalls, one floods and one can't be saved, and hd carries on and reports on them.
cat > faulty <<'END'
#!/bin/sh
case $1 in
  hung) exec sleep 100 ;;
  flood)
    exec awk -v s="$3" -v p="$4" 'BEGIN { for (;;) printf "part %d 0.5\nsegment %d\n", p++, s++ }' ;;
  unsaved)
    echo "part 0 0.5"
    until grep -q '^#EXT-X-PART:' "$2/playlist.m3u8"; do sleep 0.1; done
    rm "$2/playlist.m3u8"
    mkdir "$2/playlist.m3u8"
    echo "part 1 0.5"
    exec sleep 100 ;;
  *) exec ./demo "$@" ;;
esac
END
chmod +x faulty
start --segmenter ./faulty --stall-after 3s --window 100 -r hd=1 -r hung=1 -r flood=1 -r unsaved=1
eventually grep -q '^segment-2.ts' live/hd/playlist.m3u8
stop KILL
[ "$(grep -c '"gap".*"hd"' log)" = 0 ] || fail "hd was held up"
grep -q "can't publish.*\"unsaved\"" log
grep -q '"gap","segment":0,"gaps":2,"rendition":"hung"' log
grep -q 'REPORT:URI="../hung/playlist.m3u8",LAST-MSN=[0-9]*$' live/hd/playlist.m3u8
grep -q 'REPORT:URI="../flood/playlist.m3u8",LAST-MSN=' live/hd/playlist.m3u8
grep -q 'REPORT:URI="../unsaved/playlist.m3u8",LAST-MSN=0,LAST-PART=0$' live/hd/playlist.m3u8

# The dates outlive the kill.
before=$(first_date hd)
start --segmenter ./demo --window 100 -r hd=1
eventually grep -q '"started"' log
stop TERM
[ "$(first_date hd)" = "$before" ] || fail "a date changed"

# Fifty renditions have been out since 1970, which is some 900 million gaps each.
rm -r live
for name in $(seq -f 'r%g' 50); do
  mkdir -p live/$name
  limits='{"capacity":1000,"part_target":0.5,"segment_target":2,"is_switchable":true}'
  echo "{\"limits\":$limits,\"next_date\":0}" > live/$name/window.json
done
start --segmenter ./demo --window 1000 $(seq -f '-r r%g=1' 50)
eventually grep -q '"started".*"r50"' log
stop TERM
[ "$(grep -c '^gap.ts' live/r50/playlist.m3u8)" = 1000 ]
[ "$(grep -c '^#EXT-X-RENDITION-REPORT:' live/r50/playlist.m3u8)" = 49 ]
