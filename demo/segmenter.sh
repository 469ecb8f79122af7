#!/bin/sh
# A stand-in for a real segmenter. It writes text in place of video: a part every half second, and
# a segment for every four parts.
set -e
name=$1 folder=$2 segment=$3 part=$4
cd "$folder"

while :; do
  parts=
  for flag in independent "" "" ""; do
    sleep 0.5
    # Players may ask for the hinted part early, so it only gets its name once it's complete.
    echo "$name, part $part" > part.tmp
    mv part.tmp "part-$part.ts"
    echo "part $part 0.5 $flag"
    parts="$parts part-$part.ts"
    part=$((part + 1))
  done

  cat $parts > "segment-$segment.ts"
  echo "segment $segment"
  segment=$((segment + 1))
done
