# Notes

## Open questions
- **Which hint is "current", and where is a held segment kept?** We take the current hint to be the one in the playlist on disk. An HLS playlist can't skip a segment, so a held segment is kept as files, and isn't listed as an extra one. Its files go once a playlist with a later hint has been saved.
- **Should files outlast the window?** HLS asks a server to keep a segment for a while after it leaves the playlist. The spec allows no extra segments but held ones, so we remove it at once. A player at the very back of the window may miss a segment.
- **Do renditions have to stay in step?** The spec only speaks of each rendition by itself. So a gap and its discontinuity are marked in that rendition alone, and a player that switches renditions after one has to find its place again.

## Rules that must always hold
1. A playlist never lists a part or a segment that its segmenter hasn't announced as finished.
2. Expiry never removes a segment that the current preload hint refers to, nor any file that the current playlist lists.
3. A window never holds more than the configured number of whole segments.
4. Within a rendition, part and segment numbers strictly increase, even across a restart.
5. A segmenter that stalls is restarted, and the playlist shows a gap there.
6. Trouble with one segmenter doesn't hold up the other renditions.
