# Notes

## Open questions
None.

## Rules that must always hold
1. A playlist never lists a part or a segment that its segmenter hasn't announced as finished.
2. Expiry never removes a segment that the current preload hint refers to, nor any file that the current playlist lists. The current playlist, with its hint, is the one on disk.
3. A window never holds more than the configured number of whole segments.
4. Within a rendition, part and segment numbers strictly increase, even across a restart.
5. A segmenter that stalls is restarted, and the playlist shows a gap there.
6. Trouble with one segmenter doesn't hold up the other renditions, however many lines it prints and however it ends them. This doesn't cover a disk that hangs.
7. What a segmenter prints on standard error is logged as the same lines, wherever the pauses fall in it, so long as the log keeps up.
8. Nothing on standard error is ever taken for an announcement, or puts off a stall.

## Other rules
- A segmenter is also restarted, after a gap, if it exits with any code, or if an announcement is garbled, out of order, over a target or of a segment with no parts. Nothing that it prints from then on is used. A line such as `segment muxer ready` on standard output is a garbled announcement.
- A segment can have one part for each millisecond that it may last, which is 4,500 with the default target. One more is refused, like a part that's over a target.
- Only an accepted announcement puts off a stall. Other output goes to the log, where a line is cut after 1,000 bytes, and one of over 64 KB, counting its ending, is skipped. A last line with no line ending is logged, and isn't an announcement. What a segmenter prints once it has been told to stop may be missing from the log. So may standard output that follows a refused announcement, or hasn't been read by then.
- On standard error, a CR LF is one ending even if its two bytes arrive at different times, and it counts as one byte. Each line is logged without waiting for more output, even an empty one.
- The packager never waits for its log. Up to 256 KB of each segmenter's output can be waiting to be written, and as much of the packager's own records about each rendition. Further lines are dropped, and a later record says how many. What's still waiting a second after the packager has stopped is lost. So are lines whose write fails, as on a full disk, and neither is counted.
- A segmenter is stopped by SIGTERM, and by SIGKILL a second later, along with all that it started.
- A rendition's segmenter is started at most once in each segment target, and there's no limit on restarts. If it can't be started the first time, the packager exits.
- Each restart turns the open segment into one gap, however long the outage was. A gap is as long as the segment target, or as its announced parts if they're longer. It keeps those parts, counts as a whole segment, has the URI gap.ts, which never exists, and is followed by a discontinuity.
- Each rendition marks its own gaps, so renditions needn't stay in step.
- After a gap, part numbers skip the hinted one, and any part that's on disk but wasn't announced. A file that's numbered 2^52 or more is taken for a stray, and is only skipped if the hint would land on it.
- Numbers end at 2^56. A window that has run out of them counts as one that can't be saved.
- Only the open segment and the newest three whole ones have their parts listed and kept on disk.
- An announcement is believed: the packager doesn't check that the file is there, or sync it.
- A segment that's held for the current hint is kept as files, and isn't listed. Its files go once a playlist with a later hint has been saved.
- Expired files go at once, so a player at the very back of the window may miss a segment.
- Expiry only removes files with names like part-7.ts and segment-2.ts. The folder of a rendition that's no longer listed is left alone.
- If a playlist can't be saved, that rendition's segmenter is stopped and none of its files are removed. The failure is logged, and the save is tried every second. Once it works, the segmenter is restarted after a gap. The packager doesn't exit, however long that takes, since the sound renditions must stay on the air.
- Stopping the packager doesn't end the playlists. Its next run in that folder carries on after a gap, from each rendition's window.json, and won't start if that's damaged. With another window size or target, only the numbering carries on. For a new stream, use an empty folder.
- Only one packager can use a folder at a time. If `--out` is removed, moved or replaced while the packager runs, its playlists count as ones that can't be saved, since another packager may be using the new folder.
- The packager won't start if links make two renditions share a folder, or if a rendition's folder or window.json is a link that leads out of `--out`.
- A rendition's name has ASCII letters, digits, - and _, and starts with a letter or a digit. Two names can't differ only in case. A target is at most 24 hours.
