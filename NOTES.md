# Notes

## Open questions
1. Should a segmenter that may be executed, but whose `#!` line is missing or wrong, also leave the stream as it was? Only starting it shows that, and a segmenter is only started once its playlist has been saved. So for now each such run adds a gap before it exits, as README.md warns.

## Rules that must always hold
1. A playlist never lists a part or a segment that its segmenter hasn't announced as finished.
2. Expiry never removes a segment that the current preload hint refers to, nor any file that the current playlist lists. The current playlist, with its hint, is the one on disk.
3. A window never holds more than the configured number of whole segments.
4. Within a rendition, part and segment numbers strictly increase, even across a restart.
5. A segmenter that stalls is restarted, and the playlist shows a gap there.
6. Trouble with one segmenter doesn't hold up the other renditions, however many lines it prints and however it ends them. Nor does a playlist that can't be saved, once the packager has started. This doesn't cover a disk that hangs.
7. What a segmenter prints on standard error is logged as the same lines, wherever the pauses fall in it, so long as the log keeps up.
8. Nothing on standard error is ever taken for an announcement, or puts off a stall.
9. A report never names a part or a segment before that rendition's playlist on disk has listed it.
10. While `--switchable` stays on, a segment's date never changes, and no segment begins before the previous one ends, whatever the clock does.
11. Nothing goes early unless its own rendition is over the cap, and then the oldest goes first.
12. A rendition that has never been over the cap lists exactly what it would without `--max-bytes`.
13. A run that's refused leaves every stream as it was.
14. The packager never saves or removes a file for one rendition in a folder that another is using, whichever packager runs it.

## Other rules
- A segmenter is also restarted, after a gap, if it exits with any code, or if an announcement is garbled, out of order, over a target or of a segment with no parts. Nothing that it prints from then on is used. A line such as `segment muxer ready` on standard output is a garbled announcement.
- A segment can have one part for each millisecond that it may last, which is 4,500 with the default target. One more is refused, like a part that's over a target.
- Only an accepted announcement puts off a stall. Other output goes to the log, where a line is cut after 1,000 bytes, and one of over 64 KB, counting its ending, is skipped. A last line with no line ending is logged, and isn't an announcement. What a segmenter prints once it has been told to stop may be missing from the log. So may standard output that follows a refused announcement, or hasn't been read by then.
- A pause is any time in which none of the packager's work can run, as under SIGSTOP or in a call that blocks. Up to 0.2 s of each counts toward a stall, and the silence before and after it adds up. Time spent logging a segmenter's output counts in full.
- On standard error, a CR LF is one ending even if its two bytes arrive at different times, and it counts as one byte. Each line is logged without waiting for more output, even an empty one.
- The packager never waits for its log. Up to 256 KB of each segmenter's output can be waiting to be written, and as much of the packager's own records about each rendition. Further lines are dropped, and a later record says how many. What's still waiting a second after the packager has stopped is lost. So are lines whose write fails, as on a full disk, and neither is counted.
- A segmenter is stopped by SIGTERM, and by SIGKILL a second later, along with all that it started.
- A rendition's segmenter is started at most once in each segment target, and there's no limit on restarts. If it can't be started the first time, the packager exits.
- Without `--switchable`, each restart turns the open segment into one gap, however long the outage was. A gap is as long as the segment target, or as its announced parts if they're longer. It keeps those parts, counts as a whole segment, has the URI gap.ts, which never exists, and is followed by a discontinuity.
- Each rendition marks its own gaps, so renditions needn't stay in step.
- After a gap, part numbers skip the hinted one, and any part that's on disk but wasn't announced. A file that's numbered 2^52 or more is taken for a stray, and is only skipped if the hint would land on it.
- Numbers end at 2^56. A window that has run out of them counts as one that can't be saved.
- Only the open segment and the newest three whole ones have their parts listed and kept on disk.
- An announcement is believed: the packager doesn't check that the file is there, or sync it.
- A segment that's held for the current hint is kept as files, and isn't listed. Its files go once a playlist with a later hint has been saved.
- Expired files go at once, so a player at the very back of the window may miss a segment.
- Expiry only removes files with names like part-7.ts and segment-2.ts. The folder of a rendition that's no longer listed is left alone.
- If a playlist can't be saved, that rendition's segmenter is stopped and none of its files are removed. The failure is logged, and the save is tried every second. Once it works, the segmenter is restarted after a gap. The packager doesn't exit, however long that takes, since the sound renditions must stay on the air.
- Stopping the packager doesn't end the playlists. Its next run in that folder carries on after a gap, from each rendition's window.json, and won't start if that's damaged, or is missing from a folder that has playlist.m3u8 or a segment's file. Parts alone don't stop a new stream, and nor does a link or a folder with a segment's name. With another window size or target, only the numbering and any dates carry on. Turning `--switchable` on or off is such a change, and turning it off forgets the dates. For a new stream, use an empty or missing folder.
- Only one packager can use a folder at a time, whether as its `--out` or for a rendition. One `--out` may be inside another. If `--out` is removed, moved or replaced while the packager runs, its playlists count as ones that can't be saved, since another packager may be using the new folder.
- The packager won't start if links make two renditions share a folder, if a rendition's folder is a link that leads out of `--out`, or if its window.json or playlist.m3u8 is a link at all.
- A rendition's name is looked up again for each playlist and each start of its segmenter. While it leads to a folder that another rendition uses, the playlist counts as one that can't be saved. A start that's put off for that adds one more gap.
- If the name comes to lead to a folder that's free, the rendition carries on there with its own window, and replaces any stream that it finds. If there's a window.json, the segmenter is first restarted after a gap. A name that's a link never takes a folder that another of this packager's names leads to.
- A rendition's name has ASCII letters, digits, - and _, and starts with a letter or a digit. Two names can't differ only in case. A target is at most 24 hours.

With `--switchable`:
- Each listed segment, gaps included, has a date ahead of its parts. The open segment gets one with its first part.
- Each segmenter's first segment begins at the clock time when its first part is read, less that part's length, or at the end of the previous segment if that's later. Each later one begins exactly where the one before ends.
- The clock is read in whole milliseconds. Lengths add up exactly, and only the printed date is rounded, down to a millisecond.
- Dates run from the year 0 to 9999, which is all that a playlist can print. A window with any other counts as one that can't be saved.
- An outage begins where the open segment does, or at the end of the previous segment if the open one has no part, or at this run's start if nothing has a date yet. It ends once the segmenter is gone, or as the next run starts. It lasts at least 1 ms, and at least as long as the open segment's parts. That holds even if another window size or target drops those parts, but not when the option is being turned on. The wait for a restart or for a failed save comes after it, so the next date may be later than its end.
- An outage is listed as gaps in a row. While what's left is at least the segment target plus half a second, the next gap is as long as it would be without the option. The last takes the rest. Each is a gap like any other, and the first keeps the announced parts, unless there are four or more. Part numbers skip once for the whole outage.
- An outage's gaps are published together, before the restart. The log has one `gap` record, with the first one's `segment`, and their count as `gaps`. Gaps that wouldn't fit in the window are only counted, so they take no time.
- After its hint, a playlist reports on each other rendition of this run, in the command line's order. `LAST-MSN` is its newest listed segment, which may be a gap, or the open one if that has a part. `LAST-PART` is the position of that segment's last part, from 0, and is left out if it has none.
- A report describes the other's latest successful save, as of when the save of this playlist.m3u8 begins. No playlist is saved merely because another changed. There's no report on a rendition that lists nothing, or that hasn't been saved yet in this run.

With `--max-bytes N`:
- A rendition's use is the total size of the files in its folder with names like part-7.ts and segment-2.ts, whether or not they've been announced. A link or a folder with such a name counts for nothing.
- The use is checked for each new playlist, including a run's first, and leaves out the files that expire with that playlist anyway.
- While the use is over N, the oldest whole segment goes, with its parts, just as if the window had slid past it. It never comes back. A gap goes in its turn, even if that frees nothing.
- The open segment's parts and any later files can't go, and nor can the newest gap until something is listed after it. So the use can stay over N, and a playlist can have no whole segment. That never restarts a segmenter.
- Each check that makes something go logs one `trimmed` record, with how many `segments` went, and the use afterwards as `bytes`. It's logged before the playlist is saved. If that fails, the segments still never come back, and their files go once a save works.
- If a folder can't be measured, that's logged, and the playlist is saved without a check.
- The cap isn't saved. The next run may have another, or none, and keeps the window.
