# Notes

## Rules that must always hold
1. A playlist never lists a part or a segment that its segmenter hasn't announced as finished.
2. Expiry never removes a segment that the current preload hint refers to, nor any file that the current playlist lists. The current playlist, with its hint, is the one on disk.
3. A window never holds more than the configured number of whole segments.
4. Within a rendition, part and segment numbers strictly increase, even across a restart.
5. A segmenter that stalls is restarted, and the playlist shows a gap there.
6. Trouble with one segmenter doesn't hold up the other renditions, however many lines it prints and however it ends them. Nor does a playlist that can't be saved, once the packager has started. This doesn't cover a disk that hangs.
7. What a segmenter prints on standard error is logged as the same lines, wherever the pauses fall in it, so long as the log keeps up. None of it is ever taken for an announcement, or puts off a stall.
8. A report never names a part or a segment before that rendition's playlist on disk has listed it.
9. While `--switchable` stays on, a segment's date never changes, and no segment begins before the previous one ends, whatever the clock does.
10. Nothing goes early unless its own rendition is over the cap, and then the oldest goes first. A rendition that has never been over it lists exactly what it would without `--max-bytes`.
11. A run that's refused leaves every stream as it was.
12. The packager never saves or removes a file for one rendition in a folder that another is using, whichever packager runs it.

## Other rules
SPEC.md and README.md give the rest.

### The command line
- A rendition's name has ASCII letters, digits, - and _, and starts with a letter or a digit. Two names can't differ only in case.
- `--window` and `--max-bytes` are at least 1. The part target is from 1 ms to the segment target, which is whole seconds, up to 24 hours. `--stall-after` is longer than the part target.

### Announcements and restarts
- An announcement is believed: the packager doesn't check that the file is there, or sync it. It's refused if it's garbled, as `segment muxer ready` is, or out of order, over a target or of a segment with no parts. So is a part beyond one for each millisecond that a segment may last, which is 4,500 with the default target.
- A segmenter is restarted after a gap if it stalls, exits with any code or has an announcement refused, and nothing that it prints from then on is used. It's stopped by SIGTERM, and by SIGKILL a second later, along with all that it started. It's started at most once in each segment target, with no limit on restarts. If it can't be started the first time, the packager exits.
- Only an accepted announcement puts off a stall. The silence before and after a pause adds up, where a pause is any time in which none of the packager's work can run, as under SIGSTOP or in a call that blocks. Time spent logging a segmenter's output counts in full.
- A gap takes the place of the open segment, and keeps its announced parts. It's as long as the segment target, or as those parts if they're longer. It counts as a whole segment, has the URI gap.ts, which never exists, and is followed by a discontinuity.
- After a gap, part numbers skip the hinted one, and any part that's on disk but wasn't announced. A file that's numbered 2^52 or more is taken for a stray, and is only skipped if the hint would land on it.

### The log
- A segmenter's other output goes to the log, where a line is cut after 1,000 bytes, and one of over 64 KB, counting its ending, is skipped. Each line is logged without waiting for more output, even an empty one. On standard error, a CR LF is one ending even if its two bytes arrive at different times, and it counts as one byte. A last line with no ending is logged, and isn't an announcement.
- What a segmenter prints once it has been told to stop may be missing from the log. So may standard output that follows a refused announcement, or hasn't been read by then.
- The packager never waits for its log. Up to 256 KB of each segmenter's output can be waiting to be written, and as much of the packager's own records about each rendition. What's still waiting a second after the packager has stopped is lost. So are lines whose write fails, as on a full disk, and neither is counted.

### Saving and expiry
- Only the open segment and the newest three whole ones have their parts listed and kept on disk.
- Expired files go at once, so a player at the very back of the window may miss a segment. Only files with names like part-7.ts and segment-2.ts go, and the folder of a rendition that's no longer listed is left alone.
- A segment that's held for the current hint is kept as files, and isn't listed. Its files go once a playlist with a later hint has been saved.
- If a playlist can't be saved, that rendition's segmenter is stopped and none of its files are removed. The failure is logged, and the save is tried every second. Once it works, the segmenter is restarted after a gap. The packager doesn't exit, however long that takes, since the sound renditions must stay on the air.
- Numbers end at 2^56, and dates run from the year 0 to 9999, which is all that a playlist can print. A window that passes either counts as one that can't be saved.
- Stopping the packager doesn't end the playlists. If its next run has another window size or target, only the numbering and any dates carry on. A folder with no window.json begins a new stream if all it has of an old one is parts, or a link or a folder with a segment's name.

### Folders and links
- The packager won't start if links make two renditions share a folder, if a rendition's folder is a link that leads out of `--out`, or if its window.json or playlist.m3u8 is a link at all.
- During a run, a rendition's name is looked up again for each playlist and each start of its segmenter. The playlist counts as one that can't be saved while the name leads nowhere or to a folder that another rendition uses, and while `--out` has been removed, moved or replaced. A start that's put off for that adds one more gap. A name that's a link never takes a folder that another of this packager's names leads to.
- If the name comes to lead to a folder that's free, the rendition carries on there with its own window, and replaces any stream that it finds. If there's a window.json, the segmenter is first restarted after a gap.

### With `--switchable`
- Each listed segment, gaps included, has a date ahead of its parts, and the open segment gets one with its first part. The clock is read in whole milliseconds. Lengths add up exactly, and only the printed date is rounded, down to a millisecond.
- An outage begins where the open segment does, or at the end of the previous segment if the open one has no part, or at this run's start if nothing has a date yet. It lasts at least 1 ms, and at least as long as the open segment's parts. That holds even if another window size or target drops those parts, but not when the option is being turned on.
- An outage's gaps are published together, before the restart, and part numbers skip once for them all. While what's left is at least the segment target plus half a second, the next gap is as long as it would be without the option, and the last takes the rest. The first keeps the announced parts, unless there are four or more gaps.
- After its hint, a playlist reports on each other rendition of this run, in the command line's order, unless that one lists nothing or hasn't been saved yet in this run. A report describes the other's latest successful save, as of when the save of this playlist.m3u8 begins, and no playlist is saved merely because another changed. `LAST-MSN` is its newest listed segment, which may be a gap, or the open one if that has a part. `LAST-PART` is the position of that segment's last part, from 0, and is left out if it has none.

### With `--max-bytes`
- A media file counts toward the use whether or not it has been announced. A link or a folder with such a name counts for nothing. If a folder can't be measured, that's logged, and the playlist is saved without a check.
- A run's first playlist is checked too, and a gap goes in its turn, even if that frees nothing.
- Each check that makes something go logs one `trimmed` record, before the playlist is saved. If that save fails, the segments don't come back in that run, and their files go once a save works. If the packager stops before then, its next run may still list them.
