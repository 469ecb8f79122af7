# Reviews

## 2027-01-07, after `--max-bytes`
**No bug was found.** All of this was tried on the built program, without a real player or encoder:
- 300 random streams of three runs each, against a separate model of the cap. They mixed windows, caps, file sizes, `--switchable`, unannounced files, exits, refusals and kills. All 28,329 playlists, the files left after each, and 5,213 `trimmed` records matched, and no date changed.
- Odd values of the options, file names that aren't UTF-8, and links, pipes and folders with media names.
- Lines that resemble announcements or end in one after 64 KB, a flood, a burst just before an exit, and a log that's closed or full.
- A kill with grandchildren running, a window.json that's cut short, and failing writes. A file size limit of 0 stood in for a full disk.
- 150 renditions, a restart with a million gaps listed, and trimming 151,200 segments at once, while another rendition's saves stayed under 0.1 s.

### For the owner to decide
README.md or NOTES.md allows for each of these, except where it says otherwise. The likeliest to hurt come first.

1. **A full disk stays full, even after a restart with a lower cap.** While writes fail, nothing is removed. A new run with `--max-bytes 100` exited with 1, and left every file. Should it free space first, though the playlist on disk would then name missing files?
2. **`trimmed` can be logged for segments that never go.** That same run logged `segments` 4 and `bytes` 0 just before it exited. In another, four segments were `trimmed`, the save failed, and the packager was stopped. The next run had no cap, and listed three of them. They had never left the playlist on disk, so players saw nothing wrong. But NOTES.md says that they "still never come back", which only holds within one run. Should the record wait for the save?
3. **An old stream's files can leave a new one with no whole segment.** Segments 27 to 32 (2,400 bytes) were on disk, and window.json was removed, as one might when it's damaged. The next run began again at segment 0, without a warning. With `--max-bytes 2800`, it dropped each new segment at once, and kept the old files, since their numbers are later. That lasts until the numbering passes them, which could take as long as the old stream ran. Should it warn, or refuse such a folder?
4. **The cap isn't checked while a segmenter writes without announcing.** One that didn't flush its output reached 3,400 bytes under a cap of 1,000 before it stalled. That's 2,400 over, with segments of 400 bytes and 1 s, and README.md says to leave room for two. The excess grows with `--stall-after`. Should the use also be checked between playlists?
5. **A run that fails to start still slides the window.** Six runs with a mistyped `--segmenter` each exited with 1 and added a gap, after which all the media was gone. One rendition's damaged window.json also adds a gap to those before it. A service manager's retries would do this in seconds. Neither document mentions it.
6. **A rendition whose folder is removed stays off the air.** It logs `can't publish` every second, and the folder isn't made again.
7. **With `--switchable`, one rendition's cap can change another's playlist.** When `a` was trimmed until it listed nothing, `b` had no report on it, as it has without the cap. What `b` lists was the same. Is that within rule 12?
8. **After a segmenter runs ahead of the clock, an outage is listed as 1 ms.** One announced 60 s of media at once, and its 2 s stall became a gap of 0.001 s, dated almost a minute ahead. That rendition then no longer matches the others.

### What's called proved
In a scratch copy, three slips were made together: a check used a far higher cap than N, `--switchable` was ignored, and `Segmenter.stop` didn't stop the process. All 127 claims were still proved. README.md now says that those jobs are only tested.

## 2027-01-07, a second look
**Three bugs were found.** Each needs an unusual setup. This review left the cap's arithmetic alone, and tried these on the built program, without a real player or encoder:
- Odd paths for `--out` and `--segmenter`, links and nested folders, and changing the folders, the segmenter or the packager's own file during a run.
- Pausing the packager, six signals, and segmenters that stop themselves, close their output or leave their process group.
- A log that's a terminal, a socket, a shared file or a pipe whose reader comes back, with odd bytes in it.
- Syncs that take 0.3 s, and 120 runs with failing system calls, each ended by a signal unless it failed to start. No playlist went back, or listed a missing or unannounced file.
- 11,950 restarts in four minutes, with no growth in memory or open files. A flood of valid announcements delayed another rendition by 0.2 s at most.

### Bugs
1. **A link made during a run lets one rendition destroy another's stream.**
   - **Input:** Run `--out live --segmenter ./seg -r hd=2 -r sd=1`, where seg exits with 1 for `hd` and runs demo/segmenter.sh for `sd`. After 10.7 s, send the dead rendition's viewers to the sound one, by `rm -r live/hd; ln -s sd live/hd`.
   - **Right answer:** `sd` carries on untouched, by rules 2, 4 and 6. README.md gives each rendition a folder of its own. That link is refused at the start, and a replaced `--out` is noticed during a run.
   - **What happened:** Every 4 s, `hd`'s playlist of gaps replaced `sd`'s, and all of `sd`'s parts were removed, even those of the hinted segment. In live/sd/playlist.m3u8, the open segment went 5, 4, 6, 7, 5, and 11 listed parts were missing at once. `sd`'s segmenter lost its parts and exited each time. No record said that the folder was shared.
2. **Two packagers can share a rendition's folder, if one `--out` is inside the other.**
   - **Input:** Run `mkdir -p live/ch2/a; ln -s ch2/a live/b`. Start `--out live/ch2 -r a=1`, and 3 s later `--out live -r b=1`, both with demo/segmenter.sh.
   - **Right answer:** The second exits with 1. README.md says that a second packager never shares a rendition's folder, and NOTES.md that only one can use a folder at a time.
   - **What happened:** Both ran, with no error. The second resumed from the first's window.json, and both segmenters wrote the same part files. Over the next 12 s, the playlist named 17 files that had been removed, which rule 2 forbids.
3. **A pause of the packager is taken for a stall, if the segmenter prints a lot.**
   - **Input:** A segmenter announces a part each second, and prints 100 KB a second on standard error, in lines of 100 bytes. With the default options, send the packager SIGSTOP after 1.2 s, and SIGCONT 6 s later.
   - **Right answer:** No restart, since the segmenter was only waiting for the packager to read its output. README.md says that the packager's own delays aren't taken for a stall.
   - **What happened:** As soon as it went on, it logged `stalled`, listed a gap and restarted the segmenter, in three tries of three. At 10 KB a second, it didn't.

### For the owner to decide
These are in addition to the eight above. The likeliest to hurt come first.

1. **With `--switchable`, a brief restart can empty the window, if the segmenter had fallen behind the clock.** One lost 3 s nine times, never long enough to stall, and then ran well for three segments and exited. It was restarted in 4 ms, but the outage was listed as seven gaps, of 27 s in all, and all its media was removed at once. NOTES.md's rule gives that, though README.md says that the gaps last as long as the outage did. The demo segmenter fell 1.4 s behind in four minutes, so it would get there in about an hour. Should lost time be listed as gaps, or as a jump in the dates?
2. **With `--switchable`, an outage leaves the renditions with different discontinuity numbers for good.** After that one, `a` had `DISCONTINUITY-SEQUENCE:7` and `b` had 0, for the same dates. NOTES.md allows that. But as I recall RFC 8216, section 6.2.4, matching content has to have matching numbers, so a player may switch badly. Should this be tried in a real player before the option is relied on?
3. **An encoder can outlive a kill, and write into the next run's stream.** Given the packager's whole path, `pidof` also lists a helper process for each segmenter. After SIGKILL to all of those, a segmenter's background encoder ran on, and the next run listed five of its parts as the new segmenter's. If only the helper is killed, the encoder outlives the restart too. `stet doc exec.ProcessGroup` gives this limit, and a kill of the packager alone, or of its process group, left nothing running. Should README.md warn of it?
4. **A segmenter inside `--out` can't be run.** `--out . --segmenter ./demo` exited with 1, after it had written a playlist. The log advises moving the segmenter, or changing `may run`, which an operator can't do. Should README.md say so?
