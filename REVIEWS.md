# Reviews

## 2027-01-07, after `--max-bytes`
**No bug was found.** All of this was tried on the built program, without a real player or encoder:
- 300 random streams of three runs each, against a separate model of the cap. They mixed windows, caps, file sizes, `--switchable`, unannounced files, exits, refusals and kills. All 28,329 playlists, the files left after each, and 5,213 `trimmed` records matched, and no date changed.
- Odd values of the options, file names that aren't UTF-8, and links, pipes and folders with media names.
- Lines that resemble announcements or end in one after 64 KB, a flood, a burst just before an exit, and a log that's closed or full.
- A kill with grandchildren running, a window.json that's cut short, and failing writes. A file size limit of 0 stood in for a full disk.
- 150 renditions, a restart with a million gaps listed, and trimming 151,200 segments at once, while another rendition's saves stayed under 0.1 s.

### For the owner to decide
README.md or NOTES.md allows for each of these, except where it says otherwise. The likeliest to hurt come first.

1. **A full disk stays full, even after a restart with a lower cap.** While writes fail, nothing is removed. A new run with `--max-bytes 100` exited with 1, and left every file. Should it free space first, though the playlist on disk would then name missing files?
2. **`trimmed` can be logged for segments that never go.** That same run logged `segments` 4 and `bytes` 0 just before it exited. In another, four segments were `trimmed`, the save failed, and the packager was stopped. The next run had no cap, and listed three of them. They had never left the playlist on disk, so players saw nothing wrong. But NOTES.md says that they "still never come back", which only holds within one run. Should the record wait for the save?
3. **An old stream's files can leave a new one with no whole segment.** Segments 27 to 32 (2,400 bytes) were on disk, and window.json was removed, as one might when it's damaged. The next run began again at segment 0, without a warning. With `--max-bytes 2800`, it dropped each new segment at once, and kept the old files, since their numbers are later. That lasts until the numbering passes them, which could take as long as the old stream ran. Should it warn, or refuse such a folder?
4. **The cap isn't checked while a segmenter writes without announcing.** One that didn't flush its output reached 3,400 bytes under a cap of 1,000 before it stalled. That's 2,400 over, with segments of 400 bytes and 1 s, and README.md says to leave room for two. The excess grows with `--stall-after`. Should the use also be checked between playlists?
5. **A run that fails to start still slides the window.** Six runs with a mistyped `--segmenter` each exited with 1 and added a gap, after which all the media was gone. One rendition's damaged window.json also adds a gap to those before it. A service manager's retries would do this in seconds. Neither document mentions it.
6. **A rendition whose folder is removed stays off the air.** It logs `can't publish` every second, and the folder isn't made again.
7. **With `--switchable`, one rendition's cap can change another's playlist.** When `a` was trimmed until it listed nothing, `b` had no report on it, as it has without the cap. What `b` lists was the same. Is that within rule 12?
8. **After a segmenter runs ahead of the clock, an outage is listed as 1 ms.** One announced 60 s of media at once, and its 2 s stall became a gap of 0.001 s, dated almost a minute ahead. That rendition then no longer matches the others.

### What's called proved
In a scratch copy, three slips were made together: a check used a far higher cap than N, `--switchable` was ignored, and `Segmenter.stop` didn't stop the process. All 127 claims were still proved. README.md now says that those jobs are only tested.
