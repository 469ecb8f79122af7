import system { FakeDisk, FakeLog }
import unix { FileInfo }
import ./locks { Replaced }
import ./samples { add_segments, tell, window_after }
import ./window { Limits }

with Fs, Disk, FileInfo, FileControl = FakeDisk.new(),
  Log = FakeLog.new(),
  Edges = reports.SavedEdges.new(["hd", "sd"])

fn folder_with(names: [Str]) -> Folder {
  (out, _lock) = Root.lock("live", ["hd"])
  out.make_folders()
  for name in names { io.save("live/hd/{name}", "media") }
  Folder.new(out, "hd")
}

fn media_names() -> List<Text> {
  io.list_names("live/hd").filter(name => name.ends_with(".ts"))
}

test "publishing removes what has expired, and nothing else" {
  folder = folder_with(["part-1.ts", "part-2.ts", "part-4.ts", "part-9.ts", "poster.ts"])
  for number in 0..3 { io.save("live/hd/segment-{number}.ts", "media") }
  var window = window_after([], capacity: 1)
  add_segments(edit window, 2)

  folder.publish(window)
  expect io.read_text("live/hd/playlist.m3u8") == playlist.of_window(window, [])
  expect media_names()
    == ["part-2.ts", "part-4.ts", "part-9.ts", "poster.ts", "segment-1.ts", "segment-2.ts"]
}

test "a segment is held for as long as the playlist on disk hints at it" {
  folder = folder_with(["part-0.ts", "part-1.ts", "segment-0.ts"])
  var window = window_after(["part 0 0.5"], capacity: 1)
  folder.publish(window)
  for line in ["part 1 0.5", "segment 0", "part 2 0.5", "segment 1"] { tell(edit window, line) }

  Fs.free_bytes = 0
  expect folder.publish(window) fails io.Error { reason: :full, .. }
  expect io.read_text("live/hd/playlist.m3u8").contains(`HINT:TYPE=PART,URI="part-1.ts"`)
  expect media_names() == ["part-0.ts", "part-1.ts", "segment-0.ts"]

  Fs.free_bytes = 1 << 20
  folder.publish(window)
  expect media_names() == []
}

test "a power failure never brings back a hint whose segment is gone" {
  folder = folder_with(["part-0.ts", "segment-0.ts"])
  var window = window_after([], capacity: 1)
  folder.publish(window)
  add_segments(edit window, 2)

  Disk.power_loss_after = each(0..24)
  folder.publish(window) catch io.Error(_) {}
  Disk.restart(each(0..10))
  expect io.read_text("live/hd/playlist.m3u8") == playlist.of_window(window, [])
    or media_names() == ["part-0.ts", "segment-0.ts"]
}

test "a file that can't be removed is logged, and the rest still go" {
  folder = folder_with(["segment-1.ts"])
  Fs.files["live/hd/segment-0.ts/inside"] = []
  var window = window_after([], capacity: 1)
  add_segments(edit window, 3)

  folder.publish(window)
  expect media_names() == ["segment-0.ts"]
  expect Log.lines.any(line => line.contains("can't remove an expired file"))
}

test "a rendition that no longer lists anything is no longer reported" {
  folder = folder_with([])
  var window =
    Window.new(Limits { capacity: 2, part_target: 1, segment_target: 2, is_switchable: true })
  add_segments(edit window, 1)
  folder.publish(window)
  expect Edges.reports_for("sd").size == 1

  window.drop_oldest(1)
  folder.publish(window)
  expect Edges.reports_for("sd").is_empty()
}

test "only real files with a media file's name are measured" {
  folder = folder_with(["part-1.ts", "part-01.ts", "part.tmp", "poster.ts"])
  Fs.files["live/hd/segment-0.ts/inside"] = [1]
  file_details.make_symlink("poster.ts", "live/hd/segment-1.ts")
  file_details.make_symlink("segment-2.ts", "live/hd/segment-2.ts")
  expect folder.measure() == [StoredFile { file: :part(1), bytes: 5 }]
}

test "the files in a folder that has taken the place of --out aren't measured" {
  folder = folder_with([])
  io.rename("live", "yesterday")
  Fs.files["live/hd/part-0.ts"] = [1]
  expect folder.measure() fails Replaced.out
}

// Puts live/link in place of hd's folder, just after one of the checks of what has been opened.
type LinkMaker { checks_left: Int }

LinkMaker is FileInfo {
  forward stat, id_of, open_parent, read_folder, read_names, read_link_in, disk_space, get_attribute
  forward read_attributes, check_access, has_writer_in, real_path_of, take_cause, forget_causes
  forward are_new_files_private

  fn stat_of(edit self, file: system.OpenFile) -> FileInfo.stat_of {
    @checks_left -= 1
    if @checks_left == 0 {
      _ = Fs.rename(:path("live/hd"), :path("live/old"))
      _ = Fs.rename(:path("live/link"), :path("live/hd"))
    }

    FileInfo.stat_of(file)
  }
}

test "a link that's made in the middle of a publish leads nothing into the other folder" {
  names = ["segment-0.ts", "segment-1.ts", "playlist.m3u8", "window.json"]
  folder = folder_with(names)
  for name in names { Fs.files["live/sd/{name}"] = copy "sd's".bytes }
  file_details.make_symlink("sd", "live/link")
  var window = window_after([], capacity: 1)
  add_segments(edit window, 3)

  with FileInfo = LinkMaker { checks_left: each(1..=3) } {
    folder.publish(window) catch _ {}
  }

  expect io.exists("live/old") and names.all(name => io.read_text("live/sd/{name}") == "sd's")
}
