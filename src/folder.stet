// A rendition's folder, where the segmenter writes media files and the packager writes the
// playlist.
import file_details
import io
import json
import logging
import tasks
import ./cap { StoredFile }
import ./media { MediaFile }
import ./playlist { Name, Rendition, Report }
import ./reports { Edges }
import ./root { Root }
import ./window { Window }

// Saves the multivariant playlist, beside the renditions' folders.
pub fn save_index(out: Path, renditions: [Rendition]) {
  claim never uses files except [io.save]

  io.save(index_path(out), playlist.index(renditions))
}

pub fn check_can_save_index(out: Path) { rehearse_save(index_path(out)) }

fn index_path(out: Path) -> Path { "{out}/index.m3u8" }

data Abandoned {}

// Begins a save and abandons it, which fails just as a real one would if it isn't allowed.
fn rehearse_save(path: Path) {
  claim never uses files except [io.save_with]

  io.save_with(path, _ => fail Abandoned {}) catch Abandoned(_) {}
}

pub type Folder { root: Root, name: Name, pub readonly path: Path }

pub fn Folder.new(root: Root, name: Name) -> Folder {
  Folder { root, name, path: root.path_of(name) }
}

const window_file_name = "window.json"

pub data DamagedWindow { file: Text, reason: LogLine }

// Returns the window that an earlier run last published here, if any.
pub fn Folder.load_window(self) -> Window? {
  claim before io.read(path, _) { path == @file("window.json") }

  // Only a missing file means a new stream, and only if there's no sign of an old one.
  claim if succeeds and result is none {
    io.read failed io.Error { reason: :missing, .. } and Folder.has_stream(self) returned false
  }

  // Whatever `save_window` wrote is accepted, and gives the same window back.
  claim every window: Window {
    every io.read(_, _) returned saved {
      not (json.spells(saved, window) and window.is_in_range()) or (succeeds and result == window)
    }
  }

  file = @file(window_file_name).display()
  saved = io.read(@file(window_file_name)) catch io.Error { reason: :missing, .. } {
    if not @has_stream() { return none }
    fail DamagedWindow { file, reason: "it's missing, but the folder has a playlist or a segment" }
  }

  window = json.decode_saved<Window>(saved) catch e { fail DamagedWindow { file, reason: "{e}" } }
  @check_range(window)
  window
}

// Whether a new stream would reuse segment numbers here. Parts don't count, as the hint skips them.
fn Folder.has_stream(self) -> Bool {
  io.exists(@file(playlist.file_name))
    or @media_files().any(file => file is :segment(_) and @size_of(file) is not none)
}

// Fails if this window, or any file that publishing it would save, is bound to be refused.
pub fn Folder.check_can_publish(self, window: Window) {
  @check_range(window)
  rehearse_save(@file(window_file_name))
  rehearse_save(@file(playlist.file_name))
}

// Saving checks this too, so the packager never saves a window that it would refuse to load.
fn Folder.check_range(self, window: Window) {
  if not window.is_in_range() {
    fail DamagedWindow {
      file: @file(window_file_name).display(),
      reason: "a number is out of range",
    }
  }
}

fn Folder.file(self, name: Str) -> Path { "{@path}/{name}" }

// Replaces the playlist, and then removes the files that have expired.
//
// Until the new playlist is in place, players still see the old one's preload hint. After a burst
// of announcements, the window may already have slid past the segment that it refers to. So that
// segment is held until the save has succeeded.
pub fn Folder.publish(self, window: Window) {
  claim never uses files except [
    files.read,
    Folder.save_window,
    Folder.save_playlist,
    Folder.remove,
  ]
  claim if succeeds { Folder.save_playlist(self, window) returned _ }

  claim before Folder.remove(folder, file) {
    folder == self
      and Folder.save_playlist(self, window) returned _
      and not window.hints_at(file)
      and not window.lists(file)
  }

  // No player is sent to a file that's gone.
  claim before Folder.remove(_, file) {
    every Folder.save_playlist(_, _, others) returned _ {
      not playlist.names(playlist.of_window(window, others).bytes, file)
    }
  }

  // A later run knows of every number that a player has seen, however this one ends.
  claim before Folder.save_playlist(folder, shown) {
    folder == self and shown == window and Folder.save_window(self, window) returned _
  }

  claim before Folder.save_window(folder, saved) { folder == self and saved == window }

  // The others only hear of an edge once it's on disk, and this playlist only reports what it
  // heard.
  claim before Edges.record(name, edge) {
    name == @name
      and Folder.save_playlist(self, window) returned _
      and if edge is some(listed) { window.ends_at(listed) } else { window.segments.is_empty() }
  }

  claim before Folder.save_playlist(_, _, others) {
    last Edges.reports_for(@name) returned heard and others == heard
  }

  // A save can take a while, so each step checks the folder again.
  @root.check_is_ours()
  @save_window(window)
  @root.check_is_ours()
  @save_playlist(window, Edges.reports_for(@name))
  @root.check_is_ours()
  if window.limits.is_switchable { Edges.record(@name, window.live_edge()) }
  for file in @media_files() {
    if window.has_expired(file) { @remove(file) }
  }
}

fn Folder.save_window(self, window: Window) {
  claim never uses files except [io.save]
  claim before io.save(path, saved, _) {
    path == @file("window.json") and json.spells(saved, window) and window.is_in_range()
  }

  claim if succeeds { io.save(durable: true) returned _ }

  @check_range(window)
  io.save(@file(window_file_name), json.encode(window))
}

fn Folder.save_playlist(self, window: Window, others: [Report]) {
  claim never uses files except [io.save]
  claim before io.save(path, saved, _) {
    path == @file("playlist.m3u8") and saved == playlist.of_window(window, others).bytes
  }

  claim if succeeds { io.save(durable: true) returned _ }

  io.save(@file(playlist.file_name), playlist.of_window(window, others))
}

// These include files that a segmenter wrote and never announced.
pub fn Folder.media_files(self) -> List<MediaFile> {
  io.list_names(@path).filter_map(name => MediaFile.of_name(name))
}

const files_per_turn = 1000

// The media files with their sizes.
pub fn Folder.measure(self) -> List<StoredFile> {
  var files = List<StoredFile>()
  for index, file in @media_files() {
    // Each lookup blocks the other renditions, and a long window has many.
    if index % files_per_turn == files_per_turn - 1 { _ = tasks.sleep(0s) }
    if @size_of(file) is some(bytes) { files.push(StoredFile { file, bytes }) }
  }

  // Otherwise those may be another packager's files.
  @root.check_is_ours()
  files
}

// A link or a folder isn't a media file, whatever its name.
fn Folder.size_of(self, file: MediaFile) -> Int? {
  details = try file_details.metadata(@file(file.name()), follow: false)
  if details.kind is :file { details.size } else { none }
}

// A file that stays does players no harm, and the next publish tries it again.
fn Folder.remove(self, file: MediaFile) {
  claim never uses files except [io.remove]
  claim before io.remove(path, _) { path == @file(file.name()) }

  io.remove(@file(file.name()), durable: false) catch e {
    if e.reason is :canceled { return }
    logging.warn("can't remove an expired file", [("error", "{e}")])
  }
}
