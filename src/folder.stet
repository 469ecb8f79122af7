// A rendition's folder, where the segmenter writes media files and the packager writes the
// playlist.
import file_details
import io
import json
import logging
import tasks
import ./cap { StoredFile }
import ./media { MediaFile }
import ./playlist { Name, Report }
import ./reports { Edges }
import ./root { FolderLock, Replaced, Root }
import ./window { Window }

// A save that's begun and then abandoned changes nothing, but fails if it isn't allowed.
pub data Abandoned {}

pub type Folder { root: Root, name: Name, pub readonly path: Path, lock: FolderLock? }
  // A folder stays one rendition's, wherever that name comes to lead.
  claim every method { @is_same_as(old self) }

pub spec fn Folder.is_same_as(self, other: Folder) -> Bool {
  @root == other.root and @name == other.name and @path == other.path
}

pub fn Folder.new(root: Root, name: Name) -> Folder {
  Folder { root, name, path: root.path_of(name), lock: root.lock_folder(name) }
}

// If the name has come to lead to another folder, moves the lock there and returns true. Fails if
// there's none, or if it's in use.
pub fn Folder.relock(edit self) -> Bool {
  if @lock is some(held) and @root.leads_to(@name, held) { return false }

  // Letting go first allows two renditions to swap folders.
  @lock = none
  @lock = @root.lock_folder(@name)
  true
}

// Fails unless a segmenter may write here. It can't go on in a new folder that has another stream,
// whose parts the hint has yet to skip.
pub fn Folder.relock_for_segmenter(edit self) {
  if @relock() and @open().exists(window_file_name) { fail Replaced.folder }
}

// All that's read, saved or removed for a rendition goes through this.
fn Folder.open(self) -> io.Folder {
  lock = @lock else fail Replaced.folder
  @root.open_folder(@name, lock)
}

const window_file_name = "window.json"

pub data DamagedWindow { file: Text, reason: LogLine }

// Returns the window that an earlier run last published here, if any.
pub fn Folder.load_window(self) -> Window? {
  claim before io.Folder.read(from, name, _) { @has_opened(from) and name == "window.json" }

  // Only a missing file means a new stream, and only if there's no sign of an old one.
  claim if succeeds and result is none {
    io.Folder.read failed io.Error { reason: :missing, .. }
      and Folder.has_stream(self) returned false
  }

  // Whatever `save_window` wrote is accepted, and gives the same window back.
  claim every window: Window {
    every io.Folder.read(_, _, _) returned saved {
      not (json.spells(saved, window) and window.is_in_range()) or (succeeds and result == window)
    }
  }

  file = @window_file()
  opened = @open()
  saved = opened.read(window_file_name) catch io.Error { reason: :missing, .. } {
    if not @has_stream() { return none }
    fail DamagedWindow { file, reason: "it's missing, but the folder has a playlist or a segment" }
  }

  window = json.decode_saved<Window>(saved) catch e { fail DamagedWindow { file, reason: "{e}" } }
  @check_range(window)
  window
}

// Whether a new stream would reuse segment numbers here. Parts don't count, as the hint skips them.
fn Folder.has_stream(self) -> Bool {
  opened = @open()
  opened.exists(playlist.file_name)
    or media_files_in(opened).any(file => file is :segment(_) and size_of(opened, file) is not none)
}

// Fails if this window, or any file that publishing it would save, is bound to be refused.
pub fn Folder.check_can_publish(self, window: Window) {
  claim never uses files except [Folder.open, io.Folder.save_with]

  @check_range(window)
  for name in [window_file_name, playlist.file_name] {
    @open().save_with(name, fill: _ => fail Abandoned {}) catch Abandoned(_) {}
  }
}

// Saving checks this too, so the packager never saves a window that it would refuse to load.
fn Folder.check_range(self, window: Window) {
  if not window.is_in_range() {
    fail DamagedWindow { file: @window_file(), reason: "a number is out of range" }
  }
}

fn Folder.window_file(self) -> Text {
  path: Path = "{@path}/{window_file_name}"
  path.display()
}

// Replaces the playlist, and then removes the files that have expired.
//
// Until the new playlist is in place, players still see the old one's preload hint. After a burst
// of announcements, the window may already have slid past the segment that it refers to. So that
// segment is held until the save has succeeded.
pub fn Folder.publish(self, window: Window) {
  claim never uses files except [
    files.read,
    Folder.open,
    Folder.save_window,
    Folder.save_playlist,
    remove,
  ]
  claim if succeeds { Folder.save_playlist(self, window) returned _ }

  claim before remove(from, file) {
    @has_opened(from)
      and Folder.save_playlist(self, window) returned _
      and not window.hints_at(file)
      and not window.lists(file)
  }

  // No player is sent to a file that's gone.
  claim before remove(_, file) {
    every Folder.save_playlist(_, _, others) returned _ {
      not playlist.names(playlist.of_window(window, others).bytes, file)
    }
  }

  // A later run knows of every number that a player has seen, however this one ends.
  claim before Folder.save_playlist(folder, shown) {
    identical(folder, self) and shown == window and Folder.save_window(self, window) returned _
  }

  claim before Folder.save_window(folder, saved) { identical(folder, self) and saved == window }

  // The others only hear of an edge once it's on disk, and this playlist only reports what it
  // heard.
  claim before Edges.record(name, edge) {
    name == @name
      and Folder.save_playlist(self, window) returned _
      and if edge is some(listed) { window.ends_at(listed) } else { window.segments.is_empty() }
  }

  claim before Folder.save_playlist(_, _, others) {
    last Edges.reports_for(@name) returned heard and others == heard
  }

  // A save can take a while, so each step opens the folder again, which checks it.
  @save_window(window)
  @save_playlist(window, Edges.reports_for(@name))
  opened = @open()
  if window.limits.is_switchable { Edges.record(@name, window.live_edge()) }
  for file in media_files_in(opened) {
    if window.has_expired(file) { remove(opened, file) }
  }
}

fn Folder.save_window(self, window: Window) {
  claim never uses files except [Folder.open, io.Folder.save]
  claim before io.Folder.save(into, name, saved) {
    @has_opened(into)
      and name == "window.json"
      and json.spells(saved, window)
      and window.is_in_range()
  }

  claim if succeeds { io.Folder.save(durable: true) returned _ }

  @check_range(window)
  @open().save(window_file_name, json.encode(window))
}

fn Folder.save_playlist(self, window: Window, others: [Report]) {
  claim never uses files except [Folder.open, io.Folder.save]
  claim before io.Folder.save(into, name, saved) {
    @has_opened(into)
      and name == "playlist.m3u8"
      and saved == playlist.of_window(window, others).bytes
  }

  claim if succeeds { io.Folder.save(durable: true) returned _ }

  @open().save(playlist.file_name, playlist.of_window(window, others))
}

// These include files that a segmenter wrote and never announced.
pub fn Folder.media_files(self) -> List<MediaFile> { media_files_in(@open()) }

fn media_files_in(opened: io.Folder) -> List<MediaFile> {
  opened.list_names().filter_map(name => MediaFile.of_name(name))
}

const files_per_turn = 1000

// The media files with their sizes.
pub fn Folder.measure(self) -> List<StoredFile> {
  opened = @open()
  var files = List<StoredFile>()
  for index, file in media_files_in(opened) {
    // Each lookup blocks the other renditions, and a long window has many.
    if index % files_per_turn == files_per_turn - 1 { _ = tasks.sleep(0s) }
    if size_of(opened, file) is some(bytes) { files.push(StoredFile { file, bytes }) }
  }

  files
}

// A link or a folder isn't a media file, whatever its name.
fn size_of(opened: io.Folder, file: MediaFile) -> Int? {
  details = try file_details.metadata_in(opened, file.name())
  if details.kind is :file { details.size } else { none }
}

// A file that stays does players no harm, and the next publish tries it again.
fn remove(opened: io.Folder, file: MediaFile) {
  claim never uses files except [io.Folder.remove]
  claim before io.Folder.remove(from, name, _) { identical(from, opened) and name == file.name() }

  opened.remove(file.name(), durable: false) catch e {
    if e.reason is :canceled { return }
    logging.warn("can't remove an expired file", [("error", "{e}")])
  }
}

spec fn Folder.has_opened(self, opened: io.Folder) -> Bool {
  any Root.open_folder(_, name, lock) returned found {
    name == @name and @lock is some(held) and identical(lock, held) and identical(found, opened)
  }
}
