// A rendition's folder, where the segmenter writes media files and the packager writes the
// playlist. All that's read, saved or removed here goes through `FolderLock.open`.
import file_details
import io
import json
import logging
import tasks
import ./cap { StoredFile }
import ./locks { FolderLock, Root }
import ./media { MediaFile }
import ./playlist { Name, Report }
import ./reports { Edges }
import ./window { Window }

// A save that's begun and then abandoned changes nothing, but fails if it isn't allowed.
pub data Abandoned {}

pub type Folder { lock: FolderLock, pub readonly path: Path }
  // A folder stays one rendition's, wherever that name comes to lead.
  claim every method { @is_same_as(old self) }

pub fn Folder.new(root: Root, name: Name) -> Folder {
  lock = FolderLock.new(root, name)
  Folder { path: lock.path(), lock }
}

// What a rendition's folder is wanted for next.
pub type Purpose =
  | segmenter  // to start one, or to publish what it has announced
  | gap        // to publish a gap, while no segmenter is running

// The name now leads to a folder that has a stream, whose parts the hint has yet to skip.
pub data OtherStream {}

pub OtherStream is Shown {
  fn text(self) -> LogLine { "the rendition's folder has been replaced by another" }
}

// Makes sure that the locked folder is the one that the name leads to now, and suits the purpose.
// This comes first each time that a running rendition goes back to its folder.
pub fn Folder.relock(edit self, purpose: Purpose) {
  claim if succeeds { @is_locked() }

  has_moved = @lock.follow_name()
  if has_moved and purpose is :segmenter and @lock.open().exists(window_file_name) {
    fail OtherStream {}
  }
}

const window_file_name = "window.json"

// There's no window.json, though the folder has a stream.
pub data MissingWindow { file: Text }

// window.json can't be decoded, or breaks a window's rules.
pub data DamagedWindow { file: Text, reason: LogLine }

// A window that was loaded, or is about to be saved, has too large a number or date.
pub data WindowOutOfRange { file: Text }

pub const out_of_range_reason: LogLine = "a number is out of range"

// A `can't publish` record has this text, which the log's readers may match on.
pub WindowOutOfRange is Shown {
  fn text(self) -> LogLine {
    "{DamagedWindow { file: @file, reason: out_of_range_reason }}"
  }
}

// Returns the window that an earlier run last published here, if any.
pub fn Folder.load_window(self) -> Window? {
  claim before io.Folder.read(from, name, _) { @has_opened(from) and name == "window.json" }

  // Only a missing file means a new stream, and only if there's no sign of an old one.
  claim if succeeds and result is none {
    io.Folder.read failed io.Error { reason: :missing, .. }
      and Folder.has_stream(self) returned false
  }

  // Whatever `save_window` wrote is accepted, and gives the same window back.
  claim every window: Window {
    every io.Folder.read(_, _, _) returned saved {
      not (json.spells(saved, window) and window.is_in_range()) or (succeeds and result == window)
    }
  }

  file = @window_file()
  opened = @lock.open()
  saved = opened.read(window_file_name) catch io.Error { reason: :missing, .. } {
    if not @has_stream() { return none }
    fail MissingWindow { file }
  }

  window = json.decode_saved<Window>(saved) catch e { fail DamagedWindow { file, reason: "{e}" } }
  @check_range(window)
  window
}

// Whether a new stream would reuse segment numbers here. Parts don't count, as the hint skips them.
fn Folder.has_stream(self) -> Bool {
  opened = @lock.open()
  opened.exists(playlist.file_name)
    or media_files_in(opened).any(file => file is :segment(_) and size_of(opened, file) is not none)
}

// Fails if this window, or any file that publishing it would save, is bound to be refused.
pub fn Folder.check_can_publish(self, window: Window) {
  claim never uses files except [FolderLock.open, io.Folder.save_with]

  @check_range(window)
  for name in [window_file_name, playlist.file_name] {
    @lock.open().save_with(name, fill: _ => fail Abandoned {}) catch Abandoned(_) {}
  }
}

// Saving checks this too, so the packager never saves a window that it would refuse to load.
fn Folder.check_range(self, window: Window) {
  if not window.is_in_range() { fail WindowOutOfRange { file: @window_file() } }
}

fn Folder.window_file(self) -> Text {
  path: Path = "{@path}/{window_file_name}"
  path.display()
}

// Replaces the playlist, and then removes the files that have expired.
//
// Until the new playlist is in place, players still see the old one's preload hint. After a burst
// of announcements, the window may already have slid past the segment that it refers to. So that
// segment is held until the save has succeeded.
pub fn Folder.publish(self, window: Window) {
  claim never uses files except [
    files.read,
    FolderLock.open,
    Folder.save_window,
    Folder.save_playlist,
    remove,
  ]
  claim if succeeds { Folder.save_playlist(self, window) returned _ }

  claim before remove(from, file) {
    @has_opened(from)
      and Folder.save_playlist(self, window) returned _
      and not window.hints_at(file)
      and not window.lists(file)
  }

  // No player is sent to a file that's gone.
  claim before remove(_, file) {
    every Folder.save_playlist(_, _, others) returned _ {
      not playlist.names(playlist.of_window(window, others).bytes, file)
    }
  }

  // A later run knows of every number that a player has seen, however this one ends.
  claim before Folder.save_playlist(folder, shown) {
    identical(folder, self) and shown == window and Folder.save_window(self, window) returned _
  }

  claim before Folder.save_window(folder, saved) { identical(folder, self) and saved == window }

  // The others only hear of an edge once it's on disk, and this playlist only reports what it
  // heard.
  claim before Edges.record(name, edge) {
    name == @lock.name
      and Folder.save_playlist(self, window) returned _
      and if edge is some(listed) { window.ends_at(listed) } else { window.segments.is_empty() }
  }

  claim before Folder.save_playlist(_, _, others) {
    last Edges.reports_for(@lock.name) returned heard and others == heard
  }

  // A save can take a while, so each step opens the folder again, which checks it.
  @save_window(window)
  @save_playlist(window, Edges.reports_for(@lock.name))
  opened = @lock.open()
  if window.limits.is_switchable { Edges.record(@lock.name, window.live_edge()) }
  for file in media_files_in(opened) {
    if window.has_expired(file) { remove(opened, file) }
  }
}

fn Folder.save_window(self, window: Window) {
  claim never uses files except [FolderLock.open, io.Folder.save]
  claim before io.Folder.save(into, name, saved) {
    @has_opened(into)
      and name == "window.json"
      and json.spells(saved, window)
      and window.is_in_range()
  }

  claim if succeeds { io.Folder.save(durable: true) returned _ }

  @check_range(window)
  @lock.open().save(window_file_name, json.encode(window))
}

fn Folder.save_playlist(self, window: Window, others: [Report]) {
  claim never uses files except [FolderLock.open, io.Folder.save]
  claim before io.Folder.save(into, name, saved) {
    @has_opened(into)
      and name == "playlist.m3u8"
      and saved == playlist.of_window(window, others).bytes
  }

  claim if succeeds { io.Folder.save(durable: true) returned _ }

  @lock.open().save(playlist.file_name, playlist.of_window(window, others))
}

// These include files that a segmenter wrote and never announced.
pub fn Folder.media_files(self) -> List<MediaFile> { media_files_in(@lock.open()) }

fn media_files_in(opened: io.Folder) -> List<MediaFile> {
  opened.list_names().filter_map(name => MediaFile.of_name(name))
}

const files_per_turn = 1000

// The media files with their sizes.
pub fn Folder.measure(self) -> List<StoredFile> {
  opened = @lock.open()
  var files = List<StoredFile>()
  for index, file in media_files_in(opened) {
    // Each lookup blocks the other renditions, and a long window has many.
    if index % files_per_turn == files_per_turn - 1 { _ = tasks.sleep(0s) }
    if size_of(opened, file) is some(bytes) { files.push(StoredFile { file, bytes }) }
  }

  files
}

// A link or a folder isn't a media file, whatever its name.
fn size_of(opened: io.Folder, file: MediaFile) -> Int? {
  details = try file_details.metadata_in(opened, file.name())
  if details.kind is :file { details.size } else { none }
}

// A file that stays does players no harm, and the next publish tries it again.
fn remove(opened: io.Folder, file: MediaFile) {
  claim never uses files except [io.Folder.remove]
  claim before io.Folder.remove(from, name, _) { identical(from, opened) and name == file.name() }

  opened.remove(file.name(), durable: false) catch e {
    if e.reason is :canceled { return }
    logging.warn("can't remove an expired file", [("error", "{e}")])
  }
}

pub spec fn Folder.is_locked(self) -> Bool { @lock.is_held() }

pub spec fn Folder.is_same_as(self, other: Folder) -> Bool {
  @lock.is_same_as(other.lock) and @path == other.path
}

spec fn Folder.has_opened(self, opened: io.Folder) -> Bool {
  any FolderLock.open(lock) returned found { identical(lock, @lock) and identical(found, opened) }
}
