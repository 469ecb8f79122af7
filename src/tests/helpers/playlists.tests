// Reads back the playlists that the packager has saved.
import io
import ../../main

with main

pub fn playlist_of(name: Str = "hd") -> Text { io.read_text("live/{name}/playlist.m3u8") }

// The files that a playlist names, in order, so the hinted part is last.
pub fn files_in(playlist_text: Str) -> List<Text> {
  playlist_text.lines().filter_map(line => {
    copy if line.starts_with("#") { line.split('"').get(1) } else { line }
  })
}

pub fn listing(name: Str = "hd") -> Text { files_in(playlist_of(name)).join(" ") }

// The names of these parts, as a listing has them.
pub fn parts(first: Int, last: Int) -> Text {
  List.filled_by(last - first + 1, i => "part-{first + i}.ts").join(" ")
}

// The rest of each line of the playlist that begins with the tag.
pub fn tagged(tag: Str, name: Str = "hd") -> List<Text> {
  playlist_of(name).lines().filter_map(line => copy line.strip_prefix(tag))
}

pub fn times_of_day() -> List<Text> { tagged("#EXT-X-PROGRAM-DATE-TIME:2027-01-07T") }
