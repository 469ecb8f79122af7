// Reads back what the packager has logged.
import json
import ../../log_writer { LogStream }
import ../../main

with main

fn log_text() -> Text {
  LogStream.write.calls
    .filter(call => call.result is some(:done))
    .map(call => copy call.args.lines)
    .join("")
}

// Each record in the log, from its message on.
pub fn records() -> List<Text> {
  log_text().lines().filter_map(line => copy line.cut_text(`"msg":`).1)
}

// The log's records with that message, without their time, level and message.
pub fn logged(message: Str) -> List<Text> {
  log_text().lines().filter_map(line => copy line.cut_text("\"msg\":{json.quote(message)}").1)
}

// The message of each record, or only of those about one rendition.
pub fn messages(about: Str? = none) -> List<Text> {
  ending = if about is some(name) { "\"rendition\":\"{name}\"}" } else { "" }
  records()
    .filter(record => record.ends_with(ending))
    .filter_map(record => copy record.split('"').get(1))
}

// What the log has for a line from hd's segmenter, in the form that `logged` returns.
pub fn output_record(line: Str) -> Text {
  cut = if line.size > 1000 { "..." } else { "" }
  ",\"line\":\"{line.first_bytes(1000)}{cut}\",\"rendition\":\"hd\"}"
}
