shared type FakeStream { text: Text = "" }

FakeStream is LogStream {
  fn open(self) -> net.ConnId? { none }

  fn write(edit self, _stream: net.ConnId?, lines: Str) -> LogStream.write {
    @text.add(lines)
    :done
  }
}

// This has room for two short records from each source.
with LogStream = FakeStream {}, Pending = Backlog.new(200)

// Each record that was written, from its message on.
fn written() -> List<Text> {
  LogStream.text.lines().filter_map(line => copy line.cut_text(`"msg":`).1)
}

test "records that don't fit are counted, and then there's room again" {
  with Log = QueuedLog {} {
    write_during(() => {
      for _ in 0..5 { logging.warn("gap", [("rendition", "hd")]) }
      logging.warn("gap", [("rendition", "sd")])
      _ = tasks.sleep(1s)
      logging.warn("stalled", [("rendition", "hd")])
    })
  }

  expect written() == [
    `"gap","rendition":"hd"}`,
    `"gap","rendition":"hd"}`,
    `"gap","rendition":"sd"}`,
    `"dropped records","rendition":"hd","lines":3}`,
    `"stalled","rendition":"hd"}`,
  ]
}

test "what's logged after a cancel is still written" {
  with Log = QueuedLog {} {
    tasks.limit_waits(1s, () => write_during(() => {
      _ = tasks.sleep(forever)
      logging.info("stopping")
    }))
  }

  expect written() == [`"stopping"}`]
}
