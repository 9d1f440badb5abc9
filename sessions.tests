import ./samples { log_of, view }

const header = "firm,reader,work,at\n"

fn read_log(text: [u8]) -> ReadingLog {
  var reader = SessionReader.new()
  for line in text.split('\n') { reader.add_line(line) }
  reader.finish()
}

fn refusal(text: Str) -> Text {
  _ = read_log(text) catch e { return e.message }
  "accepted"
}

test "columns are found by name, and times may have an offset" {
  text = "at,page,work,firm,reader\n2026-01-01T01:05:00+01:00,7,tax,\"Big, LLP\",ann\n"
  expect read_log(text) == log_of([view("Big, LLP", "tax", 5)])
}

test "a leap second is read as the next second, on a day that can have one" {
  expect read_log("{header}Big,ann,tax,2025-12-31T23:59:60Z\n") == log_of([view("Big", "tax", 0)])
  expect refusal("{header}Big,ann,tax,2026-01-05T23:59:60Z\n")
    == "line 2: at: must be a date and time, such as 2026-01-02T03:04:05Z"
}

test "a header alone is an empty log, but an empty file is refused" {
  expect read_log(header) == ReadingLog.new()
  expect refusal("") == `the header has no column "firm"`
  expect refusal("firm,reader,work\n") == `the header has no column "at"`
}

test "a bad row is refused with its line" {
  expect refusal("{header}Big,,tax,2026-01-01T00:00:00Z\n") == "line 2: reader: can't be blank"
  expect refusal("{header}\"Big,ann\n") == "line 2: a quote isn't closed"
  expect refusal("{header}Big,ann\n")
    == "line 2: a row has a different number of cells than the header"
  expect refusal("{header}Big,ann,tax,2026-01-01 10:00:00\n")
    == "line 2: at: must be a date and time, such as 2026-01-02T03:04:05Z"
}

test "damaged input is read or refused, and never panics" (position: u8, new_byte: u8?) {
  var input = copy "{header}\"Big\",ann,tax,2026-01-01T00:00:00Z\n".bytes
  index = Int(position) % input.size
  if new_byte is some(byte) { input[index] = byte } else { input.truncate(index) }
  _ = read_log(input) catch _ {}
}
