// Reads a CSV file of reading sessions, which has a row for each view. It takes a line at a time,
// since the file is far larger than the log that it becomes.

pub module

import csv
import system
import ./reading { ReadingLog, View }

pub unique type SessionReader { rows: csv.LineReader, log: ReadingLog }

pub data InvalidSessions { message: Text }

pub InvalidSessions is Shown {
  fn text(self) -> Text { @message }
}

pub fn SessionReader.new() -> SessionReader {
  var rows = csv.named_line_reader(',')
  rows.max_row_bytes = system.no_limit
  SessionReader { rows, log: ReadingLog.new() }
}

pub fn SessionReader.add_line(edit self, line: [u8]) fails InvalidSessions {
  match @rows.add_line(line) {
    :row => {
      view = @rows.decode<View>() catch e {
        fail InvalidSessions { message: "line {e.line}: {e.column}: {e.message}" }
      }

      @log.record(view)
    }
    :need_input => {}
    :invalid(kind) => fail @malformed(kind)
  }
}

pub fn SessionReader.finish(take self) -> ReadingLog fails InvalidSessions {
  if @rows.end() is :invalid(kind) { fail @malformed(kind) }

  // Without this, an empty export would pass for a period in which nobody read anything.
  for column in csv.column_names<View>() {
    if not @rows.names.has(column) {
      fail InvalidSessions { message: "the header has no column \"{column}\"" }
    }
  }

  @log
}

fn SessionReader.malformed(self, kind: csv.ErrorKind) -> InvalidSessions {
  InvalidSessions { message: "line {@rows.error_line()}: {kind.message()}" }
}
