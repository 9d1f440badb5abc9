// The command that drives the library. It reads the terms and the sessions, and prints a statement.
import cli
import io
import json
import system
import ./catalog { Catalog }
import ./reading { ReadingLog }
import ./sessions { InvalidSessions, SessionReader }
import ./settlement { settle }
import ./statements
import ./terms { Terms }

// Divides each firm's subscription fees among the works that it read, and says what's owed to whom.
data Options {
  terms: cli.File,  // JSON with the period, works, contracts, collections and fees
  // CSV with the columns firm, reader, work and at, or - for standard input
  sessions: cli.FileOrDash,
}

Options is cli.Cli { terms as "TERMS", sessions as "SESSIONS" }

// Input that could be read, but can't be used.
data Refusal { message: Text }

fn read_catalog(file: cli.File) -> Catalog {
  contents = io.read(file.path())
  Catalog.new(json.decode_strict<Terms>(contents)) catch e {
    fail Refusal { message: "terms: {e}" }
  }
}

fn read_sessions(file: cli.FileOrDash) -> ReadingLog {
  var reader = SessionReader.new()
  {
    io.reader_or_stdin(file.path()).each_line(line => reader.add_line(line))
    reader.finish()
  } catch InvalidSessions(e) {
    fail Refusal { message: "sessions: {e}" }
  }
}

fn run(options: Options) {
  settlement = settle(read_catalog(options.terms), read_sessions(options.sessions))
  io.with_stdout(print => print(statements.summary(settlement)))
}

fn main() -> u8 {
  options = cli.read<Options>("royalties") catch e { return cli.report(e) }
  run(options) catch failure {
    return match failure {
      Refusal(refusal) => io.report(1, "royalties: {system.unquoted_line(refusal.message)}")
      io.Error(e) => io.report(2, "royalties: {e}")
    }
  }

  0
}
