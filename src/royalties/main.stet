// The command that drives the library. It reads the terms and the sessions, and prints a statement.
import cli
import io
import json
import royalties { Settlement, settle }
import system
import royalties/catalog { Catalog }
import royalties/reading { ReadingLog }
import royalties/sessions { InvalidSessions, SessionReader }
import royalties/statements
import royalties/terms { Terms }

// Divides each firm's subscription fees among the works that it read, and says what's owed to whom.
data Options {
  terms: cli.File,           // JSON with the period, works, contracts, collections and fees
  sessions: cli.FileOrDash,  // CSV with the columns firm, reader, work and at
  author: Text?,             // print this author's statement
  firm: Text?,               // print where this firm's fees went
  as_json: Bool,             // print the whole settlement as JSON
}
  where [author is not none, firm is not none, as_json].count(is_given => is_given) <= 1,
    "give only one of --author, --firm and --json"

Options is cli.Cli {
  terms as "TERMS",
  sessions as "SESSIONS",
  author as "--author NAME",
  firm as "--firm NAME",
  as_json as "--json"
}

// Input that could be read, but can't be used.
data Refusal { message: Text }

fn read_catalog(file: cli.File) -> Catalog {
  contents = io.read(file.path())
  Catalog.new(json.decode_strict<Terms>(contents)) catch e {
    fail Refusal { message: "terms: {e}" }
  }
}

fn read_sessions(file: cli.FileOrDash) -> ReadingLog {
  var reader = SessionReader.new()
  {
    io.reader_or_stdin(file.path()).each_line(line => reader.add_line(line))
    reader.finish()
  } catch InvalidSessions(e) {
    fail Refusal { message: "sessions: {e}" }
  }
}

fn chosen_statement(settlement: Settlement, options: Options) -> Text {
  if options.author is some(author) {
    statements.for_author(settlement, author)
      else fail Refusal { message: "no contract names \"{author}\"" }
  } else if options.firm is some(firm) {
    statements.for_firm(settlement, firm)
      else fail Refusal { message: "\"{firm}\" has no subscription" }
  } else if options.as_json {
    json.encode(settlement) + "\n"
  } else {
    statements.summary(settlement)
  }
}

fn run(options: Options) {
  settlement = settle(read_catalog(options.terms), read_sessions(options.sessions))
  statement = chosen_statement(settlement, options)
  io.with_stdout(print => print(statement))
}

fn main() -> u8 {
  options = cli.read<Options>("royalties") catch e { return cli.report(e) }
  run(options) catch failure {
    return match failure {
      Refusal(refusal) => io.report(1, "royalties: {system.unquoted_line(refusal.message)}")
      io.Error(e) => io.report(2, "royalties: {e}")
    }
  }

  0
}
