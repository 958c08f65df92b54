// What an operator can ask, and read in the report.
import server/scenarios { close, read_file_bytes, write_bytes }
import ./server { operator_token }

pub fn ask(line: Str, connection: Str = "operator") -> Text {
  reply = write_bytes(connection, "{line}\n", 1s)
  close(connection)
  reply.bytes().utf8_lossy()
}

pub fn command(words: Str, connection: Str = "operator") -> Text {
  ask("{words} {operator_token}", connection)
}

pub fn expect_done(words: Str) { expect command(words) == "done\n" }

pub fn status() -> Text { command("status") }

pub fn row_of(name: Str) -> Text {
  report = status()
  report.lines().first_where(line => line.starts_with("{name} ")) else panic("{name} isn't listed")
}

pub type Column = archive | outlook | saved | size | share | to_go | target | yielded | rank

pub fn cell(name: Str, column: Column) -> Text {
  row = row_of(name)
  row.split_text("  ").filter(text => not text.is_empty())[Int(column)].trim()
}

// Reads a rate from the report, in bytes a second.
pub fn rate_in(text: Str) -> Int {
  [number, unit, ..] = text.words().list() else panic("{text} isn't a rate")
  scale = match unit {
    "B/s" => 1.0
    "kB/s" => 1000.0
    "MB/s" => 1_000_000.0
    else => panic("{unit} isn't a unit")
  }

  (number.to_float().map(it => it * scale)?.to_int()) else panic("{number} isn't a number")
}

pub fn total() -> Int {
  rate_in(status().cut_text("allowance: ").1 else panic("there's no report"))
}

// The rows of the report, with their shares, and the archive's files.
pub fn traces_of(name: Str) -> (Text, List<u8>?, List<u8>?) {
  rows: Text = status().cut_text("archives:").1 else panic("there's no report")
  (rows, read_file_bytes("data/partial/{name}"), read_file_bytes("data/archives/{name}"))
}
