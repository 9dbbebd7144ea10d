// Reads a table of when each packet was sent and received.
import csv

// Times are read as floats, which hold every whole microsecond up to here (285 years).
const max_micros = 9_000_000_000_000_000

pub type Micros = Int where -max_micros <= it <= max_micros

// Each time is by its own machine's clock. A lost packet has no received time.
pub data Record { sent_us: Micros, received_us: Micros? }

pub table Unit | micros: F64 {
  s            | 1_000_000.0
  ms           | 1_000.0
  us           | 1.0
  ns           | 0.001
}

// Says where a table keeps its times, and how it writes them.
pub data Layout {
  sent_column: Text = "sent_ms",
  received_column: Text = "received_ms",
  unit: Unit = :ms,
  lost_mark: Text = "",  // An empty cell means a lost packet too.
}

pub type BadTable =
  | missing_column(Text)
  | bad_time(line: Int, column: Text, cell: Text)
  | time_too_large(line: Int, column: Text, unit: Unit)
  | no_packets

BadTable is Shown {
  fn text(self) -> Text {
    match self {
      :missing_column(name) => "there's no column named {name}"
      :bad_time(line, column, cell) => "line {line}: {column} isn't a time: '{cell}'"
      :time_too_large(line, column, unit) =>
        "line {line}: {column} is too large to be a time in {unit.name}"
      :no_packets => "there are no packets"
    }
  }
}

fn parse_time(cell: Str, unit: Unit, line: Int, column: Str) -> Micros {
  number = cell.to_float() else fail BadTable.bad_time(line, column, cell)
  (number * unit.micros).round().to_int(-max_micros, max_micros)
    else fail BadTable.time_too_large(line, column, unit)
}

fn find_column(names: [Text], wanted: Str) -> Int {
  names.find_where(name => name.trim() == wanted) else fail BadTable.missing_column(wanted)
}

pub spec fn is_in_order(rows: [Record]) -> Bool {
  every later in 0..rows.size {
    every earlier in 0..later { rows[earlier].sent_us <= rows[later].sent_us }
  }
}

// Returns a record for each row, in the order in which the packets were sent.
pub fn parse(text: Str, layout: Layout) -> List<Record> {
  claim if succeeds { result.size > 0 and is_in_order(result) }

  if text.is_blank() { fail BadTable.no_packets }
  var rows = csv.named_reader(text, csv.guess_separator(text)), records = List<Record>()
  sent_at = find_column(rows.names, layout.sent_column)
  received_at = find_column(rows.names, layout.received_column)
  while rows.next() {
    sent_us = parse_time(rows.row[sent_at].trim(), layout.unit, rows.line, layout.sent_column)
    received = rows.row[received_at].trim()
    if received.is_empty() or received == layout.lost_mark {
      records.push(Record { sent_us, received_us: none })
    } else {
      received_us = parse_time(received, layout.unit, rows.line, layout.received_column)
      records.push(Record { sent_us, received_us })
    }
  }

  if records.is_empty() { fail BadTable.no_packets }
  records.sort_by_int(record => record.sent_us)
  records
}
