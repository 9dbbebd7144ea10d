// Reads a table of when each packet was sent and received.
import csv

// Times are read as floats, which hold every whole microsecond up to here (285 years).
const max_micros = 9_000_000_000_000_000

pub type Micros = Int where -max_micros <= it <= max_micros

// Each time is by its own machine's clock. A lost packet has no received time.
pub data Record { sent_us: Micros, received_us: Micros? }

pub table Unit | micros: F64 {
  s            | 1_000_000.0
  ms           | 1_000.0
  us           | 1.0
  ns           | 0.001
}

// Says where a table keeps its times, and how it writes them.
pub data Layout {
  sent_column: Text = "sent_ms",
  received_column: Text = "received_ms",
  unit: Unit = :ms,
  lost_mark: Text = "",  // An empty cell means a lost packet too.
}

pub type BadTable =
  | missing_column(Text)
  | bad_time(line: Int, column: Text, cell: Text)
  | time_too_large(line: Int, column: Text, unit: Unit)
  | no_packets

BadTable is Shown {
  fn text(self) -> Text {
    match self {
      :missing_column(name) => "there's no column named {name}"
      :bad_time(line, column, cell) => "line {line}: {column} isn't a time: '{cell}'"
      :time_too_large(line, column, unit) =>
        "line {line}: {column} is too large to be a time in {unit.name}"
      :no_packets => "there are no packets"
    }
  }
}

fn parse_time(cell: Str, unit: Unit, line: Int, column: Str) -> Micros {
  number = cell.to_float() else fail BadTable.bad_time(line, column, cell)
  (number * unit.micros).round().to_int(-max_micros, max_micros)
    else fail BadTable.time_too_large(line, column, unit)
}

fn find_column(names: [Text], wanted: Str) -> Int {
  names.find_where(name => name.trim() == wanted) else fail BadTable.missing_column(wanted)
}

pub spec fn is_in_order(rows: [Record]) -> Bool {
  every later in 0..rows.size {
    every earlier in 0..later { rows[earlier].sent_us <= rows[later].sent_us }
  }
}

// The cells of each row of the text, header first, by the csv library's definition of the format.
spec fn cells_in(text: Str) -> List<List<List<u8>>> {
  csv.table_of(csv.without_bom(text, true), csv.guess_separator(text))
}

// The row's cell in the first column of this name, without the spaces around it.
spec fn cell_under(name: Str, header: [List<u8>], row: [List<u8>]) -> List<u8>? {
  at = try header.find_where(each => each.trim() == name)
  (try row.get(at)).trim()
}

spec fn is_time(cell: [u8], unit: Unit, time_us: Int) -> Bool {
  cell.size <= Size.max_items()
    and cell.to_float() is some(number)
    and (number * unit.micros).round().to_int(-max_micros, max_micros) == time_us
}

// The record has the row's times, and is lost just if the row says so.
spec fn is_record_of(record: Record, header: [List<u8>], row: [List<u8>], layout: Layout) -> Bool {
  sent = cell_under(layout.sent_column, header, row) else return false
  received = cell_under(layout.received_column, header, row) else return false
  is_marked_lost = received == "" or received == layout.lost_mark
  is_time(sent, layout.unit, record.sent_us)
    and if record.received_us is some(received_us) {
      not is_marked_lost and is_time(received, layout.unit, received_us)
    } else {
      is_marked_lost
    }
}

// There's a record for each row below the header, in the table's order, and no other.
pub spec fn are_rows_of(records: [Record], text: Str, layout: Layout) -> Bool {
  cells = cells_in(text)
  records.size + 1 == cells.size
    and every at, record in records { is_record_of(record, cells[0], cells[at + 1], layout) }
}

fn read_rows(text: Str, layout: Layout) -> List<Record> {
  claim if succeeds { are_rows_of(result, text, layout) }

  separator = csv.guess_separator(text)
  var rows = csv.named_reader(text, separator), records = List<Record>()
  proof csv.table_splits_at_first_record(rows.names, csv.without_bom(text, true), separator)
  spec cells = cells_in(text)
  sent_at = find_column(rows.names, layout.sent_column)
  received_at = find_column(rows.names, layout.received_column)
  prove cells[0].find_where(each => each.trim() == layout.sent_column) == sent_at
  prove cells[0].find_where(each => each.trim() == layout.received_column) == received_at
  while rows.next() {
    invariant rows.separator_byte() == separator and not rows.is_exact()
    invariant csv.table_of(rows.remaining(), separator) == cells[records.size + 1..]
    invariant every at, record in records { is_record_of(record, cells[0], cells[at + 1], layout) }

    sent_us = parse_time(rows.row[sent_at].trim(), layout.unit, rows.line, layout.sent_column)
    received = rows.row[received_at].trim()
    if received.is_empty() or received == layout.lost_mark {
      records.push(Record { sent_us, received_us: none })
    } else {
      received_us = parse_time(received, layout.unit, rows.line, layout.received_column)
      records.push(Record { sent_us, received_us })
    }
  }

  records
}

// The sent times whose rows don't all stand together in the table.
fn parted_times(rows: [Record]) -> List<Micros> {
  var starts = List<Micros>()
  for at in 0..rows.size {
    if at == 0 or rows[at].sent_us != rows[at - 1].sent_us { starts.push(rows[at].sent_us) }
  }

  starts.sort()
  var parted = List<Micros>()
  for at in 1..starts.size {
    if starts[at] == starts[at - 1] { parted.push(starts[at]) }
  }

  parted.dedup()
  parted
}

// Puts each loss in the middle of an equal share of the rows. The others keep their order.
fn spread_losses(edit rows: [Record]) {
  claim is_permutation(rows, old rows) and rows.size == old rows.size

  rows.sort_by_int(row => Int(row.received_us is not none))
  lost = rows.count(row => row.received_us is none)

  // The losses that are still to be placed lie in `at..next_delivered`.
  var next_delivered = lost
  for at in 0..rows.size {
    placed = lost - (next_delivered - at)
    is_due = (2 * placed + 1) * rows.size <= 2 * (at + 1) * lost
    if not is_due {
      rows.swap(at, next_delivered)
      next_delivered += 1
    }
  }
}

// Rows with one sent time only show the order of sending if they stand together. Otherwise the
// table was sorted by something else, which may have gathered their losses.
fn put_in_order(edit rows: List<Record>) {
  claim is_in_order(rows) and is_permutation(rows, old rows)

  parted = parted_times(rows)
  rows.sort_by_int(row => row.sent_us)
  for time_us in parted {
    invariant is_in_order(rows) and is_permutation(rows, old rows)

    from = rows.partition_point(row => row.sent_us < time_us)
    to = rows.partition_point(row => row.sent_us <= time_us)
    spread_losses(edit rows[from..to])
  }
}

// Returns a record for each row, in the order in which the packets were sent.
pub fn parse(text: Str, layout: Layout) -> List<Record> {
  claim if succeeds { result.size > 0 and is_in_order(result) }

  // Each row becomes exactly one packet.
  claim if succeeds {
    any listed: List<Record> {
      are_rows_of(listed, text, layout) and is_permutation(result, listed)
    }
  }

  if text.is_blank() { fail BadTable.no_packets }
  var records = read_rows(text, layout)
  if records.is_empty() { fail BadTable.no_packets }
  put_in_order(edit records)
  records
}
