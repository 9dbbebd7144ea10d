fn parse_rows(rows: Str) -> List<Record> { parse("sent_ms,received_ms\n{rows}", Layout {}) }

test "an empty received time is a lost packet" {
  expect parse_rows("0,40.25\n20,\n")
    == [Record { sent_us: 0, received_us: 40_250 }, Record { sent_us: 20_000, received_us: none }]
}

test "rows are put in sending order, and ties that stand together keep the table's order" {
  expect parse_rows("5,9\n1,8\n1,7\n").map(record => record.received_us else 0)
    == [8_000, 7_000, 9_000]
}

test "a time since 1970 keeps its microseconds" (unit: Unit) {
  cell = match unit {
    :s => "1799471759.123457"
    :ms => "1799471759123.457"
    :us => "1799471759123457"
    :ns => "1799471759123457000"
  }

  expect parse_time(cell, unit, 2, "sent") == 1_799_471_759_123_457
}

test "a table may have other columns, separators and marks" {
  layout = Layout { sent_column: "tx", received_column: "rx", unit: :s, lost_mark: "-1" }
  text = "\u{feff}rx,size, tx\r\n-1,900, 0.5\r\n2,900,1\r\n".replace(",", each(",", ";", "\t"))
  expect parse(text, layout) == [
    Record { sent_us: 500_000, received_us: none },
    Record { sent_us: 1_000_000, received_us: 2_000_000 },
  ]
}

test "a cell that isn't a time is refused, and isn't taken for a loss" {
  cell = each("soon", "nan", "inf")
  expect parse_rows("0,1\n1,{cell}\n") fails BadTable.bad_time(3, "received_ms", _)
  expect parse_rows("{cell},1\n") fails BadTable.bad_time(2, "sent_ms", _)
}

test "so is a time that's too large" {
  cell = each("1e300", "9000000000001", "-9000000000001")
  expect parse_rows("0,1\n1,{cell}\n") fails BadTable.time_too_large(3, "received_ms", :ms)
  expect parse_rows("{cell},1\n") fails BadTable.time_too_large(2, "sent_ms", :ms)
}

test "an incomplete table is refused" {
  expect parse("", Layout {}) fails BadTable.no_packets
  expect parse_rows("") fails BadTable.no_packets
  expect parse_rows(",1\n") fails BadTable.bad_time(2, "sent_ms", "")
  expect parse_rows("0,1\n20") fails csv.ParseError { line: 3, kind: :wrong_cell_count }
  expect parse("sent_ms,size\n0,1\n", Layout {}) fails BadTable.missing_column("received_ms")
}

// Few times, so that rows often tie or repeat.
type FewTimes = Int where -2 <= it <= 2
type Style = plain | quoted | padded | after_blank_line

data Row { sent_ms: FewTimes, received_ms: FewTimes?, is_marked: Bool, style: Style }

fn Row.line(self, separator: Str) -> Text {
  received = @received_ms.map(ms => "{ms}") else if @is_marked { "NA" } else { "" }
  match @style {
    :plain => ["{@sent_ms}", "", received].join(separator)
    :quoted => ["\"{@sent_ms}\"", "\"a\n1{separator}2\"", "\"{received}\""].join(separator)
    :padded => [" {@sent_ms} ", "#", " {received} "].join(separator)
    :after_blank_line => ["\n{@sent_ms}", "", received].join(separator)
  }
}

// The proof is about tables that are accepted, so this shows that they are.
test "every row is a packet, and ties keep their order only if they stand together" (
  first: Row,
  rest: List<Row>,
) {
  (separator, ending) = (each(",", ";", "\t"), each("\n", "\r\n"))
  rows = rest + [first]
  var text = ["sent_ms", "note", "received_ms"].join(separator)
  for row in rows { text.add("{ending}{row.line(separator)}") }

  listed = rows.map(row => Record {
    sent_us: row.sent_ms * 1000,
    received_us: row.received_ms.map(ms => ms * 1000),
  })

  parsed = parse(text, Layout { lost_mark: "NA" })
  expect parsed.map(record => record.sent_us) == listed.map(record => record.sent_us).sorted()
  for frame in parsed.chunks_by(record => record.sent_us) {
    time_us = frame[0].sent_us
    own = listed.filter(record => record.sent_us == time_us)
    if listed.chunks_by(record => record.sent_us).count(run => run[0].sent_us == time_us) == 1 {
      expect frame == own
    } else {
      expect arrivals(frame) == arrivals(own) and is_evenly_lost(frame)
    }
  }
}

fn arrivals(rows: [Record]) -> List<Micros> { rows.filter_map(record => record.received_us) }

// Every stretch of the rows has its share of the losses, to within less than one.
fn is_evenly_lost(rows: [Record]) -> Bool {
  lost = rows.size - arrivals(rows).size
  for to in 1..=rows.size {
    for from in 0..to {
      own = to - from - arrivals(rows[from..to]).size
      if (own * rows.size - lost * (to - from)).abs() >= rows.size { return false }
    }
  }

  true
}

test "a frame's losses are spread evenly if even one other row stands among its rows" {
  (size, lost) = (each(2, 3, 7, 20), each(0..=20))
  if lost > size { return }

  rows = List.filled_by(size, at => if at < lost { "0,\n" } else { "0,{99 - at}\n" })
  together = parse_rows(rows.join("") + "5,35\n")[..size]
  apart = parse_rows(rows[0] + "5,35\n" + rows[1..].join(""))[..size]
  expect together[..lost].all(record => record.received_us is none)
  expect arrivals(apart) == arrivals(together) and is_evenly_lost(apart)
}
