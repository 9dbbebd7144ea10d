// Reading the command line and the tables, and going on after a bad recording.
import server/scenarios { CommandResult, run_command, write_file }
import ../main { refusal, with_tool }
import ../units

test "a wrong command line is refused" with scenarios {
  with_tool(() => {
    outcome = run_command(
      each(
        "",
        "steady.csv --unit h",
        "steady.csv -n 0",
        "steady.csv --outage-ms -1",
        "steady.csv --pause-ms 1.5",
        "steady.csv --stall-ms=-1",
        "steady.csv --stall-ms 1.5",
        "steady.csv --sent received_ms",
        "steady.csv --from=-0.001",
        "steady.csv --from 0.0001",
        "steady.csv --from soon",
        "steady.csv --to=-1",
        "steady.csv --to 1.0001",
      )
    )
    expect outcome.exit_code == 2 and outcome.stdout == ""
  })
}

test "the options describe another layout" with scenarios {
  with_tool(() => {
    write_file("other.tsv", "tx\trx\n0.00\t0.04\n0.02\tNA\n")
    outcome = run_command("other.tsv --sent tx --received rx --unit s --lost NA")
    expect outcome.stdout.starts_with("other.tsv: 2 packets")
  })
}

test "a table may have other columns, and count seconds since 1970" with scenarios {
  with_tool(() => {
    var text = "seq\ttx\trx\n"
    for at in 0..150 {
      sent_ms = 1_800_000_000_000 + 20 * at
      received: Text = if at == 50 { "NA" } else { units.seconds(sent_ms + 45) }
      text.add("{at}\t{units.seconds(sent_ms)}\t{received}\n")
    }

    write_file("lab.tsv", text)
    expect run_command("lab.tsv --sent tx --received rx --unit s --lost NA -o out")
      == CommandResult {
        stdout: """
          lab.tsv: 150 packets in 2.981 s, as 1 phase
          Clock drift removed: 0 ppm

          Phase  From s   To s  Packets  Delay ms  Jitter ms  Loss %  Pattern
              1   0.000  2.981      150      45.0        0.0    0.67  scattered

          Departs most in  Phase  From s   To s  Packets  Recorded  Profile
          loss                 1   0.020  1.020       50      2.0%     0.7%

          Saved as out/lab.json


          """,
      }
  })
}

test "a recording that can't be read is named, with the reason" with scenarios {
  with_tool(() => {
    write_file("bad.csv", "sent_ms,received_ms\n0,soon\n")
    expect run_command("bad.csv") == refusal(2, "bad.csv: line 2: received_ms isn't a time: 'soon'")
    expect run_command("gone.csv") == refusal(2, "gone.csv: no such file or folder")
  })
}

test "one bad recording doesn't stop the others" with scenarios {
  with_tool(() => {
    outcome = run_command("gone.csv steady.csv")
    expect outcome.exit_code == 2
    expect outcome.stdout.starts_with("steady.csv: 4 packets")
  })
}
