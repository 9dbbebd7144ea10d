// Clocks that disagree or are set back, and packets that are wrongly timed.
import server/scenarios { CommandResult, run_command, write_file }
import ../main { drift_warning, only_row, with_tool }
import ./tables { table_of_delays_ms, table_of_extra_us }

const clock_advice = "If its time is a mark for loss, pass --lost. If a clock was set back, split the file itself: --from and --to aren't enough."

// The receiver's clock is set back by 3 s, at 15 s.
fn set_back_call() -> Text {
  table_of_delays_ms(20_000, ms => if ms < 15_000 { 30 } else { -2_970 })
}

test "the options replace what's measured of the clocks" with scenarios {
  with_tool(() => {
    report = run_command("steady.csv --drift-ppm -12.5 --base-delay-ms 7.5").stdout
    expect report.contains("Clock drift removed: -12.5 ppm\n")
    expect report.contains("The quickest packet is taken to need 7.5 ms.")
  })
}

test "clocks that are an hour apart are corrected by the drift and the delay that were given"
    with scenarios {
  with_tool(() => {
    text =
      table_of_extra_us(4_000, 20, 50, ms => 1_000 * if ms < 2_000 { 3_599_970 } else { 3_600_030 })
    write_file("apart.csv", text)
    expect run_command("apart.csv --drift-ppm 50 --base-delay-ms 25") == CommandResult {
      stdout: """
        apart.csv: 200 packets in 3.981 s, as 2 phases
        Clock drift removed: 50 ppm
        The quickest packet is taken to need 25 ms.

        Phase  From s   To s  Packets  Delay ms  Jitter ms  Loss %  Pattern
            1   0.000  2.000      100      25.0        0.0    0.00  none
            2   2.000  3.981      100      85.0        0.0    0.00  none

        The profile doesn't depart from the recording.

        Saved as profiles/apart.json


        """,
    }
  })
}

test "a mark for lost packets that wasn't declared gets a warning" with scenarios {
  with_tool(() => {
    write_file("marked.csv", "sent_ms,received_ms\n5000,5040\n5020,-1\n5040,5080\n")
    expect run_command("marked.csv").stdout
      .contains("Warning: the packet sent at 0.020 s arrived 5.041 s before")
    expect not run_command("marked.csv --lost -1").stdout
      .replace(drift_warning, "")
      .contains("Warning")
  })
}

test "the advice about a clock says that a part isn't enough" with scenarios {
  with_tool(() => {
    write_file("setback.csv", set_back_call())
    expect run_command("setback.csv --to 10 --drift-ppm 0") == CommandResult {
      stdout: """
        setback.csv: 500 packets in 9.981 s, as 1 phase
        Part used: 0.000 s to 9.981 s, of 19.981 s
        Clock drift removed: 0 ppm
        The clocks disagree: the quickest packet seems to need -2970 ms.
        It's taken to need 0 ms. If you know better, pass --base-delay-ms.
        Warning: the packet sent at 15.000 s arrived 2.980 s before an earlier one.
        If its time is a mark for loss, pass --lost. If a clock was set back, split the file itself: --from and --to aren't enough.

        Phase  From s   To s  Packets  Delay ms  Jitter ms  Loss %  Pattern
            1   0.000  9.981      500    3000.0        0.0    0.00  none

        The profile doesn't depart from the recording.

        Saved as profiles/setback.json


        """,
    }
  })
}

test "every wrongly timed packet gets that advice, whatever the options" with scenarios {
  with_tool(() => {
    marked = table_of_delays_ms(20_000, ms => if ms == 15_000 { -15_001 } else { 30 })
    write_file("call.csv", each(set_back_call(), marked))
    part = each("", " --to 10", " --from 16", " --from 14 --to 16")
    report = run_command("call.csv{part}{each("", " --base-delay-ms 30 --format netem")}").stdout
    expect report.contains(" before an earlier one.\n{clock_advice}\n")
  })
}

test "splitting the file where the clock was set back gives the true delay" with scenarios {
  with_tool(() => {
    write_file("first.csv", set_back_call().lines()[..751].join("\n"))
    expect only_row("first.csv") == "1 0.000 14.981 750 30.0 0.0 0.00 none"
    expect not run_command("first.csv").stdout.contains("Warning")
  })
}
