// Outages, pauses and silences, and recordings that are too complex.
import server/scenarios { CommandResult, read_file, run_command, write_file }
import ../main { refusal, with_tool }
import ./tables { paused_call, table_of_delays_ms, table_of_extra_us }

// Its outages last 600 ms and 1,000 ms.
fn gaps_call() -> Text {
  table_of_delays_ms(5_000, ms => if 1_000 <= ms < 1_600 or 3_000 <= ms < 4_000 {
    none
  } else {
    40
  })
}

test "a recording whose outages don't fit is rejected" with scenarios {
  with_tool(() => {
    write_file("gap.csv", "sent_ms,received_ms\n0,40\n100,\n400,\n601,641\n")
    expect run_command("gap.csv -n 2") == refusal(
      1,
      "gap.csv: too complex: with 1 outage of over 500 ms it needs 3 phases, and --max-phases is 2",
    )
    expect read_file("profiles/gap.json") is none
    expect run_command("gap.csv -n 3").stdout.contains("as 3 phases")
    expect run_command("gap.csv -n 1 --outage-ms 501").stdout.contains("as 1 phase")
  })
}

test "a recording that's too complex doesn't cost the next one its profile" with scenarios {
  with_tool(() => {
    write_file("gaps.csv", gaps_call())
    write_file("flat.csv", table_of_delays_ms(3_000, _ => 30))
    expect run_command("gaps.csv flat.csv -n 4") == CommandResult {
      exit_code: 1,
      stderr: "phasefit: gaps.csv: too complex: with 2 outages of over 500 ms it needs 5 phases, and --max-phases is 4\n",
      stdout: """
        flat.csv: 150 packets in 2.981 s, as 1 phase
        Clock drift removed: 0 ppm

        Phase  From s   To s  Packets  Delay ms  Jitter ms  Loss %  Pattern
            1   0.000  2.981      150      30.0        0.0    0.00  none

        The profile doesn't depart from the recording.

        Saved as profiles/flat.json


        """,
    }
  })
}

test "losses that last just --outage-ms are a burst" with scenarios {
  with_tool(() => {
    write_file("gaps.csv", gaps_call())
    expect run_command("gaps.csv -n 3 --outage-ms 600 --drift-ppm 0") == CommandResult {
      stdout: """
        gaps.csv: 250 packets in 4.981 s, as 3 phases
        Clock drift removed: 0 ppm

        Phase  From s   To s  Packets  Delay ms  Jitter ms  Loss %  Pattern
            1   0.000  3.000      150      40.0        0.0   20.00  1 burst of 30.0 packets
            2   3.000  4.000       50         -          -  100.00  OUTAGE
            3   4.000  4.981       50      40.0        0.0    0.00  none

        Departs most in  Phase  From s   To s  Packets  Recorded  Profile
        loss                 1   0.600  1.600       50     60.0%    20.0%

        Saved as profiles/gaps.json


        """,
    }
  })
}

test "a call that lost everything is one outage" with scenarios {
  with_tool(() => {
    write_file("dead.csv", table_of_delays_ms(2_000, _ => none))
    expect run_command("dead.csv -n 1") == CommandResult {
      stdout: """
        dead.csv: 100 packets in 1.981 s, as 1 phase
        Clock drift removed: 0 ppm
        Warning: the drift is uncertain. If you know it, pass --drift-ppm.

        Phase  From s   To s  Packets  Delay ms  Jitter ms  Loss %  Pattern
            1   0.000  1.981      100         -          -  100.00  OUTAGE

        The profile doesn't depart from the recording.

        Saved as profiles/dead.json


        """,
    }
  })
}

test "a silence is no outage, and belongs to the phase before it" with scenarios {
  with_tool(() => {
    var text = table_of_delays_ms(2_000, _ => 30)
    for ms in 12_000..14_000 by 20 { text.add("{ms},{ms + 90}\n") }
    write_file("silent.csv", text)
    expect run_command("silent.csv --drift-ppm 0") == CommandResult {
      stdout: """
        silent.csv: 200 packets in 13.981 s, as 2 phases
        Clock drift removed: 0 ppm

        Phase  From s    To s  Packets  Delay ms  Jitter ms  Loss %  Pattern
            1   0.000  12.000      100      30.0        0.0    0.00  none
            2  12.000  13.981      100      90.0        0.0    0.00  none

        The profile doesn't depart from the recording.

        Saved as profiles/silent.json


        """,
    }
  })
}

test "two losses around a minute on hold aren't an outage" with scenarios {
  with_tool(() => {
    write_file("hold.csv", paused_call)
    expect run_command("hold.csv -n 1") == CommandResult {
      stdout: """
        hold.csv: 4 packets in 60.041 s, as 1 phase
        Clock drift removed: 0 ppm
        Warning: the drift is uncertain. If you know it, pass --drift-ppm.

        Phase  From s    To s  Packets  Delay ms  Jitter ms  Loss %  Pattern
            1   0.000  60.041        4      30.0        0.0   50.00  scattered

        Departs most in  Phase  From s   To s  Packets  Recorded  Profile
        loss                 1   0.020  1.020        1    100.0%    50.0%

        Saved as profiles/hold.json


        """,
    }
  })
}

test "with a longer --pause-ms, they are" with scenarios {
  with_tool(() => {
    write_file("hold.csv", paused_call)
    expect run_command("hold.csv --pause-ms 60000 --drift-ppm 0") == CommandResult {
      stdout: """
        hold.csv: 4 packets in 60.041 s, as 3 phases
        Clock drift removed: 0 ppm

        Phase  From s    To s  Packets  Delay ms  Jitter ms  Loss %  Pattern
            1   0.000   0.020        1      30.0        0.0    0.00  none
            2   0.020  60.040        2         -          -  100.00  OUTAGE
            3  60.040  60.041        1      30.0        0.0    0.00  none

        The profile doesn't depart from the recording.

        Saved as profiles/hold.json


        """,
    }

    refused = run_command("hold.csv --pause-ms=-1")
    expect refused.exit_code == 2 and refused.stdout == "" and refused.stderr.contains("--pause-ms")
  })
}

test "a pause is over 2 s by default" with scenarios {
  with_tool(() => {
    (gap_ms, exit_code) = each((2_000, 1), (2_001, 0))
    write_file("gap.csv", "sent_ms,received_ms\n0,30\n20,\n{20 + gap_ms},\n9000,9030\n")
    expect run_command("gap.csv -n 1").exit_code == exit_code
  })
}

test "an outage goes on while its sender only retries now and then" with scenarios {
  with_tool(() => {
    var text =
      table_of_extra_us(2_600, 20, 0, ms => if ms < 2_000 { 0 } else { none }) + "7000,\n14980,\n"
    for ms in 15_000..17_000 by 20 { text.add("{ms},{ms + 30}\n") }
    write_file("retry.csv", text)
    expect run_command("retry.csv") == CommandResult {
      stdout: """
        retry.csv: 232 packets in 16.981 s, as 3 phases
        Clock drift removed: 0 ppm

        Phase  From s    To s  Packets  Delay ms  Jitter ms  Loss %  Pattern
            1   0.000   2.000      100      30.0        0.0    0.00  none
            2   2.000  15.000       32         -          -  100.00  OUTAGE
            3  15.000  16.981      100      30.0        0.0    0.00  none

        The profile doesn't depart from the recording.

        Saved as profiles/retry.json


        """,
    }
  })
}
