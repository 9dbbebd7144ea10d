// Choosing a part of a call with --from and --to.
import json
import server/scenarios { CommandResult, read_file, run_command, write_file }
import ../main { only_row, refusal, with_tool }
import ../profile { Profile }
import ./tables {
  freeze_call, paused_call, stalled_delay_ms, table_of_delays_ms, table_of_extra_us,
}

fn flat_call() -> Text { table_of_delays_ms(8_000, _ => 30) }

// It has four outages, and its clock doesn't start at 0.
fn tunnels_call() -> Text {
  var text = "sent_ms,received_ms\n"
  for ms in 1_000_000..1_022_000 by 20 {
    is_lost = [1_004, 1_009, 1_010, 1_014, 1_018].has(ms / 1_000)
    text.add(if is_lost { "{ms},\n" } else { "{ms},{ms + 40}\n" })
  }

  text
}

test "a part's times count from its start" with scenarios {
  with_tool(() => {
    write_file("steps.csv", table_of_delays_ms(30_000, ms => 30 + ms / 10_000 * 50))
    expect run_command("steps.csv --from 5 --to 15 --drift-ppm 0") == CommandResult {
      stdout: """
        steps.csv: 500 packets in 9.981 s, as 2 phases
        Part used: 5.000 s to 14.981 s, of 29.981 s
        Clock drift removed: 0 ppm

        Phase  From s   To s  Packets  Delay ms  Jitter ms  Loss %  Pattern
            1   0.000  5.000      250      30.0        0.0    0.00  none
            2   5.000  9.981      250      80.0        0.0    0.00  none

        The profile doesn't depart from the recording.

        Saved as profiles/steps.json


        """,
    }

    saved = json.decode<Profile>(read_file("profiles/steps.json") else "")
    expect saved.duration_ms == 9_981 and saved.phases.map(phase => phase.start_ms) == [0, 5_000]
  })
}

test "a part starts and ends with its own packets" with scenarios {
  with_tool(() => {
    write_file("flat.csv", flat_call())
    expect run_command("flat.csv --from 2.001 --to 4.001 --format netem --drift-ppm 0")
      == CommandResult {
        stdout: """
          flat.csv: 100 packets in 1.981 s, as 1 phase
          Part used: 2.020 s to 4.001 s, of 7.981 s
          Clock drift removed: 0 ppm

          Phase  From s   To s  Packets  Delay ms  Jitter ms  Loss %  Pattern
              1   0.000  1.981      100      30.0        0.0    0.00  none

          The profile doesn't depart from the recording.

          Saved as profiles/flat.sh


          """,
      }

    script = read_file("profiles/flat.sh") else ""
    expect script.lines().filter(line => line.starts_with("phase "))
      == ["phase 1.981 delay 30ms loss random 0%  # from 0.000 s: clean"]
  })
}

test "the report names a part that's the whole recording too" with scenarios {
  with_tool(() => {
    write_file("flat.csv", flat_call())
    expect run_command("flat.csv --from 0") == CommandResult {
      stdout: """
        flat.csv: 400 packets in 7.981 s, as 1 phase
        Part used: 0.000 s to 7.981 s, of 7.981 s
        Clock drift removed: 0 ppm

        Phase  From s   To s  Packets  Delay ms  Jitter ms  Loss %  Pattern
            1   0.000  7.981      400      30.0        0.0    0.00  none

        The profile doesn't depart from the recording.

        Saved as profiles/flat.json


        """,
    }
  })
}

test "--to has to be above --from" with scenarios {
  with_tool(() => {
    write_file("flat.csv", flat_call())
    outcome = run_command("flat.csv {each("--from 5 --to 5", "--from 5 --to 4.999", "--to 0")}")
    expect outcome.exit_code == 2 and outcome.stdout == ""
    expect outcome.stderr.contains("--to has to be above --from")
    expect read_file("profiles/flat.json") is none
  })
}

test "a recording whose part is empty gets no profile, and the others do" with scenarios {
  with_tool(() => {
    write_file("short.csv", table_of_delays_ms(3_000, _ => 25))
    write_file("flat.csv", flat_call())
    expect run_command("short.csv flat.csv --from 4 --to 100 --drift-ppm 0") == CommandResult {
      exit_code: 2,
      stderr: "phasefit: short.csv: there are no packets in that part of its 2.981 s\n",
      stdout: """
        flat.csv: 200 packets in 3.981 s, as 1 phase
        Part used: 4.000 s to 7.981 s, of 7.981 s
        Clock drift removed: 0 ppm

        Phase  From s   To s  Packets  Delay ms  Jitter ms  Loss %  Pattern
            1   0.000  3.981      200      30.0        0.0    0.00  none

        The profile doesn't depart from the recording.

        Saved as profiles/flat.json


        """,
    }

    expect read_file("profiles/short.json") is none and read_file("profiles/flat.json") is not none
  })
}

test "outages outside the part don't get a recording rejected" with scenarios {
  with_tool(() => {
    write_file("tunnels.csv", tunnels_call())
    expect run_command("tunnels.csv -n 5").exit_code == 1
    expect run_command("tunnels.csv --to 14 -n 5 --drift-ppm 0") == CommandResult {
      stdout: """
        tunnels.csv: 700 packets in 13.981 s, as 5 phases
        Part used: 0.000 s to 13.981 s, of 21.981 s
        Clock drift removed: 0 ppm

        Phase  From s    To s  Packets  Delay ms  Jitter ms  Loss %  Pattern
            1   0.000   4.000      200      40.0        0.0    0.00  none
            2   4.000   5.000       50         -          -  100.00  OUTAGE
            3   5.000   9.000      200      40.0        0.0    0.00  none
            4   9.000  11.000      100         -          -  100.00  OUTAGE
            5  11.000  13.981      150      40.0        0.0    0.00  none

        The profile doesn't depart from the recording.

        Saved as profiles/tunnels.json


        """,
    }

    expect run_command("tunnels.csv --to 14 -n 4").stderr.contains("2 outages of over 500 ms")
  })
}

test "an outage that an edge cuts counts only for what's inside" with scenarios {
  with_tool(() => {
    write_file("tunnels.csv", tunnels_call())
    expect run_command("tunnels.csv --from 10.7 --to 13.7 -n 1 --drift-ppm 0") == CommandResult {
      stdout: """
        tunnels.csv: 150 packets in 2.981 s, as 1 phase
        Part used: 10.700 s to 13.681 s, of 21.981 s
        Clock drift removed: 0 ppm

        Phase  From s   To s  Packets  Delay ms  Jitter ms  Loss %  Pattern
            1   0.000  2.981      150      40.0        0.0   10.00  1 burst of 15.0 packets

        Departs most in  Phase  From s   To s  Packets  Recorded  Profile
        loss                 1   0.000  1.000       50     30.0%    10.0%

        Saved as profiles/tunnels.json


        """,
    }
  })
}

test "a part that lost everything is one phase" with scenarios {
  with_tool(() => {
    write_file("tunnels.csv", tunnels_call())
    expect only_row("tunnels.csv --from 9 --to 11") == "1 0.000 1.981 100 - - 100.00 OUTAGE"
    expect only_row("tunnels.csv --from 9 --to 9.4") == "1 0.000 0.381 20 - - 100.00 every packet"
  })
}

test "a part with only two losses around a hold isn't replayed as a minute's blackout"
    with scenarios {
  with_tool(() => {
    write_file("hold.csv", paused_call)
    part = "hold.csv --from 0.02 --to 60.04"
    expect run_command(part) == refusal(
      2,
      "hold.csv: that part has only losses with pauses, which aren't an outage. Widen it, or raise --pause-ms",
    )
    expect read_file("profiles/hold.json") is none

    expect only_row("hold.csv --from 0.02") == "1 0.000 60.021 3 30.0 0.0 66.67 scattered"
    expect only_row("{part} --pause-ms 60000") == "1 0.000 60.001 2 - - 100.00 OUTAGE"
    expect only_row("{part} --outage-ms 60001") == "1 0.000 60.001 2 - - 100.00 every packet"

    write_file("dead.csv", "sent_ms,received_ms\n0,\n20,\n60020,\n")
    expect only_row("dead.csv --from 0.02") == "1 0.000 60.001 2 - - 100.00 every packet"
  })
}

test "the warning counts just the part's stalls" with scenarios {
  with_tool(() => {
    freezes = [(2_000, 5_000), (8_000, 9_000), (12_000, 14_000)]
    write_file("freezes.csv", table_of_delays_ms(17_000, ms => stalled_delay_ms(ms, freezes)))
    expect run_command("freezes.csv --from 6 -n 3 --drift-ppm 0") == CommandResult {
      stdout: """
        freezes.csv: 550 packets in 10.981 s, as 3 phases
        Part used: 6.000 s to 16.981 s, of 16.981 s
        Clock drift removed: 0 ppm
        Warning: stalls left out: 1 of 2. To replay them all, pass --max-phases 5.

        Phase  From s    To s  Packets  Delay ms  Jitter ms  Loss %  Pattern
            1   0.000   6.000      300      40.0        0.0    0.00  none
            2   6.000   8.000      100    2040.0        0.0    0.00  STALL of 2000 ms
            3   8.000  10.981      150      40.0        0.0    0.00  none

        Departs most in  Phase  From s   To s  Packets  Recorded  Profile
        delay                1   2.000  3.000       50  550.0 ms  40.0 ms
        jitter               1   1.380  2.380       50  403.7 ms   0.0 ms

        Saved as profiles/freezes.json


        """,
    }
  })
}

test "a stall that an edge cuts or touches isn't seen" with scenarios {
  with_tool(() => {
    write_file("freeze.csv", freeze_call())
    edge = each("--from 5", "--from 6", "--to 7", "--to 8")
    report = run_command("freeze.csv {edge}").stdout
    expect report.contains("Part used") and not report.lower_ascii().contains("stall")
    expect run_command("freeze.csv --from 4.98 --to 8.001").stdout.contains("STALL of 3000 ms\n")
  })
}

test "packets held just before a longer outage are no stall, however much of it the part has"
    with scenarios {
  with_tool(() => {
    text = table_of_delays_ms(14_000, ms => {
      if 5_400 <= ms < 10_400 { none } else { stalled_delay_ms(ms, [(5_000, 6_000)]) }
    })

    write_file("held.csv", text)
    report = run_command("held.csv --from 1 --to {each(6, 8, 12)}").stdout
    expect report.contains("OUTAGE") and not report.lower_ascii().contains("stall")
  })
}

test "a part's drift is the whole call's, even if it's short or all queue" with scenarios {
  with_tool(() => {
    // From 100 s to 160 s, a queue fills as slowly as a clock could drift.
    text = table_of_extra_us(300_000, 250, 100, ms => if 100_000 <= ms < 160_000 {
      (ms - 100_000) / 2
    } else {
      0
    })

    write_file("gains.csv", text)
    expect run_command("gains.csv --from 290").stdout
      .contains("s\nClock drift removed: 100 ppm\n\n")
    expect only_row("gains.csv --from 290") == "1 0.000 9.751 40 30.0 0.0 0.00 none"
    expect only_row("gains.csv --from 100 --to 160") == "1 0.000 59.751 240 44.9 8.7 0.00 none"
  })
}

test "a part's delays count from the whole call's quickest packet" with scenarios {
  with_tool(() => {
    write_file("apart.csv", table_of_delays_ms(4_000, ms => if ms < 2_000 {
      60_000
    } else {
      60_200
    }))

    expect only_row("apart.csv --from 2 --drift-ppm 0") == "1 0.000 1.981 100 200.0 0.0 0.00 none"
    expect only_row("apart.csv --from 2 --drift-ppm 0 --base-delay-ms 25")
      == "1 0.000 1.981 100 225.0 0.0 0.00 none"
  })
}

test "a wrongly timed packet gets its warning wherever it affects the part" with scenarios {
  with_tool(() => {
    write_file("marked.csv", table_of_delays_ms(9_000, ms => if ms == 5_000 { -5_001 } else { 40 }))
    (from, sent) = each(("2", "3.000"), ("5", "0.000"), ("7", "-2.000"))
    expect run_command("marked.csv --from {from}").stdout
      .contains("Warning: the packet sent at {sent} s arrived 5.021 s before")
  })
}

test "a straggler only gets a warning in a part that has it" with scenarios {
  with_tool(() => {
    write_file("late.csv", table_of_delays_ms(9_000, ms => if ms == 5_000 { 2_000 } else { 40 }))
    expect run_command("late.csv --from 2").stdout.contains("Warning: the packet sent at 3.020 s")
    expect run_command("late.csv {each("--to 4", "--from 6")}").stdout.contains(" ppm\n\nPhase")
  })
}
