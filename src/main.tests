// These tests run the real main on a simulated machine.
import json
import server/scenarios { CommandResult, read_file, run_command, write_file }
import ./command/tables {
  freeze_call, paused_call, stalled_delay_ms, table_of_delays_ms, table_of_extra_us,
}

pub const steady_call = "sent_ms,received_ms\n0,40\n20,60\n40,80\n60,100\n"

pub const drift_warning = "Warning: the drift is uncertain. If you know it, pass --drift-ppm.\n"

pub fn with_tool(scene: fn()) {
  scenarios.run(main, autostart: false, files: [("steady.csv", steady_call)], scene)
}

pub fn refusal(exit_code: Int, message: Str) -> CommandResult {
  CommandResult { exit_code, stderr: "phasefit: {message}\n" }
}

// The report's row for the only phase that these arguments give.
pub fn only_row(arguments: Str) -> Text {
  report = run_command("{arguments} -n 1").stdout
  row = report.lines().first_where(line => line.starts_with("    1 ")) else panic("it has a phase")
  row.words().list().join(" ")
}

expect stem("a.b/call.1.csv") == "call.1" and stem("a.b/call") == "call" and stem(".csv") == ".csv"

test "the report has the phases, and where they depart" with scenarios {
  with_tool(() => {
    write_file(
      "call.csv",
      "sent_ms,received_ms\n0,40\n100,142\n200,\n600,\n900,950\n1000,\n1100,1150\n",
    )
    expect run_command("call.csv") == CommandResult {
      stdout: """
        call.csv: 7 packets in 1.101 s, as 3 phases
        Clock drift removed: 0 ppm
        Warning: the drift is uncertain. If you know it, pass --drift-ppm.

        Phase  From s   To s  Packets  Delay ms  Jitter ms  Loss %  Pattern
            1   0.000  0.200        2      41.0        1.0    0.00  none
            2   0.200  0.900        2         -          -  100.00  OUTAGE
            3   0.900  1.101        3      50.0        0.0   33.33  scattered

        Departs most in  Phase  From s   To s  Packets  Recorded  Profile
        delay                1   0.000  0.100        1   40.0 ms  41.0 ms
        loss                 3   0.900  1.001        2     50.0%    33.3%

        Saved as profiles/call.json


        """,
    }
  })
}

const train_call: Str = embed "../examples/train.csv"

test "README.md's example gives the report that it shows" with scenarios {
  with_tool(() => {
    write_file("train.csv", train_call)
    expect run_command("train.csv") == CommandResult {
      stdout: """
        train.csv: 2,000 packets in 39.981 s, as 5 phases
        Clock drift removed: 76.23 ppm

        Phase  From s    To s  Packets  Delay ms  Jitter ms  Loss %  Pattern
            1   0.000  10.140      507      34.0        2.0    0.00  none
            2  10.140  18.000      393      34.0        1.8    7.38  scattered
            3  18.000  26.000      400     130.6       20.1   12.25  6 bursts of 8.2 packets
            4  26.000  27.500       75         -          -  100.00  OUTAGE
            5  27.500  39.981      625      59.7        4.7    0.00  none

        Departs most in  Phase  From s    To s  Packets  Recorded   Profile
        delay                3  23.480  24.480       50  123.3 ms  130.6 ms
        jitter               3  24.860  25.860       50   28.5 ms   20.1 ms
        loss                 3  23.380  24.380       50     46.0%     12.3%

        Saved as profiles/train.json


        """,
    }
  })
}

test "a recording whose outages don't fit is rejected" with scenarios {
  with_tool(() => {
    write_file("gap.csv", "sent_ms,received_ms\n0,40\n100,\n400,\n601,641\n")
    expect run_command("gap.csv -n 2") == refusal(
      1,
      "gap.csv: too complex: with 1 outage of over 500 ms it needs 3 phases, and --max-phases is 2",
    )
    expect read_file("profiles/gap.json") is none
    expect run_command("gap.csv -n 3").stdout.contains("as 3 phases")
    expect run_command("gap.csv -n 1 --outage-ms 501").stdout.contains("as 1 phase")
  })
}

test "a burst before a pause in sending isn't replayed for the whole pause" with scenarios {
  with_tool(() => {
    var text = "sent_ms,received_ms\n"
    for ms in 0..9_600 by 20 { text.add("{ms},{ms + 40}\n") }
    for ms in 9_600..10_000 by 20 { text.add("{ms},\n") }
    for ms in 70_000..80_000 by 20 { text.add("{ms},{ms + 60}\n") }
    write_file("held.csv", text)
    expect run_command("held.csv").stdout.contains("""
      Phase  From s    To s  Packets  Delay ms  Jitter ms  Loss %  Pattern
          1   0.000   9.600      480      40.0        0.0    0.00  none
          2   9.600   9.981       20         -          -  100.00  every packet
          3   9.981  79.981      500      60.0        0.0    0.00  none
      """)
  })
}

test "two losses around a minute on hold aren't an outage" with scenarios {
  with_tool(() => {
    write_file("hold.csv", paused_call)
    expect run_command("hold.csv -n 1") == CommandResult {
      stdout: """
        hold.csv: 4 packets in 60.041 s, as 1 phase
        Clock drift removed: 0 ppm
        Warning: the drift is uncertain. If you know it, pass --drift-ppm.

        Phase  From s    To s  Packets  Delay ms  Jitter ms  Loss %  Pattern
            1   0.000  60.041        4      30.0        0.0   50.00  scattered

        Departs most in  Phase  From s   To s  Packets  Recorded  Profile
        loss                 1   0.020  1.020        1    100.0%    50.0%

        Saved as profiles/hold.json


        """,
    }
  })
}

test "with a longer --pause-ms, they are" with scenarios {
  with_tool(() => {
    write_file("hold.csv", paused_call)
    expect run_command("hold.csv --pause-ms 60000 --drift-ppm 0") == CommandResult {
      stdout: """
        hold.csv: 4 packets in 60.041 s, as 3 phases
        Clock drift removed: 0 ppm

        Phase  From s    To s  Packets  Delay ms  Jitter ms  Loss %  Pattern
            1   0.000   0.020        1      30.0        0.0    0.00  none
            2   0.020  60.040        2         -          -  100.00  OUTAGE
            3  60.040  60.041        1      30.0        0.0    0.00  none

        The profile doesn't depart from the recording.

        Saved as profiles/hold.json


        """,
    }

    refused = run_command("hold.csv --pause-ms=-1")
    expect refused.exit_code == 2 and refused.stdout == "" and refused.stderr.contains("--pause-ms")
  })
}

test "a pause is over 2 s by default" with scenarios {
  with_tool(() => {
    (gap_ms, exit_code) = each((2_000, 1), (2_001, 0))
    write_file("gap.csv", "sent_ms,received_ms\n0,30\n20,\n{20 + gap_ms},\n9000,9030\n")
    expect run_command("gap.csv -n 1").exit_code == exit_code
  })
}

test "an outage goes on while its sender only retries now and then" with scenarios {
  with_tool(() => {
    var text =
      table_of_extra_us(2_600, 20, 0, ms => if ms < 2_000 { 0 } else { none }) + "7000,\n14980,\n"
    for ms in 15_000..17_000 by 20 { text.add("{ms},{ms + 30}\n") }
    write_file("retry.csv", text)
    expect run_command("retry.csv") == CommandResult {
      stdout: """
        retry.csv: 232 packets in 16.981 s, as 3 phases
        Clock drift removed: 0 ppm

        Phase  From s    To s  Packets  Delay ms  Jitter ms  Loss %  Pattern
            1   0.000   2.000      100      30.0        0.0    0.00  none
            2   2.000  15.000       32         -          -  100.00  OUTAGE
            3  15.000  16.981      100      30.0        0.0    0.00  none

        The profile doesn't depart from the recording.

        Saved as profiles/retry.json


        """,
    }
  })
}

test "a lone burst is replayed when it happened" with scenarios {
  with_tool(() => {
    write_file("lone.csv", table_of_extra_us(20_000, 20, 0, ms => if 8_000 <= ms < 8_400 {
      none
    } else {
      0
    }))

    expect run_command("lone.csv") == CommandResult {
      stdout: """
        lone.csv: 1,000 packets in 19.981 s, as 3 phases
        Clock drift removed: 0 ppm

        Phase  From s    To s  Packets  Delay ms  Jitter ms  Loss %  Pattern
            1   0.000   8.000      400      30.0        0.0    0.00  none
            2   8.000   8.400       20         -          -  100.00  every packet
            3   8.400  19.981      580      30.0        0.0    0.00  none

        The profile doesn't depart from the recording.

        Saved as profiles/lone.json


        """,
    }

    saved = json.decode<Profile>(read_file("profiles/lone.json") else "")
    expect saved.phases[1].loss_kind == :total
  })
}

test "of two bursts, the longer gets the phases that are left" with scenarios {
  with_tool(() => {
    text = table_of_extra_us(20_000, 20, 0, ms => {
      if 4_000 <= ms < 4_200 or 12_000 <= ms < 12_300 { none } else { 0 }
    })

    write_file("two.csv", text)
    expect run_command("two.csv -n 4") == CommandResult {
      stdout: """
        two.csv: 1,000 packets in 19.981 s, as 3 phases
        Clock drift removed: 0 ppm

        Phase  From s    To s  Packets  Delay ms  Jitter ms  Loss %  Pattern
            1   0.000  12.000      600      30.0        0.0    1.67  1 burst of 10.0 packets
            2  12.000  12.300       15         -          -  100.00  every packet
            3  12.300  19.981      385      30.0        0.0    0.00  none

        Departs most in  Phase  From s   To s  Packets  Recorded  Profile
        loss                 1   3.200  4.200       50     20.0%     1.7%

        Saved as profiles/two.json


        """,
    }
  })
}

test "the script's jitter is at most its delay, and the report says where it was cut"
    with scenarios {
  with_tool(() => {
    write_file("spiky.csv", table_of_extra_us(20_000, 100, 0, ms => if ms % 1_000 == 900 {
      1_000_000
    } else {
      0
    }))

    outcome = run_command("spiky.csv -n 1 --format netem --drift-ppm 0")
    expect (read_file("profiles/spiky.sh") else "").contains(
      " delay 130ms 130ms distribution normal "
    )
    expect outcome == CommandResult {
      stdout: """
        spiky.csv: 200 packets in 19.901 s, as 1 phase
        Clock drift removed: 0 ppm
        Warning: the script cuts phase 1's jitter to 130.0 ms, to keep its mean delay.

        Phase  From s    To s  Packets  Delay ms  Jitter ms  Loss %  Pattern
            1   0.000  19.901      200     130.0      300.0    0.00  none

        The profile doesn't depart from the recording.

        Saved as profiles/spiky.sh


        """,
    }

    expect not run_command("spiky.csv -n 1 --drift-ppm 0").stdout.contains("Warning")
    expect json.decode<Profile>(read_file("profiles/spiky.json") else "").phases[0].jitter_ms == 300
  })
}

test "a freeze is replayed as one" with scenarios {
  with_tool(() => {
    write_file("freeze.csv", freeze_call())
    expect run_command("freeze.csv") == CommandResult {
      stdout: """
        freeze.csv: 600 packets in 11.981 s, as 3 phases
        Clock drift removed: 0 ppm

        Phase  From s    To s  Packets  Delay ms  Jitter ms  Loss %  Pattern
            1   0.000   5.000      250      40.0        0.0    0.00  none
            2   5.000   8.000      150    3040.0        0.0    0.00  STALL of 3000 ms
            3   8.000  11.981      200      40.0        0.0    0.00  none

        The profile doesn't depart from the recording.

        Saved as profiles/freeze.json


        """,
    }

    saved = read_file("profiles/freeze.json") else ""
    phase = json.decode<Profile>(saved).phases[1]
    expect phase.stall_ms == 3_000 and phase.delay_ms == 3_040 and phase.jitter_ms == 0
    expect saved.count("stall_ms") == 1
  })
}

test "a hold of just --stall-ms is only delay" with scenarios {
  with_tool(() => {
    write_file("freeze.csv", freeze_call())
    expect run_command("freeze.csv --stall-ms 3000 -n 1") == CommandResult {
      stdout: """
        freeze.csv: 600 packets in 11.981 s, as 1 phase
        Clock drift removed: 0 ppm

        Phase  From s    To s  Packets  Delay ms  Jitter ms  Loss %  Pattern
            1   0.000  11.981      600     417.5      784.2    0.00  none

        Departs most in  Phase  From s   To s  Packets   Recorded   Profile
        delay                1   5.000  6.000       50  2550.0 ms  417.5 ms
        jitter               1   0.000  1.000       50     0.0 ms  784.2 ms

        Saved as profiles/freeze.json


        """,
    }
  })
}

test "a stall's hold is over 500 ms by default" with scenarios {
  with_tool(() => {
    hold_ms = each(500, 501)
    write_file("call.csv", table_of_delays_ms(4_000, ms => stalled_delay_ms(ms, [
      (1_000, 1_000 + hold_ms),
    ])))
    expect run_command("call.csv").stdout.contains("STALL") == (hold_ms == 501)
    expect run_command("call.csv --stall-ms 0").stdout.contains("STALL of {hold_ms} ms\n")
  })
}

test "a stall lasts until its queue has nearly drained" with scenarios {
  with_tool(() => {
    text = table_of_delays_ms(10_000, ms => {
      if ms == 5_000 { return none }
      if ms < 4_000 { 40 } else { max(2_040 - (ms - 4_000) * 3 / 4, 100) }
    })

    write_file("drain.csv", text)
    expect run_command("drain.csv -n 3 --format netem --drift-ppm 0") == CommandResult {
      stdout: """
        drain.csv: 500 packets in 9.981 s, as 3 phases
        Clock drift removed: 0 ppm

        Phase  From s   To s  Packets  Delay ms  Jitter ms  Loss %  Pattern
            1   0.000  4.000      200      40.0        0.0    0.00  none
            2   4.000  6.400      120    2040.0        0.0    0.83  STALL of 2000 ms, scattered
            3   6.400  9.981      180     104.0       19.5    0.00  none

        Departs most in  Phase  From s   To s  Packets  Recorded   Profile
        delay                3   6.400  7.400       50  114.5 ms  104.0 ms
        jitter               3   6.600  7.600       50    0.0 ms   19.5 ms
        loss                 2   4.020  5.020       50      2.0%      0.8%

        Saved as profiles/drain.sh


        """,
    }

    expect (read_file("profiles/drain.sh") else "").contains(
      "\nphase 2.400 delay 2040ms loss random 0.833333%  # from 4.000 s: stall\n"
    )
  })
}

fn handover_call() -> Text {
  table_of_delays_ms(12_000, ms => if 5_400 <= ms < 8_000 {
    none
  } else {
    stalled_delay_ms(ms, [(5_000, 8_000)])
  })
}

test "a stall ends where an outage starts" with scenarios {
  with_tool(() => {
    write_file("handover.csv", handover_call())
    expect run_command("handover.csv --drift-ppm 0") == CommandResult {
      stdout: """
        handover.csv: 600 packets in 11.981 s, as 4 phases
        Clock drift removed: 0 ppm

        Phase  From s    To s  Packets  Delay ms  Jitter ms  Loss %  Pattern
            1   0.000   5.000      250      40.0        0.0    0.00  none
            2   5.000   5.400       20    3040.0        0.0    0.00  STALL of 3000 ms
            3   5.400   8.000      130         -          -  100.00  OUTAGE
            4   8.000  11.981      200      40.0        0.0    0.00  none

        The profile doesn't depart from the recording.

        Saved as profiles/handover.json


        """,
    }
  })
}

test "a burst doesn't divide a stall's phase" with scenarios {
  with_tool(() => {
    text = table_of_delays_ms(16_000, ms => {
      if 4_000 <= ms < 4_200 or 11_000 <= ms < 11_200 { return none }
      stalled_delay_ms(ms, [(3_000, 6_000)])
    })

    write_file("bursts.csv", text)
    expect run_command("bursts.csv --drift-ppm 0") == CommandResult {
      stdout: """
        bursts.csv: 800 packets in 15.981 s, as 5 phases
        Clock drift removed: 0 ppm

        Phase  From s    To s  Packets  Delay ms  Jitter ms  Loss %  Pattern
            1   0.000   3.000      150      40.0        0.0    0.00  none
            2   3.000   6.000      150    3040.0        0.0    6.67  STALL of 3000 ms, 1 burst of 10.0 packets
            3   6.000  11.000      250      40.0        0.0    0.00  none
            4  11.000  11.200       10         -          -  100.00  every packet
            5  11.200  15.981      240      40.0        0.0    0.00  none

        Departs most in  Phase  From s   To s  Packets  Recorded  Profile
        loss                 2   3.200  4.200       50     20.0%     6.7%

        Saved as profiles/bursts.json


        """,
    }
  })
}

test "a straggler and a change of route are replayed as delay" with scenarios {
  with_tool(() => {
    text = table_of_delays_ms(12_000, ms => if ms == 2_000 {
      900
    } else if ms < 6_000 {
      40
    } else {
      840
    })

    write_file("nostall.csv", text)
    expect run_command("nostall.csv -n 2 --drift-ppm 0") == CommandResult {
      stdout: """
        nostall.csv: 600 packets in 11.981 s, as 2 phases
        Clock drift removed: 0 ppm

        Phase  From s    To s  Packets  Delay ms  Jitter ms  Loss %  Pattern
            1   0.000   6.000      300      42.9       49.6    0.00  none
            2   6.000  11.981      300     840.0        0.0    0.00  none

        Departs most in  Phase  From s   To s  Packets  Recorded  Profile
        delay                1   1.020  2.020       50   57.2 ms  42.9 ms
        jitter               1   1.020  2.020       50  120.4 ms  49.6 ms

        Saved as profiles/nostall.json


        """,
    }
  })
}

test "the longest stalls get the phases, and the report counts the rest" with scenarios {
  with_tool(() => {
    freezes = [(2_000, 2_800), (6_000, 6_800), (11_000, 12_500)]
    write_file("three.csv", table_of_delays_ms(16_000, ms => stalled_delay_ms(ms, freezes)))
    expect run_command("three.csv -n 6 --drift-ppm 0") == CommandResult {
      stdout: """
        three.csv: 800 packets in 15.981 s, as 5 phases
        Clock drift removed: 0 ppm
        Warning: stalls left out: 1 of 3. To replay them all, pass --max-phases 7.

        Phase  From s    To s  Packets  Delay ms  Jitter ms  Loss %  Pattern
            1   0.000   2.000      100      40.0        0.0    0.00  none
            2   2.000   2.800       40     840.0        0.0    0.00  STALL of 800 ms
            3   2.800  11.000      410      40.0        0.0    0.00  none
            4  11.000  12.500       75    1540.0        0.0    0.00  STALL of 1500 ms
            5  12.500  15.981      175      40.0        0.0    0.00  none

        Departs most in  Phase  From s   To s  Packets  Recorded  Profile
        delay                3   5.800  6.800       50  368.0 ms  40.0 ms
        jitter               3   5.360  6.360       50  308.7 ms   0.0 ms

        Saved as profiles/three.json


        """,
    }

    all = run_command("three.csv -n 7 --drift-ppm 0").stdout
    expect all.count("STALL") == 3 and not all.contains("Warning")
  })
}

test "a stall doesn't take a phase that an outage needs" with scenarios {
  with_tool(() => {
    write_file("handover.csv", handover_call())
    expect run_command("handover.csv -n 3 --drift-ppm 0") == CommandResult {
      stdout: """
        handover.csv: 600 packets in 11.981 s, as 3 phases
        Clock drift removed: 0 ppm
        Warning: stalls left out: 1 of 1. To replay them all, pass --max-phases 4.

        Phase  From s    To s  Packets  Delay ms  Jitter ms  Loss %  Pattern
            1   0.000   5.400      270      40.0        0.0    0.00  none
            2   5.400   8.000      130         -          -  100.00  OUTAGE
            3   8.000  11.981      200      40.0        0.0    0.00  none

        Departs most in  Phase  From s   To s  Packets   Recorded  Profile
        delay                1   4.400  5.400       50  1164.0 ms  40.0 ms
        jitter               1   4.400  5.400       50  1378.5 ms   0.0 ms

        Saved as profiles/handover.json


        """,
    }

    expect run_command("handover.csv -n 2").stderr.contains("it needs 3 phases")
  })
}

test "the warning about stalls comes after those about the clocks, and before the script's"
    with scenarios {
  with_tool(() => {
    text = table_of_delays_ms(
      12_000,
      ms => stalled_delay_ms(ms, [(5_000, 8_000)]) + if ms % 200 == 100 { 1_500 } else { 0 },
    )
    write_file("call.csv", text)
    expect run_command("call.csv -n 1 --format netem").stdout.contains("""
      --from and --to aren't enough.
      Warning: stalls left out: 1 of 1. To replay them all, pass --max-phases 3.
      Warning: the script cuts
      """)
  })
}

fn flat_call() -> Text { table_of_delays_ms(8_000, _ => 30) }

// It has four outages, and its clock doesn't start at 0.
fn tunnels_call() -> Text {
  var text = "sent_ms,received_ms\n"
  for ms in 1_000_000..1_022_000 by 20 {
    is_lost = [1_004, 1_009, 1_010, 1_014, 1_018].has(ms / 1_000)
    text.add(if is_lost { "{ms},\n" } else { "{ms},{ms + 40}\n" })
  }

  text
}

test "a part's times count from its start" with scenarios {
  with_tool(() => {
    write_file("steps.csv", table_of_delays_ms(30_000, ms => 30 + ms / 10_000 * 50))
    expect run_command("steps.csv --from 5 --to 15 --drift-ppm 0") == CommandResult {
      stdout: """
        steps.csv: 500 packets in 9.981 s, as 2 phases
        Part used: 5.000 s to 14.981 s, of 29.981 s
        Clock drift removed: 0 ppm

        Phase  From s   To s  Packets  Delay ms  Jitter ms  Loss %  Pattern
            1   0.000  5.000      250      30.0        0.0    0.00  none
            2   5.000  9.981      250      80.0        0.0    0.00  none

        The profile doesn't depart from the recording.

        Saved as profiles/steps.json


        """,
    }

    saved = json.decode<Profile>(read_file("profiles/steps.json") else "")
    expect saved.duration_ms == 9_981 and saved.phases.map(phase => phase.start_ms) == [0, 5_000]
  })
}

test "outages outside the part don't get a recording rejected" with scenarios {
  with_tool(() => {
    write_file("tunnels.csv", tunnels_call())
    expect run_command("tunnels.csv -n 5").exit_code == 1
    expect run_command("tunnels.csv --to 14 -n 5 --drift-ppm 0") == CommandResult {
      stdout: """
        tunnels.csv: 700 packets in 13.981 s, as 5 phases
        Part used: 0.000 s to 13.981 s, of 21.981 s
        Clock drift removed: 0 ppm

        Phase  From s    To s  Packets  Delay ms  Jitter ms  Loss %  Pattern
            1   0.000   4.000      200      40.0        0.0    0.00  none
            2   4.000   5.000       50         -          -  100.00  OUTAGE
            3   5.000   9.000      200      40.0        0.0    0.00  none
            4   9.000  11.000      100         -          -  100.00  OUTAGE
            5  11.000  13.981      150      40.0        0.0    0.00  none

        The profile doesn't depart from the recording.

        Saved as profiles/tunnels.json


        """,
    }

    expect run_command("tunnels.csv --to 14 -n 4").stderr.contains("2 outages of over 500 ms")
  })
}

test "a part starts and ends with its own packets" with scenarios {
  with_tool(() => {
    write_file("flat.csv", flat_call())
    expect run_command("flat.csv --from 2.001 --to 4.001 --format netem --drift-ppm 0")
      == CommandResult {
        stdout: """
          flat.csv: 100 packets in 1.981 s, as 1 phase
          Part used: 2.020 s to 4.001 s, of 7.981 s
          Clock drift removed: 0 ppm

          Phase  From s   To s  Packets  Delay ms  Jitter ms  Loss %  Pattern
              1   0.000  1.981      100      30.0        0.0    0.00  none

          The profile doesn't depart from the recording.

          Saved as profiles/flat.sh


          """,
      }

    script = read_file("profiles/flat.sh") else ""
    expect script.lines().filter(line => line.starts_with("phase "))
      == ["phase 1.981 delay 30ms loss random 0%  # from 0.000 s: clean"]
  })
}

test "an outage that an edge cuts counts only for what's inside" with scenarios {
  with_tool(() => {
    write_file("tunnels.csv", tunnels_call())
    expect run_command("tunnels.csv --from 10.7 --to 13.7 -n 1 --drift-ppm 0") == CommandResult {
      stdout: """
        tunnels.csv: 150 packets in 2.981 s, as 1 phase
        Part used: 10.700 s to 13.681 s, of 21.981 s
        Clock drift removed: 0 ppm

        Phase  From s   To s  Packets  Delay ms  Jitter ms  Loss %  Pattern
            1   0.000  2.981      150      40.0        0.0   10.00  1 burst of 15.0 packets

        Departs most in  Phase  From s   To s  Packets  Recorded  Profile
        loss                 1   0.000  1.000       50     30.0%    10.0%

        Saved as profiles/tunnels.json


        """,
    }
  })
}

test "the warning counts just the part's stalls" with scenarios {
  with_tool(() => {
    freezes = [(2_000, 5_000), (8_000, 9_000), (12_000, 14_000)]
    write_file("freezes.csv", table_of_delays_ms(17_000, ms => stalled_delay_ms(ms, freezes)))
    expect run_command("freezes.csv --from 6 -n 3 --drift-ppm 0") == CommandResult {
      stdout: """
        freezes.csv: 550 packets in 10.981 s, as 3 phases
        Part used: 6.000 s to 16.981 s, of 16.981 s
        Clock drift removed: 0 ppm
        Warning: stalls left out: 1 of 2. To replay them all, pass --max-phases 5.

        Phase  From s    To s  Packets  Delay ms  Jitter ms  Loss %  Pattern
            1   0.000   6.000      300      40.0        0.0    0.00  none
            2   6.000   8.000      100    2040.0        0.0    0.00  STALL of 2000 ms
            3   8.000  10.981      150      40.0        0.0    0.00  none

        Departs most in  Phase  From s   To s  Packets  Recorded  Profile
        delay                1   2.000  3.000       50  550.0 ms  40.0 ms
        jitter               1   1.380  2.380       50  403.7 ms   0.0 ms

        Saved as profiles/freezes.json


        """,
    }
  })
}

test "a recording whose part is empty gets no profile, and the others do" with scenarios {
  with_tool(() => {
    write_file("short.csv", table_of_delays_ms(3_000, _ => 25))
    write_file("flat.csv", flat_call())
    expect run_command("short.csv flat.csv --from 4 --to 100 --drift-ppm 0") == CommandResult {
      exit_code: 2,
      stderr: "phasefit: short.csv: there are no packets in that part of its 2.981 s\n",
      stdout: """
        flat.csv: 200 packets in 3.981 s, as 1 phase
        Part used: 4.000 s to 7.981 s, of 7.981 s
        Clock drift removed: 0 ppm

        Phase  From s   To s  Packets  Delay ms  Jitter ms  Loss %  Pattern
            1   0.000  3.981      200      30.0        0.0    0.00  none

        The profile doesn't depart from the recording.

        Saved as profiles/flat.json


        """,
    }

    expect read_file("profiles/short.json") is none and read_file("profiles/flat.json") is not none
  })
}

test "the report names a part that's the whole recording too" with scenarios {
  with_tool(() => {
    write_file("flat.csv", flat_call())
    expect run_command("flat.csv --from 0") == CommandResult {
      stdout: """
        flat.csv: 400 packets in 7.981 s, as 1 phase
        Part used: 0.000 s to 7.981 s, of 7.981 s
        Clock drift removed: 0 ppm

        Phase  From s   To s  Packets  Delay ms  Jitter ms  Loss %  Pattern
            1   0.000  7.981      400      30.0        0.0    0.00  none

        The profile doesn't depart from the recording.

        Saved as profiles/flat.json


        """,
    }
  })
}

test "--to has to be above --from" with scenarios {
  with_tool(() => {
    write_file("flat.csv", flat_call())
    outcome = run_command("flat.csv {each("--from 5 --to 5", "--from 5 --to 4.999", "--to 0")}")
    expect outcome.exit_code == 2 and outcome.stdout == ""
    expect outcome.stderr.contains("--to has to be above --from")
    expect read_file("profiles/flat.json") is none
  })
}

test "a part's drift is the whole call's, even if it's short or all queue" with scenarios {
  with_tool(() => {
    // From 100 s to 160 s, a queue fills as slowly as a clock could drift.
    text = table_of_extra_us(300_000, 250, 100, ms => if 100_000 <= ms < 160_000 {
      (ms - 100_000) / 2
    } else {
      0
    })

    write_file("gains.csv", text)
    expect run_command("gains.csv --from 290").stdout
      .contains("s\nClock drift removed: 100 ppm\n\n")
    expect only_row("gains.csv --from 290") == "1 0.000 9.751 40 30.0 0.0 0.00 none"
    expect only_row("gains.csv --from 100 --to 160") == "1 0.000 59.751 240 44.9 8.7 0.00 none"
  })
}

test "a part's delays count from the whole call's quickest packet" with scenarios {
  with_tool(() => {
    write_file("apart.csv", table_of_delays_ms(4_000, ms => if ms < 2_000 {
      60_000
    } else {
      60_200
    }))

    expect only_row("apart.csv --from 2 --drift-ppm 0") == "1 0.000 1.981 100 200.0 0.0 0.00 none"
    expect only_row("apart.csv --from 2 --drift-ppm 0 --base-delay-ms 25")
      == "1 0.000 1.981 100 225.0 0.0 0.00 none"
  })
}

test "a stall that an edge cuts or touches isn't seen" with scenarios {
  with_tool(() => {
    write_file("freeze.csv", freeze_call())
    edge = each("--from 5", "--from 6", "--to 7", "--to 8")
    report = run_command("freeze.csv {edge}").stdout
    expect report.contains("Part used") and not report.lower_ascii().contains("stall")
    expect run_command("freeze.csv --from 4.98 --to 8.001").stdout.contains("STALL of 3000 ms\n")
  })
}

test "packets held just before a longer outage are no stall, however much of it the part has"
    with scenarios {
  with_tool(() => {
    text = table_of_delays_ms(14_000, ms => {
      if 5_400 <= ms < 10_400 { none } else { stalled_delay_ms(ms, [(5_000, 6_000)]) }
    })

    write_file("held.csv", text)
    report = run_command("held.csv --from 1 --to {each(6, 8, 12)}").stdout
    expect report.contains("OUTAGE") and not report.lower_ascii().contains("stall")
  })
}

test "a part that lost everything is one phase" with scenarios {
  with_tool(() => {
    write_file("tunnels.csv", tunnels_call())
    expect only_row("tunnels.csv --from 9 --to 11") == "1 0.000 1.981 100 - - 100.00 OUTAGE"
    expect only_row("tunnels.csv --from 9 --to 9.4") == "1 0.000 0.381 20 - - 100.00 every packet"
  })
}

test "a part with only two losses around a hold isn't replayed as a minute's blackout"
    with scenarios {
  with_tool(() => {
    write_file("hold.csv", paused_call)
    part = "hold.csv --from 0.02 --to 60.04"
    expect run_command(part) == refusal(
      2,
      "hold.csv: that part has only losses with pauses, which aren't an outage. Widen it, or raise --pause-ms",
    )
    expect read_file("profiles/hold.json") is none

    expect only_row("hold.csv --from 0.02") == "1 0.000 60.021 3 30.0 0.0 66.67 scattered"
    expect only_row("{part} --pause-ms 60000") == "1 0.000 60.001 2 - - 100.00 OUTAGE"
    expect only_row("{part} --outage-ms 60001") == "1 0.000 60.001 2 - - 100.00 every packet"

    write_file("dead.csv", "sent_ms,received_ms\n0,\n20,\n60020,\n")
    expect only_row("dead.csv --from 0.02") == "1 0.000 60.001 2 - - 100.00 every packet"
  })
}

test "a wrongly timed packet gets its warning wherever it affects the part" with scenarios {
  with_tool(() => {
    write_file("marked.csv", table_of_delays_ms(9_000, ms => if ms == 5_000 { -5_001 } else { 40 }))
    (from, sent) = each(("2", "3.000"), ("5", "0.000"), ("7", "-2.000"))
    expect run_command("marked.csv --from {from}").stdout
      .contains("Warning: the packet sent at {sent} s arrived 5.021 s before")
  })
}

test "a straggler only gets a warning in a part that has it" with scenarios {
  with_tool(() => {
    write_file("late.csv", table_of_delays_ms(9_000, ms => if ms == 5_000 { 2_000 } else { 40 }))
    expect run_command("late.csv --from 2").stdout.contains("Warning: the packet sent at 3.020 s")
    expect run_command("late.csv {each("--to 4", "--from 6")}").stdout.contains(" ppm\n\nPhase")
  })
}

fn strays_call() -> Text {
  table_of_delays_ms(60_000, ms => {
    if 30_000 <= ms < 30_200 or [5_000, 15_000, 45_000, 55_000].has(ms) { none } else { 30 }
  })
}

test "stray losses don't cost a burst its phase" with scenarios {
  with_tool(() => {
    write_file("strays.csv", strays_call())
    expect run_command("strays.csv") == CommandResult {
      stdout: """
        strays.csv: 3,000 packets in 59.981 s, as 3 phases
        Clock drift removed: 0 ppm

        Phase  From s    To s  Packets  Delay ms  Jitter ms  Loss %  Pattern
            1   0.000  30.000     1500      30.0        0.0    0.13  scattered
            2  30.000  30.200       10         -          -  100.00  every packet
            3  30.200  59.981     1490      30.0        0.0    0.13  scattered

        Departs most in  Phase  From s   To s  Packets  Recorded  Profile
        loss                 1   4.020  5.020       50      2.0%     0.1%

        Saved as profiles/strays.json


        """,
    }
  })
}

test "stray losses stay scattered in a phase that keeps its burst" with scenarios {
  with_tool(() => {
    write_file("strays.csv", strays_call())
    expect run_command("strays.csv -n 1") == CommandResult {
      stdout: """
        strays.csv: 3,000 packets in 59.981 s, as 1 phase
        Clock drift removed: 0 ppm

        Phase  From s    To s  Packets  Delay ms  Jitter ms  Loss %  Pattern
            1   0.000  59.981     3000      30.0        0.0    0.47  1 burst of 10.0 packets, and 0.13% scattered

        Departs most in  Phase  From s    To s  Packets  Recorded  Profile
        loss                 1  29.200  30.200       50     20.0%     0.5%

        Saved as profiles/strays.json


        """,
    }

    expect run_command("strays.csv -n 1 --format netem").exit_code == 0
    expect (read_file("profiles/strays.sh") else "").contains(
      " loss gemodel 0.033445% 10% 100% 0.133779% "
    )
  })
}

test "a change of delay gets its boundaries under both kinds of loss" with scenarios {
  with_tool(() => {
    text = table_of_extra_us(24_000, 1, 0, ms => {
      if ms % 10 == 5 or 6_700 <= ms % 8_000 < 7_000 { return none }
      if 8_000 <= ms < 16_000 { 30_000 } else { 0 }
    })

    write_file("mixed.csv", text)
    expect run_command("mixed.csv -n 3 --drift-ppm 0") == CommandResult {
      stdout: """
        mixed.csv: 24,000 packets in 24.000 s, as 3 phases
        Clock drift removed: 0 ppm

        Phase  From s    To s  Packets  Delay ms  Jitter ms  Loss %  Pattern
            1   0.000   8.000     8000      30.0        0.0   13.38  1 burst of 300.0 packets, and 10.00% scattered
            2   8.000  16.000     8000      60.0        0.0   13.38  1 burst of 300.0 packets, and 10.00% scattered
            3  16.000  24.000     8000      30.0        0.0   13.38  1 burst of 300.0 packets, and 10.00% scattered

        Departs most in  Phase  From s   To s  Packets  Recorded  Profile
        loss                 1   6.000  7.000     1000     37.0%    13.4%

        Saved as profiles/mixed.json


        """,
    }
  })
}

// How many packets after the last loss each one comes, where a tenth are lost at random.
const random_gaps: List<Int> = [
  9, 1, 4, 6, 1, 6, 9, 21, 15, 1, 19, 9, 12, 11, 1, 1, 6, 9, 10, 1, 17, 11, 2, 22, 17, 17, 1,
  10, 9, 2, 3, 18, 1, 6, 15, 19, 2, 2, 1, 9, 14, 14, 10, 4, 10, 17, 1, 22, 7, 30, 3, 36, 11, 17,
  32, 6, 11, 22, 29, 2, 4, 9, 15, 12, 3, 6, 1, 2, 3, 1, 11, 7, 17, 1, 5, 7, 2, 2, 1, 31, 3, 14,
  32, 1, 7, 1, 5, 27, 6, 45, 18, 4, 7, 20, 24, 35, 12, 10, 1, 3, 7, 6, 1, 5, 1, 27, 19, 22, 14,
  2, 2, 1, 25, 9, 9, 6, 19, 1, 10, 7, 31, 45, 2, 7, 12, 10, 21, 17, 5, 6, 2, 13, 8, 32, 13, 13,
  1, 8, 4, 12, 8, 4, 13, 7, 2, 3, 2, 2, 15, 1, 8, 24, 14, 4, 6, 21, 13, 5, 11, 2, 16, 1, 1, 3,
  1, 3, 1, 14, 7, 6, 18, 17, 12, 10, 13, 17, 10, 3, 1, 19, 7, 5, 8, 3, 1, 4, 10, 1, 3, 11, 24,
  8, 6, 7, 11, 3, 24, 11, 2, 6, 13, 7, 22, 5, 56, 7, 34, 8, 7, 2, 22, 2, 5, 3, 10, 11, 4, 1, 6,
  12, 4, 5, 9, 27, 23, 2, 17, 2, 7, 11, 8, 24, 9, 11, 31, 10, 8, 3, 3, 3, 1, 1, 20, 17, 10, 1,
  5, 12, 1, 3, 1, 11, 2, 5, 2, 3, 3, 13, 1, 9, 6, 5, 6, 2, 3, 3, 11, 19, 3, 24, 1, 17, 1, 1, 5,
  7, 7, 18, 23, 8, 6, 4, 1, 10, 10, 3, 22, 1, 10, 7, 1, 16, 16, 9, 7, 38, 8, 1, 2, 1, 2, 23, 1,
  2, 1, 2, 17, 19, 13, 21, 1, 6, 18, 7, 10, 15, 26, 11, 6, 1, 11, 14, 9, 7, 6, 4, 2, 2, 2, 3, 8,
  1, 5, 5, 20, 27, 5, 2, 14, 8, 8, 15, 3, 8, 8, 14, 19, 16, 6, 6, 9, 10, 6, 10, 4, 22, 17, 2, 5,
  11, 1, 4, 8, 13, 24, 3, 3, 12, 5, 2, 12, 23, 8, 16, 10, 11, 19, 1, 5, 4, 1, 2, 28, 1, 15, 19,
  27, 15, 3, 17, 5, 16, 6, 2, 6, 6, 9, 8, 7, 10, 4, 11, 41, 4, 1, 1, 1, 1, 3, 14, 6, 11, 4, 23,
  15,
]

test "sorting a table by received time leaves random loss scattered" with scenarios {
  with_tool(() => {
    var lost = Set<Int>(), last = -1
    for gap in random_gaps {
      last += gap
      lost.add(last)
    }

    var text = "sent_ms,received_ms\n", lost_rows = ""
    for at in 0..4_000 {
      ms = at / 20 * 40
      if lost.has(at) { lost_rows.add("{ms},\n") } else { text.add("{ms},{ms + 30 + at % 20}\n") }
    }

    write_file("sorted.csv", text + lost_rows)
    expect run_command("sorted.csv --drift-ppm 0") == CommandResult {
      stdout: """
        sorted.csv: 4,000 packets in 7.961 s, as 1 phase
        Clock drift removed: 0 ppm

        Phase  From s   To s  Packets  Delay ms  Jitter ms  Loss %  Pattern
            1   0.000  7.961     4000      39.5        5.8   10.38  scattered

        Departs most in  Phase  From s   To s  Packets  Recorded  Profile
        delay                1   0.520  1.520      500   39.8 ms  39.5 ms
        jitter               1   4.160  5.160      500    5.7 ms   5.8 ms
        loss                 1   4.840  5.840      500     13.4%    10.4%

        Saved as profiles/sorted.json


        """,
    }
  })
}

test "a frame whose rows stand together keeps its burst" with scenarios {
  with_tool(() => {
    var text = "sent_ms,received_ms\n"
    for at in 0..4_000 {
      ms = at / 20 * 40
      text.add(if at / 20 % 10 == 5 and at % 20 >= 12 { "{ms},\n" } else { "{ms},{ms + 30}\n" })
    }

    write_file("tails.csv", text)
    expect run_command("tails.csv --drift-ppm 0") == CommandResult {
      stdout: """
        tails.csv: 4,000 packets in 7.961 s, as 1 phase
        Clock drift removed: 0 ppm

        Phase  From s   To s  Packets  Delay ms  Jitter ms  Loss %  Pattern
            1   0.000  7.961     4000      30.0        0.0    4.00  20 bursts of 8.0 packets

        Departs most in  Phase  From s   To s  Packets  Recorded  Profile
        loss                 1   0.000  1.000      500      3.2%     4.0%

        Saved as profiles/tails.json


        """,
    }
  })
}

// Its outages last 600 ms and 1,000 ms.
fn gaps_call() -> Text {
  table_of_delays_ms(5_000, ms => if 1_000 <= ms < 1_600 or 3_000 <= ms < 4_000 {
    none
  } else {
    40
  })
}

test "a recording that's too complex doesn't cost the next one its profile" with scenarios {
  with_tool(() => {
    write_file("gaps.csv", gaps_call())
    write_file("flat.csv", table_of_delays_ms(3_000, _ => 30))
    expect run_command("gaps.csv flat.csv -n 4") == CommandResult {
      exit_code: 1,
      stderr: "phasefit: gaps.csv: too complex: with 2 outages of over 500 ms it needs 5 phases, and --max-phases is 4\n",
      stdout: """
        flat.csv: 150 packets in 2.981 s, as 1 phase
        Clock drift removed: 0 ppm

        Phase  From s   To s  Packets  Delay ms  Jitter ms  Loss %  Pattern
            1   0.000  2.981      150      30.0        0.0    0.00  none

        The profile doesn't depart from the recording.

        Saved as profiles/flat.json


        """,
    }
  })
}

test "losses that last just --outage-ms are a burst" with scenarios {
  with_tool(() => {
    write_file("gaps.csv", gaps_call())
    expect run_command("gaps.csv -n 3 --outage-ms 600 --drift-ppm 0") == CommandResult {
      stdout: """
        gaps.csv: 250 packets in 4.981 s, as 3 phases
        Clock drift removed: 0 ppm

        Phase  From s   To s  Packets  Delay ms  Jitter ms  Loss %  Pattern
            1   0.000  3.000      150      40.0        0.0   20.00  1 burst of 30.0 packets
            2   3.000  4.000       50         -          -  100.00  OUTAGE
            3   4.000  4.981       50      40.0        0.0    0.00  none

        Departs most in  Phase  From s   To s  Packets  Recorded  Profile
        loss                 1   0.600  1.600       50     60.0%    20.0%

        Saved as profiles/gaps.json


        """,
    }
  })
}

test "a call that lost everything is one outage" with scenarios {
  with_tool(() => {
    write_file("dead.csv", table_of_delays_ms(2_000, _ => none))
    expect run_command("dead.csv -n 1") == CommandResult {
      stdout: """
        dead.csv: 100 packets in 1.981 s, as 1 phase
        Clock drift removed: 0 ppm
        Warning: the drift is uncertain. If you know it, pass --drift-ppm.

        Phase  From s   To s  Packets  Delay ms  Jitter ms  Loss %  Pattern
            1   0.000  1.981      100         -          -  100.00  OUTAGE

        The profile doesn't depart from the recording.

        Saved as profiles/dead.json


        """,
    }
  })
}

test "a silence is no outage, and belongs to the phase before it" with scenarios {
  with_tool(() => {
    var text = table_of_delays_ms(2_000, _ => 30)
    for ms in 12_000..14_000 by 20 { text.add("{ms},{ms + 90}\n") }
    write_file("silent.csv", text)
    expect run_command("silent.csv --drift-ppm 0") == CommandResult {
      stdout: """
        silent.csv: 200 packets in 13.981 s, as 2 phases
        Clock drift removed: 0 ppm

        Phase  From s    To s  Packets  Delay ms  Jitter ms  Loss %  Pattern
            1   0.000  12.000      100      30.0        0.0    0.00  none
            2  12.000  13.981      100      90.0        0.0    0.00  none

        The profile doesn't depart from the recording.

        Saved as profiles/silent.json


        """,
    }
  })
}
