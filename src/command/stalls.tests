// Stalls, and the phases that they get.
import json
import server/scenarios { CommandResult, read_file, run_command, write_file }
import ../main { with_tool }
import ../profile { Profile }
import ./tables { freeze_call, stalled_delay_ms, table_of_delays_ms }

fn handover_call() -> Text {
  table_of_delays_ms(12_000, ms => if 5_400 <= ms < 8_000 {
    none
  } else {
    stalled_delay_ms(ms, [(5_000, 8_000)])
  })
}

test "a freeze is replayed as one" with scenarios {
  with_tool(() => {
    write_file("freeze.csv", freeze_call())
    expect run_command("freeze.csv") == CommandResult {
      stdout: """
        freeze.csv: 600 packets in 11.981 s, as 3 phases
        Clock drift removed: 0 ppm

        Phase  From s    To s  Packets  Delay ms  Jitter ms  Loss %  Pattern
            1   0.000   5.000      250      40.0        0.0    0.00  none
            2   5.000   8.000      150    3040.0        0.0    0.00  STALL of 3000 ms
            3   8.000  11.981      200      40.0        0.0    0.00  none

        The profile doesn't depart from the recording.

        Saved as profiles/freeze.json


        """,
    }

    saved = read_file("profiles/freeze.json") else ""
    phase = json.decode<Profile>(saved).phases[1]
    expect phase.stall_ms == 3_000 and phase.delay_ms == 3_040 and phase.jitter_ms == 0
    expect saved.count("stall_ms") == 1
  })
}

test "a hold of just --stall-ms is only delay" with scenarios {
  with_tool(() => {
    write_file("freeze.csv", freeze_call())
    expect run_command("freeze.csv --stall-ms 3000 -n 1") == CommandResult {
      stdout: """
        freeze.csv: 600 packets in 11.981 s, as 1 phase
        Clock drift removed: 0 ppm

        Phase  From s    To s  Packets  Delay ms  Jitter ms  Loss %  Pattern
            1   0.000  11.981      600     417.5      784.2    0.00  none

        Departs most in  Phase  From s   To s  Packets   Recorded   Profile
        delay                1   5.000  6.000       50  2550.0 ms  417.5 ms
        jitter               1   0.000  1.000       50     0.0 ms  784.2 ms

        Saved as profiles/freeze.json


        """,
    }
  })
}

test "a stall's hold is over 500 ms by default" with scenarios {
  with_tool(() => {
    hold_ms = each(500, 501)
    write_file("call.csv", table_of_delays_ms(4_000, ms => stalled_delay_ms(ms, [
      (1_000, 1_000 + hold_ms),
    ])))
    expect run_command("call.csv").stdout.contains("STALL") == (hold_ms == 501)
    expect run_command("call.csv --stall-ms 0").stdout.contains("STALL of {hold_ms} ms\n")
  })
}

test "a stall lasts until its queue has nearly drained" with scenarios {
  with_tool(() => {
    text = table_of_delays_ms(10_000, ms => {
      if ms == 5_000 { return none }
      if ms < 4_000 { 40 } else { max(2_040 - (ms - 4_000) * 3 / 4, 100) }
    })

    write_file("drain.csv", text)
    expect run_command("drain.csv -n 3 --format netem --drift-ppm 0") == CommandResult {
      stdout: """
        drain.csv: 500 packets in 9.981 s, as 3 phases
        Clock drift removed: 0 ppm

        Phase  From s   To s  Packets  Delay ms  Jitter ms  Loss %  Pattern
            1   0.000  4.000      200      40.0        0.0    0.00  none
            2   4.000  6.400      120    2040.0        0.0    0.83  STALL of 2000 ms, scattered
            3   6.400  9.981      180     104.0       19.5    0.00  none

        Departs most in  Phase  From s   To s  Packets  Recorded   Profile
        delay                3   6.400  7.400       50  114.5 ms  104.0 ms
        jitter               3   6.600  7.600       50    0.0 ms   19.5 ms
        loss                 2   4.020  5.020       50      2.0%      0.8%

        Saved as profiles/drain.sh


        """,
    }

    expect (read_file("profiles/drain.sh") else "").contains(
      "\nphase 2.400 delay 2040ms loss random 0.833333%  # from 4.000 s: stall\n"
    )
  })
}

test "a stall ends where an outage starts" with scenarios {
  with_tool(() => {
    write_file("handover.csv", handover_call())
    expect run_command("handover.csv --drift-ppm 0") == CommandResult {
      stdout: """
        handover.csv: 600 packets in 11.981 s, as 4 phases
        Clock drift removed: 0 ppm

        Phase  From s    To s  Packets  Delay ms  Jitter ms  Loss %  Pattern
            1   0.000   5.000      250      40.0        0.0    0.00  none
            2   5.000   5.400       20    3040.0        0.0    0.00  STALL of 3000 ms
            3   5.400   8.000      130         -          -  100.00  OUTAGE
            4   8.000  11.981      200      40.0        0.0    0.00  none

        The profile doesn't depart from the recording.

        Saved as profiles/handover.json


        """,
    }
  })
}

test "a burst doesn't divide a stall's phase" with scenarios {
  with_tool(() => {
    text = table_of_delays_ms(16_000, ms => {
      if 4_000 <= ms < 4_200 or 11_000 <= ms < 11_200 { return none }
      stalled_delay_ms(ms, [(3_000, 6_000)])
    })

    write_file("bursts.csv", text)
    expect run_command("bursts.csv --drift-ppm 0") == CommandResult {
      stdout: """
        bursts.csv: 800 packets in 15.981 s, as 5 phases
        Clock drift removed: 0 ppm

        Phase  From s    To s  Packets  Delay ms  Jitter ms  Loss %  Pattern
            1   0.000   3.000      150      40.0        0.0    0.00  none
            2   3.000   6.000      150    3040.0        0.0    6.67  STALL of 3000 ms, 1 burst of 10.0 packets
            3   6.000  11.000      250      40.0        0.0    0.00  none
            4  11.000  11.200       10         -          -  100.00  every packet
            5  11.200  15.981      240      40.0        0.0    0.00  none

        Departs most in  Phase  From s   To s  Packets  Recorded  Profile
        loss                 2   3.200  4.200       50     20.0%     6.7%

        Saved as profiles/bursts.json


        """,
    }
  })
}

test "a straggler and a change of route are replayed as delay" with scenarios {
  with_tool(() => {
    text = table_of_delays_ms(12_000, ms => if ms == 2_000 {
      900
    } else if ms < 6_000 {
      40
    } else {
      840
    })

    write_file("nostall.csv", text)
    expect run_command("nostall.csv -n 2 --drift-ppm 0") == CommandResult {
      stdout: """
        nostall.csv: 600 packets in 11.981 s, as 2 phases
        Clock drift removed: 0 ppm

        Phase  From s    To s  Packets  Delay ms  Jitter ms  Loss %  Pattern
            1   0.000   6.000      300      42.9       49.6    0.00  none
            2   6.000  11.981      300     840.0        0.0    0.00  none

        Departs most in  Phase  From s   To s  Packets  Recorded  Profile
        delay                1   1.020  2.020       50   57.2 ms  42.9 ms
        jitter               1   1.020  2.020       50  120.4 ms  49.6 ms

        Saved as profiles/nostall.json


        """,
    }
  })
}

test "the longest stalls get the phases, and the report counts the rest" with scenarios {
  with_tool(() => {
    freezes = [(2_000, 2_800), (6_000, 6_800), (11_000, 12_500)]
    write_file("three.csv", table_of_delays_ms(16_000, ms => stalled_delay_ms(ms, freezes)))
    expect run_command("three.csv -n 6 --drift-ppm 0") == CommandResult {
      stdout: """
        three.csv: 800 packets in 15.981 s, as 5 phases
        Clock drift removed: 0 ppm
        Warning: stalls left out: 1 of 3. To replay them all, pass --max-phases 7.

        Phase  From s    To s  Packets  Delay ms  Jitter ms  Loss %  Pattern
            1   0.000   2.000      100      40.0        0.0    0.00  none
            2   2.000   2.800       40     840.0        0.0    0.00  STALL of 800 ms
            3   2.800  11.000      410      40.0        0.0    0.00  none
            4  11.000  12.500       75    1540.0        0.0    0.00  STALL of 1500 ms
            5  12.500  15.981      175      40.0        0.0    0.00  none

        Departs most in  Phase  From s   To s  Packets  Recorded  Profile
        delay                3   5.800  6.800       50  368.0 ms  40.0 ms
        jitter               3   5.360  6.360       50  308.7 ms   0.0 ms

        Saved as profiles/three.json


        """,
    }

    all = run_command("three.csv -n 7 --drift-ppm 0").stdout
    expect all.count("STALL") == 3 and not all.contains("Warning")
  })
}

test "a stall doesn't take a phase that an outage needs" with scenarios {
  with_tool(() => {
    write_file("handover.csv", handover_call())
    expect run_command("handover.csv -n 3 --drift-ppm 0") == CommandResult {
      stdout: """
        handover.csv: 600 packets in 11.981 s, as 3 phases
        Clock drift removed: 0 ppm
        Warning: stalls left out: 1 of 1. To replay them all, pass --max-phases 4.

        Phase  From s    To s  Packets  Delay ms  Jitter ms  Loss %  Pattern
            1   0.000   5.400      270      40.0        0.0    0.00  none
            2   5.400   8.000      130         -          -  100.00  OUTAGE
            3   8.000  11.981      200      40.0        0.0    0.00  none

        Departs most in  Phase  From s   To s  Packets   Recorded  Profile
        delay                1   4.400  5.400       50  1164.0 ms  40.0 ms
        jitter               1   4.400  5.400       50  1378.5 ms   0.0 ms

        Saved as profiles/handover.json


        """,
    }

    expect run_command("handover.csv -n 2").stderr.contains("it needs 3 phases")
  })
}
