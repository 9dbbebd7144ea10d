// The report's layout, and the order of its warnings.
import json
import server/scenarios { CommandResult, read_file, run_command, write_file }
import ../main { with_tool }
import ../profile { Profile }
import ./tables { stalled_delay_ms, table_of_delays_ms, table_of_extra_us }

const train_call: Str = embed "../../examples/train.csv"

test "README.md's example gives the report that it shows" with scenarios {
  with_tool(() => {
    write_file("train.csv", train_call)
    expect run_command("train.csv") == CommandResult {
      stdout: """
        train.csv: 2,000 packets in 39.981 s, as 5 phases
        Clock drift removed: 76.23 ppm

        Phase  From s    To s  Packets  Delay ms  Jitter ms  Loss %  Pattern
            1   0.000  10.140      507      34.0        2.0    0.00  none
            2  10.140  18.000      393      34.0        1.8    7.38  scattered
            3  18.000  26.000      400     130.6       20.1   12.25  6 bursts of 8.2 packets
            4  26.000  27.500       75         -          -  100.00  OUTAGE
            5  27.500  39.981      625      59.7        4.7    0.00  none

        Departs most in  Phase  From s    To s  Packets  Recorded   Profile
        delay                3  23.480  24.480       50  123.3 ms  130.6 ms
        jitter               3  24.860  25.860       50   28.5 ms   20.1 ms
        loss                 3  23.380  24.380       50     46.0%     12.3%

        Saved as profiles/train.json


        """,
    }
  })
}

test "the report has the phases, and where they depart" with scenarios {
  with_tool(() => {
    write_file(
      "call.csv",
      "sent_ms,received_ms\n0,40\n100,142\n200,\n600,\n900,950\n1000,\n1100,1150\n",
    )
    expect run_command("call.csv") == CommandResult {
      stdout: """
        call.csv: 7 packets in 1.101 s, as 3 phases
        Clock drift removed: 0 ppm
        Warning: the drift is uncertain. If you know it, pass --drift-ppm.

        Phase  From s   To s  Packets  Delay ms  Jitter ms  Loss %  Pattern
            1   0.000  0.200        2      41.0        1.0    0.00  none
            2   0.200  0.900        2         -          -  100.00  OUTAGE
            3   0.900  1.101        3      50.0        0.0   33.33  scattered

        Departs most in  Phase  From s   To s  Packets  Recorded  Profile
        delay                1   0.000  0.100        1   40.0 ms  41.0 ms
        loss                 3   0.900  1.001        2     50.0%    33.3%

        Saved as profiles/call.json


        """,
    }
  })
}

test "the script's jitter is at most its delay, and the report says where it was cut"
    with scenarios {
  with_tool(() => {
    write_file("spiky.csv", table_of_extra_us(20_000, 100, 0, ms => if ms % 1_000 == 900 {
      1_000_000
    } else {
      0
    }))

    outcome = run_command("spiky.csv -n 1 --format netem --drift-ppm 0")
    expect (read_file("profiles/spiky.sh") else "").contains(
      " delay 130ms 130ms distribution normal "
    )
    expect outcome == CommandResult {
      stdout: """
        spiky.csv: 200 packets in 19.901 s, as 1 phase
        Clock drift removed: 0 ppm
        Warning: the script cuts phase 1's jitter to 130.0 ms, to keep its mean delay.

        Phase  From s    To s  Packets  Delay ms  Jitter ms  Loss %  Pattern
            1   0.000  19.901      200     130.0      300.0    0.00  none

        The profile doesn't depart from the recording.

        Saved as profiles/spiky.sh


        """,
    }

    expect not run_command("spiky.csv -n 1 --drift-ppm 0").stdout.contains("Warning")
    expect json.decode<Profile>(read_file("profiles/spiky.json") else "").phases[0].jitter_ms == 300
  })
}

test "the warning about stalls comes after those about the clocks, and before the script's"
    with scenarios {
  with_tool(() => {
    text = table_of_delays_ms(
      12_000,
      ms => stalled_delay_ms(ms, [(5_000, 8_000)]) + if ms % 200 == 100 { 1_500 } else { 0 },
    )
    write_file("call.csv", text)
    expect run_command("call.csv -n 1 --format netem").stdout.contains("""
      --from and --to aren't enough.
      Warning: stalls left out: 1 of 1. To replay them all, pass --max-phases 3.
      Warning: the script cuts
      """)
  })
}
