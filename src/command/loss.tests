// Scattered loss and bursts.
import json
import server/scenarios { CommandResult, read_file, run_command, write_file }
import ../main { with_tool }
import ../profile { Profile }
import ./tables { table_of_delays_ms, table_of_extra_us }

fn strays_call() -> Text {
  table_of_delays_ms(60_000, ms => {
    if 30_000 <= ms < 30_200 or [5_000, 15_000, 45_000, 55_000].has(ms) { none } else { 30 }
  })
}

// How many packets after the last loss each one comes, where a tenth are lost at random.
const random_gaps: List<Int> = [
  9, 1, 4, 6, 1, 6, 9, 21, 15, 1, 19, 9, 12, 11, 1, 1, 6, 9, 10, 1, 17, 11, 2, 22, 17, 17, 1,
  10, 9, 2, 3, 18, 1, 6, 15, 19, 2, 2, 1, 9, 14, 14, 10, 4, 10, 17, 1, 22, 7, 30, 3, 36, 11, 17,
  32, 6, 11, 22, 29, 2, 4, 9, 15, 12, 3, 6, 1, 2, 3, 1, 11, 7, 17, 1, 5, 7, 2, 2, 1, 31, 3, 14,
  32, 1, 7, 1, 5, 27, 6, 45, 18, 4, 7, 20, 24, 35, 12, 10, 1, 3, 7, 6, 1, 5, 1, 27, 19, 22, 14,
  2, 2, 1, 25, 9, 9, 6, 19, 1, 10, 7, 31, 45, 2, 7, 12, 10, 21, 17, 5, 6, 2, 13, 8, 32, 13, 13,
  1, 8, 4, 12, 8, 4, 13, 7, 2, 3, 2, 2, 15, 1, 8, 24, 14, 4, 6, 21, 13, 5, 11, 2, 16, 1, 1, 3,
  1, 3, 1, 14, 7, 6, 18, 17, 12, 10, 13, 17, 10, 3, 1, 19, 7, 5, 8, 3, 1, 4, 10, 1, 3, 11, 24,
  8, 6, 7, 11, 3, 24, 11, 2, 6, 13, 7, 22, 5, 56, 7, 34, 8, 7, 2, 22, 2, 5, 3, 10, 11, 4, 1, 6,
  12, 4, 5, 9, 27, 23, 2, 17, 2, 7, 11, 8, 24, 9, 11, 31, 10, 8, 3, 3, 3, 1, 1, 20, 17, 10, 1,
  5, 12, 1, 3, 1, 11, 2, 5, 2, 3, 3, 13, 1, 9, 6, 5, 6, 2, 3, 3, 11, 19, 3, 24, 1, 17, 1, 1, 5,
  7, 7, 18, 23, 8, 6, 4, 1, 10, 10, 3, 22, 1, 10, 7, 1, 16, 16, 9, 7, 38, 8, 1, 2, 1, 2, 23, 1,
  2, 1, 2, 17, 19, 13, 21, 1, 6, 18, 7, 10, 15, 26, 11, 6, 1, 11, 14, 9, 7, 6, 4, 2, 2, 2, 3, 8,
  1, 5, 5, 20, 27, 5, 2, 14, 8, 8, 15, 3, 8, 8, 14, 19, 16, 6, 6, 9, 10, 6, 10, 4, 22, 17, 2, 5,
  11, 1, 4, 8, 13, 24, 3, 3, 12, 5, 2, 12, 23, 8, 16, 10, 11, 19, 1, 5, 4, 1, 2, 28, 1, 15, 19,
  27, 15, 3, 17, 5, 16, 6, 2, 6, 6, 9, 8, 7, 10, 4, 11, 41, 4, 1, 1, 1, 1, 3, 14, 6, 11, 4, 23,
  15,
]

test "a lone burst is replayed when it happened" with scenarios {
  with_tool(() => {
    write_file("lone.csv", table_of_extra_us(20_000, 20, 0, ms => if 8_000 <= ms < 8_400 {
      none
    } else {
      0
    }))

    expect run_command("lone.csv") == CommandResult {
      stdout: """
        lone.csv: 1,000 packets in 19.981 s, as 3 phases
        Clock drift removed: 0 ppm

        Phase  From s    To s  Packets  Delay ms  Jitter ms  Loss %  Pattern
            1   0.000   8.000      400      30.0        0.0    0.00  none
            2   8.000   8.400       20         -          -  100.00  every packet
            3   8.400  19.981      580      30.0        0.0    0.00  none

        The profile doesn't depart from the recording.

        Saved as profiles/lone.json


        """,
    }

    saved = json.decode<Profile>(read_file("profiles/lone.json") else "")
    expect saved.phases[1].loss_kind == :total
  })
}

test "of two bursts, the longer gets the phases that are left" with scenarios {
  with_tool(() => {
    text = table_of_extra_us(20_000, 20, 0, ms => {
      if 4_000 <= ms < 4_200 or 12_000 <= ms < 12_300 { none } else { 0 }
    })

    write_file("two.csv", text)
    expect run_command("two.csv -n 4") == CommandResult {
      stdout: """
        two.csv: 1,000 packets in 19.981 s, as 3 phases
        Clock drift removed: 0 ppm

        Phase  From s    To s  Packets  Delay ms  Jitter ms  Loss %  Pattern
            1   0.000  12.000      600      30.0        0.0    1.67  1 burst of 10.0 packets
            2  12.000  12.300       15         -          -  100.00  every packet
            3  12.300  19.981      385      30.0        0.0    0.00  none

        Departs most in  Phase  From s   To s  Packets  Recorded  Profile
        loss                 1   3.200  4.200       50     20.0%     1.7%

        Saved as profiles/two.json


        """,
    }
  })
}

test "a burst before a pause in sending isn't replayed for the whole pause" with scenarios {
  with_tool(() => {
    var text = "sent_ms,received_ms\n"
    for ms in 0..9_600 by 20 { text.add("{ms},{ms + 40}\n") }
    for ms in 9_600..10_000 by 20 { text.add("{ms},\n") }
    for ms in 70_000..80_000 by 20 { text.add("{ms},{ms + 60}\n") }
    write_file("held.csv", text)
    expect run_command("held.csv").stdout.contains("""
      Phase  From s    To s  Packets  Delay ms  Jitter ms  Loss %  Pattern
          1   0.000   9.600      480      40.0        0.0    0.00  none
          2   9.600   9.981       20         -          -  100.00  every packet
          3   9.981  79.981      500      60.0        0.0    0.00  none
      """)
  })
}

test "stray losses don't cost a burst its phase" with scenarios {
  with_tool(() => {
    write_file("strays.csv", strays_call())
    expect run_command("strays.csv") == CommandResult {
      stdout: """
        strays.csv: 3,000 packets in 59.981 s, as 3 phases
        Clock drift removed: 0 ppm

        Phase  From s    To s  Packets  Delay ms  Jitter ms  Loss %  Pattern
            1   0.000  30.000     1500      30.0        0.0    0.13  scattered
            2  30.000  30.200       10         -          -  100.00  every packet
            3  30.200  59.981     1490      30.0        0.0    0.13  scattered

        Departs most in  Phase  From s   To s  Packets  Recorded  Profile
        loss                 1   4.020  5.020       50      2.0%     0.1%

        Saved as profiles/strays.json


        """,
    }
  })
}

test "stray losses stay scattered in a phase that keeps its burst" with scenarios {
  with_tool(() => {
    write_file("strays.csv", strays_call())
    expect run_command("strays.csv -n 1") == CommandResult {
      stdout: """
        strays.csv: 3,000 packets in 59.981 s, as 1 phase
        Clock drift removed: 0 ppm

        Phase  From s    To s  Packets  Delay ms  Jitter ms  Loss %  Pattern
            1   0.000  59.981     3000      30.0        0.0    0.47  1 burst of 10.0 packets, and 0.13% scattered

        Departs most in  Phase  From s    To s  Packets  Recorded  Profile
        loss                 1  29.200  30.200       50     20.0%     0.5%

        Saved as profiles/strays.json


        """,
    }

    expect run_command("strays.csv -n 1 --format netem").exit_code == 0
    expect (read_file("profiles/strays.sh") else "").contains(
      " loss gemodel 0.033445% 10% 100% 0.133779% "
    )
  })
}

test "a change of delay gets its boundaries under both kinds of loss" with scenarios {
  with_tool(() => {
    text = table_of_extra_us(24_000, 1, 0, ms => {
      if ms % 10 == 5 or 6_700 <= ms % 8_000 < 7_000 { return none }
      if 8_000 <= ms < 16_000 { 30_000 } else { 0 }
    })

    write_file("mixed.csv", text)
    expect run_command("mixed.csv -n 3 --drift-ppm 0") == CommandResult {
      stdout: """
        mixed.csv: 24,000 packets in 24.000 s, as 3 phases
        Clock drift removed: 0 ppm

        Phase  From s    To s  Packets  Delay ms  Jitter ms  Loss %  Pattern
            1   0.000   8.000     8000      30.0        0.0   13.38  1 burst of 300.0 packets, and 10.00% scattered
            2   8.000  16.000     8000      60.0        0.0   13.38  1 burst of 300.0 packets, and 10.00% scattered
            3  16.000  24.000     8000      30.0        0.0   13.38  1 burst of 300.0 packets, and 10.00% scattered

        Departs most in  Phase  From s   To s  Packets  Recorded  Profile
        loss                 1   6.000  7.000     1000     37.0%    13.4%

        Saved as profiles/mixed.json


        """,
    }
  })
}

test "sorting a table by received time leaves random loss scattered" with scenarios {
  with_tool(() => {
    var lost = Set<Int>(), last = -1
    for gap in random_gaps {
      last += gap
      lost.add(last)
    }

    var text = "sent_ms,received_ms\n", lost_rows = ""
    for at in 0..4_000 {
      ms = at / 20 * 40
      if lost.has(at) { lost_rows.add("{ms},\n") } else { text.add("{ms},{ms + 30 + at % 20}\n") }
    }

    write_file("sorted.csv", text + lost_rows)
    expect run_command("sorted.csv --drift-ppm 0") == CommandResult {
      stdout: """
        sorted.csv: 4,000 packets in 7.961 s, as 1 phase
        Clock drift removed: 0 ppm

        Phase  From s   To s  Packets  Delay ms  Jitter ms  Loss %  Pattern
            1   0.000  7.961     4000      39.5        5.8   10.38  scattered

        Departs most in  Phase  From s   To s  Packets  Recorded  Profile
        delay                1   0.520  1.520      500   39.8 ms  39.5 ms
        jitter               1   4.160  5.160      500    5.7 ms   5.8 ms
        loss                 1   4.840  5.840      500     13.4%    10.4%

        Saved as profiles/sorted.json


        """,
    }
  })
}

test "a frame whose rows stand together keeps its burst" with scenarios {
  with_tool(() => {
    var text = "sent_ms,received_ms\n"
    for at in 0..4_000 {
      ms = at / 20 * 40
      text.add(if at / 20 % 10 == 5 and at % 20 >= 12 { "{ms},\n" } else { "{ms},{ms + 30}\n" })
    }

    write_file("tails.csv", text)
    expect run_command("tails.csv --drift-ppm 0") == CommandResult {
      stdout: """
        tails.csv: 4,000 packets in 7.961 s, as 1 phase
        Clock drift removed: 0 ppm

        Phase  From s   To s  Packets  Delay ms  Jitter ms  Loss %  Pattern
            1   0.000  7.961     4000      30.0        0.0    4.00  20 bursts of 8.0 packets

        Departs most in  Phase  From s   To s  Packets  Recorded  Profile
        loss                 1   0.000  1.000      500      3.2%     4.0%

        Saved as profiles/tails.json


        """,
    }
  })
}
