// Telling clock drift from queues and changes of route.
import server/scenarios { CommandResult, run_command, write_file }
import ../main { drift_warning, with_tool }
import ./tables { table_of_extra_us }

type PacketCount = Int where 0 <= it <= 300
type SlopePpm = Int where -3_000 <= it <= 3_000

// A queue that's empty at each of these seconds, and between them fills by 20 ms a second.
fn queue_us(ms: Int, empty_at: [Int]) -> Int {
  next = empty_at.partition_point(second => second * 1000 <= ms)
  if 0 < next < empty_at.size { 20 * (ms - empty_at[next - 1] * 1000) } else { 0 }
}

test "a queue between two quiet minutes isn't removed as drift" with scenarios {
  with_tool(() => {
    text = table_of_extra_us(300_000, 250, 0, ms => queue_us(ms, [60, 84, 113, 152, 183, 207, 240]))
    write_file("nodrift.csv", text)
    expect run_command("nodrift.csv -n 3") == CommandResult {
      stdout: """
        nodrift.csv: 1,200 packets in 299.751 s, as 3 phases
        Clock drift removed: 0 ppm

        Phase   From s     To s  Packets  Delay ms  Jitter ms  Loss %  Pattern
            1    0.000   60.250      241      30.0        0.0    0.00  none
            2   60.250  240.000      719     337.0      188.5    0.00  none
            3  240.000  299.751      240      30.0        0.0    0.00  none

        Departs most in  Phase   From s     To s  Packets  Recorded   Profile
        delay                2  151.000  152.000        4  797.5 ms  337.0 ms
        jitter               2  151.500  152.500        4  385.0 ms  188.5 ms

        Saved as profiles/nodrift.json


        """,
    }
  })
}

test "a queue between two quiet minutes doesn't hide drift" with scenarios {
  with_tool(() => {
    text =
      table_of_extra_us(300_000, 250, 100, ms => queue_us(ms, [60, 84, 115, 141, 168, 210, 240]))
    write_file("gains.csv", text)
    expect run_command("gains.csv -n 3") == CommandResult {
      stdout: """
        gains.csv: 1,200 packets in 299.751 s, as 3 phases
        Clock drift removed: 100 ppm

        Phase   From s     To s  Packets  Delay ms  Jitter ms  Loss %  Pattern
            1    0.000   60.250      241      30.0        0.0    0.00  none
            2   60.250  240.000      719     339.4      194.2    0.00  none
            3  240.000  299.751      240      30.0        0.0    0.00  none

        Departs most in  Phase   From s     To s  Packets  Recorded   Profile
        delay                2  209.000  210.000        4  857.5 ms  339.4 ms
        jitter               2  209.500  210.500        4  415.0 ms  194.2 ms

        Saved as profiles/gains.json


        """,
    }
  })
}

test "a receiver that loses time is found in a congested call" with scenarios {
  with_tool(() => {
    text = table_of_extra_us(200_000, 100, -50, ms => queue_us(ms, [
      20, 39, 57, 74, 87, 103, 119, 135, 146,
    ]))
    write_file("loses.csv", text)
    expect run_command("loses.csv -n 1") == CommandResult {
      stdout: """
        loses.csv: 2,000 packets in 199.901 s, as 1 phase
        Clock drift removed: -50 ppm

        Phase  From s     To s  Packets  Delay ms  Jitter ms  Loss %  Pattern
            1   0.000  199.901     2000     131.0      109.0    0.00  none

        Departs most in  Phase  From s    To s  Packets  Recorded   Profile
        delay                1  38.000  39.000       10  399.0 ms  131.0 ms
        jitter               1   0.000   1.000       10    0.0 ms  109.0 ms

        Saved as profiles/loses.json


        """,
    }
  })
}

test "drift is found in a congested call with an outage" with scenarios {
  with_tool(() => {
    text = table_of_extra_us(300_000, 250, 40, ms => {
      if 270_000 <= ms < 272_000 {
        none
      } else {
        queue_us(ms, [60, 96, 122, 145, 165, 189, 207, 240])
      }
    })

    write_file("outage.csv", text)
    expect run_command("outage.csv -n 5") == CommandResult {
      stdout: """
        outage.csv: 1,200 packets in 299.751 s, as 5 phases
        Clock drift removed: 40 ppm

        Phase   From s     To s  Packets  Delay ms  Jitter ms  Loss %  Pattern
            1    0.000   60.250      241      30.0        0.0    0.00  none
            2   60.250  240.000      719     299.5      172.7    0.00  none
            3  240.000  270.000      120      30.0        0.0    0.00  none
            4  270.000  272.000        8         -          -  100.00  OUTAGE
            5  272.000  299.751      112      30.0        0.0    0.00  none

        Departs most in  Phase  From s    To s  Packets  Recorded   Profile
        delay                2  95.000  96.000        4  737.5 ms  299.5 ms
        jitter               2  95.500  96.500        4  355.0 ms  172.7 ms

        Saved as profiles/outage.json


        """,
    }
  })
}

test "a change of route is replayed, and its drift isn't" with scenarios {
  with_tool(() => {
    text = table_of_extra_us(200_000, 200, 80, ms => if ms < 120_000 { 0 } else { 15_000 })
    write_file("route.csv", text)
    expect run_command("route.csv") == CommandResult {
      stdout: """
        route.csv: 1,000 packets in 199.801 s, as 2 phases
        Clock drift removed: 80 ppm

        Phase   From s     To s  Packets  Delay ms  Jitter ms  Loss %  Pattern
            1    0.000  120.000      600      30.0        0.0    0.00  none
            2  120.000  199.801      400      45.0        0.0    0.00  none

        The profile doesn't depart from the recording.

        Saved as profiles/route.json


        """,
    }
  })
}

test "a queue that fills all call long is replayed" with scenarios {
  with_tool(() => {
    text = table_of_extra_us(60_000, 200, 0, ms => 2 * max(ms - 1_000, 0))
    write_file("filling.csv", text)
    expect run_command("filling.csv -n 1") == CommandResult {
      stdout: """
        filling.csv: 300 packets in 59.801 s, as 1 phase
        Clock drift removed: 0 ppm
        Warning: the drift is uncertain. If you know it, pass --drift-ppm.

        Phase  From s    To s  Packets  Delay ms  Jitter ms  Loss %  Pattern
            1   0.000  59.801      300      87.8       34.6    0.00  none

        Departs most in  Phase  From s    To s  Packets  Recorded  Profile
        delay                1  58.801  59.801        5  146.8 ms  87.8 ms
        jitter               1   0.000   1.000        5    0.0 ms  34.6 ms

        Saved as profiles/filling.json


        """,
    }
  })
}

test "a queue that jumps between levels isn't removed as drift" with scenarios {
  with_tool(() => {
    levels_ms = [
      80, 19, 54, 86, 87, 46, 21, 75, 54, 60, 63, 12, 14, 23, 66, 93, 38, 54, 20, 73, 52, 87, 79,
      63, 35, 67, 31, 38, 65, 62, 96, 97, 82, 77, 35, 79, 96, 64, 48, 45, 75, 38, 62, 70, 76, 28,
      49, 48,
    ]

    text = table_of_extra_us(300_000, 50, 0, ms => {
      if ms < 60_000 { 0 } else { 1_000 * levels_ms[(ms - 60_000) / 5_000] }
    })

    write_file("jumps.csv", text)
    expect run_command("jumps.csv --to 60") == CommandResult {
      stdout: """
        jumps.csv: 1,200 packets in 59.951 s, as 1 phase
        Part used: 0.000 s to 59.951 s, of 299.951 s
        Clock drift removed: 0 ppm

        Phase  From s    To s  Packets  Delay ms  Jitter ms  Loss %  Pattern
            1   0.000  59.951     1200      30.0        0.0    0.00  none

        The profile doesn't depart from the recording.

        Saved as profiles/jumps.json


        """,
    }
  })
}

test "a queue that jumps between levels doesn't hide drift" with scenarios {
  with_tool(() => {
    levels_ms = [
      25, 29, 16, 35, 40, 19, 15, 14, 11, 35, 45, 28, 13, 24, 43, 44, 33, 27, 21, 16, 26, 23, 11,
      26, 27, 22, 20, 29, 28, 50, 33, 15, 48, 31, 34, 42, 25, 21, 25, 40, 27, 15, 45, 29, 10, 28,
      46, 29,
    ]

    text = table_of_extra_us(300_000, 50, 40, ms => {
      if ms < 240_000 { 1_000 * levels_ms[ms / 5_000] } else { 0 }
    })

    write_file("gaining.csv", text)
    expect run_command("gaining.csv --from 240") == CommandResult {
      stdout: """
        gaining.csv: 1,200 packets in 59.951 s, as 1 phase
        Part used: 240.000 s to 299.951 s, of 299.951 s
        Clock drift removed: 40 ppm

        Phase  From s    To s  Packets  Delay ms  Jitter ms  Loss %  Pattern
            1   0.000  59.951     1200      30.0        0.0    0.00  none

        The profile doesn't depart from the recording.

        Saved as profiles/gaining.json


        """,
    }
  })
}

test "a drift of over 200 ppm is uncertain" with scenarios {
  with_tool(() => {
    write_file("usual.csv", table_of_extra_us(120_000, 500, 200, _ => 0))
    write_file("odd.csv", table_of_extra_us(120_000, 500, -250, _ => 0))
    expect run_command("usual.csv odd.csv") == CommandResult {
      stdout: """
        usual.csv: 240 packets in 119.501 s, as 1 phase
        Clock drift removed: 200 ppm

        Phase  From s     To s  Packets  Delay ms  Jitter ms  Loss %  Pattern
            1   0.000  119.501      240      30.0        0.0    0.00  none

        The profile doesn't depart from the recording.

        Saved as profiles/usual.json

        odd.csv: 240 packets in 119.501 s, as 1 phase
        Clock drift removed: -250 ppm
        Warning: the drift is uncertain. If you know it, pass --drift-ppm.

        Phase  From s     To s  Packets  Delay ms  Jitter ms  Loss %  Pattern
            1   0.000  119.501      240      30.0        0.0    0.00  none

        The profile doesn't depart from the recording.

        Saved as profiles/odd.json


        """,
    }
  })
}

// The slope may be a clock's or a queue's. The call ends with some lost packets, which don't count.
test "a drift without a warning is the true one, from enough packets, and usual for a clock" (
  delivered: PacketCount,
  ppm: SlopePpm,
) with scenarios {
  with_tool(() => {
    lost_from_ms = 1_000 * delivered
    text = table_of_extra_us(lost_from_ms + 5_000, 1_000, ppm, ms => if ms < lost_from_ms {
      1_000_000
    } else {
      none
    })

    write_file("call.csv", text)
    report = run_command("call.csv --base-delay-ms 5").stdout
    if delivered >= 100 and ppm.abs() <= 200 {
      expect report.contains("Clock drift removed: {ppm} ppm\nThe quickest packet")
    } else {
      expect report.contains(" ppm\n{drift_warning}The quickest packet")
    }

    expect run_command("call.csv --drift-ppm {ppm}").stdout.contains(": {ppm} ppm\n\n")
  })
}
