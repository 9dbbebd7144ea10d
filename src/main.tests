// These tests run the real main on a simulated machine.
import server/scenarios { CommandResult, check_all_or_nothing, read_file, run_command, write_file }

const steady_call = "sent_ms,received_ms\n0,40\n20,60\n40,80\n60,100\n"

fn with_tool(scene: fn()) {
  scenarios.run(main, autostart: false, files: [("steady.csv", steady_call)], scene)
}

fn refusal(exit_code: Int, message: Str) -> CommandResult {
  CommandResult { exit_code, stderr: "phasefit: {message}\n" }
}

test "the profile is saved under the recording's name" with scenarios {
  with_tool(() => {
    expect run_command("steady.csv").exit_code == 0
    expect read_file("profiles/steady.json") == """
      \{
        "duration_ms": 61,
        "drift_ppm": 0.000,
        "phases": [
          \{
            "start_ms": 0,
            "duration_ms": 61,
            "packets": 4,
            "lost_packets": 0,
            "delay_ms": 40.000,
            "jitter_ms": 0.000,
            "loss_kind": "clean",
            "loss_percent": 0.000000,
            "scattered_percent": 0.000000
          }
        ]
      }

      """
    expect run_command("steady.csv -o lab/new").stdout.contains("Saved as lab/new/steady.json\n")
    expect read_file("lab/new/steady.json") == read_file("profiles/steady.json")
  })
}

expect stem("a.b/call.1.csv") == "call.1" and stem("a.b/call") == "call" and stem(".csv") == ".csv"

test "a profile doesn't overwrite a recording, even one that hasn't been read yet" with scenarios {
  with_tool(() => {
    write_file("steady.json", steady_call)
    outcome = run_command("steady.csv steady.json -o .")
    expect outcome.exit_code == 3
    expect outcome.stderr.starts_with(
      "phasefit: steady.csv: its profile wasn't saved: it would overwrite steady.json\n"
    )
    expect read_file("steady.json") == steady_call
  })
}

test "of two recordings with one name, the second doesn't overwrite the first's profile"
    with scenarios {
  with_tool(() => {
    write_file("steady.txt", "sent_ms,received_ms\n0,99\n")
    expect run_command("steady.csv steady.txt").exit_code == 3
    expect (read_file("profiles/steady.json") else "").contains(`"packets": 4`)
  })
}

test "a profile that can't be saved isn't reported as saved" with scenarios {
  with_tool(() => {
    write_file("taken", "")
    outcome = run_command("steady.csv -o taken")
    expect outcome.exit_code == 3 and outcome.stdout == ""
  })
}

test "whatever fails, a profile is the old one or the new one" with scenarios {
  with_tool(() => {
    expect run_command("steady.csv --base-delay-ms 5").exit_code == 0
    check_all_or_nothing("steady.csv")
  })
}

test "the report has the phases, and where they depart" with scenarios {
  with_tool(() => {
    write_file(
      "call.csv",
      "sent_ms,received_ms\n0,40\n100,142\n200,\n600,\n900,950\n1000,\n1100,1150\n",
    )
    expect run_command("call.csv") == CommandResult {
      stdout: """
        call.csv: 7 packets in 1.101 s, as 3 phases
        Clock drift removed: 0 ppm

        Phase  From s   To s  Packets  Delay ms  Jitter ms  Loss %  Pattern
            1   0.000  0.200        2      41.0        1.0    0.00  none
            2   0.200  0.900        2         -          -  100.00  OUTAGE
            3   0.900  1.101        3      50.0        0.0   33.33  scattered

        Departs most in  Phase  From s   To s  Packets  Recorded  Profile
        delay                1   0.000  0.100        1   40.0 ms  41.0 ms
        loss                 3   0.900  1.001        2     50.0%    33.3%

        Saved as profiles/call.json


        """,
    }
  })
}

test "a recording that can't be read is named, with the reason" with scenarios {
  with_tool(() => {
    write_file("bad.csv", "sent_ms,received_ms\n0,soon\n")
    expect run_command("bad.csv") == refusal(2, "bad.csv: line 2: received_ms isn't a time: 'soon'")
    expect run_command("gone.csv") == refusal(2, "gone.csv: no such file or folder")
  })
}

test "a recording whose outages don't fit is rejected" with scenarios {
  with_tool(() => {
    write_file("gap.csv", "sent_ms,received_ms\n0,40\n100,\n400,\n601,641\n")
    expect run_command("gap.csv -n 2") == refusal(
      1,
      "gap.csv: too complex: with 1 outage of over 500 ms it needs 3 phases, and --max-phases is 2",
    )
    expect read_file("profiles/gap.json") is none
    expect run_command("gap.csv -n 3").stdout.contains("as 3 phases")
    expect run_command("gap.csv -n 1 --outage-ms 501").stdout.contains("as 1 phase")
  })
}

test "one bad recording doesn't stop the others" with scenarios {
  with_tool(() => {
    outcome = run_command("gone.csv steady.csv")
    expect outcome.exit_code == 2
    expect outcome.stdout.starts_with("steady.csv: 4 packets")
  })
}

test "the options describe another layout" with scenarios {
  with_tool(() => {
    write_file("other.tsv", "tx\trx\n0.00\t0.04\n0.02\tNA\n")
    outcome = run_command("other.tsv --sent tx --received rx --unit s --lost NA")
    expect outcome.stdout.starts_with("other.tsv: 2 packets")
  })
}

test "the options replace what's measured of the clocks" with scenarios {
  with_tool(() => {
    report = run_command("steady.csv --drift-ppm -12.5 --base-delay-ms 7.5").stdout
    expect report.contains("Clock drift removed: -12.5 ppm\n")
    expect report.contains("The quickest packet is taken to need 7.5 ms.")
  })
}

test "a mark for lost packets that wasn't declared gets a warning" with scenarios {
  with_tool(() => {
    write_file("marked.csv", "sent_ms,received_ms\n5000,5040\n5020,-1\n5040,5080\n")
    expect run_command("marked.csv").stdout
      .contains("Warning: the packet sent at 0.020 s arrived 5.041 s before")
    expect not run_command("marked.csv --lost -1").stdout.contains("Warning")
  })
}

test "a wrong command line is refused" with scenarios {
  with_tool(() => {
    outcome = run_command(
      each(
        "",
        "steady.csv --unit h",
        "steady.csv -n 0",
        "steady.csv --outage-ms -1",
        "steady.csv --sent received_ms",
      )
    )
    expect outcome.exit_code == 2 and outcome.stdout == ""
  })
}
