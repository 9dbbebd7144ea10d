// Where profiles are saved, and what they may overwrite.
import server/scenarios { CommandResult, check_all_or_nothing, read_file, run_command, write_file }
import ../main { steady_call, with_tool }
import ./tables { table_of_delays_ms }

test "the profile is saved under the recording's name" with scenarios {
  with_tool(() => {
    expect run_command("steady.csv").exit_code == 0
    expect read_file("profiles/steady.json") == """
      \{
        "duration_ms": 61,
        "drift_ppm": 0.000,
        "phases": [
          \{
            "start_ms": 0,
            "duration_ms": 61,
            "packets": 4,
            "lost_packets": 0,
            "delay_ms": 40.000,
            "jitter_ms": 0.000,
            "loss_kind": "clean",
            "loss_percent": 0.000000,
            "scattered_percent": 0.000000
          }
        ]
      }

      """
    expect run_command("steady.csv -o lab/new").stdout.contains("Saved as lab/new/steady.json\n")
    expect read_file("lab/new/steady.json") == read_file("profiles/steady.json")
  })
}

test "a profile doesn't overwrite its own recording, and the highest exit code wins"
    with scenarios {
  with_tool(() => {
    flat = table_of_delays_ms(3_000, _ => 30)
    write_file("bad.csv", "sent_ms,received_ms\n0,30\n20,soon\n")
    write_file("flat.json", flat)
    expect run_command("bad.csv flat.json -o .") == CommandResult {
      exit_code: 3,
      stderr: """
        phasefit: bad.csv: line 3: received_ms isn't a time: 'soon'
        phasefit: flat.json: its profile wasn't saved: it would overwrite flat.json

        """,
    }

    expect read_file("flat.json") == flat
  })
}

test "a profile doesn't overwrite a recording, even one that hasn't been read yet" with scenarios {
  with_tool(() => {
    write_file("steady.json", steady_call)
    outcome = run_command("steady.csv steady.json -o .")
    expect outcome.exit_code == 3
    expect outcome.stderr.starts_with(
      "phasefit: steady.csv: its profile wasn't saved: it would overwrite steady.json\n"
    )
    expect read_file("steady.json") == steady_call
  })
}

test "of two recordings with one name, the second doesn't overwrite the first's profile"
    with scenarios {
  with_tool(() => {
    write_file("steady.txt", "sent_ms,received_ms\n0,99\n")
    expect run_command("steady.csv steady.txt").exit_code == 3
    expect (read_file("profiles/steady.json") else "").contains(`"packets": 4`)
  })
}

test "a profile that can't be saved isn't reported as saved" with scenarios {
  with_tool(() => {
    write_file("taken", "")
    outcome = run_command("steady.csv -o taken")
    expect outcome.exit_code == 3 and outcome.stdout == ""
  })
}

test "whatever fails, a profile is the old one or the new one" with scenarios {
  with_tool(() => {
    expect run_command("steady.csv --base-delay-ms 5").exit_code == 0
    check_all_or_nothing("steady.csv")
  })
}
