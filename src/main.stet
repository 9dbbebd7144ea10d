// The command: it reads each recording, saves its profile, and reports on it.
import cli
import io
import system
import ./departures
import ./drift
import ./netem
import ./outages
import ./profile { Profile }
import ./recording { Recording }
import ./records
import ./report
import ./stalls
import ./timeline
import ./units

const exit_too_complex: u8 = 1
const exit_bad_input: u8 = 2
const exit_not_saved: u8 = 3

// Condenses recordings of test calls into profiles for a network emulator.
data Options {
  recordings: Recordings,
  out: cli.File?,  // the folder for the profiles, which is otherwise ./profiles
  format: Format = :json,  // the kind of profile
  from: Seconds?,  // use the packets sent from this long after the first
  to: Seconds?,  // use the packets sent before this long after the first
  max_phases: timeline.PhaseCount = 8,  // the most phases that the emulator accepts
  outage_ms: Size = 500,  // a longer outage gets a phase of its own
  pause_ms: outages.Pause = 2_000,  // a longer silence between losses is a pause
  stall_ms: stalls.Threshold = 500,  // a longer hold is a stall
  sent: Text = "sent_ms",  // the column of times when packets were sent
  received: Text = "received_ms",  // the column of times when they were received
  unit: records.Unit = :ms,  // the unit of those times
  lost: Text?,  // what marks a lost packet, besides an empty cell
  drift_ppm: drift.Ppm?,  // how fast the receiver's clock gains, in place of measuring it
  base_delay_ms: units.Millis?,  // the true delay of the quickest packet
}
  where sent != received, "--sent and --received name the same column",
    to is none or (to else 0) > (from else 0), "--to has to be above --from, which is 0 by default"

Options is cli.Cli {
  recordings as "RECORDING"
  out as "-o --out FOLDER"
  format as "--format"
  from as "--from SECONDS"
  to as "--to SECONDS"
  max_phases as "-n --max-phases N"
  outage_ms as "--outage-ms MS"
  pause_ms as "--pause-ms MS"
  stall_ms as "--stall-ms MS"
  sent as "--sent COLUMN"
  received as "--received COLUMN"
  unit as "--unit"
  lost as "--lost MARK"
  drift_ppm as "--drift-ppm PPM"
  base_delay_ms as "--base-delay-ms MS"
}

type Recordings = List<cli.File> where it.size > 0
type Seconds = units.Thousandths where it >= 0

table Format | extension: Str {
  json       | "json"
  netem      | "sh"
}

fn Format.contents(self, fitted: Profile) -> Text {
  match self {
    :json => fitted.json_text()
    :netem => netem.script(fitted)
  }
}

fn Format.warnings(self, fitted: Profile) -> List<Text> {
  match self {
    :json => []
    :netem => report.script_warnings(fitted)
  }
}

fn Options.layout(self) -> records.Layout {
  records.Layout {
    sent_column: @sent,
    received_column: @received,
    unit: @unit,
    lost_mark: @lost else "",
  }
}

fn Options.limits(self) -> timeline.Limits {
  timeline.Limits {
    max_phases: @max_phases,
    outage_rule: outages.Rule { outage_ms: @outage_ms, pause_ms: @pause_ms },
  }
}

fn Options.names_part(self) -> Bool { @from is not none or @to is not none }

// Why one recording got no profile.
data Failure { exit_code: u8, message: Text }

fn read_records(file: cli.File, layout: records.Layout) -> List<records.Record> {
  claim if succeeds { result.size > 0 and records.is_in_order(result) }

  text = io.read_text(file.path()) catch e {
    fail Failure { exit_code: exit_bad_input, message: "{e.unquoted()}" }
  }

  records.parse(text, layout) catch e {
    fail Failure { exit_code: exit_bad_input, message: "{file.text()}: {e}" }
  }
}

// A file's name, without its folders or its last extension.
fn stem(path: Str) -> Str {
  (before, after) = path.cut_last('/')
  name = after else before
  (start, _) = name.cut_last('.')
  if start.is_empty() { name } else { start }
}

// Asks the file system, since links and letter case give one file many names.
fn find_same_file(target: Path, paths: [Path]) -> Int? {
  claim if succeeds and result is none {
    every path in paths {
      io.is_same_file(target, path) returned false or io.is_same_file(target, path) failed _
    }
  }

  for at, path in paths {
    // A recording that can't be reached can't be overwritten either.
    is_same = io.is_same_file(target, path) catch io.Error {
      reason: :not_folder | :denied | :link | :invalid,
      ..,
    } {
      false
    }

    if is_same { return at }
  }

  none
}

// `kept` has the recordings and the profiles that were saved so far, which mustn't be overwritten.
fn save(folder: Path, name: Str, contents: Str, edit kept: List<Path>) -> Path {
  claim before io.save(path, _, _) { last find_same_file(path, old kept) returned none }
  claim every io.save(path, _, _) returned _ { kept.has(path) }
  claim (old kept).is_prefix_of(kept)

  target: Path = "{folder}/{name}"
  {
    io.make_folders(folder)
    if find_same_file(target, kept) is some(at) {
      fail Failure { exit_code: exit_not_saved, message: "it would overwrite {kept[at].display()}" }
    }

    io.save(target, contents)
  } catch io.Error(e) {
    fail Failure { exit_code: exit_not_saved, message: "{e.unquoted()}" }
  }

  kept.push(target)
  target
}

fn stall_warnings(
  call: Recording,
  limits: timeline.Limits,
  found: [stalls.Stall],
  fitted: Profile,
) -> List<Text> {
  proved require stalls.are_placed(found, call, limits.outage_rule)
  claim result.is_empty() == every stall in found { fitted.replays(stall) }

  skipped = found.count(stall => not fitted.replays(stall))
  if skipped == 0 { return [] }
  [report.stall_warning(skipped, found.size, timeline.phases_for_all(call, limits, found))]
}

fn condense(file: cli.File, options: Options, edit kept: List<Path>) {
  // What's saved is the profile of the chosen part of this file's rows, within the limits that the
  // user gave.
  claim before records.parse(text, _) {
    any io.read_text(path) returned whole { path == file.path() and text == whole }
  }

  claim before Recording.new(given, _, _) {
    any records.parse(_, _) returned parsed { given == parsed }
  }

  claim before Recording.part(given, from_ms, to_ms) {
    from_ms == (if options.from is some(from) { from.units } else { 0 })
      and (if options.to is some(to) { to_ms == to.units } else { to_ms >= given.duration_ms() })
      and any Recording.new(_, _, _) returned made { given == made }
  }

  claim before Profile.new(given, limits, _) {
    limits.max_phases == options.max_phases
      and limits.outage_rule.outage_ms == options.outage_ms
      and limits.outage_rule.pause_ms == options.pause_ms
      and any Recording.part(_, _, _) returned made { made is some(part) and given == part.call }
  }

  // Without the options, that's the whole recording.
  claim before Profile.new(given, _, _) {
    options.from is not none
      or options.to is not none
      or any Recording.new(_, _, _) returned made { given == made }
  }

  claim before Profile.new(given, limits, found) {
    any stalls.find(searched, rule, threshold_ms) returned made {
      found == made
        and searched == given
        and rule == limits.outage_rule
        and threshold_ms == options.stall_ms
    }
  }

  claim before io.save(_, contents, _) {
    any Profile.new(_, _, _) returned made {
      match options.format {
        :json => contents == made.json_text()
        :netem => netem.plays_each_phase(contents, made.phases)
      }
    }
  }

  // Only an outage loses everything for long, unless the whole recording was lost.
  claim before io.save(_, _, _) {
    any Recording.new(_, _, _) returned whole {
      any Profile.new(_, _, _) returned made {
        (every packet in whole.packets { packet.delay_us is none }) or every phase in made.phases {
          phase.lost_packets != phase.packets
            or phase.duration_ms <= options.outage_ms
            or phase.loss_kind == :outage
        }
      }
    }
  }

  // That only costs a profile if a part was chosen, and it lost everything.
  claim after Profile.new(given, _, _) returned _ {
    save called
      or ((options.from is not none or options.to is not none)
        and every packet in given.packets { packet.delay_us is none })
  }

  // Only the part can be too complex.
  claim if fails Failure { exit_code: 1, .. } { Profile.new failed _ }

  claim if succeeds { io.save returned _ }

  rows = read_records(file, options.layout())
  clocks =
    options.drift_ppm.map(ppm => drift.Drift { ppm, is_uncertain: false }) else drift.estimate(rows)
  whole = Recording.new(rows, clocks.ppm, options.base_delay_ms)
  part = whole.part(options.from?.units else 0, options.to?.units else Int.max_value())
    else fail Failure {
      exit_code: exit_bad_input,
      message: "{file.text()}: {report.empty_part(whole)}",
    }

  // These come early, so that the whole recording's memory is free for the search.
  part_lines: List<Text> = if options.names_part() { [report.part_line(whole, part)] } else { [] }
  notes = part_lines + report.clock_lines(whole, clocks, part.suspect_packet(whole))
  has_delivery = whole.packets.any(packet => not packet.is_lost())

  call = part.call
  found_stalls = stalls.find(call, options.limits().outage_rule, options.stall_ms)
  fitted = Profile.new(call, options.limits(), found_stalls) catch e {
    fail Failure {
      exit_code: exit_too_complex,
      message: "{file.text()}: {report.rejection(e, options.limits())}",
    }
  }

  // A part may have left out all the delivered packets that its pauses could share a phase with.
  if fitted.has_blackout(options.outage_ms) and has_delivery {
    fail Failure { exit_code: exit_bad_input, message: "{file.text()}: {report.blackout_part}" }
  }

  folder: Path = if options.out is some(out) { out.path() } else { "profiles" }
  name = "{stem(file.text())}.{options.format.extension}"
  target = save(folder, name, options.format.contents(fitted), edit kept) catch e {
    fail Failure { ..e, message: "{file.text()}: its profile wasn't saved: {e.message}" }
  }

  warnings =
    stall_warnings(call, options.limits(), found_stalls, fitted) + options.format.warnings(fitted)
  worst = departures.find(call, fitted)
  Console.print(report.text(file.text(), call, fitted, notes + warnings, worst, target.display()))
}

fn main() -> u8 {
  // No other code changes a file.
  claim never uses files except [files.read, io.make_folders, io.save]
  claim never uses io.save except [save]

  // `save` is told to keep every recording, and every profile that this run has saved.
  claim before save(_, _, _, kept) {
    any cli.read<Options>(_, _, _, _, _) returned given {
      every file in given.recordings { kept.has(file.path()) }
    }
  }

  claim before save(_, _, _, kept) {
    every io.save(path, _, _) returned _ { kept.has(path) }
  }

  options = cli.read<Options>("phasefit") catch e { return cli.report(e) }
  var exit_code: u8 = 0, kept = options.recordings.map(file => file.path())
  for file in options.recordings {
    condense(file, options, edit kept) catch failure {
      message = system.unquoted_line(failure.message)
      exit_code = max(exit_code, io.report(failure.exit_code, "phasefit: {message}"))
    }
  }

  exit_code
}
