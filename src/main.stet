// The command: it reads each recording, saves its profile, and reports on it.
import cli
import io
import system
import ./departures
import ./drift
import ./netem
import ./outages
import ./profile { Profile }
import ./recording { Part, Recording }
import ./records
import ./report
import ./stalls { Stall }
import ./timeline
import ./units

const exit_too_complex: u8 = 1
const exit_bad_input: u8 = 2
const exit_not_saved: u8 = 3

// Condenses recordings of test calls into profiles for a network emulator.
data Options {
  recordings: Recordings,
  out: cli.File?,  // the folder for the profiles, which is otherwise ./profiles
  format: Format = :json,  // the kind of profile
  from: Seconds?,  // use the packets sent from this long after the first
  to: Seconds?,  // use the packets sent before this long after the first
  max_phases: timeline.PhaseCount = 8,  // the most phases that the emulator accepts
  outage_ms: Size = 500,  // a longer outage gets a phase of its own
  pause_ms: outages.Pause = 2_000,  // a longer silence between losses is a pause
  stall_ms: stalls.Threshold = 500,  // a longer hold is a stall
  sent: Text = "sent_ms",  // the column of times when packets were sent
  received: Text = "received_ms",  // the column of times when they were received
  unit: records.Unit = :ms,  // the unit of those times
  lost: Text?,  // what marks a lost packet, besides an empty cell
  drift_ppm: drift.Ppm?,  // how fast the receiver's clock gains, in place of measuring it
  base_delay_ms: units.Millis?,  // the true delay of the quickest packet
}
  where sent != received, "--sent and --received name the same column",
    to is none or (to else 0) > (from else 0), "--to has to be above --from, which is 0 by default"

Options is cli.Cli {
  recordings as "RECORDING"
  out as "-o --out FOLDER"
  format as "--format"
  from as "--from SECONDS"
  to as "--to SECONDS"
  max_phases as "-n --max-phases N"
  outage_ms as "--outage-ms MS"
  pause_ms as "--pause-ms MS"
  stall_ms as "--stall-ms MS"
  sent as "--sent COLUMN"
  received as "--received COLUMN"
  unit as "--unit"
  lost as "--lost MARK"
  drift_ppm as "--drift-ppm PPM"
  base_delay_ms as "--base-delay-ms MS"
}

type Recordings = List<cli.File> where it.size > 0
type Seconds = units.Thousandths where it >= 0

table Format | extension: Str {
  json       | "json"
  netem      | "sh"
}

fn Format.contents(self, fitted: Profile) -> Text {
  match self {
    :json => fitted.json_text()
    :netem => netem.script(fitted)
  }
}

fn Format.warnings(self, fitted: Profile) -> List<Text> {
  match self {
    :json => []
    :netem => report.script_warnings(fitted)
  }
}

fn Options.layout(self) -> records.Layout {
  records.Layout {
    sent_column: @sent,
    received_column: @received,
    unit: @unit,
    lost_mark: @lost else "",
  }
}

fn Options.limits(self) -> timeline.Limits {
  timeline.Limits {
    max_phases: @max_phases,
    outage_rule: outages.Rule { outage_ms: @outage_ms, pause_ms: @pause_ms },
  }
}

fn Options.names_part(self) -> Bool { @from is not none or @to is not none }

// Why one recording got no profile.
data Failure { exit_code: u8, message: Text }

fn failure(exit_code: u8, file: cli.File, reason: Str) -> Failure {
  Failure { exit_code, message: "{file.text()}: {reason}" }
}

// Takes one recording through each step. The claims here say how the steps are joined. Those about
// a single step are on its own function, and the functions follow in order.
fn condense(file: cli.File, options: Options, edit kept: List<Path>) {
  // What's fitted is the chosen part of this file's rows, with the options that the user gave.
  claim before fit(_, call, used) {
    last read_records(file, options) returned rows
      and last correct_clocks(rows, options) returned corrected
      and last choose_part(file, corrected.whole, options) returned part
      and call == part.call
      and used == options
  }

  // What's saved is that profile, once it has been checked against the whole recording.
  claim before save_profile(_, saved, used, _) {
    last correct_clocks(_, _) returned corrected
      and last fit(_, _, _) returned fitted
      and refuse_blackout(file, fitted.profile, corrected.whole.has_delivery(), options) returned _
      and saved == fitted.profile
      and used == options
  }

  claim never uses io.save except [save_profile]

  // `refuse_blackout` only costs a profile if a part was chosen, and it lost everything.
  claim after Profile.new(given, _, _) returned _ {
    save called
      or ((options.from is not none or options.to is not none)
        and every packet in given.packets { packet.delay_us is none })
  }

  // Only the part can be too complex.
  claim if fails Failure { exit_code: 1, .. } { fit failed _ }

  // Success means that a profile was saved.
  claim if succeeds { io.save returned _ }

  corrected = correct_clocks(read_records(file, options), options)
  part = choose_part(file, corrected.whole, options)

  // These come early, so that the whole recording's memory is free for the search.
  notes = notes_on_recording(corrected, part, options)
  has_delivery = corrected.whole.has_delivery()

  fitted = fit(file, part.call, options)
  refuse_blackout(file, fitted.profile, has_delivery, options)
  target = save_profile(file, fitted.profile, options, edit kept)
  print_report(file, part.call, fitted, options, notes, target)
}

fn read_records(file: cli.File, options: Options) -> List<records.Record> {
  claim if succeeds { result.size > 0 and records.is_in_order(result) }

  // The rows are those of this file's whole text.
  claim before records.parse(text, _) {
    any io.read_text(path) returned whole { path == file.path() and text == whole }
  }

  claim if succeeds {
    any records.parse(_, _) returned parsed { result == parsed }
  }

  text = io.read_text(file.path()) catch e {
    fail Failure { exit_code: exit_bad_input, message: "{e.unquoted()}" }
  }

  records.parse(text, options.layout()) catch e { fail failure(exit_bad_input, file, "{e}") }
}

// The whole recording on one clock, and the drift that was taken out of it.
data Corrected { whole: Recording, clocks: drift.Drift }

fn correct_clocks(rows: [records.Record], options: Options) -> Corrected {
  proved require rows.size > 0 and records.is_in_order(rows)
  claim any Recording.new(given, _, _) returned made { given == rows and result.whole == made }

  clocks =
    options.drift_ppm.map(ppm => drift.Drift { ppm, is_uncertain: false }) else drift.estimate(rows)
  Corrected { whole: Recording.new(rows, clocks.ppm, options.base_delay_ms), clocks }
}

fn choose_part(file: cli.File, whole: Recording, options: Options) -> Part {
  claim before Recording.part(given, from_ms, to_ms) {
    given == whole
      and from_ms == (if options.from is some(from) { from.units } else { 0 })
      and (if options.to is some(to) { to_ms == to.units } else { to_ms >= given.duration_ms() })
  }

  claim if succeeds {
    any Recording.part(_, _, _) returned made { made == result }
  }

  // Without the options, that's the whole recording.
  claim if options.from is none and options.to is none { succeeds and result.call == whole }

  whole.part(options.from?.units else 0, options.to?.units else Int.max_value())
    else fail failure(exit_bad_input, file, report.empty_part(whole))
}

fn notes_on_recording(corrected: Corrected, part: Part, options: Options) -> List<Text> {
  whole = corrected.whole
  part_lines: List<Text> = if options.names_part() { [report.part_line(whole, part)] } else { [] }
  part_lines + report.clock_lines(whole, corrected.clocks, part.suspect_packet(whole))
}

// A profile, and all the stalls in its call, whether or not they got phases.
data Fitted { profile: Profile, stalls: List<Stall> }

fn fit(file: cli.File, call: Recording, options: Options) -> Fitted {
  // The profile is this call's, within the limits that the user gave.
  claim before Profile.new(given, limits, _) {
    given == call
      and limits.max_phases == options.max_phases
      and limits.outage_rule.outage_ms == options.outage_ms
      and limits.outage_rule.pause_ms == options.pause_ms
  }

  // It's told of the stalls that the same limits find.
  claim before Profile.new(given, limits, found) {
    any stalls.find(searched, rule, threshold_ms) returned made {
      found == made
        and searched == given
        and rule == limits.outage_rule
        and threshold_ms == options.stall_ms
    }
  }

  claim if succeeds {
    any Profile.new(_, _, found) returned made { result.profile == made and result.stalls == found }
  }

  claim if fails { Profile.new failed _ }

  limits = options.limits()
  found = stalls.find(call, limits.outage_rule, options.stall_ms)
  made = Profile.new(call, limits, found) catch e {
    fail failure(exit_too_complex, file, report.rejection(e, limits))
  }

  Fitted { profile: made, stalls: found }
}

// A part may have left out all the delivered packets that its pauses could share a phase with.
// `has_delivery` is about the whole recording.
fn refuse_blackout(file: cli.File, fitted: Profile, has_delivery: Bool, options: Options) {
  // Only an outage loses everything for long, unless the whole recording was lost.
  claim if succeeds and has_delivery {
    every phase in fitted.phases {
      phase.lost_packets != phase.packets
        or phase.duration_ms <= options.outage_ms
        or phase.loss_kind == :outage
    }
  }

  if has_delivery and fitted.has_blackout(options.outage_ms) {
    fail failure(exit_bad_input, file, report.blackout_part)
  }
}

fn save_profile(file: cli.File, fitted: Profile, options: Options, edit kept: List<Path>) -> Path {
  // What's written is this profile, in the format that the user chose.
  claim before io.save(_, contents, _) {
    match options.format {
      :json => contents == fitted.json_text()
      :netem => netem.plays_each_phase(contents, fitted.phases)
    }
  }

  claim if fails { fails Failure { exit_code: exit_not_saved, .. } }

  folder: Path = if options.out is some(out) { out.path() } else { "profiles" }
  name = "{stem(file.text())}.{options.format.extension}"
  save(folder, name, options.format.contents(fitted), edit kept) catch e {
    fail failure(exit_not_saved, file, "its profile wasn't saved: {e.message}")
  }
}

// A file's name, without its folders or its last extension.
fn stem(path: Str) -> Str {
  (before, after) = path.cut_last('/')
  name = after else before
  (start, _) = name.cut_last('.')
  if start.is_empty() { name } else { start }
}

// Asks the file system, since links and letter case give one file many names.
fn find_same_file(target: Path, paths: [Path]) -> Int? {
  claim if succeeds and result is none {
    every path in paths {
      io.is_same_file(target, path) returned false or io.is_same_file(target, path) failed _
    }
  }

  for at, path in paths {
    // A recording that can't be reached can't be overwritten either.
    is_same = io.is_same_file(target, path) catch io.Error {
      reason: :not_folder | :denied | :link | :invalid,
      ..,
    } {
      false
    }

    if is_same { return at }
  }

  none
}

// `kept` has the recordings and the profiles that were saved so far, which mustn't be overwritten.
fn save(folder: Path, name: Str, contents: Str, edit kept: List<Path>) -> Path {
  claim before io.save(path, _, _) { last find_same_file(path, old kept) returned none }
  claim every io.save(path, _, _) returned _ { kept.has(path) }
  claim (old kept).is_prefix_of(kept)

  target: Path = "{folder}/{name}"
  {
    io.make_folders(folder)
    if find_same_file(target, kept) is some(at) {
      fail Failure { exit_code: exit_not_saved, message: "it would overwrite {kept[at].display()}" }
    }

    io.save(target, contents)
  } catch io.Error(e) {
    fail Failure { exit_code: exit_not_saved, message: "{e.unquoted()}" }
  }

  kept.push(target)
  target
}

fn print_report(
  file: cli.File,
  call: Recording,
  fitted: Fitted,
  options: Options,
  notes: [Text],
  target: Path,
) {
  proved require stalls.are_placed(fitted.stalls, call, options.limits().outage_rule)

  warnings =
    stall_warnings(call, options.limits(), fitted) + options.format.warnings(fitted.profile)
  worst = departures.find(call, fitted.profile)
  Console.print(
    report.text(file.text(), call, fitted.profile, notes + warnings, worst, target.display())
  )
}

fn stall_warnings(call: Recording, limits: timeline.Limits, fitted: Fitted) -> List<Text> {
  proved require stalls.are_placed(fitted.stalls, call, limits.outage_rule)
  claim result.is_empty() == every stall in fitted.stalls { fitted.profile.replays(stall) }

  skipped = fitted.stalls.count(stall => not fitted.profile.replays(stall))
  if skipped == 0 { return [] }
  needed = timeline.phases_for_all(call, limits, fitted.stalls)
  [report.stall_warning(skipped, fitted.stalls.size, needed)]
}

fn main() -> u8 {
  // No other code changes a file.
  claim never uses files except [files.read, io.make_folders, io.save]
  claim never uses io.save except [save]

  // `save` is told to keep every recording, and every profile that this run has saved.
  claim before save(_, _, _, kept) {
    any cli.read<Options>(_, _, _, _, _) returned given {
      every file in given.recordings { kept.has(file.path()) }
    }
  }

  claim before save(_, _, _, kept) {
    every io.save(path, _, _) returned _ { kept.has(path) }
  }

  options = cli.read<Options>("phasefit") catch e { return cli.report(e) }
  var exit_code: u8 = 0, kept = options.recordings.map(file => file.path())
  for file in options.recordings {
    condense(file, options, edit kept) catch e {
      message = system.unquoted_line(e.message)
      exit_code = max(exit_code, io.report(e.exit_code, "phasefit: {message}"))
    }
  }

  exit_code
}
