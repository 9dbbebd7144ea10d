// Writes a profile as a shell script that drives Linux's netem.
//
// The claims read the script as a shell would, by its lines and their words, and follow the order
// of the arguments in tc-netem(8).
import ./profile { Phase, Profile }
import ./units { Percent, Thousandths, brief, seconds, spells }

const script_start: Str = embed "netem_start.txt"

spec fn is_ms(word: [u8], time: Thousandths) -> Bool {
  word.ends_with("ms") and spells(word[..word.size - 2], time.units, 3)
}

spec fn is_chance(word: [u8], chance: Percent) -> Bool {
  word.ends_with("%") and spells(word[..word.size - 1], chance.units, 6)
}

// The jitter is the phase's own, but never more than its delay.
spec fn sets_delay(words: [Text], phase: Phase) -> Bool {
  match words {
    ["delay", delay] =>
      is_ms(delay, phase.delay_ms) and (phase.delay_ms == 0 or phase.jitter_ms == 0)
    ["delay", delay, jitter, "distribution", "normal"] => is_ms(delay, phase.delay_ms)
      and is_ms(
        jitter,
        if phase.jitter_ms <= phase.delay_ms { phase.jitter_ms } else { phase.delay_ms },
      )
    else => false
  }
}

spec fn sets_loss(words: [Text], phase: Phase) -> Bool {
  match words {
    ["loss", "random", chance] =>
      phase.bursts is none and is_chance(chance, phase.scattered_percent)
    ["loss", "gemodel", start, end, "100%", outside] => phase.bursts is some(bursts)
      and is_chance(start, bursts.start_percent)
      and is_chance(end, bursts.end_percent)
      and is_chance(outside, phase.scattered_percent)
    else => false
  }
}

// The words call `phase` with the phase's duration and settings, and the rest are a comment.
spec fn plays(words: [Text], phase: Phase) -> Bool {
  any comment_at in 2..words.size - 1 {
    any loss_at in 2..comment_at {
      words[0] == "phase"
        and spells(words[1], phase.duration_ms, 3)
        and sets_delay(words[2..loss_at], phase)
        and sets_loss(words[loss_at..comment_at], phase)
        and words[comment_at] == ""
        and words[comment_at + 1] == "#"
    }
  }
}

spec fn lacks(texts: [Text], byte: u8) -> Bool {
  every text in texts { not text.bytes.has(byte) }
}

spec fn are_words(texts: [Text]) -> Bool { lacks(texts, ' ') and lacks(texts, '\n') }

spec fn splits_into(text: [u8], separator: u8, parts: [Text]) -> Bool {
  text.parts(separator).size == parts.size
    and every at, part in parts { text.parts(separator)[at] == part }
}

spec fn is_line_for(line: [u8], phase: Phase) -> Bool {
  any words: List<Text> { splits_into(line, ' ', words) and plays(words, phase) }
}

// After its fixed start, the script has a line for each phase, in order, and nothing else.
pub spec fn plays_each_phase(text: [u8], phases: [Phase]) -> Bool {
  if not text.starts_with(script_start) { return false }
  lines = text[script_start.size..].parts('\n')
  lines.size == phases.size + 1
    and lines[phases.size] == ""
    and every at, phase in phases { is_line_for(lines[at], phase) }
}

proof fn splitting_undoes_joining(parts: [Text], separator: Str) {
  require parts.size > 0, separator.size == 1, lacks(parts, separator[0])
  decreases parts.size
  claim splits_into(parts.join(separator), separator[0], parts)
  claim every byte: u8 {
    if lacks(parts, byte) and byte != separator[0] { not parts.join(separator).has(byte) }
  }

  if parts.size > 1 { splitting_undoes_joining(parts[..parts.size - 1], separator) }
}

fn ms_word(time: Thousandths) -> Text {
  claim is_ms(result, time) and are_words([result])

  "{brief(time)}ms"
}

fn chance_word(chance: Percent) -> Text {
  claim is_chance(result, chance) and are_words([result])

  "{brief(chance)}%"
}

// netem can't delay a packet by less than 0, so any more jitter would inflate the mean delay.
pub fn script_jitter_ms(phase: Phase) -> Thousandths { min(phase.jitter_ms, phase.delay_ms) }

fn delay_words(phase: Phase) -> List<Text> {
  claim sets_delay(result, phase) and are_words(result)

  // tc refuses a distribution without both. It needs one, or it takes the jitter as a range.
  jitter_ms = script_jitter_ms(phase)
  if jitter_ms == 0 { return ["delay", ms_word(phase.delay_ms)] }
  ["delay", ms_word(phase.delay_ms), ms_word(jitter_ms), "distribution", "normal"]
}

fn loss_words(phase: Phase) -> List<Text> {
  claim sets_loss(result, phase) and are_words(result)

  scattered = chance_word(phase.scattered_percent)
  bursts = phase.bursts else return ["loss", "random", scattered]
  [
    "loss",
    "gemodel",
    chance_word(bursts.start_percent),
    chance_word(bursts.end_percent),
    "100%",
    scattered,
  ]
}

fn phase_line(phase: Phase) -> Text {
  claim is_line_for(result, phase) and not result.has('\n')

  call: List<Text> = ["phase", seconds(phase.duration_ms)]
  delay = delay_words(phase)
  loss = loss_words(phase)

  kind = if phase.stall_ms is none { phase.loss_kind.name } else { "stall" }

  // The empty word makes a second space.
  comment: List<Text> = ["", "#", "from", seconds(phase.start_ms), "s:", kind]
  words = call + delay + loss + comment
  prove are_words(words)
  prove plays(words, phase)

  // So a shell reads the same words back.
  proof splitting_undoes_joining(words, " ")
  words.join(" ")
}

pub fn script(fitted: Profile) -> Text {
  claim plays_each_phase(result, fitted.phases)

  var lines = fitted.phases.map(phase => phase_line(phase))
  lines.push("")
  proof splitting_undoes_joining(lines, "\n")
  script_start + lines.join("\n")
}
