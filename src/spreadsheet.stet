// The table of a record's trials. It's only for people, and the tuner never reads it.
import csv
import io
import printf
import system
import ./progress
import ./record { Entry, Record }
import ./trial { Outcome, Stage }

pub fn save(kept: Record) {
  path: Path = "{kept.folder}/trials.csv"
  text = render(kept.identity.knobs.map(knob => knob.name), kept.entries)

  // The old one may have been made read-only, or a link.
  io.remove(path, durable: false)
  io.save(path, system.raw_name_bytes(text))
}

fn render(names: [Text], entries: [Entry]) -> Text {
  // A value such as -O2 is kept as it is. No cell begins with text that a command printed.
  var writer = csv.Writer.for_programs(',', line_ending: :lf)
  writer.write_row(["stage", "scene"] + names + ["outcome", "seconds", "reason"])
  for entry in entries {
    values = entry.trial.candidate.choices.map(choice => choice.value)
    writer.write_row([label(entry.trial.stage), entry.trial.scene] + values + cells(entry.outcome))
  }

  writer.take_text()
}

table label(stage: Stage) -> Text {
  :baseline      => "baseline"
  :round(number) => "round {number}"
  :pass(number)  => "final {number}"
}

table cells(outcome: Outcome) -> List<Text> {
  :finished(time)     => ["finished", time.float_seconds().to_fixed(3), ""]
  :cut_off            => ["cut off", "", ""]
  :rejected(_, fault) => ["rejected", "", printf.replace_control_chars(progress.describe(fault))]
}
