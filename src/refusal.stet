// Why a record can't be used. A refusal runs nothing, and leaves the folder as it was.

pub type Refusal =
  | not_a_record
  | different_race(changes: List<Text>)
  | in_use
  | unreadable(file: Text, line_number: Int)
  | wrong_trial(number: Int)
  | damaged_reference(scene: Text, detail: Text)
  | still_running
  | extra_trials

pub fn Refusal.message(self) -> Text {
  match self {
    :not_a_record => "what --record names is not a record, and isn't an empty folder"
    :different_race(changes) => "the record is of a different race: {changes.join("; ")}"
    :in_use => "the record is in use by another tuner"
    :unreadable(file, line_number) => damaged("line {line_number} of {file} can't be understood")
    :wrong_trial(number) => damaged("trial {number} isn't the one that's due")
    :damaged_reference(scene, detail) => damaged("in the reference for {scene}, {detail}")
    :still_running =>
      "the record is in use: a trial or a check from an earlier run is still running"
    :extra_trials => damaged("it goes on after the race is decided")
  }
}

fn damaged(detail: Str) -> Text { "the record is damaged: {detail}" }

pub fn Refusal.exit_code(self) -> u8 {
  match self {
    :not_a_record | :different_race(_) => 2
    :in_use | :still_running => 1
    :unreadable(_, _) | :wrong_trial(_) | :damaged_reference(_, _) | :extra_trials => 1
  }
}

// Whether it comes in the middle of the race, whose report then ends with "the race didn't finish".
pub fn Refusal.interrupts_race(self) -> Bool {
  match self {
    :not_a_record | :different_race(_) | :in_use | :unreadable(_, _) => false  // It hasn't begun.
    :wrong_trial(_) | :damaged_reference(_, _) | :still_running => true
    :extra_trials => false  // Its verdict has been reported.
  }
}
