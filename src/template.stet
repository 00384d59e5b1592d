// The user's command, in which a placeholder such as {threads} stands for a value.

pub fn placeholder(name: Str) -> Text { "\{{name}}" }

pub fn mentions(command: [Text], name: Str) -> Bool {
  command.any(word => word.contains(placeholder(name)))
}

// Braces around anything but a known name are left alone, since they may be a shell's or awk's.
// What's filled in isn't searched again, and never splits a word.
pub fn fill(command: [Text], values: Map<Text, Text>) -> List<Text> {
  command.map(word => fill_word(word, values))
}

fn fill_word(word: Str, values: Map<Text, Text>) -> Text {
  var filled = ""
  for at, piece in word.split('{').list() {
    if at == 0 {
      filled.add(piece)
    } else if piece.cut('}') is (name, some(rest)) and values.get(name) is some(value) {
      filled.add("{value}{rest}")
    } else {
      filled.add("\{{piece}")
    }
  }

  filled
}
