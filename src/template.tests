fn filled(word: Str, scene: Str = "cave") -> List<Text> {
  fill([word], Map.of_pairs([("tile", "32"), ("scene", copy scene)]))
}

test "placeholders are filled in anywhere in a word" {
  expect filled(`--tile={tile}x{tile}`) == ["--tile=32x32"]
  expect filled(`{"tile":{tile}}`) == [`{"tile":32}`]
}

test "other braces are left alone" {
  word = each("", `{`, `}`, `{}`, `{tile`, `${HOME}`, `{ print $1 }`)
  expect filled(word) == [word]
}

test "a value is passed on exactly as it is" (scene: Text) {
  expect filled(`{scene}`, scene) == [scene]
  expect filled(`{scene}`, `my {tile}`) == [`my {tile}`]
}

test "only a name in braces is a mention" {
  expect mentions(["render", `-t{tile}`], "tile")
  expect not mentions(["render", "--tile", `{tiles}`], "tile")
}
