fn fitted(words: Str) -> Text {
  label("name", 1.0, 2.0, words, font_size: 13.0, room: 290.0).text()
}

test "a name that's sure to fit is left alone" {
  words = each("sign", "päring", "подпись", "署名", "a�…", "WWWWWWWWWWWWWWWWWWWW")
  expect fitted(words) == svg.label("name", 1.0, 2.0, words).text()
}

test "a wide name shrinks, and loses nothing" {
  words = "W".repeat(40)
  expect fitted(words) == "<text class='name' x='1' y='2' style='font-size: 6.5px'>{words}</text>\n"
}

test "a name whose width can't be guessed is given one" {
  expect fitted("﷽‱").contains("13px' textLength='29' lengthAdjust='spacingAndGlyphs'>﷽‱<")
  expect fitted("‱".repeat(40)).contains(" textLength='290' ")
}

test "a letter keeps two accents, but not a tower of them" {
  accent = "\u{301}"
  expect fitted("a{accent.repeat(50)}b{accent}").contains(">a{accent}{accent}b{accent}<")
}
