test "squiggles become words as the listener grows" {
  text = "Daddy's letter: paperwork, regrettably."
  expect Speech(:toddler, text).lines() == ["Daddy's ~~~~~~: ~~~~~~~~~, ~~~~~~~~~~~."]
  expect Speech(:child, text).lines() == ["Daddy's letter: ~~~~~~~~~, ~~~~~~~~~~~."]
  expect Speech(:teenager, text).lines() == ["Daddy's letter: paperwork, ~~~~~~~~~~~."]
  expect Speech(:adult, text).lines() == [text]
}

test "long paragraphs wrap, and keep their indent" {
  lines = Speech(:toddler, "Look.\n\n {"cave ".repeat(14)}").lines()
  expect lines == ["Look.", "", "    {"cave ".repeat(12)}cave", "    cave"]
}

test "no printed word is unknown, whatever the text" (listener: Age, text: Text) {
  for line in Speech(listener, "{text} wardrobe,{text} {text}paperwork").lines() {
    for word in line.words() {
      expect knows_word(listener, word) or word.bytes.all(byte => "~.,:!?\"".has(byte))
    }
  }
}
