test "a name that prints as nothing is no name" {
  // After the spaces come a zero width space, a word joiner, a soft hyphen, a Hangul filler, a
  // blank braille cell, a lone accent and a control character.
  blank = each(
    "",
    " ",
    "\u{a0}",
    "\u{200b}",
    "\u{2060}",
    "\u{ad}",
    "\u{3164}",
    "\u{2800}",
    "\u{301}",
    "\u{7}",
  )
  expect not is_named(blank) and not is_named(" {blank}{blank} ")
  expect is_named("{blank}Ana{blank}")
}

test "a name can be in any script, but can't be just a mark" {
  expect ["Célia", "É", "李", "Ана", "Km 12", "8816"].all(name => is_named(name))
  expect not ["?", "-", "..."].any(name => is_named(name))
}

test "names that print alike have one key" {
  alike = each(
    "VILA SÃO JOSÉ",
    " Vila  São\u{a0}José",
    "Vila Sa\u{303}o Jos\u{200b}é",
    "Vila São José\u{2800}\u{7}",
  )
  expect key_of(alike) == key_of("Vila São José")
}

test "names that can be told apart have different keys" {
  names = ["Plot", "Plot 1", "Plot 2", "Plot 1.2", "Plot 12", "Pará", "Para"]
  expect Set.of(names.map(name => key_of(name))).size == names.size
}
