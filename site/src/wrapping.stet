// Breaks a label into lines, which SVG text doesn't do by itself.

// `room` is in ems. Nothing is left out: a line keeps the space that ends it, and a word that's too
// long for any line is split.
pub fn wrapped(label: Str, room: F64) -> List<Text> {
  var lines = List<Text>(), line = "", used = 0.0
  for word in label.words() {
    if used > 0.0 and used + ems(word) > room {
      lines.push(replace(edit line, ""))
      used = 0.0
    }

    for c in word.chars {
      if used > 0.0 and used + ems_of(c) > room {
        lines.push(replace(edit line, ""))
        used = 0.0
      }

      line.push_char(c)
      used += ems_of(c)
    }

    line.push(' ')
    used += ems_of(' ')
  }

  if not line.is_empty() { lines.push(line) }
  lines
}

fn ems(word: Str) -> F64 {
  var total = 0.0
  for c in word.chars { total += ems_of(c) }
  total
}

// The font is the device's, so these are the widths in a broad, bold one.
fn ems_of(c: Char) -> F64 {
  match c {
    ' ' | 'i' | 'j' | 'l' | 'I' | '.' | ',' => 0.38
    'f' | 'r' | 't' | '-' => 0.5
    'm' | 'w' | 'M' | 'W' | '@' | '%' => 1.1
    'A'..='Z' => 0.82
    '\u{2100}'..='\u{10ffff}' => 1.25
    else => 0.71
  }
}

test "a label is broken between its words, and within one only if it has to be" {
  expect wrapped("Boca do Japurá", 20.0) == ["Boca do Japurá "]
  expect wrapped("Boca do Japurá", 6.0) == ["Boca do ", "Japurá "]
  expect wrapped("Aranapu", 3.0) == ["Aran", "apu "] and wrapped(" ", 3.0) == []
}

test "nothing is left out, and no line is too long" (label: Text, spare: u8) {
  room = 1.25 + F64(spare) / 10.0
  lines = wrapped(label, room)
  expect lines.join("").trim() == label.words().list().join(" ")
  for line in lines { expect ems(line.trim()) <= room }
}
