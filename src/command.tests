// A remark is drawn from plain characters and blanks, with at most one stray that is neither.
const characters: List<Char> = ['a', 'Z', ' ', ' ', '\t', '!', '~']
const strays: List<Char> = ['\r', '\u{c}', '\u{b}', '\u{1f}', '\u{7f}', '\u{a0}', 'é']

// A plain model of tidying a remark: each run of spaces or tabs becomes one space, and none is left
// at either end.
fn tidy(typed: Str) -> Text {
  var text = "", has_gap = false
  for char in typed.chars {
    if char is ' ' | '\t' {
      has_gap = true
      continue
    }

    if has_gap and not text.is_empty() { text.add(" ") }
    text.push_char(char)
    has_gap = false
  }

  text
}

test "whatever follows `say` is tidied, and then refused for the first reason that applies" (
  picks: List<u8>,
  stray: u8?,
  letters: u8,
) {
  var chars = picks.map(pick => characters[pick % characters.size])
  if stray is some(pick) {
    chars.insert(pick % (chars.size + 1), strays[pick % strays.size])
  }

  typed = chars.map(char => "{char}").join("") + "x".repeat(letters)
  remark = tidy(typed)
  line = each("say ", " \tSaY\t") + typed
  if remark.is_empty() {
    expect parse(line) fails Refused { why: "Say what, as in: say good luck" }
  } else if stray is not none {
    expect parse(line) fails Refused { why: "Use only plain letters, digits and punctuation." }
  } else if remark.size > 200 {
    expect parse(line) fails Refused { why: "Keep it to 200 characters." }
  } else {
    expect parse(line) == :say(Remark(remark))
  }
}
