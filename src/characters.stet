// Splits a line into words, and has all the rules for which characters a scenario can contain.
part of scenario

// The words before any comment.
fn words_of(line: Str) -> List<Str> {
  (before_comment, comment) = line.cut('#')
  words = before_comment.words().list()
  for word in words { refuse_unseen(word) }
  if comment is some(text) { refuse_hidden_line(text) }
  words
}

// A pasted space joins two words, and an invisible character makes a name that looks like another.
fn refuse_unseen(word: Str) {
  for c in word.chars {
    if c.is_space() or c is '\u{ad}' | '\u{200b}' | '\u{2060}' | '\u{feff}' {
      fail mistake("{code_of(c)} is a space or an invisible character, which no word can have")
    }
  }
}

// An editor may begin a new line at these characters, and show the rest of a comment as commands.
fn refuse_hidden_line(comment: Str) {
  var line_end: Char? = none
  for c in comment.chars {
    if line_end is none and c is '\r' | '\u{85}' | '\u{2028}' | '\u{2029}' { line_end = c }
    if line_end is some(first) and not c.is_space() {
      fail mistake(
        "{code_of(first)} looks like a line end, but the comment would hide what follows it"
      )
    }
  }
}

// A name is printed in reports. `words_of` doesn't check this, since a link's cost and its place in
// the scenario are reported first.
fn refuse_unprintable(name: Str) {
  if name.chars.any(c => c.is_unsafe_to_print()) {
    fail mistake("a router's name can't have control characters")
  }
}

fn code_of(c: Char) -> Text { "U+{Int(c).hex(4).upper_ascii()}" }
