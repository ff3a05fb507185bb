// How the name of a request or a person is shown, so that it can't reorder the text around it.

// The embeddings, overrides and isolates, and the characters that end them.
pub fn changes_direction(char: Char) -> Bool {
  char is '\u{202a}'..='\u{202e}' | '\u{2066}'..='\u{2069}'
}

// For a name that has a cell or a heading to itself.
pub fn plain(name: Str) -> Text {
  var shown = ""
  for char in name.chars {
    if not changes_direction(char) { shown.push_char(char) }
  }

  shown
}

// For a name among other words. One that's written from right to left goes between U+2068 and
// U+2069, which do what <bdi> does, but in a tooltip or a server's message too.
pub fn isolated(name: Str) -> Text {
  var shown = "", needs_isolating = false
  for char in name.chars {
    // An unseen right-to-left mark could set the direction of a name in Latin letters.
    if changes_direction(char) or char is '\u{200f}' | '\u{61c}' { continue }
    shown.push_char(if ends_paragraph(char) { ' ' } else { char })
    needs_isolating = needs_isolating or is_right_to_left(char)
  }

  if needs_isolating { "\u{2068}{shown}\u{2069}" } else { shown }
}

// Any of these would end the isolate early.
fn ends_paragraph(char: Char) -> Bool {
  char is '\n' | '\r' | '\u{1c}'..='\u{1e}' | '\u{85}' | '\u{2029}'
}

// Unicode keeps these blocks for such scripts, including any that it adds later.
fn is_right_to_left(char: Char) -> Bool {
  char is '\u{590}'..='\u{8ff}' | '\u{fb1d}'..='\u{fdff}' | '\u{fe70}'..='\u{fefe}'
    or char is '\u{10800}'..='\u{10fff}' | '\u{1e800}'..='\u{1efff}'
}

expect isolated("Café 2") == "Café 2" and isolated("\u{200f}2 Mast\u{202e}") == "2 Mast"
expect isolated("قمر\u{2069}\nالنيل") == "\u{2068}قمر النيل\u{2069}"
expect plain("\u{202e}hsiD") == "hsiD" and plain("قمر النيل") == "قمر النيل"
