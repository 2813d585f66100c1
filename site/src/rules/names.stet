// When two names are the same.
import unicode

const dot_above = '\u{307}'
const black_flag = '\u{1f3f4}'

// Two names are the same if they have the same key. It leaves out capitals, what can't be seen, and
// the difference between i and ı. It's empty if nothing in the name can be seen.
pub fn key_of(name: Str) -> Text {
  var key = "", letter = ' '
  for char in unicode.nfd(unicode.name_key(name)).chars {
    if letter == black_flag and char is '\u{e0020}'..='\u{e007f}' {
      // These are unseen by themselves, but they tell England's flag from Scotland's.
      key.push_char(char)
    } else if is_invisible(char) or (letter == 'i' and char == dot_above) {
      continue
    } else if unicode.mark_category(char) is none {
      letter = if char == 'ı' { 'i' } else { char }
      key.push_char(letter)
    } else {
      key.push_char(char)
    }
  }

  // What was left out may have hidden a space at an end, or parted a letter from its accent.
  unicode.name_key(key)
}

// Unicode's own list leaves out the controls, the blanks of braille and music, and the marks that
// stand for a note or an object in a text. A space between words shows as a gap.
fn is_invisible(char: Char) -> Bool {
  is_control = char is '\u{0}'..='\u{1f}' | '\u{7f}'..='\u{9f}'
  unicode.is_default_ignorable(char)
    or (is_control and not char.is_space())
    or char is '\u{2800}' | '\u{1d159}' | '\u{fff9}'..='\u{fffc}'
}
