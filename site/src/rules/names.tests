import ./samples { problem_with_names }

// A record is found by taking the key of the key that it was saved under. Earlier versions of the
// page saved it under `name_key`.
fn expect_record_to_be_found(name: Str) {
  key = key_of(name)
  expect (name, key_of(key), key_of(unicode.name_key(name))) == (name, key, key)
}

test "a saved key leads back to its name, whatever character is in it" {
  set_time_limit(120s)
  for code in 0..u32(0x110000) {
    char = Char.of(code) else continue
    if unicode.category(char) is :unassigned | :private_use { continue }
    expect_record_to_be_found("{char}")
  }
}

const awkward =
  "iIİıaßẞΣᾳǰ \u{307}\u{301}\u{323}\u{345}\u{200b}\u{34f}\u{feff}🏴\u{e0067}\u{1100}\u{1161}"

test "a saved key leads back to its name, whatever awkward characters are side by side" {
  for first in awkward.chars {
    for second in awkward.chars {
      for third in awkward.chars { expect_record_to_be_found("{first}{second}{third}") }
    }
  }
}

test "a saved key leads back to its name, whatever text is typed" (name: Text) {
  expect_record_to_be_found(name)
}

// Each row is one letter or emoji, in each way that it can be typed. No two rows are the same one.
const spellings: List<List<Text>> = [
  ["i", "I", "İ", "ı", "I\u{307}"],
  ["í", "Í", "ı\u{301}", "İ\u{301}"],
  ["ị", "Ị", "ı\u{323}", "İ\u{323}"],
  ["z", "Z"],
  ["ż", "Ż", "z\u{307}", "Z\u{200d}\u{307}"],
  ["ë", "Ë", "E\u{308}"],
  ["σ", "ς", "Σ"],
  ["z z", "Z Z"],
  ["❤", "❤\u{fe0f}"],
  ["🏴\u{e0067}\u{e0062}\u{e0065}\u{e006e}\u{e0067}\u{e007f}"],
  ["🏴\u{e0067}\u{e0062}\u{e0073}\u{e0063}\u{e0074}\u{e007f}"],
]

const unseen: List<Text> = [
  "\u{200b}",
  "\u{200d}",
  "\u{ad}",
  "\u{feff}",
  "\u{202e}",
  "\u{fe0f}",
  "\u{3164}",
  "\u{2800}",
  "\u{7}",
]

fn pick(choices: [Text], number: u8) -> Text { choices[Int(number) % choices.size] }

// How a letter is typed, and anything that strays in after it unseen.
data Typing { way: u8, stray: u8? }

fn typed(letter: u8, typing: Typing) -> Text {
  pick(spellings[Int(letter) % spellings.size], typing.way)
    + (typing.stray.map(number => pick(unseen, number)) else "")
}

test "two names are the same if they have the same letters, however they're typed" (
  letters: [(u8, Typing, Typing); 2],
  end: u8,
) {
  first = letters.map(((letter, typing, _)) => typed(letter, typing)).join("")
  second = letters.map(((letter, _, typing)) => typed(letter, typing)).join("")
  expect problem_with_names(first, "{pick(unseen, end)} {second}") == :shared_name(0, 1)
}

test "names with different letters are different, however each is typed" (
  first: Typing,
  second: Typing,
) {
  for one in 0..u8(spellings.size) {
    for other in 0..one {
      expect problem_with_names(typed(one, first), typed(other, second)) is none
    }
  }
}

test "a name is refused as empty if nothing in it can be seen" (parts: [u8]) {
  name = parts.map(number => pick(unseen + [" ", "\t", "\u{a0}"], number)).join("")
  expect problem_with_names("Ana", name) == :no_name(1)
}
