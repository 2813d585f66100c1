fn person(name: Str) -> Child { :person(name, :fair) }

// These two people stand to the left of Mina and Theo.
fn problem_with_names(first: Str, second: Str) -> Problem? {
  problem_with([person(first), person(second), :rival(:mina), :rival(:theo)])
}

test "two to four must be people" {
  (ana, ben) = (person("Ana"), person("Ben"))
  expect problem_with([:rival(:pip), :rival(:otto), :rival(:mina), :rival(:theo)])
    == :too_few_people
  expect problem_with([:rival(:pip), ana, :rival(:mina), :rival(:theo)]) == :too_few_people
  expect problem_with([:rival(:pip), ana, :rival(:mina), ben]) is none
  expect problem_with([person("Cy"), ana, person("Di"), ben]) is none
}

test "a name has 1 to 10 characters, once the spaces at its ends are dropped" {
  for name in ["", "   ", "\u{a0}\u{3000}"] {
    expect problem_with_names("Ana", name) == :no_name(1)
  }

  for name in ["Christopher", "Mary Jo Ann"] {
    expect problem_with_names(name, "Ben") == :long_name(0)
  }

  for name in ["A", " WWWWWWWWWW ", "<b>Al</b>", "e\u{301}".repeat(10), "👩‍🚀".repeat(10)] {
    expect problem_with_names(name, "Ben") is none
  }
}

test "no two seats share a name, whatever its capitals" {
  expect problem_with_names("Ana", " ana ") == :shared_name(0, 1)
  expect problem_with_names("Zoë", "ZOE\u{308}") == :shared_name(0, 1)
  expect problem_with_names("Zoë", "Zoe") is none
  expect problem_with_names("Ana", "mina") == :shared_name(1, 2)
  expect problem_with_names("Ana", "Pip") is none
  expect problem_with([:rival(:theo), person("Ana"), person("Ben"), :rival(:theo)])
    == :shared_name(0, 3)
}

// Each row is one letter or emoji, in each way that it can be typed. No two rows are the same one.
const spellings: List<List<Text>> = [
  ["i", "I", "İ", "ı", "I\u{307}"],
  ["í", "Í", "ı\u{301}", "İ\u{301}"],
  ["ị", "Ị", "ı\u{323}", "İ\u{323}"],
  ["z", "Z"],
  ["ż", "Ż", "z\u{307}", "Z\u{200d}\u{307}"],
  ["ë", "Ë", "E\u{308}"],
  ["σ", "ς", "Σ"],
  ["z z", "Z Z"],
  ["❤", "❤\u{fe0f}"],
  ["🏴\u{e0067}\u{e0062}\u{e0065}\u{e006e}\u{e0067}\u{e007f}"],
  ["🏴\u{e0067}\u{e0062}\u{e0073}\u{e0063}\u{e0074}\u{e007f}"],
]

const unseen: List<Text> = [
  "\u{200b}",
  "\u{200d}",
  "\u{ad}",
  "\u{feff}",
  "\u{202e}",
  "\u{fe0f}",
  "\u{3164}",
  "\u{2800}",
  "\u{7}",
]

fn pick(choices: [Text], number: u8) -> Text { choices[Int(number) % choices.size] }

// How a letter is typed, and anything that strays in after it unseen.
data Typing { way: u8, stray: u8? }

fn typed(letter: u8, typing: Typing) -> Text {
  pick(spellings[Int(letter) % spellings.size], typing.way)
    + (typing.stray.map(number => pick(unseen, number)) else "")
}

test "two names are the same if they have the same letters, however they're typed" (
  letters: [(u8, Typing, Typing); 2],
  end: u8,
) {
  first = letters.map(((letter, typing, _)) => typed(letter, typing)).join("")
  second = letters.map(((letter, _, typing)) => typed(letter, typing)).join("")
  expect problem_with_names(first, "{pick(unseen, end)} {second}") == :shared_name(0, 1)
}

test "and only then" (first: Typing, second: Typing) {
  for one in 0..u8(spellings.size) {
    for other in 0..one {
      expect problem_with_names(typed(one, first), typed(other, second)) is none
    }
  }
}

test "a name is refused as empty if nothing in it can be seen" (parts: [u8]) {
  name = parts.map(number => pick(unseen + [" ", "\t", "\u{a0}"], number)).join("")
  expect problem_with_names("Ana", name) == :no_name(1)
}
