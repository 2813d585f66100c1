// A record is found by taking the key of the key that it was saved under. Earlier versions of the
// page saved it under `name_key`.
fn expect_record_to_be_found(name: Str) {
  key = key_of(name)
  expect (name, key_of(key), key_of(unicode.name_key(name))) == (name, key, key)
}

test "a saved key leads back to its name, whatever character is in it" {
  set_time_limit(120s)
  for code in 0..u32(0x110000) {
    char = Char.of(code) else continue
    if unicode.category(char) is :unassigned | :private_use { continue }
    expect_record_to_be_found("{char}")
  }
}

const awkward =
  "iIİıaßẞΣᾳǰ \u{307}\u{301}\u{323}\u{345}\u{200b}\u{34f}\u{feff}🏴\u{e0067}\u{1100}\u{1161}"

test "and whatever awkward ones are side by side" {
  for first in awkward.chars {
    for second in awkward.chars {
      for third in awkward.chars { expect_record_to_be_found("{first}{second}{third}") }
    }
  }
}

test "and whatever else is typed" (name: Text) { expect_record_to_be_found(name) }
