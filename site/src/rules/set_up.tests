import ./samples { person, problem_with_names }

test "two to four of the children in a set-up must be people" {
  (ana, ben) = (person("Ana"), person("Ben"))
  expect problem_with([:rival(:pip), :rival(:otto), :rival(:mina), :rival(:theo)])
    == :too_few_people
  expect problem_with([:rival(:pip), ana, :rival(:mina), :rival(:theo)]) == :too_few_people
  expect problem_with([:rival(:pip), ana, :rival(:mina), ben]) is none
  expect problem_with([person("Cy"), ana, person("Di"), ben]) is none
}

test "a name has 1 to 10 characters, once the spaces at its ends are dropped" {
  for name in ["", "   ", "\u{a0}\u{3000}"] {
    expect problem_with_names("Ana", name) == :no_name(1)
  }

  for name in ["Christopher", "Mary Jo Ann"] {
    expect problem_with_names(name, "Ben") == :long_name(0)
  }

  for name in ["A", " WWWWWWWWWW ", "<b>Al</b>", "e\u{301}".repeat(10), "👩‍🚀".repeat(10)] {
    expect problem_with_names(name, "Ben") is none
  }
}

test "no two seats share a name, whatever its capitals" {
  expect problem_with_names("Ana", " ana ") == :shared_name(0, 1)
  expect problem_with_names("Zoë", "ZOE\u{308}") == :shared_name(0, 1)
  expect problem_with_names("Zoë", "Zoe") is none
  expect problem_with_names("Ana", "mina") == :shared_name(1, 2)
  expect problem_with_names("Ana", "Pip") is none
  expect problem_with([:rival(:theo), person("Ana"), person("Ben"), :rival(:theo)])
    == :shared_name(0, 3)
}
