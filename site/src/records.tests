import json
import random
import test_tabs { css, wait }
import unicode
import ./helpers {
  agree_to_leave, come_back_with, leave_game, mina, open_alley, open_with, play_out, records,
  roll_at, shirts, start_with, theo, turn,
}
import ./rules/children { by_seat }
import ./rules/record { Record }
import ./rules/samples { all_sharp, four_friends, two_friends }

with test_tabs

const no_games = "No games against them yet."

test "a finished game is counted once, for its own rivals, and outlasts a reload" {
  set_time_limit(120s)
  tab = open_alley()
  play_out(tab, 0, 34)
  score = shirts(tab)[1]
  tab.click("Back to the alley")
  tab.click("See the results")
  tab.reload()
  expect records(tab) == ["You've won 0 of 1 game. Your best is {score}."]
  tab.click("Big kids")
  expect records(tab) == [no_games]
}

test "a worse game doesn't replace the best, and another tab's games are kept" {
  set_time_limit(120s)
  tab = open_alley()
  roll_at(tab, -50, 100)
  tab.store(:local, "records", `{"classmates":{"played":3,"won":2,"best":250}}`)
  play_out(tab, -50, 100)
  tab.click("Back to the alley")
  expect records(tab) == ["You've won 2 of 4 games. Your best is 250."]
}

test "a game that's left is a loss against its own rivals, and leaves the best score alone" {
  tab = open_alley()
  tab.store(:local, "records", `{"classmates":{"played":5,"won":2,"best":140}}`)
  tab.click("New game")
  roll_at(tab, 0, 34)
  tab.click("Big kids")
  expect tab.has_text(css("dialog.confirm"), "It will count as a loss.")
  tab.click("Keep playing")
  expect records(tab) == ["You've won 2 of 5 games. Your best is 140."]

  tab.click("Big kids")
  agree_to_leave(tab)
  expect records(tab) == [no_games]
  tab.click("Classmates")
  expect records(tab) == ["You've won 2 of 6 games. Your best is 140."]
}

test "leaving while ahead is no win, and sets no best score" {
  tab = open_alley()
  roll_at(tab, 0, 34)
  wait(3s)
  expect shirts(tab) == [0, 10, 0, 0]
  leave_game(tab)
  expect records(tab) == ["You've won 0 of 1 game."]
}

test "a finished game isn't counted again when the next one begins" {
  set_time_limit(120s)
  tab = open_alley()
  play_out(tab, -50, 100)
  tab.click("Play again")
  expect records(tab) == ["You've won 0 of 1 game."]
}

test "the game still opens if the saved records can't be read" {
  tab = open_alley()
  tab.store(:local, "records", "nonsense")
  tab.reload()
  expect records(tab) == [no_games]
}

test "a game still ends with its results if its record can't be saved" {
  set_time_limit(120s)
  tab = open_alley()
  tab.set_storage_full(true)
  play_out(tab, -50, 100)
  expect tab.texts(css(".summary strong")) == ["0 stickers", "0%"]
  expect tab.stored(:local, "records") is none
}

test "a game still ends with its results if the saved count can go no higher" {
  set_time_limit(120s)
  tab = open_alley()
  tab.store(:local, "records", `{"classmates":{"played":9223372036854775807,"won":2,"best":250}}`)
  play_out(tab, -50, 100)
  tab.click("Back to the alley")
  expect records(tab) == ["You've won 2 of 9,223,372,036,854,775,807 games. Your best is 250."]
}

test "each friend's record follows their name, and the solo records never change" {
  set_time_limit(120s)
  solo_before = `{"classmates":{"played":5,"won":2,"best":140}}`
  tab = open_with(four_friends())
  tab.store(:local, "records", solo_before)
  expect records(tab)[0] == "Ana has no games yet."
  play_out(tab, 0, 34)
  tab.click("Back to the alley")
  expect shirts(tab) == [18, 13, 11, 10]
  expect records(tab) == [
    "Ana has won 1 of 1 game, with a best of 18.",
    "Ben has won 0 of 1 game, with a best of 13.",
    "Cy has won 0 of 1 game, with a best of 11.",
    "Di has won 0 of 1 game, with a best of 10.",
  ]

  come_back_with(tab, all_sharp(["Di", "ANA", "Ben", "Eve"]))
  for (line, speed) in [(-50, 100), (-14, 57), (14, 57)] {
    roll_at(tab, line, speed)
    wait(3s)
  }

  play_out(tab, -50, 100)
  tab.click("Back to the alley")
  expect shirts(tab) == [0, 15, 15, 0]
  expect records(tab) == [
    "Di has won 0 of 2 games, with a best of 10.",
    "ANA has won 2 of 2 games, with a best of 18.",
    "Ben has won 1 of 2 games, with a best of 15.",
    "Eve has won 0 of 1 game.",
  ]

  come_back_with(tab, four_friends())
  expect records(tab)[2] == "Cy has won 0 of 1 game, with a best of 11."
  expect tab.stored(:local, "records") == solo_before
}

test "rivals get no record, and a friend who's beaten by one gets no win" {
  set_time_limit(120s)
  tab = open_with(two_friends())
  play_out(tab, -50, 100)
  expect tab.stored(:local, "people")
    == `{"ana":{"played":1,"won":0,"best":0},"ben":{"played":1,"won":0,"best":0}}`
}

test "a game that's left is a loss for each person, whatever they're called, once it has begun" {
  tab = open_with(all_sharp(["classmates", "__proto__", "You", `"\`]))
  tab.click("New game")
  expect tab.stored(:local, "people") is none
  roll_at(tab, 0, 34)
  leave_game(tab)
  tab.reload()
  expect turn(tab) == "classmates's turn" and tab.stored(:local, "records") is none
  expect records(tab)
    == ["classmates", "__proto__", "You", `"\`].map(name => "{name} has won 0 of 1 game.")
}

test "İpek and ipek have one record" {
  tab = open_alley()
  start_with(tab, ["İpek", "Ben", mina, theo])
  roll_at(tab, 0, 34)
  start_with(tab, ["ipek", "BEN", mina, theo])
  agree_to_leave(tab)
  expect records(tab) == ["ipek has won 0 of 1 game.", "BEN has won 0 of 1 game."]
}

test "records that were saved apart for İpek and ipek are added up, and the next game counts once" {
  tab = open_alley()
  tab.store(
    :local,
    "people",
    `{"i`
      + "\u{307}"
      + `pek":{"played":2,"won":1,"best":18},"ipek":{"played":1,"won":1,"best":25}}`,
  )
  start_with(tab, ["İPEK", "Ben", mina, theo])
  expect records(tab)[0] == "İPEK has won 2 of 3 games, with a best of 25."
  roll_at(tab, 0, 34)
  leave_game(tab)
  for _ in 0..2 {
    expect records(tab)[0] == "İPEK has won 2 of 4 games, with a best of 25."
    tab.reload()
  }
}

test "whatever spellings games were saved under, each game and win shows once, for its own name" {
  set_time_limit(120s)
  people: [List<Text>; 4] = [
    ["İpek", "ipek", "ıpek", "ip\u{ad}ek"],
    ["Işık", "IŞIK", "İŞİK"],
    ["Zoe", "Zoe\u{200b}", "\u{200b} zoe"],
    ["Zoë", "ZOE\u{200d}\u{308}"],
  ]
  var dice = random.new(1)
  tab = open_alley()
  for _ in 0..6 {
    var saved = Map<Text, Record>(), totals = List.filled(4, Record {})
    for game in 0..20 {
      (seat, is_win, score) = (game % 4, dice.below(2), 1 + dice.below(200))

      // This is the key that earlier versions of the page saved a record under.
      key = unicode.name_key(people[seat][dice.below(people[seat].size)])
      saved[key] = with_result(saved.get(key) else Record {}, is_win, score)
      totals[seat] = with_result(totals[seat], is_win, score)
    }

    tab.store(:local, "people", json.encode(saved))
    for games in 5..=6 {
      typed = by_seat(seat => people[seat][dice.below(people[seat].size)])
      come_back_with(tab, all_sharp([typed[0], typed[1], typed[2], typed[3]]))
      expect records(tab).map(line => "{line.cut_text(" has ").1 else ""}")
        == totals.map(total => "won {total.won} of {games} games, with a best of {total.best}.")
      tab.click("Roll")
      leave_game(tab)
    }
  }
}

fn with_result(record: Record, wins: Int, score: Int) -> Record {
  Record { played: record.played + 1, won: record.won + wins, best: max(record.best, score) }
}
