import ./samples { rival_seats, solo_seat }

test "every solo lineup has the solo player second from the left, and rivals of three different hands" {
  for lineup in solo_lineups {
    expect lineup.people() == [solo_seat] and lineup.child(solo_seat) == :person("You", :fair)
    expect Set.of(rival_seats.map(seat => lineup.child(seat).hand())).size == 3
  }
}
