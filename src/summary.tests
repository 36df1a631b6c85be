import ./fixture_list
import ./samples { call_and_show, minute, night_of, play }

test "the summary accounts for each fixture" {
  var night = night_of("A vs B\nC vs D\nE vs F\nG & H vs I & J", boards: 4)
  while call_and_show(edit night, minute(0)) is not none {}
  play(edit night, 0, (12, 25), (25, 12), minute(1))
  play(edit night, 1, (25, 20), (21, 25), minute(1))
  _ = night.check_in("F")
  _ = night.expire(minute(5))
  expect of_night(night.games) == """

    Singles standings
    #  Name  Points  Won  Drawn  Lost  For  Against
    1  B          2    1      0     0   25       12
    2  F          2    1      0     0    0        0
    3  C          0    0      0     0    0        0
    3  D          0    0      0     0    0        0
    3  E          0    0      0     1    0        0
    6  A          0    0      0     1   12       25

    Doubles standings
    #  Name   Points  Won  Drawn  Lost  For  Against
    1  G & H       0    0      0     0    0        0
    1  I & J       0    0      0     0    0        0

    Played
    A vs B  12-25

    Forfeited
    E vs F  walkover to F, E absent

    Disputed
    C vs D  C reported 25-20, D reported 25-21

    Carried over
    G & H vs I & J  # both sides were absent

    4 fixtures: 1 played, 1 forfeited, 1 disputed, 1 carried over

    """
}

test "the fixtures that are carried over can be the next night's list" {
  var night = night_of("round robin: A, Ben Li, C\nA & C vs Ben Li & D")
  night.close(minute(0))
  (_, some(rest)) = of_night(night.games).cut_text("Carried over\n") else panic("no such section")
  (list, _) = rest.cut_text("\n\n")
  expect fixture_list.parse(list).fixtures == night.games.map(game => game.fixture)
}
