import ./cave { Cave }
import ./duel { Duel }
import ./helpers { at, pool_with_rocks }

test causes {
  :violent => "hard 1-3 cells off"
  :strong  => "hard 4-6 cells off"
  :clear   => "soft 1-3 cells off, or hard 7-9 cells off"
  :weak    => "soft 4-6 cells off, or hard 10-12 cells off"
  :faint   => "soft 7+ cells off, or hard 13+ cells off"
}

const player = Fish { head: at("B2"), heading: :east }

fn new_duel() -> Duel {
  Duel(Cave {
    pool: pool_with_rocks("C3 H1"),
    player,
    computer: Fish { head: at("F2"), heading: :west },
  })
}

test "the picture has only what the fish has felt, and the other fish only while it's felt" {
  var duel = new_duel(), logbook = Logbook(player)
  logbook.learn(duel.play(:stroke(:soft, :east), :stroke(:soft, :west)).player)
  expect logbook.picture().first_items(7).join("\n") == """
       A B C D E F G H I J K L M N O
      ┌──────────────────────────────┐  You're at C2, facing east.
    1 │░░· · · ░░░░░░░░░░░░░░░░░░░░░░│  You have 1 glide left.
    2 │· o @ · X x ░░░░░░░░░░░░░░░░░░│  You felt it at E2 in turn 1.
    3 │░░· ██· ░░░░░░░░░░░░░░░░░░░░░░│
    4 │░░░░░░░░░░░░░░░░░░░░░░░░░░░░░░│  Turn  At  Ripple   From
    5 │░░░░░░░░░░░░░░░░░░░░░░░░░░░░░░│     1  C2  clear    east
    """

  logbook.learn(duel.play(:still, :still).player)
  expect logbook.picture()[3].starts_with("2 │· o @ · · · ░░")
}

test "each kind of move is put in words" {
  var duel = new_duel()
  expect narrate(duel.play(:glide, :still).player) == ["With no speed to glide on, you lie still."]
  expect narrate(duel.play(:stroke(:hard, :north), :still).player)
    == ["You make a hard stroke north. Rock stops you."]
  expect narrate(duel.play(:stroke(:soft, :east), :still).player)
    == ["You make a soft stroke east."]
  expect narrate(duel.play(:glide, :stroke(:hard, :south)).player)
    == ["You glide east.", "A violent ripple from the south-east: hard 1-3 cells off."]
  expect narrate(duel.play(:still, :still).player) == ["You keep still."]
}
