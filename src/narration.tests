import ./duel { Duel }
import ./fish { Fish }
import ./grid { Direction }
import ./helpers { at, duel_between, still_report }
import ./ripples { Bearing, Feeling }

const player = Fish { head: at("B2"), heading: :east }

fn new_duel() -> Duel {
  duel_between(player, Fish { head: at("F2"), heading: :west }, "C3 H1")
}

test "each kind of move is put in words" {
  var duel = new_duel()
  expect narrate(duel.play(:glide, :still).player) == ["With no speed to glide on, you lie still."]
  expect narrate(duel.play(:stroke(:hard, :north), :still).player)
    == ["You make a hard stroke north. Rock stops you."]
  expect narrate(duel.play(:stroke(:soft, :east), :still).player)
    == ["You make a soft stroke east."]
  expect narrate(duel.play(:glide, :stroke(:hard, :south)).player)
    == ["You glide east.", "A violent ripple from the south-east: hard 1-3 cells off."]
  expect narrate(duel.play(:still, :still).player) == ["You keep still."]
}

test "a bump and a tag are put in words, with where the other fish lies" {
  var duel = new_duel()
  sighting = "You feel the other fish! Its head is at F2, and its tail at G2."
  _ = duel.play(:stroke(:hard, :east), :still)
  expect narrate(duel.play(:stroke(:hard, :east), :still).player)
    == ["You make a hard stroke east. You bump into the other fish.", sighting]
  for way in [Direction.south, :east, :east] { _ = duel.play(:stroke(:soft, way), :still) }
  expect narrate(duel.play(:stroke(:soft, :north), :still).player)
    == ["You make a soft stroke north. You nip a tail!", sighting]
}

test "each ripple of a turn is told, with its own side" {
  feelings = Bearing.all.map(from => Feeling { at: at("B2"), from, strength: :strong })
  sides = "north north-east east south-east south south-west west north-west".words()
  expect narrate(still_report(player, feelings))[1..]
    == sides.map(side => "A strong ripple from the {side}: hard 4-6 cells off.")
}

test causes {
  :violent => "hard 1-3 cells off"
  :strong  => "hard 4-6 cells off"
  :clear   => "soft 1-3 cells off, or hard 7-9 cells off"
  :weak    => "soft 4-6 cells off, or hard 10-12 cells off"
  :faint   => "soft 7+ cells off, or hard 13+ cells off"
}
