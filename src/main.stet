// Tag in the Dark Pool: a duel between blind cave fish.
import ./grid

fn main() {
  Console.print("Tag in the Dark Pool, {grid.width} cells by {grid.height}")
}
