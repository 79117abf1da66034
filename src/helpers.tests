// What the tests of several modules share.
import ./grid { Cell, width }
import ./pool { Pool }

// The cell with a name such as "C4".
pub fn at(name: Str) -> Cell { Int(name[1] - '1') * width + Int(name[0] - 'A') }

// Open water, apart from the named cells.
pub fn pool_with_rocks(names: Str) -> Pool {
  var pool = Pool {}
  for name in names.words() { pool.is_water[at(name)] = false }
  pool
}
