// The whole truth about a duel. It's recorded turn by turn, and shown once the duel is over.
import ./cave { Cave }
import ./duel { Ending, Positions, Turn, Who }
import ./fish { Move }
import ./grid { Cell, Direction, cell_name, neighbor }
import ./near_misses { NearMiss, near_misses }
import ./picture {
  beside, computer_head_tile, computer_tail_tile, crest_tile, draw, player_head_tile,
  player_tail_tile, rock_tile, water_tile,
}

// How things stood after a turn: the computer's probability map of the player's head, and where
// the player's ripples had got to.
pub data PlayedTurn { turn: Turn, map: List<F64>, crests: List<Cell> }

pub data Replay { cave: Cave, history: List<PlayedTurn> }

// Returns none if there has been no tag, as when the player has left.
pub fn Replay.ending(self) -> Ending? { @history.last()?.turn.ending }

// Both paths, and the list of near misses.
pub fn Replay.summary(self) -> List<Text> {
  misses = @misses()
  var lines = beside(
    ["   Your path"] + @path_picture(:player, misses),
    ["   The other fish's path"] + @path_picture(:computer, misses),
  )
  lines += ["   S start   @ X end   ! near miss", ""]
  if misses.is_empty() { return lines + ["There were no near misses."] }
  lines
    + ["Near misses:"]
    + misses.map(miss => "  Turn {miss.turn + 1}: {describe_miss(@history[miss.turn].turn, miss)}")
}

fn Replay.misses(self) -> List<NearMiss> {
  near_misses(@cave.pool, @history.map(played => played.turn))
}

fn describe_miss(turn: Turn, miss: NearMiss) -> Text {
  (subject, owner) = if miss.hunter is :player { ("you", "its") } else { ("it", "your") }
  has_noticed = turn.report_of(miss.hunter).surroundings.other is not none
  ending = if has_noticed { "." } else { ", without feeling it." }
  "{subject} came within {Int(miss.gap).with_noun("cell", "cells")} of {owner} tail at {cell_name(miss.tail)}{ending}"
}

// Where a fish's head was at the start, and after each beat.
fn Replay.track_of(self, who: Who) -> List<Cell> {
  start = Positions { player: @cave.player, computer: @cave.computer }
  beats = [start] + @history.flat_map(played => played.turn.beats)
  beats.map(positions => positions.fish_of(who).head)
}

fn Replay.path_picture(self, who: Who, misses: [NearMiss]) -> List<Text> {
  track = @track_of(who)
  var links = Set<(Cell, Cell)>()
  for at in 1..track.size {
    links.extend([(track[at - 1], track[at]), (track[at], track[at - 1])])
  }

  near = Set.of(misses.map(miss => if miss.hunter == who { miss.head } else { miss.tail }))

  draw(cell => {
    if not @cave.pool.is_water[cell] { return rock_tile }
    goes = Direction.all.map(way => neighbor(cell, way) is some(next) and links.has((cell, next)))
    mark = if cell == track.last() {
      if who is :player { "@" } else { "X" }
    } else if cell == track[0] {
      "S"
    } else if near.has(cell) {
      "!"
    } else {
      line_piece(goes[0], goes[1], goes[2], goes[3])
    }

    "{mark}{if goes[Int(Direction.east)] { "─" } else { " " }}"
  })
}

table line_piece(north: Bool, east: Bool, south: Bool, west: Bool) -> Str {
  false | false | false | false => "·"
  true  | false | false | false => "╵"
  false | true  | false | false => "╶"
  false | false | true  | false => "╷"
  false | false | false | true  => "╴"
  true  | false | true  | false => "│"
  false | true  | false | true  => "─"
  true  | true  | false | false => "└"
  true  | false | false | true  => "┘"
  false | true  | true  | false => "┌"
  false | false | true  | true  => "┐"
  true  | true  | true  | false => "├"
  true  | false | true  | true  => "┤"
  true  | true  | false | true  => "┴"
  false | true  | true  | true  => "┬"
  true  | true  | true  | true  => "┼"
}

// One turn, counted from 0: where the fish really were, beside where the computer thought you were.
pub fn Replay.frame(self, at: Size) -> List<Text> {
  played = @history[at]
  (player, computer) = (played.turn.player, played.turn.computer)
  var lines: List<Text> = [
    "Turn {at + 1} of {@history.size}. You: {move_name(player.move)}. It: {move_name(computer.move)}.",
  ]
  lines += beside(
    ["   The pool, and ~ your ripples"] + draw(cell => @true_tile(played, cell)),
    ["   Where it thought you were"] + draw(cell => map_tile(played, cell)),
  )
  lines.push("{"".pad_end(39)}.. 0.5%  :: 2%  ++ 5%  ## 20%")
  for feeling in computer.feelings {
    lines.push("It felt a {feeling.strength.name} ripple from the {feeling.from.text}.")
  }

  chance = played.map[player.fish.head]
  lines.push(
    "It gave {(100.0 * chance).to_fixed(0)}% to {cell_name(player.fish.head)}, where you were."
  )
  for miss in near_misses(@cave.pool, [played.turn]) {
    lines.push("Near miss: {describe_miss(played.turn, miss)}")
  }

  for who in Who.all {
    if played.turn.report_of(who).obstacle is some(:tail) {
      lines.push(if who is :player { "You tagged its tail." } else { "It tagged your tail." })
    }
  }

  lines
}

fn move_name(move: Move) -> Text {
  match move {
    :stroke(stroke, way) => "{stroke.name} {way.name}"
    :glide => "glide"
    :still => "still"
  }
}

fn Replay.true_tile(self, played: PlayedTurn, cell: Cell) -> Text {
  (player, computer) = (played.turn.player.fish, played.turn.computer.fish)
  if cell == player.head { return player_head_tile }
  if cell == player.tail() { return player_tail_tile }
  if cell == computer.head { return computer_head_tile }
  if cell == computer.tail() { return computer_tail_tile }
  if not @cave.pool.is_water[cell] { return rock_tile }
  if played.crests.has(cell) { crest_tile } else { water_tile }
}

// The rocks are left out, since the computer may well suspect a cell that it doesn't know is rock.
fn map_tile(played: PlayedTurn, cell: Cell) -> Text {
  if cell == played.turn.computer.fish.head { return computer_head_tile }
  if cell == played.turn.computer.fish.tail() { return computer_tail_tile }
  shade(played.map[cell])
}

fn shade(chance: F64) -> Str {
  for (least, tile) in [(0.2, "##"), (0.05, "++"), (0.02, "::"), (0.005, "..")] {
    if chance >= least { return tile }
  }

  "  "
}
