// What the player can type.
import ./fish { Move, Stroke }
import ./grid { Direction }

pub type Command = move(Move) | help | quit

// Case and extra spaces don't matter.
pub fn parse(line: Str) -> Command? {
  lower = line.lower_ascii()
  match lower.words().list() {
    ["g" | "glide"] => :move(:glide)
    ["x" | "still"] => :move(:still)
    ["?" | "help"] => :help
    ["q" | "quit"] => :quit
    [word] if word.size == 2 and word[0] == word[1] =>
      :move(:stroke(:hard, try direction(word[..1])))
    [word] => :move(:stroke(:soft, try direction(word)))
    [stroke, way] => :move(:stroke(try Stroke.from_name(stroke), try direction(way)))
    else => none
  }
}

fn direction(word: Str) -> Direction? {
  Direction.all.first_where(way => word == way.name or word == way.name[..1])
}

pub type ReplayCommand = next | rest | quit

pub fn parse_for_replay(line: Str) -> ReplayCommand? {
  lower = line.lower_ascii()
  match lower.trim() {
    "" => :next
    "a" | "all" => :rest
    "q" | "quit" => :quit
    else => none
  }
}

test parse {
  "n"           => :move(:stroke(:soft, :north))
  "west"        => :move(:stroke(:soft, :west))
  "ee"          => :move(:stroke(:hard, :east))
  "  Hard   S " => :move(:stroke(:hard, :south))
  "soft east"   => :move(:stroke(:soft, :east))
  "G"           => :move(:glide)
  "x"           => :move(:still)
  "still"       => :move(:still)
  "?"           => :help
  "q"           => :quit
  "quit"        => :quit
  ""            => none
  "ne"          => none
  "hard"        => none
  "hard up"     => none
  "n n n"       => none
  "é"           => none
}

test "any line can be parsed or refused" (line: Text) { _ = parse(line) }
