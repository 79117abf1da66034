// What the player can type.
import ./fish { Move, Stroke }
import ./grid { Direction }

pub type Command = move(Move) | help | quit

// Case and extra spaces don't matter.
pub fn parse(line: Str) -> Command? {
  lower = line.lower_ascii()
  match lower.words().list() {
    ["g" | "glide"] => :move(:glide)
    ["x" | "still"] => :move(:still)
    ["?" | "help"] => :help
    ["q" | "quit"] => :quit
    [word] if word.size == 2 and word[0] == word[1] =>
      :move(:stroke(:hard, try direction(word[..1])))
    [word] => :move(:stroke(:soft, try direction(word)))
    [stroke, way] => :move(:stroke(try Stroke.from_name(stroke), try direction(way)))
    else => none
  }
}

fn direction(word: Str) -> Direction? {
  Direction.all.first_where(way => word == way.name or word == way.name[..1])
}

pub type ReplayCommand = next | rest | quit

pub fn parse_for_replay(line: Str) -> ReplayCommand? {
  lower = line.lower_ascii()
  match lower.trim() {
    "" => :next
    "a" | "all" => :rest
    "q" | "quit" => :quit
    else => none
  }
}

// At the list of a match's duels. `replay` has an index into that list.
pub type ListCommand = replay(Size) | quit

pub fn parse_for_list(line: Str, duel_count: Size) -> ListCommand? {
  lower = line.lower_ascii()
  match lower.trim() {
    "q" | "quit" => :quit
    word if word.parse_digits(10) is some(number) and 1 <= number <= duel_count =>
      :replay(Int(number) - 1)
    else => none
  }
}

test parse_for_list {
  "1", 12                    => :replay(0)
  " 12 ", 12                 => :replay(11)
  "Quit", 12                 => :quit
  "q", 12                    => :quit
  "0", 12                    => none
  "13", 12                   => none
  "-1", 12                   => none
  "1 2", 12                  => none
  "18446744073709551617", 12 => none
  "all", 12                  => none
  "", 12                     => none
}

test parse {
  "n"           => :move(:stroke(:soft, :north))
  "west"        => :move(:stroke(:soft, :west))
  "ee"          => :move(:stroke(:hard, :east))
  "  Hard   S " => :move(:stroke(:hard, :south))
  "soft east"   => :move(:stroke(:soft, :east))
  "G"           => :move(:glide)
  "x"           => :move(:still)
  "still"       => :move(:still)
  "?"           => :help
  "q"           => :quit
  "quit"        => :quit
  ""            => none
  "ne"          => none
  "hard"        => none
  "hard up"     => none
  "n n n"       => none
  "é"           => none
}

test "any line can be parsed or refused" (line: Text) { _ = parse(line) }
