// Tag in the Dark Pool: a duel between blind cave fish. Only this module reads and prints.
import cli
import io
import system
import ./commands { ReplayCommand }
import ./duel { Ending }
import ./fish { Move }
import ./game { Game }
import ./help { help }
import ./logbook { Logbook }
import ./matches { Match, Target }
import ./narration { narrate }
import ./replay { Replay }
import ./screen
import ./seeds { Seed }

// Hunt another blind cave fish's tail, by the ripples that it makes.
data Options {
  seed: Seed?,        // play in the pool with this number, and not in a random one
  first_to: Target?,  // play a match in one pool, until a fish has won N duels
}

Options is cli.Cli

fn main() -> u8 {
  options = cli.read<Options>("darkpool") catch e { return cli.report(e) }
  seed = options.seed else u64(Random.below(1_000_000))
  play(seed, options.first_to) catch e { return io.report(2, "darkpool: {e}") }
  0
}

fn play(seed: Seed, first_to: Target?) uses Console, Stdin {
  Console.print("TAG IN THE DARK POOL, seed {seed}\n\n{help}")
  if first_to is some(target) { play_match(seed, target) } else { play_single_duel(seed) }
}

fn play_single_duel(seed: Seed) {
  var game = Game(seed), logbook = Logbook(game.replay.cave.player)
  play_duel(edit game, edit logbook, heading: [])
  show(game.replay)
}

fn play_match(seed: Seed, first_to: Target) {
  // A replay gives the pool away, so it waits until the match is over, and no play follows it.
  claim before show(_) { last Match.is_over returned true }
  claim before play_duel(_, _, _) { show never called }

  var contest = Match(first_to), game = Game(seed), logbook = Logbook(game.replay.cave.player)
  loop {
    play_duel(edit game, edit logbook, heading: [contest.score_line()])
    contest.record(game.replay)
    if contest.is_over() { break }
    game = game.next(seed, contest.duel_number())
    logbook = logbook.next(game.replay.cave.player)
  }

  print_block([contest.verdict()])
  loop {
    print_block(contest.list())
    at = ask_for_duel(contest.duels.size) else break
    show(contest.duels[at])
  }
}

// Plays until there's a tag or the player leaves. `heading` goes directly above each picture.
fn play_duel(edit game: Game, edit logbook: Logbook, heading: [Text]) {
  while game.ending() is none {
    print_block(heading + screen.picture(logbook))
    move = ask_for_move(screen.prompt(logbook)) else break
    report = game.play(move)
    logbook.learn(report)
    print_block(narrate(report))
  }

  print_block([verdict(game.ending())])
}

fn show(replay: Replay) {
  print_block(replay.summary())
  var is_stepping = true
  for at in 0..replay.history.size {
    if is_stepping {
      match ask_about_replay(at + 1) {
        :next => {}
        :rest => is_stepping = false
        :quit => return
      }
    }

    print_block(replay.frame(at))
  }
}

fn ask_about_replay(turn: Int) -> ReplayCommand {
  loop {
    line =
      ask("\nPress Enter to replay turn {turn}, or type \"all\" or \"quit\".") else return :quit
    if commands.parse_for_replay(line) is some(command) { return command }
  }
}

// Returns the duel's index, or none if the player quits or the input ends.
fn ask_for_duel(duel_count: Size) -> Size? {
  loop {
    line = try ask("Type a duel's number to replay it, or \"quit\".")
    match commands.parse_for_list(line, duel_count) {
      some(:replay(at)) => return at
      some(:quit) => return none
      none => {}
    }
  }
}

// Returns none if the player quits, or the input ends.
fn ask_for_move(prompt: Str) -> Move? {
  loop {
    match commands.parse(try ask(prompt)) {
      some(:move(move)) => return move
      some(:quit) => return none
      some(:help) => Console.print("\n{help}\n")
      none => Console.print("That isn't a move.")
    }
  }
}

fn ask(prompt: Str) -> Text? {
  Console.print(prompt)
  io.read_stdin_line(system.no_limit).map(line => line.utf8_lossy())
}

fn print_block(lines: [Text]) { Console.print("\n{lines.join("\n")}") }

table verdict(ending: Ending?) -> Str {
  some(:player_tags)   => "TAG! You caught its tail. You win."
  some(:computer_tags) => "TAG! Something nips your tail. The other fish wins."
  some(:both_tag)      => "TAG! You catch each other's tails at once. It's a draw."
  none                 => "You slip away into the dark. Nobody wins."
}
