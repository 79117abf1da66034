// These tests run the real main on a simulated machine. The helpers come first, and then the tests,
// by subject.
import random
import server/scenarios { becomes_true, run_command, start_command }
import ./cave { Cave }
import ./grid { cell_name }
import ./helpers { Moves, at, random_move, tile_in }
import ./hunter { Hunter }

// --- Helpers: running the program, and reading what it prints

const question = "Type a duel's number to replay it, or \"quit\".\n"

const no_fit = "No cell fits the last ripple. Rock that you haven't felt was in its way."

fn with_tool(scene: fn()) { scenarios.run(main, autostart: false, scene) }

// The words for keeping still for this many turns.
fn stills(turns: Size) -> Text { "x ".repeat(turns).trim_end() }

fn line_for(move: Move) -> Text {
  match move {
    :stroke(stroke, way) => "{stroke.name} {way.name}\n"
    :glide => "glide\n"
    :still => "still\n"
  }
}

// What a run prints after the help, given these words one to a line. It has to end well.
fn output_of(options: Str, words: Str) -> Text {
  run = run_command(options, input: words.split(' ').map(word => "{word}\n").join(""))
  expect run.exit_code == 0 and run.stderr == ""
  expect run.stdout.lines().all(line => line.char_count() <= 80)
  after(run.stdout, "{help}\n")
}

fn after(text: Str, mark: Str) -> Text { text.cut_text(mark).1 else panic("it's printed") }

// The cells that have one of these tiles, in the picture that `text` begins with.
fn cells_with(text: Str, tiles: [Text]) -> List<Text> {
  picture = text.lines().map(line => "{line}")
  List.filled_by(135, cell => cell).filter(cell => tiles.has(tile_in(picture, cell))).map(cell_name)
}

// The last picture that a run prints during play.
fn last_picture(options: Str, words: Str) -> Text {
  blocks = output_of(options, words).split_text("   A B C").map(text => "   A B C{text}")
  blocks.last_where(text => text.contains("Your move?")) else panic("a duel has a picture")
}

// That picture's marks on water and on unknown cells.
fn marks_after(options: Str, words: Str) -> (Text, Text) {
  picture = last_picture(options, words)
  (cells_with(picture, ["? "]).sorted().join(" "), cells_with(picture, ["?░"]).sorted().join(" "))
}

// For each time that a move is asked for, its turn, and whether `no_fit` is the line before.
fn warnings_by_question(output: Str) -> List<(Int, Bool)> {
  lines = output.lines()
  var questions = List<(Int, Bool)>()
  for index, line in lines {
    (start, some(_)) = line.cut_text(". Your move?") else continue
    turn = after(start, "Turn ").to_int() else panic("a question has its turn")
    questions.push((turn, lines[index - 1] == no_fit))
  }

  questions
}

// The lines that begin the replay's frames, once the player has typed these words.
fn replayed_turns(options: Str, words: Str) -> List<Text> {
  lines = output_of(options, "{words} all").lines().map(line => "{line}")
  lines.filter(line => line.contains(". You: "))
}

// --- Helpers: finding a duel with a given ending

// Has a second hunter play the player's fish, and returns what it typed and how the duel ended.
fn rehearse(seed: Seed) -> (Text, Ending?) {
  var game = Game(seed), player = Hunter(game.replay.cave.player, random.new(seed)), input = ""
  while game.ending() is none and game.replay.history.size < 25 {
    move = player.choose()
    player.learn(game.play(move))
    input.add(line_for(move))
  }

  (input, game.ending())
}

// What to type, and in which pool, for a duel that ends this way.
fn find_duel(ending: Ending) -> (Seed, Text)? {
  for seed in 0..20 {
    (input, actual) = rehearse(u64(seed))
    if actual == ending { return (u64(seed), input) }
  }

  none
}

// --- Helpers: all that a run should print

// What's typed in a whole run, and all that it should print.
data Transcript { input: Text, output: Text }

fn Transcript.new(seed: Seed) -> Transcript {
  Transcript { input: "", output: "TAG IN THE DARK POOL, seed {seed}\n\n{help}\n" }
}

// The player makes these moves until there's a tag, and leaves if they run out first. Returns the
// last turn that it was asked for.
fn Transcript.add_duel(
  edit self,
  edit game: Game,
  edit logbook: Logbook,
  moves: [Move],
  heading: [Text],
) -> Int {
  var turn = 0
  while game.ending() is none {
    turn += 1
    @output.add("{block(heading + screen.picture(logbook))}{screen.prompt(logbook)}\n")
    move = moves.get(turn - 1) else break
    @input.add(line_for(move))
    _ = game.play(move)
    report = game.replay.history[turn - 1].turn.player
    logbook.learn(report)
    @output.add(block(narrate(report)))
  }

  if game.ending() is none { @input.add("quit\n") }
  @output.add("\n{verdict(game.ending())}\n")
  turn
}

// The player asks for all of a replay's turns at once, if it has any.
fn Transcript.add_replay(edit self, replay: Replay) {
  @output.add(block(replay.summary()))
  if replay.history.is_empty() { return }
  @input.add("all\n")
  @output.add("\nPress Enter to replay turn 1, or type \"all\" or \"quit\".\n")
  for turn in 0..replay.history.size { @output.add(block(replay.frame(turn))) }
}

fn block(lines: [Text]) -> Text { "\n{lines.join("\n")}\n" }

table how_it_ended(ending: Ending?) -> Str {
  some(:player_tags)   => "you tagged it"
  some(:computer_tags) => "it tagged you"
  some(:both_tag)      => "a draw"
  none                 => "you left"
}

fn expect_transcript(options: Str, transcript: Transcript) {
  run = run_command(options, input: transcript.input)
  expect run.stdout == transcript.output and run.stderr == "" and run.exit_code == 0
}

// --- The command line

test "a game without a seed names one that plays it again" with scenarios {
  with_tool(() => {
    output = run_command("", input: "e\nss\n").stdout
    seed = output.lines()[0].words().last() else panic("the title ends with the seed")
    expect run_command("--seed {seed}", input: "e\nss\n").stdout == output
  })
}

test "a seed has to be a whole number that isn't negative" with scenarios {
  with_tool(() => {
    run = run_command("--seed {each("-1", "fish", "18446744073709551616")}")
    expect run.exit_code == 2 and run.stdout == "" and run.stderr.contains("--seed")
  })
}

test "a match is to between 1 and 9 points" with scenarios {
  with_tool(() => {
    run = run_command("--first-to {each("0", "10", "x", "-1", "1.5", "")}")
    expect run.exit_code == 2 and run.stdout == "" and run.stderr.contains("--first-to")
  })
}

// --- The help

test "help, or a line that isn't a move, doesn't use up a turn" with scenarios {
  with_tool(() => {
    output = run_command("--seed 7", input: concat(["help\nswim\n\n", [u8(0xff), '\n']])).stdout
    expect output.count("Turn 1.") == 5 and not output.contains("Turn 2.")
    expect output.count("That isn't a move.") == 3 and output.count("keep still") == 2
  })
}

test "both kinds of help tell of matches" with scenarios {
  with_tool(() => {
    expect run_command(each("--help", "--seed 7")).stdout.contains("--first-to N")
  })
}

test "the help warns that every mark may be wrong, since the picture can't tell" with scenarios {
  with_tool(() => {
    // This ripple began at M7.
    expect marks_after("--seed 882", "ee e") == ("", "L6 L7 L8")
    expect not output_of("--seed 882", "ee e").contains(no_fit)
    expect help.contains("Rock that you haven't felt can make every mark wrong.")
  })
}

test "the help warns that a fish can slip past, as one does here" with scenarios {
  with_tool(() => {
    expect output_of("--seed 528", "g ww g g quit").contains(
      "Near misses:\n"
        + "  Turn 4: you came within 2 cells of its tail at E4, without feeling it.\n"
        + "  Turn 4: it came within 2 cells of your tail at F2, without feeling it.\n\n"
    )
    expect help.contains("You feel around only as the turn ends, so a fish can slip past")
  })
}

// --- A duel

test "each move is answered before the next is read" with scenarios {
  with_tool(() => {
    process = start_command("--seed 7")
    expect becomes_true(1s, () => process.stdout().contains("Turn 1."))
    process.type_text("x\n")
    expect becomes_true(1s, () => process.stdout().contains("Turn 2."))
    process.close_input()
    expect process.wait_for_exit(1s) == 0
  })
}

test "quitting, or the end of the input, ends the duel with no winner" with scenarios {
  with_tool(() => {
    run = run_command("--seed 7", input: each("e\nquit\n", "e\n", "e"))
    expect run.exit_code == 0 and run.stderr == ""
    expect run.stdout.contains("Turn 2.") and not run.stdout.contains("Turn 3.")
    expect run.stdout.contains("Nobody wins.")
  })
}

test "a duel ends at the tag, and is followed by both paths" with scenarios {
  with_tool(() => {
    output = run_command("--seed 7", input: "x\n".repeat(60)).stdout
    (_, some(ending)) = output.cut_text("The other fish wins.") else panic("a still fish is found")
    expect ending.contains("Your path") and not ending.contains("Your move?")
  })
}

test "a player who knows only what's felt can win, lose or draw" with scenarios {
  set_time_limit(120s)
  (ending, words) = each(
    (Ending.player_tags, "You win."),
    (Ending.computer_tags, "The other fish wins."),
    (Ending.both_tag, "It's a draw."),
  )
  (seed, input) = find_duel(ending) else panic("no duel ended that way")
  with_tool(() => {
    output = run_command("--seed {seed}", input: input + "all\n").stdout
    expect output.contains(words)
    expect output.contains("You tagged its tail.") == (ending != :computer_tags)
    expect output.contains("It tagged your tail.") == (ending != :player_tags)
    expect output.lines().all(line => line.char_count() <= 80)
  })
}

test "only the player's own reports are printed until the duel is over, and then its replay" (
  seed: Seed,
  moves: Moves,
) with scenarios {
  set_time_limit(120s)
  var game = Game(seed), logbook = Logbook(game.replay.cave.player), transcript = Transcript(seed)
  _ = transcript.add_duel(edit game, edit logbook, moves, heading: [])
  transcript.add_replay(game.replay)
  with_tool(() => expect_transcript("--seed {seed}", transcript))
}

// --- The marks

test "marks come with the first ripple, and stay as the fish swims on" with scenarios {
  with_tool(() => {
    expect marks_after("--seed 20", "quit") == ("", "")
    expect marks_after("--seed 20", "ss") == ("", "")
    expect marks_after("--seed 20", "ss e") == ("", "F8 G8 H8")
    expect marks_after("--seed 20", "ss e g") == ("", "F8 G8 H8")
    expect last_picture("--seed 20", "ss e g").contains("\n8 │· o @ · · ?░?░?░░░")
  })
}

test "only a turn's last ripple is marked, and the fish's head covers a mark" with scenarios {
  with_tool(() => {
    expect marks_after("--seed 1087", "ww nn") == ("D6", "D4 D5")
    expect marks_after("--seed 1087", "ww nn n") == ("D4 D5", "")
    expect cells_with(last_picture("--seed 1087", "ww nn n"), ["@ "]) == ["D6"]
  })
}

test "marks are measured from where the ripple was felt" with scenarios {
  with_tool(() => {
    expect marks_after("--seed 545", "ww nn ww") == ("", "A7 B7 B8 C7 C8 C9 D8 D9 E9")
  })
}

test "a newer ripple replaces the marks" with scenarios {
  with_tool(() => {
    expect marks_after("--seed 2219", "ee s g nn w") == ("", "A1 B1 C1 D1 E1 F1 G1")
    expect marks_after("--seed 2219", "ee s g nn w g") == ("K1 L1", "D1 E1 F1 J1")
  })
}

test "marks go round rock, and are gone when the other fish is felt" with scenarios {
  with_tool(() => {
    options = each("--seed 147", "--seed 147 --first-to 2")
    expect marks_after(options, "ee w g")
      == ("E6 E7 F5 F6 G5", "G9 H8 H9 I7 I8 I9 J6 J7 J8 K5 K6 K7 L5 L6 M5")
    expect cells_with(last_picture(options, "ee w g"), ["o "]) == ["E5"]
    expect marks_after(options, "ee w g e") == ("", "")
  })
}

test "no mark is farther off than the ripple has had the time to come" with scenarios {
  with_tool(() => {
    expect marks_after("--seed 405", "ww g") == ("", "D7 E6 E7 E8 F5 F6 F7 F8 F9 G8 G9 H9")
    expect output_of("--seed 405", "ww g").contains("soft 4-6 cells off, or hard 10-12 cells off")

    // This is felt at M3 in turn 3. D3 and E2 are just 9 cells off, and C3 and D2 are 10.
    expect marks_after("--seed 23", "n g w") == ("", "D3 E2 E3 F2 F3 G2")
  })
}

test "the marks don't spread while one ripple stays marked" with scenarios {
  with_tool(() => {
    expect marks_after("--seed 405", each("x x x", "x x x x")) == ("", "C6 D6 E6")
  })
}

test "neither the next duel's first picture nor a replay has marks" with scenarios {
  with_tool(() => {
    options = "--seed 147 --first-to 2"
    expect last_picture(options, "ee w g e e").contains("\nTurn 1. Your move?")
    expect marks_after(options, "ee w g e e") == ("", "")

    replay = after(output_of(options, "ee w g e e quit 1 all"), question)
    expect replay.count(" of 5. You: ") == 5 and not replay.contains("?")
  })
}

test "a line before the question says when no cell fits the last ripple" with scenarios {
  with_tool(() => {
    output = output_of("--seed 1166", "g ww ee ww")
    expect marks_after("--seed 1166", "g ww ee ww") == ("", "")
    expect output.count(no_fit) == 1 and output.contains("┘\n{no_fit}\nTurn 5. Your move?")

    expect marks_after("--seed 1166", "g ww ee ww x") == ("L7", "L8 L9")
    expect not last_picture("--seed 1166", "g ww ee ww x").contains(no_fit)
  })
}

test "each picture says that no cell fits, for as long as that's so" with scenarios {
  with_tool(() => {
    expect warnings_by_question(output_of("--seed 14", stills(8)))
      == List.filled_by(9, index => index + 1).map(turn => (turn, 5 <= turn <= 8))
  })
}

test "that no cell fits isn't repeated after help, or a line that isn't a move" with scenarios {
  with_tool(() => {
    output = output_of("--seed 1166", "g ww ee ww help swim")
    expect warnings_by_question(output)[4..] == [(5, true), (5, false), (5, false)]
    expect output.count(no_fit) == 1
  })
}

// --- The computer

test "the computer takes a sure tag" with scenarios {
  with_tool(() => {
    words = "s s w w w w w w w w w"
    expect output_of("--seed 394", words).contains("The other fish wins.")

    turns = replayed_turns("--seed 394", words)
    moves = turns.map(line => after(line, "It: "))
    expect moves[..10].join(" ")
      == "soft east. soft north. hard east. hard east. hard east. "
        + "soft east. soft east. hard south. soft north. hard north."
    expect turns[10..] == ["Turn 11 of 11. You: soft west. It: soft north."]
  })
}

test "the computer keeps its own move when that takes a sure tag" with scenarios {
  with_tool(() => {
    (options, turns, last_turn) = each(
      ("--seed 121", 8, "Turn 8 of 8. You: still. It: glide."),
      ("--seed 5", 7, "Turn 7 of 7. You: still. It: hard north."),
    )
    expect replayed_turns(options, stills(turns)).last() == last_turn
    expect output_of(options, stills(turns)).contains("The other fish wins.")
  })
}

test "the computer finds a still fish, even after a long search" with scenarios {
  set_time_limit(120s)
  with_tool(() => {
    output = output_of("--seed 113", "{stills(60)} all")
    expect output.contains("The other fish wins.")
    expect output.contains("\nTurn 60 of 60. You: still. It: hard east.\n")
  })
}

test "the computer's map hides no guess under its own tail" with scenarios {
  with_tool(() => {
    output = output_of("--seed 1001", "w w n ee ee ee ee ee ee quit all")
    frame = after(output, "Turn 9 of 9. You: hard east. It: still.\n")
    picture = frame.lines()[1..].map(line => "{line}")
    expect ["I6", "I7", "I8"].map(name => tile_in(picture, at(name), left: 36))
      == ["x ", "X ", "##"]
  })
}

// --- The replay

test "the replay goes a turn at a time, or all at once, or stops" with scenarios {
  with_tool(() => {
    (answers, frames) =
      each(("", 0), ("quit\n\n", 0), ("\nwhat\nq\n", 1), ("\nALL\n", 3), ("\n\n\n\n", 3))
    run = run_command("--seed 7", input: "e\nww\ng\nquit\n{answers}")
    expect run.exit_code == 0 and run.stdout.count(" of 3. You: ") == frames
  })
}

test "each frame says what chance the computer gave to the player's cell" with scenarios {
  with_tool(() => {
    moves = "ee\nw\ng\ne\ne\n"
    output = run_command("--seed 147", input: "{moves}all\n").stdout
    expect output.lines().filter_map(line => line.strip_prefix("It gave ")).join("\n") == """
      0% to F5, where you were.
      12% to E5, where you were.
      8% to D5, where you were.
      23% to E5, where you were.
      100% to E5, where you were.
      """
    expect run_command("--seed 147", input: "{moves} A \n").stdout == output
  })
}

// --- Matches

test "duel 1 is the seed's duel under a score, with the same replay on request" with scenarios {
  with_tool(() => {
    output = output_of("--seed 147", "ee w g e e all")
    (alone, some(replay)) = output.cut_text("   Your path") else panic("there's a replay")
    expect replay.count("\n  Turn ") == 3 and replay.count(" of 5. You: ") == 5
    expect alone.ends_with("\nTAG! You caught its tail. You win.\n\n")
    expect alone.count("\n   A B C") == 5 and not alone.contains("Duel")

    scored = alone.replace("\n   A B C", "\nDuel 1. You 0, it 0. First to 1.\n   A B C")
    list = "\nDuel 1: you tagged it in turn 5.\n"
    expect output_of("--seed 147 --first-to 1", "ee w g e e 0 2 all  1 all quit 1")
      == "{scored}You win the match, 1 to 0.\n{list}{question.repeat(5)}"
        + "\n   Your path{replay}{list}{question}"
  })
}

test "the next duel starts at once, with the chart and nothing else" with scenarios {
  with_tool(() => {
    output = output_of("--seed 147 --first-to 2", "ee w g e e quit")
    second = after(output, "You win.\n\nDuel 2. You 1, it 0. First to 2.\n")
    expect cells_with(second, ["██"]) == ["B5", "D6"]

    water = "D3 E3 C4 D4 E4 F4 C5 D5 E5 F5 G5 C6 E6 F6 E7".words().map(cell => "{cell}")
    own = cells_with(second, ["@ ", "o "])
    expect own.size == 2 and cells_with(second, ["· "]) == water.filter(cell => not own.has(cell))
    expect second.contains("You're at rest.") and second.contains("\nTurn 1. Your move?")
    for gone in ["X ", "x ", "You felt it", "Ripple", "path", "ear miss"] {
      expect not second.cut_text("Turn 1.").0.contains(gone)
    }

    expect after(second, "help)\n\n") == """
      You slip away into the dark. Nobody wins.

      The match is unfinished: you 1, it 0.

      Duel 1: you tagged it in turn 5.
      Duel 2: you left in turn 1.
      {question}
      """
  })
}

test "duel 2 starts in the same places, however duel 1 went" with scenarios {
  with_tool(() => {
    (options, moves, turns) =
      each(("--first-to 2", "x ".repeat(24), 24), ("--first-to 9", "n n s s ", 4))
    output = output_of("--seed 204 {options}", "{moves}quit 2")
    expect output.contains("Duel 1: it tagged you in turn {turns}.\nDuel 2: you left in turn 1.\n")

    unplayed = Replay { cave: Cave.for_duel(Cave(204).pool, 204, 2), history: [] }
    expect after(output, question).starts_with("\n{unplayed.summary().join("\n")}\n")
  })
}

test "a seed gives duel 2 its own places, and the computer its own moves there" with scenarios {
  with_tool(() => {
    output = output_of("--seed 147 --first-to 2", "ee w g e e x x x quit 2 all")
    expect after(output, "\nDuel 2. ").lines()[2].ends_with("You're at J4, facing west.")

    replay = after(output, "The other fish's path\n")
    paths = replay.lines().map(line => "{line}")
    expect tile_in(paths, at("C9"), left: 36).starts_with("S")
    expect tile_in(paths, at("C6"), left: 36).starts_with("X")
    expect replay.lines().filter_map(line => line.cut_text(" It: ").1).join(" ")
      == "hard east. hard north. glide."
  })
}

test "a draw scores nothing, and the chart keeps what was felt in its last turn" with scenarios {
  with_tool(() => {
    output = output_of("--seed 75 --first-to 1", "w g ww s")
    second = after(output, "It's a draw.\n\nDuel 2. You 0, it 0. First to 1.\n")
    expect cells_with(second, ["██"]) == ["G9", "I9", "J9"]
    expect ["E7", "F6", "F8", "G5"].all(cell => cells_with(second, ["· "]).has(cell))
    expect after(second, "The match is unfinished: you 0, it 0.\n\n")
      == "Duel 1: a draw in turn 4.\nDuel 2: you left in turn 1.\n{question}"
  })
}

test "no ripple is carried into the next duel, or into its replay" with scenarios {
  with_tool(() => {
    output = output_of("--seed 204 --first-to 2", "n n s s x x quit 2 all")
    second = after(output, "The other fish wins.\n\nDuel 2. You 0, it 1. First to 2.\n")
    expect second.count("You keep still.") == 2 and not second.contains("ripple from")
    expect second.count(" of 2. You: still.") == 2 and not second.contains("~~")
    expect second.count("Duel 2: you left in turn 3.") == 2
  })
}

test "a match goes on until one fish has enough points" with scenarios {
  set_time_limit(120s)
  with_tool(() => {
    short = output_of("--seed 204 --first-to 2", "x ".repeat(40))
    long = output_of("--seed 204 --first-to 9", "n n s s " + "x ".repeat(150))
    listed = [
      after(short, "The other fish wins.\n\nThe other fish wins the match, 2 to 0.\n\n"),
      after(long, "The other fish wins.\n\nThe other fish wins the match, 9 to 0.\n\n"),
    ].map(list => list.cut_text(question).0.count(": it tagged you in turn "))
    expect listed == [2, 9]
  })
}

test "the list comes back after a replay's last turn, or a quit within it" with scenarios {
  with_tool(() => {
    (answers, frames, lists) = each(
      ("1", 0, 2),
      ("1  quit", 1, 2),
      ("1     ", 5, 2),
      ("2 2", 0, 3),
      ("1 quit 1 all quit 1", 5, 3),
    )
    output = output_of("--seed 147 --first-to 2", "ee w g e e quit {answers}")
    expect output.count(" of 5. You: ") == frames and output.ends_with(question)
    expect output.count("Duel 2: you left in turn 1.\n{question}") == lists
  })
}

// The player swims at random for `turns` in all, and then leaves, unless the match is over by then.
test "a match prints only the score and the player's own reports, and then the replays" (
  seed: Seed,
  first_to: Target,
  turns: u8,
) with scenarios {
  set_time_limit(120s)
  var game = Game(seed), logbook = Logbook(game.replay.cave.player), transcript = Transcript(seed)
  var rng = random.new(seed), yours = 0, its = 0, duels = List<Replay>(), list = List<Text>()
  moves = List.filled_by(Int(turns) % 32, _ => random_move(edit rng))
  while max(yours, its) < first_to {
    number = duels.size + 1
    if number > 1 {
      game = game.next(seed, number)
      logbook = logbook.next(game.replay.cave.player)
    }

    moves_made = duels.sum(duel => duel.history.size)
    score = "Duel {number}. You {yours}, it {its}. First to {first_to}."
    turn = transcript.add_duel(edit game, edit logbook, moves[moves_made..], heading: [score])
    duels.push(game.replay)
    list.push("Duel {number}: {how_it_ended(game.ending())} in turn {turn}.")
    ending = game.ending() else break
    if ending == :player_tags { yours += 1 }
    if ending == :computer_tags { its += 1 }
  }

  if game.ending() is none {
    transcript.output.add("\nThe match is unfinished: you {yours}, it {its}.\n")
  } else {
    winner = if yours > its { "You win" } else { "The other fish wins" }
    transcript.output.add("\n{winner} the match, {max(yours, its)} to {min(yours, its)}.\n")
  }

  transcript.output.add(block(list) + question)
  for index, duel in duels {
    transcript.input.add("{index + 1}\n")
    transcript.add_replay(duel)
    transcript.output.add(block(list) + question)
  }

  with_tool(() => expect_transcript("--seed {seed} --first-to {first_to}", transcript))
}
