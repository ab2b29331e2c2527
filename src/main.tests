// These tests run the real main on a simulated machine.
import server/scenarios { becomes_true, run_command, start_command }

fn with_game(scene: fn()) { scenarios.run(main, autostart: false, scene) }

test "each line is answered before the next is typed" with scenarios {
  with_game(() => {
    game = start_command("")
    expect becomes_true(1s, () => game.stdout().contains("You are three."))
    game.type_text("take book\n")
    expect becomes_true(1s, () => game.stdout().ends_with("\nYou take the Fox book.\n\n"))
    game.type_text("bye\n")
    expect game.wait_for_exit(1s) == 0
  })
}

test "the end of the input ends the game, even partway through a line" with scenarios {
  with_game(() => {
    result = run_command("", input: "take book\r\nhands")
    expect result.exit_code == 0 and result.stderr == ""
    expect result.stdout.ends_with("\nYou have the Fox book.\n\n")
  })
}

test "there are no arguments but --help" with scenarios {
  with_game(() => {
    expect run_command("--help").stdout.contains("usage")
    expect run_command("extra").exit_code == 2
  })
}

// Each has the lines that are typed, after a ">", and their answers. They give away the story.
const transcripts = embed "../transcripts/"

fn typed_in(transcript: Str) -> Text {
  transcript.lines().filter_map(line => line.strip_prefix(">")).map(line => "{line}\n").join("")
}

// The game doesn't repeat what's typed, and puts an empty line before and after each answer.
fn printed_in(transcript: Str) -> Text {
  transcript.lines().map(line => if line.starts_with(">") { "" } else { line }).join("\n") + "\n\n"
}

test "each transcript plays exactly as it's written" with scenarios {
  (name, bytes) = transcripts[each(0..transcripts.size)]
  transcript = bytes.utf8() else panic("a transcript isn't UTF-8")
  with_game(() => {
    greeting = run_command("", input: "").stdout
    result = run_command("", input: typed_in(transcript))
    expect (name, result.exit_code, result.stdout) == (name, 0, greeting + printed_in(transcript))
  })
}

const readme: [u8] = embed "../README.md"

fn between(text: Str, start: Str, end: Str) -> Str {
  from text

  (_, some(rest)) = text.cut_text(start) else panic("README.md has lost its example")
  rest.cut_text(end).0
}

test "the example in README.md runs exactly as shown" with scenarios {
  page = readme.utf8() else panic("README.md isn't UTF-8")
  typed = between(page, "printf '", "' | tmp/main").replace("\\n", "\n")
  with_game(() => {
    expect run_command("", input: typed).stdout == between(page, "```text\n", "```")
  })
}
