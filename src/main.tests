// These tests run the real main on a simulated machine.
import server/scenarios { run_command }

fn with_tool(scene: fn()) { scenarios.run(main, autostart: false, scene) }

fn seed_in(title: Str) -> Str {
  title.split_in(ascii_set("()")).get(1)?.trim_prefix("game ") else panic("no seed")
}

test "the game ends at quit, or when the input does" with scenarios {
  with_tool(() => {
    ended = run_command("--seed 1", input: "hatch\nshow")
    expect ended.exit_code == 0 and ended.stderr == ""
    expect ended.stdout.ends_with("You close the loft in year 2, with no champion yet.\n")
    expect run_command("--seed 1", input: "hatch\r\nshow\r\nquit\r\nhatch\r\n") == ended
  })
}

test "a game prints its seed, which replays it" with scenarios {
  with_tool(() => {
    moves = "pair Alfie Bess\nhatch\nshow\n"
    first = run_command("", input: moves).stdout
    expect run_command("--seed {seed_in(first)}", input: moves).stdout == first
  })
}

test "a bad option is refused" with scenarios {
  with_tool(() => { expect run_command("--seed pigeon").exit_code == 2 })
}

test "the README's first year plays as it says, and blank or refused lines don't disturb it"
    with scenarios {
  with_tool(() => {
    noise = each("", "\n", "sell Alfie Nobody\n", "sell Edgar Bess\n")
    moves = "pair Alfie Bess\npair Cedric Dot\n{noise}sell Edgar Flora\nhatch\nsell Alfie\nshow\nbook Gus\n"
    lines = run_command("--seed 3", input: moves).stdout.lines().map(line => "{line}")
    expect lines.has("Gus    cock  51 | SHOWS SHOWS  must | -     -      ?     | SHOWS  SHOWS")
    expect lines.has("Hugo   cock  63 | SHOWS SHOWS  must | -     -      ?     | SHOWS* must")
    expect lines.has("Hugo comes first, and wins 10 coins.")
    expect lines.has("Sire: Alfie, of ordinary stock")
    expect lines.any(line => line.starts_with("[year 2, spring | 11 of 12 perches"))
  })
}

// Each is a whole game from the owner, as a terminal shows it, with > before each typed line.
const transcripts = embed "transcripts/"

test "each of the owner's games prints just what its transcript does" with scenarios {
  (_, bytes) = each(transcripts)
  lines = (bytes.utf8() else panic("a transcript is text")).lines()
  typed = lines.filter_map(line => line.strip_prefix(">")?.trim_start())
  printed = lines.filter(line => not line.starts_with(">"))
  with_tool(() => {
    played = run_command("--seed {seed_in(printed[0])}", input: typed.join("\n") + "\n")
    expect played.exit_code == 0 and played.stderr == ""
    expect played.stdout == printed.join("\n") + "\n"
  })
}
