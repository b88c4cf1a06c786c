// These tests run the real main on a simulated machine.
import server/scenarios { run_command }

fn with_tool(scene: fn()) { scenarios.run(main, autostart: false, scene) }

test "the game ends at quit, or when the input does" with scenarios {
  with_tool(() => {
    ended = run_command("--seed 1", input: "hatch\nshow")
    expect ended.exit_code == 0 and ended.stderr == ""
    expect ended.stdout.ends_with("You close the loft in year 2, with no champion yet.\n")
    expect run_command("--seed 1", input: "hatch\r\nshow\r\nquit\r\nhatch\r\n") == ended
  })
}

test "a game prints its seed, which replays it" with scenarios {
  with_tool(() => {
    moves = "pair Alfie Bess\nhatch\nshow\n"
    first = run_command("", input: moves).stdout
    seed = first.split_in(ascii_set("()")).get(1)?.trim_prefix("game ") else panic("no seed")
    expect run_command("--seed {seed}", input: moves).stdout == first
  })
}

test "a bad option is refused" with scenarios {
  with_tool(() => { expect run_command("--seed pigeon").exit_code == 2 })
}

test "the README's first year plays as it says, and blank or refused lines don't disturb it"
    with scenarios {
  with_tool(() => {
    noise = each("", "\n", "sell Alfie Nobody\n", "sell Edgar Bess\n")
    moves = "pair Alfie Bess\npair Cedric Dot\n{noise}sell Edgar Flora\nhatch\nsell Alfie\nshow\nbook Gus\n"
    lines = run_command("--seed 3", input: moves).stdout.lines().map(line => "{line}")
    expect lines.has("Gus    cock  51 | SHOWS SHOWS  must | -     -      ?     | SHOWS  SHOWS")
    expect lines.has("Hugo   cock  63 | SHOWS SHOWS  must | -     -      ?     | SHOWS* must")
    expect lines.has("Sire: Alfie, of ordinary stock")
    expect lines.any(line => line.starts_with("[year 2, spring | 11 of 12 perches"))
  })
}
