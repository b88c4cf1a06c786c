#!/bin/sh
# Asks the built program, $PROGRAM, for odds and forecasts in games of at least 50 years and 400
# birds. Each reply has a second of processor time, from Linux's /proc, so that a busy machine
# doesn't fail the test.
set -e

python3 - <<'END'
import os, subprocess

def play(title, broods, choose):
    game = subprocess.Popen([os.environ["PROGRAM"], "--seed", "23"], text=True,
                            stdin=subprocess.PIPE, stdout=subprocess.PIPE)

    def read_reply():
        lines = []
        while not lines or not lines[-1].startswith("[year"):
            lines.append(game.stdout.readline())
            assert lines[-1], "the game ended early"
        return lines

    def say(line):
        print(line, file=game.stdin, flush=True)
        return read_reply()

    def perched(sex):
        return [line.split()[0] for line in chart if line.split()[1:2] == [sex]]

    def seconds_used():
        with open(f"/proc/{game.pid}/stat") as stat:
            user, system = stat.read().rpartition(")")[2].split()[11:13]
        return (int(user) + int(system)) / os.sysconf("SC_CLK_TCK")

    chart, birds, year = read_reply(), 6, 0
    while birds < 400 or year < 50:
        pairs = list(zip(*choose(perched("cock"), perched("hen"), year), broods))
        for cock, hen, chicks in pairs:
            say(f"pair {cock} {hen} {chicks}")
            birds += chicks
        kept = [name for pair in pairs for name in pair[:2]]
        say("sell " + " ".join(name for name in perched("cock") + perched("hen") if name not in kept))
        assert say("hatch")[0].startswith("The eggs hatch")
        chart = say("show")
        year += 1

    cocks, hens, slowest = perched("cock"), perched("hen"), 0
    for at in (0, -1):
        for line in ("odds", f"odds {cocks[at]}", f"forecast {cocks[at]}", f"forecast {hens[at]}",
                     f"forecast {cocks[at]} {hens[at]} 6"):
            before = seconds_used()
            reply = say(line)
            seconds = seconds_used() - before
            assert "as estimated" in reply[0] and all(len(row.rstrip()) <= 80 for row in reply), reply
            assert seconds < 1, f"{title}: {line} took {seconds:.2f} s"
            slowest = max(slowest, seconds)

    print(f"{title}: the slowest reply took {slowest:.2f} s")
    game.stdin.close()
    assert game.wait() == 0

def in_turn(cocks, hens, year):
    return cocks, [hens[(year + at) % 3] for at in range(3)]

def old_cocks_young_hens(cocks, hens, year):
    return (cocks[::-1] if year < 10 else cocks), hens[::-1]

play("one pair for life", [6], lambda cocks, hens, _: (cocks, hens))
play("the first birds in turn", [2, 2, 2], in_turn)
play("nearly every bird an ancestor", [2, 2, 2], lambda cocks, hens, _: (cocks[::-1], hens[::-1]))
play("bred cocks with new mates each year", [2, 2, 2], old_cocks_young_hens)
play("one cock with a new mate whenever he can", [1], old_cocks_young_hens)
END
