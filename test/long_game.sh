#!/bin/sh
# Breeds three hundred generations of brothers and sisters in the built program, $PROGRAM, answering
# each reply as it arrives. The studbook then has 1,800 birds, and nearly all of them are sold.
set -e

python3 - <<'END'
import os, subprocess

game = subprocess.Popen([os.environ["PROGRAM"], "--seed", "7"], text=True,
                        stdin=subprocess.PIPE, stdout=subprocess.PIPE)

def read_reply():
    lines = []
    while not lines or not lines[-1].startswith("[year"):
        lines.append(game.stdout.readline())
        assert lines[-1], "the game ended early"
    return lines

def say(line):
    print(line, file=game.stdin, flush=True)
    return read_reply()

reply = read_reply()
for year in range(300):
    birds = [line.split()[:2] for line in reply if line.split()[1:2] in (["cock"], ["hen"])]
    youngest = {sex: name for name, sex in birds}
    say(f"pair {youngest['cock']} {youngest['hen']} 6")
    say("sell " + " ".join(name for name, _ in birds if name not in youngest.values()))
    say("hatch")
    reply = say("show")

assert reply[-1].startswith("[year 301, spring | 8 of 12"), reply[-1]
index = say("book")
assert sum(line.endswith(" sold\n") for line in index) == 1806 - 8
assert any("since sold" in line for line in say("book Alfie"))
game.stdin.close()
assert game.wait() == 0
END
