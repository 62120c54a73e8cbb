#!/usr/bin/env python3
"""Muster judges, restores and exits even if it isn't in its terminal's foreground."""
import os, pty, signal
from helpers import adopted_folder, example, muster

signal.alarm(120)

crash = "sleep 0.3; : > members.dat; exit 1"


def outcome(line, session):
    """Runs a shell's line at a terminal, in which "$@" is the session, and returns what it left."""
    folder = adopted_folder()
    pid, terminal = pty.fork()
    if pid == 0:
        os.chdir(folder)
        script = f"{line}; echo $? > code"
        os.execvp("env", ["env", "--default-signal", "bash", "-c", script, "bash", *muster, "run", "sh", "-c", session])
    os.waitpid(pid, 0)
    os.close(terminal)
    return [(folder / name).read_text() for name in ["code", "out", "data/members.dat"]]


foreground = '"$@" > out'
behind = 'set -m; "$@" > out & wait $!'
ways = [
    behind,
    'timeout -s KILL 20 "$@" > out',
    # It starts in the foreground, and is stopped as by Ctrl-Z.
    'set -m; export STOPS=1; "$@" > out; bg; wait %1',
    # The terminal stops whoever writes to it from the background.
    f"stty tostop; {behind}",
]
sessions = [crash, f"({crash}) &", f"sleep 0.05; '{example}/members' Dee"]

for session in sessions:
    session = f'[ -z "$STOPS" ] || kill -TSTP 0; {session}'
    expected = outcome(foreground, session)
    for way in ways:
        found = outcome(way, session)
        assert found == expected, f"{way}, with {session}: {found}"

# A wrapper takes the terminal for a job of its own, and is killed before it gives that back.
session = "exec bash -c 'set -m; sh -c \": > members.dat; kill -KILL \\$PPID\"; :'"
assert outcome(foreground, session) == outcome(f"{foreground} < /dev/null", session)
assert outcome(f"set -m; {foreground}", session) == outcome(foreground, session)
