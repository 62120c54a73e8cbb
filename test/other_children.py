#!/usr/bin/env python3
"""Processes that muster is handed by whoever starts it have no part in a session."""
import subprocess, sys
from helpers import adopted_folder, muster

# Starts a shell command, waits for its end if it's an `exit`, and then becomes muster.
shortcut = """
import os, sys
pid = os.spawnlp(os.P_NOWAIT, "sh", "sh", "-c", "exec > /dev/null 2>&1; " + sys.argv[1])
if sys.argv[1].startswith("exit"):
    os.waitid(os.P_PID, pid, os.WEXITED | os.WNOWAIT)
os.execv(sys.argv[2], sys.argv[2:])
"""


def until(name):
    return f"for _ in $(seq 300); do [ -e {name} ] && break; sleep 0.05; done"


others = {
    "had failed already": "exit 3",
    "fails in the session": f"{until('data/begun')}; exit 3",
    "is killed in the session": f"{until('data/begun')}; kill -KILL $$",
    "outlasts the session": f"trap ': > signaled' TERM; {until('over')}",
}

# The first is kept only if every process of the session exits with 0.
sessions = {
    "removes an office": "touch members.dat dues.dat; echo 'Chair|1' > offices.dat",
    "leaves an orphan that crashes": "(sleep 0.2; : > members.dat; exit 5) &",
    "is told to stop": "trap 'exit 0' TERM; sleep 10 & kill -TERM $PPID; wait",
}


def outcome(session, launcher):
    folder = adopted_folder()
    command = [*launcher, *muster, "run", "sh", "-c", f": > begun; sleep 0.3; {session}"]
    try:
        result = subprocess.run(command, cwd=folder, capture_output=True, timeout=10)
    finally:
        (folder / "over").touch()
    return result.returncode, result.stdout, (folder / "signaled").exists()


for doing, session in sessions.items():
    alone = outcome(session, [])
    for fate, other in others.items():
        beside = outcome(session, [sys.executable, "-c", shortcut, other])
        assert beside == alone, f"the program {doing}, and another process {fate}: {beside}"
