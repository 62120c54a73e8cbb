#!/usr/bin/env python3
"""Runs sessions on a real terminal: typing, Ctrl-C in the middle of a save, and a closed window."""
import os, pathlib, pty, signal, termios
from helpers import example_folder, muster

os.chdir(example_folder())
original = pathlib.Path("data/members.dat").read_bytes()
signal.alarm(60)


def start(*command):
    pid, terminal = pty.fork()
    if pid == 0:
        signal.signal(signal.SIGINT, signal.SIG_DFL)
        signal.signal(signal.SIGHUP, signal.SIG_DFL)
        os.execv(muster[0], [*muster, *command])
    return pid, terminal


def read_until(terminal, text):
    seen = b""
    while text not in seen:
        seen += os.read(terminal, 1000)


def exit_code(pid):
    return os.waitstatus_to_exitcode(os.waitpid(pid, 0)[1])


pid, terminal = start("adopt")
assert exit_code(pid) == 0

pid, terminal = start("run", "sh", "-c", """
  echo name?; read name; echo "hello $name"
  stty -echo -icanon; : > members.dat; echo saving; exec sleep 60""")
read_until(terminal, b"name?")
os.write(terminal, b"Dee\n")
read_until(terminal, b"saving")
os.write(terminal, b"\x03")
read_until(terminal, b"CUT SHORT")
assert termios.tcgetattr(terminal)[3] & termios.ECHO, "the terminal was left without echo"
assert exit_code(pid) == 1
assert pathlib.Path("data/members.dat").read_bytes() == original

pid, terminal = start("run", "sh", "-c", ": > members.dat; echo saving; exec sleep 60")
read_until(terminal, b"saving")
os.close(terminal)
assert exit_code(pid) == 3, "the verdict couldn't be shown"
assert pathlib.Path("data/members.dat").read_bytes() == original
assert os.path.exists("store/incidents/000002/retype.txt")
