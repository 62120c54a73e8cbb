#!/usr/bin/env python3
"""What a command leaves behind either has no say in the judgment, or makes it that of an error exit."""
import concurrent.futures, subprocess
from helpers import adopted_folder, muster


def saving(members, dues, offices):
    steps = [(members, "members.dat"), (dues, "dues.dat"), (offices, "offices.dat")]
    return "; ".join(f"sleep 0.03; sed -i '{edit}' {name}" for edit, name in steps if edit is not None)


saves = [
    saving("", "", ""),
    saving("", "$d", ""),  # A kill or a 0 takes this for a removal, and an error exit doesn't.
    saving("", "", "$d"),  # Only a 0 takes this for one.
    saving("", "$d", None),
]


def killed(signal):
    return f"The program crashed or was killed (signal {signal}).\n"


# How a process ends, and what muster says of it.
commands = {
    "exit 0": None,
    "exit 2": "The program ended with error 2.\n",
    "kill -TERM $$": killed(15),
    "kill -KILL $$": killed(9),
    "kill -INT $PPID; sleep 0.2": "The program was interrupted.\n",
}
helpers = {
    "exit 0": None,
    "kill -TERM $$": None,
    "exit 143": "The program ended with error 143.\n",
    "kill -HUP $$": killed(1),
    "kill -KILL $$": killed(9),
}


def outcome(script):
    folder = adopted_folder()
    command = ["env", "--default-signal", *muster, "run", "sh", "-c", script]
    result = subprocess.run(command, cwd=folder, capture_output=True, text=True, timeout=30)
    lists = [path.read_text() for path in folder.glob("store/incidents/*/retype.txt")]
    return result.returncode, result.stdout, [line for text in lists for line in text.split("\n") if " | " in line]


def check(save):
    code, text, lines = outcome(f"{save}; exit 1")
    for command, command_said in commands.items():
        alone = outcome(f"{save}; {command}")
        for helper, helper_said in helpers.items():
            said = text.replace("The program ended with error 1.\n", command_said or helper_said or "")
            expected = (code, said, lines) if helper_said else alone

            # The helper outlives its parent, so that its ending is muster's to collect.
            found = outcome(f"""(sh -c 'sleep 0.1; {helper}' &); {save}; {command}""")
            assert found == expected, f"{save}; {command}, with a helper that does `{helper}`: {found}"


with concurrent.futures.ThreadPoolExecutor() as pool:
    list(pool.map(check, saves))
