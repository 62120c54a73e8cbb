# Reviews

## 9 January 2027, of da20288

Three bugs, each seen in the built program.

### What I tried

- 900 random saves cut at a record or a byte, in all three formats, with and without keys, counts, end
  marks and padding. They ended in an error, a kill, or a killed muster whose recoveries were killed too.
  Every incident, list and restore was right.
- Saves during a session, a session of 400 s, eight million opens against the watcher's lease, and pruning.
- Wrapper scripts, helpers, signals, odd arguments, closed streams, and muster run inside itself.
- Odd file names and dates, links, a replaced data folder, a pipe or folder in a file's place, and an
  altered copy. A restore kept each file's owner, ACL and attributes.
- 100,000 members and 500,000 payments, replaced by zeros, noise, blank lines or one repeated key. Each
  took under 2 s.

I didn't try a real power cut, a full disk or a terminal.

### The setup for every case

Adopt these files, with the layout from the first case in examples.jsonl, which has no counts:

    members.dat  1,Ann  2,Bob  3,Cy       (one record to a line)
    dues.dat     1,25   2,25   3,25
    offices.dat  Chair,1  Bugler,2

Each session below is `muster --data data --store store run sh -c '…'`, and begins with:

    w() { sleep .03; printf "$2" > $1.dat; }
    M="1,Ann\n2,Bob\n3,Cy\n"; D="1,25\n2,25\n3,25\n"; O="Chair,1\nBugler,2\n"

### Bug 1: a script that stops its own helper is judged as a crash of the program

A wrapper often starts a helper, such as a display or a print spooler, and stops it when it's done. Here
`sleep 100` is the helper. In all three sessions muster said "The program crashed or was killed (signal
15)", though it wasn't. Without the helper, each gets the right answer.

**a. The list says to remove members who were cut off.** A write to the roll fails, and the script exits with 0:

    sleep 100 & w members "1,Ann\n"; w dues "$D"; w offices "$O"; kill $!

- Right: CUT SHORT, with Bob and Cy as PUT BACK. The save began every file, and the 0 isn't believed, so
  a later file shows nothing (NOTES.md, "Other rules").
- Seen: DAMAGED, with Bob and Cy as REMOVED: "This was removed on purpose, and is back. Remove it again."

**b. Lost payments are kept as removals after an error exit.** The script leaves the real program running:

    (sleep 100 & kill $!); (sleep .3; w members "$M"; w dues "1,25\n"; w offices "$O"; exit 1) &

- Right: CUT SHORT, and a restore (rule 11).
- Seen: SMALLER, exit code 0. The good copy now lacks two payments.

**c. A finished save with exit code 0 is undone.** The secretary removes the last office:

    sleep 100 & w members "$M"; w dues "$D"; w offices "Chair,1\n"; kill $!

- Right: SMALLER, and kept (rule 5).
- Seen: CUT SHORT, exit code 1, and the Bugler is put back. It happened every time, so that removal can
  never be made through such a script. A helper that merely fails, as in `(false &)`, does the same.

### Bug 2: after a kept save, one that misses the first file is kept as WHOLE

The first save is kept. The second can't open members.dat, goes on to the other files, and reports an error:

    w members "${M}4,Dee\n"; w dues "$D"; w offices "$O"; sleep 2
    w dues "${D}3,40\n"; w offices "Chair,3\nBugler,2\n"; sleep 2; exit 1

- Right: CUT SHORT, with the first save restored and the payment and the office listed. That's what the
  second line gets in a session of its own. A kept set is "never a mix of two saves" (rules 14 and 7).
  This is no paused save going on: the kept one had already reached offices.dat, and dues.dat has changed since.
- Seen: WHOLE, "The save reached the last file", "Kept during this session: 2 saves", exit code 0. The good
  copy has the first save's roll with the second's dues and offices, and the first save's copy is gone.
  Nobody learns that the second save's changes to the roll were lost. Without the last `sleep 2`, the
  session's end keeps such a mix too.

### Bug 3: a script that waits for a detached program never ends

    (sleep 1 & echo $! > ../pid); while kill -0 $(cat ../pid) 2>/dev/null; do sleep 1; done

- Right: the session ends, and is judged. Without muster, this script ends in 3 s.
- Seen: no end and no verdict, until I killed muster after 60 s. `ps` shows the finished program as
  `Z`. The same goes for `setsid -f oldprog; while pgrep -x oldprog; do sleep .2; done`.

### For the owner to decide

I saw each of these, and each could hurt a user. README.md or NOTES.md names all but the first two.

1. **A failed write in the middle of a file** leaves what a removal does. `w dues "1,25\n3,25\n"`, in a
   full save that exits with 1, is SMALLER and is kept. Limits speaks only of a lost end.
2. **A clock set back after a kept save** hides a crash in the next. After bug 2's first line, with
   `w members "$M"; touch -d "-1 hour" members.dat; kill -9 $$`, Dee is "removed on purpose" and the set
   is kept. Equal times let a mix through at the session's end too. Limits says this only of a save that was missed.
3. **A stray Ctrl-Z** (the open question in NOTES.md). With `4,De^Ze` and then `5,Eli`, Eli is on no list.
   If the byte starts a new line of offices.dat and the exit code is 0, the verdict is WHOLE, and nothing
   from there on is checked or counted. Old records after it are named as removed.
4. **One Ctrl-C, however early in the session,** overrides a later error exit. A full save with
   `w dues "1,25\n"` and `exit 1` is then SMALLER and is kept, though rule 11 names no exception.
5. **A kill or a believed 0** keeps that same save. So does a 0 after the last file is cut between records.
6. **A save that loses the roll's end and never begins the last file** lists Bob and Cy as REMOVED, even
   after an error exit, and while their payments still refer to them.
7. **Removing the last payment stops later saves from being kept** during that session. I then enrolled Dee
   and Eli in two finished saves, and crashed in a third. Both were gone, and neither was on the list.
8. **A failed write that loses only new records** is WHOLE, though the error exit is reported.
9. **A record that moves later,** in a cut file without `records_may_move`, is named as removed, and the set is kept.
