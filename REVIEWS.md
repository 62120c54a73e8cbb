# Reviews

## 9 January 2027, of da20288

Three bugs, each seen in the built program.

### What I tried

- 900 random saves cut at a record or a byte, in all three formats, with and without keys, counts, end
  marks and padding. They ended in an error, a kill, or a killed muster whose recoveries were killed too.
  Every incident, list and restore was right.
- Saves during a session, a session of 400 s, eight million opens against the watcher's lease, and pruning.
- Wrapper scripts, helpers, signals, odd arguments, closed streams, and muster run inside itself.
- Odd file names and dates, links, a replaced data folder, a pipe or folder in a file's place, and an
  altered copy. A restore kept each file's owner, ACL and attributes.
- 100,000 members and 500,000 payments, replaced by zeros, noise, blank lines or one repeated key. Each
  took under 2 s.

I didn't try a real power cut, a full disk or a terminal.

### The setup for every case

Adopt these files, with the layout from the first case in examples.jsonl, which has no counts:

    members.dat  1,Ann  2,Bob  3,Cy       (one record to a line)
    dues.dat     1,25   2,25   3,25
    offices.dat  Chair,1  Bugler,2

Each session below is `muster --data data --store store run sh -c '…'`, and begins with:

    w() { sleep .03; printf "$2" > $1.dat; }
    M="1,Ann\n2,Bob\n3,Cy\n"; D="1,25\n2,25\n3,25\n"; O="Chair,1\nBugler,2\n"

### Bug 1: a script that stops its own helper is judged as a crash of the program

A wrapper often starts a helper, such as a display or a print spooler, and stops it when it's done. Here
`sleep 100` is the helper. In all three sessions muster said "The program crashed or was killed (signal
15)", though it wasn't. Without the helper, each gets the right answer.

**a. The list says to remove members who were cut off.** A write to the roll fails, and the script exits with 0:

    sleep 100 & w members "1,Ann\n"; w dues "$D"; w offices "$O"; kill $!

- Right: CUT SHORT, with Bob and Cy as PUT BACK. The save began every file, and the 0 isn't believed, so
  a later file shows nothing (NOTES.md, "Other rules").
- Seen: DAMAGED, with Bob and Cy as REMOVED: "This was removed on purpose, and is back. Remove it again."

**b. Lost payments are kept as removals after an error exit.** The script leaves the real program running:

    (sleep 100 & kill $!); (sleep .3; w members "$M"; w dues "1,25\n"; w offices "$O"; exit 1) &

- Right: CUT SHORT, and a restore (rule 11).
- Seen: SMALLER, exit code 0. The good copy now lacks two payments.

**c. A finished save with exit code 0 is undone.** The secretary removes the last office:

    sleep 100 & w members "$M"; w dues "$D"; w offices "Chair,1\n"; kill $!

- Right: SMALLER, and kept (rule 5).
- Seen: CUT SHORT, exit code 1, and the Bugler is put back. It happened every time, so that removal can
  never be made through such a script. A helper that merely fails, as in `(false &)`, does the same.

### Bug 2: after a kept save, one that misses the first file is kept as WHOLE

The first save is kept. The second can't open members.dat, goes on to the other files, and reports an error:

    w members "${M}4,Dee\n"; w dues "$D"; w offices "$O"; sleep 2
    w dues "${D}3,40\n"; w offices "Chair,3\nBugler,2\n"; sleep 2; exit 1

- Right: CUT SHORT, with the first save restored and the payment and the office listed. That's what the
  second line gets in a session of its own. A kept set is "never a mix of two saves" (rules 14 and 7).
  This is no paused save going on: the kept one had already reached offices.dat, and dues.dat has changed since.
- Seen: WHOLE, "The save reached the last file", "Kept during this session: 2 saves", exit code 0. The good
  copy has the first save's roll with the second's dues and offices, and the first save's copy is gone.
  Nobody learns that the second save's changes to the roll were lost. Without the last `sleep 2`, the
  session's end keeps such a mix too.

### Bug 3: a script that waits for a detached program never ends

    (sleep 1 & echo $! > ../pid); while kill -0 $(cat ../pid) 2>/dev/null; do sleep 1; done

- Right: the session ends, and is judged. Without muster, this script ends in 3 s.
- Seen: no end and no verdict, until I killed muster after 60 s. `ps` shows the finished program as
  `Z`. The same goes for `setsid -f oldprog; while pgrep -x oldprog; do sleep .2; done`.

### For the owner to decide

I saw each of these, and each could hurt a user. README.md or NOTES.md names all but the first two.

1. **A failed write in the middle of a file** leaves what a removal does. `w dues "1,25\n3,25\n"`, in a
   full save that exits with 1, is SMALLER and is kept. Limits speaks only of a lost end.
2. **A clock set back after a kept save** hides a crash in the next. After bug 2's first line, with
   `w members "$M"; touch -d "-1 hour" members.dat; kill -9 $$`, Dee is "removed on purpose" and the set
   is kept. Equal times let a mix through at the session's end too. Limits says this only of a save that was missed.
3. **A stray Ctrl-Z** (the open question in NOTES.md). With `4,De^Ze` and then `5,Eli`, Eli is on no list.
   If the byte starts a new line of offices.dat and the exit code is 0, the verdict is WHOLE, and nothing
   from there on is checked or counted. Old records after it are named as removed.
4. **One Ctrl-C, however early in the session,** overrides a later error exit. A full save with
   `w dues "1,25\n"` and `exit 1` is then SMALLER and is kept, though rule 11 names no exception.
5. **A kill or a believed 0** keeps that same save. So does a 0 after the last file is cut between records.
6. **A save that loses the roll's end and never begins the last file** lists Bob and Cy as REMOVED, even
   after an error exit, and while their payments still refer to them.
7. **Removing the last payment stops later saves from being kept** during that session. I then enrolled Dee
   and Eli in two finished saves, and crashed in a third. Both were gone, and neither was on the list.
8. **A failed write that loses only new records** is WHOLE, though the error exit is reported.
9. **A record that moves later,** in a cut file without `records_may_move`, is named as removed, and the set is kept.

## 9 January 2027, second review, of 9dde8be

Three more bugs, each seen in the built program. The code is the same as in the review above.

### What I tried

- A real terminal: Ctrl-Z and `fg`, background jobs, `timeout`, `nohup`, and a closed window.
- What the program inherits: its environment, limits, signals, and arguments that aren't UTF-8.
- The order of the flushes at a session's end, with a kill between them, and a simulated power cut.
- 246 recoveries with one real system call failing, with ENOSPC or EIO. Running `recover` again always
  gave the right files, incident, list and `removed.txt`.
- A session of 397 saves. All were kept, in under 4 MB of memory, and no file was left open.
- Records that resemble a count, a store inside the data folder, links in the store, and two stores.

I didn't try a real power cut, a really full disk, or a user other than root.

### The setup

`w`, `M`, `D`, `O` and the way to run a session are as above. Bugs 4 and 5 adopt these two files, which
both have `starts_with_count`:

    members.dat  3  1,Ann  2,Bob  3,Cy                      separated, with the number as key
    dues.dat     2  00012027010102500  00022027010102500    fixed, with no key

A payment's fields are the member (a number, 4 wide), the day (a date, 8) and the cents (a number, 5).

### Bug 4: a power cut just after a session makes muster drop a new member and delete her only copy

Dee joins and pays, and the program exits with 0 at once:

    w members "4\n${M}4,Dee\n"; w dues "3\n00012027010102500\n00022027010102500\n00042027010102500\n"

The power fails once copy 2 is in the store, and before the program's files have reached their disk. To
play that, run `cp -a data was` first, and start muster under

    strace -f -P "$PWD/data/members.dat" -e trace=fsync -e inject=fsync:signal=KILL

Then run `cp -p was/* data`, and `recover`.

- Right: CUT SHORT, and copy 2 restored, with Dee. Each file's "bytes and time are as the session found
  them", so no save reached it (NOTES.md, "Other rules"), and the good copy mustn't change (rule 7).
- Seen: SMALLER, "The save reached the last file", "Removed from members.dat: number: 4 | name: Dee", and
  exit code 0. Copy 2 is deleted, and there's no incident or list. `removed.txt` says that she was removed.

The moment is short, and the save has to have changed every file. A corrected record goes back too, and
one with a key is then named nowhere. The tests' own `power_loss()` gives the same verdict, with no
strace, after `simulate(() => muster("run members"))` on a save that adds Dee and changes the other two files.

### Bug 5: a record of digits is taken for a lost count, and is on no list

The write of dues.dat's count fails. The program goes on, and writes a new payment and then the old two:

    w members "3\n$M"; w dues "00032027010904000\n00012027010102500\n00022027010102500\n"; exit 1

- Right: a restore, with Cy's payment of 04000 on the list. It's a complete record that fits the layout,
  and the restored set lacks it (rule 3).
- Seen: a restore, "the count in dues.dat says 32027010904000", and a list that says "No record differs
  from the restored files."

Without the new payment, the list has Ann's as REMOVED, "Remove it again", though it's there in the
damaged file. It should be on no list.

### Bug 6: muster stops before it judges, if it isn't in the terminal's foreground

That's a usual way to start an emulator that has its own window. At a prompt in a terminal, with the first
review's files, and a session of `sleep 1; w members "${M}4,Dee\n"; w dues "1,2"; exit 1` in crash.sh:

    muster --data data --store store run sh ../crash.sh &

- Right: CUT SHORT, a list and a restore, as in the foreground or with `< /dev/null`.
- Seen: the program ends, and muster is "Stopped (tty output)" with no verdict. dues.dat stays cut, and
  `recover` says "another session is still running". Nothing happens until `fg`, or the window is closed.

It stops after a finished save too, and with its output sent to a file. So it does in a script that has
`timeout 3h muster … run …`, where the script just hangs, and after a wrapper with `set -m` is killed.

### More on bug 2

It needs no kept save. If the first save changes nothing, as in `w members "$M"; w dues "$D"; w offices "$O"`,
a second that misses members.dat and exits with 1 is still WHOLE.

### For the owner to decide

I saw each of these, and each could hurt a user. README.md or NOTES.md names 10 to 13, at least in part.

10. **A count that's filled in last.** Some programs write 0, then the records, and then the real count. A
    kill after `w dues "0\n"`, with bug 4's files, is SMALLER, and the set is kept with no payments. After
    `w members "0\n"`, the list has every member as REMOVED. Only the proved section hints at this.
11. **DOS's own letters are misspelled on the list.** In code page 437, José Muñoz, Müller and García are
    shown as `Jos<82> Mu¤oz`, `M<81>ller` and `Garc¡a`. The secretary retypes from that.
12. **A restore breaks a hard link without a word.** If the program uses the file's other name, it goes on
    with the cut roll. Its next session was WHOLE, since muster no longer sees what it writes.
13. **A survivor of a killed muster,** started by Python, finished its save after `recover` had restored. The
    next `recover` kept the mix as WHOLE. The list had the new member.
14. **An older set passes for a later save.** After I put a backup back with `cp -a`, `recover` said SMALLER,
    called the newer member removed on purpose, and kept the set. An empty data folder, as an unplugged
    disk leaves its mount point, gets a restore, so that disk would come back as such an older set.
15. **A runaway save can use up the memory.** 100 MB of one repeated payment took 6.5 GB and 20 s. With 2 GB
    allowed, `run` and `recover` both say only "stopped: Memory", and exit with 102, which README.md doesn't
    give. Nothing is restored, and `adopt` is refused.
16. **Two stores don't keep each other out.** A `run` with a second store restored the files in the middle
    of the first one's save. Two users may well have a store each, since only one can read a store's copies.
17. **A waiting list is named only after the next session.** If nobody saw the restore, as when the window
    was closed, the secretary works a whole evening before she learns that entries were undone.
18. **A reused number hides a removal.** When `3,Cy` becomes `3,Dee` in one save, the verdict is WHOLE, and Cy
    isn't in `removed.txt`.
