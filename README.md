# muster

Muster is a Linux launcher that guards the files of an old membership program. That program saves by
emptying and rewriting its files one by one, so a crash can lose half the roll without anyone noticing.

Muster keeps a verified copy of the files, which it calls the good copy. It runs the program, and then
checks what the program left. If the files are in order, they become the good copy. If they aren't,
muster sets them aside, puts the good copy back, and makes a list of the entries to retype.

## Try it

Build muster with `stet build`, and type these commands in this folder. They use a small sample
association, and example/members stands in for the old program. First, `adopt` makes the first good copy.

```console
$ mkdir -p tmp/demo/store
$ cp -r example/data tmp/demo/data
$ cp example/layout.json tmp/demo/store
$ muster="tmp/main --data tmp/demo/data --store tmp/demo/store"
$ $muster adopt
The files are now the good copy.
  members.dat: 3 records
  dues.dat: 2 records
  offices.dat: 2 records
```

`run` is muster's main job. In this session, the program enrolls Dee and finishes its save.

```console
$ $muster run "$PWD/example/members" "Dee Marsh"
WHOLE: the files are in order.
  members.dat: 4 records
  dues.dat: 3 records
  offices.dat: 2 records
```

In the next one, it enrolls Eli, and crashes partway through the payments.

```console
$ $muster run "$PWD/example/members" "Eli Novak" crash
CUT SHORT: the save didn't finish.
The program crashed or was killed (signal 9).
The save stopped in dues.dat, after 1 complete record.
  members.dat: 5 records
  dues.dat: 1 record
    it ends partway through a record
  offices.dat: 2 records
The good copy is back in place. What it replaced is kept as incident 1.
To retype: tmp/demo/store/incidents/000001/retype.txt (then use `retyped 1`)
```

The list says that Eli has to be typed in again, and that two payments are back. Yours will have today's date.

```console
$ cat tmp/demo/store/incidents/000001/retype.txt
Retyping list of 9 January 2027, 14:28 UTC

CUT SHORT: the save didn't finish.
The program crashed or was killed (signal 9).
The save stopped in dues.dat, after 1 complete record.
  members.dat: 5 records
  dues.dat: 1 record
    it ends partway through a record
  offices.dat: 2 records

members.dat
  NEW         number: 000005 | name: Eli Novak | joined: 20270109

dues.dat
  UNFINISHED  2|2
  PUT BACK    member: 2 | paid: 20260106 | amount: 25.00
  PUT BACK    member: 4 | paid: 20270109 | amount: 25.00

NEW         Type this in again.
CHANGED     Make this change again. The line below it is what the record says now.
CONFLICT    The save gave this record's number, or other key, to another too. Check your papers.
REMOVED     This was removed on purpose, and is back. Remove it again.
PUT BACK    This was missing, and is back. Leave it, unless you know that you removed it.
TOTALS      The program works these out by itself.
UNREADABLE  This is damaged. Type it in again if you recognize it.
UNFINISHED  The save stopped here. Type it in again if you recognize it.
AFTER MARK  This came after a Ctrl-Z, so it may be stale padding. Check your papers first.

Anything that the program never saved can't be listed. Check the latest entries against your papers.
$ $muster retyped 1
```

Every session gets one of four verdicts.

| Verdict | What it means | What muster does |
|-|-|-|
| WHOLE | The files pass their checks, and nothing is gone. | It keeps them as the good copy. |
| SMALLER | They pass, but records were removed on purpose. | It keeps them, and names those records. |
| CUT SHORT | The save stopped partway. | It sets the files aside, writes a list and restores. |
| DAMAGED | The save finished, but the files fail their checks. | It sets the files aside, writes a list and restores. |

Muster also keeps finished saves while the session goes on, so a crash costs only the work since the last
one that it kept. [NOTES.md](NOTES.md) has the exact rules.

## After a crash

This is what the secretary does.

1. Read muster's report. After a power cut there isn't one yet, so start the program from its shortcut as
   usual. If muster has to restore the files, it says so and stops.
2. Open the list that's named on the "To retype" line, and start the program again.
3. Do what each line of the list asks. Then check the latest entries against your papers, since muster
   can't list what the program never saved.
4. Leave the program, and run `retyped` with the list's number. Muster reminds you until you do.

## Setting it up for a real program

1. Make a folder for muster's own files, called the store. The program's data folder can't be inside it.
2. Describe the program's files in the store's `layout.json`, as explained below.
3. Run `muster --data FOLDER --store FOLDER check`, and mend the layout until the files pass.
4. Run the same command with `adopt` in place of `check`.
5. Have the secretary's shortcut run `muster --data FOLDER --store FOLDER run PROGRAM ARGUMENTS…`, in a
   terminal that stays open afterward. The program starts in the data folder, so a relative path to it
   starts there too. It may be a script or an emulator.

### The layout

The layout lists the files **in the order in which the program saves them**.
[The example's](example/layout.json) is a good one to start from.

| For a file | |
|-|-|
| `name`, `fields` | These give its name in the data folder, and the fields of each record. |
| `format` | `separated` and `fixed` records are lines, ending in LF or CR LF. `packed` ones are fixed, with nothing between them. |
| `separator` | This is one ASCII character, and the default is a comma. |
| `key` | These are the names of the fields that identify a record. |
| `starts_with_count` | The first line, or first packed record, is the number of records that follow. |
| `may_be_emptied` | The file may lose all its records in one session, though no count says so. |
| `records_may_move` | Set this if the program sorts the file, or if it has no key and its records get corrected. Adding it needs no new `adopt`. |

| For a field | |
|-|-|
| `name`, `width` | These give its name, and its size in bytes in a fixed or packed record. |
| `kind` | It's `text` (the default), `number`, `amount` (-12.50) or `date` (20270108 or 2027-01-08). |
| `optional` | It may be blank. |
| `refers_to` | It's the key of a record in the file named here. |
| `counts` | It's the number of records in the file named here. Its own file then has exactly one record. |

Declare every count that the files have, since a count is the surest way to tell a removal from a cut.
You needn't declare the Ctrl-Z with which DOS programs end a file. Muster calls that the end mark, and
reads each file up to it.

### Commands

| Command | What it does |
|-|-|
| `run PROGRAM ARGUMENTS…` | It recovers if need be, runs the program, and judges the result. |
| `recover` | It judges the files, and keeps or restores them, without running the program. |
| `check` | It checks the files against the layout, and changes nothing. |
| `adopt` | It takes the files as the good copy, if they pass. Use it after editing them or the layout by hand. |
| `retyped NUMBER` | It stops the reminder about that incident's list. |

The exit code is 0 if the files are in order, 1 if they were restored or fail their checks, 2 for a
mistake in the setup, and 3 if muster couldn't finish. After a 3, mend the cause and run it again.

The store holds plain files. `copies/` has the ten latest good copies, each with its `SHA256SUMS`.
`incidents/` has every damaged set and its list. `removed.txt` names each removal that was kept, below
its date and time.

## What's proved, and what's tested

The proofs start from the bytes that were read, and stop at the calls that save, rename and remove
files. They take the files' times, and how the program ended, as given. The ending is muster's view of the
whole session, in which a Ctrl-C or a nearly full disk overrides the exit code.

**These are proved for every input.**

- A file is read as just the complete records before its end mark. A set passes its checks exactly when
  every file is there and complete, no record was found flawed, and its keys, references and counts hold.
- A set that doesn't pass is never saved as the good copy, or restored from.
- Except by `adopt`, a changed set is kept only if its save was seen to begin every file and to finish,
  with no record judged lost. At a session's end or in a recovery, such a set is kept if it passes, and any
  other changed set is replaced by the good copy. The exceptions are a failed step and an interrupted restore.
- With exit code 0, a passing set whose save began every file is always judged fit to keep, unless a file
  is empty without `may_be_emptied`, or a record that's gone from its end is found after its mark.
- If a save is cut before it rewrites a member, or another record with a key, that record is put back and
  isn't called removed. The file has to keep its order or have `records_may_move`, and the cuts under
  [Limits](#cuts-that-look-like-a-removal) are left out. [src/cut_saves.stet](src/cut_saves.stet) has the
  exact conditions.
- After an error exit, a set that lacks a file's last record is kept only if a count agrees. In a set that
  isn't kept, no record is judged removed on the strength of the exit code alone.
- A restore begins only once the damaged files and their list have been saved with every byte, or matched
  with an earlier incident. It writes every file of the good copy, and nothing else.
- The list has a line for each complete record that the good copy lacks, and for each extra copy of one. It
  also has one for each record that was found after a mark, and whose values the good copy lacks.
- Before a set becomes the good copy, the program's files have been flushed or written afresh, and each
  record that was judged removed is named in `removed.txt`.
- No old copy is removed until the new one is in place. A session's own earlier copies go first, and of
  the rest, the latest ten are never removed.
- The old program is started only after a recovery that kept its files, or found them equal to the good copy.
- A save that's kept during a session was read twice with the same bytes, and judged as after a power
  cut. The watcher can't print or signal the program, and no failure that's reported to it gets out.
- Only the functions listed in [src/main.stet](src/main.stet) change a file.

**These are checked on every call,** and muster stops if a check fails. During a session it goes on, and
says at the end that a save couldn't be kept.

- Each file of a copy or an incident, and each list, is read back and compared once it's saved.
- A restore changes a file's contents only if they equal what it has just read back from the incident.

**These are only tested.**

- Muster reads the layout, the files' times and the program's ending correctly, checks each value's kind,
  verifies checksums, and finds the records after a mark.
- It names the place where a save stopped, and accepts a removal that a count or a later file shows.
- It gives each line of a list the right label, lists what was removed or put back, and prints the right report.
- It notices a finished save during a session, tells it from the next, and keeps it without disturbing the program.
- A flush takes in every file, old copies do get removed, and files are matched with the right incident.
- The files survive a kill, a power cut or a failing disk at any point. That's simulated, and no real power
  cut was tried.
- Locks, links, modes, signals, background processes and the terminal work with real files and processes,
  and so does a roll of 100,000 members and 500,000 payments.

`stet prove` checks the proofs, and `stet test --scripts` runs the tests. Those in src/end_to_end/ run
muster on a simulated machine, and those in test/ run the built program.

## Limits

The likeliest come first, both among the subjects and within each.

### Cuts that look like a removal

Muster names such records as removed, and keeps the set if nothing else shows the cut.

- The last file has no count, is cut between two records, and the exit code is 0.
- A write fails at the end of a file with no count, and the program goes on. It then exits with a 0 that
  muster believes, or is killed or interrupted.
- A write fails in a file's middle. That's kept as a removal, even after an error exit.
- Without `records_may_move`, a changed record moves later in its file, and the save is cut before it. Or
  a file with no key is cut just after a new or corrected record that equals a later one.
- The last file is cut just after a count of 0 that was to be filled in later, and a wrapper exits with 0.
- A save goes on after a failed write, and never begins its last file. That set is restored, but what a
  file with no count lost may be listed as REMOVED, even after an error exit.

### What the secretary isn't told

- DOS's own letters are misspelled on the list, since they're read as Latin-1. Muñoz appears as `Mu¤oz`.
- A list that's already waiting is named only after the next session, and not before it.
- If the last file has no count, a cut that takes only whole new records can't be seen, and the set is
  kept. A power cut or a full disk can do that to any file with no count.
- A number that's given to a new member in the same save hides the old member's removal.
- If a file's count is lost, a first record of digits is read as a wrong count, and isn't listed, if it
  has only one field filled in or its first is blank or 0.

### Finished saves that wait or are undone

- Every save has to rewrite every file, in the layout's order, or it looks cut short.
- Without a count, a save that removes a file's last record isn't kept until the session ends, and nor are
  later saves that still lack it. An error exit then undoes them.
- A save that leaves a file with only a count of 0 waits too. It's undone unless exit code 0 is believed,
  or `may_be_emptied` and a later file allow it.
- A clock that's set back, or a rewrite with the same bytes and time, makes a finished save look cut short.

### Files that muster can't guard

- Quoted CSV and binary numbers can't be declared.
- Two stores for one data folder don't keep each other out, so one may restore during the other's session.
- A link that leaves the data folder is refused, even if it leads back in.
- A restore breaks a hard link.
- A program that's started without muster, just as a file is being replaced, can lose what it writes.

### Scripts and terminals

- A script that waits for a detached program by `kill -0` or `pgrep` never ends. It needn't wait, since
  muster does.
- Muster can't tell a helper from the old program. If SIGTERM ends a program that a script left behind,
  only the script's exit code counts. A helper that exits with 143 has failed, which can undo a finished save.
- Linux stops a background job whose program reads from the terminal or sets its modes. Under
  `stty tostop`, it also stops muster when that prints, before the session or after the restore.
- If muster is killed, a process that has closed its inherited files, as those started by Python or sudo
  have, doesn't hold the lock. A restore can then run while it's still going.
- Muster holds a lease on a file for some microseconds, to see whether it's being written. A program that
  opens it for writing just then waits, or is refused if it asked not to wait.

### Two saves that look like one

Muster can keep a mix of two saves in these cases.

- The second save misses the first file. The first was followed within about a second, or stopped before
  its last file, or was the session's first and began every file but was unfit.
- The second save writes only the last file.
- The first save wasn't seen, the second pauses, and their times are equal or the clock was set back.
- Muster couldn't note the first save in the store, and was then killed.

### Ctrl-Z among the records

- If a program leaves a removed last record in the padding after its mark, and the file has no count, that
  removal is undone each time. Use `adopt` for it.
- If a stray Ctrl-Z starts a record, and only new or changed ones follow, the set can be kept. Those are
  then on no list, though their bytes are kept, and the old form of a changed one is named as removed.
- A Ctrl-Z that's added to a fixed record makes it too long to read, and in a packed file it shifts the rest.
- A good copy from an earlier muster is read up to its first Ctrl-Z too. If it then fails its checks, take
  the byte out of the program's file, and `adopt`.

### Backups, memory and disks

- An older set, such as a backup that's put back, passes for a later save. Muster knows older files only
  until their session has been settled, and only if their bytes and times are as it found them. Their list
  then shows what the session removed or corrected as NEW or CHANGED.
- A runaway save can use up the memory. Muster then exits with 102, and restores nothing.
- If watching runs out of memory, the session goes on, but a report on that is printed.
- If a flush fails in `adopt`, or for changes made outside a session, the next run only flushes again.
  Linux may then report success for bytes that it has lost.
