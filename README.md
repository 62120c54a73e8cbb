# muster

A Linux launcher for an old membership program that saves by emptying and rewriting its files one by
one. Muster keeps a verified copy of the files, runs the program, and judges what it leaves:

| Verdict | Meaning | What muster does |
|-|-|-|
| WHOLE | The files pass their checks, and nothing is gone | Keeps them as the good copy |
| SMALLER | The same, but records were removed on purpose | Keeps them, and names what was removed, on the screen and in `removed.txt` |
| CUT SHORT | The save stopped partway. Muster says where | Sets them aside, writes a retyping list, and restores the good copy |
| DAMAGED | The save finished, but the files fail their checks | The same |

A script or an emulator may exit with 0 whatever happened inside it. So muster believes exit code 0
only if the files' times show that the latest save began every file, the set passes its checks, and
no file was emptied without a count or `may_be_emptied` to allow it, or has its missing end after an
[end mark](#the-end-mark). Otherwise it judges the files just as after an error exit. A session that
saves nothing is WHOLE.

A script may stop a helper of its own with SIGTERM. If a process that it left behind fails, or dies in any
other way, muster reports that, and judges the files as after an error exit.

The program goes on after a failed write. So if it began every file and exited with an error, records
that are gone from a file's end are put back unless a count agrees. That can undo a finished save.

## Saves during a session

While `run`'s session lasts, muster watches the files. Once they've changed, rested for a second and
been closed, it judges them as it would after a power cut. If they're fit, it flushes them, saves their
removals in `removed.txt`, and makes them the good copy. Otherwise it waits for the next change.

Once it has seen a fit save, even one that changed no byte, a write to any file but the last starts a new
save, which must begin every file.

The session's end, or a recovery, is judged against the latest good copy, so a crash costs only the work
since the last kept save. `run` adds to its report how many saves were kept, whether one couldn't be
read or stored, and what they removed. Such a removal turns WHOLE into SMALLER.

## Try it

Build it with `stet build`. Then, from this folder, with example/members standing in for the old program:

    mkdir -p tmp/demo/store
    cp -r example/data tmp/demo/data
    cp example/layout.json tmp/demo/store
    muster="tmp/main --data tmp/demo/data --store tmp/demo/store"

    $muster adopt
    $muster run "$PWD/example/members" "Dee Marsh"
    $muster run "$PWD/example/members" "Eli Novak" crash
    cat tmp/demo/store/incidents/000001/retype.txt
    $muster retyped 1

## Commands

| Command | What it does |
|-|-|
| `run PROGRAM ARGUMENTS…` | Recovers if need be, runs the program in the data folder, where a relative path to it starts too, and judges the result. This is the one for the secretary's shortcut |
| `recover` | Judges the files, and keeps or restores them, without running the program |
| `check` | Checks the files against the layout, and changes nothing |
| `adopt` | Takes the files as the good copy, if they pass their checks. Use it at the start, and after editing the files or the layout by hand |
| `retyped NUMBER` | Stops the reminder about that incident's list |

The exit code is 0 if the files are in order, 1 if they were restored or fail their checks, 2 for a
mistake in the setup, and 3 if muster couldn't finish. After a 3, mend the cause and run it again. A
missing layout, and a data file that's linked out of its folder, are mistakes in the setup.

The store holds plain files: `copies/NUMBER/` for the ten latest good copies, each with its
`SHA256SUMS`, and `incidents/NUMBER/` for every damaged set and its list. `removed.txt` has the date and
time, and then the "Removed from" lines, for each set that was kept with removals. It has mode 600 and is
never pruned, and `adopt` adds nothing to it.

A session takes only one of the ten places: its earlier copy is removed once a later one is safe. So the
numbers may skip, and an interruption may leave one extra copy.

A restore brings a missing file back with mode 600. A file that's still there keeps its mode.

## The layout

The store's `layout.json` lists the files **in the order in which the program saves them**. See
[the example](example/layout.json).

| For a file | |
|-|-|
| `name`, `fields` | Its name in the data folder, and the fields of each record |
| `format` | `separated` or `fixed` lines, ending in LF or CR LF, or `packed`: fixed records with nothing between them |
| `separator` | One ASCII character. The default is a comma |
| `key` | The names of the fields that identify a record |
| `starts_with_count` | The first line, or first packed record, is the number of records that follow |
| `may_be_emptied` | The file may lose all its records in one session, though no count says so |
| `records_may_move` | A record's old place says nothing, so every missing record is judged like one that's missing from the file's end. The default is false |

| For a field | |
|-|-|
| `name`, `width` | Its name, and its size in bytes in a fixed or packed record |
| `kind` | `text` (the default), `number`, `amount` (-12.50) or `date` (20270108 or 2027-01-08) |
| `optional` | It may be blank |
| `refers_to` | It's the key of a record in this file |
| `counts` | It's the number of records in this file. Its own file then has exactly one record |

Declare every count that the files have. A count is the surest way to tell a removal from a missing
tail. [NOTES.md](NOTES.md) says what muster does without one.

Set `records_may_move` for a file that the program sorts, and for a file with no key whose records get
corrected. Adding it needs no new `adopt`.

## The end mark

Programs written for DOS end a file with Ctrl-Z, the byte 1A in hex, and may pad it with anything after
that. Like DOS, muster reads a file up to its first mark, in every format and for every command. The
layout needn't say so, and the mark may come and go between saves.

- The mark and the padding aren't checked or counted. Copies, incidents and restores keep them.
- A mark partway through a record ends the file there, and the UNFINISHED line shows what came before it.
- A file with only the mark and padding is empty.
- The mark doesn't show that a file was finished, since the program goes on after a failed write.
- A save that changes only the mark or the padding is kept, and is on no list.
- A file that has Ctrl-Z as its `separator` has no mark.

A Ctrl-Z can also get among the records by mistake. So muster reads on from the record in which the first
mark falls, taking each Ctrl-Z as a space. It considers only complete records whose fields fit the layout,
and compares them by their values.

- A list shows each that the good copy lacks, as AFTER MARK. It may be stale padding.
- A record that's gone from the file's end, but is found there, was removed on purpose only if a count
  agrees. Otherwise the save is CUT SHORT in that file, and the record is PUT BACK.

## Limits

- If the last file has no count, a save that's cut between two of its records, fails no check and
  exits with 0 looks just like a removal. Muster keeps that set, and names the records as removed.
- Without `records_may_move`, so does a changed record that moves later in its file, if the save is cut
  before it. Muster names the record as removed, and keeps the set if nothing else shows the cut. In a
  file with no key, the same happens if the save is cut just after a new or corrected record that
  equals a later one: the records between them look removed.
- A believed 0, or a kill, can hide a failed write. The program goes on to the next file, so one with no
  count can lose its end and be kept as a removal. An interrupted program is judged like a killed one.
- If a save goes on after a failed write, and then never begins its last file, the set is restored. But
  what a file with no count lost may be listed as REMOVED, even after an error exit.
- A file that holds only a count of 0 may be waiting for its real count. So a save that really emptied
  it isn't kept during the session, and is undone unless exit code 0 is believed or `may_be_emptied`
  and a later file allow it. If a wrapper exits with 0 after a kill just there, in the last file, the
  set is kept and the records are named as removed.
- Muster can't tell a helper from the old program. If a script leaves the real one behind and SIGTERM
  ends it, only the script's exit code counts. A helper that catches SIGTERM and exits with 143 has
  failed, which can undo a finished save.
- A clock set back, or a rewrite with the same bytes and time, makes a finished save look cut short. Its
  work is then set aside and listed.
- A disk that loses what it has flushed can bring older files back. Muster knows them only until the
  session has been settled, and only if their bytes and times are as the session found them. Their list
  then shows what the session removed or corrected as NEW or CHANGED. Any other older set, such as a
  backup that's put back, passes for a later save.
- If a flush fails in `adopt`, or for changes made outside a session, the next run flushes again without
  writing the files afresh. Linux may then report success for bytes that it has lost.
- A save that's followed within about a second by another may not be seen. If the second then misses
  the first file, the two look like one save, and the mix can be kept. So can a mix with a save that
  stopped before its last file, or with a session's first save if that began every file and was unfit.
- A later save that writes only the last file looks like the earlier one going on, and can be kept.
- If muster can't note a save in the store, and is then killed, the recovery doesn't know of that save.
- Without a count, a save that lacks a file's end waits for the session to finish, as do later saves
  that still lack it.
- If a save that was missed is followed by one that pauses, only the files' times tell them apart. Equal
  times, or a clock set back, can make them look like one save.
- To ask whether a file is open for writing, muster holds a lease on it for some microseconds. A program
  that opens it for writing just then waits that long, or is refused if it asked not to wait.
- If watching runs out of memory in spite of the check beforehand, the session goes on, but a report on
  that is printed.
- In the background, Linux still stops the whole job if the program reads from the terminal or sets its
  modes. Under `stty tostop` it stops muster when that prints there, which is after it has judged and
  restored, or before it starts the program.
- If the last file has no count, a crash that cuts off only its new records, between two of them,
  can't be seen. A power cut or a full disk can do that to any file with no count. The set is kept,
  and the crash is reported unless the exit code was 0.
- A survivor of a killed muster doesn't hold the lock if it has closed the files that it inherited, as
  those started by Python or sudo have. A restore can then run while it's still going.
- A program that's started without muster, in the very instant that a file is replaced, can lose what it
  writes.
- A restore breaks a hard link.
- Only a restore makes a list. If a stray Ctrl-Z starts a record, and only new or changed ones follow, the
  set can be kept. Those are then on no list, though their bytes are kept, and the old form of a changed
  one is named as removed.
- A Ctrl-Z that's added to a fixed record makes it too long to be read after the mark. In a packed file,
  it shifts all the rest.
- If a program leaves a removed last record in its padding, and the file has no count, that removal is
  undone each time. Use `adopt` for it.
- A good copy from an earlier muster is read up to its first Ctrl-Z too. If it then fails its checks, take
  the byte out of the program's file, and `adopt`.
- If a file's count is lost, a first record of digits is still read as the count if it has only one field
  filled in, or its first is blank or 0. It's then on no list, and the report gives it as a wrong count.
- A link that leaves the data folder is refused even if it then leads back in.
- Quoted CSV and binary numbers can't be declared.
- Every save has to rewrite every file, in the layout's order. A layout in the wrong order makes
  finished saves look cut short. Changes made by hand are for `adopt`.

## What's proved, and what's tested

The rules are in [NOTES.md](NOTES.md). The proofs start from the bytes that were read, and stop at the
calls that save, rename and remove files. What the disk then does is only tested.

They also take two things as given. Finding them out is only tested, and "Limits" has cases where each
leads to a wrong verdict.

- **How the program ended.** Below, "exit code 0", "an error exit" and "killed" are muster's view of the
  whole session. A Ctrl-C at any time, or a nearly full disk, overrides the exit code. A process that's left
  behind and fails, or dies of anything but SIGTERM, counts as an error exit.
- **The files' times.** A time is new if it differs from the one at the session's start. A file is left
  over if it's as the session found it, or as an earlier save left it.

### Proved, for every input

**The checks**

- A file is read as just the complete records before its end mark, with the fields and keys that its
  layout gives them. [src/format.stet](src/format.stet) says what that means. Below, nothing after
  the mark counts as a record, except where a rule names it.
- A file with no mark is read to its last byte. Adding a mark and any padding to it changes none of its
  records, its count or its unfinished record.
- A set passes exactly when every file is there and ends with a complete record, no record was found
  flawed, no two in a file have the same key, every reference is blank or the key of a record, and
  every declared count is right. A record of the wrong shape, or with a required field blank, is always
  found flawed. Whether a value is a valid number, amount, date or text is only tested.
- A set that doesn't pass is never saved as the good copy, or restored from.

**Nobody drops off the roll**

These rules are about a file that has lost its end. They don't cover records lost from its middle.

- If a save is cut before a record that it meant to write, and that record has a key and is in the good
  copy, then the set isn't kept. The record is judged lost, and not removed.
  [src/cut_saves.stet](src/cut_saves.stet) has the conditions. Each count that the save wrote has to include
  what was cut off, or be a 0 at the file's start. The file has to keep its records in their old order,
  or have `records_may_move`. And the cut has to be one of these:
  - The save stopped in that file, and the next is untouched or older. If it's the last file, it has a
    count and holds more than a 0, or the exit code isn't 0.
  - The power failed, or the disk was seen to be full.
  - A write failed, and the save went on to begin every file. It then exited with an error, or with 0
    and a set that fails its checks.
- With `records_may_move`, that goes for records with no key too, and nothing in such a cut file is
  judged removed.
- After an error exit, a set that lacks a file's last record is kept only if a count agrees.
- Nothing is judged removed from a file that's as the session found it.
- If a record of a file's missing end is among those found after its mark, and no count agrees, that whole
  end is judged lost. Finding the records after a mark is only tested.
- Without `records_may_move`, a missing record that came before the file's last unchanged one is judged
  removed, unless the file is as the session found it. A save that only adds records at a file's end
  never leaves such a gap, wherever it's cut.
- Any other missing record is judged removed only in one of these cases:
  - A count from this save agrees with the file, and isn't a 0 at its start.
  - The exit code was 0, and the set is kept.
  - The save reached a later file at a later time, and muster saw the program end. If the save began
    every file, the program must also have been killed or interrupted.

**Keeping and pruning**

- Except by `adopt`, a set becomes the good copy only once it has been judged fit to keep. At a session's end
  or in a recovery, a changed set that's judged fit is saved, and one that isn't is replaced by the good
  copy, unless a step fails.
- A changed set is judged fit only if its save was judged finished, with no record judged lost. If such
  a save passes its checks, it's always judged fit, except during a restore.
- Whatever the exit code, a changed set is judged fit only if each file has new bytes or a new time,
  and none is left over, or older than the one before it. For changes made outside a session, every time
  counts as new.
- With exit code 0, such a set is always judged fit if it passes its checks, has no empty file but
  those with `may_be_emptied`, and has none of a file's missing end after its mark.
- No set becomes the good copy until the program's files have been flushed, or written afresh, since they
  were read. That this takes in every file is only tested.
- Before a set with removals becomes the good copy, except by `adopt`, `removed.txt` has been saved with
  all that it held, and names each record that was judged removed. That it gains nothing else but the
  date is only tested.
- A new copy is numbered above all that are there, and the highest is the one that's loaded.
- No old copy is removed until the new one is in place. A session's own earlier copies go first. Of those
  that are left, the latest ten are never removed. Remembering which copy a session began with is only
  tested.
- The old program is started only after a recovery that kept its files, or found them equal to the
  good copy.

**Saves during a session**

- A save is kept only if it was judged fit as after a power cut, against the latest good copy, and was
  flushed after it was read. That the flush takes in every file, and that a fit save does get kept, is
  only tested.
- A kept save was read twice with the same bytes, after a check for writers and before a check for
  changes. That those checks work is only tested, and so is telling one save from the next.
- The watcher only reads, flushes, and saves or removes copies, `removed.txt` and its note of the session.
  It has no way to print or to signal the program, and no failure that's reported to it gets out. That the
  paths it writes are in the store, and that it contains a panic or a lack of memory, is only tested.

**Restoring and listing**

- A restore begins only after the files have been set aside, or matched with an earlier incident. It
  writes every file of the good copy, and nothing else.
- An incident's list has a line of its own for each complete record that the good copy lacks, and for
  each extra copy of one that it has. The line is below the file's name, and shows every field.
  [src/wording.stet](src/wording.stet) has the text. The REMOVED and PUT BACK lines that are made for
  a file are just the records that were judged removed and lost. That those reach the list is only
  tested.
- It also has an AFTER MARK line for each record that was found after a mark, and whose values the good
  copy lacks. Finding them, listing extra copies, and listing no others are only tested.
- That list and the damaged files are saved before the incident's folder appears.
- A copy or an incident is saved with every byte that was read, and a restore writes every byte of the
  good copy, marks and padding included.
- Only the functions listed in [src/main.stet](src/main.stet) change a file.

### Checked on every call

That these checks are made is proved. If one fails, muster stops with exit code 3. During a session it
goes on instead, and says at the end that a save couldn't be kept.

- Each file of a copy or an incident, and each list, is read back and compared once it's saved.
- A restore changes a file's contents only if they equal what it has just read back from the incident.

### Only tested

- Reading the layout, checking a value's kind, and verifying checksums.
- Reading the files' times and the exit code, and that an exit code 0 that isn't believed gives the
  same judgment and words as an error exit.
- Finding where a save stopped, with a save cut at every byte, and that a count or a later file does
  get a removal from a file's end accepted after a crash.
- Which of NEW, CHANGED, CONFLICT and UNREADABLE a line gets, what it says a record was changed from,
  the line for an unfinished record, and all that muster prints.
- That nothing else after a mark changes a judgment, and that a save which changes only marks or padding
  is kept and not listed.
- That a file with only a count of 0 is judged just like an emptied one.
- The names of the store's folders, that old copies do get removed, and matching the files and
  the good copy with an earlier incident, so that its list still holds.
- Surviving a kill, a power cut or a failing disk at any point of a session, a restore or pruning, in
  simulation.
- When a save is looked at during a session, what follows a failed flush, and that no power cut undoes the
  good copy.
- The modes of restored files and of `removed.txt`.
- Locks, links, signals, background processes and the terminal, with real files and processes.
- A roll of 100,000 members and 500,000 payments.
