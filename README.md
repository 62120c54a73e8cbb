# muster

A Linux launcher for an old membership program that saves by emptying and rewriting its files one by
one. Muster keeps a verified copy of the files, runs the program, and judges what it leaves:

| Verdict | Meaning | What muster does |
|-|-|-|
| WHOLE | The files pass their checks, and nothing is gone | Keeps them as the good copy |
| SMALLER | The same, but records were removed on purpose | Keeps them, and names what was removed |
| CUT SHORT | The save stopped partway. Muster says where | Sets them aside, writes a retyping list, and restores the good copy |
| DAMAGED | The save finished, but the files fail their checks | The same |

A script or an emulator may exit with 0 whatever happened inside it. So muster believes exit code 0
only if the files' times show that the latest save began every file, the set passes its checks, and
no file was emptied without a count or `may_be_emptied` to allow it. Otherwise it judges the files just
as after an error exit. A session that saves nothing is WHOLE.

## Try it

Build it with `stet build`. Then, from this folder, with example/members standing in for the old program:

    mkdir -p tmp/demo/store
    cp -r example/data tmp/demo/data
    cp example/layout.json tmp/demo/store
    muster="tmp/main --data tmp/demo/data --store tmp/demo/store"

    $muster adopt
    $muster run "$PWD/example/members" "Dee Marsh"
    $muster run "$PWD/example/members" "Eli Novak" crash
    cat tmp/demo/store/incidents/000001/retype.txt
    $muster retyped 1

## Commands

| Command | What it does |
|-|-|
| `run PROGRAM ARGUMENTS…` | Recovers if need be, runs the program in the data folder, and judges the result. This is the one for the secretary's shortcut |
| `recover` | Judges the files, and keeps or restores them, without running the program |
| `check` | Checks the files against the layout, and changes nothing |
| `adopt` | Takes the files as the good copy, if they pass their checks. Use it at the start, and after editing the files or the layout by hand |
| `retyped NUMBER` | Stops the reminder about that incident's list |

The exit code is 0 if the files are in order, 1 if they were restored or fail their checks, 2 for a
mistake in the setup, and 3 if muster couldn't finish. After a 3, mend the cause and run it again.

The store holds plain files: `copies/NUMBER/` for the ten latest good copies, each with its
`SHA256SUMS`, and `incidents/NUMBER/` for every damaged set and its list.

## The layout

The store's `layout.json` lists the files **in the order in which the program saves them**. See
[the example](example/layout.json).

| For a file | |
|-|-|
| `name`, `fields` | Its name in the data folder, and the fields of each record |
| `format` | `separated` or `fixed` lines, ending in LF or CR LF, or `packed`: fixed records with nothing between them |
| `separator` | One ASCII character. The default is a comma |
| `key` | The names of the fields that identify a record |
| `starts_with_count` | The first line, or first packed record, is the number of records that follow |
| `may_be_emptied` | The file may lose all its records in one session, though no count says so |

| For a field | |
|-|-|
| `name`, `width` | Its name, and its size in bytes in a fixed or packed record |
| `kind` | `text` (the default), `number`, `amount` (-12.50) or `date` (20270108 or 2027-01-08) |
| `optional` | It may be blank |
| `refers_to` | It's the key of a record in this file |
| `counts` | It's the number of records in this file. Its own file then has exactly one record |

Declare every count that the files have. A count is the surest way to tell a removal from a missing
tail. [NOTES.md](NOTES.md) says what muster does without one.

## Limits

- If the last file has no count, a save that's cut between two of its records, fails no check and
  exits with 0 looks just like a removal. Muster keeps that set, and names the records as removed.
- Every save has to rewrite every file, in the layout's order. A layout in the wrong order makes
  finished saves look cut short. Changes made by hand are for `adopt`.

## What's proved, and what's tested

Proved, for every input:

- A set in which the checks found a fault is never saved as the good copy, or restored from. A file
  without one is there, ends with a complete record, has no record that was found flawed, and agrees
  with each count that was found for it.
- A restore begins only after the files have been set aside, or matched with an earlier incident. It
  changes a file's contents only if they equal what it has just read back from that incident. That
  comparison is made on every restore.
- Judging a set makes an entry of each record that was read and that the good copy lacks, and the
  list that's made from a judgment has a line for each entry. Comparing a file's records gives an
  entry for each extra copy of a record too, and for nothing else.
- A changed set is kept only if its save was judged finished, with no record judged lost. A set
  that passes its checks after such a save is always judged fit to keep, except during a restore.
- Whatever the exit code, a changed set is judged fit to keep only if each file has new bytes or a new
  time, and none is older than the one before it. With exit code 0, such a set is always judged fit
  if it passes its checks, and has no empty file but those with `may_be_emptied`.
- In a set that isn't kept, records that were found gone from a file's end are judged removed only if
  a count agrees with the file, or a later file has a later time.

Only tested:

- Reading records, finding flaws and counts, checking keys and references, and verifying checksums.
- Telling removals from missing tails and finding where a save stopped, with a save cut at every byte.
- Reading the files' times and the exit code, and that an exit code 0 that isn't believed gives the
  same judgment and words as an error exit.
- The wording of the list's lines, and the way from the judgment to the list on the disk.
- Writing the copies and the incidents.
- Surviving a kill, a power cut or a failing disk at any point of a session or a restore, in simulation.
- Locks, signals, background processes and the terminal, with real processes.
- A roll of 100,000 members and 500,000 payments.
