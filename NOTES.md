# Notes

## Rules that must always hold

Comments in the code cite these by number.

1. A set that fails its checks never replaces the last good copy.
2. Damaged files are set aside intact before any restore, even one that is itself interrupted.
3. Every complete record that differs from the restored set appears in the retyping list. After an end
   mark, that's each one that fits the layout, and whose values the restored set lacks.
4. Nobody drops off the roll because a save was cut short. A missing record is put back unless something
   shows that it was removed on purpose. README.md's limits name the cuts that look just like a removal.
   - **A gap** is a removal: the record used to come before the file's last unchanged one. Records after
     a flawed one don't count for that, and equal records are paired off from the file's start. All other
     missing records are the file's *missing end*. With `records_may_move`, that's every one.
   - **A missing end** is a removal only if one of these shows that the file was finished:
     - A count from this save agrees with the file. A 0 at the file's own start may be waiting for the
       real count, so it's no count unless exit code 0 is believed.
     - Exit code 0 is believed, as in rule 5.
     - Muster saw the program end, and the save had gone on to a later file at a later time. If the save
       began every file, the program must have been killed or interrupted, since after an error exit it
       may have gone on from a failed write.
   - Only a count will do if the file is empty and lacks `may_be_emptied`, or if any of its missing end is
     found after its end mark. Nothing will do if the file is seen to be cut, or has a flawed record.
   - A file with the bytes and time that the session found has neither gaps nor removals, even if the
     session has since made a good copy. All that it lacks of that copy is put back.
5. A finished save that passes its checks is kept, unless rule 4 puts a record back. Exit code 0 is
   believed if the set passes its checks, the save began every file, and no file has a missing end for
   which only a count will do and none agrees. It's also believed if nothing was saved. Any other 0 is
   judged as an error exit.
6. The old program only starts on a whole set that has a verified copy, and its files aren't changed
   while it's running.
7. A save that is seen not to have reached every file never changes the good copy, whatever the exit
   code, and however many saves came before it.
8. A retyping list never tells the secretary to remove a record on the strength of the exit code alone.
9. Pruning never removes the latest good copy, or the nine before it. The one exception is a session's
   earlier copy, once a later set from that session is safely the good copy.
10. Every removal that muster judges and keeps is in `removed.txt`, before the set is the good copy.
11. No crash or power cut undoes a set that has become the good copy, although the program never
    flushes its files.
12. A set kept during a session is what the files all held at one moment, and never a mix of two saves.
13. Watching never disturbs the program: it changes none of its files, prints nothing, and never ends
    it, whatever fails.
14. Copies, incidents and restores keep every byte of a file, with its end mark and padding.
15. A file's records are those before its first end mark, or all of them if it has none. The mark and
    its padding are never checked or counted, and never show that a file was finished. They affect a
    verdict only as rule 4 says.

## Other rules

### Reading the files

- Spaces around a value are ignored, and so are leading zeros in a number that's a key or a reference.
- Where a file should start with its count, digits that aren't the right count are a record if they're
  in its first field, where they aren't all 0, in a later one, and in each that's required.
- A file may be a symbolic link to another in the data folder, and a restore leaves the link in place.
  One that leads out of the folder is a mistake in the setup, and so is a missing layout.
- Muster refuses to go on while another program has one of the files open for writing.

### The end mark

- The mark is the byte 1A in hex, in every format and for every command. It may come and go between
  saves. A file that has it as its `separator` has no mark.
- A mark partway through a record ends the file there, and the UNFINISHED line shows what came before it.
  A file with only the mark and padding is empty.
- A save that changes only the mark or the padding is kept, and is on no list.
- A Ctrl-Z can get among the records by mistake. So muster reads on from the record in which the first
  mark falls, taking each Ctrl-Z as a space. It considers only complete records whose fields fit the
  layout, and compares them by their values. Those that the good copy lacks are listed as AFTER MARK.

### How a session ends

- A session lasts until everything that the program started has ended. Processes that muster already
  had, such as a `tee` for its output, are no part of it.
- SIGTERM and SIGHUP are passed on to the session. If muster is killed, so is the program, and any
  survivors keep other launchers out.
- A process that the command left behind is ignored if SIGTERM ended it. If one fails or dies in any
  other way, the files are judged as after an error exit, even if the command was killed or interrupted
  too. The report names the command's own mishap first, and otherwise that process's.
- If muster was told to stop meanwhile, the program counts as interrupted, whatever its exit code. If
  under 1 MiB is free on the data's disk, the files are judged as after a power cut.
- Muster puts the terminal's modes back only if it's in the foreground when the session ends.

### Where a save stopped

- The latest save didn't reach a file whose bytes and time are as the session found them, or that's
  older than the one before it, or that follows a missing one. Equal times are no objection. Changes
  made outside a session are judged by their times too.
- A session that saves nothing is WHOLE. So is a save that stops early and changes no byte, and muster
  says where that stopped.
- Where a save missed the first file but wrote another, muster says "The save never began" that file.
- If several files lack their ends, the place named is the last of them.
- Records that are lost after a flawed one show that the save stopped in that file if it holds NUL
  bytes, or if its old last record is among them and no count or later file shows that it was finished.
  Here a later file counts after an error exit too. Where records may move, any of them counts as the
  old last record.

### The retyping list

- In a file with no key, a changed record counts as one removed and one new.
- A new order of the records is on no list.
- In a file with no key, an extra equal record after the mark is listed, since it may be a second equal
  payment. In a file with a key, such a repeat isn't listed.
- Text that isn't UTF-8 is shown as Latin-1, and what can't be printed as its code, such as `<1b>`.

### Saves during a session

- Once the files have changed, rested for a second and been closed, muster judges them as it would after
  a power cut. If they're fit, they become the good copy. Otherwise it waits for the next change.
- Any change to a file starts the second of rest again, even a change of mode. A file that's held open
  for writing is waited for, where Linux can tell: on a local disk, and for the user's own files.
- A save is over once it's seen at rest and is fit, even if it changed no byte or can't be stored. So is
  one that has written the last file, if it missed another or follows a save that's over.
- Once a save is over, a write to any file but the last starts a new save, which must begin every file.
  It didn't begin one that has the bytes and time that the earlier save left. A recovery knows that too.
- A save can't be stored if its copy would leave under 1 MiB on both the store's disk and the data's,
  since the program may need the room. Under a limit on memory, it isn't read unless there's room for
  32 times its size.
- A save counts as kept once it's the good copy. An old copy that can't be removed during a session
  waits for the next set that's kept.
- The session's end, or a recovery, is judged against the latest good copy. `run` adds to its report how
  many saves were kept, whether one couldn't be read or stored, and what they removed. Such a removal
  turns WHOLE into SMALLER.

### Keeping and recovering

- The program's files are flushed to the disk before they become the good copy. If that fails during a
  session, no save is kept until every file has been written again, and a set that's kept at the
  session's end is written afresh, with its times. If it fails at the end, the set waits for a recovery.
- If `removed.txt` can't be saved, the set isn't kept yet, and muster exits with 3 unless the session is
  still going on. After that or any other failure or interruption the files are judged again. So the file
  may name a record twice, or name one that was then put back. Its times are in UTC.
- `removed.txt` has mode 600 and is never pruned. `adopt` adds nothing to it.
- A session takes only one of the ten places, so the copies' numbers may skip, and an interruption may
  leave one extra. A set that a recovery keeps counts as a later set from the interrupted session.
- A restore brings a missing file back with mode 600. A file that's still there keeps its mode.
- If `run` keeps a set before it starts the program, it says so then, and again after the session.
- If the last good copy has been altered, nothing is restored. `adopt` the files, or remove that
  copy's folder to fall back on the one before. An interrupted restore then gets a second list.
- `adopt` is refused until an unfinished session or restore has been recovered, if there's a good copy.
- Only the user who runs muster can read the copies and incidents. Incidents are never removed.
