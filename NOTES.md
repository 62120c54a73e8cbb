# Notes

## Open question

In a file with no key, is a record after the mark news if it equals one that's still before the mark?
It may be a second equal payment, or stale padding. Muster lists it, since leaving it out could lose a
payment. In a file with a key, such a repeat isn't listed.

## Rules that must always hold

1. A set that fails its checks never replaces the last good copy.
2. Damaged files are set aside intact before any restore, even one that is itself interrupted.
3. Every complete record that differs from the restored set appears in the retyping list. After an end
   mark, that's each that fits the layout, and whose values the restored set lacks.
4. Nobody drops off the roll because a save was cut short: a missing tail isn't taken for a removal.
   The exceptions are the cuts that leave just what a removal does, under "Limits" in README.md.
5. A finished save that passes its checks is kept, even if records were removed, unless they can't
   be told from a missing tail, as under rules 10, 11 and 18. With exit code 0, it's enough that it
   rewrote every file, emptied none that may not be emptied, and has no missing end after a mark.
6. The old program only starts on a whole set that has a verified copy, and its files aren't
   changed while it's running.
7. A save that is seen not to have reached every file never changes the good copy, whatever the exit
   code, and however many saves came before it.
8. A retyping list never tells the secretary to remove a record on the strength of the exit code alone.
9. Pruning never removes the latest good copy, or the nine before it. The one exception is a session's
   earlier copy, once a later set from that session is safely the good copy.
10. Where records may move, a record's old place never shows that it was removed on purpose.
11. After an error exit, a set that lacks a file's last records is kept only if a count agrees.
12. Every removal that muster judges and keeps is in `removed.txt`, before the set is the good copy.
13. No crash or power cut undoes a set that has become the good copy, although the program never
    flushes its files.
14. A set kept during a session is what the files all held at one moment, and never a mix of two saves.
15. Watching never disturbs the program: it changes none of its files, prints nothing, and never ends
    it, whatever fails.
16. Copies, incidents and restores keep every byte of a file, with its end mark and padding.
17. A file's records are those before its first end mark, or all of them if it has none. The mark and
    its padding are never checked or counted, and never show that a file was finished.
18. A record that's gone from a file's end, but is found after its mark, was removed on purpose only if a
    count agrees. Nothing else after a mark affects a verdict.

## Other rules

- Unless its file has `records_may_move`, a record was removed on purpose if it used to come before the
  file's last unchanged record. Records after a flawed one don't count for that, and equal records are
  paired off from the file's start.
- A new order alone is kept like any other change, and is on no list. So is a change to only the end
  mark or its padding.
- Records gone from a file's end were removed on purpose only if a count from this save agrees, or exit
  code 0 is believed, or muster saw the program end after it had gone on to a later file. Without a
  count, a file that has been emptied is cut short, unless it has `may_be_emptied`.
- Unless exit code 0 is believed, a file that holds only a count of 0 is judged like an emptied file
  that declares no count, since the count may be filled in last. Another file's count of it still holds.
- A later file shows nothing if the save began every file, and the program exited with an error or with
  a 0 that isn't believed. The place named is then the last file that lacks its end. A later file still
  counts for a file with a flawed record, and if the program was killed or interrupted.
- Exit code 0 isn't believed if muster was told to stop meanwhile, or under 1 MiB is free on the data's disk.
- The latest save didn't reach a file whose bytes and time are as the session found them, or that's
  older than the one before it, or that follows a missing one. Equal times are no objection. Changes
  made outside a session are judged by their times too.
- Records that are lost after a flawed one are put back. They show that the save stopped in that file
  if it holds NUL bytes, or if its old last record is among them and no count or later file shows
  that it was finished. Where records may move, any of them counts as the old last record.
- A save that stops early and changes no byte is WHOLE, and muster says where it stopped.
- If the last file has no count, a crash that cuts off only its new records, between two of them,
  can't be seen. A power cut or a full disk can do that to any file with no count. The set is kept,
  and the crash is reported unless the exit code was 0.
- If a save gives two records the same key, those that differ from the good copy are listed as CONFLICT,
  and not as NEW or CHANGED.
- Where a file should start with its count, digits that aren't the right count are a record if they're
  in its first field, where they aren't all 0, in a later one, and in each that's required.
- In a file with no key, a changed record counts as one removed and one new.
- If one record of a file's missing end is found after its mark, and no count agrees, all of that end is
  put back.
- A file whose layout makes Ctrl-Z its separator has no end mark.
- Spaces around a value are ignored, and so are leading zeros in a number that's a key or a reference.
- Text that isn't UTF-8 is shown as Latin-1, and what can't be printed as its code, such as `<1b>`.
- During a session, any change to a file starts the second of rest again, even a change of mode. A file
  that's held open for writing is waited for, where Linux can tell: on a local disk, and for the user's
  own files.
- Once a save is over, a write to any file but the last starts a new save, which must begin every file.
  It didn't begin one that has the bytes and time that the earlier save left. A recovery knows that too.
- A save is over once it's seen at rest and is fit, even if it changed no byte or can't be stored. So is
  one that has written the last file, if it missed another or follows a save that's over.
- Where a save missed the first file but wrote another, muster says "The save never began" that file.
- The program's files are flushed to the disk before they become the good copy. If that fails during a
  session, no save is kept until every file has been written again, and a set that's kept at the
  session's end is written afresh, with its times. If it fails at the end, the set waits for a recovery.
- A file with the bytes and time that the session found is untouched, even if the session has since
  made a good copy. All that it lacks of that copy is put back.
- A save can't be stored during a session if its copy would leave under 1 MiB on both the store's disk
  and the data's, since the program may need the room. Under a limit on memory, it isn't read unless
  there's room for 32 times its size.
- A save counts as kept once it's the good copy. An old copy that can't be removed during a session
  waits for the next set that's kept.
- A set that a recovery keeps counts as a later set from the interrupted session.
- If `run` has to restore first, it stops there, so that the program doesn't clear the message away.
  If it keeps a set first, it says so before the session, and again after it.
- A session lasts until everything that the program started has ended. SIGTERM and SIGHUP are passed
  on to it. If muster is killed, so is the program, and any survivors keep other launchers out,
  unless they've closed the files that they inherited, as those started by Python or sudo have.
- The ending of a process that the command left behind is ignored if SIGTERM ended it. If one fails or
  dies in any other way, the files are judged as after an error exit, even if the command was killed or
  interrupted too. The report names the command's own mishap first, and otherwise that process's.
- Processes that muster already had when the session began, such as a `tee` for its output, are no
  part of the session.
- Muster puts the terminal's modes back only if it's in the foreground when the session ends.
- The program starts in the data folder, so a relative path to it starts there too.
- Muster refuses to go on while another program has one of the files open for writing. One that's
  started without muster in the very instant that a file is replaced can still lose what it writes.
- A file may be a symbolic link to another in the data folder, and a restore leaves the link in place.
  One that leads out of the folder is refused as a mistake in the setup, as a missing layout is. A
  restore breaks a hard link.
- If the last good copy has been altered, nothing is restored. `adopt` the files, or remove that
  copy's folder to fall back on the one before. An interrupted restore then gets a second list.
- `adopt` is refused until an unfinished session or restore has been recovered, if there's a good copy.
- If `removed.txt` can't be saved, the set isn't kept yet, and muster exits with 3 unless the session is
  still going on. After that or any other failure or interruption the files are judged again. So the file
  may name a record twice, or name one that was then put back. Its times are in UTC.
- Only the user who runs muster can read the copies and incidents. Incidents are never removed.
