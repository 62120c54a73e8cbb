# Notes

## Open questions

- **What do the old program's files look like?** The spec doesn't say, so a layout file declares
  them: separated or fixed-width text records. Quoted CSV and binary numbers can't be declared.
- **Does each save rewrite every file, in one order, and keep unchanged records in their order?**
  We assume so. It's how a removal is told from a missing tail, and how the save's progress is read.
- **What if a removal and a missing tail look the same,** as when the last record of a file with no
  count is gone after a power cut? We take it for a missing tail and restore, since removing a
  record again is easier than noticing that one was lost.

## Rules that must always hold

1. A set that fails its checks never replaces the last good copy.
2. Damaged files are set aside intact before any restore, even one that is itself interrupted.
3. Every complete record that differs from the restored set appears in the retyping list.
4. Nobody drops off the roll because a save was cut short: a missing tail isn't taken for a removal.
5. A finished save that passes its checks is kept, even if records were removed.
6. The old program only starts on a whole set that has a verified copy, and its files aren't
   touched while it's running.
