# Notes

## Rules that must always hold
1. Every row is in the new tree exactly once, under the keys that describe it, and byte for byte once
   any gzip is unpacked. So a file and its `.gz` twin never both give rows to the new tree.
2. A missing key and an empty key never share a folder, and nor do two different values.
3. No key that a path held is lost.
4. A file whose rows all belong in one place is linked, and not copied.
5. Lines of a tab-delimited file are never joined into one row unless `--quotes` was passed.
6. The trees are switched only after their rows have been reconciled, and in one step. Until then
   the old tree is untouched, whatever fails. No gzip file in either tree counts as reconciled unless
   it was read to its end and found sound.
7. A file that arrives or changes during the rebuild is included or reported. `retire` never removes
   a file that may be data unless its rows are in the new tree. That covers an excluded file, since a
   pattern may match data by mistake, and one that's hidden only by a folder that could be a value of
   a `--from` key.
8. An excluded file gives no rows to the new tree and never holds up the switch, and every other file
   is placed just as if it weren't there.
9. The top and every data file keep their owners, or the trees aren't switched.
10. No folder stops protecting a data file from readers, and that goes for a late file too. Going by
    modes, no one, owners included, gains a file that a lower folder kept from them. A folder's ACL
    is lost only if `--drop-folder-acls` was passed, and the unswitched new tree is no way around it.

## Other rules

### Keys and paths
- A row's key is missing if the file has no such column, or the row ends before it. An empty cell is
  empty, quoted or not. `NULL` and `\N` are plain values.
- Values are compared byte for byte, and so are the names of keys and columns. Nothing is trimmed.
- In a path, a value is escaped as Hive does, with `%2C` for a comma too. A value that really is
  `__HIVE_DEFAULT_PARTITION__` is written with `%5F` for its first byte.
- A file's name can begin with keys, each as `KEY=VALUE,`. A path with two values for one key is
  reported.
- A name such as `_source=web` is a key, and isn't hidden. Every file that isn't hidden or excluded
  is data, whatever its extension.
- A folder that's called just `__HIVE_DEFAULT_PARTITION__` isn't hidden either. It says that the key
  which `--from` gives its depth is missing.
- A date is `YYYY-MM-DD`, and may be followed by `T` or a space and anything else. Time zones aren't
  converted. Any other value that isn't empty is reported.
- If a path already has a `month`, it has to match the one that `month:KEY` gives. Under
  `month:month`, a path's `month=2027-01` is taken as placed already.
- If one level replaces another's date, as in `month:day,day:ts`, a split file whose two dates
  disagree is reported.
- If a file's new name is taken, it gets a number, as in `part~2.csv`. If its own name has a comma,
  the number goes before the first one, as in `a~2,b.csv`.
- If TREE is a symbolic link, its target is reshaped. TREE.reshape is beside that target.

### A key that isn't found
- A symbolic link, a pipe and a file beneath a folder that could be a `--from` value each put such a
  key in doubt, as a faulty path or header does. Nothing is then printed on standard output.
- A bad date, a faulty row and gzip damage beyond a readable header put no key in doubt.
- The keys in a damaged `.gz` file's path count as found.
- It takes a sound file to show that a key is a typing mistake, or is in doubt. If there's none, the
  files are just reported as usual.

### Files and rows
- A blank line isn't a row, and is left out of a split file's pieces, unless the file has one column.
- A file with no rows is linked, under "missing" for each key that its path lacks.
- A piece has its source's header, permissions and modification time.
- These are reported, and hold up the switch: a symbolic link or a pipe, text with a zero byte (as
  UTF-16 has), an unclosed quote, text after a closing quote, a carriage return with no line feed, a
  file that can't be read or linked, and a new name of over 255 bytes.
- If a key comes from the rows, so are a row with extra cells and two columns with the key's name.
- A line break is a line feed, so a quoted cell may hold a lone carriage return without `--quotes`.
- With `--columns`, a file fails to reconcile and is reported if a byte-order mark from its middle
  would become the start of a piece.

### Gzip
- Only one `.gz` is unpacked, so a.gz.gz is read once, and is the twin of a.gz.
- A damaged `.gz` file is reported as that, even if its text or its path has a flaw too. Zeros
  between two members are damage, as they are to `gzip`.
- If a plain twin arrives before the switch, the gzipped file's rows leave the new tree. If two twins
  both arrive after it, the plain one is included and the gzipped one is reported.

### Excluded files
- A pattern is matched against any keys at the front of a name too. Spaces aren't trimmed, and no
  pattern can hold a comma, so use `*` for one.
- A pipe that matches is excluded, and so is a file beneath a folder that could be a `--from` value.
- A data file is placed even if its new name matches a pattern, as with `--gzip --exclude '*.gz'`.
- Someone else's file in the new tree is passed over if it matches. It's never replaced, so a file
  that wants its very name gets a number.
- A second `--exclude` adds to the first. A later `build` has to give the same patterns in the same
  order.

### Owners and readers
- Until the switch, the new tree follows changes of mode, owner and group, and of the access ACLs of
  files and of the top folder.
- If the top's owner can't be kept, the files are still built, and root's `build` or `switch` mends
  the owners. A piece that has another owner than its source is made again before the switch.
- A link that needs a new folder waits if that folder can't be given the top's owner. Its file is
  reported and kept, before the switch or after.
- In judging who would gain a file, any user but root counts, and may be in any groups or none. An
  owner has the rights of the owner's bits, though they could change those.
- A late file that a killed command left staged is judged again for new readers, unless one of its
  pieces is live already.
- If a `switch` is killed just after the exchange, TREE.reshape stays private until it's retired.

### Writers and crashes
- A file that's removed from the old tree after the switch only gets a warning. Late files are then
  reported and no more are included, since they may be the same rows under another name. Nor is a late
  file included if it has an included one's inode, or while an included one doesn't reconcile.
- Once a `retire` has removed a data file, the next one reports a late file and doesn't include it.
- A build or a switch catches up five times at most, and then reports what's still changing.
- A build that's killed keeps the files of its finished passes, and does the last pass again.
