# Notes

## Open questions about the spec
- Should a linked file wait for root if it needs a new folder that can't be given the top's owner? A
  link keeps its own owner, and so holds nothing up. But that folder could lock the top's owner out,
  so the file is reported and kept. It takes a user who's neither root nor that owner, and who
  carries on after root has built or switched.
- Should a `.gz` file whose header reads well, but which is damaged further on, keep a key from being
  refused as a typing mistake? Damage could have changed its header. But finding out would unpack the
  whole tree for every slip, so for now it counts no more than a faulty row does.

## Rules that must always hold
1. Every row is in the new tree exactly once, byte for byte, under the keys that describe it.
2. A missing key and an empty key never share a folder, and nor do two different values.
3. A file whose rows all belong in one place is linked, and not copied.
4. The trees are switched only after their rows have been reconciled, and in one step. Until then
   the old tree is untouched, whatever fails.
5. A file that arrives or changes during the rebuild is included or reported. It's never removed
   with the old tree unless its rows are in the new one.
6. No key that a path held is lost.
7. `retire` never removes a file that's hidden only by a folder that could be a value of a `--from`
   key.
8. Lines of a tab-delimited file are never joined into one row unless `--quotes` was passed.
9. No folder's ACL stops protecting a data file unless `--drop-folder-acls` was passed.
   That goes for the unswitched new tree too.
10. Every row of a gzipped file is in the new tree exactly once, byte for byte when unpacked.
11. No gzip file in either tree counts as reconciled unless it was read to its end and found sound.
12. A file and its `.gz` twin never both give rows to the new tree.
13. An excluded file gives no rows to the new tree, and never holds up the switch.
14. Every other file is placed just as if the excluded ones weren't there.
15. `retire` never removes an excluded file, since a pattern may match data by mistake.
16. The top and every data file keep their owners, or the trees aren't switched.
17. Going by modes, no one, owners included, gains a data file that a lower folder kept from them.
    That goes for a late file too.

## Other rules
- If a path and a row disagree about a key, the path wins. Such rows are counted in a warning.
- A row's key is missing if the file has no such column, or the row ends before it. An empty cell is
  empty, quoted or not. `NULL` and `\N` are plain values.
- A key that's no longer a folder moves into the file's name.
- A copy of a file is new data.
- Values are compared byte for byte, and so are the names of keys and columns. Nothing is trimmed.
- In a path, a value is escaped as Hive does, with `%2C` for a comma too. A value that really is
  `__HIVE_DEFAULT_PARTITION__` is written with `%5F` for its first byte.
- A file's name can begin with keys, each as `KEY=VALUE,`. A path with two values for one key is
  reported.
- A name such as `_source=web` is a key, and isn't hidden. Every file that isn't hidden or excluded
  is data, whatever its extension.
- A folder that's called just `__HIVE_DEFAULT_PARTITION__` isn't hidden either. It says that the key
  which `--from` gives its depth is missing.
- A date is `YYYY-MM-DD`, and may be followed by `T` or a space and anything else. Time zones aren't
  converted. Any other value that isn't empty is reported.
- If a path already has a `month`, it has to match the one that `month:KEY` gives. Under
  `month:month`, a path's `month=2027-01` is taken as placed already.
- If one level replaces another's date, as in `month:day,day:ts`, a split file whose two dates
  disagree is reported.
- A key that no file has in its path or header is refused as a typing mistake. But if some file's
  path or header is faulty or can't be read, each such file is named instead, with exit code 1,
  nothing on standard output and no build. That counts a symbolic link, a pipe and a file beneath a
  folder that could be a `--from` value. It doesn't count a bad date or a faulty row. If no file at
  all is sound, they're just reported as usual.
- A blank line isn't a row, and is left out of a split file's pieces, unless the file has one column.
- A file with no rows is linked, under "missing" for each key that its path lacks.
- These are reported, and hold up the switch: a symbolic link or a pipe, text with a zero byte (as
  UTF-16 has, and compressed files other than `.gz`), an unclosed quote, text after a closing quote,
  a carriage return with no line feed, a file that can't be read or linked, and a new name of over
  255 bytes, with any `.gz` that it gets.
- If a key comes from the rows, so are a row with extra cells and two columns with the key's name.
- A line break is a line feed, so a quoted cell may hold a lone carriage return without `--quotes`.
- With `--columns`, a file fails to reconcile and is reported if a byte-order mark from its middle
  would become the start of a piece.
- If a file's new name is taken, it gets a number, as in `part~2.csv`. If its own name has a comma,
  the number goes before the first one, as in `a~2,b.csv`. It goes where it would without a final
  `.gz`, and a name is taken if its folder has it with or without one.
- Only one `.gz` is unpacked, so a.gz.gz is read once, and is the twin of a.gz.
- A damaged `.gz` file is reported as that, even if its text or its path has a flaw too. Zeros
  between two members are damage, as they are to `gzip`.
- The keys in a damaged `.gz` file's path aren't typing mistakes, and such a file is never the only
  evidence that a key is one.
- If a plain twin arrives before the switch, the gzipped file's rows leave the new tree. If two twins
  both arrive after it, the plain one is included and the gzipped one is reported.
- A pattern is matched against the whole name, with any keys at its front. Spaces aren't trimmed, and
  no pattern can hold a comma, so use `*` for one.
- A pipe that matches is excluded, and so is a file beneath a folder that could be a `--from` value.
  A folder that has only excluded files beneath it doesn't hold up the switch with its ACL.
- A data file is placed even if its new name matches a pattern, as with `--gzip --exclude '*.gz'`.
- Someone else's file in the new tree is passed over if it matches, so a README can be put there
  before or after the switch. It's never replaced, so a file that wants its very name gets a number.
- A second `--exclude` adds to the first. A later `build` has to give the same patterns in the same
  order.
- A piece has its source's header, permissions and modification time. New folders have the top
  folder's permissions, so a file that only a stricter folder's mode protects is reported. Until
  the switch, the new tree follows changes of mode, owner and group, and of the access ACLs of files
  and of the top folder, which are carried over.
- In judging who would gain a file, any user but root counts, and may be in any groups or none. An
  owner has the rights of the owner's bits, though they could change those.
- A late file that a killed command left staged is judged again for new readers, unless one of its
  pieces is live already.
- If the top's owner can't be kept, the files are still built, and root's `build` or `switch` mends
  the owners. A piece that has another owner than its source is made again before the switch.
- Before the switch, a file that's removed from the old tree leaves the new one too. After it, that
  only gets a warning, and late files are then reported and no more are included, since they may be
  the same rows under another name. Nor is a late file included if it has an included one's inode, or
  while an included one doesn't reconcile.
- Once a `retire` has removed a data file, the next one reports a late file and doesn't include it.
- A build or a switch catches up five times at most, and then reports what's still changing.
- A build that's killed keeps the files of its finished passes, and does the last pass again.
- TREE.reshape is private until the switch, even if no folder has an ACL.
- An ACL that lets a user in doesn't hold up the switch, if it's the top's access ACL or a file's.
- If a `switch` is killed just after the exchange, TREE.reshape stays private until it's retired.
- If TREE is a symbolic link, its target is reshaped. TREE.reshape is beside that target.
