# Notes

## Open questions about the spec
- **What if a path and a row disagree about a key?** The spec splits only for a key that's found
  in the rows alone, so the path wins. The rows that disagree are counted in a warning.
- **When is a row's key missing, and not empty?** It's missing if the file has no such column, or
  the row ends before it. An empty cell is empty, quoted or not. `NULL` and `\N` are plain values.
- **Where does the day go, once the folders are months?** It may be nowhere in the rows, and a
  linked file can't gain a column. So a key that's no longer a folder moves into the file's name.

## Rules that must always hold
1. Every row is in the new tree exactly once, byte for byte, under the keys that describe it.
2. A missing key and an empty key never share a folder, and nor do two different values.
3. A file whose rows all belong in one place is linked, and not copied.
4. The trees are switched only after their rows have been reconciled, and in one step. Until then
   the old tree is untouched, whatever fails.
5. A file that arrives or changes during the rebuild is included or reported. It's never removed
   with the old tree unless its rows are in the new one.
6. No key that a path held is lost.
