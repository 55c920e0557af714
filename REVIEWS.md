# Reviews

## 2027-01-07, at 96b0907

Two bugs. Neither loses or repeats a row.

### Bugs

**1. The top folder's owner gains files that a lower folder kept from them, with no warning.** As root:

    umask 022
    mkdir -p s/region=eu s/region=hr
    printf 'id\n1\n' > s/region=eu/a.csv
    printf 'id,pay\n1,100\n' > s/region=hr/pay.csv
    chown -R 1001:1001 s; chown -R 0:0 s/region=hr; chmod 700 s s/region=hr
    reshape build s --by region; reshape switch s

User 1001 can't read pay.csv, and only the mode of region=hr (0700, root's) stops them. NOTES.md says
that such a file is reported, so both commands should name it and exit with 1, and the trees
shouldn't be switched. Instead `plan`, `build`, `switch` and `retire` all exit with 0 and no warning.
The live region=hr is 0700 and belongs to 1001, and pay.csv in it is 0644, so 1001 can read it.

A file's owner gains it in the same way. With a top of 0755, a folder of 0700 that's root's, and a
file of 0600 in it that's user 1002's, the switch succeeds and the folder becomes 0755. Both cases
were seen in the modes and owners, and not by reading as those users.

**2. A key that a file does have is refused as a typing mistake, and the real problem isn't named.**

    mkdir -p s/2027-01-05/region=eu
    printf 'id\n1\n' > s/2027-01-05/region=eu/a.csv
    echo '# Sales' > s/README.md
    reshape plan s --by region

By NOTES.md a key is refused if no file has it in its path or header, and a.csv has it in its path.
So this should exit with 1 and say that the folder 2027-01-05 needs `--from`, as it does once
README.md is excluded. Instead it exits with 2, and says only "no path or header has the key region".

It says the same of these two trees, where b.csv should be reported. Each also has day=1/a.csv,
holding `id\n1\n`.

- day=2/region=eu/b.csv holds `id\r2\r`.
- day=2/b.csv holds `id,region,region\n2,eu,eu\n`.

### For the owner to decide

Each of these was seen, and exits with 0. README.md or NOTES.md gives all but the first.

- **A bare value with `=` in it is taken for another key.** With `--from day,campaign --by campaign`,
  the rows of 2027-01-05/dXM=/ and 2027-01-05/utm_source=mail/ go under a missing campaign. The
  summary counts them as missing. Should a folder that names some other key than `--from` gives its
  depth be reported?
- **Two stray quotes in a CSV file join its lines.** `region,note\neu,"big\nus,x\nap,12"\n` is one
  row, so the lines for us and ap are put under region=eu, with no warning.
- **A copy's rows are live twice.** If a.csv is copied to merged.csv before the switch and removed
  after it, `retire` warns once and removes the old tree. A job that merges files could do this.
- **A user whom the top's ACL lets in gains a file that a lower folder's mode kept from them.** The
  top was 0750 with `user:1234:r-x` and `group::---`, the folder 0750 and the file 0644.
- **A name that only looks like a key overrules the rows.** All of `region=eu,us.csv` goes under
  region=eu, as us.csv. There's a warning, which doesn't name the file.

### Tried, and found right

- 1,200 reshapes of random trees, three in a row on each, checked by a separate script. They had
  missing and empty values, Hive's mark as a value, bytes that aren't UTF-8, line breaks in values and
  names, names that collide, CRLF, gzip, `--gzip` and `--exclude`.
- Two copies of each command at once, killed at random 820 times, with files arriving before and
  after the switch. Each row ended up once, under its key.
- Excluded files and their folders coming and going throughout a switch, and a writer that keeps
  opening data files. The order of `exclude` lines. Abandoning a new tree that a README was moved to,
  which is refused and keeps it.
- Hidden links, pipes and sockets under `--discard-hidden`, a default ACL above the tree, running from
  inside the tree, odd dates and options, and file times from 1902 to 2400.
- Gzip with a million members, with every optional header, with a byte-order mark across two members,
  and with 200 MB of zeros after it. A row of 300 MB.
- One file split 80,000 ways (12 s to build), and 20,000 late files beside 20,000 each of data, hidden
  and excluded ones (5 s to include).

Everything ran as root, so a file or folder that can't be read or written wasn't tried. Nor was a
full disk, or a mount inside the tree.

## 2027-01-07, a second review, at e410934

Four more bugs. None loses or repeats a row. The code is as it was for the review above, so its two
bugs are still open. Bugs 1 to 3 were seen in the modes and owners, and not by acting as those users.
Each example is run as root with `umask 022`, and all but the first begin with:

    mkdir -p s/region=eu
    printf 'id,region\n1,eu\n' > s/region=eu/a.csv

### Bugs

**1. When a member of the tree's group reshapes it, the tree's owner can be locked out, with no
warning.** Here `setpriv` takes away root's powers, which leaves an ordinary member of group 0.

    mkdir -p s/day=1
    printf 'id,region\n1,eu\n2,us\n' > s/day=1/a.csv
    chown -R 1001:0 s; chmod 770 s s/day=1; chmod 640 s/day=1/a.csv
    member='setpriv --bounding-set=-all --inh-caps=-all'
    $member reshape build s --by region; $member reshape switch s; $member reshape retire s

User 1001 could be the job that writes the data, and needn't be in the analysts' group. NOTES.md says
that pieces and new folders keep their permissions, and follow the owner and group. So if the owner
can't be kept, that should be reported and the trees shouldn't be switched. Instead all three exit
with 0 and no warning. The top, its folders (0770) and both pieces (0640) now belong to the member,
so 1001 can't even enter the tree.

**2. A folder that kept others from deleting or replacing its files stops doing so, with no warning.**

    chgrp -R 1001 s; chmod 775 s; chmod 555 s/region=eu
    reshape build s --by region; reshape switch s

Group 1001 may add folders, but only the mode of region=eu stops it from deleting or replacing a.csv.
NOTES.md says that a file that only a stricter folder's mode protects is reported. Instead both exit
with 0, and the live region=eu is 0775. The same happens to a folder of 0755.

**3. A late file in a private folder is made public, if the old tree has been closed off.**

    reshape build s --by region; reshape switch s
    mkdir -m 700 s.reshape/standby/region=hr
    printf 'id,pay\n1,100\n' > s.reshape/standby/region=hr/pay.csv
    chmod 700 s.reshape/standby
    reshape retire s

Only root could ever read pay.csv, so it should be reported and kept, as it is without the `chmod`.
Instead `retire` includes it and exits with 0. It's 0644, in a live region=hr of 0755, so anyone can
read it. It's the same if the top was 0700 at the switch, and the live one was opened up afterward.

**4. A late file's rows are overruled by its path, with no warning.**

    reshape build s --by region; reshape switch s
    printf 'id,region\n2,us\n' > s.reshape/standby/region=eu/late.csv
    reshape retire s

NOTES.md says that such rows are counted in a warning, as they are if the file comes before the
switch. Instead the row for us goes under region=eu, and `retire` exits with 0 and nothing on standard
error. So does a `switch` that includes the file. Neither says if a late file's rows go under
"missing", either.

### For the owner to decide

- **A private file's values become public names.** With a top of 0755, a file of 0600 in a folder of
  0700, and `--by diagnosis`, anyone can list diagnosis=hiv/ and see which files have such rows. Keys
  from inside a private folder show too, as in `ward=3,patient=ann,a.csv`. Until `retire`, state.json
  is 0644 and has the row counts. Every command exits with 0. Should such a file be reported?
- **An old tree that's emptied by mistake empties the new one.** After a build and `rm -r s/*`,
  `switch` deletes the only remaining copy of every row, and exits with 0. It prints "0 rows", and no
  warning. NOTES.md gives the rule. Should it say how many files it has dropped?
- **Files that were joined by `cat` have their later headers placed as rows,** under region=region,
  with exit code 0. If the later file's columns are in another order, its rows are misplaced too.
- **A disagreement is only counted for the keys in `--by`.** With `--by region`, a row whose day is 2
  in day=1/a.csv gets no warning. NOTES.md doesn't make that exception.
- **A read-only old folder stops `retire` partway,** with exit code 3. Earlier files are left in
  TREE.reshape/removing under numbers, so the old tree isn't whole. After a `chmod`, it finishes.
- **A hidden folder that can't be read stops `plan` and `build`,** with exit code 3, as another user's
  `_temporary` does.
- **`plan` can pass a layout that `build` can't finish,** if one level replaces another's date. With
  `--by month:day,day:ts`, it's enough that a split file has a ts and no day, while another has a day.

One more case of the first review's bug 2: if only a file that can't be read has the key, the key is
refused as a typing mistake, and that file isn't named.

### Tried, and found right

- 15,240 runs of `build`, `switch` and `retire` under `strace`, each set to make one file call fail
  (disk full, I/O error, denied, too many open files), or to send SIGINT or SIGTERM at it.
  Running the commands again always left each row once, under its key.
- Without root's powers: unreadable data, hidden and excluded files, others' files that can't be
  linked, and a late file bound for a read-only live folder.
- 8,000 random layouts of dates in paths and rows. The 3,591 that were switched matched a separate
  script. The rest were refused or reported.
- Immutable files, a file with too many links, one file under two names, a limit on file size, a path
  of 5,000 bytes, and bytes that aren't UTF-8 in TREE, `--by` and `--exclude`.
- A reshape inside another's tree, in either order. Links and files in a late file's way, a live file
  replaced by a link to the old one, undoing a switch by hand, and output sent into the tree.
- 3,650 files split into 547,500 pieces (35 s and 244 MB to build), and those linked again (96 s).

A mount inside the tree still hasn't been tried, and the full disk was only injected errors.
