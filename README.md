# reshape

reshape changes how a tree of CSV or other delimited text files is nested in folders. Say that your
files are stored by day and then region, and you now want them by region and then month. reshape
builds the new tree beside the old one, checks that it has every row exactly once, and then exchanges
the two in one step. A file whose rows all belong in one new folder is hard-linked, so it takes no
more space, and only the others are split. Other programs can go on writing while it builds.

It runs on Linux. Read [Limits](#limits) before you use it on data that matters.

## Reshaping a tree

Build the program from the top of this project, and put it on your PATH:

    stet release -o out/reshape
    export PATH="$PWD/out:$PATH"

Then go to an empty folder, and make a small tree. The first file has its region in its path, and the
second has a region in each row.

    mkdir -p sales/day=2027-01-05/region=eu sales/day=2027-01-06
    printf 'id\n1\n2\n' > sales/day=2027-01-05/region=eu/a.csv
    printf 'id,region\n3,us\n4,\n5\n' > sales/day=2027-01-06/b.csv

Ask what a new layout would look like. This changes nothing. `month:day` means the month of the date
in the key `day`.

    reshape plan sales --by region,month:day

It prints each old file, and under it the new files that would hold its rows:

    link day=2027-01-05/region=eu/a.csv
      region=eu/month=2027-01/day=2027-01-05,a.csv (2 rows)
    split day=2027-01-06/b.csv
      region=us/month=2027-01/day=2027-01-06,b.csv (1 row)
      region=/month=2027-01/day=2027-01-06,b.csv (1 row)
      region=__HIVE_DEFAULT_PARTITION__/month=2027-01/day=2027-01-06,b.csv (1 row)
    5 rows in 4 folders
    2 files: 1 linked, 1 split into 3 pieces
    region is empty in 1 row
    region is missing in 1 row

An empty key is `region=`, and a missing one has Hive's name for that. The day is no longer a
folder, so it moves into the file's name, where a later `--by day,region` finds it again.

Now build the new tree, switch to it, and remove the old one:

    reshape build sales --by region,month:day
    reshape switch sales
    reshape retire sales

The folder sales now has just the four new files that the plan showed. After a crash or a power cut,
run the same command again. A command that meets a file it can't handle names it and exits with 1.

## What's proved, and what's only tested

The compiler proves these things for every input:

- Two different values never share a folder's name, and nor do a missing value and an empty one.
- A row's new path reads back as that row's keys, and keeps every key of its old path.
- `plan` and `status` change no file. `build` changes nothing outside its own folder, TREE.reshape,
  except that old files gain and lose links.
- `switch` exchanges the trees only after every data file that it listed has been reconciled, which
  means that its rows were read again and compared with those in the new tree.
- `retire` removes a data file only if it has the inode, size and time of one that was reconciled.

That every row ends up in the new tree exactly once isn't proved. Reconciling checks it on every run,
and the tests compare whole reshapes with a separate model.

Cutting files into rows and writing the pieces are only tested. So are recovering from crashes and
disk errors, coping with writers, and keeping owners and permissions. The proofs about commands rest
on a few tested things too, such as that a listing is fresh and that the comparison gets what was read.
[Proofs and tests in full](#proofs-and-tests-in-full) gives the exact claims and what they rest on.

## Commands

| Command | What it does |
|-|-|
| `plan TREE --by KEYS` | Shows what would be linked and split, and changes nothing. |
| `build TREE --by KEYS` | Builds the new tree in TREE.reshape/standby and reconciles it. Run it again to catch up with the old tree. |
| `switch TREE` | Catches up, reconciles, and exchanges the trees, unless a file is left out or open for writing, or a folder's ACL would be lost. Run it from outside TREE. |
| `retire TREE` | Includes late files, reconciles again, and removes the old tree. If any file isn't accounted for, it's reported and nothing is removed. |
| `abandon TREE` | Removes a new tree that hasn't been switched to, even if the disk is full. |
| `status TREE` | Says how far the reshape has got. |

A late file is one that reaches the old tree too late for the switch.

The exit code is 0 for success, 1 if files need attention (each is named on standard error), 2 if the
command is refused, and 3 for an error from the file system.

A key that no path or header has is refused as a typing mistake. But if some file's path or header is
faulty or can't be read, `plan` and `build` name each such file, say that no other has the key, and
exit with 1. No build begins, since it may still be a mistake.

`plan` and `build` take these options:

| Option | Meaning |
|-|-|
| `--by KEYS` | The new levels from the top down, each as `KEY`, `year:KEY`, `month:KEY` or `day:KEY`. A key is taken from the file's path, or else from its column of that name. If a row disagrees with its path, the path wins, and a warning counts such rows. |
| `--from KEYS` | The keys of folders that hold only a value: `--from day,region` for 2027-01-05/eu/. |
| `--delimiter CHAR` | One character, or `tab`. The default is a tab in .tsv and .tsv.gz files, and a comma in others. |
| `--no-quotes` | Treats `"` as an ordinary character. |
| `--quotes` | Says that quotes are meant, so a quoted cell may have line breaks even where the delimiter is a tab. It can't go with `--no-quotes`. |
| `--columns NAMES` | Names the columns of files that have no header row. |
| `--gzip` | Gzips the pieces of plain files too, and adds `.gz` to their names. A plain file that fits whole is still linked, and gets no `.gz`. |
| `--exclude PATTERNS` | Leaves out files that aren't data, by name: `--exclude 'README.md,*.json'`. |

Where the delimiter is a tab, a file with a line break inside a quoted cell is reported, since two
stray quotes would look the same. Choose `--no-quotes` or `--quotes`. The choice is for the whole
tree and the whole reshape: to change it, abandon the build, and after the switch, carry such a file
over by hand.

## Hidden files

Names that begin with `.` or `_`, such as `_SUCCESS`, are hidden and stay in the old tree. Move them
before you retire it, or pass `retire --discard-hidden`. That deletes whatever is in a hidden folder
too, so first read the list that a plain `retire` prints.

At a depth that `--from` names, a folder such as `_other` or `.NET` could be a value. A file that's
hidden only by such folders is reported and holds up the switch, and `retire` keeps it, even with
`--discard-hidden`. Rename the folder, as in `region=_other`, or move it out of the tree. A folder
that's called exactly `_temporary` is never taken for a value, so it still hides all that's in it.

## Excluded files

Commas separate the patterns of `--exclude`, and a build remembers them. A file is excluded if any of
them matches its whole name, without its folders and with any `.gz`. `*` stands for any run of bytes,
or none, and every other byte for itself, so case matters. A folder's name is never matched, and a
hidden file stays just hidden. A pattern that's empty or has a `/` is refused.

An excluded file isn't read, placed or counted in the rows, and doesn't hold up the switch, even if
it's a symbolic link. It's no other file's twin, and doesn't show that a key exists. To check your
patterns, run `plan`, which prints `exclude PATH` for each one. The summaries count them.

Excluded files stay in the old tree, and `retire` never deletes one, even with `--discard-hidden`. It
names them, and removes nothing until you've moved or deleted them. You can move one into the new
tree, before the switch or after.

To move many at once, give `find` the same patterns. After a build with `--exclude 'README.md,*.json'`
and the switch, this moves them to a private folder, each under its old path. Put a `\` before any `?`
or `[` in a pattern, since `find` treats those as special too.

    mkdir -m 700 sales-notes
    find sales.reshape/standby ! -type d \( -name README.md -o -name '*.json' \) -exec sh -c '
      for file; do
        to=sales-notes/${file#*/standby/}
        mkdir -p "${to%/*}" && mv -n "$file" "$to"
      done' sh {} +

## Gzipped files

A data file whose name ends in `.gz`, in lower case, is gzip, and every rule applies to its unpacked
text. Several members, as `cat` makes, are one text. It's unpacked a little at a time, and never to
disk.

- **Damage.** A `.gz` file is reported if it has no bytes, isn't gzip, is cut short, has a wrong
  checksum or length, or has anything but zeros after its last member. None of its rows is placed or
  counted, it holds up the switch, and `retire` keeps it. A sound gzip of no text has no rows.
- **Pieces.** A gzipped file that fits whole is linked. Otherwise its pieces are gzipped and keep the
  `.gz`, and `gzip -d` turns each into just the plain piece. A damaged piece is made again before the
  switch, and is reported after it.
- **Names.** A new name is taken if its folder has it with or without `.gz`, and then gets a number,
  as in part~2.csv.gz. The `.gz` that `--gzip` adds counts toward the limit of 255 bytes.
- **Twins.** If a.csv and a.csv.gz are in one old folder, the gzipped one is reported, whatever it
  holds, and holds up the switch until one has gone. After the switch, a late file that's the twin of
  an included one is reported and kept, whichever is gzipped. Check that the live tree has its rows,
  delete it, and retire again.

## Who can reshape a tree

Root can reshape any tree. Anyone else has to own the top and every file that's split, since only
root can give a new file or folder to another user. A linked file keeps its owner, whoever that is,
though Linux usually lets you link someone else's file only if you may read and write it.

If the owner of the top or of a split file can't be kept, `build` and `switch` name it and exit with
1, and the trees aren't switched. `plan` doesn't look for that. Have root carry on, or abandon the
build so that the owner can begin one. A late file is reported and kept if its pieces would lose
their owner, or if it needs a new folder that can't be given to the top's.

## Private files

Every new folder gets the top's permissions. So if only a lower folder's mode keeps someone from
reading a file, `plan`, `build` and `switch` report that file, and it holds up the switch. That
someone may be the top's owner or the file's own, but is never root. Restrict the file itself, as
with `chmod 600`. If it's the file's owner who is kept out, give it to root as well. Or open up the
folder, if it has nothing to hide.

A late file is judged by the live tree as it is then: its top, and those of the file's new folders
that exist. If someone could read it there whom a lower folder of the old tree keeps out, it's
reported and kept. The old top's mode doesn't count, so you can close off the old tree, and late
files in ordinary folders are still included.

## ACLs

The new tree doesn't get the ACLs of lower folders, or the top folder's default ACL. So `plan`,
`build` and `switch` name each lower folder that has an ACL of either kind and a data file beneath
it, and the top if it has a default ACL, and exit with 1. The files are still planned and built, but
the trees are only exchanged by `switch --drop-folder-acls`.

After the switch, a late file beneath such a lower folder is reported and kept, unless the `switch`
or `retire` that would include it has that option too. Files that are already included don't hold up
`retire`. The option isn't remembered, and excuses nothing else, such as a folder's strict mode.

Until the switch, only the user who runs the build can enter TREE.reshape, since any folder could get
an ACL meanwhile. So others can't look at the new tree or run `status`. At the switch, TREE.reshape
gets the top folder's permissions.

Files keep their own ACLs, and every new folder gets the top's access ACL, so a later reshape names
those folders. If the folder above TREE has a default ACL, they inherit that too.

## Writers

Writers can go on during a build. Move them to the new layout at the switch, which needs a moment
with no changes. Once the new tree is live, reshape only adds to it:

- A new file that still reaches the old tree is included by `switch` or `retire`. If it may hold an
  old file's rows under a new name, it's reported and kept. The command that includes late files
  counts their missing and empty keys, and warns of rows that their paths overrule, for just those
  files. That doesn't change its exit code.
- If an old file has changed so that the live tree no longer has just its rows, it's reported and
  kept. Carry the change over by hand, delete that file, and retire again.
- If an old file goes after a late one was included, the late one is reported, since the two may have
  been merged. Remove any repeated rows from the live tree, delete the late file from the old tree,
  and retire again.
- A file that's written to the live tree in the old layout gets a warning. Another reshape with the
  same `--by` puts it in its place.

## Limits

**Keys and rows**

- A bare `--from` folder with `=` in it is read as another key. With `--from day,campaign`, the files
  in 2027-01-05/utm_source=mail/ have a `utm_source`, and their path gives them no `campaign`.
- A file's name that only looks like a key is read as one, so all of `region=eu,us.csv` goes under
  region=eu.
- A file whose header says `Region` has no `region`, so its rows go under "missing". The key is
  refused as a typing mistake only if no other file has it.
- Later headers in files joined by `cat` are placed as rows, in a folder such as region=region.
- A row that disagrees with its path is counted only for the keys that `--by` uses.
- Two stray quotes can join lines or cells with no warning. That's caught only where the delimiter is
  a tab, and the quotes are on different lines.
- If one level replaces another's date, as in `--by month:day,day:ts`, `plan` can pass a file that
  `build` then reports.

**Who can read and write**

- A private file's values become folder names that others can list.
- Only reading is compared, so a folder's protection against writing is lost. A folder of 0555 under
  a top of 0775 becomes 0775 with no warning, and the group can then delete or replace its files. A
  lower folder's owner, group and sticky bit aren't kept either. Set them again after the switch.
- Only POSIX ACLs are looked for, and what they say isn't compared. So a user whom the top's or a
  file's ACL lets in, and only a lower folder's mode keeps out, can gain that file.
- An owner or a folder's ACL that changes in the moment between the last look and the exchange is
  lost. It's named afterward, with exit code 1.

**Changes to the old tree**

- Files removed from the old tree before the switch leave the new one with no warning, even all of
  them.
- A copy of a file is new data, so the live tree has its rows twice. If the copy is made before the
  switch and its original goes after it, there's only a warning, since that looks just like deleting
  an expired file.
- Linux tells only a file's owner and root whether it's open for writing. For anyone else, a writer
  is noticed only when it changes the file's size or time.
- `gzip` skips a linked file until the old tree is retired, since the file has two names until then.

**Disks, formats and memory**

- The file system has to support hard links and exchanging two folders, as ext4, XFS and Btrfs do and
  NFS doesn't. A mount inside the tree hasn't been tried.
- A read-only old folder stops `retire` partway, and an unreadable hidden folder stops `plan` and
  `build`. Both exit with 3, and can be run again once the mode is mended.
- The only compression that's read is gzip in a `.gz` file. Other formats, and gzip under another
  name, are reported for their zero bytes.
- A gzipped piece gets a new member for each 16 MiB of its source's text. That costs little unless
  one large file has very many pieces: with a million repetitive rows, 8 pieces took 0.9 times what
  `gzip` makes of them, 500 took 1.2 times, and 5,000 took 1.8 times.
- Memory grows with the number of files and with the longest row. A quote that's never closed makes
  the rest of its file one row, which is held in memory until it's reported.

## Timings

- On four cores, splitting 2.3 GB (40 million rows) took 19 s and 96 MB of memory, and `switch` and
  `retire` took 7 s each.
- A gzipped file of 4.8 GB unpacked (75 million rows) was split in two in 99 s and 27 MB, on one
  core, and `switch` and `retire` took about 42 s each.
- Each `--exclude` pattern adds about 0.03 s to a listing of 100,000 files.

## Proofs and tests in full

**These are proved of keys and paths,** for every input:

- A value reads back from its spelling, so two values never share one, and nor do missing and empty.
  No spelling has a `/`, `,` or `=` in it.
- Taking a date's year, month or day keeps a missing value missing and an empty one empty, and turns
  no other value into either.
- If a path is accepted, every key that it holds is found, and no other.
- If a row is given a new path, its folders read back as the row's key for each level: the old
  path's value or else the cell's, cut to the year, month or day. The whole path reads back as just
  those keys and the old path's, whatever number or `.gz` the name gets.
- A file that's placed gets one such path for each folder that its rows were counted under.

These start from a row's cells. Cutting a file into rows and cells, counting them by folder, writing
them to the right piece and choosing a name that's free are only tested. So is which dates, paths and
rows are refused.

**The search for new readers is proved to miss nobody.** If it finds none, then everyone but root who
can read the file through the new folders can also enter each of the old ones, whatever they own and
whichever groups they're in. That starts from each mode's three answers, for the owner, the group and
others. Reading those from the right files and folders, making the search for every file, and
reporting no file needlessly are only tested.

**These are proved of the commands.** Each works from a listing of a tree, which sorts its files into
data, hidden, excluded and ones to report.

- `plan` and `status` change no file.
- `build` and `abandon` change nothing outside TREE.reshape, even if they fail, except that old files
  gain and lose links. Nor does `switch`, until it exchanges the trees. Rows are written only to files
  that have just been created, so never through a link to an old file.
- A file passes reconciling only after it has been read to its end, and so has each of its new files
  that isn't a link to it. The comparison passes exactly when each folder that should have its rows
  has one of those new files, with the expected row count and fingerprint, and there's none elsewhere.
- A `.gz` file counts as read only if Stet's gzip library has found it complete. Which kinds of damage
  that catches is only tested.
- A file and its `.gz` twin aren't added to the new tree together, and neither is added while the
  other is recorded as being there. Before the switch, it's the gzipped one that's held back.
- A listing excludes just the files that match a pattern and aren't hidden. No file is added to the
  new tree if its old name matches.
- `switch` exchanges the trees only if its listing has nothing to report, and every data file in it
  has been reconciled, with the inode, size and time that are listed. After that it moves and removes
  no file of either tree.
- Without `--drop-folder-acls`, the trees are exchanged, or a late file is added, only after a look
  for folders' ACLs has found none. That the look finds each one is only tested.
- A late file is added only if every file that's already included is still listed and has been
  reconciled, and none of them had its inode.
- `retire` moves or removes no file of the old tree until it has listed that tree and reconciled every
  data file in it. The listing must have no excluded file and none to report, and no hidden one
  without `--discard-hidden`.
- `retire` removes a data file only after moving it aside, and finding that it has the inode, size and
  time of a reconciled one. It doesn't discard a file that's hidden only by a folder that could be a
  `--from` value.
- Besides data files and hidden ones, `retire` removes only its own working files, empty folders, and
  a file's second name that a power cut left. It moves or removes no file of the live tree.

These are about the calls that one run makes, and know a folder by the path that it was opened at.
They don't cover someone who moves the trees meanwhile, or a write that keeps a file's size and time.
They also rest on these things, which are only tested:

- The listing that `switch` goes by is a fresh and whole one of the old tree.
- The comparison is given what was read, and a file counts as reconciled only if it passed.
- The new tree has no one else's data files at the switch.
- The options, such as the `--exclude` patterns, are read and remembered as they were given.
- A command can tell whether an earlier one has exchanged the trees.
- A command succeeds when nothing is wrong.

**The rows are checked on every run.** `build`, `switch` and `retire` each reconcile. They read the
files of both trees again, and compare each one's row counts and a 64-bit fingerprint of its header
and rows. They find rows and keys with the same code that placed them, so a mistake in that code isn't
caught.

**The rest is only tested:**

- The whole job is compared with a model that gives each new file's path and bytes, and says which are
  links. It draws names that collide, dates and several keys in the rows, `--from`, `--columns`, tabs,
  CRLF, byte-order marks, blank lines, a last row with no line ending, gzipped files, `--gzip` and
  `--exclude`. awk checks two million rows.
- An excluded file never holds up the switch or changes where another file is placed, and the right
  things are printed about it.
- Gzipped pieces unpack to the right bytes. The real `gzip` checks a year of files, and that their
  pieces are within a quarter of its own size.
- Damaged gzip and twins are reported, and a job may gzip a file before any file operation.
- A reshape recovers from kills, power cuts and disk errors, and can free a full disk. Two commands at
  once do no harm.
- A writer may act once, before any file operation of `build`, `switch` or `retire`. It saves a file,
  renames a hidden one into place, moves one, rotates one by renaming or copying, removes a file or a
  folder, or makes a new folder. All but the first also come between a killed `retire` and the next.
- A late file is reported if its originals go after it was included.
- Modes, owners and groups are carried over, and just the steps that would lose an owner are held up,
  whoever runs each. On a real disk, root without its powers stands in for a member of the group.
- A file is held back just when it would gain a reader, before the switch or after, and the advice
  works. These tests work out the readers from the modes, and never try to read as another user.
- Late files get the warnings about their keys, and the files that may have a key that wasn't found
  are named.
- Each line of a tab-delimited file is a row by itself, unless `--quotes` is given.
- Each folder whose ACL would be lost is named, the ACLs that are carried over are the latest ones,
  and TREE.reshape is kept private. These tests check the modes and ACLs, and never try to read as
  another user.
