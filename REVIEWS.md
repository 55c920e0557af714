# Reviews

## 2027-01-07, at 96b0907

Two bugs. Neither loses or repeats a row.

### Bugs

**1. The top folder's owner gains files that a lower folder kept from them, with no warning.** As root:

    umask 022
    mkdir -p s/region=eu s/region=hr
    printf 'id\n1\n' > s/region=eu/a.csv
    printf 'id,pay\n1,100\n' > s/region=hr/pay.csv
    chown -R 1001:1001 s; chown -R 0:0 s/region=hr; chmod 700 s s/region=hr
    reshape build s --by region; reshape switch s

User 1001 can't read pay.csv, and only the mode of region=hr (0700, root's) stops them. NOTES.md says
that such a file is reported, so both commands should name it and exit with 1, and the trees
shouldn't be switched. Instead `plan`, `build`, `switch` and `retire` all exit with 0 and no warning.
The live region=hr is 0700 and belongs to 1001, and pay.csv in it is 0644, so 1001 can read it.

A file's owner gains it in the same way. With a top of 0755, a folder of 0700 that's root's, and a
file of 0600 in it that's user 1002's, the switch succeeds and the folder becomes 0755. Both cases
were seen in the modes and owners, and not by reading as those users.

**2. A key that a file does have is refused as a typing mistake, and the real problem isn't named.**

    mkdir -p s/2027-01-05/region=eu
    printf 'id\n1\n' > s/2027-01-05/region=eu/a.csv
    echo '# Sales' > s/README.md
    reshape plan s --by region

By NOTES.md a key is refused if no file has it in its path or header, and a.csv has it in its path.
So this should exit with 1 and say that the folder 2027-01-05 needs `--from`, as it does once
README.md is excluded. Instead it exits with 2, and says only "no path or header has the key region".

It says the same of these two trees, where b.csv should be reported. Each also has day=1/a.csv,
holding `id\n1\n`.

- day=2/region=eu/b.csv holds `id\r2\r`.
- day=2/b.csv holds `id,region,region\n2,eu,eu\n`.

### For the owner to decide

Each of these was seen, and exits with 0. README.md or NOTES.md gives all but the first.

- **A bare value with `=` in it is taken for another key.** With `--from day,campaign --by campaign`,
  the rows of 2027-01-05/dXM=/ and 2027-01-05/utm_source=mail/ go under a missing campaign. The
  summary counts them as missing. Should a folder that names some other key than `--from` gives its
  depth be reported?
- **Two stray quotes in a CSV file join its lines.** `region,note\neu,"big\nus,x\nap,12"\n` is one
  row, so the lines for us and ap are put under region=eu, with no warning.
- **A copy's rows are live twice.** If a.csv is copied to merged.csv before the switch and removed
  after it, `retire` warns once and removes the old tree. A job that merges files could do this.
- **A user whom the top's ACL lets in gains a file that a lower folder's mode kept from them.** The
  top was 0750 with `user:1234:r-x` and `group::---`, the folder 0750 and the file 0644.
- **A name that only looks like a key overrules the rows.** All of `region=eu,us.csv` goes under
  region=eu, as us.csv. There's a warning, which doesn't name the file.

### Tried, and found right

- 1,200 reshapes of random trees, three in a row on each, checked by a separate script. They had
  missing and empty values, Hive's mark as a value, bytes that aren't UTF-8, line breaks in values and
  names, names that collide, CRLF, gzip, `--gzip` and `--exclude`.
- Two copies of each command at once, killed at random 820 times, with files arriving before and
  after the switch. Each row ended up once, under its key.
- Excluded files and their folders coming and going throughout a switch, and a writer that keeps
  opening data files. The order of `exclude` lines. Abandoning a new tree that a README was moved to,
  which is refused and keeps it.
- Hidden links, pipes and sockets under `--discard-hidden`, a default ACL above the tree, running from
  inside the tree, odd dates and options, and file times from 1902 to 2400.
- Gzip with a million members, with every optional header, with a byte-order mark across two members,
  and with 200 MB of zeros after it. A row of 300 MB.
- One file split 80,000 ways (12 s to build), and 20,000 late files beside 20,000 each of data, hidden
  and excluded ones (5 s to include).

Everything ran as root, so a file or folder that can't be read or written wasn't tried. Nor was a
full disk, or a mount inside the tree.
