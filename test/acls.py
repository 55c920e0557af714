#!/usr/bin/env python3
# Runs the built program on real ACLs, which the simulated disk lacks. It starts in an empty folder.
import errno
import os
import struct
import subprocess
import sys
from pathlib import Path

ACCESS, DEFAULT = "system.posix_acl_access", "system.posix_acl_default"

# Linux's form of the mode 0755, with user 1234 shut out.
ENTRIES = [(1, 7, -1), (2, 0, 1234), (4, 5, -1), (16, 5, -1), (32, 5, -1)]
ACL = struct.pack("<I", 2) + b"".join(struct.pack("<HHi", *entry) for entry in ENTRIES)


def write(path, text):
    Path(path).parent.mkdir(parents=True, exist_ok=True)
    Path(path).write_text(text)


# Runs the program. It has to name just these paths, and exit with 1 if there are any.
def expect_named(command, paths):
    result = subprocess.run([os.environ["PROGRAM"], *command.split()], capture_output=True, text=True)
    named = [line.split(": ")[1] for line in result.stderr.splitlines()]
    assert (result.returncode, named) == (1 if paths else 0, paths), result


os.umask(0o022)
lower = "day=2027-01-05/region=eu"
write(f"sales/{lower}/a.csv", "id\n1\n")
write("sales/day=2027-01-06/b.csv", "id,region\n2,eu\n3,us\n")
try:
    os.setxattr(f"sales/{lower}", ACCESS, ACL)
except OSError as error:
    if error.errno != errno.ENOTSUP:
        raise
    write(os.environ["SKIP_FILE"], "this file system has no ACLs")
    sys.exit()

os.setxattr("sales", DEFAULT, ACL)
top = os.path.realpath("sales")
expect_named("plan sales --by region", ["sales", lower])
expect_named("build sales --by region", [top, lower])
expect_named("switch sales", [top, lower])
assert os.stat("sales.reshape").st_mode & 0o077 == 0
expect_named("switch sales --drop-folder-acls", [])

# This folder inherits its ACLs from the old top.
write("sales.reshape/standby/day=2027-01-07/c.csv", "id,region\n4,ap\n")
expect_named("retire sales", ["day=2027-01-07/c.csv"])
expect_named("retire sales --drop-folder-acls", [])
assert Path("sales/region=ap/day=2027-01-07,c.csv").read_text() == "id,region\n4,ap\n"

# These don't change the modes, so only the ACLs show that anything has happened.
write("later/a.csv", "region\neu\nus\n")
os.chmod("later/a.csv", 0o755)
expect_named("build later --by region", [])
for path in ["later", "later/a.csv"]:
    os.setxattr(path, ACCESS, ACL)
expect_named("switch later", [])
for path in ["later", "later/region=eu", "later/region=eu/a.csv"]:
    assert os.getxattr(path, ACCESS) == ACL, path
