#!/usr/bin/env python3
# Has the built program, $PROGRAM, bring back folders on a real disk, and checks who can use them.
import os
import struct
import subprocess
import sys

DEFAULT = "system.posix_acl_default"
BACKUP = "backups/2020-03-02"


def acl_for(user):
    """Linux's form of an ACL that only lets in the owner and this user."""
    entries = [(0x01, 7, -1), (0x02, 7, user), (0x04, 0, -1), (0x10, 7, -1), (0x20, 0, -1)]
    return struct.pack("<I", 2) + b"".join(struct.pack("<HHi", *entry) for entry in entries)


def run(command):
    subprocess.run([os.environ["PROGRAM"], *command.split()], check=True, stdout=subprocess.DEVNULL)


os.mkdir("live")
try:
    os.setxattr("live", DEFAULT, acl_for(1001))
except OSError:
    with open(os.environ["SKIP_FILE"], "w") as skip:
        skip.write("this disk has no ACLs")
    sys.exit()

os.makedirs(f"{BACKUP}/payroll")
open(f"{BACKUP}/payroll/file", "w").close()
os.setxattr(f"{BACKUP}/payroll", DEFAULT, acl_for(1002))

run("plan week.plan live backups --from 2020-03-03 --missing")
run("apply week.plan live backups")

assert os.getxattr("live/payroll", DEFAULT) == acl_for(1002)
