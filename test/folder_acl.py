#!/usr/bin/env python3
# Has the built program, $PROGRAM, bring back folders on a real disk, and checks who can use them.
import itertools
import os
import struct
import subprocess
import sys

ACCESS = "system.posix_acl_access"
DEFAULT = "system.posix_acl_default"
BACKUP = "backups/2020-03-02"


def acl_for(user):
    """Linux's form of an ACL that only lets in the owner and this user."""
    entries = [(0x01, 7, -1), (0x02, 7, user), (0x04, 0, -1), (0x10, 7, -1), (0x20, 0, -1)]
    return struct.pack("<I", 2) + b"".join(struct.pack("<HHi", *entry) for entry in entries)


def permissions(path):
    stat = os.stat(path)
    acls = {name: os.getxattr(path, name) for name in {ACCESS, DEFAULT} & set(os.listxattr(path))}
    return stat.st_mode, stat.st_uid, stat.st_gid, acls


def run(command):
    subprocess.run([os.environ["PROGRAM"], *command.split()], check=True, stdout=subprocess.DEVNULL)


os.mkdir("live")
try:
    os.setxattr("live", DEFAULT, acl_for(1001))
except OSError:
    with open(os.environ["SKIP_FILE"], "w") as skip:
        skip.write("this disk has no ACLs")
    sys.exit()

folders = []
for mode, has_access, has_default in itertools.product([0o700, 0o2770, 0o1777], [0, 1], [0, 1]):
    folder = f"{mode:o}-{has_access}-{has_default}"
    os.makedirs(f"{BACKUP}/{folder}/plain")
    open(f"{BACKUP}/{folder}/plain/file", "w").close()
    os.chmod(f"{BACKUP}/{folder}", mode)
    if has_access:
        os.setxattr(f"{BACKUP}/{folder}", ACCESS, acl_for(1002))
    if has_default:
        os.setxattr(f"{BACKUP}/{folder}", DEFAULT, acl_for(1003))
    folders.append(folder)

run("plan week.plan live backups --from 2020-03-03 --missing")
run("apply week.plan live backups")

for folder in folders:
    for path in [folder, f"{folder}/plain", f"{folder}/plain/file"]:
        assert permissions(f"live/{path}") == permissions(f"{BACKUP}/{path}"), path
