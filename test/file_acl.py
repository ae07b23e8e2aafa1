#!/usr/bin/env python3
# Has the built program, $PROGRAM, replace files on a real disk, with every mix of these modes and
# ACLs in the backup and in the live folder, and checks who can use them.
import glob
import itertools
import os
import struct
import subprocess
import sys

ACCESS = "system.posix_acl_access"
BACKUP = "backups/2020-03-02"
OWNER, NAMED_USER, GROUP, NAMED_GROUP, MASK, OTHERS = 0x01, 0x02, 0x04, 0x08, 0x10, 0x20
READ = 4


def acl(group, mask, others):
    """Linux's form of an ACL that also names a user and a group."""
    entries = [(OWNER, 6, -1), (NAMED_USER, 7, 1001), (GROUP, group, -1), (NAMED_GROUP, 4, 1002)]
    entries += [(MASK, mask, -1), (OTHERS, others, -1)]
    return struct.pack("<I", 2) + b"".join(struct.pack("<HHi", *entry) for entry in entries)


def put(path, contents, permissions):
    with open(path, "w") as file:
        file.write(contents)
    if isinstance(permissions, int):
        os.chmod(path, permissions)
    else:
        os.setxattr(path, ACCESS, permissions)


def rights(path):
    """What each kind of user can do with the file. In an ACL, the mode's group bits are the mask."""
    mode = os.stat(path).st_mode
    found = {OWNER: mode >> 6 & 7, GROUP: mode >> 3 & 7, OTHERS: mode & 7}
    if ACCESS in os.listxattr(path):
        for kind, bits, _ in struct.iter_unpack("<HHi", os.getxattr(path, ACCESS)[4:]):
            if kind in (NAMED_USER, GROUP, NAMED_GROUP):
                found[kind] = bits & mode >> 3
    return found


def labels(path):
    stat = os.stat(path)
    return stat.st_uid, stat.st_gid, os.getxattr(path, "user.note")


def run(command):
    arguments = [os.environ["PROGRAM"], *command.split()]
    return subprocess.run(arguments, check=True, capture_output=True, text=True)


try:
    put("probe", "", acl(0, 0, 0))
    os.setxattr("probe", "user.note", b"")
except OSError:
    with open(os.environ["SKIP_FILE"], "w") as skip:
        skip.write("this disk has no ACLs or attributes")
    sys.exit()

modes = [0o700 | group << 3 | others for group, others in itertools.product([0, 3, 4, 7], repeat=2)]
acls = [acl(*bits) for bits in itertools.product([0, 6], [0, 1, 7], [0, 4])]

os.mkdir("live")
os.makedirs(BACKUP)
before = {}
for number, (in_backup, in_live) in enumerate(itertools.product(modes + acls, repeat=2)):
    name, live = f"file{number}", f"live/file{number}"
    put(f"{BACKUP}/{name}", "salaries", in_backup)
    put(live, "", in_live)
    os.setxattr(live, "user.note", name.encode())
    os.utime(live, (1583244600, 1583244600))
    if os.getuid() == 0:
        os.chown(live, 1003, 1004)
    before[name] = rights(live), labels(live)

run("plan week.plan live backups --from 2020-03-03T00:00Z --to 2020-03-04T00:00Z --emptied")
notices = run("apply week.plan live backups").stderr.splitlines()
[workspace] = glob.glob("live/.set-aside-*")
assert sorted(os.listdir(workspace)) == ["done", "files"]

narrowed = []
for name, (had, had_labels) in before.items():
    allowed, shut_out = rights(f"{BACKUP}/{name}"), []
    if not allowed[OTHERS] & READ:
        shut_out = [OTHERS] if allowed[GROUP] & READ else [OTHERS, GROUP, NAMED_USER, NAMED_GROUP]
    expected = {kind: 0 if kind in shut_out else bits for kind, bits in had.items()}
    with open(f"live/{name}") as file:
        assert file.read() == "salaries", name
    assert rights(f"live/{name}") == expected, (allowed, had, rights(f"live/{name}"))
    assert labels(f"live/{name}") == had_labels, name
    assert rights(f"{workspace}/files/{name}") == had, name
    if expected != had:
        narrowed.append(name)

assert [notice.split(": ")[1] for notice in notices] == sorted(narrowed)
