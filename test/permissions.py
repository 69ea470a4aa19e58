#!/usr/bin/env python3
# The built program, $PROGRAM, gives files their groups and ACLs on a real disk. This is in Python
# because setfacl may not be installed.
import hashlib
import itertools
import os
import struct
import subprocess
import sys

ACCESS, DEFAULT = "system.posix_acl_access", "system.posix_acl_default"


# Returns an ACL that names one user.
def acl(owner, user, rights, mask, group=0, others=0):
    entries = [(1, owner, -1), (2, rights, user), (4, group, -1), (16, mask, -1), (32, others, -1)]
    return struct.pack("<I", 2) + b"".join(struct.pack("<HHi", *entry) for entry in entries)


def make(path, mode, group, access=None):
    with open(path, "w") as file:
        file.write("fuel = 1\n")
    os.chown(path, -1, group)
    os.chmod(path, mode)
    if access:
        os.setxattr(path, ACCESS, access)


def acl_of(path):
    return os.getxattr(path, ACCESS) if ACCESS in os.listxattr(path) else None


# Linux's rule, for a user who doesn't own the file. It ignores an ACL whose mask is empty.
def can_read(path, user, group):
    found, access = os.stat(path), acl_of(path)
    mask = found.st_mode >> 3 & 7
    if access and mask:
        for tag, rights, named in struct.iter_unpack("<HHi", access[4:]):
            if (tag, named) == (2, user) or (tag, found.st_gid) == (4, group):
                return bool(rights & mask & 4)
    return bool((mask if found.st_gid == group else found.st_mode) & 4)


def expect(path, mode, group, access=None):
    found = os.stat(path)
    got = (oct(found.st_mode & 0o7777), found.st_gid, acl_of(path))
    assert got == (oct(mode), group, access), (path, got)


def update(tree, lines):
    with open("plan", "w") as plan:
        plan.write("base base\n" + lines)
    subprocess.run([os.environ["PROGRAM"], "plan", tree], check=True, stdout=subprocess.DEVNULL)


os.umask(0o022)
mine = os.getegid()
os.makedirs("base/private", mode=0o750)
try:
    make("base/plain", 0o640, mine)
    make("base/team", 0o640, 1234)
    for name in ["guest", "private/guest"]:
        make(f"base/{name}", 0o660, mine, acl(6, 4321, 6, 6))
except OSError as error:
    with open(os.environ["SKIP_FILE"], "w") as skip:
        skip.write(f"can't give a file a group or an ACL: {error}")
    sys.exit()
os.symlink("private/guest", "base/shortcut")

# A tree's default ACL mustn't let its user into the copies.
os.mkdir("inherits")
os.setxattr("inherits", DEFAULT, acl(7, 5555, 7, 7))

for tree in ["tree", "inherits"]:
    update(tree, "link *\noption a=1\noption a=2\n")
    expect(f"{tree}/a=1/private", 0o750, mine)
    expect(f"{tree}/a=1/plain", 0o440, mine)
    expect(f"{tree}/a=1/team", 0o440, 1234)
    expect(f"{tree}/a=1/guest", 0o440, mine, acl(4, 4321, 6, 4))
    expect(f"{tree}/a=1/shortcut", 0o400, mine, acl(4, 4321, 6, 0))

    update(tree, "link *\noption a=1\noption a=2\noption a=3\n")
    for name in ["plain", "team", "guest", "shortcut"]:
        assert os.path.samefile(f"{tree}/a=1/{name}", f"{tree}/a=3/{name}"), name

    # a=1's links are replaced by copies, and a=4 is new.
    update(tree, "option a=1\noption a=4\nset team: fuel = 2\nset guest: fuel = 2\n")
    for folder in [f"{tree}/a=1", f"{tree}/a=4"]:
        expect(f"{folder}/plain", 0o640, mine)
        expect(f"{folder}/team", 0o640, 1234)
        expect(f"{folder}/guest", 0o660, mine, acl(6, 4321, 6, 6))
        expect(f"{folder}/shortcut", 0o600, mine, acl(6, 4321, 6, 0))

# Whatever an ACL lets each of them read or write, the same people can read the copy.
names = []
for group, *rights in itertools.product([mine, 1234], *[[0, 2, 4, 6]] * 4):
    names.append(f"{group}-{rights}")
    make(f"base/{names[-1]}", 0o600, group, acl(6, 4321, *rights))

for tree, line in [("copied", ""), ("linked", "link *\n")]:
    update(tree, line + "option a=1\n")
    for name, *who in itertools.product(names, [4321, 5555], [mine, 1234, 99]):
        copy = f"{tree}/a=1/{name}"

        # A mask that only allows writing would be empty once it's read-only, so that file is closed.
        is_closed = tree == "linked" and os.stat(f"base/{name}").st_mode & 0o070 == 0o020
        assert can_read(copy, *who) == (can_read(f"base/{name}", *who) and not is_closed), (copy, who)

# An older tree's stored copy has no ACL, so it won't do even if a umask closed it.
os.makedirs("older/.variants/store")
make("older/.variants/store/%s-440" % hashlib.sha256(b"fuel = 1\n").hexdigest(), 0o400, mine)
update("older", "link guest\noption a=1\n")
expect("older/a=1/guest", 0o440, mine, acl(4, 4321, 6, 4))

# A link's copy stays readable only if its folder is behind the same barrier as its file's. Without an
# ACL, the right to write makes no difference to that.
guests = acl(7, 4321, 5, 5)
for name, access in [("plain", None), ("same", guests), ("wider", acl(7, 4321, 5, 7))]:
    os.mkdir(f"base/{name}-from", mode=0o750)
    os.mkdir(f"base/{name}-to")
    os.chmod(f"base/{name}-to", 0o770)
    make(f"base/{name}-from/file", 0o644, mine)
    os.symlink(f"../{name}-from/file", f"base/{name}-to/link")
    if access:
        os.setxattr(f"base/{name}-from", ACCESS, guests)
        os.setxattr(f"base/{name}-to", ACCESS, access)

update("barriers", "option a=1\n")
for name, mode in [("plain", 0o644), ("same", 0o644), ("wider", 0o600)]:
    expect(f"barriers/a=1/{name}-to/link", mode, mine)
