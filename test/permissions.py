#!/usr/bin/env python3
# The built program, $PROGRAM, gives files their groups and ACLs on a real disk. This is in Python
# because setfacl may not be installed.
import os
import struct
import subprocess
import sys

ACCESS, DEFAULT = "system.posix_acl_access", "system.posix_acl_default"


# Lets in only the owner and one other user.
def acl(owner, user, rights, mask):
    entries = [(1, owner, -1), (2, rights, user), (4, 0, -1), (16, mask, -1), (32, 0, -1)]
    return struct.pack("<I", 2) + b"".join(struct.pack("<HHi", *entry) for entry in entries)


def make(path, mode, group, access=None):
    with open(path, "w") as file:
        file.write("fuel = 1\n")
    os.chown(path, -1, group)
    os.chmod(path, mode)
    if access:
        os.setxattr(path, ACCESS, access)


def expect(path, mode, group, access=None):
    found = os.stat(path)
    own = os.getxattr(path, ACCESS) if ACCESS in os.listxattr(path) else None
    got = (oct(found.st_mode & 0o7777), found.st_gid, own)
    assert got == (oct(mode), group, access), (path, got)


def update(tree, lines):
    with open("plan", "w") as plan:
        plan.write("base base\n" + lines)
    subprocess.run([os.environ["PROGRAM"], "plan", tree], check=True, stdout=subprocess.DEVNULL)


os.umask(0o022)
mine = os.getegid()
os.makedirs("base/private", mode=0o700)
try:
    make("base/plain", 0o640, mine)
    make("base/team", 0o640, 1234)
    for name in ["guest", "private/guest"]:
        make(f"base/{name}", 0o660, mine, acl(6, 4321, 6, 6))
except OSError as error:
    with open(os.environ["SKIP_FILE"], "w") as skip:
        skip.write(f"can't give a file a group or an ACL: {error}")
    sys.exit()
os.symlink("private/guest", "base/shortcut")

# A tree's default ACL mustn't let its user into the copies.
os.mkdir("inherits")
os.setxattr("inherits", DEFAULT, acl(7, 5555, 7, 7))

for tree in ["tree", "inherits"]:
    update(tree, "link *\noption a=1\noption a=2\n")
    expect(f"{tree}/a=1/plain", 0o440, mine)
    expect(f"{tree}/a=1/team", 0o440, 1234)
    expect(f"{tree}/a=1/guest", 0o440, mine, acl(4, 4321, 6, 4))
    expect(f"{tree}/a=1/shortcut", 0o400, mine, acl(4, 4321, 6, 0))

    update(tree, "link *\noption a=1\noption a=2\noption a=3\n")
    for name in ["plain", "team", "guest", "shortcut"]:
        assert os.path.samefile(f"{tree}/a=1/{name}", f"{tree}/a=3/{name}"), name

    # a=1's links are replaced by copies, and a=4 is new.
    update(tree, "option a=1\noption a=4\nset team: fuel = 2\nset guest: fuel = 2\n")
    for folder in [f"{tree}/a=1", f"{tree}/a=4"]:
        expect(f"{folder}/plain", 0o640, mine)
        expect(f"{folder}/team", 0o640, 1234)
        expect(f"{folder}/guest", 0o660, mine, acl(6, 4321, 6, 6))
        expect(f"{folder}/shortcut", 0o600, mine, acl(6, 4321, 6, 0))
