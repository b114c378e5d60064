#!/usr/bin/env python3
"""Checks the reports' permissions on a real disk, with the built program, $PROGRAM."""
import concurrent.futures
import errno
import fcntl
import os
import struct
import subprocess
import time

REPORTS = ["out/changes.csv", "out/held.csv", "out/review.csv"]
OPTIONS = "catalog.csv --rates rates.csv --min-margin 20 --max-move 10 --endings 49,99 --out out"
ACL = "system.posix_acl_access"


def start():
    return subprocess.Popen([os.environ["PROGRAM"], *OPTIONS.split()], stdout=subprocess.DEVNULL)


def reprice(times=1):
    for _ in range(times):
        assert start().wait() == 0


def modes():
    return [os.stat(path).st_mode & 0o777 for path in REPORTS]


def change_during_run(change):
    """The folder's lock holds the run back once it has made its drafts."""
    folder = os.open("out", os.O_RDONLY)
    fcntl.flock(folder, fcntl.LOCK_EX)
    run = start()
    while len(os.listdir("out")) < 6 and run.poll() is None:
        time.sleep(0.01)
    for path in REPORTS:
        change(path)
    os.close(folder)
    assert run.wait() == 0


os.umask(0o022)
with open("rates.csv", "w") as file:
    file.write("currency,rate\nUSD,1\n")
with open("catalog.csv", "w") as file:
    file.write("sku,cost,currency,price,target_margin\nA,12.00,USD,18.99,40\n")

reprice()
assert modes() == [0o644] * 3
change_during_run(lambda path: os.chmod(path, 0o600))
assert modes() == [0o600] * 3

with concurrent.futures.ThreadPoolExecutor() as pool:
    list(pool.map(reprice, [20, 20]))
assert modes() == [0o600] * 3

os.remove(REPORTS[0])
reprice()
assert modes() == [0o644, 0o600, 0o600]
assert len(os.listdir("out")) == 3

# This list lets user 1234 read, but not the group. Linux stores a tag, rights and an id for each entry.
entries = [(1, 6, -1), (2, 4, 1234), (4, 0, -1), (16, 4, -1), (32, 0, -1)]
acl = struct.pack("<I", 2) + b"".join(struct.pack("<HHi", *entry) for entry in entries)
try:
    os.setxattr("rates.csv", ACL, acl)
except OSError as error:
    assert error.errno == errno.ENOTSUP, error
    print("This disk has no access control lists.")
else:
    change_during_run(lambda path: os.setxattr(path, ACL, acl))
    assert [os.getxattr(path, ACL) for path in REPORTS] == [acl] * 3
    change_during_run(lambda path: os.removexattr(path, ACL))
    assert not any(ACL in os.listxattr(path) for path in REPORTS)
