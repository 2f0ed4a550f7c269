#!/usr/bin/env python3
"""Checks that the work of a merge grows in step with its files, whatever their shape."""
import json
import os
import subprocess

SMALL, LARGE = 2_000, 32_000

# The large files are 16 times the size, so work that grows with the square takes 256 times as long.
MOST_GROWTH = 64


# A shape takes a list of names, and returns the account's progress, the guest's and the rules.
def rewards_of_an_item_each(names):
    progress = {"rewards": names, "balances": {name: {"earned": 1} for name in names}}
    return progress, progress, {
        "currencies": dict.fromkeys(names, "sum"),
        "rewards": {name: {name: 1} for name in names},
    }


SHAPES = [rewards_of_an_item_each]


def write(path, value):
    os.makedirs(os.path.dirname(path), exist_ok=True)
    with open(path, "w") as file:
        json.dump(value, file)


def cpu_seconds(shape, count):
    account, guest, rules = shape([f"name {n}" for n in range(count)])
    write("account/save.json", {"kind": "account", "id": "account", "progress": account})
    write("guest/save.json", {"kind": "guest", "id": "guest", "progress": guest})
    write("./rules.json", rules)
    command = [os.environ["PROGRAM"], "merge", "guest", "account", "--rules", "rules.json"]
    merging = subprocess.Popen(command, stdout=subprocess.DEVNULL)
    _, status, usage = os.wait4(merging.pid, 0)
    assert status == 0
    return usage.ru_utime + usage.ru_stime


too_slow = []
for shape in SHAPES:
    growth = cpu_seconds(shape, LARGE) / cpu_seconds(shape, SMALL)
    print(f"{shape.__name__}: {growth:.0f} times as long")
    if growth > MOST_GROWTH:
        too_slow.append(shape.__name__)

assert not too_slow, too_slow
