#!/usr/bin/env python3
"""Runs a merge and a catch-up of the built program in which a great many balances go over a cap."""
import json
import os
import subprocess

from files import write

ITEMS = [f"item {n}" for n in range(100_000)]


def write_save(kind, progress):
    write(f"{kind}/save.json", {"kind": kind, "id": kind, "progress": progress})


def expect_each_capped(verb, dropped):
    command = [os.environ["PROGRAM"], verb, "guest", "account", "--rules", "rules.json"]
    explanation = subprocess.run(command, check=True, stdout=subprocess.PIPE, text=True).stdout
    assert explanation.count(f"dropped: {dropped} over the cap of 10\n") == len(ITEMS)
    with open("account/save.json") as file:
        assert json.load(file)["progress"]["balances"] == dict.fromkeys(ITEMS, {"earned": 6, "paid": 4})


write("./rules.json", {
    "currencies": dict.fromkeys(ITEMS, "sum"),
    "rewards": {"chest": dict.fromkeys(ITEMS, 3)},
    "caps": dict.fromkeys(ITEMS, 10),
})
write_save("account", {"balances": dict.fromkeys(ITEMS, {"paid": 4})})
write_save("guest", {"balances": dict.fromkeys(ITEMS, {"earned": 8})})
expect_each_capped("merge", 2)
write_save("guest", {"rewards": ["chest"]})
expect_each_capped("catch-up", 3)
