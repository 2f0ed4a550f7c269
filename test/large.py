#!/usr/bin/env python3
"""Runs each command of the built program on saves far larger than a game's, and checks the sums."""
import json
import os
import subprocess

from files import write

COUNT = 100_000  # Of levels, purchases and rewards in each save. Half of them are in both.
CURRENCIES = 1_000


def write_save(kind, first):
    numbers = range(first, first + COUNT)
    write(f"{kind}/save.json", {"kind": kind, "id": kind, "progress": {
        "levels": {f"level {n}": {"completed": True, "stats": {"attempts": 1}} for n in numbers},
        "purchases": {f"receipt {n}": "pouch" for n in numbers},
        "balances": {f"coin {n}": {"earned": 100, "paid": 7} for n in range(CURRENCIES)},
        "rewards": [f"reward {n}" for n in numbers],
    }})


def run(*arguments):
    return subprocess.run([os.environ["PROGRAM"], *arguments], check=True, stdout=subprocess.PIPE).stdout


write_save("account", 0)
write_save("guest", COUNT // 2)
write("./rules.json", {
    "levels": {"attempts": "sum"},
    "purchases": {"pouch": {"kind": "consumable", "gives": {"coin 0": 2}}},
    "currencies": {f"coin {n}": "sum" for n in range(CURRENCIES)},
    "rewards": {f"reward {n}": {f"coin {n % CURRENCIES}": 3} for n in range(2 * COUNT)},
})

previewed = run("preview", "guest", "account", "--rules", "rules.json", "--json")
explanation = run("merge", "guest", "account", "--rules", "rules.json").split(b"\n", 1)[1]
assert run("recover", "guest", "account").endswith(explanation)
assert run("show", "account").endswith(explanation)
with open("account/save.json", "rb") as file:
    assert file.read() == previewed

progress = json.loads(previewed)["progress"]
for part in ["levels", "purchases", "rewards"]:
    assert len(progress[part]) == COUNT * 3 // 2
assert sum(level["stats"]["attempts"] for level in progress["levels"].values()) == 2 * COUNT
duplicated = 3 * (COUNT // 2 // CURRENCIES)
assert list(progress["balances"].values()) == [{"earned": 200 - duplicated, "paid": 14}] * CURRENCIES

# A copy of the guest, half of whose levels, purchases and rewards are new.
write_save("guest", COUNT)
catch_up = ["catch-up", "guest", "account", "--rules", "rules.json"]
gains = run(*catch_up, "--preview").split(b"\n", 1)[1]
assert run(*catch_up).endswith(gains)
assert run(*catch_up) == b"Guest guest has nothing new for account account.\n"
assert run("recover", "guest", "account").endswith(explanation)
assert run("show", "account").endswith(gains)
with open("account/save.json") as file:
    progress = json.load(file)["progress"]

for part in ["levels", "purchases", "rewards"]:
    assert len(progress[part]) == 2 * COUNT
assert sum(level["stats"]["attempts"] for level in progress["levels"].values()) == COUNT * 5 // 2
assert progress["balances"].pop("coin 0") == {"earned": 200, "paid": 14 + COUNT}
assert list(progress["balances"].values()) == [{"earned": 200, "paid": 14}] * (CURRENCIES - 1)
