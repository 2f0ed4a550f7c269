#!/usr/bin/env python3
"""Checks that the work of a merge or a catch-up grows in step with its files, whatever their shape."""
import json
import os
import subprocess

from files import write

SMALL, LARGE = 2_000, 32_000

# The large files are 16 times the size, so work that grows with the square takes 256 times as long.
MOST_GROWTH = 64


# A shape takes a list of names, and returns the account's progress, the guest's and the rules.
def rewards_of_an_item_each(names):
    progress = {"rewards": names, "balances": {name: {"earned": 1} for name in names}}
    return progress, progress, {
        "currencies": dict.fromkeys(names, "sum"),
        "rewards": {name: {name: 1} for name in names},
    }


def one_reward_of_many_items(names):
    progress = {"rewards": ["chest"], "balances": {name: {"earned": 1} for name in names}}
    return progress, progress, {
        "currencies": dict.fromkeys(names, "sum"),
        "rewards": {"chest": dict.fromkeys(names, 1)},
    }


def rewards_of_the_guest_alone(names):
    return {"rewards": [f"other {name}" for name in names]}, {"rewards": names}, {}


def refunds_of_an_item_each(names):
    account = {"purchases": {f"first {name}": name for name in names}}
    guest = {"purchases": {f"second {name}": name for name in names}}
    return account, guest, {
        "currencies": dict.fromkeys(names, "sum"),
        "purchases": {name: {"kind": "permanent", "refund": {name: 1}, "gives": {}} for name in names},
    }


def receipts_for_one_refund_of_many_items(names):
    account = {"purchases": {f"first {name}": "pack" for name in names}}
    guest = {"purchases": {f"second {name}": "pack" for name in names}}
    return account, guest, {
        "currencies": dict.fromkeys(names, "sum"),
        "purchases": {"pack": {"kind": "permanent", "refund": dict.fromkeys(names, 1), "gives": {}}},
    }


def shared_receipts(names):
    progress = {"purchases": {name: name for name in names}}
    return progress, progress, {}


def levels_of_a_statistic_each(names):
    progress = {"levels": {name: {"completed": True, "stats": {name: 1}} for name in names}}
    return progress, progress, {"levels": dict.fromkeys(names, "sum")}


def one_level_of_many_statistics(names):
    progress = {"levels": {"forest": {"completed": True, "stats": dict.fromkeys(names, 1)}}}
    return progress, progress, {"levels": dict.fromkeys(names, "sum")}


SHAPES = [
    rewards_of_an_item_each,
    one_reward_of_many_items,
    rewards_of_the_guest_alone,
    refunds_of_an_item_each,
    receipts_for_one_refund_of_many_items,
    shared_receipts,
    levels_of_a_statistic_each,
    one_level_of_many_statistics,
]


def new_rewards_of_an_item_each(names):
    return {"balances": {name: {"earned": 1} for name in names}}, {"rewards": names}, {
        "currencies": dict.fromkeys(names, "sum"),
        "rewards": {name: {name: 1} for name in names},
    }


def receipts_for_one_product_of_many_items(names):
    return {}, {"purchases": dict.fromkeys(names, "pack")}, {
        "currencies": dict.fromkeys(names, "sum"),
        "purchases": {"pack": {"kind": "consumable", "gives": dict.fromkeys(names, 1)}},
    }


# A catch-up needs rules for more, so it has shapes of its own.
CATCH_UP_SHAPES = [
    new_rewards_of_an_item_each,
    receipts_for_one_product_of_many_items,
    refunds_of_an_item_each,
    receipts_for_one_refund_of_many_items,
    shared_receipts,
    levels_of_a_statistic_each,
    one_level_of_many_statistics,
]


# A record of a guest that joined, and then caught up once for each name.
def history(names):
    report = dict.fromkeys(
        ["levels", "new_purchases", "shared_purchases", "refunds", "duplicate_rewards", "balances"], {}
    )
    catch_ups = [{"guest_progress": {"purchases": {f"revoked {name}": name}}} for name in names]
    return {"guest_progress": {}, "report": {**report, "new_rewards": []}, "catch_ups": catch_ups}


def cpu_seconds(verb, shape, count):
    names = [f"name {n}" for n in range(count)]
    account, guest, rules = shape(names)
    absorbed = {"guest": history(names)} if verb == "catch-up" else {}
    write("account/save.json", {"kind": "account", "id": "account", "progress": account, "absorbed": absorbed})
    write("guest/save.json", {"kind": "guest", "id": "guest", "progress": guest})
    write("./rules.json", rules)
    command = [os.environ["PROGRAM"], verb, "guest", "account", "--rules", "rules.json"]
    merging = subprocess.Popen(command, stdout=subprocess.DEVNULL)
    _, status, usage = os.wait4(merging.pid, 0)
    assert status == 0
    return usage.ru_utime + usage.ru_stime


too_slow = []
for verb, shapes in [("merge", SHAPES), ("catch-up", CATCH_UP_SHAPES)]:
    for shape in shapes:
        growth = cpu_seconds(verb, shape, LARGE) / cpu_seconds(verb, shape, SMALL)
        print(f"{verb}, {shape.__name__}: {growth:.0f} times as long")
        if growth > MOST_GROWTH:
            too_slow.append((verb, shape.__name__))

assert not too_slow, too_slow
