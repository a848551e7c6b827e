#!/usr/bin/env python3
"""Makes 3,000 picks from a bin of the built server, which must never run out with no order."""
import sys

from client import call, events_after, running_server

SEEDS = sys.argv[1:] or ["1", "2", "3", "4"]


def act(op, **fields):
    call(op, bin="A", **fields)
    call("advance", seconds=5)


def use_a_bin(grams=2.5, handful=10, bumped=False, late=True):
    call("add_part", part="screw", grams=grams)
    call("add_bin", bin="A", part="screw")
    act("put", count=20)
    call("learn", bin="A", count=20)
    call("reorder_at", bin="A", count=20)
    call("order_up_to", bin="A", count=1000)

    left = 20
    for pick in range(1, 3001):
        page = call("orders", open_only=True)
        receipt = None
        if page["orders"]:
            order = page["orders"][0]
            act("put", count=order["quantity"])
            left += order["quantity"]
            gain, = (event for event in events_after(page["latest"]) if event["kind"] == "addition")
            receipt = {"event": gain["number"], "count": order["quantity"], "order": order["order"]}
        assert left > 0, f"empty with nothing on order at pick {pick}"

        if receipt and not late:
            call("receive", **receipt)
        act("take", count=min(handful, left))
        left -= min(handful, left)
        if receipt and late:
            call("receive", **receipt)
        if bumped and pick % 10 == 0:
            act("bump")

    shown = call("bin", bin="A")
    estimate = shown["count"] if "count" in shown else shown["range"]["estimate"]
    assert shown["opening"] + sum(event["change"] for event in events_after(0)) == estimate


for seed in SEEDS:
    for way in [{}, {"grams": 1}, {"bumped": True}, {"handful": 300, "late": False}]:
        print("seed", seed, way)
        with running_server("--manual-clock", "--seed", seed):
            use_a_bin(**way)
