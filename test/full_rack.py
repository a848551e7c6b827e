#!/usr/bin/env python3
"""Runs the built server on a real socket, with as many bins, parts and seconds as it allows."""
import time

from client import call, events_after, listed, running_server, send

BINS = [f"bin-{n:036}" for n in range(500)]
PARTS = [f"part-{n:035}" for n in range(1000)]


def fill_the_rack():
    for n, part in enumerate(PARTS[:-1]):
        call("add_part", part=part, grams=(100 + n) / 100)
    call("add_part", part=PARTS[-1], grams=0.01)
    assert send("add_part", part="extra", grams=1)["error"] == "too_many_parts"

    for name, part in zip(BINS, PARTS):
        call("add_bin", bin=name, part=part, drift_mg_per_celsius=500)
        call("put", bin=name, count=20)
    assert send("add_bin", bin="extra", part=PARTS[0])["error"] == "too_many_bins"

    call("advance", seconds=5)
    for name in BINS:
        call("learn", bin=name, count=20)


def withdraw_during_a_cold_hour():
    call("temperature", celsius=-40)
    for name in BINS:
        call("take", bin=name, count=3)
    call("advance", seconds=3600)
    changes = sorted((event["bin"], event["change"]) for event in events_after(len(BINS)))
    assert changes == [(name, -3) for name in BINS]
    assert [shown["count"] for shown in listed("bins")] == [17] * len(BINS)


def order_the_most_parts():
    for name in BINS:
        call("reorder_at", bin=name, count=9_999_999)
        call("order_up_to", bin=name, count=10_000_000, pack=9_999_982)
    assert [shown["on_order"] for shown in listed("bins")] == [19_999_964] * len(BINS)

    latest = call("orders")["latest"]
    for name in BINS[1:]:
        call("put", bin=name, count=16_000)
    call("advance", seconds=5)
    assert sum("range" in shown for shown in listed("bins")) == len(BINS) - 1
    for event in list(events_after(latest)):
        if event["kind"] == "addition":
            call("receive", event=event["number"], count=16_000, order=BINS.index(event["bin"]) + 1)
    assert [shown["count"] for shown in listed("bins")] == [17] + [16_017] * (len(BINS) - 1)

    call("cancel_order", order=1)
    outstanding = [order["outstanding"] for order in listed("orders", open_only=True)]
    assert outstanding == [19_983_964] * (len(BINS) - 1) + [19_999_964]


def order_cautiously():
    for name in BINS:
        call("order_up_to", bin=name, count=0)
    for order in list(listed("orders", open_only=True)):
        call("cancel_order", order=order["order"])
    for name in BINS[1:]:
        call("take", bin=name, count=8_000)
    call("advance", seconds=5)

    for name in BINS[1:]:
        call("order_up_to", bin=name, count=10_000_000, cautious=True)
    for shown in list(listed("bins"))[1:]:
        assert shown["cautious"] and shown["range"]["low"] + shown["on_order"] == 10_000_000


def pour_in_the_most_parts():
    assert send("put", bin=BINS[0], part=PARTS[-1], count=10_000_000)["error"] == "too_heavy"
    call("put", bin=BINS[0], part=PARTS[-1], count=9_990_000)

    deadline = time.monotonic() + 60  # This time the real clock settles it.
    while not call("bin", bin=BINS[0])["settled"]:
        assert time.monotonic() < deadline
        time.sleep(0.1)
    assert 99_916 < call("bin", bin=BINS[0])["grams"] < 99_918


with running_server():
    fill_the_rack()
    withdraw_during_a_cold_hour()
    order_the_most_parts()
    order_cautiously()
    pour_in_the_most_parts()
