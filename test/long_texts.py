#!/usr/bin/env python3
"""Checks that no long text in a leader's bid makes later bids slow, with the built program, $PROGRAM.

One clerk serves every lot, so that would stall the whole sale. Staff decide the checks.
"""
import resource, subprocess

from rig import json_lines, open_sale, run_to_end, worker_command

LOT = {"id": "B", "reserve": 10**12, "closes_at": "2099-01-01T00:00:00Z"}
LEADER = {"id": "first", "lot": "B", "bidder": "ann", "max": 10**9}
COUNT = 4000


def bid(bidder, most):
    return {"id": "b", "lot": "B", "bidder": bidder, "max": most}


def order(kind, **fields):
    return {"id": "o", "order": kind, "lot": "B", **fields}


def processor_seconds():
    usage = resource.getrusage(resource.RUSAGE_CHILDREN)
    return usage.ru_utime + usage.ru_stime


def cost_of_sale(log, leader):
    """Follows the leader's bid with bids that are too low, outbid and declined, and with lowerings."""
    lines = [leader, order("decide", bidder=leader["bidder"], approved=True)]
    for i in range(COUNT):
        lines += [
            bid("bo", 1), bid("bo", 100 + 20 * i), order("decide", bidder="bo", approved=True),
            bid("mal", 100), order("decide", bidder="mal", approved=False),
            order("lower_reserve", reserve=10**12 - 1 - i),
        ]
    sent = json_lines(lines + [order("withdraw")])

    open_sale([LOT], extension_seconds=3, log=log)
    before = processor_seconds()
    run_to_end(worker_command(log=log), sent, stdout=subprocess.DEVNULL)
    return processor_seconds() - before


usual = cost_of_sale("usual.log", LEADER)
costs = {
    field: round(cost_of_sale(f"{field}.log", {**LEADER, field: "n" * 10_000_000}), 1)
    for field in ("id", "lot", "bidder")
}
print(f"it took {usual:.1f} s, and with a long text {costs}")
assert max(costs.values()) < 2 * usual + 2, "a long text slows the sale"
