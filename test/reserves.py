#!/usr/bin/env python3
"""Lowers many reserves with the built program, $PROGRAM, and no approval service.

Each lot's reserve comes down by 1 at a time, behind a bid that staff only decide afterward, and
just the last step meets it. Half of the orders are on one lot. Usage: reserves.py [LOTS ORDERS]
"""
import sys, time

from rig import check_replay, json_lines, open_sale, run_to_end, worker_command

LOTS, ORDERS = map(int, sys.argv[1:]) if sys.argv[1:] else (1000, 50_000)
WENT_DOWN, CLOSES_AT = "2020-01-01T12:00:00Z", "2020-01-01T12:00:01Z"
MAX = 100

steps = {f"lot{i}": ORDERS // 2 // (LOTS if i else 1) for i in range(LOTS)}
lots = [{"id": lot, "reserve": MAX + count, "closes_at": CLOSES_AT} for lot, count in steps.items()]
open_sale(lots, extension_seconds=1)

lowerings = [
    {"id": "l", "order": "lower_reserve", "lot": lot, "reserve": MAX + left}
    for lot, count in steps.items() for left in reversed(range(count))
]
lines = (
    [{"id": "b", "lot": lot, "bidder": "ann", "max": MAX} for lot in steps]
    + lowerings
    + [{"id": "d", "order": "decide", "lot": lot, "bidder": "ann", "approved": True} for lot in steps]
    + [{"id": "r", "order": "resume"}]
)
sent = json_lines(lines)

started = time.time()
output = run_to_end(worker_command("--paused-since", WENT_DOWN), sent)
print(f"{len(lowerings)} lowerings on {LOTS} lots took {time.time() - started:.1f} s")

notices = check_replay(output)
rulings = [notice for notice in notices if notice.get("order") == "lower_reserve"]
assert [(ruling["lot"], ruling["outcome"], ruling.get("reserve")) for ruling in rulings] == [
    (order["lot"], "done", MAX if order["reserve"] == MAX else None) for order in lowerings
]
sales = [(notice["lot"], notice["winner"], notice["price"]) for notice in notices if notice["type"] == "sold"]
assert sorted(sales) == sorted((lot, "ann", MAX) for lot in steps)
