#!/usr/bin/env python3
"""Recovers a large sale from an outage with the built program, $PROGRAM, and no approval service.

Staff decide every check, newest first, withdraw every other lot, and pause and resume many times.
Half of the bids are on one lot. Usage: orders.py [LOTS BIDS PAUSES]
"""
import sys, time
from datetime import datetime, timedelta

from rig import check_replay, json_lines, open_sale, run_to_end, worker_command

LOTS, BIDS, PAUSES = map(int, sys.argv[1:]) if sys.argv[1:] else (1000, 50_000, 1000)
WENT_DOWN, CLOSES_AT = "2020-01-01T12:00:00+00:00", "2020-01-01T12:00:05+00:00"


def moment(text):
    return datetime.fromisoformat(text.replace("Z", "+00:00"))


open_sale([{"id": f"lot{i}", "closes_at": CLOSES_AT} for i in range(LOTS)], extension_seconds=1)

bids = [
    {"id": f"b{i}", "lot": f"lot{i // 2 % LOTS if i % 2 else 0}", "bidder": f"p{i}", "max": 100 + 10 * i}
    for i in range(BIDS)
]
fakes = [f"lot{i}" for i in range(1, LOTS, 2)]
orders = (
    [{"id": "w", "order": "withdraw", "lot": lot} for lot in fakes]
    + [{"id": "d", "order": "decide", "lot": bid["lot"], "bidder": bid["bidder"], "approved": True}
       for bid in reversed(bids)]
    + [{"id": kind, "order": kind} for kind in ["resume"] + ["pause", "resume"] * PAUSES]
)
sent = json_lines(bids + orders)

started = time.time()
output = run_to_end(worker_command("--paused-since", WENT_DOWN), sent)
print(f"{BIDS} bids and {len(orders)} orders took {time.time() - started:.1f} s")

notices = check_replay(output)
rulings = sorted((notice for notice in notices if notice["type"] == "order"), key=lambda it: it["number"])
assert [ruling["number"] for ruling in rulings] == list(range(1, len(orders) + 2))
assert all(ruling["outcome"] == "done" for ruling in rulings)

stamps = [moment(ruling["at"]) for ruling in rulings if "at" in ruling]
paused = sum((end - start for start, end in zip(stamps[::2], stamps[1::2])), timedelta())
last_bidders = {bid["lot"]: bid["bidder"] for bid in bids}
sales = [notice for notice in notices if notice["type"] == "sold"]
assert sorted(notice["lot"] for notice in notices if notice["type"] == "withdrawn") == sorted(fakes)
assert len(sales) == LOTS - len(fakes)
for sale in sales:
    assert sale["winner"] == last_bidders[sale["lot"]], sale
    assert moment(sale["closed_at"]) == moment(CLOSES_AT) + paused, sale
