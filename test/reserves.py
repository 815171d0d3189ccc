#!/usr/bin/env python3
"""Lowers many reserves with the built program, $PROGRAM, and no approval service.

Each lot's reserve comes down by 1 at a time, behind a bid that staff only decide afterward, and
just the last step meets it. Half of the orders are on one lot. Usage: reserves.py [LOTS ORDERS]
"""
import json, os, subprocess, sys, time

PROGRAM = os.environ["PROGRAM"]
LOTS, ORDERS = map(int, sys.argv[1:]) if sys.argv[1:] else (1000, 50_000)
WENT_DOWN, CLOSES_AT = "2020-01-01T12:00:00Z", "2020-01-01T12:00:01Z"
MAX = 100

steps = {f"lot{i}": ORDERS // 2 // (LOTS if i else 1) for i in range(LOTS)}
with open("sale.json", "w") as file:
    json.dump({
        "rules": {"increments": [{"from": 0, "step": 5}], "extension_seconds": 1},
        "lots": [{"id": lot, "opening": 50, "reserve": MAX + count, "closes_at": CLOSES_AT}
                 for lot, count in steps.items()],
    }, file)
subprocess.run([PROGRAM, "open", "sale.json", "log"], check=True)

lowerings = [
    {"id": "l", "order": "lower_reserve", "lot": lot, "reserve": MAX + left}
    for lot, count in steps.items() for left in reversed(range(count))
]
lines = (
    [{"id": "b", "lot": lot, "bidder": "ann", "max": MAX} for lot in steps]
    + lowerings
    + [{"id": "d", "order": "decide", "lot": lot, "bidder": "ann", "approved": True} for lot in steps]
    + [{"id": "r", "order": "resume"}]
)
sent = "".join(json.dumps(line) + "\n" for line in lines).encode()

started = time.time()
command = [PROGRAM, "run", "log", "--approval", "http://127.0.0.1:9", "--paused-since", WENT_DOWN]
output = subprocess.run(command, input=sent, stdout=subprocess.PIPE, check=True, timeout=600).stdout
print(f"{len(lowerings)} lowerings on {LOTS} lots took {time.time() - started:.1f} s")

lasting = [line for line in output.splitlines(True) if json.loads(line)["type"] not in ("price", "delayed")]
assert subprocess.check_output([PROGRAM, "replay", "log"]).splitlines(True) == lasting, "the replay differs"

notices = [json.loads(line) for line in lasting]
rulings = [notice for notice in notices if notice.get("order") == "lower_reserve"]
assert [(ruling["lot"], ruling["outcome"], ruling.get("reserve")) for ruling in rulings] == [
    (order["lot"], "done", MAX if order["reserve"] == MAX else None) for order in lowerings
]
sales = [(notice["lot"], notice["winner"], notice["price"]) for notice in notices if notice["type"] == "sold"]
assert sorted(sales) == sorted((lot, "ann", MAX) for lot in steps)
