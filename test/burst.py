#!/usr/bin/env python3
"""Sends the built program, $PROGRAM, a burst of bids shortly before its lots close.

Nobody reads its notices until the burst is over, its approvals come back out of order, and it's
killed once while it's still checking them. Usage: burst.py [LOTS BIDS]
"""
import asyncio, json, random, subprocess, sys, threading, time
from collections import defaultdict
from datetime import datetime, timezone

from rig import OPENING, STEP, check_replay, json_lines, lasting, open_sale, run_to_end, worker_command

LOTS, BIDS = map(int, sys.argv[1:]) if sys.argv[1:] else (1000, 50_000)
OPEN_SECONDS = 5 + BIDS / 100_000
EXTENSION = OPEN_SECONDS + 1  # So every accepted bid extends its lot.


def is_approved(bidder):
    return not bidder.endswith("0")


async def answer_checks(reader, writer):
    try:
        while True:
            head = (await reader.readuntil(b"\r\n\r\n")).lower()
            size = int(head.split(b"content-length:")[1].split()[0])
            bidder = json.loads(await reader.readexactly(size))["bidder"]
            await asyncio.sleep(random.uniform(0, 0.04))
            body = json.dumps({"approved": is_approved(bidder)}).encode()
            writer.write(b"HTTP/1.1 200 OK\r\ncontent-length: %d\r\n\r\n%s" % (len(body), body))
    except (asyncio.IncompleteReadError, ConnectionError):
        writer.close()


def start_service():
    loop = asyncio.new_event_loop()
    server = loop.run_until_complete(asyncio.start_server(answer_checks, "127.0.0.1", 0, backlog=1000))
    threading.Thread(target=loop.run_forever, daemon=True).start()
    return f"http://127.0.0.1:{server.sockets[0].getsockname()[1]}"


def expected_ending(bids):
    """The winner and the price, if every bid is in time and is checked at once."""
    leader = top = price = None
    for bid in bids:
        bidder, most = bid["bidder"], bid["max"]
        if not is_approved(bidder):
            continue
        if leader is None:
            if most >= OPENING:
                leader, top, price = bidder, most, OPENING
        elif bidder == leader:
            top = max(top, most)
        elif most >= price + STEP:
            price = min(min(most, top) + STEP, max(most, top))
            if most > top:
                leader, top = bidder, most
    return leader, price


choose = random.Random(1)
bids = [
    {"id": f"b{i}", "lot": f"lot{choose.randrange(LOTS)}", "bidder": f"p{choose.randrange(40)}",
     "max": 10 * choose.randrange(1, 60)}
    for i in range(BIDS)
]
burst = json_lines(bids)

closes_at = datetime.fromtimestamp(time.time() + OPEN_SECONDS, timezone.utc).isoformat()
open_sale([{"id": f"lot{i}", "closes_at": closes_at} for i in range(LOTS)], EXTENSION)
command = worker_command("--checks", "400", approval=start_service())

with subprocess.Popen(command, stdin=subprocess.PIPE, stdout=subprocess.PIPE) as first:
    try:
        started = time.time()
        first.stdin.write(burst)
        first.stdin.flush()
        print(f"{BIDS} bids were taken in {time.time() - started:.2f} s")

        printed, received = [], 0
        while received < BIDS:
            printed.append(first.stdout.readline())
            received += json.loads(printed[-1])["type"] == "received"
    finally:
        first.kill()

output = run_to_end(command)
announced = lasting(printed)
assert lasting(output.splitlines(True))[:len(announced)] == announced, "the restart changed what had been announced"

notices = check_replay(output)
outcomes = [notice["outcome"] for notice in notices if notice["type"] == "answer"]
assert len(outcomes) == BIDS and "late" not in outcomes, "a bid was lost or made late"

by_lot = defaultdict(list)
for bid in bids:
    by_lot[bid["lot"]].append(bid)
endings = [notice for notice in notices if notice["type"] in ("sold", "no_sale")]
assert len(endings) == len({ending["lot"] for ending in endings}) == LOTS
for ending in endings:
    assert (ending.get("winner"), ending.get("price")) == expected_ending(by_lot[ending["lot"]]), ending
