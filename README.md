# auction

A worker that closes the lots of an auction. It stamps each maximum bid as it arrives, checks many bidders at once with a slow approval service, and applies each lot's bids in arrival order. Only the stamps and the verdicts decide who wins, however long the checks take.

    auction open SALE LOG            start a sale's log from its terms
    auction run LOG --approval URL   take bids from standard input until every lot has ended
    auction replay LOG               work out the notices again from the log alone

`run` also takes `--checks N`, the number of checks at once (64), and `--timeout DURATION`, the time that each try gets (30s). After a crash or a signal, run it again and it carries on. The exit code is 0 for success, 1 for invalid terms or a damaged log, 2 for a wrong option, and 3 if a file or a stream can't be used.

## Try it
Build it with `stet build`, which writes tmp/main. This needs Python and GNU date.

```sh
python3 examples/approval.py & sleep 1
soon=$(date -u -d '+2 seconds' +%FT%TZ)
cat > tmp/sale.json <<END
{
  "rules": {
    "increments": [{"from": 0, "step": 500}, {"from": 10000, "step": 1000}],
    "extension_seconds": 5
  },
  "lots": [
    {"id": "vase", "opening": 5000, "closes_at": "$soon"},
    {"id": "desk", "opening": 2000, "reserve": 30000, "closes_at": "$soon"}
  ]
}
END
tmp/main open tmp/sale.json tmp/sale.log
tmp/main run tmp/sale.log --approval http://127.0.0.1:8700 <<END
{"id": "b1", "lot": "vase", "bidder": "ann", "max": 20000}
{"id": "b2", "lot": "vase", "bidder": "bo", "max": 20000}
{"id": "b3", "lot": "desk", "bidder": "mallory", "max": 90000}
END
tmp/main replay tmp/sale.log
```

Ann's approval comes back after Bo's, and after the listed close. She still wins the vase at 20000, and the desk isn't sold.

## What goes in and out
Amounts are whole numbers of the currency's smallest unit, from 1 to 10^15. A bid's `id` is your own reference, which is repeated in its notices.

For each bid, the worker POSTs `{"lot":"vase","bidder":"ann"}` to the approval URL. It asks again until it gets a 2xx with `{"approved":true}` or `{"approved":false}`.

It prints notices as lines of JSON, about ten times a second at most. Each has a `type`:

| Type | Fields | Meaning |
|-|-|-|
| `received` | `id`, `lot`, `number`, `at` | The bid is safely in the log. `number` is its place among the lot's arrivals |
| `answer` | `id`, `lot`, `number`, `bidder`, `outcome` | The bid was `leading`, `outbid`, `too_low`, `declined` or `late` |
| `price` | `lot`, `leader`, `price`, `next_bid`, `is_reserve_met`, `closes_at` | How the lot stands. Changes since the last notice are combined. There's no leader or price until a bid is accepted |
| `sold` | `lot`, `winner`, `price`, `closed_at` | The lot has a winner |
| `no_sale` | `lot`, `closed_at` | It had no accepted bid, or its reserve wasn't met |
| `delayed` | `id`, `lot`, `number`, `reason` | The bid's check failed, and is being tried again |
| `invalid` | `id` if it has one, `line`, `reason` | That line isn't a bid for a lot in this sale |

NOTES.md has the detailed rules of bidding, and the questions that the spec leaves open.

## What's proved
These hold for a lot (src/lot.stet and src/bidding.stet), for any bids and any order of verdicts:
- It doesn't close before its closing time, or while a bid that it has received is unsettled. It closes once, and its leader and price then stay as they are.
- It settles bids in the order that it received them. Its leader, price and closing time are what they'd be if each bid had been checked at once.
- A bid counts exactly when it's in time, approved and high enough. It then moves the close to one extension after its stamp, if that's later.
- The leader has the highest accepted maximum, and of equal ones the earliest.
- The price never falls or exceeds the leader's maximum. A contest sets it one increment above the lower maximum, or at the higher one if that's less, and it's raised to a reserve that the leader can meet.
- It's sold to the leader at that price if the reserve is met, and otherwise it's no sale.

## What's only tested
- That each bid and verdict reaches its lot, that every lot does end, and that the notices say what happened. Generated sales are compared with a simple model.
- That a slow service, disk or reader of the notices doesn't make a bid late, that prices are combined, and that a maximum isn't shown or sent to the approval service.
- That a replay gives the same result, and that nothing announced is lost in a kill, a power cut or a disk failure. A replay also checks at run time that it reaches each recorded result.

test/burst.py runs the built program on 50,000 bids for 1,000 lots. In a run by hand with 100,000 lots and a million bids in about ten seconds, a bid was stamped within 1 ms of being sent at the median and 60 ms at worst, and the worker used 360 MB. The backlog is kept in memory with no limit, so feed it from a front end that you trust.
