# auction

This program runs the closing of an online auction, when most of the bids come in at once. It's a worker that sits behind your front end. It reads bids, asks your approval service whether each bidder may bid, and announces each lot's price and winner. It stamps every bid with its time of arrival, and applies a lot's bids in that order, whichever approval comes back first. A log lets it carry on after a crash.

## How bidding works
**A bid is a secret maximum:** the most that the bidder will pay. The highest maximum leads, and of two equal ones the earlier leads. The visible price rises only as far as it takes to beat the runner-up.

- The first bid has to reach the lot's opening price, which then becomes the price.
- A rival has to bid at least the price plus one increment, even if less would beat the leader. The price then goes to one increment above the lower of their two maximums, but never above the higher one.
- The leader can raise their maximum by any amount without bidding against themselves. They can't repeat it or lower it.
- A lot may have a *reserve*, which is the seller's secret minimum. Once the leader's maximum reaches it, the price is at least the reserve. Until then the lot can't sell.
- An accepted bid near the close extends it, so that rivals have time to answer.

Say that a vase opens at 5000, and Ann bids 20000. She leads at 5000. Then Bo bids 12000, where the increment is 1000. Ann still leads, now at 13000.

## The terms of a sale
You describe a sale in a JSON file, called SALE below. The example in the next section has one.

| Field | Meaning |
|-|-|
| `rules.increments` | The table of increments. Each row's `step` applies from its `from` up to the next row's. The first row is from 0, and each later one from a higher amount |
| `rules.extension_seconds` | An accepted bid moves its lot's close to this long after its stamp, if that's later. It may be 0 |
| `lots[].id` | The lot's name, which can't be empty or the same as another's |
| `lots[].opening` | The opening price |
| `lots[].reserve` | The reserve. Leave it out if there's none |
| `lots[].closes_at` | The closing time before any extension, such as `2026-06-01T12:00:00Z` or `2026-06-01T14:00:00+02:00` |

Amounts, here and in bids, are whole numbers of the currency's smallest unit, from 1 to 10^15.

## Running a sale
    auction open SALE LOG            start a sale's log from its terms
    auction run LOG --approval URL   take bids and orders from standard input until every lot has ended
    auction replay LOG               work out the notices again from the log alone

`stet build` writes the program as tmp/main. It needs the `stet-tls-…` file that's built beside it, so copy the two together.

This example runs a whole sale in a few seconds, with a stand-in approval service that stops by itself after a minute. Run it from the top of the project. It needs Python and GNU date.

```sh
stet build
python3 examples/approval.py & sleep 1
soon=$(date -u -d '+3 seconds' +%FT%TZ)
cat > tmp/sale.json <<END
{
  "rules": {
    "increments": [{"from": 0, "step": 500}, {"from": 10000, "step": 1000}],
    "extension_seconds": 5
  },
  "lots": [
    {"id": "vase", "opening": 5000, "closes_at": "$soon"},
    {"id": "desk", "opening": 2000, "reserve": 30000, "closes_at": "$soon"}
  ]
}
END
rm -f tmp/sale.log
tmp/main open tmp/sale.json tmp/sale.log
tmp/main run tmp/sale.log --approval http://127.0.0.1:8700 <<END
{"id": "b1", "lot": "vase", "bidder": "ann", "max": 20000}
{"id": "b2", "lot": "vase", "bidder": "bo", "max": 12000}
{"id": "b3", "lot": "desk", "bidder": "mallory", "max": 90000}
END
tmp/main replay tmp/sale.log
```

Ann's approval comes back after Bo's, and after the listed close. She still wins the vase at 13000. Mallory is declined, so the desk isn't sold.

`run` takes these options:

| Option | Meaning |
|-|-|
| `--approval URL` | The approval service's http or https URL. It can't have a password or a fragment |
| `--checks N` | The most calls to the service at once, which is 64 by default |
| `--timeout DURATION` | The time that each call gets, which is `30s` by default |
| `--paused-since TIME` | Begins with the sale paused, to give back the time that an outage took |

The worker stops early at a signal, or if its input, its output or its log fails. Run it again and it carries on, but read "After an outage" first. The exit code is 0 for success, 1 for invalid terms or a damaged log, 2 for a wrong option, and 3 if a file or a stream can't be used.

## Bids and notices
Each bid is a line of JSON, as in the example. Its `id` is your own reference, which is repeated in its notices. Its `bidder` can have at most 1,000 bytes of UTF-8.

The worker prints notices as lines of JSON, about ten times a second at most. Each has a `type`:

| Type | Fields | Meaning |
|-|-|-|
| `received` | `id`, `lot`, `number`, `at` | The bid is safely in the log. `number` is its place among the lot's arrivals |
| `answer` | `id`, `lot`, `number`, `bidder`, `outcome` | The bid was `leading`, `outbid`, `too_low`, `declined` or `late` |
| `order` | `number`, `id`, `order`, `lot`, `bidder`, `approved`, `outcome`, `at`, `reserve` | The order is in the log, and was `done` or had `no_effect`. `number` is its place among the sale's orders. It has `lot`, `bidder` and `approved` if the order does. Only a `pause` or `resume` that's done has `at`, and only a `lower_reserve` that's done and leaves the reserve met has `reserve` |
| `price` | `lot`, `leader`, `price`, `next_bid`, `is_reserve_met`, `closes_at` | How the lot stands. Changes since the last notice are combined. There's no leader or price until a bid is accepted |
| `sold` | `lot`, `winner`, `price`, `closed_at` | The lot has a winner |
| `no_sale` | `lot`, `closed_at` | It had no accepted bid, or its reserve wasn't met |
| `withdrawn` | `lot` | Staff withdrew it, so it's unsold |
| `delayed` | `id`, `lot`, `number`, `reason` | The bid's check failed, and is being tried again |
| `invalid` | `id` if it has one, `line`, `reason` | That line isn't a bid or an order for this sale |

**The front end must authenticate bidders, and show each only their own answers.** The worker believes the name on a bid, so anyone who can bid under the leader's name can probe their maximum: a lower one is `too_low` and changes nothing. Other people's answers also show who was declined, and when a leader raised their maximum.

NOTES.md has the rules that must always hold, and the finer points.

## Orders from staff
Orders go among the bids on standard input. **The front end must pass on orders from staff alone,** since the worker obeys any that it reads. A `decide`'s notice shows whether a bidder was approved, so keep that for staff too.

    {"id":"o1","order":"decide","lot":"vase","bidder":"ann","approved":false}
    {"id":"o2","order":"pause"}
    {"id":"o3","order":"resume"}
    {"id":"o4","order":"withdraw","lot":"vase"}
    {"id":"o5","order":"lower_reserve","lot":"desk","reserve":25000}

- `decide` gives this verdict to that bidder's bids on that lot that are waiting for one, if any are. Their check isn't tried again, and its answer is ignored. A later bid gets a new check.
- `pause` stops the countdown, but not the bidding or the checks. Bids, withdrawals and lowered reserves count as if they were stamped when it began. A lot whose time had already run out ends as usual. A pause outlasts a restart and the end of the input.
- `resume` moves the other lots' closing times later by the pause's length.
- `withdraw` waits for the bids ahead of it, so one that's stuck needs a `decide`. It has no effect if a bid in its place would be `late`. Otherwise the lot ends unsold, even in a pause, and the bids behind it are `late`.
- `lower_reserve`, or a *lowering*, waits its turn in the same way. It has no effect if a bid in its place would be `late`, if the lot has no reserve or has met it, or if the amount isn't below it. Otherwise that's the reserve from then on. If the leader's maximum reaches it, the price rises to it unless it's already that high, and a `price` shows that it's met. If not, the new reserve is as secret as the old one, so the notice leaves it out.

Whoever lowers a reserve in small steps can find the leader's maximum, and bring the price up to it. The worker doesn't limit that.

## After an outage
The countdown runs on while the worker is down, so a plain restart closes every overdue lot, at once and for good. To give that time back:

1. Restart with the time that bidders were cut off, written like `closes_at`. The sale begins paused, as from then or from the log's latest bid, order or closing if that's later.

       auction run LOG --approval URL --paused-since 2026-06-01T11:58:00Z

2. Wait for the pause's `order` notice, whose `id` is `start`. **A pause is only safe once its notice has been printed.** A restart that stops before then may have written nothing.
3. Send again any bid that had no `received`, and any order that has no notice. A `withdraw` or a `lower_reserve` may only be waiting for its turn, but a second one does no harm.
4. Once bidders are back, send `{"id":"back","order":"resume"}`.

**Give the option at every restart until you've seen your `resume` come back `done`,** and leave it out after that. It has `no_effect` on a sale that's still paused, but pauses one that has resumed.

A restart first repeats the log's notices, which may include an earlier `resume`. So each restart that has the option needs a `resume` of its own. Give that a new `id`, and wait for its notice.

## The approval service
To check a bid, the worker POSTs `{"lot":"vase","bidder":"ann"}` to the approval URL. It asks again until it gets a *verdict*, which is a 2xx with `{"approved":true}` or `{"approved":false}`. One bidder's bids on one lot share a check and its verdict if they're waiting at the same time, also after a restart. A check makes one call at a time, and a bid that comes after its verdict gets a new check.

The worker never gives up on a check while a bid is waiting for it, and starts no new try once none is. It retries after at least 1 s, and a check doesn't count toward `--checks` while it waits for that. Retries use at most half of `--checks`, rounded up, and at most `--checks` of them start in a second, so the other half stays free for new checks, which may use any call that's free.

## Limits
**A delayed answer can change who wins.** An extension counts from a bid's stamp, so if the bid's answer takes longer than that, a rival hears of it too late to respond. Any of these can hold up an answer:

- **A slow check** holds up all the bids behind it on its lot. Staff can `decide` a check that can't wait.
- **A flood of bids or a slow disk** holds up every lot. With an extension of 3 s, 1,000,000 repeats of one bid on another lot changed the winner, and so did one sync of the log that took 4 s.
- **Many slow checks** can fill `--checks`, each for up to `--timeout`, and then every lot's new bids wait. One bidder on that many lots is enough, and with `--checks 1`, so is one slow retry.
- **Bids behind a slow check** are checked until they're answered, even if they turn out to be late. They can fill `--checks` until then.
- **Retries** start oldest first across all lots, so a bid whose first try fails waits behind every other lot's retries. That's about 10 s for 640 that fail at once, and longer if they hang.

So choose an extension that's well above the service's delay, the disk's slowest sync and the time to work through your largest burst, all added together. Choose a `--checks` above the number of slow checks that you expect at once.

**The backlog is kept in memory with no limit,** so feed the worker from a front end that you trust.

**A mistyped `--paused-since` or lowering can't be taken back.** If the time is too early, the `resume` moves the closes too far, and a restart with the right time has no effect. No order raises a reserve, so all that staff can do about one that's too low is to withdraw the lot.

## What's proved
The proofs cover what the worker decides, for any bids, orders and verdicts in any order. They don't cover its input and output, and they don't rule out a panic.

- **Bids count in the order that they arrived.** A lot's leader, price and closing time are what they'd be if each bid had got the same verdict at once. But a slow check can change which verdict a bid gets, since a bidder's waiting bids share one.
- **The leader and the price follow the rules of bidding above.** A bid counts exactly when it's in time, approved and high enough. The price never falls or exceeds the leader's maximum, and a lot never sells for less than the last reserve that was set.
- **A lot waits for its bids.** Unless it's withdrawn, it doesn't close before its time, or while a bid that has reached it is unanswered. It never ends twice, and its result doesn't change afterward.
- **Orders keep their place among the bids.** A withdrawal or a lowering takes its turn right after the bids ahead of it, and changes none of their answers. It's `done` in just the cases given above. A pause neither costs nor gains a lot any time.
- **What's read is recorded as it was sent.** Each line that's read as a valid bid or order is recorded once, with its stamp. The notices that are worked out from those records have the right answers, prices and endings.
- **Those notices keep the secrets.** They show whether a bid was high enough, who won a contest, the loser's maximum, and the winner's if it's less than an increment above that. They show whether a lowering was below the reserve, whether the reserve is met, and its amount once it is. They show no more of a maximum or a reserve, but that's still enough to find the leader's maximum by repeated lowerings, or by bids under their name.
- **Every bid that's waiting for a verdict has a check,** also after a restart. A verdict goes to all the waiting bids of its bidder and lot, and to no others. A check is open only while a bid waits for it, and a reply after that changes nothing.
- **The schedule of calls keeps to `--checks` and the limits on retries,** by its own count and the times that it's given. It loses no try, and never leaves a call free while a first try waits.

The claims are at the top of the functions and types in src/. src/specs/ defines most of the words that they use, and src/proofs/ has the longer arguments. `stet prove` checks them.

## What's only tested
Most of these tests run the real program on a simulated machine, with slow disks, failing checks and crashes. `stet test --scripts` runs them all.

- JSON is read and written correctly, a line's lot is found, and only a clear yes or no from the service is taken for a verdict.
- No lot closes ahead of a bid that has been stamped but hasn't reached it yet. A hung disk or a slow reader of the notices doesn't delay a stamp.
- Each bid is checked under its own bidder's name, every lot does end, and its answers, its latest price and its ending are printed. Generated sales compare those notices with a simple model's.
- A replay gives the same result, and nothing that was announced is lost in a kill, a power cut or a disk failure. The worker stops if its input, its output or its log fails.
- A whole sale has the same answers, winners and prices with its paused time cut out, and the steps after an outage work wherever a restart is cut short.
- The real calls follow the schedule. A retry starts when it may, no try is put off forever, one that no bid is waiting for isn't made, and each bid whose check fails gets one `delayed`.
- Up to several hundred repeated bids, late bids or failed checks on one lot don't change who wins another. Far more can, as "Limits" says.
- No maximum or reserve reaches an `invalid` or `delayed` notice, or the approval service. Nothing checks what the timing of a notice gives away.

Every replay and restart also checks the log as it reads it: each line's checksum and number, that each event can come next, and that the bids lead to each recorded result. It takes a `decide`'s outcome from the log.

## Measurements
These were taken by hand with the built program.

| Load | Result |
|-|-|
| A million bids on 100,000 lots, in about 10 s | A bid was stamped within 1 ms of being sent |
| A restart with a million bids, each with its own check | It used about 770 MB |
| A million bids and as many orders | They took about 24 s, and a restart on their log used 1,000 MB |
| A million lowerings | They took 6 s |

Each `resume` goes through every lot. The scripts in test/ run 50,000 bids and as many orders on 1,000 lots, and check that 10 MB of text in one bid doesn't slow the later ones.
