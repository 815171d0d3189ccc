# Reviews

## 2027-01-08, of commit 41b0976
I found no bug in the rules of bidding, the orders or replay. There's one in the steps for recovering from an outage, and two small ones in messages.

### What I tried, with the built program
- 400 random sales with ties, reserves, all five orders, slow and failing checks, kills, signals and `--paused-since`. About 20,000 outcomes and every ending matched a model of my own, and each run's logged notices matched the replay.
- Odd input: bad amounts, repeated fields, control characters, CRLF, a 100 MB id, years 0 and 9999, and a sale with no lots. No `invalid` notice showed an amount that was sent.
- A service with a path and a query, with bad bodies and statuses, and with dropped and trickling responses.
- A log cut or damaged at each byte, reached by links, out of room, or removed or replaced in use. Streams that were closed, full, unread or piped back in.
- A million lots, 1,000 checks at once, and 200,000 lowerings, decisions or pauses. The slowest work was 14 s, for 20,000 repeats of a `decide` on 200,000 late bids.

I didn't try HTTPS, a power cut or a jump of the clock.

### Bugs, worst first
1. **Following README.md's "After an outage" can close the overdue lots for good.**
   - Input: a log with 300,000 bids, whose worker is killed before the close. After the close, make the first restart with `--paused-since`. It's killed (SIGKILL) 0.3 s in, before it has printed anything. Restart again without the option, as "Leave the option out of later restarts" says.
   - Right: the sale stays paused until a `resume`. README.md says that the sale "begins paused" and that "a pause outlasts a restart", and doesn't say to wait for the pause's notice before dropping the option.
   - Got: the lot was `sold` at once, with exit code 0 and no warning. With a kill at 3 s, or SIGTERM at 0.3 s, it stayed paused.
2. **A line with a repeated field loses its `id`, and such an order is judged as a bid.**
   - Input: `{"id":"o1","order":"lower_reserve","lot":"A","reserve":80,"reserve":70}`.
   - Right: an `invalid` with `"id":"o1"` (README.md: "`id` if it has one"), and a reason about orders (NOTES.md: "A line with an `order` and no `max` is judged as an order").
   - Got: `{"type":"invalid","line":1,"reason":"may only have the fields id, lot, bidder and max"}`. A bid with `max` twice loses its `id` too.
3. **A `delayed` notice gives the wrong timeout.**
   - Input: `--timeout 500ms`, and a service that sends its headers and then trickles the body.
   - Right: 500 ms, or no figure. The default is 30 s.
   - Got: "the call's timeout (10 s by default) ran out". The try itself ended on time.

### For the owner to decide
These follow from README.md or NOTES.md, but could hurt a user. I saw each happen. Lots open at 50, with steps of 5. In 1 and 2 they close at 4 s, with an extension of 3 s.

1. **One slow check keeps a whole lot's bidders in the dark, even for a bid that can't count.** Ann bids 100. Mallory, whom the service takes 6 s to decline, bids 1, and then Bo bids 150. Ann hears that she's outbid only as Bo wins at 105. Without Mallory's bid, she hears in 0.1 s, raises and wins at 155. So an accomplice can silence a rival. Should a bid under the opening price wait for a check, and should the time spent waiting extend the close?
2. **Other lots' checks cause the same delay.** One slow bidder on 64 other lots held up Bo's answer for 6 s. Behind 640 failing checks, his own retry took 10.5 s. Both are past the close.
3. **Losing the log's last line undoes what was announced.** I withdrew a lot, killed the worker and changed one byte of the last line. The restart sold that lot, with only a warning of an "unfinished" line. With the line removed, there was no warning.
4. **A mistyped lowering can't be put right.** With a reserve of 20000 and Ann's maximum at 100, staff send 18 and then 18000. The second has `no_effect`, and she wins at 50 unless they withdraw the lot. Should a reserve below the opening price be refused?
5. **Lowering in steps takes the leader's whole maximum.** Against Ann's 137, lowering from 200 by ones showed `"reserve":137`, and sold at 137.
6. **The service's speed can pick the winner if its verdict changes.** It approves Ann's first call and declines her second. She bids 100, and 0.5 s later Bo bids 200 and she bids 300. If it answers at once, Bo wins at 105. If it takes 1 s, her bids share the first check, and she wins at 205.
7. **A `done` lowering that leaves the reserve unmet has no `reserve`,** though the ticket asks for it. That's the open question in NOTES.md.
8. **A leader can keep a lot open for free.** Each raise of 1 extended the close, and Ann still paid 50.
9. **The front end has to be trusted, and to stay up.** A bid of 100 under Ann's name was `too_low` and one of 101 `leading`, which shows her maximum. If the input ends, as it does when a front end crashes, lots close as usual with exit code 0.
