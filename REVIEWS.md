# Reviews

## 2027-01-08, of commit 41b0976
I found no bug in the rules of bidding, the orders or replay. There's one in the steps for recovering from an outage, and two small ones in messages.

### What I tried, with the built program
- 400 random sales with ties, reserves, all five orders, slow and failing checks, kills, signals and `--paused-since`. About 20,000 outcomes and every ending matched a model of my own, and each run's logged notices matched the replay.
- Odd input: bad amounts, repeated fields, control characters, CRLF, a 100 MB id, years 0 and 9999, and a sale with no lots. No `invalid` notice showed an amount that was sent.
- A service with a path and a query, with bad bodies and statuses, and with dropped and trickling responses.
- A log cut or damaged at each byte, reached by links, out of room, or removed or replaced in use. Streams that were closed, full, unread or piped back in.
- A million lots, 1,000 checks at once, and 200,000 lowerings, decisions or pauses. The slowest work was 14 s, for 20,000 repeats of a `decide` on 200,000 late bids.

I didn't try HTTPS, a power cut or a jump of the clock.

### Bugs, worst first
1. **Following README.md's "After an outage" can close the overdue lots for good.**
   - Input: a log with 300,000 bids, whose worker is killed before the close. After the close, make the first restart with `--paused-since`. It's killed (SIGKILL) 0.3 s in, before it has printed anything. Restart again without the option, as "Leave the option out of later restarts" says.
   - Right: the sale stays paused until a `resume`. README.md says that the sale "begins paused" and that "a pause outlasts a restart", and doesn't say to wait for the pause's notice before dropping the option.
   - Got: the lot was `sold` at once, with exit code 0 and no warning. With a kill at 3 s, or SIGTERM at 0.3 s, it stayed paused.
2. **A line with a repeated field loses its `id`, and such an order is judged as a bid.**
   - Input: `{"id":"o1","order":"lower_reserve","lot":"A","reserve":80,"reserve":70}`.
   - Right: an `invalid` with `"id":"o1"` (README.md: "`id` if it has one"), and a reason about orders (NOTES.md: "A line with an `order` and no `max` is judged as an order").
   - Got: `{"type":"invalid","line":1,"reason":"may only have the fields id, lot, bidder and max"}`. A bid with `max` twice loses its `id` too.
3. **A `delayed` notice gives the wrong timeout.**
   - Input: `--timeout 500ms`, and a service that sends its headers and then trickles the body.
   - Right: 500 ms, or no figure. The default is 30 s.
   - Got: "the call's timeout (10 s by default) ran out". The try itself ended on time.

### For the owner to decide
These follow from README.md or NOTES.md, but could hurt a user. I saw each happen. Lots open at 50, with steps of 5. In 1 and 2 they close at 4 s, with an extension of 3 s.

1. **One slow check keeps a whole lot's bidders in the dark, even for a bid that can't count.** Ann bids 100. Mallory, whom the service takes 6 s to decline, bids 1, and then Bo bids 150. Ann hears that she's outbid only as Bo wins at 105. Without Mallory's bid, she hears in 0.1 s, raises and wins at 155. So an accomplice can silence a rival. Should a bid under the opening price wait for a check, and should the time spent waiting extend the close?
2. **Other lots' checks cause the same delay.** One slow bidder on 64 other lots held up Bo's answer for 6 s. Behind 640 failing checks, his own retry took 10.5 s. Both are past the close.
3. **Losing the log's last line undoes what was announced.** I withdrew a lot, killed the worker and changed one byte of the last line. The restart sold that lot, with only a warning of an "unfinished" line. With the line removed, there was no warning.
4. **A mistyped lowering can't be put right.** With a reserve of 20000 and Ann's maximum at 100, staff send 18 and then 18000. The second has `no_effect`, and she wins at 50 unless they withdraw the lot. Should a reserve below the opening price be refused?
5. **Lowering in steps takes the leader's whole maximum.** Against Ann's 137, lowering from 200 by ones showed `"reserve":137`, and sold at 137.
6. **The service's speed can pick the winner if its verdict changes.** It approves Ann's first call and declines her second. She bids 100, and 0.5 s later Bo bids 200 and she bids 300. If it answers at once, Bo wins at 105. If it takes 1 s, her bids share the first check, and she wins at 205.
7. **A `done` lowering that leaves the reserve unmet has no `reserve`,** though the ticket asks for it. That's the open question in NOTES.md.
8. **A leader can keep a lot open for free.** Each raise of 1 extended the close, and Ann still paid 50.
9. **The front end has to be trusted, and to stay up.** A bid of 100 under Ann's name was `too_low` and one of 101 `leading`, which shows her maximum. If the input ends, as it does when a front end crashes, lots close as usual with exit code 0.

## 2027-01-08, a second review, of commit 5ad33e3
The code is the same as above, so I looked elsewhere. I found two ways for one lot's bids to change who wins another, both with very large input, and one wrong message. I found no lost data.

### What I tried, with the built program
- HTTPS: good and untrusted certificates, the TLS helper killed or missing, and 1,000 checks with 1,024 open files. IPv6, odd URLs, 1xx, redirects, gzip, chunks, and checks of 70 s.
- 60 logs from workers built at 2ee55d6 and 6e09a1d, and killed. Each replayed to the same bytes, and ran to its end.
- A failure at each of a run's seven syncs, and a slow sync. All that was announced was in the log.
- 25 workers that took turns on one pipe, each ended by SIGTERM. All 300,000 bids were logged once, in order. None of 6,400 replays beside a busy worker failed.
- 1.5 million bids on one processor, after which a bid was still stamped within 1 ms.
- Odd terms (offsets, a leap second, huge and fractional extensions), odd names, deeply nested JSON, a log that's ahead of the clock, a terminal, a socket, `nohup` and SIGSTOP.

I didn't cut the power or move the real clock.

### Bugs, worst first
1 and 2 use this sale, with the default options. Lots A and B open at 50, with steps of 5 and an extension of 3 s, and close at 3 s. A third lot stays open longer. The service approves everyone in 50 ms. On A, Ann bids 100 at once, Bo bids 200 at 2.5 s, and Ann bids 300 as soon as she hears of it.

The right result is that she wins at 205, as she does when B is quiet. SPEC.md says that the worker's own backlog mustn't decide the winner, and README.md that one lot's repeated bids "don't change who wins another".

1. **A leader with a very long name makes later bids on that lot slow, and stalls the whole sale.**
   - Input: at the start, a bidder whose name is 10,000,000 letters bids 60 on B. At 2 s, bidder `x` sends 2,000 bids of 1 on B.
   - Got: Bo's answer took 9.6 s, Ann's raise was `late`, and Bo won at 105. A name of 1,000,000 letters and 20,000 bids did the same, in 6 s. One of 100,000 did no harm, and nor did an `id` of 1,000,000.
   - The cost comes back at each replay. With the longest name and 20,000 bids, `replay` took 101 s. With a short name it took 0.04 s.
2. **Enough repeats of one bid change who wins another lot.**
   - Input: at 1.7 s, send `{"id":"x60","lot":"B","bidder":"x","max":60}` 2,000,000 times.
   - Got: Bo's check didn't start for 3.5 s, Ann's raise was `late`, and Bo won at 105, with no warning. With 1,000,000 she heard in 1.9 s, and won. README.md warns only of the memory that a backlog takes.
3. **A URL with a password is refused for a false reason.**
   - Input: `--approval` with an http URL that has `user:password@` before its host.
   - Right: use it, or say that it can't have a user name.
   - Got: "--approval must be an http or https URL", which it is. One with a `#fragment` gets the same.

### For the owner to decide
These follow from README.md or NOTES.md, or neither mentions them, but they could hurt a user. I saw each happen. 1 and 2 use the sale above.

1. **A withdrawn lot's checks go on, and can change who wins another lot.** B's bidders take 1 s each to check. At 0.3 s, one bids on B, staff withdraw it, and 640 more bid. At 1.3 s B was `withdrawn` and those bids were `late`, yet the service got 577 more calls about them. Bo's answer took 8 s, and he won at 105. Should a check that no bid is waiting for be dropped, as a decided one is?
2. **A slow disk can pick the winner.** One sync of the log took 4 s as Bo bid. His check waited for it, Ann's raise was `late`, and he won at 105. README.md's advice on choosing an extension only counts the service's delay.
3. **A mistyped `--paused-since` can't be put right.** On a log with no bids yet, I gave last year's date. A restart with the right time had `no_effect`, and the `resume` moved the close a year on. Only a withdrawal ends a lot sooner. With bids, a mistake reaches back only to the log's latest one.
4. **Pausing late in an outage forfeits the lost time.** A lot closes at 3 s, bidders are cut off at 0.5 s, and staff pause at 2.9 s. A restart with `--paused-since` 0.5 s had `no_effect`, and the lot sold 0.1 s after the `resume`.
5. **A worker that's frozen closes lots as it wakes,** before anyone can use `--paused-since`. I stopped it (SIGSTOP) from 0.5 s to 2.5 s, across a close at 2 s. Bo's 200, sent at 0.5 s, was `late`, and Ann won at 50.
6. **A lot can go unsold though a bid met its reserve.** The reserve is 103, with steps of 5. Ann bids 100 and Bo 95, so `next_bid` is 105. Cy's 104 beats both Ann and the reserve, but was `too_low`, and it was `no_sale`.
7. **Any 2xx is final, and `Retry-After` is ignored.** A 202 with `{"approved":false,"status":"pending"}` declined the bid. A 429 that asked for 60 s was retried each second.
8. **tmp/main doesn't run alone.** Copied without the `stet-tls-…` file that's built beside it, `run` exits with 101. README.md mentions neither.
