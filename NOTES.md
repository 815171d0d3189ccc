# Notes

## Rules that must always hold
1. A lot never closes while a bid that came in time is still being checked. Only a withdrawal ends it before its closing time, and a bid behind that isn't in time.
2. Given the same verdicts, how long the checks take, and the order that they come back in, never change the winner, the price, the closing time, or what a pause, a resume, a withdrawal or a `lower_reserve` does.
3. The highest accepted maximum leads. Of equal ones, the one that arrived first leads.
4. The price never falls, and nobody is asked for more than their maximum.
5. A bidder who wasn't approved never changes a lot.
6. Every lot ends once, with a winner, no sale or a withdrawal, and nothing changes it afterward.
7. Whatever the worker has announced is in the log, orders included, and a replay or a restart gives the same result.
8. The notices give away no more of a maximum or a reserve than bidding has to. A contest shows the loser's maximum, and the winner's only if it's less than an increment above that. A reserve shows only once the leader's maximum reaches it, even in a `lower_reserve` notice. No `invalid` or `delayed` notice gives away anything of a maximum or a reserve.
9. A verdict settles only the bids of the bidder and lot that the service was asked about, or that staff named. Once staff have decided a check, its answer or failure reaches no bid, not even a later one.
10. Every bid that's waiting for a verdict has a check under way or still to come, also after a restart. Once every bid that shares a check has been answered, no new try of it starts.
11. The service never has more than `--checks` calls from the worker at once.
12. A pause neither costs nor gains a lot any countdown. Winners and prices are those of the same sale with the paused time cut out.
13. A lot never sells for less than the last reserve that was set for it.
14. Lowering a reserve never changes the answer to a bid that arrived before it.

## Other rules
These are the ones that neither SPEC.md nor README.md gives.

### Time
- A bid's stamp is when the worker read its line. Stamps never go backward, and bids with the same stamp keep their order in the input.
- The worker believes the system's clock. A jump forward closes lots at once and for good, and a jump back keeps them open longer.
- A bid is in time if its stamp is before the closing time, as extended by the bids ahead of it. One stamped exactly at the close is late.
- Every accepted bid extends the close, even one that's outbid at once or only raises the leader's maximum. A refused bid doesn't, and there's no limit on extensions.

### Input
- Ids needn't be unique, and a bid or an order that's sent twice counts twice, each time with a new stamp.
- A line with an `order` and no `max` is judged as an order, and any other as a bid. One that repeats a field is `invalid`.
- An `invalid` line gets no number. Its notice has the line's `id` if the line is a JSON object with exactly one, and that's text. It doesn't say where in the line the mistake is, since that would show how many digits a maximum or a reserve has.
- The limit on a `bidder`'s length is for new bids, and not for a log or a `decide`. It's the reason given only if the bid has no other fault.

### Checks
- When a try fails, each bid that's waiting for it gets a `delayed`, unless it has had one in this run. If the time ran out, its reason says so with no figure, unless the service had sent a 4xx or a 5xx, which it names instead.
- First tries start in order, and a restart begins every check with one. When either a first try or a retry could have a free call, they take turns.
- If a reused connection closes with no response, the call is sent again at once, and both count as one try. So a service that drops calls can see two within a second.
- A call that's under way when its check ends runs to its end and counts toward `--checks`. A later bid's check may start beside it.

### Orders
- Orders are numbered as they arrive, so the notice of one that waits its turn can follow those of later orders.
- A `decide` can't change a verdict that a bid already has, even if that bid hasn't been answered yet.
- A reserve can be lowered again until it's met, even to below the opening price. A lowering that leaves it unmet causes no `price` notice.
- `--paused-since` can't go back before any logged order, even one that had `no_effect`, or before the time that the worker closed a lot, which a slow check makes later than its `closed_at`. It adds nothing to a finished sale.

### Notices
- A bid with several faults is `late` before it's `declined`, and `declined` before it's `too_low`.
- The notices do show that a lot has a reserve that isn't met, and whether a leader's new bid raised their maximum.
- During a pause, `closes_at` leaves out that pause, so it may be in the past.
- `closed_at` is the lot's final closing time, even if a slow check made the notice come later.
- A lot's ending replaces a `price` that hasn't been printed yet.

### Stopping and restarting
- The countdown runs on after the input ends, and lots close on the bids that had arrived. A paused worker keeps running then, so to resume the sale, stop it and start another.
- The worker doesn't read bids or orders that are sent after the last lot ends.
- After a signal or a failure of its input, the worker logs the bids and orders that it has read, and prints their notices so far, before it stops. A signal gives it 30 s for that.
- A restart prints what `replay` does, which is the log's `received`, `answer`, `order`, `sold`, `no_sale` and `withdrawn` notices, and the price of each open lot. A reader can tell repeats by their type, lot and number.

### The log
- The log holds the maximums and the reserves, so only its owner can read it. `open` never replaces a file, and only one worker can use a log at a time.
- A damaged line is taken for a crash's unfinished write, and is dropped with a warning, only if the start of no later line can be read. So a damaged last line is dropped whatever damaged it, and whole lines that are missing from the end go unnoticed. Any other damaged log is refused, and left as it is.
