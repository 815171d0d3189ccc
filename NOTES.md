# Notes

## Open questions
1. **What if the approval service never answers for a bid?** The spec wants every lot to end, but none while a timely bid is being checked. Giving up would let an outage pick the winner, so the worker keeps asking, and that lot stays open until it gets a yes or a no.
2. **Should bidders get back the time that a slow check took?** An extension counts from the bid's arrival, so that the backlog can't change who wins. If a check takes longer than the extension, a rival may only hear of the bid when it's too late to answer it. So choose an extension that's well above the service's delay, including the wait for one of the `--checks`. The alternative is to extend from when the bid is announced, which lets the delay move the close.
3. **Should the clock stop while the worker is down, or once its input has ended?** It doesn't. Lots close at their times, on the bids that had arrived. A front end that crashes looks like one that has finished. The alternative is to stop the worker unless the input ends with a line that says so.
5. **What if the system's clock is changed during a sale?** The worker believes it. A jump forward closes lots at once and for good, and a jump back keeps them open longer. The alternative is to count from the worker's start, and so ignore corrections too.
6. **Should a worker refuse a log whose last line is damaged?** That looks the same as a crash's unfinished write, so it drops the line and carries on, though a failing disk could lose an announced bid that way. Nor can it tell that whole lines are missing from the end. Refusing would need a person after some crashes.
7. **Does the front end authenticate bidders, and show each only their own answers?** The worker assumes so. Anyone who can bid under the leader's name can probe their maximum, since a lower one is `too_low` and changes nothing.

## Rules that must always hold
1. A lot never closes while a bid that came in time is still being checked, and never before its closing time.
2. How long the checks take, and the order that they come back in, never change the winner, the price or the closing time.
3. The highest accepted maximum leads. Of equal ones, the one that arrived first leads.
4. The price never falls, and nobody is asked for more than their maximum.
5. A bidder who wasn't approved never changes a lot.
6. Every lot ends once, with a winner or no sale, and nothing changes it afterward.
7. Whatever the worker has announced is in the log, and replaying the log gives the same result.
8. The notices give away no more of a maximum or a reserve than bidding has to. A contest shows the loser's maximum, and the winner's only if it's less than an increment above that. A reserve shows only once the leader's maximum reaches it.
9. A verdict settles only the bids of the bidder and lot that the service was asked about.
10. Every bid that's waiting for a verdict has a check under way or still to come, also after a restart.
11. The service never has more than `--checks` calls from the worker at once.

## Other rules
- A bid's stamp is when the worker read its line. Stamps follow the system's clock, but never go backward. Bids with the same stamp keep their order in the input.
- A bid is in time if its stamp is before the closing time, as extended by the bids ahead of it. One stamped exactly at the close is late.
- Every accepted bid extends the close, even one that's outbid at once or only raises the leader's maximum. A refused bid doesn't, and there's no limit on extensions.
- The first bid has to reach the opening price, and pays that. Any later rival has to reach `next_bid`, which is the price plus its increment, even if less would beat the leader's maximum.
- A leader can raise their maximum by any amount, which leaves the price alone unless it now meets the reserve. They can't repeat or lower it (`too_low`).
- A bid with several faults is `late` before it's `declined`, and `declined` before it's `too_low`.
- Bids by one bidder on one lot that are waiting at the same time share one check, with one call at a time, also after a restart. Its verdict settles all of them that are waiting when it comes back, and a later bid gets a new check. Each bid keeps its own place in line, `received` and `answer`.
- When a try fails, each bid that's waiting for it gets a `delayed`, unless it has had one in this run.
- `--checks` limits the calls under way, and a check that's pausing doesn't count. Retries use at most half of it, rounded up. First tries may use all that's free, and don't wait while any is.
- First tries start in order, and so do retries. When either could have a free call, they take turns, so neither is put off forever.
- A check is retried no sooner than 1 s after it failed, and at most `--checks` retries start in any one second. A restart begins every check with a first try.
- Ids needn't be unique, and a bid that's sent twice is two bids. Sending again one that wasn't `received` is safe, but it gets a new stamp.
- The notices do show that a lot has a reserve that isn't met, and whether a leader's new bid raised their maximum.
- An `invalid` notice doesn't say where in the line the mistake is, since that would show how many digits the maximum has.
- `closed_at` is the lot's final closing time, even if a slow check made the notice come later.
- A lot's ending replaces a price notice that hasn't been printed yet.
- A worker that restarts prints the log's `received`, `answer`, `sold` and `no_sale` notices again, and the price of each open lot, as `replay` does. A reader can tell repeats by their type, lot and number.
- The worker exits when the last lot ends, and doesn't read bids sent after that. It also stops if its input, its output or its log fails. After a signal or a failure of its input, it first logs and acknowledges the bids that it has read. A signal gives it 30 s for that.
- The log holds the maximums and the reserves, so only its owner can read it. `open` never replaces a file, and only one worker can use a log at a time.
- A damaged line is taken for a crash's unfinished write, and is dropped with a warning, only if the start of no later line can be read. Any other damaged log is refused, and left as it is.
