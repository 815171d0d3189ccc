# Notes

## Open questions
1. **What if the approval service never answers for a bid?** The spec wants every lot to end, but none while a timely bid is being checked. Giving up would let an outage pick the winner, so the worker keeps asking, and that lot stays open until it gets a yes or a no.
2. **Should bidders get back the time that a slow check took?** An extension counts from the bid's arrival, so that the backlog can't change who wins. If a check takes longer than the extension, a rival may only hear of the bid when it's too late to answer it. So choose an extension that's well above the service's delay.
3. **Should the clock stop while the worker is down, or once its input has ended?** It doesn't. Lots close at their times, on the bids that had arrived.

## Rules that must always hold
1. A lot never closes while a bid that came in time is still being checked, and never before its closing time.
2. How long the checks take, and the order that they come back in, never change the winner, the price or the closing time.
3. The highest accepted maximum leads. Of equal ones, the one that arrived first leads.
4. The price never falls, and nobody is asked for more than their maximum.
5. A bidder who wasn't approved never changes a lot.
6. Every lot ends once, with a winner or no sale, and nothing changes it afterward.
7. Whatever the worker has announced is in the log, and replaying the log gives the same result.
