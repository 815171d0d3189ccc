// What one bid, or a lower reserve, does to one lot. The only time that it knows is their arrival,
// so nothing here can depend on how long a check took.
import ./sale { Amount, Listing, Name, Rules }

// `id` is the sender's own reference, and `at` is when the bid arrived. That's its stamp in the
// log, and its time on the countdown once it has reached its lot.
pub data Bid { id: Text, bidder: Name, max: Amount, at: Moment }

pub type Outcome = leading | outbid | too_low | declined | late

pub fn Outcome.is_accepted(self) -> Bool { self is :leading | :outbid }

// Every later standing shares the leader's bid, whose id may be too long to keep copying.
pub type Lead { pub readonly bid: Frozen<Bid>, pub readonly price: Amount }
  claim @price <= @bid.max

// `reserve` is the one in force. The listing's is only what it starts as.
pub data Standing {
  lead: Lead? = none,
  reserve: Amount?,
  closes_at: Moment,
  is_withdrawn: Bool = false,
}

pub Lead is Equal

pub fn Standing.new(listing: Listing) -> Standing {
  Standing { reserve: listing.reserve, closes_at: listing.closes_at }
}

pub fn Standing.is_late(self, time: Moment) -> Bool { time >= @closes_at or @is_withdrawn }

pub fn Standing.is_reserve_met(self) -> Bool {
  // A seller never loses a sale to a leader who had offered enough, or sells to one who hadn't.
  claim result == ((@lead?.bid.max else 0) >= (@reserve else 0))

  reserve = @reserve else return true
  @lead is some(lead) and lead.bid.max >= reserve
}

// The least that anyone but the leader can bid.
pub fn Standing.next_bid(self, rules: Rules, listing: Listing) -> Int {
  claim result
    == if @lead is some(lead) { lead.price + rules.step_at(lead.price) } else { listing.opening }

  lead = @lead else return listing.opening
  lead.price + rules.step_at(lead.price)
}

// Returns how the lot stands after this bid, and what became of the bid.
pub fn Standing.place(
  self,
  rules: Rules,
  listing: Listing,
  bid: Bid,
  is_approved: Bool,
) -> (Standing, Outcome) {
  spec is_in_time = bid.at < @closes_at and not @is_withdrawn

  // A bid counts exactly when it's in time, approved and high enough. Any other changes nothing.
  claim result.1.is_accepted()
    == (is_in_time
      and is_approved
      and if @lead is some(lead) and lead.bid.bidder == bid.bidder {
        bid.max > lead.bid.max
      } else {
        bid.max >= @next_bid(rules, listing)
      })

  claim if not result.1.is_accepted() { result.0 == self }
  claim result.0.is_withdrawn == @is_withdrawn and result.0.reserve == @reserve

  // A bid with several faults is late before it's declined, and declined before it's too low.
  claim (result.1 is :late) == not is_in_time
  claim (result.1 is :declined) == (is_in_time and not is_approved)
  claim (result.1 is :too_low) == (is_in_time and is_approved and not result.1.is_accepted())

  // It leaves others the whole extension from its arrival, and no more.
  claim if result.1.is_accepted() {
    result.0.closes_at == max(@closes_at, bid.at + rules.extension)
  }

  // It only takes the lead with a higher maximum, so a tie stays with the earlier bid.
  claim if result.1.is_accepted() {
    result.0.lead is some(now)
      and if @lead is some(was) and bid.max <= was.bid.max {
        result.1 is :outbid and now.bid == was.bid
      } else {
        result.1 is :leading and now.bid == bid
      }
  }

  // The price is what it takes to beat the runner-up, or the reserve if that's higher and the
  // leader can meet it.
  claim if result.1.is_accepted() and result.0.lead is some(now) {
    now.price
      == if @reserve is some(reserve) and reserve <= now.bid.max {
        max(reserve, contested_price(@lead, bid, rules, listing))
      } else {
        contested_price(@lead, bid, rules, listing)
      }
  }

  // The price never falls.
  claim if @lead is some(was) { result.0.lead is some(now) and now.price >= was.price }

  if @is_late(bid.at) { return (self, :late) }
  if not is_approved { return (self, :declined) }

  closes_at = max(@closes_at, bid.at + rules.extension)
  match @lead {
    some(was) if was.bid.bidder == bid.bidder => {
      if bid.max <= was.bid.max { return (self, :too_low) }
      (Standing { ..self, lead: @lead_at(was.price, Frozen.of(bid)), closes_at }, :leading)
    }
    _ if bid.max < @next_bid(rules, listing) => (self, :too_low)
    none =>
      (Standing { ..self, lead: @lead_at(listing.opening, Frozen.of(bid)), closes_at }, :leading)
    some(was) if bid.max > was.bid.max =>
      (Standing { ..self, lead: @lead_over(was.bid, Frozen.of(bid), rules), closes_at }, :leading)
    some(was) => (Standing { ..self, lead: @lead_over(bid, was.bid, rules), closes_at }, :outbid)
  }
}

spec fn contested_price(lead: Lead?, bid: Bid, rules: Rules, listing: Listing) -> Int {
  was = lead else return listing.opening
  if was.bid.bidder == bid.bidder { return was.price }
  lower = if bid.max < was.bid.max { bid.max } else { was.bid.max }
  min(lower + rules.step_at(lower), max(bid.max, was.bid.max))
}

// Returns how the lot stands with this reserve, or none if the order has no effect.
pub fn Standing.with_lower_reserve(self, amount: Amount, at: Moment) -> Standing? {
  // It's done exactly when it's in time, and the amount is below a reserve that isn't met.
  claim (result is not none)
    == (at < @closes_at
      and not @is_withdrawn
      and @reserve is some(reserve)
      and (@lead?.bid.max else 0) < reserve
      and amount < reserve)

  // It never changes the leader or the closing time.
  claim if result is some(now) {
    now == Standing { ..self, lead: now.lead, reserve: amount } and now.lead?.bid == @lead?.bid
  }

  // The price only moves up to the new reserve, and only if the leader can meet that.
  claim if result is some(now) and @lead is some(was) {
    now.lead?.price == if was.price < amount <= was.bid.max { amount } else { was.price }
  }

  reserve = try @reserve
  if @is_late(at) or @is_reserve_met() or amount >= reserve { return none }
  lowered = Standing { ..self, reserve: amount }
  Standing { ..lowered, lead: @lead.map(lead => lowered.lead_at(lead.price, lead.bid)) }
}

// The leader pays one increment more than the runner-up's maximum, or all that they can.
fn Standing.lead_over(self, runner_up: Bid, leader: Frozen<Bid>, rules: Rules) -> Lead {
  @lead_at(min(runner_up.max + rules.step_at(runner_up.max), leader.max), leader)
}

// A leader who can meet the reserve pays at least that.
fn Standing.lead_at(self, price: Amount, bid: Frozen<Bid>) -> Lead {
  require price <= bid.max

  if @reserve is some(reserve) and price < reserve <= bid.max {
    return Lead { bid, price: reserve }
  }

  Lead { bid, price }
}
