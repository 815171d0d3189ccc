// The terms of a sale, as the auction house writes them. They don't change once bidding has begun.
import json { Json }
import time

// Money, in the currency's smallest unit. The bound keeps a price plus an increment within what
// every JSON reader holds exactly.
pub type Amount = Int where 1 <= it <= 1_000_000_000_000_000
pub type Name = Text where not it.is_empty(), "can't be empty"

// A row of the table of increments. It applies to prices from `from` up to the next row's.
pub data Increment { from: Int, step: Amount }

pub type Increments = List<Increment>
  where it.size > 0 and it[0].from == 0 and every i in 1..it.size { it[i - 1].from < it[i].from },
    "must start from 0, with each row from a higher price than the last"

pub type Extension = time.Seconds where it >= 0s, "can't be negative"

// What all the lots of a sale have in common.
pub data Rules { increments: Increments, extension: Extension }

// `reserve` is the seller's secret minimum.
pub data Listing { id: Name, opening: Amount, reserve: Amount? = none, closes_at: Moment }

pub type Listings = List<Listing> where has_unique_ids(it), "must each have an id of their own"

pub data Sale { rules: Rules, lots: Listings }

pub Sale is Json { is_saved = true }
pub Rules is Json { extension as "extension_seconds" }

fn has_unique_ids(lots: [Listing]) -> Bool { Set.of(lots.map(lot => lot.id)).size == lots.size }

// Returns how much it takes to beat this amount.
pub fn Rules.step_at(self, amount: Amount) -> Amount {
  // It's the step of the last row that starts at or below the amount.
  claim any i in 0..@increments.size {
    result == @increments[i].step
      and @increments[i].from <= amount
      and every later in i + 1..@increments.size { amount < @increments[later].from }
  }

  row = @increments.find_last_where(row => row.from <= amount) else panic("the first row is from 0")
  @increments[row].step
}
