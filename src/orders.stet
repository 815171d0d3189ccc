// What staff can tell the worker to do, as it's sent and as it's logged.
import json { Json }
import ./sale { Amount, Name }

pub type Order =
  | decide(Decision)
  | pause(SaleOrder)
  | resume(SaleOrder)
  | withdraw(LotOrder)
  | lower_reserve(Lowering)

// `id` is the sender's own reference.
pub data SaleOrder { id: Text }
pub data LotOrder { id: Text, lot: Text }
pub data Decision { id: Text, lot: Text, bidder: Name, approved: Bool }
pub data Lowering { id: Text, lot: Text, reserve: Amount }

pub Order is Json { tag = :member("order") }

pub fn Order.lot(self) -> Str? {
  match self {
    :decide(Decision { lot, .. })
      | :withdraw(LotOrder { lot, .. })
      | :lower_reserve(Lowering { lot, .. }) => lot
    :pause(_) | :resume(_) => none
  }
}
