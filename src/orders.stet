// What staff can tell the worker to do, as it's sent and as it's logged.
import json { Json }

pub type Order = pause(SaleOrder) | resume(SaleOrder) | withdraw(LotOrder)

// `id` is the sender's own reference.
pub data SaleOrder { id: Text }
pub data LotOrder { id: Text, lot: Text }

pub Order is Json { tag = :member("order") }

pub fn Order.lot(self) -> Str? {
  match self {
    :withdraw(LotOrder { lot, .. }) => lot
    :pause(_) | :resume(_) => none
  }
}
