// What staff can tell the worker to do, as it's sent and as it's logged.
import json { Json }

pub type Order = pause(SaleOrder) | resume(SaleOrder)

// `id` is the sender's own reference.
pub data SaleOrder { id: Text }

pub Order is Json { tag = :member("order") }
