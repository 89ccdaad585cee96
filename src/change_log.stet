// Says in the log who made each change to a history.
import server/db { Tx }
import ./access { Keeper }

// `entry` is the list in which the change's number is found.
pub table Kind | entry: Str {
  deposit      | "deposit"
  void         | "deposit"
  withdrawal   | "withdrawal"
  surrender    | "withdrawal"
  valuation    | "valuation"
}

// The line is written only if `tx` commits.
pub fn add(edit tx: Tx, keeper: Keeper, kind: Kind, number: Int) {
  name = keeper.read_name(edit tx)
  tx.log_after_commit(
    "saved: {kind.name} contract {keeper.contract.id} {kind.entry} {number} by {name} {keeper.staff_id}"
  )
}
