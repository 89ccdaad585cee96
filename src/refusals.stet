// How each of a history's refusals is worded for the caller.
import error
import ./history { Refusal }

pub fn to_error(refusal: Refusal) -> error.Error {
  match refusal {
    :in_future => error.new(422, "That date is in the future.", code: "in_future")
    :before_issue => error.new(422, "That's before the contract was issued.", code: "before_issue")
    :before_last_withdrawal =>
      error.conflict("A later withdrawal has been recorded.", code: "before_last_withdrawal")
    :before_last_entry =>
      error.conflict("A later deposit or valuation has been recorded.", code: "before_last_entry")
    :needs_valuation =>
      error.conflict("A void has put that day's valuation in doubt.", code: "needs_valuation")
    :over_balance => error.conflict("That's more than the contract holds.", code: "over_balance")
    :history_full => error.conflict("The contract's history is full.", code: "history_full")
    :surrendered => error.conflict("The contract has been surrendered.", code: "surrendered")
    :gross_differs => error.conflict("The account value isn't that gross.", code: "gross_differs")
    :unknown_deposit => error.not_found()
    :deposit_used =>
      error.conflict("A recorded withdrawal depends on that deposit.", code: "deposit_used")
  }
}
