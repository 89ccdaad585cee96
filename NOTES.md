# Notes

## Open questions about the spec
None.

## Rules that must always hold
1. I never get more free than what's left of this contract year's allowance, and I'm not charged
   while some of it is left.
2. A deposit of mine is drawn only after every older one is used up.
3. The free amount, the layer draws and the earnings add up to exactly what I withdraw.
4. Each layer costs me its drawn amount times the rate for its completed years, rounded down to the
   cent.
5. Once a deposit, a void, a withdrawal, a valuation or a surrender is saved, nobody is given, or
   refused, a quote from the history before it.
6. No money is withdrawn twice, and what I was charged never changes afterward.
7. Only staff change a contract or list its history. A key can only ask for quotes.
8. A deposit, a withdrawal, a valuation or a surrender that's retried under its key within a day is
   recorded once, whichever of us retries it, and gets its first reply even if the contract has closed.
9. There's always an admin, and a removed one can do nothing.
10. I never take out more than my account value, and a surrender takes exactly all of it, after which
    my contract never changes.
11. Earnings are drawn only when every deposit that was paid by the day is used up, and are never
    charged.
12. Once a deposit is voided, any quote that I'm given is just as if it had never been paid.
13. A voided deposit stays on my record, with its number, date, amount and schedule.
14. I'm never quoted or paid from a valuation that a void has put in doubt.
15. A surrender that names a gross takes exactly that, or changes nothing.
16. No client's key, session token or password is ever logged.

## Other rules
- A retry is the same request if its path and its body's values are, however the JSON is laid out. A
  request that's refused doesn't use up its key. On other routes, each caller has their own keys.
- Today is TIME_ZONE's day. A quote may be for a future day, but nothing can be recorded for one.
- A request with no date is never refused for its date, except just after a move to an earlier zone.
  One that spans midnight may be for either day.
- An unknown name in the query of a quote, or of a change to a history, is reported ahead of a missing
  or bad value, and ahead of a retry's first reply. Other routes ignore unknown names in a query.
- A contract year's allowance is `free_rate` times this, rounded down to the cent: the premium paid by
  the day, less what earlier contract years' withdrawals drew from layers. What's left of it is that
  less the year's free amounts, or 0.00 if they're more. What isn't used in a contract year is lost.
  Neither valuations nor drawn earnings change it.
- A free amount uses up no layer. That premium stays in its layer, for a later withdrawal to draw.
- A loss doesn't shrink the layers, and only what's drawn is charged.
- No more can be withdrawn, or quoted, than the day's account value.
- There's no reversal of a withdrawal, a surrender or a void. A valuation never changes either, even
  if it included a voided deposit, and is corrected by another for the same date.
- A voided deposit is in no layer, allowance or account value on any day, and its date holds up no
  surrender. It still counts toward the 5,000.
- A void is refused if, without that deposit, a recorded withdrawal would have been refused or priced
  differently. A deposit or a valuation that was recorded after the withdrawal doesn't make up for it.
- A later valuation clears a doubt only from its own date on, and the days before it are still refused.
- While today's value is in doubt, the contract still shows it as `account_value`.
- A withdrawal from before there were voids doesn't say which of its own day's deposits came before it.
  Of those, a void counts only the ones that were recorded before the deposit that's to be voided. If
  it had more free than today's rule allows, no deposit that was paid by its day can be voided.
- Voiding a deposit again gets the same reply, even if the contract has since closed. A void ignores
  any `Idempotency-Key`. A retry of the deposit itself still gets its first reply, and restores nothing.
- A surrender and its quote are refused if a deposit or a valuation is dated after their day. Their
  other dates are checked first.
- A surrender works for 0.00, for more than 1,000,000,000, and after 5,000 withdrawals. An ordinary
  withdrawal that empties a contract leaves it open.
- A surrender's `gross` can't be null. One that's more than any contract could hold just differs.
- A closed contract answers `surrendered` whatever the date or the amount. Only a malformed request, a
  retry, a reused key, and a void of an unknown or voided deposit are answered ahead of that.
- A closed contract's account value is 0.00, and its `valued_on` is the one that its surrender rested on.
- A contract year begins on each anniversary of the issue. In a common year, February 29 has its
  anniversary on March 1, for a contract and for a deposit.
- Nothing can be quoted or recorded for a day before the contract's latest withdrawal. So load an old
  contract's withdrawals in date order, each after the deposits that were paid by then.
- A quote or a withdrawal counts only the deposits that were paid by its day.
- Of two deposits on one day, the one that was recorded first is the older.
- The charge comes out of the gross withdrawal, and `net` is what's left.
- A schedule has at most 100 rates, and none is above the one before it.
- A deposit or an ordinary withdrawal is from 0.01 to 1,000,000,000, and a valuation may also be 0.00.
  A contract can have 5,000 of each. After 5,000 withdrawals, what's left can only be surrendered.
- A contract number is 1 to 64 ASCII letters, digits, hyphens or underscores, and its case matters.
- A session lasts 12 hours. If staff forget a password, an admin removes them and adds them again.
- An admin is added only by starting the server with an ADMIN_NAME that it hasn't had before.
- Removing someone waits for their writes that are already being saved.
- Any key may ask about any contract.
- A key is shown once, works until it's revoked, and may ask each copy for 6,000 quotes a minute.
- Revoking a key takes its `id` and its own client. Anything else is 404, as is a key that's revoked.
