# Reviews

Each review describes the build of its day. Gaps 1 and 2 of the first, and 2, 3, 6 and 8 of the second,
have since been mended. The owner has decided that the others stand.

## 2027-01-07, after voids were added

**No bug was found.** The gaps below behave as README.md and NOTES.md say, but can cost someone money.

### What was tried

All of it went over HTTP, to the built program on Postgres.

- 1,000 random histories of 60 steps each, against a model written for this review. They had every kind
  of change, leap days, anniversaries, same-day ties, free rates from 0 to 1, and amounts from 0.01 to
  1,000,000,000. Every quote, charge and refusal agreed, including about 8,400 answers to voids.
- Odd numbers, dates, names, bodies, queries, paths and page cursors, and README.md's own commands.
- A stranger, a client's key and plain staff on each route that needs a caller, and a revoked key.
- Two copies racing a void against a withdrawal, a surrender, another void, and quotes. No quote was stale.
- Withdrawals retried through `kill -9` and through dropped database connections. Each was recorded once.
- An upgrade from the build before voids, with retries across it, and a move between time zones.
- A history with nearly 5,000 entries of each kind. Alone, each request took under a second.

### For the owner to decide

Worst first. Each case on A-1 starts afresh from README.md's contract, with its two deposits.

1. **Correcting a deposit can count it twice.** Record 50,000, keyed for 5,000, on 2026-11-01, the true
   value of 20,000 on 2026-11-30, and a withdrawal of 100 on 2026-12-01. Void the deposit. The right
   5,000 is refused for its own date, and is accepted for 2026-12-01. That follows the valuation, which
   already had it, so the surrender was 201 with a gross of **24,900.00, where 19,900.00 is there**.
   With no withdrawal, the same happens if the deposit and the valuation share a date (25,000.00 for
   20,000.00). README.md warns of a valuation that included the *voided* money, but not of one that
   included the *right* money. Should it, or should a replacement take the voided deposit's place?
2. **A void leaves its money in a valuation, and the reply doesn't say so.** Record 50,000 on
   2026-11-01 and a value of 65,000 on 2026-11-30, and void the deposit. The surrender quote is still for
   65,000.00, with 48,500.00 of it as uncharged earnings. The ticket chose this. Should the reply, or
   later quotes, warn that the value rests on a valuation that may include voided money?
3. **One ordinary withdrawal can make a mistyped deposit permanent.** Record 50,000, keyed for 5,000, on
   2026-11-01, and withdraw 2,000 on 2026-11-15. It's all free, as it would have been with 5,000, but the
   void is 409 `deposit_used`. The surrender quote on 2026-12-01 is for 63,000.00. After a valuation of
   18,000 for 2026-11-15, it charges **545.00, where 860.00 is due**. This is the harm that the ticket
   set out to end. NOTES.md asks about a bounced check, but this case needs no withdrawal repriced.
4. **A corrected deposit can lose its age, and the customer pays for it.** Withdraw 100 on 2026-12-01,
   and void deposit 2, which should have been 5,500. It can't be recorded for 2025-05-01, though the
   withdrawal would have cost the same. Dated 2026-12-01, it makes the surrender charge on 2027-06-01
   **576.50, where 537.00 is due**. Staff learn of this only after the void, which can't be undone.
5. **A burst of changes to one very long history holds up everyone.** Of 180 simultaneous deposits, 98 got
   503 and saved nothing, and a quote on another contract waited 29 s. With 40, it waited 4 s.
6. **An old copy that's left running during an upgrade can break a contract.** After a new copy voided
   A-1's deposit 2, the old one paid out 11,000 of the 10,000 that was left. The new copy then answered
   500 for that contract and its surrender quote. README.md says to stop old copies first, and nothing
   enforces it.
7. **A withdrawal from before voids can block a safe one.** Record 50,000, then 5,000, then a withdrawal
   of 2,000, all for 2026-11-01. Voiding the 50,000 is 200, but is 409 if the older build recorded them.
8. **An edit by hand leaves kept quotes as they were, until a restart.** With a value of 9,000 inserted by
   SQL, the contract showed 9,000.00, while its kept surrender quote still said 15,000.00.

The owner has already accepted that a withdrawal dated before a valuation is taken to be in it. It still
is: after a value of 15,000 on 2026-11-30 and a withdrawal of 15,000 on 2026-11-29, A-1's surrender quote
is for 15,000.00 again.

## 2027-01-07, a second look at the same build

**No bug was found.** This review looked where the one above didn't, and its gaps are new ones.

### What was tried

All of it went over HTTP, to the built program on Postgres.

- Accounts: odd and look-alike names, odd passwords, an admin removing themselves by other spellings of
  their id, an ADMIN_NAME that's a member's or a removed admin's, and guessing at a password.
- 600 staff, 1,100 clients, and 1,000 keys for one client. No list was cut short.
- 2,000 contracts, 24 at a time, each quoted between a deposit, a void and its surrender. Every gross was right.
- Numbers that differ only by case or by percent-encoding, 20 callers racing for one number, one
  `Idempotency-Key` on 12 contracts at once, and very long keys.
- Quotes on a long history while changes to it never let up: the slowest took 0.7 s. One key flooding that
  history from 64 connections delayed another contract's quote by 0.8 s at most.
- Four copies starting at once on an empty schema, two copies in different zones, a database role with
  another date style, zone and isolation level, and restoring a backup, with and without a restart.
- Dates from year 1 to 9999, an empty schedule, and chunked, blank and form bodies.

### For the owner to decide

Worst first. None breaks a written rule. Each case on A-1 starts afresh.

1. **Money that was withdrawn free can later shield a new deposit from its charge.** Issue a contract on
   2010-01-01, with A-1's rates and 100,000 paid that day. Withdraw 10,000 each June 1 from 2010 to 2019.
   It's all free, and leaves 0.00. Pay 100,000 on 2026-12-01, and surrender the next day. That was 201 with
   a charge of **0.00, where the same deposit alone costs 6,300.00**. It had 20,000.00 free, and drew
   80,000.00 from the 2010 deposit, which had all been paid out. NOTES.md says that a free amount uses up
   no layer. Is that meant even when the money has gone?
2. **Restoring a backup lets removed staff and revoked keys back in.** Back up, remove a member of staff,
   revoke a key, restore, and restart as README.md says. The key got quotes again. The removed member
   could log in, and their old session recorded a withdrawal. README.md doesn't say to repeat removals, or
   to mark the data as a copy, which ends old sessions (`stet doc SQL-OPERATIONS.backups`).
3. **Nothing says who voided a deposit or surrendered a contract.** No entry records who made it, or when.
   The log has the caller and the time, but leaves out the contract's number and the deposit's, as in
   `POST /contracts/:id/deposits/:number/void caller m066… on - -`. Neither change can be undone.
4. **A valuation's date can't be corrected.** On 2027-01-07, record A-1's 16,000 for 2026-12-01, but leave
   out the date. Record it again with its date, and then 12,000 for 2026-12-31. Today's surrender quote is
   for **16,000.00, where 12,000.00 is there**. Another valuation for today mends that, but a surrender
   for 2026-12-31 is 409 `before_last_entry` for good.
5. **A contract's terms can't be corrected, and its number can't be used again.** With a `free_rate` of 1
   keyed for 0.1, A-1's surrender charge on 2026-12-01 is **0.00, where 545.00 is due**. Staff can only
   start again under another number, while keys go on getting quotes under the real one.
6. **A surrender can't be tied to the quote that the customer agreed to.** A-1 is quoted 15,000.00 for
   2026-12-01. Then a value of 1,500 is keyed for that day, for 15,000. The surrender was 201 for
   **1,500.00**, and closed the contract for good. Should it take the gross that staff expect?
7. **Two real deposits can be recorded as one.** Two members of staff each sent a deposit of 500 to A-1,
   under the key `1`. Both got 201, with the same body, and one was saved. Only the header `x-already-done`
   told them apart. README.md says to make keys unique, but doesn't mention that header.
8. **An empty date in a quote is taken for today.** `surrender-quote?on=` is 200, while an empty date in
   a body is 400. A tool that fails to fill in its date gets another day's price.
9. **Any key can read any contract,** as README.md warns. One surrender quote showed a client's key A-1's
   value and both deposits' dates, and a 404 tells it which numbers don't exist.
