# Reviews

## 2027-01-07, after voids were added

**No bug was found.** The gaps below behave as README.md and NOTES.md say, but can cost someone money.

### What was tried

All of it went over HTTP, to the built program on Postgres.

- 1,000 random histories of 60 steps each, against a model written for this review. They had every kind
  of change, leap days, anniversaries, same-day ties, free rates from 0 to 1, and amounts from 0.01 to
  1,000,000,000. Every quote, charge and refusal agreed, including about 8,400 answers to voids.
- Odd numbers, dates, names, bodies, queries, paths and page cursors, and README.md's own commands.
- A stranger, a client's key and plain staff on each route that needs a caller, and a revoked key.
- Two copies racing a void against a withdrawal, a surrender, another void, and quotes. No quote was stale.
- Withdrawals retried through `kill -9` and through dropped database connections. Each was recorded once.
- An upgrade from the build before voids, with retries across it, and a move between time zones.
- A history with nearly 5,000 entries of each kind. Alone, each request took under a second.

### For the owner to decide

Worst first. Each case on A-1 starts afresh from README.md's contract, with its two deposits.

1. **Correcting a deposit can count it twice.** Record 50,000, keyed for 5,000, on 2026-11-01, the true
   value of 20,000 on 2026-11-30, and a withdrawal of 100 on 2026-12-01. Void the deposit. The right
   5,000 is refused for its own date, and is accepted for 2026-12-01. That follows the valuation, which
   already had it, so the surrender was 201 with a gross of **24,900.00, where 19,900.00 is there**.
   With no withdrawal, the same happens if the deposit and the valuation share a date (25,000.00 for
   20,000.00). README.md warns of a valuation that included the *voided* money, but not of one that
   included the *right* money. Should it, or should a replacement take the voided deposit's place?
2. **A void leaves its money in a valuation, and the reply doesn't say so.** Record 50,000 on
   2026-11-01 and a value of 65,000 on 2026-11-30, and void the deposit. The surrender quote is still for
   65,000.00, with 48,500.00 of it as uncharged earnings. The ticket chose this. Should the reply, or
   later quotes, warn that the value rests on a valuation that may include voided money?
3. **One ordinary withdrawal can make a mistyped deposit permanent.** Record 50,000, keyed for 5,000, on
   2026-11-01, and withdraw 2,000 on 2026-11-15. It's all free, as it would have been with 5,000, but the
   void is 409 `deposit_used`. The surrender quote on 2026-12-01 is for 63,000.00. After a valuation of
   18,000 for 2026-11-15, it charges **545.00, where 860.00 is due**. This is the harm that the ticket
   set out to end. NOTES.md asks about a bounced check, but this case needs no withdrawal repriced.
4. **A corrected deposit can lose its age, and the customer pays for it.** Withdraw 100 on 2026-12-01,
   and void deposit 2, which should have been 5,500. It can't be recorded for 2025-05-01, though the
   withdrawal would have cost the same. Dated 2026-12-01, it makes the surrender charge on 2027-06-01
   **576.50, where 537.00 is due**. Staff learn of this only after the void, which can't be undone.
5. **A burst of changes to one very long history holds up everyone.** Of 180 simultaneous deposits, 98 got
   503 and saved nothing, and a quote on another contract waited 29 s. With 40, it waited 4 s.
6. **An old copy that's left running during an upgrade can break a contract.** After a new copy voided
   A-1's deposit 2, the old one paid out 11,000 of the 10,000 that was left. The new copy then answered
   500 for that contract and its surrender quote. README.md says to stop old copies first, and nothing
   enforces it.
7. **A withdrawal from before voids can block a safe one.** Record 50,000, then 5,000, then a withdrawal
   of 2,000, all for 2026-11-01. Voiding the 50,000 is 200, but is 409 if the older build recorded them.
8. **An edit by hand leaves kept quotes as they were, until a restart.** With a value of 9,000 inserted by
   SQL, the contract showed 9,000.00, while its kept surrender quote still said 15,000.00.

The owner has already accepted that a withdrawal dated before a valuation is taken to be in it. It still
is: after a value of 15,000 on 2026-11-30 and a withdrawal of 15,000 on 2026-11-29, A-1's surrender quote
is for 15,000.00 again.
