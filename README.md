# Layered Surrender Charges

This is an HTTP service that says what it would cost to take money out of a deferred annuity. It's for
the staff of an annuity administrator, and for advisers' tools. Staff record each contract's deposits,
withdrawals and valuations, and the service keeps them in Postgres.

A withdrawal first uses the contract year's free allowance. It then draws on the deposits, oldest
first. Each deposit is a *layer*, and is charged by its own schedule and the years that it has
completed. Any earnings come last, and are never charged.

## Your first quote

You need Stet, curl, and Postgres 14 or later, which has to be installed but needn't be running. Start
the service on a development database, with its first admin:

    export ADMIN_NAME=admin ADMIN_PASSWORD=choose-a-long-secret
    stet run

In another shell, log in, add a contract with two deposits, and ask what withdrawing 12,000 would cost:

    TOKEN=$(curl -s 127.0.0.1:8080/login --json '{"name": "admin", "password": "choose-a-long-secret"}' \
      | sed 's/.*"token":"\([^"]*\)".*/\1/')
    api() { route=$1; shift; curl -s "127.0.0.1:8080$route" -H "Authorization: Bearer $TOKEN" "$@"; echo; }

    api /contracts --json '{"id": "A-1", "issued_on": "2019-06-15", "free_rate": 0.10,
      "schedule": [0.07, 0.07, 0.06, 0.06, 0.05, 0.05, 0.04, 0.03]}'
    api /contracts/A-1/deposits --json '{"amount": 10000, "paid_on": "2019-06-15"}'
    api /contracts/A-1/deposits --json '{"amount": 5000, "paid_on": "2025-05-01"}'
    api '/contracts/A-1/quote?gross=12000&on=2026-12-01'

The quote is:

    {"on":"2026-12-01","gross":12000.00,"account_value":15000.00,"valued_on":null,
     "allowance_left":1500.00,"free":1500.00,"draws":[
     {"deposit":1,"paid_on":"2019-06-15","amount":10000.00,"completed_years":7,"rate":0.030000,"charge":300.00},
     {"deposit":2,"paid_on":"2025-05-01","amount":500.00,"completed_years":1,"rate":0.070000,"charge":35.00}],
     "earnings":0.00,"charge":335.00,"net":11665.00}

The allowance makes 1,500 of it free. The deposit from 2019 gives 10,000 at 3%, and the one from 2025
gives 500 at 7%. The charge of 335 comes out of the gross, and `net` is what the customer gets.

## Keeping a contract

These examples go on from the first, in order. A *change* is a deposit, a void, a withdrawal, a
valuation or a surrender. The service keeps a quote until its contract has a change.

### Giving a tool a key

Make a key for an adviser's tool, which sends it as its bearer token. A key can only ask for quotes.

    api /clients --json '{"name": "Planner"}'
    api /clients/1/keys --json '{"label": "live", "password": "choose-a-long-secret"}'

**Any key may ask about any contract,** and from its quotes the holder can work out the contract's
account value and deposits. Give keys only to those who may know them.

### Recording a withdrawal

Record the withdrawal that was quoted above. The `Idempotency-Key` makes it safe to send again.

    api /contracts/A-1/withdrawals --json '{"gross": 12000, "taken_on": "2026-12-01"}' -H 'Idempotency-Key: w-1'

**A withdrawal can't be undone,** and nothing can then be quoted or recorded for an earlier day. So load
an old contract's withdrawals in date order, each after the deposits that were paid by then.

### Recording what a contract is worth

A *valuation* says what the contract was worth on a day:

    api /contracts/A-1/valuations --json '{"value": 4000, "valued_on": "2026-12-15"}'

A day's *account value* starts from the latest valuation dated by then, or from zero if there's none. It
then adds the deposits and subtracts the gross withdrawals that follow the valuation, up to that day. An
entry follows it if it's dated later, or is dated the same day and recorded later. A valuation never
changes, so correct one by recording another for the same date. The last that's recorded counts.

**An entry that's dated before a valuation is taken to be in that valuation, whenever it's recorded.**
So a backdated deposit or withdrawal doesn't move the value from the valuation's day on. If the
valuation didn't include it, record a corrected one before anything more is paid out. A correction
also has to include the entries of its own day that have been recorded by then.

### Voiding a deposit

If a check bounces or an amount was mistyped, void the deposit by its number. This records a third
deposit, and voids it:

    api /contracts/A-1/deposits --json '{"amount": 50000}'
    api /contracts/A-1/deposits/3/void -X POST

The reply is the deposit as it's listed, with `voided` true. It keeps its number, and counts as never
paid, whatever day is asked about. Voiding it again gets the same reply. A void is refused if a recorded
withdrawal depends on the deposit.

**A voided deposit can't be restored,** and a retry of the deposit only gets its first reply. So record
the right deposit afresh, under a new `Idempotency-Key`.

**A void puts in doubt every valuation that's recorded by then and that its deposit doesn't follow,**
since only staff know what those included. A quote, a withdrawal or a surrender whose day's value rests
on one is refused with `needs_valuation`. Deposits, valuations and voids are still accepted, and a
repeated void puts nothing in doubt.

To clear a doubt, record a valuation for the doubted one's date or later, and no earlier than the latest
withdrawal. That clears it only from the new valuation's date on, so any days before that are still
refused.

**Record the replacement deposit first, and the valuation last,** dated no earlier than the
replacement. Otherwise the replacement follows a valuation that may already have it, and can still
count twice.

### Surrendering a contract

Ask what cashing in the whole contract would pay, and then do that:

    api /contracts/A-1/surrender-quote
    api /contracts/A-1/surrender --json '{"gross": 4000}' -H 'Idempotency-Key: s-1'

**A surrender can't be undone.** It takes the day's whole account value, is listed as the last
withdrawal with `surrender` true, and closes the contract. Every change or quote then gets
`surrendered`, except a retry or the repeat of a void. Staff can still read the contract and its lists,
and its account value is 0.00.

**So send the `gross` that was quoted,** which may be 0.00. If the day's account value differs, the
surrender is refused, and nothing changes. Without a `gross`, it takes whatever the value is.

## Limits

- A contract can have 5,000 deposits, counting voided ones, 5,000 withdrawals and 5,000 valuations.
  After 5,000 withdrawals, what's left can only be surrendered.
- **A 5,000th valuation lifts every doubt, whatever its date, so voided money can then be paid out.**
  That's because the contract can't get another, and its money would otherwise be stuck.
- **A valuation that isn't in doubt is taken as true.** So money that isn't there can be paid out if it
  includes a voided deposit, leaves out a withdrawal that's dated before it, or already includes a
  deposit that follows it, as a voided deposit's replacement may.
- A deposit that a withdrawal depends on stays, even if its check bounced, since a charge never changes.
- A replacement can lose the voided deposit's age, and so cost more to withdraw, since it can't be dated
  before the latest withdrawal.
- A contract's terms can't be corrected, and nor can a valuation's date.
- Premium that was withdrawn free stays in its layer. It's drawn ahead of a later deposit, and so can
  shield that from its charge.
- Many simultaneous changes to a very long history can delay other contracts' requests.

## Routes

| Who | Route | Body or query (`?` is optional) |
|-|-|-|
| Anyone | `POST /login`, `GET /healthz` | `name`, `password` |
| Staff or a key | `GET /contracts/:id/quote` | `gross`, `on?` |
| Staff or a key | `GET /contracts/:id/surrender-quote` | `on?` |
| Staff | `POST /contracts`, `GET /contracts/:id` | `id`, `issued_on`, `free_rate`, `schedule` |
| Staff | `POST`, `GET /contracts/:id/deposits` | `amount`, `paid_on?`, `schedule?` |
| Staff | `POST /contracts/:id/deposits/:number/void` | no body |
| Staff | `POST`, `GET /contracts/:id/withdrawals` | `gross`, `taken_on?` |
| Staff | `POST`, `GET /contracts/:id/valuations` | `value`, `valued_on?` |
| Staff | `POST /contracts/:id/surrender` | `gross?`, `taken_on?`, or no body |
| Staff | `PUT /password`, `POST /logout` | `old_password`, `new_password` |
| Admin | `POST`, `GET /staff`, `DELETE /staff/:id` | `name`, `password` |
| Admin | `POST`, `GET /clients` | `name` |
| Admin | `POST`, `GET /clients/:id/keys`, `DELETE /clients/:id/keys/:key_id` | `label`, `password` |

- An amount has up to two places, and a rate is a fraction with up to six, so 0.07 is 7%.
- A schedule lists the rates for 0, 1, 2… completed years, and after its last there's no charge. A
  deposit without one gets the contract's.
- A contract is shown with today's `account_value`, even if that's in doubt, as `needs_valuation` then
  says. It also has the `valued_on` that the value rests on, and `surrendered_on`. Either may be null.
- A quote's `account_value` is from before its withdrawal.
- A date that's left out is today. **A null date in a change's body also means today,** but a quote's
  `on` with no value is 400.
- Send an `Idempotency-Key` with any change but a void, which ignores it. For a day, the same request
  under that key gets the first reply, whoever sends it. All staff and admins share the keys for
  changes, so make each unique across the office. On other routes, each caller has their own.
- Lists of deposits, withdrawals, valuations and clients take `limit`, and `after` with the last
  page's `next`.

### Refusals

A refusal has a message in `error`, and only some have a `code`. An unknown contract or deposit is 404,
with no `code`. A request that can't be read is 400, usually with no `code`, and with a `field` if one
field is at fault. These are the codes for contracts, quotes and changes:

| Status | `code` | Why |
|-|-|-|
| 400 | `unknown_name` | A body, or the query of a quote or a change, has a name that it doesn't take. The name is in `field`. Other routes ignore unknown names in a query |
| 400 | `odd_key` | The `Idempotency-Key` is empty, or was sent twice |
| 409 | `key_reused` | The `Idempotency-Key` was used in the last day, for a different request |
| 409 | `taken` | That contract number is in use |
| 409 | `surrendered` | The contract is closed |
| 422 | `in_future` | Nothing can be recorded for a future day, though a quote may be for one |
| 422 | `before_issue` | The date is before the contract was issued |
| 409 | `before_last_withdrawal` | The date is before the latest withdrawal |
| 409 | `before_last_entry` | A surrender or its quote is dated before a valuation, or before a deposit that isn't voided |
| 409 | `needs_valuation` | The day's value rests on a valuation that's in doubt. This comes after the refusals for a date, and ahead of `over_balance` |
| 409 | `over_balance` | The gross is more than the day's account value |
| 409 | `history_full` | The contract has 5,000 entries of that kind |
| 409 | `gross_differs` | A surrender's `gross` isn't the day's account value. This comes after every other refusal |
| 409 | `deposit_used` | A recorded withdrawal drew from the deposit that's to be voided, or without it would have had less free or been over the account value. What was recorded after that withdrawal doesn't make up for it |

## Running it in production

`stet release` writes a release to out/, which runs on the Postgres that `DATABASE_URL` names. Any number
of copies can share a database, if they have the same `TIME_ZONE` and their clocks agree. Restart them
if you edit the database by hand, since they keep their quotes in memory.

### Time zones

Set `TIME_ZONE` to an IANA name, such as `America/Los_Angeles`, or it's UTC. That zone's day is
"today", for a date that's left out and for what counts as the future. With an unknown name the server
doesn't start. The zones' rules are built in, so build it with a newer Stet if yours change.

Recorded dates never move. So after a move to an earlier zone, a contract with a withdrawal dated
tomorrow waits for that day: until then it takes no change but a void, and a quote needs an `on`.

### Upgrades

**When you upgrade from a version without valuations, voids or `needs_valuation`, stop its copies
first,** since they would ignore those, and pay out money that isn't there. They won't start again on
the upgraded database.

A void from a version without `needs_valuation` puts nothing in doubt. An older version also gave a
larger allowance, so its contracts may have had more free than today's rule allows. If a later deposit
made up that excess, voiding the deposit brings the excess back.

### Replacing an admin

An admin is added only by starting the server with a new ADMIN_NAME. An admin can remove any other
admin, but not themselves. When one leaves or forgets their password:

1. Unless another admin can log in, restart the server with a new ADMIN_NAME and ADMIN_PASSWORD. Each
   name adds an admin only once, so an old one neither resets a password nor undoes a removal.
2. Log in as that admin, find the old one's `id` in `GET /staff`, and send `DELETE /staff/:id`. That
   ends their sessions at once.
3. The staff that they added and the clients' keys that they made go on working. Replace any whose
   password or key they may have kept.

### Who changed what

Each deposit, void, withdrawal, valuation and surrender that's saved leaves a line in the log, which is
the standard error of the copy that saved it:

    2027-01-07T20:09:50.203Z saved: void contract A-1 deposit 2 by ann m0664806bfc3572baa17e4723bd943929

That's the time in UTC, the kind of change, the contract's number, the entry's, and the caller's name and
`id`. A surrender's entry is a `withdrawal`. An unusual name or a very long number is put in quotes. A
refusal, a retry that gets its first reply and a repeated void leave no such line.

**A crash can lose the line,** since it's written just after the commit. So can losing the database's
connection during the commit, a full disk, or a log reader that falls behind. The change then stays
saved, and a retry doesn't write its line. The `audit: attempt` line from before the change may still
give its time, route and caller's `id`.

### Backups

Keep every copy's log, which is its standard error, for as long as your oldest backup. Back up with:

    pg_dump -Fc -f backup.dump "$DATABASE_URL"

**A backup still has the sessions, staff and keys that have since been shut out.** So restore it in
these steps, and let nobody in until the last:

1. Stop every copy, and point `DATABASE_URL` at a new, empty database.
2. Restore the backup, and mark it as a copy, so that the next start ends every old session. Mark it
   after any other kind of restore too, such as from a snapshot.

       pg_restore --no-owner --single-transaction -d "$DATABASE_URL" backup.dump
       psql "$DATABASE_URL" -c 'update st_origin set is_copy = true'

3. Start one copy where only you can reach it, such as with `HOST=127.0.0.1` and a `PORT` that nothing
   forwards to. Give it an ADMIN_NAME that's never been used and a new ADMIN_PASSWORD, and log in as
   that admin.
4. Find the removals and revocations in each copy's log, from the time that the backup began:

       grep -E ' was (removed|revoked)$' server.log

   The lines look like these:

       2027-01-07T20:09:50.692Z app: m0664806bfc3572baa17e4723bd943929 was removed
       2027-01-07T20:09:50.531Z app: key 1d7279d130b12910 of client 1 was revoked

5. Repeat each, by `DELETE /staff/:id` or `DELETE /clients/:id/keys/:key_id`. A 404 means that the
   backup doesn't have that one.
6. Check `GET /staff` and each client's keys against who should have access, since a crash can lose a
   line, and older versions logged no key's `id`. Passwords are back as they were too, so remove anyone
   whom the log shows with `has a new password` since the backup, and add them again.
7. Stop that copy, and start them all as usual, but with the new ADMIN_NAME or none. An old name could
   add an admin who has since been removed.

Whatever was recorded after the backup is lost, and has to be recorded again.

## What's proved and what's tested

The numbers in parentheses are those of the rules in NOTES.md.

### Proved

The proofs are about one contract's history in memory. Some hold only of a *sound* history, which is one
whose totals add up, whose entries are numbered without gaps, and whose account value is never negative.
It's proved that a new contract is sound, and that every change keeps it so. src/history_spec.stet has
the whole definition.

- The free amount is all that's left of the year's allowance, or the whole withdrawal if that's less (1).
- Deposits are drawn oldest first. Earnings are drawn only after every deposit that was paid by the day,
  and are never charged (2).
- The free amount, the draws and the earnings add up exactly to the gross withdrawal (3).
- Each draw costs its amount times its own schedule's rate for its completed years, rounded down to the
  cent, and the charge is their sum (4).
- A withdrawal is recorded just as it's quoted, and never changes. Each deposit loses just what was drawn
  from it, which is never more than it holds (6).
- The account value is worked out as this page says, and no more than that is withdrawn. A surrender
  takes exactly all of it, and exactly any gross that it names. A closed contract never changes (10).
- A voided deposit stays on the record, is never drawn, and is never added to the allowance or the
  account value (11). Nothing is quoted or withdrawn from a valuation that's in doubt (12).
- On a sound history, a quote or a change never panics, and is refused only for an unknown deposit or
  for a reason in the table above. A refused change leaves the history alone.

The proofs don't cover time, memory or the database, or rows that were loaded or edited by hand, which
may not be sound. They wouldn't notice a new route that wrote rows without `storage.update`. They also
take each valuation that isn't in doubt as true, which can cost money, as [Limits](#limits) says.

### Only tested

- Each route passes on what it was sent, loads and saves the history faithfully, knows what day it is,
  and gives the right reply or the right reason for a refusal.
- A quote is kept until its own contract changes, and no copy gives or refuses one by the history from
  before a change (5). Only a reply that's already on its way can cross with a commit.
- Changes that race take turns, a crash leaves one saved whole or not at all, and a retry is recorded
  once (6, 8).
- After a void, the quotes that are given match those of a history that never had the deposit, draw for
  draw (11). This and the rest of the calculation are compared with a plain model, on generated histories.
- Each caller can use only their own routes, and sessions and keys end when they should (7). An admin
  always remains, and a removed one can do nothing (9).
- A stranger can't tell that a contract exists, and a key can't see a detail of a history that no quote
  depends on.
- No key or password is stored as it was sent. Neither is logged, and nor is a session token (13).
- The log has a line for each saved change, removal and revocation.
- An older database is upgraded and keeps its entries, and the largest history fits in a request's limits.
- This page's examples and its steps for a restore work.

Two more checks run in the service itself. A change is saved only if the history's totals still add up,
and the database refuses to rewrite a contract's terms or entries, or to undo a void.

To run the proofs and the tests, use `stet prove` and `stet test --scripts`. AGENTS.md says where things
are in the code.
