# Layered Surrender Charges

An HTTP service on Postgres that says what a withdrawal from a deferred annuity would cost. It uses
the contract year's free allowance first, then draws the deposits oldest first, and prices each by
its own schedule and completed years. Any earnings come last, and are never charged. It also keeps
what each contract is worth, quotes and records its full surrender, and lets staff void a deposit. A
quote is kept until its contract changes. NOTES.md has the choices that were made where SPEC.md is
silent.

## Running it

Postgres 14 or later has to be installed, but needn't be running.

    export ADMIN_NAME=admin ADMIN_PASSWORD=choose-a-long-secret
    stet run        # serves http://127.0.0.1:8080, on a development database
    stet release    # or writes a release to out/, which runs on the Postgres that DATABASE_URL names

Set `TIME_ZONE` to an IANA name, such as `America/Los_Angeles`, or it's UTC. That zone's day is
"today", for a date that's left out and for what counts as the future. With an unknown name the server
doesn't start. The zones' rules are built in, so build it with a newer Stet if yours change.

Recorded dates never move. So after a move to an earlier zone, a contract with a withdrawal dated
tomorrow waits for that day: until then it takes no change but a void, and a quote needs an `on`.

Any number of copies can share a database, if they have the same `TIME_ZONE` and their clocks agree.
Restart them if you edit it by hand, since they keep their quotes in memory. To restore it, follow
[Backups](#backups).

When you upgrade from a version without valuations, voids or `needs_valuation`, stop its copies first,
since they would ignore those, and pay out money that isn't there. They won't start again on the
upgraded database.

Many simultaneous changes to a very long history can delay other contracts' requests.

In another shell, log in, and add a contract with two deposits:

    TOKEN=$(curl -s 127.0.0.1:8080/login --json '{"name": "admin", "password": "choose-a-long-secret"}' \
      | sed 's/.*"token":"\([^"]*\)".*/\1/')
    api() { path=$1; shift; curl -s "127.0.0.1:8080$path" -H "Authorization: Bearer $TOKEN" "$@"; echo; }

    api /contracts --json '{"id": "A-1", "issued_on": "2019-06-15", "free_rate": 0.10,
      "schedule": [0.07, 0.07, 0.06, 0.06, 0.05, 0.05, 0.04, 0.03]}'
    api /contracts/A-1/deposits --json '{"amount": 10000, "paid_on": "2019-06-15"}'
    api /contracts/A-1/deposits --json '{"amount": 5000, "paid_on": "2025-05-01"}'
    api '/contracts/A-1/quote?gross=12000&on=2026-12-01'

The quote is:

    {"on":"2026-12-01","gross":12000.00,"account_value":15000.00,"valued_on":null,
     "allowance_left":1500.00,"free":1500.00,"draws":[
     {"deposit":1,"paid_on":"2019-06-15","amount":10000.00,"completed_years":7,"rate":0.030000,"charge":300.00},
     {"deposit":2,"paid_on":"2025-05-01","amount":500.00,"completed_years":1,"rate":0.070000,"charge":35.00}],
     "earnings":0.00,"charge":335.00,"net":11665.00}

Record that withdrawal, and make a key for an adviser's tool, which sends it as its bearer token:

    api /contracts/A-1/withdrawals --json '{"gross": 12000, "taken_on": "2026-12-01"}' -H 'Idempotency-Key: w-1'
    api /clients --json '{"name": "Planner"}'
    api /clients/1/keys --json '{"label": "live", "password": "choose-a-long-secret"}'

**Any key may ask about any contract,** and from its quotes the holder can work out the contract's
account value and deposits. Give keys only to those who may know them.

### Account value and surrender

Record what the contract is worth, ask what cashing it all in would pay, and do that:

    api /contracts/A-1/valuations --json '{"value": 4000, "valued_on": "2026-12-15"}'
    api /contracts/A-1/surrender-quote
    api /contracts/A-1/surrender --json '{"gross": 4000}' -H 'Idempotency-Key: s-1'

A day's account value starts from the latest valuation dated by then, or from zero if there's none. Of
several on one date it takes the last recorded, which is how to correct a mistake. It then adds the
deposits and subtracts the gross withdrawals that follow the valuation, up to that day. An entry
follows it if it's dated later, or is dated the same day and recorded later.

**An entry that's dated before a valuation is taken to be in that valuation, whenever it's recorded.**
So a backdated deposit or withdrawal doesn't move the value from the valuation's day on. If the
valuation didn't include it, record a corrected one before anything more is paid out. A correction
also has to include the entries of its own day that have been recorded by then.

**A surrender can't be undone.** It takes the day's whole account value, is listed as the last
withdrawal with `surrender` true, and closes the contract. Every change or quote then gets
`surrendered`, except a retry or the repeat of a void. Staff can still read the contract and its lists.

**So send the `gross` that was quoted,** which may be 0.00. If the day's account value differs, the
surrender is 409 `gross_differs`, after every other refusal, and nothing changes. Without a `gross`, it
takes whatever the value is.

### Voiding a deposit

If a check bounces or an amount was mistyped, void the deposit by its number. Had A-1 not been
surrendered above, this would record its third deposit, and void it:

    api /contracts/A-1/deposits --json '{"amount": 50000}'
    api /contracts/A-1/deposits/3/void -X POST

The reply is 200, with the deposit as it's listed, and `voided` true. It then counts as never paid,
whatever day is asked about. It stays in the list with its number, and still counts toward the 5,000.
Voiding it again gets the same reply. **It can't be restored,** so record the right deposit afresh,
under a new `Idempotency-Key`. Like any other, that can't be dated before the latest withdrawal.

**A void puts in doubt every valuation that's recorded by then and that its deposit doesn't follow,**
since only staff know what those included. A quote, a withdrawal or a surrender whose day's value rests
on one is 409 `needs_valuation`. That comes after the refusals for a date, and ahead of `over_balance`.
Deposits, valuations and voids are still accepted. To clear it, record a valuation for that one's date
or later, and no earlier than the latest withdrawal.

**Record the replacement deposit first, and the valuation last,** dated no earlier than the
replacement. Otherwise the replacement follows a valuation that may already have it, and can still
count twice.

A repeated void puts nothing in doubt, nor does one from a version without `needs_valuation`. A
contract with 5,000 valuations can't get another, so none of them is in doubt.

An unknown contract or number is 404. A void is refused with 409, and changes nothing, in two cases:

| `code` | Why |
|-|-|
| `deposit_used` | A recorded withdrawal depends on the deposit, and can't be reversed or repriced. It drew from the deposit, or without it would have had less free, or would have been over the account value. What was recorded after that withdrawal doesn't make up for it |
| `surrendered` | The contract is closed, and the deposit wasn't voided before |

### Replacing an admin

An admin can remove any other admin, but not themselves. When one leaves or forgets their password:

1. Unless another admin can log in, restart the server with a new ADMIN_NAME and ADMIN_PASSWORD. Each
   name adds an admin only once, so an old one neither resets a password nor undoes a removal.
2. Log in as that admin, find the old one's `id` in `GET /staff`, and send `DELETE /staff/:id`. That
   ends their sessions at once.
3. The staff that they added and the clients' keys that they made go on working. Replace any whose
   password or key they may have kept.

### Who changed what

Each deposit, void, withdrawal, valuation and surrender that's saved leaves a line in the log, which is
the standard error of the copy that saved it:

    2027-01-07T20:09:50.203Z saved: void contract A-1 deposit 2 by ann m0664806bfc3572baa17e4723bd943929

That's the time in UTC, the kind of change, the contract's number, the entry's, and the caller's name and
`id`. A surrender's entry is a `withdrawal`. An unusual name or a very long number is put in quotes. A
refusal, a retry that gets its first reply and a repeated void leave no such line.

**A crash can lose the line,** since it's written just after the commit. So can losing the database's
connection during the commit, a full disk, or a log reader that falls behind. The change then stays
saved, and a retry doesn't write its line. The `audit: attempt` line from before the change may still
give its time, route and caller's `id`.

### Backups

Keep every copy's log, which is its standard error, for as long as your oldest backup. Back up with:

    pg_dump -Fc -f backup.dump "$DATABASE_URL"

**A backup still has the sessions, staff and keys that have since been shut out.** So restore it in
these steps, and let nobody in until the last:

1. Stop every copy, and point `DATABASE_URL` at a new, empty database.
2. Restore the backup, and mark it as a copy, so that the next start ends every old session. Mark it
   after any other kind of restore too, such as from a snapshot.

       pg_restore --no-owner --single-transaction -d "$DATABASE_URL" backup.dump
       psql "$DATABASE_URL" -c 'update st_origin set is_copy = true'

3. Start one copy where only you can reach it, such as with `HOST=127.0.0.1` and a `PORT` that nothing
   forwards to. Give it an ADMIN_NAME that's never been used and a new ADMIN_PASSWORD, and log in as
   that admin.
4. Find the removals and revocations in each copy's log, from the time that the backup began:

       grep -E ' was (removed|revoked)$' server.log

   The lines look like these:

       2027-01-07T20:09:50.692Z app: m0664806bfc3572baa17e4723bd943929 was removed
       2027-01-07T20:09:50.531Z app: key 1d7279d130b12910 of client 1 was revoked

5. Repeat each, by `DELETE /staff/:id` or `DELETE /clients/:id/keys/:key_id`. A 404 means that the
   backup doesn't have that one.
6. Check `GET /staff` and each client's keys against who should have access, since a crash can lose a
   line, and older versions logged no key's `id`. Passwords are back as they were too, so remove anyone
   whom the log shows with `has a new password` since the backup, and add them again.
7. Stop that copy, and start them all as usual, but with the new ADMIN_NAME or none. An old name could
   add an admin who has since been removed.

Whatever was recorded after the backup is lost, and has to be recorded again.

### Limits

- A deposit that a withdrawal depends on stays, even if its check bounced, since a charge never changes.
- A replacement can lose the voided deposit's age, and so cost more to withdraw, since it can't be dated
  before the latest withdrawal.
- A contract's terms can't be corrected, and nor can a valuation's date.
- Premium that was withdrawn free stays in its layer. It's drawn ahead of a later deposit, and so can
  shield that from its charge.

## Routes

| Who | Route | Body or query (`?` is optional) |
|-|-|-|
| Anyone | `POST /login`, `GET /healthz` | `name`, `password` |
| Staff or a key | `GET /contracts/:id/quote` | `gross`, `on?` |
| Staff or a key | `GET /contracts/:id/surrender-quote` | `on?` |
| Staff | `POST /contracts`, `GET /contracts/:id` | `id`, `issued_on`, `free_rate`, `schedule` |
| Staff | `POST`, `GET /contracts/:id/deposits` | `amount`, `paid_on?`, `schedule?` |
| Staff | `POST /contracts/:id/deposits/:number/void` | no body |
| Staff | `POST`, `GET /contracts/:id/withdrawals` | `gross`, `taken_on?` |
| Staff | `POST`, `GET /contracts/:id/valuations` | `value`, `valued_on?` |
| Staff | `POST /contracts/:id/surrender` | `gross?`, `taken_on?`, or no body |
| Staff | `PUT /password`, `POST /logout` | `old_password`, `new_password` |
| Admin | `POST`, `GET /staff`, `DELETE /staff/:id` | `name`, `password` |
| Admin | `POST`, `GET /clients` | `name` |
| Admin | `POST`, `GET /clients/:id/keys`, `DELETE /clients/:id/keys/:key_id` | `label`, `password` |

- An amount has up to two places, and a rate is a fraction with up to six, so 0.07 is 7%.
- A schedule lists the rates for 0, 1, 2… completed years, and after its last there's no charge. A
  deposit without one gets the contract's.
- A contract is shown with today's `account_value`, the `valued_on` that it rests on,
  `needs_valuation`, which says whether that valuation is in doubt, and `surrendered_on`. Either date
  may be null. A quote's `account_value` is from before its withdrawal.
- A deposit is shown with `voided`, true or false.
- A *change* is a deposit, a void, a withdrawal, a valuation or a surrender.
- A date that's left out is today, but an `on` with no value gets 400, with `on` in `field`.
- A name that a body or a quote's query doesn't take gets 400, with the code `unknown_name` and the name
  in `field`. So does any name in a change's query.
- Send an `Idempotency-Key` with any change but a void, which ignores it. For a day, the same request
  under that key gets the first reply, whoever sends it, and a different one gets `key_reused`. All
  staff and admins share these keys, so make each unique across the office.
- Lists of deposits, withdrawals, valuations and clients take `limit`, and `after` with the last
  page's `next`.
- A refusal has a `code`. `in_future` and `before_issue` are 422. `over_balance`,
  `before_last_withdrawal`, `before_last_entry`, `history_full`, `surrendered`, `deposit_used`,
  `needs_valuation`, `gross_differs`, `key_reused` and `taken` are 409.

## What's checked

The numbers are those of the rules in NOTES.md.

**Proved** of each quote, and each change but a void, including a surrender and its quote
(src/history.stet):
- A voided deposit is never drawn, and adds nothing to the allowance or the account value (11). It still
  counts toward the 5,000 and can put valuations in doubt, and otherwise the rest of this list ignores it.
- Nothing is quoted or withdrawn on a day whose value rests on a valuation that's in doubt (12).
- The account value and its `valued_on` are as described above. No more than that value is withdrawn,
  and a surrender is for exactly all of it (10).
- A surrender that names a gross is for exactly that (10).
- The free amount is all that's left of the contract year's allowance, or the whole withdrawal if
  that's less. The allowance is a share, `free_rate`, of the premium that was paid by the day and wasn't
  drawn in an earlier contract year. Once the year's free amounts reach it, nothing more is free (1).
- A deposit is drawn only if every older one is empty or is emptied, and never for more than it holds
  (2, 6).
- The free amount, the draws and the earnings add up exactly to the gross withdrawal (3).
- Earnings are drawn only if every deposit that was paid by the day is empty or is emptied, and add
  nothing to the charge (2).
- Each draw's charge is its amount times its own schedule's rate for its completed years, rounded
  down to the cent, and the total charge is their sum. Waiting never raises a deposit's rate (4).
- It's refused for these reasons and no others: the contract is closed, it's dated before the issue or
  the latest withdrawal, it takes out more than the account value or from one that's in doubt, it's a
  surrender that's dated before a deposit or a valuation or that names another gross than the account
  value, or it would be recorded for a future day or as the contract's 5,001st of its kind. A surrender
  may be the 5,001st withdrawal. A refused change leaves the history alone.
- A withdrawal closes the contract if it's a surrender, and not otherwise (10).

**Proved** of a void on a *sound* history, which the next list defines (src/history_voids.stet):
- It marks its deposit as voided, notes which valuations had been recorded, and changes nothing else. A
  repeat or a refusal changes nothing (11, 12).
- In any quote that's given straight after it, the account value has lost all of that deposit, unless the
  contract has 5,000 valuations (11, 12, in src/history_proofs.stet).
- It's refused for these reasons and no others: there's no such deposit, the contract is closed, some
  of the deposit has been drawn, or a withdrawal since its day needed it, to be within the account value
  or the allowance. Only what's known to have been recorded before that withdrawal can make up for the
  deposit. A repeat is never refused (1, 6, 10).
- Erasing a voided deposit altogether would change no day's account value, premium for the allowance
  or undrawn premium, nor whether a quote is refused on a day that isn't in doubt (11, in
  src/history_proofs.stet).

**Proved** of every change that's made through `storage.update`, as all are today (src/storage.stet):
- A withdrawal is recorded just as it's quoted, and each deposit loses just what was drawn from it (6).
- A closed contract's history never changes (10).
- The terms and the earlier withdrawals and valuations stay as they were, and so does each deposit,
  except that more of it may be drawn, or it may be voided, after which it never changes. No deposit or
  valuation is added with a date before a recorded withdrawal (6, 11, 12).
- A *sound* history stays sound, and a new contract's is sound. That means that no day's account value
  is negative, the deposits have lost just what was neither free nor earnings, any that's drawn was
  paid by the latest withdrawal's day, no withdrawal is from before the issue, and the entries are
  numbered without gaps (6, 10).
- A new contract is within its allowance, and no change puts a year's free amounts over it (1). Of a
  void, that's proved only if the history is sound and has never been over its allowance. An older
  version gave a larger allowance, so its contracts may have been over. If a later deposit made up the
  excess, voiding that deposit brings the excess back.

**Proved** of a sound history (src/history.stet and src/history_proofs.stet):
- When it's recorded, a valuation sets its own day's account value, a deposit adds its amount to that,
  and a withdrawal subtracts its gross. From a surrender's day on, the value is 0.00 (10).
- An open contract can be surrendered today, unless its issue or an entry that isn't voided is dated
  later. If today's value is in doubt, it needs a valuation first, and one for today is accepted.
- With no valuation, a quote's account value is the premium less the withdrawals, and it has no
  earnings.
- Every account value, quote and change is answered or refused, without a panic.

**Where the proofs stop.** They're about a history in memory, and their totals are defined apart from
the code, in src/history_spec.stet. They don't cover time or memory, the database, or rows that were
loaded or edited by hand, which may not be sound. Nor would they notice a new route that wrote rows
with a statement of its own.

They also take each valuation that isn't in doubt as true (6, 10, 11). So money that isn't there can
still be paid out if such a valuation includes a voided deposit, leaves out a withdrawal that's dated
before it, or already includes a deposit that follows it, as a voided deposit's replacement may.

That a quote is never out of date (5) is only tested. All that's proved is that only the two quote
routes give quotes, and that their replies pass through `storage.read_current`.

**Only tested:**
- That each route passes on the amount and the date that it was sent, loads and saves the history
  faithfully, knows what day it is in `TIME_ZONE`, writes its JSON, and gives the right reason for a
  refusal.
- That a quote or a change with an unknown name in its query is refused, as is an empty `on`.
- That a database from before valuations, voids or doubts is upgraded, and keeps its entries.
- That a void is accepted just if recording the history again without that deposit gives the same
  withdrawals, and that later quotes that are given match that history's, draw for draw (11). A
  withdrawal that an older version recorded can hold up more voids than that, as NOTES.md says.
- That of a void and a withdrawal that needs its deposit, or a surrender, the second sees the first.
- That a quote is kept until its own contract changes, and that no quote or refusal from before a
  change is returned, even by another copy of the server (5). The contract is checked again just before
  each is sent, so only a reply that's already on its way can cross with a commit.
- That racing withdrawals don't take the same money twice, and that a crash or a lost reply leaves one
  saved whole or not at all (6).
- That a change which races a surrender is paid out with it or is refused (10).
- That a retried change is recorded once, whoever retries it, and through any copy (8).
- That an admin remains when several remove each other at once, and that a removed one can't log in or
  save anything more (9).
- Who may call each route (7), how long sessions and keys last, and a key's limit on quotes.
- That a stranger can't tell whether a contract exists, that a key can't see a detail of the history
  which no quote depends on, and that no key or password is stored as it was sent.
- That no key, session token or password is logged, even one that's put in the wrong place (13).
- That the log has a line for each saved change, and none for anything else.
- That the log names each removal and revocation, and that the steps for a restore end the old sessions
  and shut those out again.
- That the largest history fits in a request's limits.

The calculation is also tested against a plain model, on generated terms and histories.

**Checked at run time:** each change is saved only if the history's totals still add up, and the
database refuses to rewrite a contract's terms, a deposit, a withdrawal or a valuation. It also refuses
to restore a voided deposit, to change what its void put in doubt, or to have one both voided and drawn.
