// The tables. `stet test` checks every statement in the program against them.
import server/api_keys_sql
import server/cached
import server/db
import server/db_group
import server/db_rules
import server/idempotency_sql
import server/members_sql
import server/session_sql

pub type Migrations {}

// At startup the server runs any of these that it hasn't run before. To change a table, add a step
// at the end, and never edit one that has run. For a rule that spans rows, such as a total, add a
// step from server/db_rules (`stet doc SQL-RULES.checked`).
pub Migrations is db.Schema {
  steps = [
    // Another app has another id, so neither starts on the other's database. Only change it if you
    // copy this project to begin a new app.
    db.app_id("9fc4d5e966c818e7"),
    idempotency_sql.create_table,
    members_sql.create_table,
    session_sql.create_table,
    db_group.create_table,
    cached.create_table,
    db.step(
      "create_contract",
      """
        create table contract (
          id text primary key,
          issued_on date not null,
          free_rate numeric(7, 6) not null check (free_rate between 0 and 1),
          schedule jsonb not null)
        """,
    ),
    db.step(
      "create_deposit",
      """
        create table deposit (
          contract_id text not null references contract,
          number bigint not null,
          paid_on date not null,
          amount numeric(12, 2) not null check (amount > 0),
          drawn numeric(12, 2) not null check (drawn between 0 and amount),
          schedule jsonb not null,
          primary key (contract_id, number))
        """,
    ),
    db.step(
      "create_withdrawal",
      """
        create table withdrawal (
          contract_id text not null references contract,
          number bigint not null,
          taken_on date not null,
          gross numeric(12, 2) not null check (gross > 0),
          free numeric(12, 2) not null check (free between 0 and gross),
          draws jsonb not null,
          charge numeric(12, 2) not null check (charge between 0 and gross - free),
          primary key (contract_id, number))
        """,
    ),

    // What a withdrawal cost never changes, and nor does anything that it was priced from.
    db_rules.on_update("terms_are_final", "contract", "false"),
    db_rules.on_update("withdrawal_is_final", "withdrawal", "false"),
    db_rules.on_delete("withdrawal_is_kept", "withdrawal", "false"),
    db_rules.on_delete("deposit_is_kept", "deposit", "false"),
    db_rules.on_update(
      "deposit_is_only_drawn",
      "deposit",
      """
        new.drawn >= old.drawn
        and (new.contract_id, new.number, new.paid_on, new.amount, new.schedule)
          = (old.contract_id, old.number, old.paid_on, old.amount, old.schedule)
        """,
    ),
    api_keys_sql.create_table,
    db.step(
      "create_client",
      "create table client (id bigserial primary key, name text not null unique)",
    ),

    // An older build would ignore valuations, and pay out money that isn't there.
    db.step(
      "create_valuation",
      """
        create table valuation (
          contract_id text not null references contract,
          number bigint not null,
          valued_on date not null,
          value numeric(12, 2) not null check (value >= 0),
          deposits_before bigint not null,
          withdrawals_before bigint not null,
          primary key (contract_id, number))
        """,
    ).block_rollback(),
    db_rules.on_update("valuation_is_final", "valuation", "false"),
    db_rules.on_delete("valuation_is_kept", "valuation", "false"),
    db.step(
      "add_withdrawal_earnings",
      """
        alter table withdrawal
          add column earnings numeric(15, 2) not null default 0 check (earnings >= 0),
          add constraint earnings_are_not_charged check (charge <= gross - free - earnings)
        """,
    ),

    // A surrender may be for nothing, or for a valuation and 5,000 deposits of the largest size. An
    // older build would go on changing a closed contract.
    db.step(
      "add_withdrawal_surrender",
      """
        alter table withdrawal
          add column surrender boolean not null default false,
          alter column gross type numeric(15, 2),
          alter column free type numeric(15, 2),
          alter column charge type numeric(15, 2),
          drop constraint withdrawal_gross_check,
          add constraint withdrawal_gross_check check (gross > 0 or (surrender and gross = 0))
        """,
    ).block_rollback(),

    // An older build would count a voided deposit, and pay it out.
    db.step(
      "add_deposit_voided",
      """
        alter table deposit
          add column voided boolean not null default false,
          add constraint voided_is_not_drawn check (not voided or drawn = 0)
        """,
    ).block_rollback(),
    db_rules.on_update("void_is_final", "deposit", "new.voided or not old.voided"),
    db.step(
      "add_withdrawal_deposits_before",
      "alter table withdrawal add column deposits_before bigint not null default 0",
    ),

    // Every quote counts its contract's voids, even one that's kept.
    db.step(
      "index_voided_deposits",
      "create index voided_deposits on deposit (contract_id) where voided",
    ),

    // An older build would pay out from a valuation that a void has put in doubt.
    db.step(
      "add_deposit_valuations_before_void",
      "alter table deposit add column valuations_before_void bigint not null default 0",
    ).block_rollback(),
    db_rules.on_update(
      "doubt_is_final",
      "deposit",
      "not old.voided or new.valuations_before_void = old.valuations_before_void",
    ),
  ]
}
