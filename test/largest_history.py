#!/usr/bin/env python3
"""Takes the largest histories that a contract may have through each of their routes."""
import json
import os
import subprocess
import time

from service import running

MOST = 5000
BILLION = 1_000_000_000
ISSUED_ON = "2019-06-15"
LONGEST_SCHEDULE = [0.070001] * 100


def timed(service, method, path, body=None, key=None):
    began = time.monotonic()
    answer = service.call(method, path, body, key)
    print(f"{time.monotonic() - began:.3f} s for {method} {path}", flush=True)
    return answer


def add_contract(service, contract, free_rate=0, schedule=LONGEST_SCHEDULE):
    """Returns the contract's path."""
    terms = {"id": contract, "issued_on": ISSUED_ON, "free_rate": free_rate, "schedule": schedule}
    service.call("POST", "/contracts", terms)
    return f"/contracts/{contract}"


def insert(table, contract, count, **columns):
    """Adds entries 1 to `count` directly, to save time. Each value is SQL, and can use the entry's
    number `n` and the contract's `issued_on` and `schedule`."""
    statement = f"""
        insert into {table} (contract_id, number, {", ".join(columns)})
        select id, n, {", ".join(str(value) for value in columns.values())}
        from contract, generate_series(1, {count}) n where id = '{contract}'
        """
    subprocess.run(["psql", os.environ["DATABASE_URL"], "-q", "-v", "ON_ERROR_STOP=1", "-c", statement], check=True)


def count_listed(service, path):
    count, after = 0, ""
    while after is not None:
        page = service.call("GET", f"{path}?after={after}")
        count, after = count + len(page["items"]), page.get("next")
    return count


def add_all_but_the_last_of_each_kind(service, name):
    """Each withdrawal drew 1 from the first deposit. Returns the contract's path."""
    contract = add_contract(service, name)
    draw = {"deposit": 1, "paid_on": ISSUED_ON, "amount": 1, "completed_years": 0, "rate": 0.070001, "charge": 0.07}
    insert("deposit", name, MOST - 1, paid_on="issued_on", amount=200000, schedule="schedule",
           drawn=f"case when n = 1 then {MOST - 1} else 0 end")
    insert("withdrawal", name, MOST - 1, taken_on="issued_on", gross=1, free=0, charge=0.07,
           draws=f"'{json.dumps([draw])}'")
    insert("valuation", name, MOST - 1, valued_on="issued_on", value=BILLION,
           deposits_before=MOST - 1, withdrawals_before=MOST - 1)
    return contract


def a_history_is_filled_and_then_surrendered(service):
    contract = add_all_but_the_last_of_each_kind(service, "full")
    assert timed(service, "POST", f"{contract}/deposits", {"amount": BILLION})["number"] == MOST
    assert service.send("POST", f"{contract}/deposits", {"amount": 1})[1]["code"] == "history_full"

    # The largest withdrawal draws on every layer.
    quote = timed(service, "GET", f"{contract}/quote?gross={BILLION}")
    assert len(quote["draws"]) == MOST
    assert timed(service, "GET", f"{contract}/quote?gross={BILLION}") == quote

    taken = timed(service, "POST", f"{contract}/withdrawals", {"gross": BILLION}, "w-1")
    assert taken["number"] == MOST and taken["charge"] == quote["charge"]
    assert timed(service, "POST", f"{contract}/withdrawals", {"gross": BILLION}, "w-1") == taken
    assert service.send("POST", f"{contract}/withdrawals", {"gross": 1})[1]["code"] == "history_full"
    assert timed(service, "GET", f"{contract}/quote?gross=100")["draws"][0]["deposit"] == MOST

    assert timed(service, "POST", f"{contract}/valuations", {"value": BILLION})["number"] == MOST
    assert service.send("POST", f"{contract}/valuations", {"value": 1})[1]["code"] == "history_full"
    assert timed(service, "GET", contract)["account_value"] == BILLION

    for kind in ["deposits", "withdrawals", "valuations"]:
        assert count_listed(service, f"{contract}/{kind}") == MOST

    quote = timed(service, "GET", f"{contract}/surrender-quote")
    taken = timed(service, "POST", f"{contract}/surrender", {})
    assert taken["number"] == MOST + 1 and taken["gross"] == quote["gross"] == BILLION
    assert timed(service, "GET", contract)["account_value"] == 0


def the_largest_surrender_is_paid(service, name, free_rate, free, charge):
    """It's for a valuation and every deposit, each of the largest size."""
    contract = add_contract(service, name, free_rate, schedule=[1] * 100)
    service.call("POST", f"{contract}/valuations", {"value": BILLION, "valued_on": ISSUED_ON})
    insert("deposit", name, MOST, paid_on="issued_on", amount=BILLION, drawn=0, schedule="schedule")

    quote = timed(service, "GET", f"{contract}/surrender-quote")
    agreed = {"gross": (MOST + 1) * BILLION}
    taken = timed(service, "POST", f"{contract}/surrender", agreed, name)
    assert taken["gross"] == (MOST + 1) * BILLION and taken["draws"] == quote["draws"]
    assert (taken["free"], taken["charge"]) == (free, charge)
    assert timed(service, "POST", f"{contract}/surrender", agreed, name) == taken
    assert timed(service, "GET", f"{contract}/withdrawals")["items"] == [taken]


def the_slowest_void_checks_every_withdrawal(service):
    """Each withdrawal was free, so its allowance has to be checked as well as its account value."""
    name = "slowest-void"
    contract = add_contract(service, name, free_rate=0.1)
    insert("deposit", name, MOST, paid_on=f"issued_on + {MOST} / 2 - n / 2", amount=200000, drawn=0,
           schedule="schedule")
    insert("valuation", name, MOST, valued_on="issued_on + n / 2", value=BILLION,
           deposits_before=MOST, withdrawals_before=0)
    insert("withdrawal", name, MOST, taken_on=f"issued_on + {MOST} / 2", gross=1, free=1, charge=0, draws="'[]'",
           deposits_before=MOST)

    before = timed(service, "GET", f"{contract}/surrender-quote?on=2030-01-01")
    voided = timed(service, "POST", f"{contract}/deposits/1/void")
    assert voided["voided"] and timed(service, "POST", f"{contract}/deposits/1/void") == voided
    after = timed(service, "GET", f"{contract}/surrender-quote?on=2030-01-01")
    assert before["free"] - after["free"] == 20000
    assert service.send("POST", f"{contract}/deposits", {"amount": 1})[1]["code"] == "history_full"


def a_doubt_is_found_among_the_most_voids(service):
    """All but one of the deposits are voided, and only the last void puts the valuations in doubt."""
    name = "most-voids"
    contract = add_contract(service, name)
    insert("deposit", name, MOST, paid_on="issued_on", amount=200000, drawn=0, schedule="schedule",
           voided=f"n < {MOST} - 1")
    insert("valuation", name, MOST - 1, valued_on="issued_on + n / 2", value=400000,
           deposits_before=MOST, withdrawals_before=0)

    timed(service, "POST", f"{contract}/deposits/{MOST}/void")
    assert timed(service, "GET", contract)["needs_valuation"]
    assert service.send("POST", f"{contract}/surrender")[1]["code"] == "needs_valuation"
    timed(service, "POST", f"{contract}/valuations", {"value": 200000})
    assert timed(service, "POST", f"{contract}/surrender")["gross"] == 200000


def main():
    with running() as service:
        a_history_is_filled_and_then_surrendered(service)
        the_largest_surrender_is_paid(service, "all-charged", free_rate=0, free=0, charge=MOST * BILLION)
        the_largest_surrender_is_paid(service, "nearly-all-free", free_rate=1, free=MOST * BILLION, charge=BILLION)
        the_slowest_void_checks_every_withdrawal(service)
        a_doubt_is_found_among_the_most_voids(service)


main()
