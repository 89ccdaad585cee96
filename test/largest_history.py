#!/usr/bin/env python3
"""Takes the largest history that a contract may have through each of its routes."""
import json
import os
import subprocess
import time

from service import running

MOST = 5000
LONGEST_SCHEDULE = [0.070001] * 100


def timed(service, method, path, body=None, key=None):
    began = time.monotonic()
    answer = service.call(method, path, body, key)
    print(f"{time.monotonic() - began:.3f} s for {method} {path}", flush=True)
    return answer


def run_sql(statements):
    subprocess.run(["psql", os.environ["DATABASE_URL"], "-q", "-v", "ON_ERROR_STOP=1", "-c", statements],
                   check=True)


with running() as service:
    terms = {"id": "A", "issued_on": "2019-06-15", "free_rate": 0, "schedule": LONGEST_SCHEDULE}
    service.call("POST", "/contracts", terms)

    # All but the last of each kind are added directly, to save time. Each withdrawal drew 1.
    draw = {"deposit": 1, "paid_on": "2019-06-15", "amount": 1, "completed_years": 0,
            "rate": 0.070001, "charge": 0.07}
    run_sql(f"""
        insert into deposit
        select id, n, issued_on, 200000, case when n = 1 then {MOST - 1} else 0 end, schedule
        from contract, generate_series(1, {MOST - 1}) n;
        insert into withdrawal
        select id, n, issued_on, 1, 0, '{json.dumps([draw])}', 0.07
        from contract, generate_series(1, {MOST - 1}) n;
        insert into valuation
        select id, n, issued_on, 1000000000, {MOST - 1}, {MOST - 1}
        from contract, generate_series(1, {MOST - 1}) n
        """)

    assert timed(service, "POST", "/contracts/A/deposits", {"amount": 1_000_000_000})["number"] == MOST
    assert service.send("POST", "/contracts/A/deposits", {"amount": 1})[1]["code"] == "history_full"

    # The largest withdrawal draws on every layer.
    quote = timed(service, "GET", "/contracts/A/quote?gross=1000000000")
    assert len(quote["draws"]) == MOST
    assert timed(service, "GET", "/contracts/A/quote?gross=1000000000") == quote

    taken = timed(service, "POST", "/contracts/A/withdrawals", {"gross": 1_000_000_000}, "w-1")
    assert taken["number"] == MOST and taken["charge"] == quote["charge"]
    assert timed(service, "POST", "/contracts/A/withdrawals", {"gross": 1_000_000_000}, "w-1") == taken
    assert service.send("POST", "/contracts/A/withdrawals", {"gross": 1})[1]["code"] == "history_full"
    assert timed(service, "GET", "/contracts/A/quote?gross=100")["draws"][0]["deposit"] == MOST

    assert timed(service, "POST", "/contracts/A/valuations", {"value": 1_000_000_000})["number"] == MOST
    assert service.send("POST", "/contracts/A/valuations", {"value": 1})[1]["code"] == "history_full"
    assert timed(service, "GET", "/contracts/A")["account_value"] == 1_000_000_000

    for kind in ["deposits", "withdrawals", "valuations"]:
        count, after = 0, ""
        while after is not None:
            page = service.call("GET", f"/contracts/A/{kind}?after={after}")
            count, after = count + len(page["items"]), page.get("next")
        assert count == MOST

    # A full history can still be surrendered.
    quote = timed(service, "GET", "/contracts/A/surrender-quote")
    taken = timed(service, "POST", "/contracts/A/surrender", {})
    assert taken["number"] == MOST + 1 and taken["gross"] == quote["gross"] == 1_000_000_000
    assert timed(service, "GET", "/contracts/A")["account_value"] == 0

    # The largest surrender is a valuation and every deposit, each of the largest size. It's all
    # charged, or else it's nearly all free.
    for contract, free_rate, free, charge in [("B", 0, 0, MOST * 10**9), ("C", 1, MOST * 10**9, 10**9)]:
        service.call("POST", "/contracts", terms | {"id": contract, "free_rate": free_rate, "schedule": [1] * 100})
        service.call("POST", f"/contracts/{contract}/valuations", {"value": 10**9, "valued_on": "2019-06-15"})
        run_sql(f"""
            insert into deposit
            select id, n, issued_on, 1000000000, 0, schedule
            from contract, generate_series(1, {MOST}) n where id = '{contract}'
            """)
        quote = timed(service, "GET", f"/contracts/{contract}/surrender-quote")
        agreed = {"gross": (MOST + 1) * 10**9}
        taken = timed(service, "POST", f"/contracts/{contract}/surrender", agreed, contract)
        assert taken["gross"] == (MOST + 1) * 10**9 and taken["draws"] == quote["draws"]
        assert (taken["free"], taken["charge"]) == (free, charge)
        assert timed(service, "POST", f"/contracts/{contract}/surrender", agreed, contract) == taken
        assert timed(service, "GET", f"/contracts/{contract}/withdrawals")["items"] == [taken]

    # The slowest void has to check every withdrawal, each of which was free.
    service.call("POST", "/contracts", terms | {"id": "D", "free_rate": 0.1})
    run_sql(f"""
        insert into deposit
        select id, n, issued_on + {MOST} / 2 - n / 2, 200000, 0, schedule
        from contract, generate_series(1, {MOST}) n where id = 'D';
        insert into valuation
        select id, n, issued_on + n / 2, 1000000000, {MOST}, 0
        from contract, generate_series(1, {MOST}) n where id = 'D';
        insert into withdrawal
        select id, n, issued_on + {MOST} / 2, 1, 1, '[]', 0, 0, false, {MOST}
        from contract, generate_series(1, {MOST}) n where id = 'D'
        """)
    before = timed(service, "GET", "/contracts/D/surrender-quote?on=2030-01-01")
    voided = timed(service, "POST", "/contracts/D/deposits/1/void")
    assert voided["voided"] and timed(service, "POST", "/contracts/D/deposits/1/void") == voided
    after = timed(service, "GET", "/contracts/D/surrender-quote?on=2030-01-01")
    assert before["free"] - after["free"] == 20000
    assert service.send("POST", "/contracts/D/deposits", {"amount": 1})[1]["code"] == "history_full"

    # All but one of the deposits are voided, and only the last void puts the valuations in doubt.
    service.call("POST", "/contracts", terms | {"id": "E"})
    run_sql(f"""
        insert into deposit
        select id, n, issued_on, 200000, 0, schedule, n < {MOST} - 1
        from contract, generate_series(1, {MOST}) n where id = 'E';
        insert into valuation
        select id, n, issued_on + n / 2, 400000, {MOST}, 0
        from contract, generate_series(1, {MOST - 1}) n where id = 'E'
        """)
    timed(service, "POST", f"/contracts/E/deposits/{MOST}/void")
    assert timed(service, "GET", "/contracts/E")["needs_valuation"]
    assert service.send("POST", "/contracts/E/surrender")[1]["code"] == "needs_valuation"
    timed(service, "POST", "/contracts/E/valuations", {"value": 200000})
    assert timed(service, "POST", "/contracts/E/surrender")["gross"] == 200000
