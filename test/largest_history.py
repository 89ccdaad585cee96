#!/usr/bin/env python3
"""Takes the largest history that a contract may have through each of its routes."""
import json
import os
import subprocess
import time

from service import running

MOST = 5000
LONGEST_SCHEDULE = [0.070001] * 100


def timed(service, method, path, body=None, key=None):
    began = time.monotonic()
    answer = service.call(method, path, body, key)
    print(f"{time.monotonic() - began:.3f} s for {method} {path}", flush=True)
    return answer


with running() as service:
    terms = {"id": "A", "issued_on": "2019-06-15", "free_rate": 0, "schedule": LONGEST_SCHEDULE}
    service.call("POST", "/contracts", terms)

    # All but the last of each kind are added directly, to save time. Each withdrawal drew 1.
    draw = {"deposit": 1, "paid_on": "2019-06-15", "amount": 1, "completed_years": 0,
            "rate": 0.070001, "charge": 0.07}
    subprocess.run(["psql", os.environ["DATABASE_URL"], "-q", "-v", "ON_ERROR_STOP=1", "-c", f"""
        insert into deposit
        select id, n, issued_on, 200000, case when n = 1 then {MOST - 1} else 0 end, schedule
        from contract, generate_series(1, {MOST - 1}) n;
        insert into withdrawal
        select id, n, issued_on, 1, 0, '{json.dumps([draw])}', 0.07
        from contract, generate_series(1, {MOST - 1}) n
        """], check=True)

    assert timed(service, "POST", "/contracts/A/deposits", {"amount": 1_000_000_000})["number"] == MOST
    assert service.send("POST", "/contracts/A/deposits", {"amount": 1})[1]["code"] == "history_full"

    # The largest withdrawal draws on every layer.
    quote = timed(service, "GET", "/contracts/A/quote?gross=1000000000")
    assert len(quote["draws"]) == MOST
    assert timed(service, "GET", "/contracts/A/quote?gross=1000000000") == quote

    taken = timed(service, "POST", "/contracts/A/withdrawals", {"gross": 1_000_000_000}, "w-1")
    assert taken["number"] == MOST and taken["charge"] == quote["charge"]
    assert timed(service, "POST", "/contracts/A/withdrawals", {"gross": 1_000_000_000}, "w-1") == taken
    assert service.send("POST", "/contracts/A/withdrawals", {"gross": 1})[1]["code"] == "history_full"
    assert timed(service, "GET", "/contracts/A/quote?gross=100")["draws"][0]["deposit"] == MOST

    for kind in ["deposits", "withdrawals"]:
        count, after = 0, ""
        while after is not None:
            page = service.call("GET", f"/contracts/A/{kind}?after={after}")
            count, after = count + len(page["items"]), page.get("next")
        assert count == MOST
