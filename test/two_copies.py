#!/usr/bin/env python3
"""Two copies of the program share a database, and race on one contract."""
from concurrent.futures import ThreadPoolExecutor

from service import PASSWORD, running

with running(0) as first, running(1) as second:
    copies = [first, second]

    # At a rate of 100%, a quote's charge is what's left of the first layer. Each withdrawal takes 1.
    terms = {"id": "A", "issued_on": "2019-06-15", "free_rate": 0, "schedule": [1]}
    first.call("POST", "/contracts", terms)
    first.call("POST", "/contracts/A/deposits", {"amount": 80})
    second.call("POST", "/contracts/A/deposits", {"amount": 1000, "schedule": []})

    def withdraw_and_ask_the_other_copy(turn):
        writer, reader = copies[turn % 2], copies[1 - turn % 2]
        reader.call("GET", "/contracts/A/quote?gross=500")
        number = writer.call("POST", "/contracts/A/withdrawals", {"gross": 1})["number"]
        charge = reader.call("GET", "/contracts/A/quote?gross=500")["charge"]
        assert charge <= 80 - number, f"a quote from before withdrawal {number} was returned"
        return number

    with ThreadPoolExecutor(8) as pool:
        assert sorted(pool.map(withdraw_and_ask_the_other_copy, range(80))) == list(range(1, 81))

    # Forty withdrawals of 30 compete for a balance of 1,000, and an allowance of 100.
    first.call("POST", "/contracts", terms | {"id": "B", "free_rate": 0.1})
    first.call("POST", "/contracts/B/deposits", {"amount": 1000})

    def withdraw(turn):
        return copies[turn % 2].send("POST", "/contracts/B/withdrawals", {"gross": 30})[0]

    with ThreadPoolExecutor(8) as pool:
        assert sorted(pool.map(withdraw, range(40))) == [201] * 33 + [409] * 7

    taken = second.call("GET", "/contracts/B/withdrawals")["items"]
    assert sum(withdrawal["free"] for withdrawal in taken) == 100
    assert second.call("GET", "/contracts/B/deposits")["items"][0]["drawn"] == 890

    # A member of staff on one copy and an admin on the other send each withdrawal at the same time.
    first.call("POST", "/staff", {"name": "ann", "password": PASSWORD})
    senders = [first.log_in("ann"), second]
    first.call("POST", "/contracts", terms | {"id": "C"})
    first.call("POST", "/contracts/C/deposits", {"amount": 1000})

    def withdraw_under_a_key(turn):
        return senders[turn % 2].call("POST", "/contracts/C/withdrawals", {"gross": 1}, f"w-{turn // 2}")

    with ThreadPoolExecutor(8) as pool:
        replies = list(pool.map(withdraw_under_a_key, range(40)))

    assert replies[0::2] == replies[1::2]
    assert len(second.call("GET", "/contracts/C/withdrawals")["items"]) == 20

    # A valuation through one copy ends the quote that the other has kept.
    first.call("POST", "/contracts", terms | {"id": "D"})
    first.call("POST", "/contracts/D/deposits", {"amount": 15000})
    second.call("GET", "/contracts/D/quote?gross=12000")
    first.call("POST", "/contracts/D/valuations", {"value": 9000})
    assert second.send("GET", "/contracts/D/quote?gross=12000")[1]["code"] == "over_balance"

    def race_a_surrender(contract, path, body):
        """Returns the replies to a surrender through one copy, and to a change through the other."""
        first.call("POST", "/contracts", terms | {"id": contract})
        first.call("POST", f"/contracts/{contract}/deposits", {"amount": 15000})
        with ThreadPoolExecutor(2) as pool:
            surrender = pool.submit(first.send, "POST", f"/contracts/{contract}/surrender")
            other = pool.submit(second.send, "POST", f"/contracts/{contract}/{path}", body)
        return surrender.result(), other.result()

    for turn in range(20):
        (_, taken), (status, paid) = race_a_surrender(f"E-{turn}", "deposits", {"amount": 1000})
        outcome = (status, paid.get("code"), taken["gross"])
        assert outcome in [(201, None, 16000), (409, "surrendered", 15000)], outcome

        replies = race_a_surrender(f"F-{turn}", "surrender", {})
        assert {(status, reply.get("code")) for status, reply in replies} == {(201, None), (409, "surrendered")}

    for turn in range(20):
        (_, taken), (status, voided) = race_a_surrender(f"G-{turn}", "deposits/1/void", None)
        outcome = (status, voided.get("code"), taken["gross"])
        assert outcome in [(200, None, 0), (409, "surrendered", 15000)], outcome

    # A void through one copy ends the quote that the other has kept.
    first.call("POST", "/contracts", terms | {"id": "H"})
    first.call("POST", "/contracts/H/deposits", {"amount": 15000})
    second.call("GET", "/contracts/H/quote?gross=12000")
    first.call("POST", "/contracts/H/deposits/1/void")
    assert second.send("GET", "/contracts/H/quote?gross=12000")[1]["code"] == "over_balance"
