#!/usr/bin/env python3
"""Two copies of the program share a database. Each scene has contracts of its own."""
from concurrent.futures import ThreadPoolExecutor

from service import PASSWORD, running


def add_contract(service, contract, deposit, free_rate=0):
    """Adds a contract that charges 100% and has one deposit, and returns its path."""
    terms = {"id": contract, "issued_on": "2019-06-15", "free_rate": free_rate, "schedule": [1]}
    service.call("POST", "/contracts", terms)
    service.call("POST", f"/contracts/{contract}/deposits", {"amount": deposit})
    return f"/contracts/{contract}"


def race(turns, take_turn):
    with ThreadPoolExecutor(8) as pool:
        return list(pool.map(take_turn, range(turns)))


def no_quote_is_older_than_the_other_copys_withdrawal(first, second):
    # Only the first layer is charged, so a quote's charge is what's left of it. Each withdrawal takes 1.
    contract = add_contract(first, "fresh-quotes", deposit=80)
    second.call("POST", f"{contract}/deposits", {"amount": 1000, "schedule": []})

    def withdraw_and_ask_the_other_copy(turn):
        writer, reader = (first, second) if turn % 2 == 0 else (second, first)
        reader.call("GET", f"{contract}/quote?gross=500")
        number = writer.call("POST", f"{contract}/withdrawals", {"gross": 1})["number"]
        charge = reader.call("GET", f"{contract}/quote?gross=500")["charge"]
        assert charge <= 80 - number, f"a quote from before withdrawal {number} was returned"
        return number

    assert sorted(race(80, withdraw_and_ask_the_other_copy)) == list(range(1, 81))


def a_change_ends_the_quote_that_the_other_copy_kept(first, second):
    for name, path, body in [("revalued", "valuations", {"value": 9000}), ("voided", "deposits/1/void", None)]:
        contract = add_contract(first, name, deposit=15000)
        second.call("GET", f"{contract}/quote?gross=12000")
        first.call("POST", f"{contract}/{path}", body)
        assert second.send("GET", f"{contract}/quote?gross=12000")[1]["code"] == "over_balance"


def withdrawals_share_one_balance_and_one_allowance(first, second):
    # Forty withdrawals of 30 compete for a balance of 1,000, and an allowance of 100.
    contract = add_contract(first, "one-balance", deposit=1000, free_rate=0.1)

    def withdraw(turn):
        return [first, second][turn % 2].send("POST", f"{contract}/withdrawals", {"gross": 30})[0]

    assert sorted(race(40, withdraw)) == [201] * 33 + [409] * 7
    taken = second.call("GET", f"{contract}/withdrawals")["items"]
    assert sum(withdrawal["free"] for withdrawal in taken) == 100
    assert second.call("GET", f"{contract}/deposits")["items"][0]["drawn"] == 890


def a_withdrawal_sent_through_both_copies_is_recorded_once(first, second):
    # A member of staff on one copy and an admin on the other send each withdrawal at the same time.
    first.call("POST", "/staff", {"name": "ann", "password": PASSWORD})
    senders = [first.log_in("ann"), second]
    contract = add_contract(first, "sent-twice", deposit=1000)

    def withdraw_under_a_key(turn):
        return senders[turn % 2].call("POST", f"{contract}/withdrawals", {"gross": 1}, f"w-{turn // 2}")

    replies = race(40, withdraw_under_a_key)
    assert replies[0::2] == replies[1::2]
    assert len(second.call("GET", f"{contract}/withdrawals")["items"]) == 20


def races_with_a_surrender(first, second, name, path, body):
    """Yields the replies to a surrender through one copy and a change through the other, 20 times."""
    for turn in range(20):
        contract = add_contract(first, f"{name}-{turn}", deposit=15000)
        with ThreadPoolExecutor(2) as pool:
            surrender = pool.submit(first.send, "POST", f"{contract}/surrender")
            other = pool.submit(second.send, "POST", f"{contract}/{path}", body)
        yield surrender.result(), other.result()


def a_deposit_is_paid_out_with_a_surrender_or_is_refused(first, second):
    for (_, taken), (status, paid) in races_with_a_surrender(first, second, "deposit", "deposits", {"amount": 1000}):
        outcome = (status, paid.get("code"), taken["gross"])
        assert outcome in [(201, None, 16000), (409, "surrendered", 15000)], outcome


def a_void_comes_out_of_a_surrender_or_is_refused(first, second):
    for (_, taken), (status, voided) in races_with_a_surrender(first, second, "void", "deposits/1/void", None):
        outcome = (status, voided.get("code"), taken["gross"])
        assert outcome in [(200, None, 0), (409, "surrendered", 15000)], outcome


def one_of_two_surrenders_is_recorded(first, second):
    for replies in races_with_a_surrender(first, second, "surrender", "surrender", {}):
        assert {(status, reply.get("code")) for status, reply in replies} == {(201, None), (409, "surrendered")}


def main():
    with running(0) as first, running(1) as second:
        no_quote_is_older_than_the_other_copys_withdrawal(first, second)
        a_change_ends_the_quote_that_the_other_copy_kept(first, second)
        withdrawals_share_one_balance_and_one_allowance(first, second)
        a_withdrawal_sent_through_both_copies_is_recorded_once(first, second)
        a_deposit_is_paid_out_with_a_surrender_or_is_refused(first, second)
        a_void_comes_out_of_a_surrender_or_is_refused(first, second)
        one_of_two_surrenders_is_recorded(first, second)


main()
