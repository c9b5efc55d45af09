#!/usr/bin/env python3
# Sends the built server the largest of each thing that it allows, and checks the answers against
# dates and amounts that are worked out here. A check relies only on what it's passed and what it
# records itself. `main` says what they share.
import time
from concurrent.futures import ThreadPoolExecutor
from contextlib import contextmanager
from dataclasses import dataclass
from datetime import date, timedelta
from decimal import Decimal

from harness import TOKEN, call, refusal, running_server

CONTRACTS, FORWARDING_DAYS, DEADLINE_DAYS, PAGE = 30, 90, 3660, 50
LONGEST_DEADLINES = {"breakdown": DEADLINE_DAYS, "fuel": DEADLINE_DAYS}
INCIDENT = date(2020, 1, 6)
AMOUNT = 1_000_000_000_000


def timed(method, path, body=None):
    start = time.monotonic()
    reply = call(method, path, body)
    print(f"{method} {path}: {time.monotonic() - start:.3f} s")
    return reply


# Records


def record_full_year(year):
    days = [date(year, 1, 1) + timedelta(3 * n) for n in range(100)]
    call("PUT", f"/holidays/{year}", {"days": [str(day) for day in days], "is_complete": True})
    return days


def record_parties():
    parties = [
        {"name": f"{n:船>200}", "forwarding_days": FORWARDING_DAYS} for n in range(CONTRACTS + 1)
    ]
    return [call("POST", "/parties", party)["id"] for party in parties]


def chain_body(party_ids, terms_at):
    # The parties run from the owner down, and `terms_at` gives the terms at each position.
    contracts = [{"charterer_id": id, "terms": terms_at(at)} for at, id in enumerate(party_ids[1:])]
    return {"ship": "船" * 200, "owner_id": party_ids[0], "contracts": contracts}


def largest_terms(position):
    return {
        "deadline_days": LONGEST_DEADLINES,
        "minimum": 0.01,
        "minimum_is_deductible": True,
        "maximum": AMOUNT,
        "excluded_causes": [f"{position * 100 + n:060}" for n in range(100)],
    }


def same_day_terms(_position):
    return {"deadline_days": {"breakdown": 0, "fuel": 0}}


@dataclass
class Chain:
    path: str
    party_ids: list
    claim_path: str  # that of one of its claims


@contextmanager
def largest_chain(party_ids):
    # Its last charterer has filed a full page of claims on the day of the incident. They're all
    # deleted afterward, so they're the only claims that there are.
    chain_id = call("POST", "/chains", chain_body(party_ids, largest_terms))["id"]
    details = {
        "chain_id": chain_id,
        "claimant_id": party_ids[-1],
        "kind": "fuel",
        "cause": "off_spec",
        "amount": AMOUNT,
        "incident_on": str(INCIDENT),
        "filed_on": str(INCIDENT),
    }
    with ThreadPoolExecutor(4) as clients:
        claim_ids = list(clients.map(lambda _: call("POST", "/claims", details)["id"], range(PAGE)))

    yield Chain(f"/chains/{chain_id}", party_ids, f"/claims/{claim_ids[0]}")

    for id in claim_ids:
        call("DELETE", f"/claims/{id}")
    call("DELETE", f"/chains/{chain_id}")


def deliver_to_owner(chain):
    # Each company passes the claim on as soon as it's the holder. Returns the claim as it ends up.
    for holder_id in reversed(chain.party_ids[1:-1]):
        assert call("GET", chain.claim_path)["next_step"]["from"]["id"] == holder_id
        path = f"{chain.claim_path}/deliveries/{holder_id}"
        claim = call("PUT", path, {"delivered_on": str(INCIDENT)})
    return claim


# Checks of the largest chain


def check_reports(holidays):
    days = [INCIDENT + timedelta(n) for n in range(DEADLINE_DAYS + 1)]
    working = [day for day in days if day.weekday() < 5 and day not in holidays]
    in_time = (len(working) - 1) // FORWARDING_DAYS + 1
    assert 1 < in_time < CONTRACTS

    claims = timed("GET", "/claims")["items"]
    assert len(claims) == PAGE
    for claim in claims:
        assert claim["safe_date"] is None and claim["years_without_holidays"] == []
        assert sum(share["amount"] for share in claim["left_with"]) == AMOUNT
        assert claim["left_with"][in_time]["reason"] == "too_late"
        for n in range(1, in_time):
            assert claim["contracts"][n]["arrives_on"] == str(working[n * FORWARDING_DAYS])
            assert claim["contracts"][n]["file_by"] == str(working[-1 - n * FORWARDING_DAYS])


def check_due_and_gaps(chain):
    # Each is read by one client, and then by several at once.
    claims = call("GET", "/claims")["items"]
    due, gaps = f"/due?status={claims[0]['next_step']['status']}", f"{chain.path}/gaps"
    assert timed("GET", due)["items"] == claims
    assert len(timed("GET", gaps)["exposed"]) == CONTRACTS - 1
    with ThreadPoolExecutor(8) as clients:
        list(clients.map(lambda path: timed("GET", path), ["/claims", due, gaps] * 4))


def check_filed(chain):
    # Every company moves, and the claimant ends up under the owner.
    reordered = chain.party_ids[:1] + list(reversed(chain.party_ids[1:]))
    assert refusal("PUT", chain.path, chain_body(reordered, same_day_terms)) == (409, "is_filed")


def check_deliveries(chain):
    claim = deliver_to_owner(chain)
    assert claim["next_step"] is None
    assert claim["left_with"][-1]["amount"] == AMOUNT - CONTRACTS * Decimal("0.01")
    assert refusal("DELETE", chain.path) == (409, "has_claims")

    call("PUT", chain.path, chain_body(chain.party_ids, same_day_terms))
    assert call("GET", chain.claim_path)["left_with"][-1]["amount"] == AMOUNT


def check_maximums(chain):
    # Each contract pays a dollar less than the one below it.
    def capped_terms(position):
        return {"deadline_days": LONGEST_DEADLINES, "maximum": AMOUNT - CONTRACTS + position}

    deliver_to_owner(chain)  # In their recorded times, the companies would be too late.
    call("PUT", chain.path, chain_body(chain.party_ids, capped_terms))
    shares = timed("GET", chain.claim_path)["left_with"]
    left = [(share["amount"], share["reason"]) for share in shares]
    assert left == [(1, "over_maximum")] * CONTRACTS + [(AMOUNT - CONTRACTS, "owner")]
    exposed = timed("GET", f"{chain.path}/gaps")["exposed"]
    assert [gaps["most_held"] for gaps in exposed] == [1] * (CONTRACTS - 1)


# Other checks


def check_largest_save():
    # It replaces a full year. Naming all the other days from 2000 on nearly fills a request's 512 KiB.
    record_full_year(2099)
    days = [str(date(2099, 1, 2) + timedelta(3 * n)) for n in range(100)]
    every_day = (str(date(2000, 1, 1) + timedelta(n)) for n in range(37_000))
    save = {"days": days, "removing": [day for day in every_day if day not in days]}
    assert timed("PUT", "/holidays/2099", save) == {"days": days, "is_complete": False}


def check_largest_name():
    # With this much white space, it nearly fills a request's 512 KiB.
    name, padding = "船\u00a0" * 99 + "船船", " " * 250_000
    party = {"name": padding + name + padding, "forwarding_days": 0}
    assert call("POST", "/parties", party)["name"] == name
    twin = {**party, "name": party["name"].replace("\u00a0", "\t")}
    assert refusal("POST", "/parties", twin) == (409, "name_taken")


def check_account_pages(staff_ids):
    first = timed("GET", "/accounts")
    rest = timed("GET", f"/accounts?after={first['next']}")
    assert len(first["items"]) == 100 and staff_ids == list(range(2, 102))
    assert [account["id"] for account in first["items"] + rest["items"]] == [1] + staff_ids


def check_closing(staff_ids):
    # A token is handed down through all of the accounts, and the last one closes the first.
    token = TOKEN
    for id in staff_ids:
        token = call("POST", f"/accounts/{id}/token", token=token)["token"]
    call("DELETE", f"/accounts/{staff_ids[0]}", token=token)
    listed = timed("GET", "/accounts")["items"]
    assert [account["has_token"] for account in listed] == [True] + [False] * 99


def main():
    holidays = {day for year in range(2000, 2100) for day in record_full_year(year)}
    party_ids = record_parties()

    # These leave their chain as it was, so they can share one.
    with largest_chain(party_ids) as chain:
        check_reports(holidays)
        check_due_and_gaps(chain)
        check_filed(chain)

    for check in [check_deliveries, check_maximums]:
        with largest_chain(party_ids) as chain:
            check(chain)

    check_largest_save()
    check_largest_name()

    account = {"name": "船" * 100, "role": "staff"}
    staff_ids = [call("POST", "/accounts", account)["id"] for _ in range(100)]
    check_account_pages(staff_ids)
    check_closing(staff_ids)  # This closes one of them, so it comes last.


with running_server():
    main()
