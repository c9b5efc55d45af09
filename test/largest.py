#!/usr/bin/env python3
# Sends the built server the largest chain, calendar and page of claims that it allows, from several
# clients at once, and checks the answers against dates that are worked out here. It delivers one
# claim all the way up, and has every contract's maximum cut it. It also sends the largest save of a
# year and the largest name, reads a full page of accounts, and ends a token that was handed down
# through all of them.
import json
import os
import subprocess
import time
import urllib.error
import urllib.request
from concurrent.futures import ThreadPoolExecutor
from datetime import date, timedelta
from decimal import Decimal

TOKEN = "the admin's token for this script"
CONTRACTS, FORWARDING_DAYS, DEADLINE_DAYS, PAGE = 30, 90, 3660, 50
INCIDENT = date(2020, 1, 6)
AMOUNT = 1_000_000_000_000


def call(method, path, body=None, token=TOKEN):
    request = urllib.request.Request(
        os.environ["URL"] + path,
        method=method,
        data=None if body is None else json.dumps(body).encode(),
        headers={"Authorization": f"Bearer {token}", "Content-Type": "application/json"},
    )
    with urllib.request.urlopen(request, timeout=60) as reply:
        return json.loads(reply.read() or "null", parse_float=Decimal)


def refusal(method, path, body=None):
    try:
        call(method, path, body)
    except urllib.error.HTTPError as reply:
        return reply.code, json.load(reply).get("code")


def wait_for_server():
    for _ in range(300):
        try:
            return call("GET", "/parties")
        except OSError:
            time.sleep(0.1)
    raise SystemExit("the server didn't start")


def record_holidays():
    holidays = set()
    for year in range(2000, 2100):
        days = [date(year, 1, 1) + timedelta(3 * n) for n in range(100)]
        call("PUT", f"/holidays/{year}", {"days": [str(day) for day in days], "is_complete": True})
        holidays.update(days)
    return holidays


def check_largest_save():
    # Naming all the other days from 2000 on nearly fills a request's 512 KiB.
    days = [str(date(2099, 1, 2) + timedelta(3 * n)) for n in range(100)]
    every_day = (str(date(2000, 1, 1) + timedelta(n)) for n in range(37_000))
    save = {"days": days, "removing": [day for day in every_day if day not in days]}
    start = time.monotonic()
    assert call("PUT", "/holidays/2099", save) == {"days": days, "is_complete": False}
    print(f"PUT /holidays/2099: {time.monotonic() - start:.3f} s")


def check_accounts():
    for _ in range(100):
        call("POST", "/accounts", {"name": "船" * 100, "role": "staff"})
    first = timed("/accounts")
    rest = timed(f"/accounts?after={first['next']}")
    assert len(first["items"]) == 100
    assert [account["id"] for account in first["items"] + rest["items"]] == list(range(1, 102))


def check_closing():
    token = TOKEN
    for id in range(2, 102):
        token = call("POST", f"/accounts/{id}/token", token=token)["token"]
    call("DELETE", "/accounts/2", token=token)
    assert [account["has_token"] for account in timed("/accounts")["items"]] == [True] + [False] * 99


def check_largest_name():
    # With this much white space, it nearly fills a request's 512 KiB.
    name, padding = "船\u00a0" * 99 + "船船", " " * 250_000
    party = {"name": padding + name + padding, "forwarding_days": 0}
    assert call("POST", "/parties", party)["name"] == name
    twin = {**party, "name": party["name"].replace("\u00a0", "\t")}
    assert refusal("POST", "/parties", twin) == (409, "name_taken")


def record_chain():
    ids = [
        call("POST", "/parties", {"name": f"{n:船>200}", "forwarding_days": FORWARDING_DAYS})["id"]
        for n in range(CONTRACTS + 1)
    ]
    contracts = [
        {
            "charterer_id": id,
            "terms": {
                "deadline_days": {"breakdown": DEADLINE_DAYS, "fuel": DEADLINE_DAYS},
                "minimum": 0.01,
                "minimum_is_deductible": True,
                "maximum": AMOUNT,
                "excluded_causes": [f"{id * 100 + n:060}" for n in range(100)],
            },
        }
        for id in ids[1:]
    ]
    chain = call("POST", "/chains", {"ship": "船" * 200, "owner_id": ids[0], "contracts": contracts})
    return chain["id"], ids


def check_filed(chain_id, ids):
    # Every company moves, and the claimant ends up under the owner.
    terms = {"deadline_days": {"breakdown": 0, "fuel": 0}}
    contracts = [{"charterer_id": id, "terms": terms} for id in reversed(ids[1:])]
    chain = {"ship": "船", "owner_id": ids[0], "contracts": contracts}
    assert refusal("PUT", f"/chains/{chain_id}", chain) == (409, "is_filed")


def check_deliveries(claim_id, chain_id, ids):
    for holder_id in reversed(ids[1:-1]):
        assert call("GET", f"/claims/{claim_id}")["next_step"]["from"]["id"] == holder_id
        path = f"/claims/{claim_id}/deliveries/{holder_id}"
        claim = call("PUT", path, {"delivered_on": str(INCIDENT)})
    assert claim["next_step"] is None
    assert claim["left_with"][-1]["amount"] == AMOUNT - CONTRACTS * Decimal("0.01")

    terms = {"deadline_days": {"breakdown": 0, "fuel": 0}}
    contracts = [{"charterer_id": id, "terms": terms} for id in ids[1:]]
    call("PUT", f"/chains/{chain_id}", {"ship": "船", "owner_id": ids[0], "contracts": contracts})
    assert call("GET", f"/claims/{claim_id}")["left_with"][-1]["amount"] == AMOUNT


def check_maximums(claim_id, chain_id, ids):
    # Each contract pays a dollar less than the one below it.
    deadlines = {"breakdown": DEADLINE_DAYS, "fuel": DEADLINE_DAYS}
    contracts = [
        {"charterer_id": id, "terms": {"deadline_days": deadlines, "maximum": AMOUNT - CONTRACTS + n}}
        for n, id in enumerate(ids[1:])
    ]
    call("PUT", f"/chains/{chain_id}", {"ship": "船", "owner_id": ids[0], "contracts": contracts})
    left = [(share["amount"], share["reason"]) for share in timed(f"/claims/{claim_id}")["left_with"]]
    assert left == [(1, "over_maximum")] * CONTRACTS + [(AMOUNT - CONTRACTS, "owner")]
    exposed = timed(f"/chains/{chain_id}/gaps")["exposed"]
    assert [gaps["most_held"] for gaps in exposed] == [1] * (CONTRACTS - 1)


def timed(path):
    start = time.monotonic()
    reply = call("GET", path)
    print(f"GET {path}: {time.monotonic() - start:.3f} s")
    return reply


def check():
    wait_for_server()
    holidays = record_holidays()
    chain_id, ids = record_chain()
    details = {
        "chain_id": chain_id,
        "claimant_id": ids[-1],
        "kind": "fuel",
        "cause": "off_spec",
        "amount": AMOUNT,
        "incident_on": str(INCIDENT),
        "filed_on": str(INCIDENT),
    }
    with ThreadPoolExecutor(4) as clients:
        list(clients.map(lambda _: call("POST", "/claims", details), range(PAGE)))

    days = [INCIDENT + timedelta(n) for n in range(DEADLINE_DAYS + 1)]
    working = [day for day in days if day.weekday() < 5 and day not in holidays]
    in_time = (len(working) - 1) // FORWARDING_DAYS + 1
    assert 1 < in_time < CONTRACTS

    claims = timed("/claims")["items"]
    assert len(claims) == PAGE
    for claim in claims:
        assert claim["safe_date"] is None and claim["years_without_holidays"] == []
        assert sum(share["amount"] for share in claim["left_with"]) == AMOUNT
        assert claim["left_with"][in_time]["reason"] == "too_late"
        for n in range(1, in_time):
            assert claim["contracts"][n]["arrives_on"] == str(working[n * FORWARDING_DAYS])
            assert claim["contracts"][n]["file_by"] == str(working[-1 - n * FORWARDING_DAYS])

    status = claims[0]["next_step"]["status"]
    assert timed(f"/due?status={status}")["items"] == claims
    assert len(timed(f"/chains/{chain_id}/gaps")["exposed"]) == CONTRACTS - 1
    with ThreadPoolExecutor(8) as clients:
        paths = ["/claims", f"/due?status={status}", f"/chains/{chain_id}/gaps"]
        list(clients.map(timed, paths * 4))

    check_filed(chain_id, ids)
    check_deliveries(claims[0]["id"], chain_id, ids)
    check_maximums(claims[0]["id"], chain_id, ids)
    assert refusal("DELETE", f"/chains/{chain_id}") == (409, "has_claims")
    check_largest_save()
    check_largest_name()
    check_accounts()
    check_closing()


server = subprocess.Popen([os.environ["PROGRAM"]], env={**os.environ, "ADMIN_TOKEN": TOKEN})
try:
    check()
finally:
    server.terminate()
    server.wait()
