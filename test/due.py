#!/usr/bin/env python3
# Records 5,000 open claims on 200 chains of five contracts, and follows GET /due through its pages.
# Each has to come within two seconds, and the order is checked against dates worked out here.
import time
from concurrent.futures import ThreadPoolExecutor
from datetime import datetime, timedelta, timezone

from harness import call, running_server

CLAIMS, CHAINS, CONTRACTS, FORWARDING_DAYS = 5000, 200, 5, 3
TODAY = datetime.now(timezone(timedelta(hours=8))).date()


def record_chains():
    # Returns each chain's id, its parties from the owner down, and the owner's deadline.
    parties = [
        call("POST", "/parties", {"name": f"Party {n}", "forwarding_days": FORWARDING_DAYS})["id"]
        for n in range(20)
    ]
    chains = []
    for n in range(CHAINS):
        ids = [parties[(n + at) % len(parties)] for at in range(CONTRACTS + 1)]
        days = [14 + n % 4 * 10] + [90] * (CONTRACTS - 1)
        contracts = [
            {"charterer_id": id, "terms": {"deadline_days": {"breakdown": limit, "fuel": limit}}}
            for id, limit in zip(ids[1:], days)
        ]
        chain = call("POST", "/chains", {"ship": f"{n}", "owner_id": ids[0], "contracts": contracts})
        chains.append((chain["id"], ids, days[0]))
    return chains


def record_claim(n, chains):
    # Returns the claim's due_on, which is empty for a null, and its id.
    chain_id, ids, owner_days = chains[n % CHAINS]
    incident = TODAY - timedelta(n % 7)
    handovers = n % 3
    details = {
        "chain_id": chain_id,
        "claimant_id": ids[-1],
        "kind": "breakdown",
        "cause": "main_engine",
        "amount": 1000,
        "incident_on": str(incident),
        "filed_on": str(incident) if handovers > 0 else None,
    }
    id = call("POST", "/claims", details)["id"]
    if handovers == 2:
        call("PUT", f"/claims/{id}/deliveries/{ids[-2]}", {"delivered_on": str(incident)})

    days = (incident + timedelta(n) for n in range(owner_days + 1))
    working = [day for day in days if day.weekday() < 5]
    needed = (CONTRACTS - 1 - handovers) * FORWARDING_DAYS
    return str(working[-1 - needed]) if needed < len(working) else "", id


def check():
    chains = record_chains()
    with ThreadPoolExecutor(4) as clients:
        expected = sorted(clients.map(lambda n: record_claim(n, chains), range(CLAIMS)))
    assert expected[0][0] == "" and 10 < len({due_on for due_on, _ in expected}) < 50

    listed, after, slowest = [], "", 0
    while after is not None:
        start = time.monotonic()
        page = call("GET", f"/due?after={after}")
        slowest = max(slowest, time.monotonic() - start)
        listed += [(claim["next_step"]["due_on"] or "", claim["id"]) for claim in page["items"]]
        after = page.get("next")

    print(f"GET /due: {slowest:.3f} s for the slowest page")
    assert listed == expected
    assert slowest < 2


with running_server():
    check()
