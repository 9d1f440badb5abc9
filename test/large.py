#!/usr/bin/env python3
"""Settles a large publisher's quarter with the built program, and checks the rules in its JSON.

An argument sets the number of views.
"""
import json
import os
import random
import subprocess
import sys
import tempfile
from decimal import Decimal

VIEWS = int(sys.argv[1]) if len(sys.argv) > 1 else 500_000
WORKS, FIRMS, COLLECTIONS = 5000, 5000, 20
IDLE_FIRMS = 200
rng = random.Random(1)
program = os.path.abspath(os.environ["PROGRAM"])
scratch = tempfile.TemporaryDirectory()
os.chdir(scratch.name)

works = [
    {
        "id": f"w{n}",
        "royalty_percent": rng.choice([10, 12.5, 20]),
        "minimum": rng.choice([0, 0, 5000, 20000]),
        "authors": [{"name": f"a{a}", "parts": a % 3 + 1} for a in rng.sample(range(3000), 2)],
    }
    for n in range(WORKS)
]
collections = [
    {"id": f"c{n}", "works": [work["id"] for work in rng.sample(works, 1000)]}
    for n in range(COLLECTIONS)
]
cents = [rng.randrange(20_000_000) for _ in range(FIRMS)]
terms = {
    "period": {"first_day": "2026-01-01", "last_day": "2026-03-31"},
    "works": works,
    "collections": collections,
    "subscriptions": [
        {"firm": f"f{n}", "collection": f"c{n % COLLECTIONS}", "fee": cents[n] / 100}
        for n in range(FIRMS)
    ],
}
with open("terms.json", "w") as file:
    json.dump(terms, file)

# One firm does half of all the reading.
with open("sessions.csv", "w") as file:
    file.write("firm,reader,work,at\n")
    for n in range(VIEWS):
        firm = 0 if n % 2 else rng.randrange(FIRMS - IDLE_FIRMS)
        work = rng.choice(collections[firm % COLLECTIONS]["works"])
        at = f"2026-02-{rng.randint(1, 28):02}T{rng.randrange(24):02}:{rng.randrange(60):02}:00Z"
        file.write(f"f{firm},r{rng.randrange(10)},{work},{at}\n")

output = subprocess.check_output([program, "terms.json", "sessions.csv", "--json"])
settlement = json.loads(output, parse_float=Decimal)

assert settlement["tally"]["views_in_period"] == VIEWS
assert sum("fallback" in allocation for allocation in settlement["allocations"]) == IDLE_FIRMS
minimums = {work["id"]: work["minimum"] for work in works}
for payout in settlement["payout"], settlement["pooled"]:
    assert (sum(payout["authors"].values()) + payout["publisher"]) * 100 == sum(cents)
    assert all(line["paid"] >= minimums[line["work"]] for line in payout["works"])
    assert any(line["contribution"] > 0 for line in payout["works"])
