#!/usr/bin/env python3
"""Settles lopsided input with the built program, to see that its time doesn't grow as a square.

Each shape takes about a second, and would take minutes if every item were tried against every other.
"""
import json
import os
import subprocess
import tempfile

MANY = range(60_000)
SECONDS_ALLOWED = 30
FEE = 100


def work(n, authors=("Ada",)):
    return {"id": f"w{n}", "royalty_percent": 20, "authors": [{"name": name} for name in authors]}


def check(shape, works, collections, subscriptions, views):
    terms = {
        "period": {"first_day": "2026-01-01", "last_day": "2026-03-31"},
        "works": works,
        "collections": [{"id": id, "works": contents} for id, contents in collections.items()],
        "subscriptions": [{"firm": firm, "collection": id, "fee": FEE} for firm, id in subscriptions],
    }
    sessions = "firm,reader,work,at\n" + "".join(f"{view},2026-02-01T00:00:00Z\n" for view in views)
    print(shape, flush=True)
    with tempfile.NamedTemporaryFile("w") as file:
        json.dump(terms, file)
        file.flush()
        command = [os.environ["PROGRAM"], file.name, "-"]
        summary = subprocess.check_output(command, input=sessions, text=True, timeout=SECONDS_ALLOWED)

    lines = [" ".join(line.split()) for line in summary.splitlines()]
    royalties = f"{len(subscriptions) * FEE // 5:,}.00"
    assert f"Authors {royalties} {royalties} 0.00" in lines
    assert f"Uses counted {len(views):,}" in lines


check(
    "one firm subscribes to each work by itself",
    [work(n) for n in MANY],
    {f"c{n}": [f"w{n}"] for n in MANY},
    [("Big", f"c{n}") for n in MANY],
    [f"Big,ann,w{n}" for n in MANY],
)
check(
    "many firms each read one work of a large collection",
    [work(n) for n in MANY],
    {"all": [f"w{n}" for n in MANY]},
    [(f"f{n}", "all") for n in MANY],
    [f"f{n},ann,w{n}" for n in MANY],
)
check(
    "one work has many authors, and many readers at one firm",
    [work(0, [f"a{n}" for n in MANY])],
    {"all": ["w0"]},
    [("Big", "all")],
    [f"Big,r{n},w0" for n in MANY],
)
