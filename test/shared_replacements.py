#!/usr/bin/env python3
"""Checks that a partner's progress costs little more when 200 targets share a replacement.

CUSTOMERS sets how many use the replacement. Each adds 20 tallies.
"""
import os
import random

from harness import Server

CUSTOMERS = int(os.environ.get("CUSTOMERS", 9000))
OLD, NEW = "/invoices/{id}", "/v2/invoices/{id}"
FIELDS = [f"f{number}" for number in range(200)]


def seconds_for(replacements):
    """Retires a field for each of the replacements, and asks for acme's progress."""
    targets = [
        {"template": OLD, "field": field, "replacement": new} for field, new in zip(FIELDS, replacements)
    ]
    server.send("PUT", "/retirements/r", {"targets": targets, "announced": True})
    began = server.cpu_seconds()
    [progress] = server.send("GET", "/partners/acme/progress")["retirements"]
    seconds = server.cpu_seconds() - began

    assert len(progress["targets"]) == len(targets)
    for target in progress["targets"]:
        [row] = target["apps"]
        assert (row["app"], row["stage"]) == ("billy", "started")
        assert row["customers"] == {"not_started": 1, "started": 0, "moved": 0, "stopped": 0}
    return seconds


def compare(few, many):
    runs = [(seconds_for(few), seconds_for(many)) for _ in range(3)]
    least, most = (min(seconds) for seconds in zip(*runs))
    print(f"{len(many)} targets took {most:.2f} s, and {len(few)} took {least:.2f} s")
    assert most <= 3 * least


def main():
    for template in (OLD, NEW):
        server.add_template(template)
    server.send("PUT", "/partners/acme", {"apps": ["billy"]})
    old_call = {"app": "billy", "customer": "ann", "path": "/invoices/1", "fields": FIELDS}
    server.post_calls([old_call])
    new_call = {"app": "billy", "path": "/v2/invoices/1", "fields": FIELDS[:19]}
    calls = [new_call | {"customer": f"c{number}"} for number in range(CUSTOMERS)]
    server.post_calls(calls)

    whole = {"template": NEW}
    compare([whole], [whole] * 200)

    # Whichever replacements there are, in whatever order and spelling, each is paid for once.
    draw = random.Random(1)
    for _ in range(3):
        fields = [""] + draw.sample(FIELDS[:19], draw.randrange(1, 19))
        spellings = [
            {"template": template, "field": f"{field}{ending}".removeprefix(".")}
            for field in fields
            for template, ending in [(NEW, ""), ("/v2/invoices/{number}/", ".*")]
        ]
        compare(spellings[::2], draw.choices(spellings, k=200))


with Server() as server:
    main()
