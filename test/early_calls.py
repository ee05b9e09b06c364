#!/usr/bin/env python3
"""Checks that templates which nobody calls don't slow any report of calls that came before theirs."""
import concurrent.futures
import random
import time

from harness import Server

PATHS = 100_000
PATH = "/api/v2/orgs/7/accounting/bills/{id}"
REPORTS = ["/usage?app=billy", "/unmatched", "/retirements/bills", "/partners/acme/progress"]


def unused_template(number):
    """It would match the calls but for one segment, which may be any. Others may be parameters."""
    draw = random.Random(number)
    segments = [draw.choice([name, name, "{id}"]) for name in PATH.split("/")[1:]]
    segments[draw.randrange(len(segments))] = f"other{number}"
    return "/" + "/".join(segments)


def seconds_for(report):
    """The best of three tries, since other scripts share the machine."""
    tries = []
    for _ in range(3):
        began = time.monotonic()
        server.send("GET", report)
        tries.append(time.monotonic() - began)
    return min(tries)


def main():
    for first in range(0, PATHS, 1000):
        paths = [PATH.format(id=first + at) for at in range(1000)]
        calls = [{"app": "billy", "customer": "ann", "path": path, "fields": []} for path in paths]
        server.post_calls(calls)
    bills = "/api/v2/orgs/{org}/accounting/bills/{id}"
    server.add_template(bills)
    server.send("PUT", "/retirements/bills", {"targets": [{"template": bills}], "announced": True})
    server.send("PUT", "/partners/acme", {"apps": ["billy"]})
    alone = {report: seconds_for(report) for report in REPORTS}

    with concurrent.futures.ThreadPoolExecutor(4) as pool:
        list(pool.map(server.add_template, map(unused_template, range(4999))))
    for report in REPORTS:
        seconds = seconds_for(report)
        assert seconds < 5 * alone[report] + 1, f"{report}: {alone[report]:.1f} s, now {seconds:.1f} s"

    used = {row["template"]: row["usage"]["calls"] for row in server.send("GET", "/usage")["templates"]}
    assert used[bills] == sum(used.values()) == PATHS


with Server() as server:
    main()
