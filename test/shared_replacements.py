#!/usr/bin/env python3
"""Checks that a partner's progress costs little more when 200 targets share a replacement.

CUSTOMERS sets how many use the replacement. Each adds 20 tallies.
"""
import json
import os
import random
import subprocess
import urllib.request

CUSTOMERS = int(os.environ.get("CUSTOMERS", 9000))
STAFF, GATEWAY = "staff-token-0123456789", "gateway-token-0123456789"
OLD, NEW = "/invoices/{id}", "/v2/invoices/{id}"
FIELDS = [f"f{number}" for number in range(200)]


def send(method, path, body=None, token=STAFF):
    request = urllib.request.Request(
        os.environ["URL"] + path,
        method=method,
        data=None if body is None else json.dumps(body).encode(),
        headers={"authorization": f"Bearer {token}", "content-type": "application/json"},
    )
    with urllib.request.urlopen(request, timeout=130) as response:
        return json.load(response)


def cpu_seconds():
    """Other scripts run at the same time, so the clock would measure them too."""
    with open(f"/proc/{server.pid}/stat") as stat:
        user, system = stat.read().rpartition(")")[2].split()[11:13]
    return (int(user) + int(system)) / os.sysconf("SC_CLK_TCK")


def seconds_for(replacements):
    """Retires a field for each of the replacements, and asks for acme's progress."""
    targets = [
        {"template": OLD, "field": field, "replacement": new} for field, new in zip(FIELDS, replacements)
    ]
    send("PUT", "/retirements/r", {"targets": targets, "announced": True})
    began = cpu_seconds()
    [progress] = send("GET", "/partners/acme/progress")["retirements"]
    seconds = cpu_seconds() - began

    assert len(progress["targets"]) == len(targets)
    for target in progress["targets"]:
        [row] = target["apps"]
        assert (row["app"], row["stage"]) == ("billy", "started")
        assert row["customers"] == {"not_started": 1, "started": 0, "moved": 0, "stopped": 0}
    return seconds


def compare(few, many):
    runs = [(seconds_for(few), seconds_for(many)) for _ in range(3)]
    least, most = (min(seconds) for seconds in zip(*runs))
    print(f"{len(many)} targets took {most:.2f} s, and {len(few)} took {least:.2f} s")
    assert most <= 3 * least


def main():
    for template in (OLD, NEW):
        send("POST", "/templates", {"template": template})
    send("PUT", "/partners/acme", {"apps": ["billy"]})
    old_call = {"app": "billy", "customer": "ann", "path": "/invoices/1", "fields": FIELDS}
    send("POST", "/calls", {"calls": [old_call]}, GATEWAY)
    new_call = {"app": "billy", "path": "/v2/invoices/1", "fields": FIELDS[:19]}
    calls = [new_call | {"customer": f"c{number}"} for number in range(CUSTOMERS)]
    for first in range(0, CUSTOMERS, 1000):
        send("POST", "/calls", {"calls": calls[first : first + 1000]}, GATEWAY)

    whole = {"template": NEW}
    compare([whole], [whole] * 200)

    # Whichever replacements there are, in whatever order and spelling, each is paid for once.
    draw = random.Random(1)
    for _ in range(3):
        fields = [""] + draw.sample(FIELDS[:19], draw.randrange(1, 19))
        spellings = [
            {"template": template, "field": f"{field}{ending}".removeprefix(".")}
            for field in fields
            for template, ending in [(NEW, ""), ("/v2/invoices/{number}/", ".*")]
        ]
        compare(spellings[::2], draw.choices(spellings, k=200))


tokens = {"STAFF_TOKENS": f"sam:{STAFF}", "GATEWAY_TOKENS": f"edge:{GATEWAY}"}
with open("server.log", "w") as log:
    server = subprocess.Popen(
        [os.environ["PROGRAM"]], env=os.environ | tokens, stdout=subprocess.PIPE, stderr=log
    )
try:
    assert server.stdout.readline(), "the server didn't start"
    main()
finally:
    server.kill()
