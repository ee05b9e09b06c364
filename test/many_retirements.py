#!/usr/bin/env python3
"""Checks the deadlines of many overlapping retirements, each with 200 targets of the largest size.

RETIREMENTS sets how many there are.
"""
import datetime
import json
import os
import subprocess
import time
import urllib.request

RETIREMENTS = int(os.environ.get("RETIREMENTS", 100))
STAFF, GATEWAY = "staff-token-0123456789", "gateway-token-0123456789"
TEMPLATE = "/" + "t" * 1999
slowest = {}


def send(method, path, body=None):
    request = urllib.request.Request(
        os.environ["URL"] + path,
        method=method,
        data=None if body is None else json.dumps(body).encode(),
        headers={"authorization": f"Bearer {STAFF}", "content-type": "application/json"},
    )
    began = time.monotonic()
    with urllib.request.urlopen(request, timeout=130) as response:
        reply = response.read()
    route = f"{method} /{'/'.join(path.split('/')[1::2])}"
    slowest[route] = max(slowest.get(route, 0), time.monotonic() - began)
    return json.loads(reply)


def date_of(number):
    return str(datetime.date(2030, 1, 1) + datetime.timedelta(days=number))


def retire(name, fields, date, announced=True):
    targets = [{"template": TEMPLATE, "field": field} for field in fields]
    proposal = {"targets": targets, "announced": announced, "removal_date": date}
    return send("PUT", f"/retirements/{name}", proposal)["impact"]


def fields_of(number):
    """Each has 16 levels and 500 bytes. Half are shared by all, and the rest are its own."""
    roots = ["shared"] * 100 + [f"own{number}"] * 100
    return [f"{root}.f{at}{'.a' * 14}".ljust(500, "a") for at, root in enumerate(roots)]


def deadlines(shown):
    return [(row["deadline"]["date"], row["deadline"]["retirement"]) for row in shown["targets"]]


def expected(number, shared=(date_of(0), "r0")):
    return [shared] * 100 + [(date_of(number), f"r{number}")] * 100


def main():
    send("POST", "/templates", {"template": TEMPLATE})
    send("PUT", "/partners/acme", {"apps": ["billy"]})
    for number in range(RETIREMENTS):
        impact = retire(f"r{number}", fields_of(number), date_of(number))
        assert deadlines(impact) == expected(number)

    retire("draft", ["shared"], date_of(-1), announced=False)
    impact = send("GET", "/retirements/r0")["impact"]
    assert deadlines(impact) == expected(0, (date_of(-1), "draft"))
    assert len(send("GET", "/retirements")["retirements"]) == RETIREMENTS + 1
    told = send("GET", "/partners/acme/progress")["retirements"]
    assert {shown["name"]: deadlines(shown) for shown in told} == {
        f"r{number}": expected(number) for number in range(RETIREMENTS)
    }


tokens = {"STAFF_TOKENS": f"sam:{STAFF}", "GATEWAY_TOKENS": f"edge:{GATEWAY}"}
with open("server.log", "w") as log:
    server = subprocess.Popen(
        [os.environ["PROGRAM"]], env=os.environ | tokens, stdout=subprocess.PIPE, stderr=log
    )
try:
    assert server.stdout.readline(), "the server didn't start"
    main()
finally:
    server.kill()
    for route, seconds in slowest.items():
        print(f"{route}: {seconds:.2f} s at most")
