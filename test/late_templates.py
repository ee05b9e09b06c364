#!/usr/bin/env python3
"""Adds the most narrower templates that a proposal can retire, while a broader one is being called.

CUSTOMERS sets the size. Each customer adds 60 tallies, 20 of them from before any template. Only the
last app is ever listed, so that a report has to go through all that the others did.
"""
import datetime
import json
import os
import subprocess
import time
import urllib.request

CUSTOMERS = int(os.environ.get("CUSTOMERS", 1000))
STAFF, GATEWAY = "staff-token-0123456789", "gateway-token-0123456789"
APPS = [f"app-{number}" for number in range(50)]
FIELDS = ["*"] + [f"field{number}" for number in range(18)]
NARROWER = [f"/reports/kind{number}" for number in range(200)]
slowest = {}


def send(method, path, body=None, token=STAFF):
    request = urllib.request.Request(
        os.environ["URL"] + path,
        method=method,
        data=None if body is None else json.dumps(body).encode(),
        headers={"authorization": f"Bearer {token}", "content-type": "application/json"},
    )
    began = time.monotonic()
    with urllib.request.urlopen(request, timeout=130) as response:
        reply = json.load(response)
    route = f"{method} {path}"
    slowest[route] = max(slowest.get(route, 0), time.monotonic() - began)
    return reply


def call(app, customer, days_ago):
    at = datetime.datetime.now(datetime.timezone.utc) - datetime.timedelta(days=days_ago)
    path = f"/reports/kind{customer % 400}"
    return {"app": app, "customer": f"c{customer}", "path": path, "fields": FIELDS, "at": at.isoformat()}


def send_calls(customers, days_ago, shift=0):
    """A full batch has 20,000 fields. `shift` moves each customer to another app."""
    calls = [call(APPS[(number + shift) % len(APPS)], number, days_ago) for number in customers]
    for first in range(0, len(calls), 1000):
        send("POST", "/calls", {"calls": calls[first : first + 1000]}, GATEWAY)


def lists_for(name, targets):
    impact = send("PUT", f"/retirements/{name}", {"targets": targets, "announced": True})["impact"]
    [progress] = send("GET", "/partners/acme/progress")["retirements"]
    keys = ["apps_using_parents", "apps_under_broader_templates"]
    assert [progress[key] for key in keys] == [impact[key] for key in keys]
    send("PUT", f"/retirements/{name}", {"targets": [{"template": "/unused"}]})
    return [impact[key] for key in keys]


def main():
    send_calls(range(CUSTOMERS), 900)
    for template in ("/unused", "/reports/{name}"):
        send("POST", "/templates", {"template": template})
    send_calls(range(CUSTOMERS), 800)
    send_calls(range(CUSTOMERS), 750, shift=1)
    send("POST", "/calls", {"calls": [call("last", 399, 0)]}, GATEWAY)

    # Each app has a customer who calls on a new day in every era. Those paths stay with the broader.
    for number, template in enumerate(NARROWER):
        send("POST", "/templates", {"template": template})
        send_calls(range(200, 250), 700 - number)
    send("PUT", "/partners/acme", {"apps": APPS + ["last"]})

    assert lists_for("narrower", [{"template": template} for template in NARROWER]) == [[], ["last"]]
    parts = [{"template": "/reports/{name}", "field": f"field{number}.part"} for number in range(200)]
    assert lists_for("parts", parts) == [["last"], []]


tokens = {"STAFF_TOKENS": f"sam:{STAFF}", "GATEWAY_TOKENS": f"edge:{GATEWAY}"}
with open("server.log", "w") as log:
    server = subprocess.Popen(
        [os.environ["PROGRAM"]], env=os.environ | tokens, stdout=subprocess.PIPE, stderr=log
    )
try:
    assert server.stdout.readline(), "the server didn't start"
    main()
finally:
    server.kill()
    for route, seconds in slowest.items():
        print(f"{route}: {seconds:.2f} s at most")
