#!/usr/bin/env python3
"""Adds the most narrower templates that a proposal can retire, while a broader one is being called.

CUSTOMERS sets the size. Each customer adds 60 tallies, 20 of them from before any template. Only the
last app is ever listed, so that a report has to go through all that the others did.
"""
import datetime
import os

from harness import Server

CUSTOMERS = int(os.environ.get("CUSTOMERS", 1000))
APPS = [f"app-{number}" for number in range(50)]
FIELDS = ["*"] + [f"field{number}" for number in range(18)]
NARROWER = [f"/reports/kind{number}" for number in range(200)]


def call(app, customer, days_ago):
    at = datetime.datetime.now(datetime.timezone.utc) - datetime.timedelta(days=days_ago)
    path = f"/reports/kind{customer % 400}"
    return {"app": app, "customer": f"c{customer}", "path": path, "fields": FIELDS, "at": at.isoformat()}


def send_calls(customers, days_ago, shift=0):
    """A full batch has 20,000 fields. `shift` moves each customer to another app."""
    calls = [call(APPS[(number + shift) % len(APPS)], number, days_ago) for number in customers]
    server.post_calls(calls)


def lists_for(name, targets):
    impact = server.send("PUT", f"/retirements/{name}", {"targets": targets, "announced": True})["impact"]
    [progress] = server.send("GET", "/partners/acme/progress")["retirements"]
    keys = ["apps_using_parents", "apps_under_broader_templates"]
    assert [progress[key] for key in keys] == [impact[key] for key in keys]
    server.send("PUT", f"/retirements/{name}", {"targets": [{"template": "/unused"}]})
    return [impact[key] for key in keys]


def main():
    send_calls(range(CUSTOMERS), 900)
    for template in ("/unused", "/reports/{name}"):
        server.add_template(template)
    send_calls(range(CUSTOMERS), 800)
    send_calls(range(CUSTOMERS), 750, shift=1)
    server.post_calls([call("last", 399, 0)])

    # Each app has a customer who calls on a new day in every era. Those paths stay with the broader.
    for number, template in enumerate(NARROWER):
        server.add_template(template)
        send_calls(range(200, 250), 700 - number)
    server.send("PUT", "/partners/acme", {"apps": APPS + ["last"]})

    assert lists_for("narrower", [{"template": template} for template in NARROWER]) == [[], ["last"]]
    parts = [{"template": "/reports/{name}", "field": f"field{number}.part"} for number in range(200)]
    assert lists_for("parts", parts) == [["last"], []]


with Server() as server:
    main()
