#!/usr/bin/env python3
"""Sends the built server the largest batches and proposals, kills it, and checks its reports.

CUSTOMERS sets the size. Each customer adds 60 tallies, 40 of them from before their template.
"""
import concurrent.futures
import datetime
import os

from harness import GATEWAY, Server

CUSTOMERS = int(os.environ.get("CUSTOMERS", 3000))
APPS = [f"app-{number}" for number in range(50)]
ACME_APPS = APPS + [f"unused-{number}" for number in range(950)]
FIELDS = [f"group{group}.field{field}" for group in range(4) for field in range(4)][:15]


def send_yearly_runs(resource):
    """Every customer has a yearly job, which last ran 200 days ago. A batch has 20,000 fields."""
    for days_ago in (565, 200):
        at = datetime.datetime.now(datetime.timezone.utc) - datetime.timedelta(days=days_ago)
        calls = [
            {
                "app": APPS[number % len(APPS)],
                "customer": f"customer-{number}",
                "path": f"/{resource}/{number}-{days_ago}",
                "fields": FIELDS,
                "at": at.isoformat(),
            }
            for number in range(CUSTOMERS)
        ]
        server.post_calls(calls)


def sign_off_every_app(key, impact):
    """All but the first app sign, and then that one does too."""
    since = datetime.datetime.now(datetime.timezone.utc).date() - datetime.timedelta(days=30)
    for signing, left in (ACME_APPS[1:], APPS[:1]), (APPS[:1], []):
        for app in signing:
            row = server.send("PUT", f"/retirements/all/sign-offs/{app}", {"since": str(since)}, key)
            assert row["state"] == "holds" and (row["last_used"] is not None) == (app in APPS)
        report = server.send("GET", "/retirements/all")
        assert report["impact"] == impact
        readiness = report["readiness"]
        customers = [f"customer-{number}" for number in range(0, CUSTOMERS, len(APPS)) if left]
        assert readiness.pop("outstanding_customers") == sorted(customers)
        assert (readiness["outstanding_apps"], readiness["is_ready"]) == (left, not left)
        assert [row["app"] for row in readiness["sign_offs"]] == sorted(set(ACME_APPS) - set(left))
        assert server.send("GET", "/progress", token=key)["retirements"][0]["readiness"] == readiness


def main():
    for number in range(4998):
        server.add_template(f"/other{number}/{{id}}")
    server.add_template("/invoices/{id}")
    send_yearly_runs("invoices")
    send_yearly_runs("bills")
    assert server.send("GET", "/unmatched")["calls"] == 2 * CUSTOMERS
    server.add_template("/bills/{id}")
    server.send("PUT", "/partners/acme", {"apps": ACME_APPS})
    key = server.send("POST", "/partners/acme/key", {})["key"]

    server.kill()
    server.start()

    retired = FIELDS + [f"unused{number}" for number in range(85)]
    targets = [
        {"template": template, "field": field, "replacement": {"template": "/other0/{id}"}}
        for template in ("/invoices/{id}", "/bills/{id}")
        for field in retired
    ]
    proposal = {"targets": targets, "announced": True, "removal_date": "2000-01-01"}
    impact = server.send("PUT", "/retirements/all", proposal)["impact"]
    assert (impact["app_count"], impact["customer_count"]) == (len(APPS), CUSTOMERS)
    [progress] = server.send("GET", "/progress", token=key)["retirements"]
    assert progress["remaining_customer_count"] == CUSTOMERS
    used = [row["usage"] for row in server.send("GET", "/usage")["templates"] if row["usage"]["calls"]]
    assert [(root["calls"], root["status"]) for root in used] == [(2 * CUSTOMERS, "expected")] * 2

    # The gateway is still served while a partner has as many reports open as it may.
    with concurrent.futures.ThreadPoolExecutor(40) as pool:
        reports = [pool.submit(server.send, "GET", "/progress", token=key) for _ in range(8)]
        call = {"app": "new", "customer": "new", "path": "/other1/1", "fields": []}
        post = ("POST", "/calls", {"calls": [call]}, GATEWAY)
        batches = [pool.submit(server.send, *post) for _ in range(200)]
        assert all(report.result()["retirements"] == [progress] for report in reports)
        assert sum(batch.result()["recorded"] for batch in batches) == 200

    sign_off_every_app(key, impact)
    server.send("DELETE", f"/retirements/all/sign-offs/{APPS[0]}", token=key)
    server.send("DELETE", "/retirements/all")

    server.process.terminate()
    assert server.process.wait(20) == 0, "the server didn't stop cleanly"


with Server() as server:
    main()
