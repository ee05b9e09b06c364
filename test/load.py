#!/usr/bin/env python3
"""Sends the built server the largest batches and proposals, kills it, and checks its reports.

CUSTOMERS sets the size. Each customer adds 60 tallies, 40 of them from before their template.
"""
import concurrent.futures
import datetime
import json
import os
import subprocess
import time
import urllib.request

CUSTOMERS = int(os.environ.get("CUSTOMERS", 3000))
STAFF, GATEWAY = "staff-token-0123456789", "gateway-token-0123456789"
APPS = [f"app-{number}" for number in range(50)]
ACME_APPS = APPS + [f"unused-{number}" for number in range(950)]
FIELDS = [f"group{group}.field{field}" for group in range(4) for field in range(4)][:15]
slowest = {}


def start():
    tokens = {"STAFF_TOKENS": f"sam:{STAFF}", "GATEWAY_TOKENS": f"edge:{GATEWAY}"}
    with open("server.log", "a") as log:
        server = subprocess.Popen(
            [os.environ["PROGRAM"]], env=os.environ | tokens, stdout=subprocess.PIPE, stderr=log
        )
    assert server.stdout.readline(), "the server didn't start"
    return server


def send(method, path, body=None, token=STAFF):
    request = urllib.request.Request(
        os.environ["URL"] + path,
        method=method,
        data=None if body is None else json.dumps(body).encode(),
        headers={"authorization": f"Bearer {token}", "content-type": "application/json"},
    )
    began = time.monotonic()
    with urllib.request.urlopen(request, timeout=130) as response:
        reply = None if response.status == 204 else json.load(response)
    route = f"{method} /{'/'.join(path.split('/')[1::2])}"
    slowest[route] = max(slowest.get(route, 0), time.monotonic() - began)
    return reply


def send_yearly_runs(resource):
    """Every customer has a yearly job, which last ran 200 days ago. A batch has 20,000 fields."""
    for days_ago in (565, 200):
        at = datetime.datetime.now(datetime.timezone.utc) - datetime.timedelta(days=days_ago)
        calls = [
            {
                "app": APPS[number % len(APPS)],
                "customer": f"customer-{number}",
                "path": f"/{resource}/{number}-{days_ago}",
                "fields": FIELDS,
                "at": at.isoformat(),
            }
            for number in range(CUSTOMERS)
        ]
        for first in range(0, CUSTOMERS, 1000):
            send("POST", "/calls", {"calls": calls[first : first + 1000]}, GATEWAY)


def sign_off_every_app(key, impact):
    """All but the first app sign, and then that one does too."""
    since = datetime.datetime.now(datetime.timezone.utc).date() - datetime.timedelta(days=30)
    for signing, left in (ACME_APPS[1:], APPS[:1]), (APPS[:1], []):
        for app in signing:
            row = send("PUT", f"/retirements/all/sign-offs/{app}", {"since": str(since)}, key)
            assert row["state"] == "holds" and (row["last_used"] is not None) == (app in APPS)
        report = send("GET", "/retirements/all")
        assert report["impact"] == impact
        readiness = report["readiness"]
        customers = [f"customer-{number}" for number in range(0, CUSTOMERS, len(APPS)) if left]
        assert readiness.pop("outstanding_customers") == sorted(customers)
        assert (readiness["outstanding_apps"], readiness["is_ready"]) == (left, not left)
        assert [row["app"] for row in readiness["sign_offs"]] == sorted(set(ACME_APPS) - set(left))
        assert send("GET", "/progress", token=key)["retirements"][0]["readiness"] == readiness


server = start()
try:
    for number in range(4998):
        send("POST", "/templates", {"template": f"/other{number}/{{id}}"})
    send("POST", "/templates", {"template": "/invoices/{id}"})
    send_yearly_runs("invoices")
    send_yearly_runs("bills")
    assert send("GET", "/unmatched")["calls"] == 2 * CUSTOMERS
    send("POST", "/templates", {"template": "/bills/{id}"})
    send("PUT", "/partners/acme", {"apps": ACME_APPS})
    key = send("POST", "/partners/acme/key", {})["key"]

    server.kill()
    server.wait()
    server = start()

    retired = FIELDS + [f"unused{number}" for number in range(85)]
    targets = [
        {"template": template, "field": field, "replacement": {"template": "/other0/{id}"}}
        for template in ("/invoices/{id}", "/bills/{id}")
        for field in retired
    ]
    proposal = {"targets": targets, "announced": True, "removal_date": "2000-01-01"}
    impact = send("PUT", "/retirements/all", proposal)["impact"]
    assert (impact["app_count"], impact["customer_count"]) == (len(APPS), CUSTOMERS)
    [progress] = send("GET", "/progress", token=key)["retirements"]
    assert progress["remaining_customer_count"] == CUSTOMERS
    used = [row["usage"] for row in send("GET", "/usage")["templates"] if row["usage"]["calls"]]
    assert [(root["calls"], root["status"]) for root in used] == [(2 * CUSTOMERS, "expected")] * 2

    # The gateway is still served while a partner has as many reports open as it may.
    with concurrent.futures.ThreadPoolExecutor(40) as pool:
        reports = [pool.submit(send, "GET", "/progress", token=key) for _ in range(8)]
        call = {"app": "new", "customer": "new", "path": "/other1/1", "fields": []}
        batches = [pool.submit(send, "POST", "/calls", {"calls": [call]}, GATEWAY) for _ in range(200)]
        assert all(report.result()["retirements"] == [progress] for report in reports)
        assert sum(batch.result()["recorded"] for batch in batches) == 200

    sign_off_every_app(key, impact)
    send("DELETE", f"/retirements/all/sign-offs/{APPS[0]}", token=key)
    send("DELETE", "/retirements/all")

    server.terminate()
    assert server.wait(20) == 0, "the server didn't stop cleanly"
finally:
    server.kill()
    for route, seconds in slowest.items():
        print(f"{route}: {seconds:.2f} s at most")
