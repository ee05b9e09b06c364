#!/usr/bin/env python3
"""Checks that a retirement of 200 targets can be reported and withdrawn with 100,000 sign-offs.

It takes about two minutes and 3 GB. Run it in an empty folder, with PROGRAM, PORT and URL set.
"""
import concurrent.futures
import json
import os
import subprocess
import urllib.request

APPS = 100_000
STAFF, GATEWAY = "staff-token-0123456789", "gateway-token-0123456789"


def send(method, path, body=None):
    request = urllib.request.Request(
        os.environ["URL"] + path,
        method=method,
        data=None if body is None else json.dumps(body).encode(),
        headers={"authorization": f"Bearer {STAFF}", "content-type": "application/json"},
    )
    with urllib.request.urlopen(request, timeout=130) as response:
        return None if response.status == 204 else json.load(response)


def sign(number):
    return send("PUT", f"/retirements/r/sign-offs/app-{number}", {"since": "2020-01-01"})["state"]


def main():
    send("POST", "/templates", {"template": "/invoices"})
    targets = [{"template": "/invoices", "field": f"field{number}"} for number in range(200)]
    proposal = {"targets": targets, "announced": True}
    send("PUT", "/retirements/r", proposal)
    with concurrent.futures.ThreadPoolExecutor(6) as pool:
        assert set(pool.map(sign, range(APPS))) == {"holds"}
    assert len(send("GET", "/retirements/r")["readiness"]["sign_offs"]) == APPS
    send("DELETE", "/retirements/r")
    assert send("PUT", "/retirements/r", proposal)["readiness"]["sign_offs"] == []


tokens = {"STAFF_TOKENS": f"sam:{STAFF}", "GATEWAY_TOKENS": f"edge:{GATEWAY}"}
with open("server.log", "w") as log:
    server = subprocess.Popen(
        [os.environ["PROGRAM"]], env=os.environ | tokens, stdout=subprocess.PIPE, stderr=log
    )
try:
    assert server.stdout.readline(), "the server didn't start"
    main()
finally:
    server.kill()
