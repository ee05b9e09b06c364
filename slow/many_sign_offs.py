#!/usr/bin/env python3
"""Checks that a retirement of 200 targets can be reported and withdrawn with 100,000 sign-offs.

It takes about two minutes and 3 GB. Run it in an empty folder, with PROGRAM and PORT set.
"""
import concurrent.futures
import pathlib
import sys

sys.path.insert(0, str(pathlib.Path(__file__).resolve().parents[1] / "test"))
from harness import Server

APPS = 100_000


def sign(number):
    return server.send("PUT", f"/retirements/r/sign-offs/app-{number}", {"since": "2020-01-01"})["state"]


def main():
    server.add_template("/invoices")
    targets = [{"template": "/invoices", "field": f"field{number}"} for number in range(200)]
    proposal = {"targets": targets, "announced": True}
    server.send("PUT", "/retirements/r", proposal)
    with concurrent.futures.ThreadPoolExecutor(6) as pool:
        assert set(pool.map(sign, range(APPS))) == {"holds"}
    assert len(server.send("GET", "/retirements/r")["readiness"]["sign_offs"]) == APPS
    server.send("DELETE", "/retirements/r")
    assert server.send("PUT", "/retirements/r", proposal)["readiness"]["sign_offs"] == []


with Server() as server:
    main()
