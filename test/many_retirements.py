#!/usr/bin/env python3
"""Checks the deadlines of many overlapping retirements, each with 200 targets of the largest size.

RETIREMENTS sets how many there are.
"""
import datetime
import os

from harness import Server

RETIREMENTS = int(os.environ.get("RETIREMENTS", 100))
TEMPLATE = "/" + "t" * 1999


def date_of(number):
    return str(datetime.date(2030, 1, 1) + datetime.timedelta(days=number))


def retire(name, fields, date, announced=True):
    targets = [{"template": TEMPLATE, "field": field} for field in fields]
    proposal = {"targets": targets, "announced": announced, "removal_date": date}
    return server.send("PUT", f"/retirements/{name}", proposal)["impact"]


def fields_of(number):
    """Each has 16 levels and 500 bytes. Half are shared by all, and the rest are its own."""
    roots = ["shared"] * 100 + [f"own{number}"] * 100
    return [f"{root}.f{at}{'.a' * 14}".ljust(500, "a") for at, root in enumerate(roots)]


def deadlines(shown):
    return [(row["deadline"]["date"], row["deadline"]["retirement"]) for row in shown["targets"]]


def expected(number, shared=(date_of(0), "r0")):
    return [shared] * 100 + [(date_of(number), f"r{number}")] * 100


def main():
    server.add_template(TEMPLATE)
    server.send("PUT", "/partners/acme", {"apps": ["billy"]})
    for number in range(RETIREMENTS):
        impact = retire(f"r{number}", fields_of(number), date_of(number))
        assert deadlines(impact) == expected(number)

    retire("draft", ["shared"], date_of(-1), announced=False)
    impact = server.send("GET", "/retirements/r0")["impact"]
    assert deadlines(impact) == expected(0, (date_of(-1), "draft"))
    assert len(server.send("GET", "/retirements")["retirements"]) == RETIREMENTS + 1
    told = server.send("GET", "/partners/acme/progress")["retirements"]
    assert {shown["name"]: deadlines(shown) for shown in told} == {
        f"r{number}": expected(number) for number in range(RETIREMENTS)
    }


with Server() as server:
    main()
