#!/usr/bin/env python3
"""Sends the same daily batches to two servers. One is given its narrower templates first, and the
other one a day. That one may take three times the CPU time and the memory, and no more.

CUSTOMERS and DAYS set the size. Each customer adds 20 tallies.
"""
import collections
import datetime
import os

from harness import Server

CUSTOMERS, DAYS = int(os.environ.get("CUSTOMERS", 1000)), int(os.environ.get("DAYS", 130))
FIELDS = [f"f{number}" for number in range(19)]
REPORTS = ["/retirements/r", "/usage", "/partners/acme/progress"]
NOW = datetime.datetime.now(datetime.timezone.utc)


class MeteredServer(Server):
    """It adds up the CPU time that each kind of request takes."""

    def __init__(self, number):
        super().__init__(number)
        self.costs = collections.Counter()

    def send(self, method, path, *rest):
        began = self.cpu_seconds()
        reply = super().send(method, path, *rest)
        self.costs[f"{method} {path}, in s"] += self.cpu_seconds() - began
        return reply

    def send_day(self, days_ago):
        at = (NOW - datetime.timedelta(days=days_ago)).isoformat()
        call = {"app": "billy", "path": "/reports/sales", "fields": FIELDS, "at": at}
        self.post_calls([call | {"customer": f"c{number}"} for number in range(CUSTOMERS)])


def main(first, between):
    """The two take turns, so that whatever else the machine is doing slows both alike."""
    both = [first, between]
    for server in both:
        server.add_template("/reports/{name}")
        proposal = {"targets": [{"template": "/reports/{name}"}], "announced": True}
        server.send("PUT", "/retirements/r", proposal)
        server.send("PUT", "/partners/acme", {"apps": ["billy"]})
    for number in range(1, DAYS + 1):
        first.add_template(f"/reports/r{number}")

    for number in range(DAYS + 1):
        if number > 0:
            between.add_template(f"/reports/r{number}")
        for server in both:
            if number == DAYS - 9:
                server.costs.clear()  # The last days are the dearest.
            server.send_day(DAYS - number)

    for path in REPORTS * 10:
        for server in both:
            server.send("GET", path)
    for server in both:
        server.costs["peak memory, in MB"] = server.peak_megabytes()
    for name, cost in first.costs.items():
        print(f"{name}: {between.costs[name]:.2f}, against {cost:.2f} with the templates first")
    assert all(between.costs[name] <= 3 * cost for name, cost in first.costs.items())

    narrower = [{"template": f"/reports/r{number}"} for number in range(1, DAYS + 1)[-200:]]
    for server, listed in (first, []), (between, ["billy"]):
        impact = server.send("GET", "/retirements/r")["impact"]
        assert (impact["app_count"], impact["customer_count"]) == (1, CUSTOMERS)
        impact = server.send("PUT", "/retirements/narrower", {"targets": narrower})["impact"]
        assert impact["apps_under_broader_templates"] == listed


with MeteredServer(0) as one, MeteredServer(1) as other:
    main(one, other)
