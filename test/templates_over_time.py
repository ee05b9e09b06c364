#!/usr/bin/env python3
"""Sends the same daily batches to two servers. One is given its narrower templates first, and the
other one a day. That one may take three times the CPU time and the memory, and no more.

CUSTOMERS and DAYS set the size. Each customer adds 20 tallies.
"""
import collections
import datetime
import json
import os
import subprocess
import urllib.request

CUSTOMERS, DAYS = int(os.environ.get("CUSTOMERS", 1000)), int(os.environ.get("DAYS", 130))
STAFF, GATEWAY = "staff-token-0123456789", "gateway-token-0123456789"
FIELDS = [f"f{number}" for number in range(19)]
REPORTS = ["/retirements/r", "/usage", "/partners/acme/progress"]
NOW = datetime.datetime.now(datetime.timezone.utc)


class Server:
    def __init__(self, number):
        self.port = int(os.environ["PORT"]) + number
        settings = {"STAFF_TOKENS": f"sam:{STAFF}", "GATEWAY_TOKENS": f"edge:{GATEWAY}"}
        settings |= {"PORT": str(self.port), "DATA": f"data{number}"}
        with open(f"server{number}.log", "w") as log:
            self.process = subprocess.Popen(
                [os.environ["PROGRAM"]], env=os.environ | settings, stdout=subprocess.PIPE, stderr=log
            )
        self.costs = collections.Counter()

    def send(self, method, path, body=None, token=STAFF):
        request = urllib.request.Request(
            f"http://127.0.0.1:{self.port}{path}",
            method=method,
            data=None if body is None else json.dumps(body).encode(),
            headers={"authorization": f"Bearer {token}", "content-type": "application/json"},
        )
        began = self.cpu_seconds()
        with urllib.request.urlopen(request, timeout=130) as response:
            reply = json.load(response)
        self.costs[f"{method} {path}, in s"] += self.cpu_seconds() - began
        return reply

    def add_template(self, name):
        self.send("POST", "/templates", {"template": f"/reports/{name}"})

    def send_day(self, days_ago):
        at = (NOW - datetime.timedelta(days=days_ago)).isoformat()
        call = {"app": "billy", "path": "/reports/sales", "fields": FIELDS, "at": at}
        calls = [call | {"customer": f"c{number}"} for number in range(CUSTOMERS)]
        for start in range(0, CUSTOMERS, 1000):
            self.send("POST", "/calls", {"calls": calls[start : start + 1000]}, GATEWAY)

    def cpu_seconds(self):
        with open(f"/proc/{self.process.pid}/stat") as stat:
            user, system = stat.read().rpartition(")")[2].split()[11:13]
        return (int(user) + int(system)) / os.sysconf("SC_CLK_TCK")

    def peak_megabytes(self):
        with open(f"/proc/{self.process.pid}/status") as status:
            return next(int(line.split()[1]) for line in status if line.startswith("VmHWM")) / 1024


def main(first, between):
    """The two take turns, so that whatever else the machine is doing slows both alike."""
    both = [first, between]
    for server in both:
        assert server.process.stdout.readline(), "the server didn't start"
        server.add_template("{name}")
        proposal = {"targets": [{"template": "/reports/{name}"}], "announced": True}
        server.send("PUT", "/retirements/r", proposal)
        server.send("PUT", "/partners/acme", {"apps": ["billy"]})
    for number in range(1, DAYS + 1):
        first.add_template(f"r{number}")

    for number in range(DAYS + 1):
        if number > 0:
            between.add_template(f"r{number}")
        for server in both:
            if number == DAYS - 9:
                server.costs.clear()  # The last days are the dearest.
            server.send_day(DAYS - number)

    for path in REPORTS * 10:
        for server in both:
            server.send("GET", path)
    for server in both:
        server.costs["peak memory, in MB"] = server.peak_megabytes()
    for name, cost in first.costs.items():
        print(f"{name}: {between.costs[name]:.2f}, against {cost:.2f} with the templates first")
    assert all(between.costs[name] <= 3 * cost for name, cost in first.costs.items())

    narrower = [{"template": f"/reports/r{number}"} for number in range(1, DAYS + 1)[-200:]]
    for server, listed in (first, []), (between, ["billy"]):
        impact = server.send("GET", "/retirements/r")["impact"]
        assert (impact["app_count"], impact["customer_count"]) == (1, CUSTOMERS)
        impact = server.send("PUT", "/retirements/narrower", {"targets": narrower})["impact"]
        assert impact["apps_under_broader_templates"] == listed


servers = [Server(0), Server(1)]
try:
    main(*servers)
finally:
    for each in servers:
        each.process.kill()
