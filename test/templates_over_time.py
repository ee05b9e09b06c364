#!/usr/bin/env python3
"""Sends the same daily batches to two servers. One is given its narrower templates first, and the
other one a day. That one may take three times the CPU time and the memory, and no more.

CUSTOMERS and DAYS set the size. Each customer adds 20 tallies.
"""
import datetime
import json
import os
import subprocess
import urllib.request

CUSTOMERS, DAYS = int(os.environ.get("CUSTOMERS", 1000)), int(os.environ.get("DAYS", 130))
STAFF, GATEWAY = "staff-token-0123456789", "gateway-token-0123456789"
FIELDS = [f"f{number}" for number in range(19)]
REPORTS = ["/retirements/r", "/usage", "/partners/acme/progress"]
NOW = datetime.datetime.now(datetime.timezone.utc)


def send(method, path, body=None, token=STAFF):
    request = urllib.request.Request(
        os.environ["URL"] + path,
        method=method,
        data=None if body is None else json.dumps(body).encode(),
        headers={"authorization": f"Bearer {token}", "content-type": "application/json"},
    )
    with urllib.request.urlopen(request, timeout=130) as response:
        return json.load(response)


def add_template(name):
    send("POST", "/templates", {"template": f"/reports/{name}"})


def send_day(days_ago):
    at = (NOW - datetime.timedelta(days=days_ago)).isoformat()
    call = {"app": "billy", "path": "/reports/sales", "fields": FIELDS, "at": at}
    calls = [call | {"customer": f"c{number}"} for number in range(CUSTOMERS)]
    for first in range(0, CUSTOMERS, 1000):
        send("POST", "/calls", {"calls": calls[first : first + 1000]}, GATEWAY)


def cpu_seconds(server):
    """Other scripts run at the same time, so the clock would measure them too."""
    with open(f"/proc/{server.pid}/stat") as stat:
        user, system = stat.read().rpartition(")")[2].split()[11:13]
    return (int(user) + int(system)) / os.sysconf("SC_CLK_TCK")


def peak_megabytes(server):
    with open(f"/proc/{server.pid}/status") as status:
        return next(int(line.split()[1]) for line in status if line.startswith("VmHWM")) / 1024


def measure(server, are_first):
    add_template("{name}")
    send("PUT", "/retirements/r", {"targets": [{"template": "/reports/{name}"}], "announced": True})
    send("PUT", "/partners/acme", {"apps": ["billy"]})
    for number in range(1, DAYS + 1) if are_first else []:
        add_template(f"r{number}")

    for number in range(DAYS + 1):
        if number == DAYS - 9:
            began = cpu_seconds(server)
        if number > 0 and not are_first:
            add_template(f"r{number}")
        send_day(DAYS - number)
    costs = {"the last 10 days' batches, in s": cpu_seconds(server) - began}

    for path in REPORTS:
        began = cpu_seconds(server)
        for _ in range(10):
            send("GET", path)
        costs[f"10 of GET {path}, in s"] = cpu_seconds(server) - began
    costs["peak memory, in MB"] = peak_megabytes(server)

    impact = send("GET", "/retirements/r")["impact"]
    assert (impact["app_count"], impact["customer_count"]) == (1, CUSTOMERS)
    narrower = [{"template": f"/reports/r{number}"} for number in range(1, min(DAYS, 200) + 1)]
    impact = send("PUT", "/retirements/narrower", {"targets": narrower})["impact"]
    is_recent = DAYS - len(narrower) < 100
    assert impact["apps_under_broader_templates"] == (["billy"] if is_recent and not are_first else [])
    return costs


def run(are_first):
    settings = {"STAFF_TOKENS": f"sam:{STAFF}", "GATEWAY_TOKENS": f"edge:{GATEWAY}"}
    settings["DATA"] = "first" if are_first else "between"
    with open("server.log", "a") as log:
        server = subprocess.Popen(
            [os.environ["PROGRAM"]], env=os.environ | settings, stdout=subprocess.PIPE, stderr=log
        )
    try:
        assert server.stdout.readline(), "the server didn't start"
        return measure(server, are_first)
    finally:
        server.kill()
        server.wait()


first, between = run(are_first=True), run(are_first=False)
for name in first:
    print(f"{name}: {between[name]:.2f}, against {first[name]:.2f} with the templates first")
assert all(between[name] <= 3 * first[name] for name in first)
