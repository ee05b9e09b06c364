"""Starts and calls the built server, for the scripts here and in slow/.

PROGRAM is the server's path, and PORT is a free port. `stet test --scripts` sets both.
"""
import json
import os
import subprocess
import time
import urllib.request

STAFF, GATEWAY = "staff-token-0123456789", "gateway-token-0123456789"


class Server:
    """It runs until the end of its `with`, which prints the slowest reply of each route.

    Servers with different numbers have their own ports, data and logs.
    """

    def __init__(self, number=0):
        self.number = number
        self.port = int(os.environ["PORT"]) + number
        self.slowest = {}

    def __enter__(self):
        self.start()
        return self

    def __exit__(self, *_):
        self.kill()
        for route, seconds in self.slowest.items():
            print(f"{route}: {seconds:.2f} s at most")

    def start(self):
        settings = {
            "STAFF_TOKENS": f"sam:{STAFF}",
            "GATEWAY_TOKENS": f"edge:{GATEWAY}",
            "PORT": str(self.port),
            "DATA": f"data{self.number}",
        }
        with open(f"server{self.number}.log", "a") as log:
            self.process = subprocess.Popen(
                [os.environ["PROGRAM"]], env=os.environ | settings, stdout=subprocess.PIPE, stderr=log
            )
        assert self.process.stdout.readline(), "the server didn't start"

    def kill(self):
        self.process.kill()
        self.process.wait()

    def send(self, method, path, body=None, token=STAFF):
        """Returns the reply's JSON, if it has any. A refusal raises an error."""
        request = urllib.request.Request(
            f"http://127.0.0.1:{self.port}{path}",
            method=method,
            data=None if body is None else json.dumps(body).encode(),
            headers={"authorization": f"Bearer {token}", "content-type": "application/json"},
        )
        began = time.monotonic()
        with urllib.request.urlopen(request, timeout=130) as response:
            reply = response.read()
        route = f"{method} /{'/'.join(path.split('/')[1::2])}"  # Every second segment is a name.
        self.slowest[route] = max(self.slowest.get(route, 0), time.monotonic() - began)
        return None if response.status == 204 else json.loads(reply)

    def add_template(self, template):
        self.send("POST", "/templates", {"template": template})

    def post_calls(self, calls):
        """Sends them in batches of 1,000, which is the most that's allowed."""
        for first in range(0, len(calls), 1000):
            self.send("POST", "/calls", {"calls": calls[first : first + 1000]}, GATEWAY)

    def cpu_seconds(self):
        """Other scripts run at the same time, so the clock would measure them too."""
        with open(f"/proc/{self.process.pid}/stat") as stat:
            user, system = stat.read().rpartition(")")[2].split()[11:13]
        return (int(user) + int(system)) / os.sysconf("SC_CLK_TCK")

    def peak_megabytes(self):
        with open(f"/proc/{self.process.pid}/status") as status:
            return next(int(line.split()[1]) for line in status if line.startswith("VmHWM")) / 1024
