#!/usr/bin/env python3
"""Posts a day's calls one at a time, two for each second of it, each under an idempotency key."""
import asyncio
import collections
import json
import os
import subprocess

CALLS, CONNECTIONS = 2 * 86_400, 200
STAFF, GATEWAY = "staff-token-0123456789", "gateway-token-0123456789"


async def connect():
    return await asyncio.open_connection("127.0.0.1", int(os.environ["PORT"]))


async def send(connection, route, token, body="", key=None):
    reader, writer = connection
    lines = [
        f"{route} HTTP/1.1",
        "host: localhost",
        f"authorization: Bearer {token}",
        "content-type: application/json",
        f"content-length: {len(body)}",
    ]
    if key is not None:
        lines.append(f"idempotency-key: {key}")
    writer.write("\r\n".join(lines + ["", body]).encode())
    head = (await reader.readuntil(b"\r\n\r\n")).lower()
    size = int(head.split(b"content-length:")[1].split()[0])
    return int(head.split()[1]), await reader.readexactly(size)


async def post_calls(numbers):
    connection = await connect()
    body = json.dumps({"calls": [{"app": "a", "customer": "c", "path": "/x", "fields": []}]})
    return [(await send(connection, "POST /calls", GATEWAY, body, number))[0] for number in numbers]


async def main():
    await send(await connect(), "POST /templates", STAFF, '{"template": "/x"}')
    shares = [post_calls(range(first, CALLS, CONNECTIONS)) for first in range(CONNECTIONS)]
    statuses = collections.Counter(sum(await asyncio.gather(*shares), []))
    assert statuses == {200: CALLS}, statuses

    # The day's first and last keys are both still known.
    assert await post_calls([0, CALLS - 1]) == [200, 200]
    _, tree = await send(await connect(), "GET /usage", STAFF)
    assert json.loads(tree)["templates"][0]["usage"]["calls"] == CALLS


tokens = {"STAFF_TOKENS": f"sam:{STAFF}", "GATEWAY_TOKENS": f"edge:{GATEWAY}"}
with open("server.log", "w") as log:
    server = subprocess.Popen(
        [os.environ["PROGRAM"]], env=os.environ | tokens, stdout=subprocess.PIPE, stderr=log
    )
try:
    assert server.stdout.readline(), "the server didn't start"
    asyncio.run(main())
finally:
    server.kill()
