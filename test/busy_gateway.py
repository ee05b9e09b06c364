#!/usr/bin/env python3
"""Posts a day's calls one at a time, two for each second of it, each under an idempotency key."""
import asyncio
import collections
import json

from harness import GATEWAY, Server

CALLS, CONNECTIONS = 2 * 86_400, 200


async def post_calls(keys):
    """Posts a call under each key, and returns the statuses. They share one connection, for speed."""
    reader, writer = await asyncio.open_connection("127.0.0.1", server.port)
    body = json.dumps({"calls": [{"app": "a", "customer": "c", "path": "/x", "fields": []}]})
    statuses = []
    for key in keys:
        lines = [
            "POST /calls HTTP/1.1",
            "host: localhost",
            f"authorization: Bearer {GATEWAY}",
            "content-type: application/json",
            f"content-length: {len(body)}",
            f"idempotency-key: {key}",
        ]
        writer.write("\r\n".join(lines + ["", body]).encode())
        head = (await reader.readuntil(b"\r\n\r\n")).lower()
        await reader.readexactly(int(head.split(b"content-length:")[1].split()[0]))
        statuses.append(int(head.split()[1]))
    return statuses


async def main():
    server.add_template("/x")
    shares = [post_calls(range(first, CALLS, CONNECTIONS)) for first in range(CONNECTIONS)]
    statuses = collections.Counter(sum(await asyncio.gather(*shares), []))
    assert statuses == {200: CALLS}, statuses

    # The day's first and last keys are both still known.
    assert await post_calls([0, CALLS - 1]) == [200, 200]
    assert server.send("GET", "/usage")["templates"][0]["usage"]["calls"] == CALLS


with Server() as server:
    asyncio.run(main())
