"""Clients for the scripts that run the city short of memory. They may be told `full`."""
import asyncio
import json
import os
from collections import Counter

from city import BUSES_PER_ROUTE, ROUTES, TOKEN, local_time


class Client:
    """Reads all that it's sent, and keeps just the replies."""

    @classmethod
    async def connect(cls):
        client = cls()
        reader, client.writer = await asyncio.open_connection("127.0.0.1", os.environ["PORT"])
        client.replies, client.heartbeat = asyncio.Queue(), asyncio.Event()
        client.task = asyncio.create_task(client.listen(reader))
        return client

    async def listen(self, reader):
        try:
            async for line in reader:
                if line.startswith(b'{"type":"heartbeat"'):
                    self.heartbeat.set()
                elif not line.startswith((b'{"type":"stop"', b'{"type":"transfer"')):
                    reply = json.loads(line)
                    self.replies.put_nowait(reply.get("code", reply["type"]))
        except ConnectionError:
            pass
        self.replies.put_nowait("cut off")

    async def ask(self, **request):
        """Returns the reply's type, or its code if it's an error."""
        if self.task.done() and self.replies.empty():
            return "cut off"
        self.writer.write(json.dumps(request).encode() + b"\n")
        return await self.replies.get()

    async def depart(self, trip, sequence, time):
        return await self.ask(
            type="report", trip=trip, sequence=sequence, phase="departed", time=local_time(time),
        )


async def sign_in_buses():
    """Returns each bus's client, by the start of its trips' names."""
    buses = {}
    for route in range(ROUTES):
        for bus in range(BUSES_PER_ROUTE):
            client = buses[f"{route}-{bus}"] = await Client.connect()
            assert await client.ask(type="sign_in", token=TOKEN) == "ok"
    return buses


async def expect(allowed, what, requests):
    """Sends the requests at once, and returns how many got each reply."""
    replies = Counter(await asyncio.gather(*requests))
    print(f"{what}: {dict(replies)}")
    assert set(replies) <= allowed, what
    return replies
