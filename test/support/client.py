"""A client of the built broker, and ways to use many at once."""
import asyncio
import json
import os
from collections import Counter

from support.broker import TOKEN, local_time


class Client:
    """Reads all that it's sent. Once its connection has ended, each reply's type says how."""

    @classmethod
    async def connect(cls, keeps_notices=False):
        """With `keeps_notices`, `latest` has the latest notice of each trip. That takes time."""
        client = cls()
        reader, client.writer = await asyncio.open_connection("127.0.0.1", os.environ["PORT"])
        client.replies, client.heartbeat = asyncio.Queue(), asyncio.Event()
        client.latest = {} if keeps_notices else None
        client.ending = asyncio.create_task(client.listen(reader))
        return client

    async def listen(self, reader):
        ending = {"type": "closed"}
        try:
            async for line in reader:
                if line.startswith(b'{"type":"heartbeat"'):
                    self.heartbeat.set()
                elif not line.startswith((b'{"type":"stop"', b'{"type":"transfer"')):
                    self.replies.put_nowait(json.loads(line))
                elif self.latest is not None:
                    notice = json.loads(line)
                    self.latest[notice.get("trip") or notice["from_trip"]] = notice
        except ConnectionError:
            ending = {"type": "cut off"}
        self.replies.put_nowait(ending)
        return ending

    async def next_reply(self):
        if self.ending.done() and self.replies.empty():
            return self.ending.result()
        return await self.replies.get()

    async def send(self, **request):
        """Returns the whole reply."""
        if not self.ending.done():
            self.writer.write(json.dumps(request).encode() + b"\n")
        return await self.next_reply()

    async def ask(self, **request):
        """Returns the reply's type, or its code if it's an error."""
        reply = await self.send(**request)
        return reply["code"] if reply["type"] == "error" else reply["type"]

    async def sign_in(self):
        return await self.ask(type="sign_in", token=TOKEN)

    async def depart(self, trip, sequence, time):
        return await self.ask(
            type="report", trip=trip, sequence=sequence, phase="departed", time=local_time(time),
        )

    def close(self):
        self.writer.close()


async def expect(allowed, what, requests):
    """Sends the requests at once, prints how many got each reply, and returns the replies."""
    replies = await asyncio.gather(*requests)
    print(f"{what}: {dict(Counter(replies))}")
    assert set(replies) <= allowed, what
    return replies


async def catch_up(subscribers):
    """The notices that were due before one request are sent before the next is answered."""
    for _ in range(2):
        await expect({"ok"}, "pings", (each.ask(type="ping") for each in subscribers))
