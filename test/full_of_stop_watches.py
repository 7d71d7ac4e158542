#!/usr/bin/env python3
"""Has strangers fill the city with watches, and checks that its buses can still report.

It also checks that a subscriber who leaves makes room for another's watch.
"""
import asyncio

from support.city import NOON, run_city, sign_in_buses, stop_name
from support.client import Client, catch_up, expect


async def subscribe(number):
    """Returns a client that has asked for 100 watches, and whether any of them got `full`."""
    client = await Client.connect()
    replies = {
        await client.ask(type="watch_stop", stop=stop_name(2 * number % 100, watch % 50))
        for watch in range(100)
    }
    assert replies <= {"watching", "full"}, (number, replies)
    return client, "full" in replies


async def join_late():
    """A bus that connects now may be told `full`, but one that gets in has to be able to report."""
    buses = [await Client.connect() for _ in range(20)]
    replies = await expect({"ok", "full"}, "late sign-ins", (bus.sign_in() for bus in buses))
    await expect({"ok"}, "late reports", (
        bus.depart(f"{route}-0-6", 0, NOON) for route, bus in enumerate(buses) if replies[route] == "ok"
    ))


async def crowd_out_buses():
    buses = await sign_in_buses()
    subscribers, refused = [], 0
    while refused < 20:
        client, is_refused = await subscribe(len(subscribers))
        subscribers.append(client)
        refused += is_refused

    print(f"{len(subscribers) - refused} subscribers got all their watches")
    await join_late()
    await expect({"ok"}, "reports", (
        client.depart(f"{route}-{bus}-6", 1, NOON + 5) for (route, bus), client in buses.items()
    ))
    await catch_up(subscribers)


async def make_room():
    watch = {"type": "watch_stop", "stop": stop_name(0, 1)}
    clients, reply = [], "watching"
    while reply == "watching":
        clients.append(await Client.connect())
        count = 0
        while count < 100 and (reply := await clients[-1].ask(**watch)) == "watching":
            count += 1

    assert reply == "full" and len(clients) > 1, reply
    assert await clients[-1].ask(**watch) == "full"

    clients[0].close()
    await asyncio.sleep(1)
    assert await clients[-1].send(**watch) == {"type": "watching", "watch": count + 1}


run_city(crowd_out_buses, memory="600M")
run_city(make_room, memory="600M")
