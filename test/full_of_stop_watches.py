#!/usr/bin/env python3
"""Has strangers fill the city with watches, and checks that its buses can still report."""
from support.city import NOON, run_city, sign_in_buses, stop_name
from support.client import Client, catch_up, expect


async def subscribe(number):
    """Returns a client that has asked for 100 watches, and whether any of them got `full`."""
    client = await Client.connect()
    replies = {
        await client.ask(type="watch_stop", stop=stop_name(2 * number % 100, watch % 50))
        for watch in range(100)
    }
    assert replies <= {"watching", "full"}, (number, replies)
    return client, "full" in replies


async def join_late():
    """A bus that connects now may be told `full`, but one that gets in has to be able to report."""
    buses = [await Client.connect() for _ in range(20)]
    replies = await expect({"ok", "full"}, "late sign-ins", (bus.sign_in() for bus in buses))
    await expect({"ok"}, "late reports", (
        bus.depart(f"{route}-0-6", 0, NOON) for route, bus in enumerate(buses) if replies[route] == "ok"
    ))


async def run_clients():
    buses = await sign_in_buses()
    subscribers, refused = [], 0
    while refused < 20:
        client, is_refused = await subscribe(len(subscribers))
        subscribers.append(client)
        refused += is_refused

    print(f"{len(subscribers) - refused} subscribers got all their watches")
    await join_late()
    await expect({"ok"}, "reports", (
        client.depart(f"{route}-{bus}-6", 1, NOON + 5) for (route, bus), client in buses.items()
    ))
    await catch_up(subscribers)


run_city(run_clients, memory="600M")
