#!/usr/bin/env python3
"""Has strangers fill the city with watches, and checks that its buses can still report."""
from city import NOON, TOKEN, run_broker, stop_name
from crowd import Client, expect, sign_in_buses


async def subscribe(number):
    """Returns a client that has asked for 100 watches, and whether any of them got `full`."""
    client = await Client.connect()
    replies = {
        await client.ask(type="watch_stop", stop=stop_name(2 * number % 100, watch % 50))
        for watch in range(100)
    }
    assert replies <= {"watching", "full"}, (number, replies)
    return client, "full" in replies


async def join_late(client, route):
    if await client.ask(type="sign_in", token=TOKEN) == "full":
        return "ok"
    return await client.depart(f"{route}-0-6", 0, NOON)


async def run_clients():
    buses = await sign_in_buses()
    subscribers, refused = [], 0
    while refused < 20:
        client, is_refused = await subscribe(len(subscribers))
        subscribers.append(client)
        refused += is_refused

    print(f"{len(subscribers) - refused} subscribers got all their watches")
    late = [await Client.connect() for _ in range(20)]
    await expect({"ok"}, "late buses", (join_late(each, route) for route, each in enumerate(late)))
    await expect({"ok"}, "reports", (
        client.depart(f"{bus}-6", 1, NOON + 5) for bus, client in buses.items()
    ))

    # The notices that were due before one request are sent before the next is answered.
    for _ in range(2):
        await expect({"ok"}, "pings", (each.ask(type="ping") for each in subscribers))


run_broker(run_clients, memory="600M")
