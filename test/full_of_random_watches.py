#!/usr/bin/env python3
"""Draws crowds of subscribers, and has each fill the city's broker until it's told `full`.

Whatever they watch, and whether they come before the buses or after, every bus's report has to be
taken. Then dispatchers cancel much of the day, which makes every watch grow, and nobody may be cut
off. Each memory limit is enough for the buses alone.
"""
import random

from support.city import NOON, ROUTES, STOPS_PER_ROUTE, run_city, sign_in_buses, stop_name
from support.client import Client, catch_up, expect


def any_watch(rng, transfer_rate):
    route = rng.randrange(ROUTES)
    stop = stop_name(route, rng.randrange(1, STOPS_PER_ROUTE - 1))
    threshold = rng.choice([1, 60])
    if rng.random() >= transfer_rate:
        return {"type": "watch_stop", "stop": stop, "threshold": threshold}
    return {
        "type": "watch_transfer", "threshold": threshold, "margin": rng.choice([0, 3600]),
        "from_route": f"R{route}", "from_stop": stop, "to_route": f"R{route ^ 1}", "to_stop": stop,
    }


async def fill(rng, transfer_rate, most_watches):
    subscribers, refused = [], 0
    while refused < 20:
        client = await Client.connect()
        subscribers.append(client)
        for _ in range(rng.randint(1, most_watches)):
            reply = await client.ask(**any_watch(rng, transfer_rate))
            assert reply in ("watching", "full"), reply
            refused += reply == "full"

    assert len(subscribers) > 1
    return subscribers


async def run_clients(rng, transfer_rate, most_watches, are_buses_first):
    buses = await sign_in_buses() if are_buses_first else None
    subscribers = await fill(rng, transfer_rate, most_watches)
    buses = buses or await sign_in_buses()
    await expect({"ok"}, "reports", (
        client.depart(f"{route}-{bus}-6", 1, NOON + 5) for (route, bus), client in buses.items()
    ))
    await expect({"ok"}, "cancellations", (
        client.ask(type="cancel", trip=f"{route}-{bus}-{trip}", date="2027-01-07")
        for (route, bus), client in buses.items()
        for trip in range(10, 14)
    ))
    await catch_up(subscribers)


def main():
    rng = random.Random(1)
    for transfer_rate in (0, 0.5, 1):
        for most_watches in (10, 100):
            memory = f"{rng.randint(270, 400)}M"
            crowd = (transfer_rate, most_watches, rng.random() < 0.5)
            print(f"{memory}, with the crowd {crowd}")
            run_city(lambda: run_clients(rng, *crowd), memory=memory)


main()
