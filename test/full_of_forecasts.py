#!/usr/bin/env python3
"""Gives the city too little memory for two days' forecasts, and checks that it keeps serving.

It also checks that every other refusal comes before `full`.
"""
import asyncio

from support.city import BUSES_PER_ROUTE, ROUTES, run_city, sign_in_buses, stop_name
from support.client import Client, expect

EVENING = 19 * 3600


async def keep_serving():
    # Every later display may be told `full`, so this one makes sure that a heartbeat is awaited.
    first = await Client.connect()
    assert await first.ask(type="watch_stop", stop=stop_name(0, 0)) == "watching"

    buses = await sign_in_buses()
    await expect({"ok"}, "reports", (
        client.depart(f"{route}-{bus}-13", 0, EVENING) for (route, bus), client in buses.items()
    ))

    displays, watching = [first], [first]
    for number in range(500):
        display = await Client.connect()
        reply = await display.ask(type="watch_stop", stop=stop_name(number % 100, number // 10))
        assert reply in ("watching", "full"), reply
        displays.append(display)
        if reply == "watching":
            watching.append(display)

    replies = await expect({"ok", "full"}, "cancellations", (
        client.ask(type="cancel", trip=f"{route}-{bus}-6", date="2027-01-08")
        for (route, bus), client in buses.items()
    ))
    assert set(replies) == {"ok", "full"}, "memory should run out partway"

    for display in watching:
        display.heartbeat.clear()
    await asyncio.wait_for(asyncio.gather(*(each.heartbeat.wait() for each in watching)), 40)
    await expect({"ok"}, "pings", (each.ask(type="ping") for each in [*buses.values(), *displays]))


async def refuse_in_order():
    desk, stranger = await Client.connect(), await Client.connect()
    assert await desk.sign_in() == "ok"
    buses = [f"{route}-{bus}" for route in range(ROUTES) for bus in range(BUSES_PER_ROUTE)]
    for bus in buses:
        assert await desk.depart(f"{bus}-13", 0, EVENING) == "ok"

    # A request that's waiting takes memory too, so these go one at a time. And the broker only
    # samples its memory, so a refused one is sent again after a pause, until none is taken.
    while True:
        replies = [await desk.ask(type="cancel", trip=f"{bus}-6", date="2027-01-08") for bus in buses]
        assert set(replies) <= {"ok", "full"}, set(replies)
        if "ok" not in replies:
            break
        buses = [bus for bus, reply in zip(buses, replies) if reply == "full"]
        await asyncio.sleep(0.5)

    assert await desk.depart("0-0-13", 1, EVENING) == "full"
    assert await desk.depart("R9", 1, EVENING) == "unknown_trip"
    assert await desk.ask(type="cancel", trip="R9", date="2027-01-08") == "unknown_trip"
    assert await desk.depart("0-0-13", 99, EVENING) == "unknown_sequence"
    assert await stranger.depart("0-0-13", 1, EVENING) == "not_signed_in"
    assert await stranger.sign_in() == "ok"
    assert await stranger.depart("0-0-13", 1, EVENING) == "full"


run_city(keep_serving, memory="256M", starts_at=EVENING)
run_city(refuse_in_order, memory="256M", starts_at=EVENING)
