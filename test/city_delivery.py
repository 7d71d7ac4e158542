#!/usr/bin/env python3
"""Runs the built broker on a large city's timetable, over real sockets.

1,000 buses run 14,000 trips past 2,500 stops, and each stop has a display. Every bus then reports
a delay at once, and 1,000 dispatchers cancel and restore every run that's left. The script
checks that each display and each transfer ends up right, with no margin and with the longest.
"""
import asyncio
import time

from support.broker import local_time
from support.city import (
    BUSES_PER_ROUTE, ROUTES, STOPS_PER_ROUTE, TRIPS_PER_BUS, due, run_city, sign_in_buses, stop_name,
)
from support.client import Client, catch_up, expect

ROUNDS = 5


async def subscribe(**watch):
    client = await Client.connect(keeps_notices=True)
    assert await client.ask(**watch) == "watching", watch
    return client


def departure(route, bus, round):
    """When a bus says that it began its 11:00 trip. Odd routes are always on time."""
    return due(route, bus, 6, 0) + (0 if route % 2 else 60 + 60 * round)


async def drive(client, route, bus):
    for round in range(1, ROUNDS + 1):
        assert await client.depart(f"{route}-{bus}-6", 0, departure(route, bus, round)) == "ok"


async def dispatch(buses, kind):
    """Cancels or restores each bus's runs, from the one that it's on."""
    await expect({"ok"}, kind, (
        client.ask(type=kind, trip=f"{route}-{bus}-{trip}", date="2027-01-07")
        for (route, bus), client in buses.items()
        for trip in range(6, TRIPS_PER_BUS)
    ))


async def run_clients():
    pairs = range(0, ROUTES, 2)
    displays, riders, slow_riders = {}, [], []
    for route in pairs:
        for index in range(STOPS_PER_ROUTE):
            displays[route, index] = await subscribe(type="watch_stop", stop=stop_name(route, index))

        stop = stop_name(route, STOPS_PER_ROUTE - 2)
        request = {
            "type": "watch_transfer", "threshold": 3600,
            "from_route": f"R{route}", "from_stop": stop, "to_route": f"R{route + 1}", "to_stop": stop,
        }
        riders.append((route, await subscribe(**request)))
        slow_riders.append((route, await subscribe(**request, margin=3600)))

    # One display has as many watches as are allowed, each of which hears of every second.
    for _ in range(99):
        reply = await displays[0, 25].ask(type="watch_stop", stop=stop_name(0, 25), threshold=1)
        assert reply == "watching", reply

    buses = await sign_in_buses()
    began = time.monotonic()
    await asyncio.gather(*(drive(client, *key) for key, client in buses.items()))
    subscribers = [*displays.values(), *(client for _, client in riders + slow_riders)]
    await catch_up(subscribers)
    print(f"delivered {len(buses) * ROUNDS} reports in {time.monotonic() - began:.1f} s")

    # A route's last bus is still on its late trip, and its first has made up the time in a layover.
    bus = BUSES_PER_ROUTE - 1
    for (route, index), display in displays.items():
        if index > 0:
            expected = local_time(departure(route, bus, ROUNDS) + index * 60)
            assert display.latest[f"{route}-{bus}-6"]["arrival"] == expected, (route, index)
        assert display.latest[f"{route}-0-7"]["delay"] == 0, (route, index)

    for route, rider in riders:
        assert not rider.latest[f"{route}-{bus}-6"]["possible"], route
        assert rider.latest[f"{route}-0-7"]["possible"], route

    began = time.monotonic()
    before = [dict(display.latest) for display in displays.values()]
    await dispatch(buses, "cancel")
    await catch_up(subscribers)
    for (route, index), display in displays.items():
        assert display.latest[f"{route}-{bus}-{TRIPS_PER_BUS - 1}"]["cancelled"], (route, index)

    for route, rider in riders + slow_riders:
        notice = rider.latest[f"{route}-0-7"]
        assert notice["cancelled"] and not notice["possible"] and "next_trip" not in notice, route

    await dispatch(buses, "restore")
    await catch_up(subscribers)
    print(f"cancelled and restored the rest of the day in {time.monotonic() - began:.1f} s")
    for client in subscribers:
        assert not any(notice["cancelled"] for notice in client.latest.values())

    for display, shown in zip(displays.values(), before):
        assert all(display.latest[trip]["arrival"] == shown[trip]["arrival"] for trip in shown)

    for route, rider in riders:
        assert rider.latest[f"{route}-{bus}-6"]["next_trip"] == f"{route + 1}-0-7", route

    # An hour's margin breaks every transfer, and the day's last rider has to wait for tomorrow.
    for route, rider in slow_riders:
        assert not any(notice["possible"] for notice in rider.latest.values()), route
        assert rider.latest[f"{route}-0-7"]["to_trip"] == f"{route + 1}-0-7", route
        assert rider.latest[f"{route}-0-7"]["next_trip"] == f"{route + 1}-0-8", route
        last = rider.latest[f"{route}-{bus}-{TRIPS_PER_BUS - 1}"]
        assert last["next_departure"] == "2027-01-08T05:50:00-06:00", route


run_city(run_clients, memory="600M")
