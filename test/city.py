#!/usr/bin/env python3
"""Runs the built broker on a large city's timetable, over real sockets.

1,000 buses run 14,000 trips past 2,500 stops, and each stop has a display. Every bus then reports
a delay at once, and 1,000 dispatchers cancel and restore every run that's left. The script
checks that each display and each transfer ends up right, with no margin and with the longest.
"""
import asyncio
import json
import os
import resource
import subprocess
import time

ROUTES, BUSES_PER_ROUTE, TRIPS_PER_BUS, STOPS_PER_ROUTE = 100, 10, 14, 50
ROUNDS = 5
TOKEN = "0123456789abcdef"
NOON = 12 * 3600


def clock(seconds):
    return f"{seconds // 3600:02}:{seconds // 60 % 60:02}:{seconds % 60:02}"


def local_time(seconds):
    return f"2027-01-07T{clock(seconds)}-06:00"


def stop_name(route, index):
    """Routes 0 and 1 share their stops, as do 2 and 3, and so on."""
    return f"S{route // 2}-{index}"


def due(route, bus, trip, index):
    """A trip takes 49 minutes, and is followed by a layover of 11."""
    return 5 * 3600 + trip * 3600 + bus * 360 + route % 2 * 120 + index * 60


def write_timetable():
    files = {
        "agency": ["agency_timezone", "America/Mexico_City"],
        "calendar_dates": ["service_id,date,exception_type"] + [f"s,2027010{d},1" for d in (6, 7, 8)],
        "trips": ["route_id,service_id,trip_id,block_id"],
        "stop_times": ["trip_id,stop_sequence,stop_id,arrival_time,departure_time"],
    }
    for route in range(ROUTES):
        for bus in range(BUSES_PER_ROUTE):
            for trip in range(TRIPS_PER_BUS):
                name = f"{route}-{bus}-{trip}"
                files["trips"].append(f"R{route},s,{name},{route}-{bus}")
                for index in range(STOPS_PER_ROUTE):
                    at = clock(due(route, bus, trip, index))
                    files["stop_times"].append(f"{name},{index},{stop_name(route, index)},{at},{at}")

    os.mkdir("gtfs")
    for name, rows in files.items():
        with open(f"gtfs/{name}.txt", "w") as file:
            file.write("\n".join(rows) + "\n")


class Client:
    """Keeps the latest notice of each trip."""

    @classmethod
    async def connect(cls, first_request):
        client = cls()
        reader, client.writer = await asyncio.open_connection("127.0.0.1", os.environ["PORT"])
        client.replies, client.latest = asyncio.Queue(), {}
        client.task = asyncio.create_task(client.listen(reader))
        await client.ask(first_request)
        return client

    async def listen(self, reader):
        async for line in reader:
            message = json.loads(line)
            if message["type"] in ("stop", "transfer"):
                self.latest[message.get("trip") or message["from_trip"]] = message
            elif message["type"] != "heartbeat":
                self.replies.put_nowait(message)

    async def ask(self, request):
        self.writer.write(json.dumps(request).encode() + b"\n")
        reply = await self.replies.get()
        assert reply["type"] != "error", (request, reply)


def departure(route, bus, round):
    """When a bus says that it began its 11:00 trip. Odd routes are always on time."""
    return due(route, bus, 6, 0) + (0 if route % 2 else 60 + 60 * round)


async def drive(client, route, bus):
    for round in range(1, ROUNDS + 1):
        await client.ask({
            "type": "report", "trip": f"{route}-{bus}-6", "sequence": 0, "phase": "departed",
            "time": local_time(departure(route, bus, round)),
        })


async def catch_up(subscribers):
    """Notices that were due before a request are sent before the next one is answered."""
    for _ in range(2):
        await asyncio.gather(*(client.ask({"type": "ping"}) for client in subscribers))


async def dispatch(buses, kind):
    """Cancels or restores each bus's runs, from the one that it's on."""
    await asyncio.gather(*(
        client.ask({"type": kind, "trip": f"{route}-{bus}-{trip}", "date": "2027-01-07"})
        for (route, bus), client in buses.items()
        for trip in range(6, TRIPS_PER_BUS)
    ))


async def run_clients():
    pairs = range(0, ROUTES, 2)
    displays, riders, slow_riders, buses = {}, [], [], {}
    for route in pairs:
        for index in range(STOPS_PER_ROUTE):
            request = {"type": "watch_stop", "stop": stop_name(route, index)}
            displays[route, index] = await Client.connect(request)

        stop = stop_name(route, STOPS_PER_ROUTE - 2)
        request = {
            "type": "watch_transfer", "threshold": 3600,
            "from_route": f"R{route}", "from_stop": stop, "to_route": f"R{route + 1}", "to_stop": stop,
        }
        riders.append((route, await Client.connect(request)))
        slow_riders.append((route, await Client.connect({**request, "margin": 3600})))

    # One display has as many watches as are allowed, each of which hears of every second.
    for _ in range(99):
        await displays[0, 25].ask({"type": "watch_stop", "stop": stop_name(0, 25), "threshold": 1})

    for route in range(ROUTES):
        for bus in range(BUSES_PER_ROUTE):
            buses[route, bus] = await Client.connect({"type": "sign_in", "token": TOKEN})

    began = time.monotonic()
    await asyncio.gather(*(drive(client, *key) for key, client in buses.items()))
    subscribers = [*displays.values(), *(client for _, client in riders + slow_riders)]
    await catch_up(subscribers)
    print(f"delivered {len(buses) * ROUNDS} reports in {time.monotonic() - began:.1f} s")

    # A route's last bus is still on its late trip, and its first has made up the time in a layover.
    bus = BUSES_PER_ROUTE - 1
    for (route, index), display in displays.items():
        if index > 0:
            expected = local_time(departure(route, bus, ROUNDS) + index * 60)
            assert display.latest[f"{route}-{bus}-6"]["arrival"] == expected, (route, index)
        assert display.latest[f"{route}-0-7"]["delay"] == 0, (route, index)

    for route, rider in riders:
        assert not rider.latest[f"{route}-{bus}-6"]["possible"], route
        assert rider.latest[f"{route}-0-7"]["possible"], route

    began = time.monotonic()
    before = [dict(display.latest) for display in displays.values()]
    await dispatch(buses, "cancel")
    await catch_up(subscribers)
    for (route, index), display in displays.items():
        assert display.latest[f"{route}-{bus}-{TRIPS_PER_BUS - 1}"]["cancelled"], (route, index)

    for route, rider in riders + slow_riders:
        notice = rider.latest[f"{route}-0-7"]
        assert notice["cancelled"] and not notice["possible"] and "next_trip" not in notice, route

    await dispatch(buses, "restore")
    await catch_up(subscribers)
    print(f"cancelled and restored the rest of the day in {time.monotonic() - began:.1f} s")
    for client in subscribers:
        assert not any(notice["cancelled"] for notice in client.latest.values())

    for display, shown in zip(displays.values(), before):
        assert all(display.latest[trip]["arrival"] == shown[trip]["arrival"] for trip in shown)

    for route, rider in riders:
        assert rider.latest[f"{route}-{bus}-6"]["next_trip"] == f"{route + 1}-0-7", route

    # An hour's margin breaks every transfer, and the day's last rider has to wait for tomorrow.
    for route, rider in slow_riders:
        assert not any(notice["possible"] for notice in rider.latest.values()), route
        assert rider.latest[f"{route}-0-7"]["to_trip"] == f"{route + 1}-0-7", route
        assert rider.latest[f"{route}-0-7"]["next_trip"] == f"{route + 1}-0-8", route
        last = rider.latest[f"{route}-{bus}-{TRIPS_PER_BUS - 1}"]
        assert last["next_departure"] == "2027-01-08T05:50:00-06:00", route


def run_broker(clients, starts_at=NOON, memory=None):
    """Runs `clients` against a new broker on the city, which then has to shut down cleanly."""
    _, most_files = resource.getrlimit(resource.RLIMIT_NOFILE)
    if most_files < 8192:
        with open(os.environ["SKIP_FILE"], "w") as file:
            file.write("this needs 8,192 open files")
        return

    resource.setrlimit(resource.RLIMIT_NOFILE, (8192, most_files))
    if not os.path.exists("gtfs"):
        write_timetable()

    began = time.monotonic()
    limit = {"STET_MEMORY": memory} if memory else {}
    broker = subprocess.Popen(
        [os.environ["PROGRAM"], "--listen", f"127.0.0.1:{os.environ['PORT']}",
         "--timetable", "gtfs", "--start-at", local_time(starts_at)],
        env={**os.environ, "BUS_TOKENS": f"fleet:{TOKEN}", "DISPATCHERS": "fleet", **limit},
        stdout=subprocess.PIPE,
    )
    try:
        assert broker.stdout.readline().startswith(b"listening on")
        print(f"loaded the timetable in {time.monotonic() - began:.1f} s")
        asyncio.run(asyncio.wait_for(clients(), 120))
        broker.terminate()
        assert broker.wait(10) == 0
        usage = resource.getrusage(resource.RUSAGE_CHILDREN)
        print(f"the broker used {usage.ru_utime + usage.ru_stime:.1f} s of CPU and {usage.ru_maxrss >> 10} MB")
    finally:
        broker.kill()


if __name__ == "__main__":
    run_broker(run_clients, memory="600M")
