"""A large city, in which 1,000 buses run 14,000 trips past 2,500 stops.

Trip R-B-T is trip T of bus B on route R.
"""
import os
import resource

from support.broker import clock, run_broker, write_timetable
from support.client import Client

ROUTES, BUSES_PER_ROUTE, TRIPS_PER_BUS, STOPS_PER_ROUTE = 100, 10, 14, 50
NOON = 12 * 3600


def stop_name(route, index):
    """Routes 0 and 1 share their stops, as do 2 and 3, and so on."""
    return f"S{route // 2}-{index}"


def due(route, bus, trip, index):
    """A trip takes 49 minutes, and is followed by a layover of 11."""
    return 5 * 3600 + trip * 3600 + bus * 360 + route % 2 * 120 + index * 60


def timetable():
    files = {
        "agency": ["agency_timezone", "America/Mexico_City"],
        "calendar_dates": ["service_id,date,exception_type"] + [f"s,2027010{d},1" for d in (6, 7, 8)],
        "trips": ["route_id,service_id,trip_id,block_id"],
        "stop_times": ["trip_id,stop_sequence,stop_id,arrival_time,departure_time"],
    }
    for route in range(ROUTES):
        for bus in range(BUSES_PER_ROUTE):
            for trip in range(TRIPS_PER_BUS):
                name = f"{route}-{bus}-{trip}"
                files["trips"].append(f"R{route},s,{name},{route}-{bus}")
                for index in range(STOPS_PER_ROUTE):
                    at = clock(due(route, bus, trip, index))
                    files["stop_times"].append(f"{name},{index},{stop_name(route, index)},{at},{at}")

    return files


def run_city(clients, memory, starts_at=NOON):
    """Runs `clients` against a new broker on the city, unless this machine has too few files."""
    _, most_files = resource.getrlimit(resource.RLIMIT_NOFILE)
    if most_files < 8192:
        with open(os.environ["SKIP_FILE"], "w") as file:
            file.write("this needs 8,192 open files")
        return

    resource.setrlimit(resource.RLIMIT_NOFILE, (8192, most_files))
    if not os.path.exists("gtfs"):
        write_timetable(timetable())

    run_broker(clients, starts_at, memory, most_files)


async def sign_in_buses():
    """Returns each bus's client, by its route and its number."""
    buses = {}
    for route in range(ROUTES):
        for bus in range(BUSES_PER_ROUTE):
            client = buses[route, bus] = await Client.connect()
            assert await client.sign_in() == "ok"
    return buses
