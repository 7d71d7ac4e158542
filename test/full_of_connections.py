#!/usr/bin/env python3
"""Fills the built broker with subscribers, and checks that the next client is told `full`.

It also checks what README.md tells an operator: more open files, or more memory, make more room.
"""
from support.broker import run_broker, write_timetable
from support.client import Client

TIMETABLE = {
    "agency": ["agency_timezone", "America/Merida"],
    "calendar_dates": ["service_id,date,exception_type", "s,20270107,1"],
    "trips": ["route_id,service_id,trip_id", "R,s,T"],
    "stop_times": [
        "trip_id,stop_sequence,stop_id,arrival_time,departure_time",
        "T,1,A,12:00:00,12:00:00",
        "T,2,B,12:10:00,12:10:00",
    ],
}


async def fill():
    """Returns how many subscribers there was room for."""
    subscribers = []
    while True:
        client = await Client.connect()
        reply = await client.ask(type="watch_stop", stop="A")
        if reply != "watching":
            break
        subscribers.append(client)
        assert len(subscribers) < 500, "the broker never filled up"

    assert reply == "full", reply
    assert await client.next_reply() == {"type": "closed"}
    client.close()

    for subscriber in subscribers:
        assert await subscriber.send(type="ping") == {"type": "ok"}
    for subscriber in subscribers:
        subscriber.close()
    return len(subscribers)


def room(open_files, memory):
    count = run_broker(fill, 8 * 3600, memory, open_files)
    print(f"{open_files} open files and {memory} of memory held {count} subscribers")
    return count


write_timetable(TIMETABLE)
assert 0 < room(128, "1G") < room(256, "1G")
assert 0 < room(512, "16M") < room(512, "32M")
