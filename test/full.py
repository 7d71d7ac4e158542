#!/usr/bin/env python3
"""Fills the built broker with subscribers, and checks that the next client is told `full`.

It also checks what README.md tells an operator: more open files, or more memory, make more room.
"""
import json
import os
import resource
import socket
import subprocess

TIMETABLE = {
    "agency": "agency_timezone\nAmerica/Merida\n",
    "calendar_dates": "service_id,date,exception_type\ns,20270107,1\n",
    "trips": "route_id,service_id,trip_id\nR,s,T\n",
    "stop_times": "trip_id,stop_sequence,stop_id,arrival_time,departure_time\n"
                  "T,1,A,12:00:00,12:00:00\nT,2,B,12:10:00,12:10:00\n",
}


class Client:
    def __init__(self):
        self.socket = socket.create_connection(("127.0.0.1", int(os.environ["PORT"])), timeout=30)
        self.lines = self.socket.makefile()

    def ask(self, request):
        self.socket.sendall(json.dumps(request).encode() + b"\n")
        for line in self.lines:
            message = json.loads(line)
            if message["type"] != "heartbeat":
                return message
        raise AssertionError("the connection was closed without a reply")

    def close(self):
        self.lines.close()
        self.socket.close()


def fill():
    """Returns how many subscribers there was room for."""
    subscribers = []
    while True:
        client = Client()
        reply = client.ask({"type": "watch_stop", "stop": "A"})
        if reply["type"] != "watching":
            break
        subscribers.append(client)
        assert len(subscribers) < 500, "the broker never filled up"

    assert (reply["type"], reply["code"]) == ("error", "full"), reply
    assert client.lines.read() == "", "the connection should be closed"
    client.close()

    for subscriber in subscribers:
        assert subscriber.ask({"type": "ping"}) == {"type": "ok"}
    for subscriber in subscribers:
        subscriber.close()
    return len(subscribers)


def room(open_files, memory):
    broker = subprocess.Popen(
        [os.environ["PROGRAM"], "--listen", f"127.0.0.1:{os.environ['PORT']}",
         "--timetable", "gtfs", "--start-at", "2027-01-07T08:00:00-06:00"],
        env={**os.environ, "BUS_TOKENS": "fleet:0123456789abcdef", "STET_MEMORY": memory},
        stdout=subprocess.PIPE,
        preexec_fn=lambda: resource.setrlimit(resource.RLIMIT_NOFILE, (open_files, open_files)),
    )
    try:
        assert broker.stdout.readline().startswith(b"listening on")
        count = fill()
        print(f"{open_files} open files and {memory} of memory held {count} subscribers")
        return count
    finally:
        broker.kill()
        broker.wait()


def main():
    os.mkdir("gtfs")
    for name, text in TIMETABLE.items():
        with open(f"gtfs/{name}.txt", "w") as file:
            file.write(text)

    assert 0 < room(128, "1G") < room(256, "1G")
    assert 0 < room(512, "16M") < room(512, "32M")


main()
