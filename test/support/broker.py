"""Starts the built broker, and stops it again."""
import asyncio
import os
import resource
import subprocess
import time

TOKEN = "0123456789abcdef"


def clock(seconds):
    return f"{seconds // 3600:02}:{seconds // 60 % 60:02}:{seconds % 60:02}"


def local_time(seconds):
    """A time on the day of the scripts, given in seconds after midnight."""
    return f"2027-01-07T{clock(seconds)}-06:00"


def write_timetable(files):
    """`files` has the rows of each file, by its name without the .txt."""
    os.mkdir("gtfs")
    for name, rows in files.items():
        with open(f"gtfs/{name}.txt", "w") as file:
            file.write("\n".join(rows) + "\n")


def run_broker(clients, starts_at, memory, open_files):
    """Returns what `clients` does against a new broker, which then has to shut down cleanly."""
    began = time.monotonic()
    broker = subprocess.Popen(
        [os.environ["PROGRAM"], "--listen", f"127.0.0.1:{os.environ['PORT']}",
         "--timetable", "gtfs", "--start-at", local_time(starts_at)],
        env={**os.environ, "BUS_TOKENS": f"fleet:{TOKEN}", "DISPATCHERS": "fleet", "STET_MEMORY": memory},
        stdout=subprocess.PIPE,
        preexec_fn=lambda: resource.setrlimit(resource.RLIMIT_NOFILE, (open_files, open_files)),
    )
    try:
        assert broker.stdout.readline().startswith(b"listening on")
        print(f"loaded the timetable in {time.monotonic() - began:.1f} s")
        result = asyncio.run(asyncio.wait_for(clients(), 120))
        broker.terminate()
        assert broker.wait(10) == 0
        usage = resource.getrusage(resource.RUSAGE_CHILDREN)
        print(f"the broker used {usage.ru_utime + usage.ru_stime:.1f} s of CPU and {usage.ru_maxrss >> 10} MB")
        return result
    finally:
        broker.kill()
        broker.wait()
