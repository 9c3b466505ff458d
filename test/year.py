#!/usr/bin/env python3
"""Follows twelve dams with a year of readings and outages behind them, live, in the built program."""
import datetime
import fcntl
import json
import math
import os
import select
import struct
import subprocess
import termios
import time

DAMS = [f"Dam {number}" for number in range(12)]
MINUTES = 365 * 24 * 60
start = datetime.datetime.now(datetime.timezone.utc) - datetime.timedelta(minutes=MINUTES)


def time_at(minute):
    return (start + datetime.timedelta(minutes=minute)).strftime("%Y-%m-%dT%H:%M:%SZ")


def flow_at(minute):
    return round(1200 + 900 * math.sin(minute // 60 / 4))


def write_rows(name, header, minutes, cells):
    with open(f"river/{name}", "w") as file:
        file.write(header + "\n")
        for minute in minutes:
            file.writelines(f"{time_at(minute)},{dam},{cells(minute)}\n" for dam in DAMS)


def write_river():
    os.mkdir("river")
    dam = {
        "shape": [[0, 0], [100, 500]],
        "lower_level": 40, "upper_level": 60, "start_level": 50,
        "turbine_capacity": 3000, "min_flow": 100,
        "travel_minutes": 360, "spread_minutes": 120,
    }
    with open("river/river.json", "w") as file:
        dams = [{"name": name, **dam} for name in DAMS]
        json.dump({"name": "Long", "start": time_at(0), "dams": dams}, file)
    write_rows("plan.csv", "time,dam,flow", range(0, MINUTES + 2880, 60), flow_at)
    write_rows("readings.csv", "time,dam,level,turbine,spill", range(0, MINUTES, 15),
               lambda minute: f"50,{flow_at(minute)},0")
    with open("river/outages.csv", "w") as file:
        file.write("from,until,dam,lost\n")
        for minute in reversed(range(0, MINUTES - 1440, 60)):
            file.writelines(f"{time_at(minute)},{time_at(minute + 150)},{dam},400\n" for dam in DAMS)


def wait_for(terminal, text):
    output, deadline = b"", time.monotonic() + 60
    while text.encode() not in output:
        assert time.monotonic() < deadline, f"it didn't show {text}: {output[-2000:]}"
        if select.select([terminal], [], [], 1)[0]:
            output += os.read(terminal, 65536)


write_river()
terminal, far_end = os.openpty()
fcntl.ioctl(terminal, termios.TIOCSWINSZ, struct.pack("HHHH", 40, 120, 0, 0))
program = subprocess.Popen([os.environ["PROGRAM"], "river"], stdin=far_end, stdout=far_end,
                           stderr=far_end, start_new_session=True)
try:
    wait_for(terminal, "HOLD BACK")
    os.write(terminal, b"\x1b[C]u")
    wait_for(terminal, "Undone")
    os.write(terminal, b"a")
    wait_for(terminal, "follows the advice")
    with open("river/readings.csv", "a") as file:
        file.write(f"{time_at(MINUTES)},Dam 1,57.89,,\n")
    wait_for(terminal, " 57.")
    with open("river/outages.csv", "a") as file:
        file.write(f"{time_at(0)},,Dam 0,1000\n")
    wait_for(terminal, "further")
    os.write(terminal, b"q")
    wait_for(terminal, "\x1b[?1049l")  # This leaves the full screen.
    assert program.wait(60) == 0
    assert os.path.exists("river/kept-plan.json")
finally:
    program.kill()
