#!/usr/bin/env python3
"""Tries the built server on real sockets, with the largest inputs and with real restarts.

The trials are listed at the end. The test runner sets PROGRAM and PORT."""
import os
import re
import socket
import subprocess
from concurrent.futures import ThreadPoolExecutor
from contextlib import contextmanager
from itertools import combinations

PORT = int(os.environ["PORT"])
LEGS, GAUGES, MAX_LINE, MAX_PER_ADDRESS, HARBOURS, DETOURS = 200, 100, 8192, 500, 30, 100
FULL = "ERR full: too many voyages are open, and FINISH ends one"


class Skipper:
    def __init__(self, address="127.0.0.1"):
        self.socket = socket.create_connection(("127.0.0.1", PORT), 60, (address, 0))
        self.replies = self.socket.makefile()
        self.read()

    def read(self):
        lines = [self.replies.readline()]
        while lines[-1].startswith(" "):
            lines.append(self.replies.readline())
        return [line.rstrip("\n") for line in lines]

    def send(self, line):
        self.socket.sendall(line.encode() + b"\n")
        return self.read()


def command_for(chart, data, port=PORT):
    with open("test.chart", "w") as file:
        file.write(chart)
    options = ["--listen", f"127.0.0.1:{port}", "--chart", "test.chart"]
    return [os.environ["PROGRAM"], *options] + (["--data", data] if data else [])


@contextmanager
def server(chart, data=None, **settings):
    """Runs the server while the block lasts, and then kills it."""
    command, env = command_for(chart, data), os.environ | settings
    process = subprocess.Popen(command, env=env, stdout=subprocess.PIPE, text=True)
    try:
        assert process.stdout.readline().startswith("listening on")
        yield process
    finally:
        process.kill()
        process.wait()


def failed_start(chart, data=None, port=PORT):
    command = command_for(chart, data, port)
    return subprocess.run(command, capture_output=True, text=True, timeout=30)


def long_chart():
    lines, route = ["berth " + " ".join(f"b{i}" for i in range(LEGS + 1))], ["b0"]
    for i in range(LEGS):
        for j in range(10):
            depth = 2.2 if (i, j) == (150, 3) else 3
            lines.append(f"bridge o{i}-{j} gauge=g{i % GAUGES} level=0 depth={depth} headroom=4.5")
            route.append(f"o{i}-{j}")
        route.append(f"b{i + 1}")
    return "\n".join(lines + ["route long river " + " ".join(route)])


def detours_chart():
    """The long river, and routes as long that each have one more shallow, on a gauge of its own."""
    lines = long_chart().split("\n")
    places = lines[-1].removeprefix("route long river ")
    for i in range(DETOURS):
        lines.append(f"shallow bar-{i} gauge=side-{i} level=0 depth=2")
        lines.append(f"route long detour-{i} " + places.replace(" b200", f" bar-{i} b200"))
    return "\n".join(lines)


def network_chart():
    """One river, with a voyage from each harbour to every other."""
    lines, river = [], []
    for i in range(HARBOURS):
        lines.append(f"berth haven-{i}")
        river.append(f"haven-{i}")
        for j in range(15 if i < HARBOURS - 1 else 0):
            lines.append(f"bridge brug-{i}-{j} gauge=g{i} level=0 depth=3 headroom=4.5")
            river.append(f"brug-{i}-{j}")
    for a, b in combinations(range(HARBOURS), 2):
        way = river[river.index(f"haven-{a}") : river.index(f"haven-{b}") + 1]
        lines.append(f"route v{a}-{b} river " + " ".join(way))
        lines.append(f"route v{b}-{a} river " + " ".join(reversed(way)))
    return "\n".join(lines)


def longest_table():
    rows = " ".join(f"{(600 + 2 * i) / 1000:g}={i}" for i in range(800))
    line = f"TABLE {rows}".ljust(MAX_LINE)
    assert len(line) == MAX_LINE
    return line


def inquire(address="127.0.0.1"):
    skipper = Skipper(address)
    lines = [longest_table(), "HULL 67 8.2", "HEIGHT 6.5 4.5", "TANKS 100", "MARGINS 0.3 0.2"]
    for line in lines + ["VOYAGE long"] + [f"LEVEL g{i} 0" for i in range(GAUGES)]:
        assert skipper.send(line)[-1].startswith("OK"), line
    return skipper


def doubt(figures):
    return f"ERR doubt: a report was refused, so send {' and '.join(figures)} again"


def confirm():
    skipper = inquire()
    limits = skipper.send("RANGE")[0]
    assert limits == "  river: from 50 t (headroom at o0-0) to 700 t (depth at o150-3)", limits
    return skipper.send("CONFIRM river 700 0")[0]


def a_mistake_in_the_chart_stops_the_server():
    refused = failed_start("berth a b\nbridge x gauge=g level=0 depth=3 hedroom=4\n")
    assert refused.returncode == 2 and 'line 2: "there' in refused.stderr, refused

    refused = failed_start(long_chart().replace(" o199-9 b200", " b200"))
    assert refused.returncode == 2, refused
    message = refused.stderr.splitlines()[0]  # A test's build adds a trace below it.
    assert message == "error: test.chart, line 2001: o199-9 is on no route", refused


def a_second_server_leaves_the_first_its_data():
    with server(long_chart(), "shared"):
        refused = failed_start(long_chart(), "shared", PORT + 1)
        assert refused.returncode == 3, refused
        assert "RESUME" in confirm()


def a_plan_covers_a_very_long_route():
    with server(long_chart(), "plans"):
        skipper = inquire()
        verdict = skipper.send("PLAN river 700 50")[-1]
        adjust = "OK this cargo keeps your margins only if you adjust ballast at b150,"
        assert verdict.startswith(adjust), verdict

        skipper.send("HEIGHT 9")
        plan = skipper.send("PLAN river 700 50")
        assert sum(line.endswith("can't be sailed at any level") for line in plan) == LEGS
        gap = "at o150-3 to the underside of o150-0, and there is 6.70 m"
        assert plan[301].endswith(gap), plan[301]


def fill_quota():
    """Confirms a few voyages too many, 50 at a time, and returns one of the codes."""
    with ThreadPoolExecutor(50) as pool:
        answers = list(pool.map(lambda _: confirm(), range(MAX_PER_ADDRESS + 5)))
    codes = set(re.findall(r"RESUME (\w+)", "\n".join(answers)))
    assert len(codes) == MAX_PER_ADDRESS
    assert sum(answer.startswith("ERR full") for answer in answers) == 5
    return codes.pop()


def voyages_and_their_quota_outlast_a_restart_and_doubts_dont():
    # This one saves in the default folder, so that's tried too.
    with server(long_chart()):
        code = fill_quota()
        skipper = Skipper()
        skipper.send(f"RESUME {code}")
        advice = skipper.send("LEVEL g50 -0.001 0")[-1]
        assert advice.startswith("OK GO to b1") and advice.endswith("; then wait at b150"), advice

        for i in range(GAUGES):
            assert skipper.send(f"LEVEL g{i} ".ljust(MAX_LINE, "x"))[-1].startswith("ERR usage")
        figures = " and ".join(f"LEVEL g{i}" for i in range(GAUGES))
        held = skipper.send("ADVICE")[-1]
        assert held == f"OK WAIT at b0: a report was refused, so send {figures} again", held

    with server(long_chart()) as after_kill:
        assert Skipper().send(f"RESUME {code}")[-1] == advice
        assert confirm() == FULL
        after_kill.terminate()
        assert after_kill.wait(30) == 0

    with server(long_chart()):
        assert confirm() == FULL
        assert inquire("127.0.0.2").send("CONFIRM river 700 0")[-1].startswith("OK GO to b1")

        skipper = Skipper("127.0.0.2")
        skipper.send(f"RESUME {code}")
        skipper.send("FINISH")
        assert "RESUME" in confirm() and confirm() == FULL


def a_chart_of_many_voyages_is_listed():
    with server(network_chart(), "network"):
        listed = Skipper().send("VOYAGES")
        assert listed[-1] == "OK 870 voyages" and len(listed) == 871, listed[-1]


def lighten_and_divert(skipper):
    """Takes the last of the detours, and returns the reply to that DIVERT."""
    last = DETOURS - 1
    for line in ["CONFIRM river 700 0", "AT b1", f"LEVEL side-{last} 0"]:
        assert skipper.send(line)[-1].startswith("OK GO"), line
    assert sum("level at" in line for line in skipper.send("SHOW")) == GAUGES + DETOURS

    ranges = skipper.send("RANGE")
    assert sum(line.endswith(" is unknown") for line in ranges) == DETOURS - 1
    assert ranges[-2].endswith(f"to 600 t (depth at bar-{last}); lighten by 100 t"), ranges[-2]
    assert skipper.send(f"DIVERT detour-{last}") == ["ERR unsafe: " + ranges[-2].strip()]
    plan = skipper.send(f"PLAN detour-{last} 600 0")
    assert len(plan) == LEGS and plan[-1] == "OK this load keeps your margins", plan[-1]

    assert skipper.send("CARGO 600")[-1].endswith("so send DIVERT again")
    answer = skipper.send(f"DIVERT detour-{last}")
    assert answer[0] == f"  now on route detour-{last}" and answer[-1].startswith("OK GO to b2,")
    return answer


def a_voyage_of_many_routes_diverts_and_takes_draughts():
    with server(detours_chart(), "detours"):
        skipper = inquire()
        diverted = lighten_and_divert(skipper)

        outside = "ERR load: the loading table runs from 0.60 m to 2.198 m"
        assert skipper.send("DRAUGHT 1000".ljust(MAX_LINE)) == [outside]
        assert skipper.send("ADVICE")[-1].endswith("so send CARGO again")
        assert skipper.send("DRAUGHT 2.198")[0] == "  a draught of 2.198 m is 799 t on board"
        assert skipper.send("DRAUGHT 1.801")[0] == "  a draught of 1.801 m is 600.5 t on board"
        assert skipper.send("RANGE")[-2].endswith("; lighten by 0.5 t")
        assert skipper.send("DRAUGHT 1.8")[1:-2] == diverted[1:-2]

        changed = "the ballast changed after your draught, so send DRAUGHT or CARGO"
        assert skipper.send("BALLAST 1")[-1] == f"OK WAIT at b1: {changed}"
        assert skipper.send("DRAFT ".ljust(MAX_LINE, "1"))[-1].startswith("ERR unknown")
        assert skipper.send("RANGE") == [doubt(["CARGO", "BALLAST", "LEVEL"])]


def an_inquiry_asks_again_for_every_figure_of_many_routes():
    with server(detours_chart(), "doubts"):
        skipper = inquire()
        gauges = [f"g{i}" for i in range(GAUGES)] + [f"side-{i}" for i in range(DETOURS)]
        figures = ["TABLE", "HULL", "HEIGHT", "TANKS", "MARGINS"] + [f"LEVEL {g}" for g in gauges]
        for figure in figures:
            assert skipper.send(f"{figure} ".ljust(MAX_LINE, "x"))[-1].startswith("ERR usage")
        for line in ["RANGE", "PLAN river 700 0", "CONFIRM river 700 0"]:
            assert skipper.send(line) == [doubt(figures)], line


def idle_connections_leave_room_in_little_memory():
    # These connections fit in the listener's slots, so they have to leave room for a skipper.
    with server(long_chart(), "crowded", STET_MEMORY="64M"):
        idlers = [Skipper() for _ in range(300)]
        for idler in idlers:
            assert idler.send("VOYAGE long")[-1].startswith("OK")
        assert "RESUME" in confirm()


for trial in [
    a_mistake_in_the_chart_stops_the_server,
    a_second_server_leaves_the_first_its_data,
    a_plan_covers_a_very_long_route,
    voyages_and_their_quota_outlast_a_restart_and_doubts_dont,
    a_chart_of_many_voyages_is_listed,
    a_voyage_of_many_routes_diverts_and_takes_draughts,
    an_inquiry_asks_again_for_every_figure_of_many_routes,
    idle_connections_leave_room_in_little_memory,
]:
    print(trial.__name__, flush=True)
    trial()
