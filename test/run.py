#!/usr/bin/env python3
"""Tries the built server on real sockets: a bad chart, the longest line on a very long route,
many skippers at once, a quota across a kill and a shutdown, a chart of many voyages, a voyage of many
routes, and idle connections in little memory. The test runner sets PROGRAM and PORT."""
import os
import re
import socket
import subprocess
from concurrent.futures import ThreadPoolExecutor
from itertools import combinations

PORT = int(os.environ["PORT"])
COMMAND = [os.environ["PROGRAM"], "--listen", f"127.0.0.1:{PORT}", "--chart", "test.chart"]
LEGS, GAUGES, MAX_LINE, MAX_PER_ADDRESS, HARBOURS, DETOURS = 200, 100, 8192, 500, 30, 100
FULL = "ERR full: too many voyages are open, and FINISH ends one"


class Skipper:
    def __init__(self, address="127.0.0.1"):
        self.socket = socket.create_connection(("127.0.0.1", PORT), 60, (address, 0))
        self.replies = self.socket.makefile()
        self.read()

    def read(self):
        lines = [self.replies.readline()]
        while lines[-1].startswith(" "):
            lines.append(self.replies.readline())
        return [line.rstrip("\n") for line in lines]

    def send(self, line):
        self.socket.sendall(line.encode() + b"\n")
        return self.read()


def write_chart(text):
    with open("test.chart", "w") as file:
        file.write(text)


def long_chart():
    lines, route = ["berth " + " ".join(f"b{i}" for i in range(LEGS + 1))], ["b0"]
    for i in range(LEGS):
        for j in range(10):
            depth = 2.2 if (i, j) == (150, 3) else 3
            lines.append(f"bridge o{i}-{j} gauge=g{i % GAUGES} level=0 depth={depth} headroom=4.5")
            route.append(f"o{i}-{j}")
        route.append(f"b{i + 1}")
    return "\n".join(lines + ["route long river " + " ".join(route)])


def detours_chart():
    """The long river, and routes as long that each have one more shallow, on a gauge of its own."""
    lines = long_chart().split("\n")
    places = lines[-1].removeprefix("route long river ")
    for i in range(DETOURS):
        lines.append(f"shallow bar-{i} gauge=side-{i} level=0 depth=2")
        lines.append(f"route long detour-{i} " + places.replace(" b200", f" bar-{i} b200"))
    return "\n".join(lines)


def network_chart():
    """One river, with a voyage from each harbour to every other."""
    lines, river = [], []
    for i in range(HARBOURS):
        lines.append(f"berth haven-{i}")
        river.append(f"haven-{i}")
        for j in range(15 if i < HARBOURS - 1 else 0):
            lines.append(f"bridge brug-{i}-{j} gauge=g{i} level=0 depth=3 headroom=4.5")
            river.append(f"brug-{i}-{j}")
    for a, b in combinations(range(HARBOURS), 2):
        way = river[river.index(f"haven-{a}") : river.index(f"haven-{b}") + 1]
        lines.append(f"route v{a}-{b} river " + " ".join(way))
        lines.append(f"route v{b}-{a} river " + " ".join(reversed(way)))
    return "\n".join(lines)


def longest_table():
    rows = " ".join(f"{(600 + 2 * i) / 1000:g}={i}" for i in range(800))
    line = f"TABLE {rows}".ljust(MAX_LINE)
    assert len(line) == MAX_LINE
    return line


def start(*options, **settings):
    command, env = COMMAND + list(options), os.environ | settings
    server = subprocess.Popen(command, env=env, stdout=subprocess.PIPE, text=True)
    assert server.stdout.readline().startswith("listening on")
    return server


def inquire(address="127.0.0.1"):
    skipper = Skipper(address)
    lines = [longest_table(), "HULL 67 8.2", "HEIGHT 6.5 4.5", "TANKS 100", "MARGINS 0.3 0.2"]
    for line in lines + ["VOYAGE long"] + [f"LEVEL g{i} 0" for i in range(GAUGES)]:
        assert skipper.send(line)[-1].startswith("OK"), line
    return skipper


def doubt(figures):
    return f"ERR doubt: a report was refused, so send {' and '.join(figures)} again"


def confirm(_):
    skipper = inquire()
    limits = skipper.send("RANGE")[0]
    assert limits == "  river: from 50 t (headroom at o0-0) to 700 t (depth at o150-3)", limits
    return skipper.send("CONFIRM river 700 0")[0]


write_chart("berth a b\nbridge x gauge=g level=0 depth=3 hedroom=4\n")
refused = subprocess.run(COMMAND, capture_output=True, text=True, timeout=30)
assert refused.returncode == 2 and 'line 2: "there' in refused.stderr, refused

write_chart(long_chart().replace(" o199-9 b200", " b200"))
refused = subprocess.run(COMMAND, capture_output=True, text=True, timeout=30)
assert refused.returncode == 2, refused
message = refused.stderr.splitlines()[0]  # A test's build adds a trace below it.
assert message == "error: test.chart, line 2001: o199-9 is on no route", refused

write_chart(long_chart())
server = start()
try:
    skipper = inquire()
    verdict = skipper.send("PLAN river 700 50")[-1]
    assert verdict.startswith("OK this cargo keeps your margins only if you adjust ballast at b150,")
    skipper.send("HEIGHT 9")
    plan = skipper.send("PLAN river 700 50")
    assert sum(line.endswith("can't be sailed at any level") for line in plan) == LEGS
    assert plan[301].endswith("at o150-3 to the underside of o150-0, and there is 6.70 m"), plan[301]

    with ThreadPoolExecutor(50) as pool:
        answers = list(pool.map(confirm, range(MAX_PER_ADDRESS + 5)))
    codes = set(re.findall(r"RESUME (\w+)", "\n".join(answers)))
    assert len(codes) == MAX_PER_ADDRESS
    assert sum(answer.startswith("ERR full") for answer in answers) == 5

    code = codes.pop()
    skipper = Skipper()
    skipper.send(f"RESUME {code}")
    advice = skipper.send("LEVEL g50 -0.001 0")[-1]
    assert advice.startswith("OK GO to b1") and advice.endswith("; then wait at b150"), advice

    for i in range(GAUGES):
        assert skipper.send(f"LEVEL g{i} ".ljust(MAX_LINE, "x"))[-1].startswith("ERR usage")
    figures = " and ".join(f"LEVEL g{i}" for i in range(GAUGES))
    held = skipper.send("ADVICE")[-1]
    assert held == f"OK WAIT at b0: a report was refused, so send {figures} again", held

    server.kill()
    server.wait()
    server = start()
    assert Skipper().send(f"RESUME {code}")[-1] == advice
    assert confirm(None) == FULL

    server.terminate()
    assert server.wait(30) == 0
    server = start()
    assert confirm(None) == FULL
    assert inquire("127.0.0.2").send("CONFIRM river 700 0")[-1].startswith("OK GO to b1")

    skipper = Skipper("127.0.0.2")
    skipper.send(f"RESUME {code}")
    skipper.send("FINISH")
    assert "RESUME" in confirm(None) and confirm(None) == FULL
finally:
    server.kill()
    server.wait()

write_chart(network_chart())
server = start("--data", "network")
try:
    listed = Skipper().send("VOYAGES")
    assert listed[-1] == "OK 870 voyages" and len(listed) == 871, listed[-1]

    second = [COMMAND[0], "--listen", f"127.0.0.1:{PORT + 1}", *COMMAND[3:], "--data", "network"]
    refused = subprocess.run(second, capture_output=True, text=True, timeout=60)
    assert refused.returncode == 3, refused
    assert Skipper().send("VOYAGES") == listed
finally:
    server.kill()
    server.wait()

write_chart(detours_chart())
server = start("--data", "detours")
try:
    skipper, last = inquire(), DETOURS - 1
    for line in ["CONFIRM river 700 0", "AT b1", f"LEVEL side-{last} 0"]:
        assert skipper.send(line)[-1].startswith("OK GO"), line
    assert sum("level at" in line for line in skipper.send("SHOW")) == GAUGES + DETOURS

    ranges = skipper.send("RANGE")
    assert sum(line.endswith(" is unknown") for line in ranges) == DETOURS - 1
    assert ranges[-2].endswith(f"to 600 t (depth at bar-{last}); lighten by 100 t"), ranges[-2]
    assert skipper.send(f"DIVERT detour-{last}") == ["ERR unsafe: " + ranges[-2].strip()]
    plan = skipper.send(f"PLAN detour-{last} 600 0")
    assert len(plan) == LEGS and plan[-1] == "OK this load keeps your margins", plan[-1]

    assert skipper.send("CARGO 600")[-1].endswith("so send DIVERT again")
    answer = skipper.send(f"DIVERT detour-{last}")
    assert answer[0] == f"  now on route detour-{last}" and answer[-1].startswith("OK GO to b2,")

    outside = "ERR load: the loading table runs from 0.60 m to 2.198 m"
    assert skipper.send("DRAUGHT 1000".ljust(MAX_LINE)) == [outside]
    assert skipper.send("ADVICE")[-1].endswith("so send CARGO again")
    assert skipper.send("DRAUGHT 2.198")[0] == "  a draught of 2.198 m is 799 t on board"
    assert skipper.send("DRAUGHT 1.801")[0] == "  a draught of 1.801 m is 600.5 t on board"
    assert skipper.send("RANGE")[-2].endswith("; lighten by 0.5 t")
    assert skipper.send("DRAUGHT 1.8")[1:-2] == answer[1:-2]

    changed = "the ballast changed after your draught, so send DRAUGHT or CARGO"
    assert skipper.send("BALLAST 1")[-1] == f"OK WAIT at b1: {changed}"
    assert skipper.send("DRAFT ".ljust(MAX_LINE, "1"))[-1].startswith("ERR unknown")
    assert skipper.send("RANGE") == [doubt(["CARGO", "BALLAST", "LEVEL"])]

    skipper = inquire()
    levels = [f"LEVEL g{i}" for i in range(GAUGES)] + [f"LEVEL side-{i}" for i in range(DETOURS)]
    figures = ["TABLE", "HULL", "HEIGHT", "TANKS", "MARGINS"] + levels
    for figure in figures:
        assert skipper.send(f"{figure} ".ljust(MAX_LINE, "x"))[-1].startswith("ERR usage")
    for line in ["RANGE", "PLAN river 700 0", "CONFIRM river 700 0"]:
        assert skipper.send(line) == [doubt(figures)], line
finally:
    server.kill()
    server.wait()

# These connections fit in the listener's slots, so they have to leave room for a skipper.
write_chart(long_chart())
server = start("--data", "crowded", STET_MEMORY="64M")
try:
    idlers = [Skipper() for _ in range(300)]
    for idler in idlers:
        assert idler.send("VOYAGE long")[-1].startswith("OK")
    assert "RESUME" in confirm(None)
finally:
    server.kill()
    server.wait()
