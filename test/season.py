#!/usr/bin/env python3
# Runs a very bad season through the built program, over real sockets: 120 days of passes with
# ragged clouds, a fire that grows to 100,000 ha, about 1,000 small ones, and 100,000 detections.
import json
import math
import os
import pathlib
import random
import re
import subprocess
import sys
import time

demo = pathlib.Path(__file__).resolve().parent.parent / "demo"
sys.path.insert(0, str(demo))
sys.dont_write_bytecode = True
import services

rng = random.Random(1)


def cloud():
    east, north, radius = rng.uniform(-45e3, 45e3), rng.uniform(-55e3, 55e3), rng.uniform(500, 4000)
    angles = [step * math.tau / 40 for step in range(40)]
    return [services.place(east + radius * math.cos(a), north + radius * math.sin(a)) for a in angles]


def front(hours_ago, side):
    """The large fire is a ring, which widens for the last ten days."""
    radius, limit = 18_000 * (240 - hours_ago) / 240, 18_000 // side + 1
    grid = [(x * side, y * side) for x in range(-limit, limit) for y in range(-limit, limit)]
    return [(x + 15_000, y) for x, y in grid if radius - 10_000 <= math.hypot(x, y) <= radius]


feeds = {}
for hours_ago in range(120 * 24, 0, -3):
    service, side = ("fine", 375) if hours_ago % 6 else ("coarse", 1000)
    cells = [(-20_000, 0), (rng.uniform(-44e3, 44e3), rng.uniform(-55e3, 55e3))]
    if hours_ago < 240:
        cells += front(hours_ago, side)
    services.publish(feeds, service, hours_ago, cells, [cloud() for _ in range(20)])
sent = len(feeds["/fine/detections"]) + len(feeds["/coarse/detections"])
assert sent > 100_000, sent

with services.serving(feeds, page_size=200, port=int(os.environ["PORT"])) as environment:

    def run(*arguments, district=demo / "district.json"):
        started = time.monotonic()
        command = [os.environ["PROGRAM"], "--district", district, *arguments]
        output = subprocess.run(command, env=environment, check=True, stdout=subprocess.PIPE).stdout
        print(f"{' '.join(arguments)}: {time.monotonic() - started:.1f} s")
        return output.decode()

    assert "INCOMPLETE" not in run("update")
    run("update")
    report = run("report", "--all")
    counts = re.findall(r"(?m)^(F\d+): .*\n  Heat +([\d,]+)", report)
    fires = {name: int(count.replace(",", "")) for name, count in counts}
    assert sum(fires.values()) + len(run("aside").splitlines()) == sent

    largest = run("show", max(fires, key=fires.get))
    assert "BURNING" in largest and "on several sides" in largest
    circle_hectares = math.pi * (18_000 * 237 / 240) ** 2 / 10_000
    assert math.isclose(int(re.search(r"(\d+) ha", largest)[1]), circle_hectares, rel_tol=0.02)
    print(f"{sent} detections in {len(fires)} fires, {os.path.getsize('data/record')} bytes saved")

    # The ring is centered 15 km east, and 25 villages lie 3 km apart on a line through it.
    district = json.loads((demo / "district.json").read_text())
    places = {f"V{km}": services.place(1000 * km, 0) for km in range(-33, 42, 3)}
    district["villages"] = [{"name": name, "lon": lon, "lat": lat} for name, (lon, lat) in places.items()]
    pathlib.Path("villages.json").write_text(json.dumps(district))

    def levels():
        found = dict(re.findall(r"(?m)^(V-?\d+): (.*)", run("villages", district="villages.json")))
        assert found.keys() == places.keys()
        return found

    # The front is at V33 and is nearing V36, and it left V15 days ago.
    before = levels()
    assert [before[name] for name in ["V15", "V33", "V36", "V39"]] == ["WATCH", "ALERT", "ALERT", "WATCH"]

    # With a key in each URL, the whole season is read again, and nothing is counted twice.
    for variable in ["FINE_URL", "COARSE_URL"]:
        environment[variable] += "?key=hush-hush"
    assert "INCOMPLETE" not in run("update")
    assert re.findall(r"(?m)^(F\d+): .*\n  Heat +([\d,]+)", run("report", "--all")) == counts
    assert b"hush-hush" not in pathlib.Path("data/record").read_bytes()

    # Every pass comes again with a detection that's still awaited, so every ending is in doubt.
    for service in ["fine", "coarse"]:
        passes = feeds[f"/{service}/passes"]
        passes += [{**each, "hot_cells": each["hot_cells"] + 1} for each in passes]
    doubted = run("update")
    assert "ENDED" in report and "ENDED" not in doubted
    assert dict(re.findall(r"(?m)^(F\d+): .*\n  Heat +([\d,]+)", doubted)) == dict(counts)
    order, after = ["ALERT", "WATCH", "NOT SEEN", "CLEAR"], levels()
    assert after["V15"] == "ALERT" and "CLEAR" not in after.values()
    assert all(order.index(after[name]) <= order.index(before[name]) for name in places)
    print(f"{os.path.getsize('data/record')} bytes saved with every ending in doubt")

    # Naming the large fire changes nothing but its label.
    number = max(fires, key=fires.get)
    unnamed = run("show", number)
    assert run("name", number, "El Ñandú") == f"{number} is now called El Ñandú.\n"
    assert run("show", "EL ÑANDÚ") == unnamed.replace(f"{number}:", f"{number} (El Ñandú):", 1)
    assert levels() == after
