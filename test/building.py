#!/usr/bin/env python3
"""Plans a large two-band building with the built program, and checks the JSON that it prints.

To time another size, pass the number of radios.
"""
import json
import math
import os
import random
import subprocess
import sys
import time

COUNT = int(sys.argv[1]) if len(sys.argv) > 1 else 1000
PER_FLOOR = 50
FORBIDDEN = [{"low": 5600, "high": 5650}, {"low": 2474, "high": 2500}]


def channel(band, number, width, center, span):
    edges = {"low": center - span // 2, "high": center + span // 2}
    return {"band": band, "channel": number, "width": width, "range": edges}


def channel_table():
    table = [channel("2.4", n, 20, 2407 + 5 * n, 22) for n in range(1, 14)]
    for width in (20, 40, 80, 160):
        for start, end in ((5170, 5330), (5490, 5730), (5735, 5835)):
            for center in range(start + width // 2, end - width // 2 + 1, width):
                table.append(channel("5", (center - 5000) // 5, width, center, width))
    return table


def position(index):
    """Each access point has two radios. They stand 15 m apart, and floors count as 20 m."""
    floor, spot = divmod(index // 2, PER_FLOOR)
    return (15 * (spot % 10), 15 * (spot // 10), 20 * floor)


def make_radio(index, rng):
    band, number = ("2.4", rng.choice([1, 6, 11])) if index % 2 else ("5", rng.choice([36, 40, 149]))
    hears = {}
    for other in range(index % 2, min(COUNT, index + 8 * PER_FLOOR), 2):
        if other != index and other > index - 8 * PER_FLOOR:
            distance = math.dist(position(index), position(other))
            dbm = round(-25 - 38 * math.log10(distance) + rng.gauss(0, 5), 1)
            if dbm > -90:
                hears[f"ap{other}"] = dbm
    current = {"channel": number, "width": 20}
    pinned = rng.random() < 0.05
    return {"name": f"ap{index}", "band": band, "current": current, "pinned": pinned, "hears": hears}


def interference_mw(radio, ranges):
    own, total = ranges[radio["name"]], 0
    for source, dbm in radio["hears"].items():
        other = ranges[source]
        shared = min(own["high"], other["high"]) - max(own["low"], other["low"])
        total += 10 ** (dbm / 10) * max(shared, 0) / (other["high"] - other["low"])
    return total


def check_comparison(survey, plan, limit):
    listed = {(each["band"], each["channel"], each["width"]): each["range"] for each in survey["channels"]}
    today = {
        radio["name"]: listed[radio["band"], radio["current"]["channel"], radio["current"]["width"]]
        for radio in survey["radios"]
    }
    assert plan["comparison"]["retuned"] == sum(given["is_changed"] for given in plan["assignments"]) <= limit
    assert len(plan["comparison"]["radios"]) == len(survey["radios"])
    for radio, row in zip(survey["radios"], plan["comparison"]["radios"]):
        reported = 0 if row["before_dbm"] is None else 10 ** (row["before_dbm"] / 10)
        assert math.isclose(reported, interference_mw(radio, today)), row


def check(survey, limit=None, cap=None):
    """Returns the plan's total interference in mW, and whether it's said to be the best."""
    start = time.monotonic()
    options = [] if limit is None else ["--compare", "--max-retunes", str(limit), "--effort", "400"]
    if cap is not None:
        options += ["--max-width", str(cap)]
    command = [os.environ["PROGRAM"], "--json", *options]
    plan = json.loads(subprocess.check_output(command, input=json.dumps(survey).encode()))
    print(f"{len(survey['replan'])} of {COUNT} radios, limit {limit}, cap {cap}: {time.monotonic() - start:.1f} s")
    if limit is not None:
        check_comparison(survey, plan, limit)

    ranges = {given["radio"]: given["channel"]["range"] for given in plan["assignments"]}
    requested = set(survey["replan"])
    assert list(ranges) == [radio["name"] for radio in survey["radios"]]
    for radio, given in zip(survey["radios"], plan["assignments"]):
        chosen, own = given["channel"], ranges[radio["name"]]
        assert chosen in survey["channels"] and chosen["band"] == radio["band"], given
        assert all(own["high"] < ban["low"] or ban["high"] < own["low"] for ban in FORBIDDEN), given

        is_kept = radio["current"] == {"channel": chosen["channel"], "width": chosen["width"]}
        assert given["is_changed"] != is_kept, given
        is_free = radio["name"] in requested and not radio["pinned"]
        assert is_kept or is_free, given
        assert cap is None or chosen["width"] <= cap or not is_free, given

        dbm = given["interference_dbm"]
        reported = 0 if dbm is None else 10 ** (dbm / 10)
        assert math.isclose(reported, interference_mw(radio, ranges)), given
    return sum(interference_mw(radio, ranges) for radio in survey["radios"]), plan["is_best"]


rng = random.Random(1)
radios = [make_radio(index, rng) for index in range(COUNT)]
names = [radio["name"] for radio in radios]
survey = {"channels": channel_table(), "forbidden": FORBIDDEN, "radios": radios}
print(f"{sum(len(radio['hears']) for radio in radios)} readings")

before, _ = check({**survey, "replan": []})
_, is_best = check({**survey, "replan": names[0:6:2]})
assert is_best
check({**survey, "replan": names[:100]})
after, _ = check({**survey, "replan": names})
print(f"total interference fell from {before:.2e} to {after:.2e} mW")
assert after < before / 2

limited, _ = check({**survey, "replan": names}, limit=COUNT // 5)
print(f"retuning a fifth of the radios brought it to {limited:.2e} mW")
assert limited < before

# A tenth of the radios, some of them pinned, are on 80 MHz today.
for radio in radios[::10]:
    radio["current"] = {"channel": 42, "width": 80}
check({**survey, "replan": names}, limit=COUNT // 5, cap=40)
