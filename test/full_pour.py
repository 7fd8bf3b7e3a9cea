#!/usr/bin/env python3
"""Runs the largest plan through the built server, kills the server, and checks the record.

The program's path is in PROGRAM, and a free port in PORT. Run it in an empty folder. With
--to-the-limits it revises and fills the whole plan, and then the record, with the longest notes.
"""
import collections
import datetime
import http.client
import json
import os
import subprocess
import sys
import time

TO_THE_LIMITS = "--to-the-limits" in sys.argv
ZONES = LAYERS = 50
LOADS = 2000 if TO_THE_LIMITS else 200
NOTE = "n" * (500 if TO_THE_LIMITS else 40)
slowest = {}
needs = collections.defaultdict(lambda: 6400)  # What each patch really takes, by zone and layer.


def start():
    global connection
    server = subprocess.Popen([os.environ["PROGRAM"]], stdout=subprocess.PIPE, stderr=open("log", "a"))
    assert server.stdout.readline(), "the server didn't start"
    connection = http.client.HTTPConnection("127.0.0.1", int(os.environ["PORT"]), timeout=60)
    return server


def call(token, method, path, body=None, refusal=None):
    """Returns the reply. It has to succeed, unless its error is `refusal`."""
    headers = {"content-type": "application/json"}
    if token:
        headers["authorization"] = f"Bearer {token}"
    began = time.monotonic()
    connection.request(method, path, None if body is None else json.dumps(body), headers)
    response = connection.getresponse()
    text = response.read()
    route = path.split("/")[-1] if path.count("/") != 2 else "status"
    slowest[route] = max(slowest.get(route, 0), round(time.monotonic() - began, 3))
    reply = json.loads(text or "{}")
    assert response.status < 300 or (refusal and reply["error"] == refusal), (path, text)
    return reply


def deliver(number, refusal=None):
    batched = datetime.datetime.now(datetime.timezone.utc)  # This has microseconds.
    ticket = {"ticket": f"{number:080}", "liters": 8000, "batched_at": batched.isoformat()}
    return call(tester, "POST", f"{pour}/loads", ticket, refusal)


def empty_truck(load):
    """Places a load wherever it's sent, and returns how many assignments that took."""
    count = 0
    while True:
        reply = call(foreman, "POST", f"{load}/assignments", refusal="rise_limit")
        if "error" in reply:
            time.sleep(0.01)
            continue
        assigned = reply["open_assignment"]
        report = {"assignment": assigned["assignment"], "liters": assigned["liters"], "note": NOTE}
        needs[assigned["zone"], assigned["layer"]] -= assigned["liters"]
        report["liters_to_fill"] = needs[assigned["zone"], assigned["layer"]]
        count += 1
        if call(foreman, "POST", f"{load}/placements", report)["liters"]["waiting"] == 0:
            return count


def revise(zone, layer, refusal=None):
    revision = {"zone": f"{zone:080}", "layer": layer, "liters": 6000, "note": NOTE}
    return call(engineer, "POST", f"{pour}/volumes", revision, refusal)


def correct(load, liters, refusal=None):
    return call(tester, "POST", f"{load}/corrections", {"liters": liters, "note": NOTE}, refusal)


def rejected_liters():
    warnings = call(foreman, "GET", pour)["warnings"]
    return sum(warning["liters"] for warning in warnings if warning["kind"] == "rejected_in_pier")


server = start()
try:
    engineer, tester, foreman = (
        call(None, "POST", "/join", {"name": name, "password": "a long password"})["token"]
        for name in ["eve", "tom", "fay"]
    )

    # 2,000 trucks fill this, since each patch takes 6,400 liters. Its layers are so thin that a
    # zone rests for only 36 ms.
    plan = {
        "name": "Pier 4",
        "load_life_minutes": 90,
        "max_rise_mm_per_hour": 100_000,
        "layers": [{"thickness_mm": 1, "cover_minutes": 120}] * LAYERS,
        "zones": [{"name": f"{zone:080}", "liters": [6200] * LAYERS} for zone in range(ZONES)],
        "tolerance_percent": 20,
    }
    pour = "/pours/" + call(engineer, "POST", "/pours", plan)["id"]
    call(engineer, "PUT", f"{pour}/crew/tom", {"role": "tester"})
    call(engineer, "PUT", f"{pour}/crew/fay", {"role": "foreman"})

    revised = ZONES * LAYERS if TO_THE_LIMITS else ZONES
    for patch in range(revised):
        revise(patch % ZONES, patch // ZONES + 1)

    entries = 0
    for number in range(1, LOADS + 1):
        load = f"{pour}/loads/{deliver(number)['load']}"
        call(tester, "POST", f"{load}/test", {"verdict": "approved", "note": NOTE})
        if number < LOADS:
            entries += empty_truck(load)

    # The last truck is left waiting, and can be corrected and dribbled away until the record is full.
    corrections = [100_000_000, 8000] * (1000 if TO_THE_LIMITS else 1)
    for liters in corrections:
        correct(load, liters)
    discarded = 10_000 - entries - revised - len(corrections) if TO_THE_LIMITS else 1
    for _ in range(discarded):
        call(foreman, "POST", f"{load}/discards", {"liters": 1, "note": NOTE})
    if TO_THE_LIMITS:
        assert "error" in deliver(0, "record_full")
        assert "error" in call(foreman, "POST", f"{load}/discards", {"liters": 1}, "record_full")
        assert "error" in correct(load, 9000, "record_full")
        assert "error" in revise(ZONES - 1, LAYERS, "record_full")

    server.kill()
    server.wait()
    began = time.monotonic()
    server = start()
    slowest["restart"] = round(time.monotonic() - began, 3)

    record = call(engineer, "GET", f"{pour}/record")
    assert record["liters"] == call(foreman, "GET", pour)["liters"] == {
        "delivered": 8000 * LOADS,
        "placed": 8000 * (LOADS - 1),
        "waiting": 8000 - discarded,
        "discarded": discarded,
    }
    layers = [placed["layer"] for load in record["loads"] for placed in load["placements"]]
    assert len(layers) == entries and layers == sorted(layers)
    assert record["missed_deadlines"] == []
    assert [made["to"] for load in record["loads"] for made in load["corrections"]] == corrections
    patches = record["patches"]
    assert len(patches) == ZONES * LAYERS
    assert sum(len(patch["revisions"]) for patch in patches) == revised
    full = [patch["placed"] for patch in patches if "filled_at" in patch]
    assert full == [6400] * (8000 * (LOADS - 1) // 6400)

    # Every load fails its retest, and the engineer accepts each one that's in the pier.
    for number in range(1, LOADS + 1):
        call(tester, "POST", f"{pour}/loads/{number}/test", {"verdict": "rejected", "note": NOTE})
    assert rejected_liters() == 8000 * (LOADS - 1)
    for number in range(1, LOADS):
        call(engineer, "POST", f"{pour}/loads/{number}/acceptance", {"note": NOTE})
    assert rejected_liters() == 0
    record = call(engineer, "GET", f"{pour}/record")
    assert sum("acceptance" in load for load in record["loads"]) == LOADS - 1
    print("slowest, in seconds:", slowest)

    server.terminate()
    assert server.wait(20) == 0, "the server didn't stop cleanly"
finally:
    server.kill()
