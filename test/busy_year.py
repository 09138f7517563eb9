#!/usr/bin/env python3
"""Reports a year of waits to the built server, including one of every allowed length, deletes one
and undoes that, and compares a visitor's curves with ones worked out here in exact fractions."""
import json
import math
import os
import random
import subprocess
import time
import urllib.request
from concurrent.futures import ThreadPoolExecutor
from datetime import datetime, timedelta, timezone
from fractions import Fraction

EMAIL, PASSWORD = "admin@example.com", "a-long-password"


def new_client():
    no_proxy = urllib.request.ProxyHandler({})
    opener = urllib.request.build_opener(no_proxy, urllib.request.HTTPCookieProcessor())

    def call(route, **arguments):
        url, body = f"{os.environ['URL']}/_calls/{route}", json.dumps(arguments).encode()
        request = urllib.request.Request(url, body, {"content-type": "application/json"})
        with opener.open(request, timeout=60) as reply:
            return json.load(reply)

    return call


def year_of_waits():
    """Each half day has one long wait, and up to three short ones if there's time. Those are
    shorter in the mornings."""
    rng = random.Random(1)
    midnight = datetime.now(timezone.utc).replace(hour=0, minute=0, second=0, microsecond=0)
    for slot in range(720):
        end = midnight - timedelta(hours=12 * slot)
        joined = end - timedelta(hours=12)
        for minutes in [slot] + [rng.randint(1, 45 if joined.hour < 12 else 60) for _ in range(3)]:
            left = joined + timedelta(minutes=minutes)
            if left < end:
                yield joined, minutes, rng.choice(["served", "served", "gave_up"])
                joined = left


def millionths(share):
    up = math.ceil(share * 1_000_000)
    return math.floor(share * 1_000_000) if up in (500_000, 1_000_000) else up


def first_minute(found, otherwise=None):
    return next((minute for minute, is_found in enumerate(found) if is_found), otherwise)


def expected_curve(waits):
    share, shares, squared_margins = Fraction(1), [], []
    for minute in range(max(minutes for minutes, _ in waits) + 1):
        in_line = sum(minutes >= minute for minutes, _ in waits)
        squared_margins.append(share / in_line)
        share *= 1 - Fraction(waits.count((minute, "served")), in_line)
        shares.append(share)

    gaps = [(share - Fraction(1, 2), squared) for share, squared in zip(shares, squared_margins)]
    low = first_minute((gap <= 0 or gap**2 <= squared for gap, squared in gaps), len(shares))
    high = first_minute(gap <= 0 and gap**2 >= squared for gap, squared in gaps)
    typical = first_minute(gap <= 0 for gap, _ in gaps)
    return [millionths(share) for share in shares], typical, dict(low=low, high=high)


def is_quicker(one, other):
    lead = variance = Fraction(0)
    for minute in range(720):
        ours, theirs = (sum(minutes >= minute for minutes, _ in waits) for waits in (one, other))
        served, in_line = (one + other).count((minute, "served")), ours + theirs
        if in_line > 1:
            lead += one.count((minute, "served")) - Fraction(served * ours, in_line)
            variance += Fraction(served * ours * theirs * (in_line - served), in_line**2 * (in_line - 1))

    is_favored = lead > 0 and lead**2 > Fraction("3.84") * variance
    return is_favored and expected_curve(one)[1] < expected_curve(other)[1]


def report_all(waits):
    admin = new_client()
    admin("account/sign_in", email=EMAIL, password=PASSWORD)
    counter_id = admin("manage/add", details=dict(name="Permits", address="", hours="", zone="UTC"))

    def report(wait):
        joined, minutes, outcome = wait
        left = joined + timedelta(minutes=minutes)
        times = dict(date=f"{joined:%Y-%m-%d}", joined=f"{joined:%H:%M}", left=f"{left:%H:%M}")
        admin("waits/add", report=dict(counter_id=counter_id, outcome=outcome, **times))

    with ThreadPoolExecutor(4) as pool:
        list(pool.map(report, waits))


def delete_and_undo():
    admin = new_client()
    admin("account/sign_in", email=EMAIL, password=PASSWORD)
    mine = admin("waits/mine")
    longest = max(mine, key=lambda own: own["minutes"])
    began = time.monotonic()
    admin("waits/delete", id=longest["id"], seen=longest["report"])
    offer = admin("undo/offer")
    admin("undo/accept", wait_id=offer["wait_id"], expires=offer["expires"])
    print(f"Deleting one of {len(mine)} waits and undoing it took {1000 * (time.monotonic() - began):.0f} ms.")
    assert admin("waits/mine") == mine and admin("undo/offer") is None


def check_curves(waits):
    began = time.monotonic()
    [picture] = new_client()("curves/overview")
    print(f"The curves of {len(waits)} waits took {1000 * (time.monotonic() - began):.0f} ms.")
    parts = {}
    for part, hours in [("morning", range(12)), ("afternoon", range(12, 24))]:
        own = [(minutes, outcome) for joined, minutes, outcome in waits if joined.hour in hours]
        curve, parts[part] = picture[part], own
        assert (curve["shares"], curve["typical"], curve["range"]) == expected_curve(own), part

    assert is_quicker(parts["morning"], parts["afternoon"]) and picture["verdict"] == "mornings"


settings = dict(os.environ, ADMIN_EMAIL=EMAIL, ADMIN_PASSWORD=PASSWORD)
with open("server.log", "w") as log:
    server = subprocess.Popen(os.environ["PROGRAM"], env=settings, stdout=subprocess.PIPE, stderr=log)
try:
    assert server.stdout.readline().startswith(b"ready"), open("server.log").read()
    all_waits = list(year_of_waits())
    report_all(all_waits)
    delete_and_undo()
    check_curves(all_waits)
finally:
    server.terminate()
    server.wait()
