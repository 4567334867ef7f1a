#!/usr/bin/env python3
"""Gives the built server a resort of 120 areas and 238 links, which is larger than a real one.

Its areas are in one long chain, listed in the order that makes the search go round most often.
It then gets a bus of 60 departures from each of its 12 villages to every other.
"""
import http.cookiejar
import itertools
import json
import os
import subprocess
import time
import urllib.error
import urllib.request

AREAS = 120
LAST_START = 16 * 60 + 59
LAST_BUS = 23 * 60 + 50
browser = urllib.request.build_opener(
    urllib.request.ProxyHandler({}), urllib.request.HTTPCookieProcessor(http.cookiejar.CookieJar())
)


def call(name, **arguments):
    request = urllib.request.Request(
        f"{os.environ['URL']}/_calls/{name}",
        json.dumps(arguments).encode(),
        {"content-type": "application/json"},
    )
    return json.load(browser.open(request, timeout=30))


def timed_call(name, **arguments):
    began = time.monotonic()
    result = call(name, **arguments)
    print(f"{name}: {(time.monotonic() - began) * 1000:.0f} ms")
    return result


def add_link(name, kind, from_id, to_id):
    link = dict(name=name, kind=kind, from_id=from_id, to_id=to_id, minutes=2, closes="17:00")
    return call("links/add", link=link)


def build_resort():
    ids = []
    for number in range(AREAS):
        area = dict(name=f"Area {number}", altitude=1000 + number, is_village=number % 10 == 0)
        ids.append(call("areas/add", area=area))
    for number in reversed(range(1, AREAS)):
        add_link(f"Run {number}", "blue_run", ids[number], ids[number - 1])
        add_link(f"Lift {number}", "chairlift", ids[number - 1], ids[number])
    return ids


def check_routes(ids):
    trip = dict(from_id=ids[-1], home_id=ids[0])
    last = timed_call("trips/plan", **trip, ability="black")["last"]
    assert last["leaves"] == LAST_START - 2 * (AREAS - 2), last["leaves"]
    assert len(last["legs"]) == AREAS - 1

    # Someone who is stranded costs the most, since every village is then tried.
    assert timed_call("trips/plan", **trip, ability="lifts_only").get("last") is None
    assert len(timed_call("cut_offs/board", ability="black")["villages"]) == AREAS // 10


def check_warning(ids):
    # This is the only way down to the new village. Late in the day, it has no users left to lose.
    village = call("areas/add", area=dict(name="Valley", altitude=900, is_village=True))
    run = add_link("Valley run", "red_run", ids[0], village)
    warning = timed_call("cut_offs/if_closed", id=run)
    for loss in warning["without_buses"] + warning["with_buses"]:
        assert loss["village"] == "Valley", loss
        assert [group["abilities"] for group in loss["groups"]] == [["red", "black"]], loss


def add_buses(village_ids):
    """They leave every ten minutes from 14:00 to 23:50. Returns the last one's id."""
    times = ", ".join(f"{at // 60}:{at % 60:02}" for at in range(14 * 60, LAST_BUS + 1, 10))
    for number, (from_id, to_id) in enumerate(itertools.permutations(village_ids, 2)):
        bus = dict(from_id=from_id, to_id=to_id, minutes=9, departures=times)
        bus_id = call("buses/add", bus=dict(bus, name=f"Bus {number}"))
    return bus_id


def check_buses(ids):
    bus_id = add_buses(ids[::10])
    check_routes(ids)

    # From the top, nine runs lead down to the nearest village.
    trip = dict(from_id=ids[-1], home_id=ids[0], uses_buses=True)
    last = timed_call("trips/plan", **trip, ability="black")["last"]
    assert (last["leaves"], last["arrives"]) == (LAST_START - 2 * 8, 17 * 60 + 19), last
    assert timed_call("trips/plan", **trip, ability="lifts_only").get("last") is None

    for village in timed_call("cut_offs/board", ability="black", uses_buses=True)["villages"]:
        assert village["cut_offs"][-1]["leave_by"] == LAST_BUS - 3, village["name"]

    assert len(timed_call("today/buses")) == 12 * 11
    assert len(timed_call("today/overview")["buses"]) == 12 * 11
    assert len(timed_call("gates/overview")["lifts"]) == AREAS - 1
    try:
        timed_call("cut_offs/if_cancelled", id=bus_id, departs=LAST_BUS)
    except urllib.error.HTTPError as refusal:
        # This runs by the real clock, and the day's last minutes are too late to cancel.
        assert b"23:50 has already passed" in refusal.read()


def check_hold(ids):
    # This lift is the only way out of a new area, so its closing is the last departure.
    hollow = call("areas/add", area=dict(name="Hollow", altitude=950, is_village=False))
    lift = dict(name="Night lift", kind="chairlift", from_id=hollow, to_id=ids[0], minutes=2)
    lift_id = call("links/add", link=dict(lift, closes="23:49"))
    try:
        timed_call("holds/hold", id=lift_id, seen=23 * 60 + 49)
    except urllib.error.HTTPError as refusal:
        assert b"closed at 23:49" in refusal.read()
        return
    trip = dict(from_id=hollow, home_id=ids[0], ability="black", uses_buses=True)
    assert timed_call("trips/plan", **trip)["last"]["leaves"] == 23 * 60 + 58


def check_last_riders(ids):
    # Every village is tried in vain at both ends, since neither is one and every run has closed.
    lift = dict(name="Top gondola", kind="gondola", from_id=ids[-2], to_id=ids[-1], minutes=2)
    lift_id = call("links/add", link=dict(lift, closes="17:00", is_two_way=True))
    arrivals = timed_call("holds/if_held", id=lift_id, until=17 * 60 + 10)
    assert [(it["minute"], it["way_down"]) for it in arrivals] == [(17 * 60 + 11, "no_way")] * 2


settings = dict(os.environ, ADMIN_EMAIL="controller@example.com", ADMIN_PASSWORD="a-password")
server = subprocess.Popen([os.environ["PROGRAM"]], env=settings, stdout=subprocess.PIPE)
try:
    assert server.stdout.readline().startswith(b"ready")
    call("account/sign_in", email="controller@example.com", password="a-password")
    area_ids = build_resort()
    check_routes(area_ids)
    check_buses(area_ids)
    check_warning(area_ids)
    check_hold(area_ids)
    check_last_riders(area_ids)
finally:
    server.terminate()
    server.wait()
