#!/usr/bin/env python3
"""Takes a count the size of a very large city's through the built server."""
import re
import time

from built_server import call, running, sign_in

ZONES, DECOYS, TOTAL = 1_500, 200, 99_999


def advance(count_id):
    standing = call("progress/of", count_id=count_id)["standing"]
    call("progress/advance", count_id=count_id, seen=standing)


def place_decoys(count_id, zone_ids):
    for number in range(DECOYS):
        call("people/invite", name=f"Decoy {number}", email=f"d{number}@example.com", role="volunteer")
    volunteers = [person for person in call("people/list") if person["name"].startswith("Decoy")]
    for person, zone_id in zip(volunteers, zone_ids):
        position = {"zone_id": zone_id, "spot": "x" * 300}
        call("decoys/place", count_id=count_id, person_id=person["id"], position=position)
    return [person["id"] for person in volunteers]


def first_mailed_code():
    for _ in range(300):
        with open("server.log") as log:
            if link := re.search(r"/reset#(\w+)", log.read()):
                return link[1]
        time.sleep(0.1)
    raise SystemExit("no invitation was mailed")


def remove_a_decoy_who_is_out(count_id, zone_id, code):
    """A real clock's time has to come back from the confirmation just as it was saved."""
    person_id = call("volunteers/available_for_team", count_id=count_id, search="")[0]["id"]
    position = {"zone_id": zone_id, "spot": "Pier"}
    call("decoys/place", count_id=count_id, person_id=person_id, position=position)
    call("reset/set_password", code=code, password="a-password")
    sign_in("di@example.com")
    call("check_ins/arrive", count_id=count_id, seen=position)
    sign_in("admin@example.com")
    [out] = call("progress/of", count_id=count_id)["decoys_still_out"]
    call("decoys/remove", count_id=count_id, person_id=person_id, seen=position, warned_of=out)
    assert call("volunteers/available_for_team", count_id=count_id, search="") == []


def run_count():
    sign_in("admin@example.com")
    call("people/invite", name="Di", email="di@example.com", role="volunteer")
    code = first_mailed_code()
    count_id = call("counts/add", details={"name": "Large", "night": "2027-01-26", "briefing": ""})
    zone_ids = [
        call("zones/add", count_id=count_id, details={"name": f"Zone {number}", "route": "x" * 1_000})
        for number in range(ZONES)
    ]
    decoy_ids = place_decoys(count_id, zone_ids)
    advance(count_id)
    remove_a_decoy_who_is_out(count_id, zone_ids[0], code)
    for person_id in decoy_ids:
        call("people/set_disabled", id=person_id, is_disabled=True)
    assert len(call("volunteers/locked_out", count_id=count_id)) == DECOYS

    for zone_id in zone_ids:
        change = {"was": {"people": None}, "now": {"people": TOTAL}}
        call("totals/send", count_id=count_id, zone_id=zone_id, change=change)
    advance(count_id)
    advance(count_id)

    # No decoy answered, so all were found for the low estimate, and none for the high one.
    estimate = call("results/of", count_id=count_id)["estimate"]
    assert estimate["low"]["people"] == ZONES * TOTAL - DECOYS, estimate
    assert estimate["high"].get("people") is None, estimate
    lowest, highest = estimate["low"]["likely"], estimate["high"]["likely"]
    assert lowest == {"allowance": 15, "found": DECOYS, "people": ZONES * TOTAL - DECOYS}, estimate
    assert highest["allowance"] == 15 and highest.get("people") is None, estimate
    assert len(call("zones/list", count_id=count_id)) == ZONES


with running():
    run_count()
