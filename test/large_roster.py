#!/usr/bin/env python3
"""Takes the largest rosters through the built server, and kills it in the middle of an import."""
import contextlib
import http.client
import os
import re
import threading
import time

from built_server import Refused, call, running, sign_in

ZONES, COUNTERS, DECOYS, MAX_BYTES, MAX_SECONDS = 1_500, 3_000, 500, 1_000_000, 5
PEOPLE = COUNTERS + DECOYS
ALL, NOTHING = (ZONES, COUNTERS, DECOYS, PEOPLE), (0, 0, 0, 0)


def largest_roster():
    rows = ["zone,route,name,email,job,spot,phone"]
    rows += [f'Zone {n},"{"Main St, " * 40}"' for n in range(ZONES)]
    rows += [f"zone {n % ZONES},,Counter {n},c{n}@example.com,counter" for n in range(COUNTERS)]
    rows += [f"Zone {n},,Decoy {n},d{n}@example.com,decoy,{'x' * 300}," for n in range(DECOYS)]
    return "\n".join(rows).ljust(MAX_BYTES, "5")


def new_count():
    sign_in("admin@example.com")
    return call("counts/add", details={"name": "Large", "night": "2027-01-26", "briefing": ""})


def timed(export, **arguments):
    started = time.monotonic()
    result = call(export, **arguments)
    seconds = time.monotonic() - started
    print(f"{export} took {seconds:.2f} s")
    assert seconds < MAX_SECONDS
    return result


def preview_and_import(count_id, roster):
    preview = timed("rosters/preview", count_id=count_id, roster=roster)
    timed("rosters/add", count_id=count_id, roster=roster, seen=preview["fingerprint"])
    return preview


def check_refused(count_id, roster, reason):
    for export, extra in [("rosters/preview", {}), ("rosters/add", {"seen": ""})]:
        try:
            call(export, count_id=count_id, roster=roster, **extra)
        except Refused as refusal:
            assert reason in str(refusal), refusal
        else:
            raise SystemExit(f"{export} wasn't refused")


def saved(count_id):
    zones = call("zones/list", count_id=count_id)
    counters = sum(len(zone["team"]) for zone in zones)
    return len(zones), counters, len(call("decoys/list", count_id=count_id)), len(call("people/list")) - 1


def mailed(subject):
    with open("server.log") as log:
        return [re.search(r"\w+@example\.com", line)[0] for line in log if subject in line]


def wait_for_mail(subject):
    for _ in range(600):
        if len(set(mailed(subject))) == PEOPLE:
            return
        time.sleep(0.1)
    raise SystemExit(f"only {len(set(mailed(subject)))} people were sent {subject}")


def import_the_largest():
    with running():
        count_id, roster = new_count(), largest_roster()
        check_refused(count_id, roster + "5", "1,000,000 bytes")
        check_refused(count_id, roster.rstrip("5") + "\nOne more", "5,000 rows")
        lists = preview_and_import(count_id, roster)["lists"]
        assert [len(lists[name]) for name in ["zones", "invitations", "jobs"]] == [ZONES, PEOPLE, PEOPLE]
        assert saved(count_id) == ALL
        assert preview_and_import(count_id, roster)["rows_in_place"] == 5_000
        for subject in ["You're invited", "You're helping with a count"]:
            wait_for_mail(subject)
            assert len(mailed(subject)) == PEOPLE

        # The first takes the most JSON to send, and the second has the most cells.
        preview_and_import(count_id, "zone,x\nPark,".ljust(MAX_BYTES, "\x01"))
        preview_and_import(count_id, "zone\nPark".ljust(MAX_BYTES, ","))

        # Blank rows don't count toward the 5,000, so this has the most to point out.
        remarks = preview_and_import(count_id, "zone" + '\n"\n"' * 249_999)["differences"]
        assert [remark["row"] for remark in remarks] == list(range(2, 250_001))

        # A name is looked up before it's found to be too long, and this has the most words.
        roster = "zone\n" + "a " * 499_997
        assert len(timed("rosters/preview", count_id=count_id, roster=roster)["lists"]["problems"]) == 1

        twins = "Park,Ed,ed@example.com,counter\n" * 4_999
        roster = f"zone,name,email,job\nPark,{'🌙' * 200_000},ed@example.com,counter\n{twins}"
        problems = timed("rosters/preview", count_id=count_id, roster=roster)["lists"]["problems"]
        assert [problem["text"] for problem in problems] == ["Enter a name of up to 100 characters."] * 5_000

        roster = ("zone" + f"\n{',' * 190}text" * 5_000).ljust(MAX_BYTES, ",")
        problems = timed("rosters/preview", count_id=count_id, roster=roster)["lists"]["problems"]
        assert [problem["row"] for problem in problems] == list(range(2, 5_002))
        check_refused(count_id, "zone" + "\n,text" * 5_001, "5,000 rows")


def kill_during_import(delay):
    with running() as server:
        count_id, roster = new_count(), largest_roster()
        seen = call("rosters/preview", count_id=count_id, roster=roster)["fingerprint"]
        was_answered, killer = False, threading.Timer(delay, server.kill)
        killer.start()
        with contextlib.suppress(OSError, http.client.HTTPException):
            call("rosters/add", count_id=count_id, roster=roster, seen=seen)
            was_answered = True
        killer.join()

    with running():
        found = saved(count_id)
        print(f"a kill after {delay} s left {found}")
        assert found == ALL or (found == NOTHING and not was_answered)
        if found == ALL:
            wait_for_mail("You're helping with a count")
        else:
            time.sleep(1)
            assert mailed("You're") == []


import_the_largest()
for delay in [0.05, 0.2, 0.5]:
    os.mkdir(f"killed-{delay}")
    os.chdir(f"killed-{delay}")
    kill_during_import(delay)
