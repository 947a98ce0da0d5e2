#!/usr/bin/env python3
"""Plans the largest benches that the server allows, with the built program.

Each has 500 stems and 100 ranked classes that all compete for them. Most of the classes are
matching ones, which are what the lookahead has to search for. The stems go from being all of one
variety to being all different.
"""
import random
import time
import urllib.error
import urllib.request

from helpers import (
    MAX_PLAN_SECONDS, URL, call, check_plan, confirm_notice, in_brief, opener, set_up_show,
    signed_in_to_server,
)

MAX_REGRADE_SECONDS = 1


def set_up_uneven_show(varieties, is_all_matching):
    """Draws 100 classes, and how many of 500 Good stems are of each variety."""
    draw = random.Random(varieties)
    wanted = [
        (draw.randint(2, 12), "different" if number % 4 == 0 and not is_all_matching else "matching")
        for number in range(1, 101)
    ]

    counts = [1] * varieties
    while sum(counts) < 500:
        variety = draw.randrange(varieties)
        counts[variety] = min(50, counts[variety] + 1)
    return set_up_show(wanted, [(f"Rose {variety}", count) for variety, count in enumerate(counts)])


def set_up_even_show(varieties):
    """Has the most vases that can be filled, and names that take the longest to tell apart."""
    names = [f"{'🌹' * 57}{variety:03}" for variety in range(varieties)]
    count = min(50, 500 // varieties)
    bunches = [(names[at % varieties], count) for at in range(500 // count)]
    return set_up_show([(min(2, count), "matching")] * 100, bunches)


def check_regrade(show_id, numbers):
    slowest = 0
    for number in numbers:
        started = time.monotonic()
        call("stems/regrade", show_id=show_id, number=number, stage="blown")
        slowest = max(slowest, time.monotonic() - started)
        assert slowest < MAX_REGRADE_SECONDS, f"stem {number} took {slowest:.2f} s"
    print(f"regraded in {slowest * 1000:.0f} ms")


def check_hot_morning(show_id):
    """A bloom opens in one vase after another, and she confirms none of the replans."""
    vases = [vase["stems"] for vase in call("vases/morning", show_id=show_id)["proposals"]]
    check_regrade(show_id, [stems[0]["number"] for stems in vases if stems][:50])
    check_plan(show_id)


def check_long_notice():
    """She lists her last stems one at a time, and confirms all of those replans at once."""
    draw = random.Random(30)
    names = [f"{'🌹' * 57}{variety:03}" for variety in range(30)]
    wanted = [(draw.randint(2, 12), "matching") for _ in range(100)]
    show_id = set_up_show(wanted, [(name, 10 + at % 10) for at, name in enumerate(names)])
    for _ in range(65):
        started = time.monotonic()
        variety = draw.choice(names)
        call("stems/add", show_id=show_id, variety=variety, color="red", stage="perfect", count=1)
        assert time.monotonic() - started < MAX_PLAN_SECONDS
    check_plan(show_id)

    notice = call("replanning/notice", show_id=show_id)
    print(f"{sum(len(line['take_out']) for line in notice['changes'])} stems to take out")

    # The longest that a notice could be has every stem on every line. It's read, and found stale.
    longest = in_brief(notice["changes"][0]) | {"take_out": [500] * 500, "put_in": [500] * 24}
    longest["class"]["details"]["title"] = "x" + "\1" * 79
    assert "another replan" in refusal_of(show_id, notice | {"changes": [longest] * 100}).read().decode()
    check_body_limit("replanning/confirm")
    check_body_limit("replanning/notice")
    confirm_notice(show_id)


def refusal_of(show_id, seen):
    try:
        call("replanning/confirm", show_id=show_id, seen=seen)
    except urllib.error.HTTPError as refusal:
        return refusal
    raise SystemExit("A notice that she wasn't shown was confirmed.")


def check_body_limit(name):
    """A body of over 2 MB is refused by its length alone, so none is sent."""
    headers = {"content-type": "application/json", "origin": URL, "content-length": "2000001"}
    try:
        opener.open(urllib.request.Request(f"{URL}/_calls/{name}", b"", headers), timeout=30)
        raise SystemExit(f"{name} took a body of over 2 MB.")
    except urllib.error.HTTPError as refusal:
        assert refusal.code == 413, refusal


if __name__ == "__main__":
    with signed_in_to_server():
        for varieties, is_all_matching in [(12, False), (60, False), (500, False), (30, True)]:
            show_id = set_up_uneven_show(varieties, is_all_matching)
            check_plan(show_id)
            check_regrade(show_id, [1])
            check_plan(show_id)
        for varieties in [1, 50, 500]:
            check_hot_morning(set_up_even_show(varieties))
        check_long_notice()
