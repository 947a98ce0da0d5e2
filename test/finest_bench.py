#!/usr/bin/env python3
"""Changes qualities and choices on the largest benches, with the built program.

Each change has to take under a second, as it does on the small bench that's hardest to plan exactly.
"""
import random
import time
import urllib.error

from helpers import call, check_plan, confirm_notice, set_up_show, signed_in_to_server

QUALITIES = {"o": "outstanding", "g": "good", "f": "fair"}
MAX_SECONDS = 1


def set_up_graded_show(wanted, varieties):
    """Each of `varieties` has a letter for each of its stems' qualities."""
    show_id = set_up_show(wanted, [])
    for at, letters in enumerate(varieties):
        for letter in sorted(set(letters)):
            bunch = {"quality": QUALITIES[letter], "count": letters.count(letter), "color": "red"}
            timed("stems/add", show_id=show_id, variety=f"{'🌹' * 57}{at:03}", stage="perfect", **bunch)
    return show_id


def timed(name, **arguments):
    started = time.monotonic()
    call(name, **arguments)
    seconds = time.monotonic() - started
    assert seconds < MAX_SECONDS, f"{name} took {seconds:.2f} s"
    return seconds


def cards_in(show_id):
    return call("vases/morning", show_id=show_id)["proposals"]


def numbers_in(card):
    return [stem["number"] for stem in card["stems"]]


def classes_and_choices(show_id):
    return [numbers_in(card) if card["is_her_choice"] else len(card["stems"]) for card in cards_in(show_id)]


def check_changes(show_id, stem_count, draw):
    seconds = []
    for quality in QUALITIES.values():
        card = draw.choice([card for card in cards_in(show_id) if card["stems"]])
        seconds.append(timed("choosing/keep", seen=card))
        before = classes_and_choices(show_id)
        assert numbers_in(card) in before

        number = draw.randint(1, stem_count)
        seconds.append(timed("stems/set_quality", show_id=show_id, number=number, quality=quality))
        assert classes_and_choices(show_id) == before

    seconds.append(timed("choosing/set_stems", class_id=card["class"]["id"], numbers=numbers_in(card)))
    seconds.append(timed("choosing/leave_to_app", seen=card))
    confirm_notice(show_id)
    print(f"changed in {max(seconds) * 1000:.0f} ms")


def check_entry(show_id):
    """She enters her first vase with a replan unconfirmed, and withdraws it."""
    last = [card for card in cards_in(show_id) if card["stems"]][-1]
    seconds = [timed("stems/set_quality", show_id=show_id, number=numbers_in(last)[0], quality="fair")]
    seconds.append(timed("entries/enter", seen=cards_in(show_id)[0]))
    [entry] = call("vases/morning", show_id=show_id)["entered"]
    seconds.append(timed("entries/withdraw", seen=entry))
    print(f"entered and withdrawn in {max(seconds) * 1000:.0f} ms")


def check_swaps(show_id, draw, count):
    """Swapping a stem for its like in another vase is never refused, and costs her no class."""
    seconds = []
    for _ in range(count):
        before = cards_in(show_id)
        placed = [(card, stem) for card in before if not card["is_her_choice"] for stem in card["stems"]]
        while True:
            (card, given), (other, taken) = draw.sample(placed, 2)
            if card is not other and given["variety"] == taken["variety"]:
                break

        numbers = [taken["number"] if it == given["number"] else it for it in numbers_in(card)]
        seconds.append(timed("choosing/set_stems", class_id=card["class"]["id"], numbers=numbers))
        after = cards_in(show_id)
        assert [bool(it["stems"]) for it in after] >= [bool(it["stems"]) for it in before]
        call("choosing/leave_to_app", seen=after[before.index(card)])
        confirm_notice(show_id)
    print(f"swapped in {max(seconds) * 1000:.0f} ms")


def check_refusal():
    """The last of 100 classes asks for a stem that the first can't do without."""
    wanted = [(24, "matching")] + [(4, "different"), (5, "matching")] * 49 + [(1, "matching")]
    show_id = set_up_graded_show(wanted, ["g" * 24] + ["oggf" * 5] * 23 + ["oggf" * 4])
    before = cards_in(show_id)
    started = time.monotonic()
    try:
        call("choosing/set_stems", class_id=before[-1]["class"]["id"], numbers=[1])
        raise SystemExit("Her first class lost its vase to her last.")
    except urllib.error.HTTPError as refusal:
        assert "Class 1 would go without" in refusal.read().decode()
    seconds = time.monotonic() - started
    print(f"refused in {seconds * 1000:.0f} ms")
    assert seconds < MAX_SECONDS and cards_in(show_id) == before


def set_up_drawn_qualities(draw, stem_count, class_count, variety_count, different_share, letters):
    """Draws the classes, and each stem's variety and one of `letters` for its quality."""
    wanted = [
        (draw.randint(2, 12), "different" if draw.random() < different_share else "matching")
        for _ in range(class_count)
    ]

    varieties = [""] * variety_count
    for _ in range(stem_count):
        varieties[draw.randrange(variety_count)] += draw.choice(letters)
    return set_up_graded_show(wanted, varieties)


if __name__ == "__main__":
    with signed_in_to_server():
        for variety_count, different_share in [(12, 0), (30, 0.25), (60, 0.5)]:
            draw = random.Random(variety_count)
            show_id = set_up_drawn_qualities(draw, 500, 100, variety_count, different_share, "oggf")
            check_changes(show_id, 500, draw)
            check_swaps(show_id, draw, 2)
            check_entry(show_id)
            check_plan(show_id)
        check_refusal()

        # On this bench, the searches give up before they find some swaps.
        draw = random.Random(10)
        check_swaps(set_up_drawn_qualities(draw, 150, 25, 10, 0.2, "g"), draw, 60)

        # A search for the slowest bench of 30 stems and 8 classes found this one.
        wanted = [(3, "different"), (2, "matching"), (3, "different"), (3, "different")]
        wanted += [(4, "different"), (3, "different"), (3, "matching"), (4, "different")]
        varieties = "oogg oog ooff oof o ooo oogf oo of o og o".split()
        check_changes(set_up_graded_show(wanted, varieties), 30, random.Random(0))
