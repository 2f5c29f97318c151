#!/usr/bin/env python3
"""Writes the largest books through the built server, and checks that each opens within a second.

Both have 40 legs of 20 setups. One has 200 corrections, and the other has 200 fresh starts, each of
which crosses out 20 more setups.
"""
import json, time
from rig import Book, invite_tom, server, signed_in

LEGS, SETUPS, CORRECTIONS = 40, 20, 200

# The loop is level, so each setup is out by +1 mm.
HEIGHTS = {f"P{i}": "1.000" for i in range(LEGS)}
RUN = [(1501, 1500)] * SETUPS


def sign_and_open(book, readings, closing_error):
    book.write("sign", remark="")
    for person in [book.tom, book.sue]:
        start = time.monotonic()
        opened = person.call("books/one", id=book.id)
        seconds = time.monotonic() - start
        print(f"{book.entry_count} entries opened in {seconds * 1000:.0f} ms")
        assert seconds < 1
        assert json.dumps(opened["legs"]).count('"reading"') == readings
        assert opened["report"]["closing_error"] == closing_error
        levels = [level for leg in opened["levels"]["legs"] for level in leg]
        assert len(levels) == LEGS * SETUPS
        assert levels[-1]["height"] - opened["levels"]["start"] == closing_error
        assert {leg["allowance"] for leg in opened["report"]["legs"]} == {13}


with server():
    tom, reason = invite_tom(), "Misread. " * 22

    corrected = Book(signed_in("sue"), tom, "Long", HEIGHTS)
    for leg in range(LEGS):
        corrected.run(leg, RUN)
        for setup in range(CORRECTIONS // LEGS):
            corrected.write("correct", leg=leg, setup=setup, side="back", reading=1500, reason=reason)
    sign_and_open(corrected, readings=1800, closing_error=600)

    restarted = Book(signed_in("sue"), tom, "Long", HEIGHTS)
    for leg in range(LEGS):
        restarted.run(leg, RUN)
        for _ in range(CORRECTIONS // LEGS):
            restarted.write("start_again", leg=leg, reason=reason)
            restarted.run(leg, RUN)
    sign_and_open(restarted, readings=9600, closing_error=800)
