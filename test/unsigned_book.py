#!/usr/bin/env python3
"""Checks that nothing in a trainee's page gives a rise, a height or a result while their book is unsigned.

A scene reads what's shown. This also reads tooltips and other attributes, and whatever is hidden.
"""
import re
from chromium import chromium
from contents import blotted, check_alike, contents
from rig import Book, invite_tom, server, signed_in


def pages_until_signed(heights, readings):
    """What each of Tom's screens and dialogs holds at each stage, on a server of its own."""
    pages = {}

    def read_screens(stage, dialogs):
        tab.visit("/", ".book-cover")
        pages[f"his books, {stage}"] = blotted(contents(tab), readings)
        tab.visit(f"/books/{book.id}", "#ledger")
        pages[f"the book, {stage}"] = blotted(contents(tab), readings)
        for button in dialogs:
            tab.visit(f"/books/{book.id}", "#ledger")
            tab.click(button)
            tab.wait_for(":modal")
            pages[f"{button}, {stage}"] = blotted(contents(tab), readings)

    with server(), chromium() as browser:
        book = Book(signed_in("sue"), invite_tom(), "Hill", dict(zip(["BM1", "Gate", "Tower"], heights)))
        tab = browser.open_tab(book.tom)
        book.run(0, [readings[0]])
        read_screens("after leg 1", ["Correct the backward reading", "Start leg 1 again"])
        book.run(1, [readings[1]])
        book.run(2, [readings[2]])
        read_screens("ready to sign", ["Sign the book"])
        book.write("sign", remark="")
        book.write("order_again", leg=0, reason="Again")
        read_screens("after an order", [])
    return pages


hill = pages_until_signed(["10.000", "11.250", "23.400"], [(2100, 840), (9803, 1204), (1305, 9906)])
other = pages_until_signed(["-5.125", "-9.225", "-8.125"], [(1107, 5207), (3308, 2208), (6609, 3609)])

# Leg 1 rises by 1260 mm, to a height of 11.260 m.
for name, page in hill.items():
    assert not re.search(r"\b(1|11)[.,]?260\b", page), f"{name} gives away leg 1"

# This finds any other figure, however it's written.
check_alike(other, hill)
