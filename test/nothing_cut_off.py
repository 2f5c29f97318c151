#!/usr/bin/env python3
"""Opens every screen and dialog of loops with awkward titles, names and figures, at each width where the
layout is at its tightest, and checks that everything on it can be read whole."""
import itertools, sys
from chromium import chromium, javascript
from rig import Book, invite_tom, server, signed_in

CUT_OFF = javascript("cut_off.js")

# The narrowest phone, a usual one, just above each change of layout, and a desktop.
WIDTHS = [320, 390, 481, 641, 705, 769, 850, 961, 1025, 1280]


def loop(names, low, high):
    return {name: high if i % 2 else low for i, name in enumerate(names)}


def wide_names(letter, count):
    return [letter * 10 + chr(ord("A") + i // 26) + chr(ord("A") + i % 26) for i in range(count)]


# Each has its heights, the run that every leg takes, and its leg allowance.
LOOPS = [
    (loop(["BM", "Gate", "Tower"], "10.000", "11.250"), [(2100, 840)], 3),
    (loop(["W" * 12, "M" * 12], "8900.000", "9000.000"), [(0, 9999)] * 20, 3),
    (loop(["\u2e3b" * 11 + "A", "\ufdfd" * 11 + "B", "水準点" * 4, "Щ" * 12], "-1000.000", "-900.000"), [(9999, 0)] * 4, 999),
    (loop(wide_names("m", 5), "0.000", "0.000"), [(1000, 1001)], 3),
    (loop(wide_names("W", 12), "0.000", "0.000"), [(0, 9999)] * 2, 3),
    (loop(wide_names("W", 14), "0.000", "0.000"), [(1000, 1000)], 3),
    (loop(wide_names("W", 40), "-1000.000", "-900.000"), [(0, 9999)] * 3, 999),
]

TITLES = ["W" * 80, "Churchyard_Loop_Autumn_2027_Group_B", "Щ" * 39 + " " + "ש" * 40]

faults = {}


def check(tab, screen):
    for width in WIDTHS:
        tab.resize(width)
        if found := tab.run(CUT_OFF):
            faults.setdefault(screen, {}).setdefault(width, found)


def check_dialog(tab, button):
    tab.click(button)
    tab.wait_for(":modal")
    check(tab, button)
    tab.click("Cancel")


def check_book(desk, field, book, run):
    field.visit(f"/books/{book.id}", "form.task")
    check(field, "a blank book")
    book.measure_and_sign([run] * len(book.plan["points"]))
    desk.visit(f"/books/{book.id}", "#result")
    check(desk, "a signed book")
    check_dialog(desk, "Order a leg again")
    desk.visit(f"/loops/{book.loop_id}", "#points")
    check(desk, "a loop")
    desk.visit(f"/loops/{book.loop_id}/copy", ".plan-point")
    check(desk, "the loop editor")


def check_spare_loop(desk, book):
    """A loop with no books can be edited or deleted, and this one shares the book's heights."""
    spare = book.sue.call("loops/add", plan=book.plan)
    desk.visit(f"/loops/{spare}/edit", ".plan-point")
    check(desk, "the loop editor")
    desk.visit(f"/loops/{spare}", "#points")
    check_dialog(desk, "Delete")
    desk.click("Issue books")
    desk.click("Choose all")
    desk.wait_for(".shared-heights")
    check(desk, "the warning of shared heights")


with server(), chromium() as browser:
    sue, tom = signed_in("sue"), invite_tom("Tom " + "W" * 60)
    desk, field = browser.open_tab(sue), browser.open_tab(tom)
    check_spare_loop(desk, Book(sue, tom, TITLES[0], LOOPS[0][0]))
    for title, (heights, run, leg_allowance) in zip(itertools.cycle(TITLES), LOOPS):
        book = Book(sue, tom, title, heights, leg_allowance)
        check_book(desk, field, book, run)

    field.visit("/", ".book-cover")
    check(field, "a trainee's books")
    desk.visit("/loops", ".covers")
    check(desk, "the list of loops")
    desk.visit("/", "#books")
    check(desk, "a surveyor's books")
    desk.click("Filter by Loop")
    desk.wait_for(".table-choices:popover-open label")
    desk.run("() => document.querySelector('.table-choices:popover-open input').click()")
    check(desk, "the filter by loop")

    book.write("order_again", leg=0, reason="Again")
    field.visit(f"/books/{book.id}", "form.task")
    check(field, "a book that was sent back")
    book.run(0, run)
    check_dialog(field, "Correct the backward reading")
    check_dialog(field, "Start leg 1 again")

for screen, by_width in faults.items():
    print(f"{screen}, at {sorted(by_width)} pixels: {'; '.join(by_width[min(by_width)][:4])}")
sys.exit(1 if faults else 0)
