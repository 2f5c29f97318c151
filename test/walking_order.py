#!/usr/bin/env python3
"""Checks in Chromium that legs and routes run from left to right, whatever script their names are in."""
from chromium import chromium, javascript
from rig import Book, invite_tom, server, signed_in

AS_SEEN = javascript("as_seen.js")


def walk(*names):
    return " → ".join(names)


def as_seen(tab, selector, names):
    return [" ".join(name for name, _ in line) for line in tab.run(AS_SEEN, selector, names)]


def check_heading_choice_and_route(desk, field, book, names):
    field.visit(f"/books/{book.id}", "form.task")
    seen = as_seen(field, "form.task h2", names)
    book.measure_and_sign([[(1000, 1000)]] * 3)
    desk.visit(f"/books/{book.id}", "#result")
    desk.click("Order a leg again")
    desk.wait_for("dialog option")
    seen += as_seen(desk, "dialog option:nth-child(2)", names)
    desk.visit("/loops", ".covers")
    seen += as_seen(desk, f".covers li:has([href$='{book.loop_id}'])", names)
    assert seen == [walk(*names[:2]), walk(*names[1:]), walk(*names, names[0])], (names, seen)


# Names that end in a sign, have no direction, or try to turn round what follows them, and whether
# each reads leftward.
AWKWARD = {
    "שער!": True, "17": False, "(باب)": True, "42": False, "Gate ב": False, "מגדל 2": True,
    "\u2069\u202eQZ": True, "\u2067XY": False, "אב\nגד": True, "بئر": True,
}

# The smallest blocks that can hold a leg, a setup or a route.
BLOCKS = ":is(p, h1, h2, h3, td, th, strong, li, label, option):not(:has(p, h2, strong, option))"


def check_every_arrow(tab, count):
    """Each arrow on the screen has a point on its left, and the next point on its right."""
    names = list(AWKWARD)
    legs = set(zip(names, names[1:] + names[:1]))
    legs |= {(names[0], "change point 1"), ("change point 1", names[1])}
    lines = tab.run(AS_SEEN, BLOCKS, [*names, "change point 1"])
    arrows = [(line[i - 1:i], line[i + 1:i + 2]) for line in lines for i, (name, _) in enumerate(line) if name == "→"]
    assert len(arrows) == count == tab.run("() => document.body.textContent.split('→').length - 1"), len(arrows)
    wrong = [(left, right) for left, right in arrows if not (left and right and (left[0][0], right[0][0]) in legs)]
    assert not wrong, f"{len(wrong)} of {count} arrows point the wrong way, as in {ascii(wrong[0])}"
    turned = {name for line in lines for name, is_leftward in line if AWKWARD.get(name, is_leftward) != is_leftward}
    assert not turned, f"these don't read in their own direction: {ascii(turned)}"


def check_every_screen(desk, field, book):
    count = len(AWKWARD)
    book.measure_and_sign([[(1000, 1000)] * 2] + [[(1000, 1000)]] * (count - 1))
    desk.visit(f"/books/{book.id}", "#result")
    desk.click("Order a leg again")
    desk.wait_for("dialog option")
    check_every_arrow(desk, 4 * count + 1)  # the choice, the comparison, and the legs and setups
    book.write("order_again", leg=0, reason="Again")
    field.visit(f"/books/{book.id}", "form.task")
    check_every_arrow(field, 2 + 2 * count + 1)  # the order, the form, and the legs and setups
    desk.visit("/loops", ".covers")
    for width in [1280, 320]:
        desk.resize(width)
        check_every_arrow(desk, count)


with server(), chromium() as browser:
    sue, tom = signed_in("sue"), invite_tom()
    desk, field = browser.open_tab(sue), browser.open_tab(tom)
    check_every_screen(desk, field, Book(sue, tom, "Hill", dict.fromkeys(AWKWARD, "1.000")))
    for names in [["שער", "מגדל", "באר"], ["باب", "برج", "بئر"], ["BM1", "מגדל", "بئر"], ["שער", "برج", "BM1"]]:
        check_heading_choice_and_route(desk, field, Book(sue, tom, "Hill", dict.fromkeys(names, "1.000")), names)
