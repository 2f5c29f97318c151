#!/usr/bin/env python3
"""Ends people's sessions under their open pages, and reads what developer tools could still find."""
import difflib, re
from chromium import chromium
from rig import PASSWORD, Book, invite_tom, server, signed_in, until

NEW_PASSWORD = "another long password"

# Stet says "Please sign in." a moment after the dialog opens, in a notice or an error page's heading.
# So the notices are read for their other words, and that heading is left out.
CONTENTS = """() => {
  const notices = [...document.querySelectorAll("#notices")].map(it => it.outerHTML);
  const words = notices.join("").split(/<[^>]*>/).map(it => it.trim());
  return [
    notices.reduce((page, it) => page.replace(it, ""), document.documentElement.outerHTML)
      .replace(/<h1>(Please sign in|You have no such loop)\\./, "<h1>"),
    ...words.filter(it => !["", "Please sign in.", "Dismiss"].includes(it)),
    ...[...document.querySelectorAll("input, select, textarea")].map(field => field.value),
  ].join("<");
}"""


def opened(browser, client, path, selector):
    tab = browser.open_tab(client)
    tab.visit(path, selector)

    # Stet may reload an untouched page as a visitor's, which would leave nothing to look through.
    for step in ["mousePressed", "mouseReleased"]:
        tab.send("Input.dispatchMouseEvent", type=step, x=1, y=400, button="left", clickCount=1)
    return tab


def change_password_elsewhere(name):
    signed_in(name).call("account/change_password", old_password=PASSWORD, new_password=NEW_PASSWORD)


def contents_once_signed_out(tab):
    """All of the page's text, attributes and fields, whether shown or hidden."""
    tab.send("Page.bringToFront")
    tab.wait_for("dialog.sign-in-again")
    return tab.run(CONTENTS)


def check_three_tabs(browser):
    sue = signed_in("sue")
    book = Book(sue, invite_tom(), "Hill", {"BM1": "10.000", "Gate": "11.250", "Tower": "23.400"})
    book.measure_and_sign([[(2100, 840)], [(6075, 0)] * 2, [(0, 6700)] * 2])
    loop = opened(browser, sue, f"/loops/{book.loop_id}", "#points")
    editor = opened(browser, sue, f"/loops/{book.loop_id}/copy", ".plan-point")
    tabs = dict(loop=loop, editor=editor, book=opened(browser, sue, f"/books/{book.id}", "#result"))

    def figures_in(contents):
        return [figure for figure in ["11.250", "23.400", "+12150", "+10 mm"] if figure in contents]

    assert [len(figures_in(tab.run(CONTENTS))) for tab in tabs.values()] == [4, 2, 4]
    change_password_elsewhere("sue")
    left = {name: figures_in(contents_once_signed_out(tab)) for name, tab in tabs.items()}
    assert not any(left.values()), left

    loop.send("Page.bringToFront")
    loop.type("[name=email]", "sue@example.com")
    loop.type("[name=password]", NEW_PASSWORD)
    loop.click("Sign in")
    until(lambda: len(figures_in(loop.run("() => document.body.innerText"))) == 4)


def height_field(number):
    return f"[aria-label='Height of point {number} (m)']"


def signed_out_pages(browser, heights, readings, typed):
    """What each screen holds once it's signed out, with its readings, ids and times blotted out."""
    sue, tom = signed_in("sue"), invite_tom()
    book = Book(sue, tom, "Hill", dict(zip(["BM1", "Gate", "Tower"], heights)))
    book.measure_and_sign([[pair] for pair in readings])
    spare, doomed = (sue.call("loops/add", plan=book.plan) for _ in range(2))
    tabs = {
        "the surveyor's books": opened(browser, sue, "/", "#books"),
        "the loop": opened(browser, sue, f"/loops/{book.loop_id}", "#points"),
        "the surveyor's book": opened(browser, sue, f"/books/{book.id}", "#result"),
        "the trainee's books": opened(browser, tom, "/", ".closure"),
        "the trainee's book": opened(browser, tom, f"/books/{book.id}", "#result"),
    }

    tab = tabs["an order"] = opened(browser, sue, f"/books/{book.id}", "#result")
    tab.click("Order a leg again")
    tab.type("[name=reason]", "Again")

    tab = tabs["a new loop"] = opened(browser, sue, "/loops/new", ".plan-point")
    tab.type(height_field(1), typed)

    tab = tabs["a copy with a refused height"] = opened(browser, sue, f"/loops/{spare}/copy", ".plan-point")
    tab.type(height_field(2), f"{typed}1")
    tab.click("Save the loop")
    tab.wait_for(".field-error")

    # The page's own messages quote a height that was changed elsewhere, or whose field has gone.
    tab = tabs["an edit that clashes"] = opened(browser, sue, f"/loops/{spare}/edit", ".plan-point")
    tab.type(height_field(2), typed)
    other = tabs["a saved edit"] = opened(browser, sue, f"/loops/{spare}/edit", ".plan-point")
    other.type(height_field(2), heights[0])
    other.click("Save the loop")
    other.wait_for("#points")
    tab.send("Page.bringToFront")
    until(lambda: tab.click("Save the loop") or "Keep mine" in tab.run(CONTENTS))

    tab = tabs["an edit of a deleted loop"] = opened(browser, sue, f"/loops/{doomed}/edit", ".plan-point")
    tab.type(height_field(2), typed)
    sue.call("loops/delete", seen=sue.call("loops/one", id=doomed))
    until(lambda: not tab.has(".plan-point"))

    change_password_elsewhere("sue")
    change_password_elsewhere("tom")
    ids_and_times = r"[0-9a-f-]{32,}|\d{4}-\d\d-\d\dT[\d:.]+Z|\w{3} \d+, \d{4}, \d+:\d\d\s[AP]M|(?<=>)[^<]*(?=</time>)"
    blots = re.compile("|".join([ids_and_times, *(rf"\b{reading}\b" for pair in readings for reading in pair)]))
    return {name: blots.sub("…", contents_once_signed_out(tab)).split("<") for name, tab in tabs.items()}


def check_two_worlds():
    """No height, rise or verdict is the same in both, so whatever gives one away makes them differ."""
    with server(), chromium() as browser:
        good = signed_out_pages(browser, ["10.000", "11.250", "12.400"], [(3101, 1851), (2902, 1752), (1303, 3703)], "47.777")
    with server(), chromium() as browser:
        bad = signed_out_pages(browser, ["-5.125", "3.033", "-20.5"], [(4104, 4204), (5305, 1405), (6506, 7606)], "-8.252")
    differences = {name: [line for line in difflib.ndiff(good[name], bad[name]) if line[0] in "+-"] for name in good}
    for name, lines in differences.items():
        if lines:
            print(f"{name} differs in {len(lines)} places, such as:", *lines[:10], sep="\n  ")
    assert not any(differences.values())


check_two_worlds()
with server(), chromium() as browser:
    check_three_tabs(browser)
