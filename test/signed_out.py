#!/usr/bin/env python3
"""Ends people's sessions under their open pages, and reads what developer tools could still find."""
from chromium import chromium
from contents import blotted, check_alike, contents
from rig import PASSWORD, Book, invite_tom, server, signed_in, until

NEW_PASSWORD = "another long password"


def opened(browser, client, path, selector):
    tab = browser.open_tab(client)
    tab.visit(path, selector)

    # Stet may reload an untouched page as a visitor's, which would leave nothing to look through.
    for step in ["mousePressed", "mouseReleased"]:
        tab.send("Input.dispatchMouseEvent", type=step, x=1, y=400, button="left", clickCount=1)
    return tab


def change_password_elsewhere(name):
    signed_in(name).call("account/change_password", old_password=PASSWORD, new_password=NEW_PASSWORD)


def contents_once_signed_out(tab):
    tab.send("Page.bringToFront")  # A tab in the background doesn't learn of it.
    tab.wait_for("dialog.sign-in-again")
    return contents(tab)


def check_three_tabs(browser):
    sue = signed_in("sue")
    book = Book(sue, invite_tom(), "Hill", {"BM1": "10.000", "Gate": "11.250", "Tower": "23.400"})
    book.measure_and_sign([[(2100, 840)], [(6075, 0)] * 2, [(0, 6700)] * 2])
    loop = opened(browser, sue, f"/loops/{book.loop_id}", "#points")
    editor = opened(browser, sue, f"/loops/{book.loop_id}/copy", ".plan-point")
    tabs = dict(loop=loop, editor=editor, book=opened(browser, sue, f"/books/{book.id}", "#result"))

    def figures_in(page):
        return [figure for figure in ["11.250", "23.400", "+12150", "+10 mm"] if figure in page]

    assert [len(figures_in(contents(tab))) for tab in tabs.values()] == [4, 2, 4]
    change_password_elsewhere("sue")
    left = {name: figures_in(contents_once_signed_out(tab)) for name, tab in tabs.items()}
    assert not any(left.values()), left

    loop.send("Page.bringToFront")
    loop.type("[name=email]", "sue@example.com")
    loop.type("[name=password]", NEW_PASSWORD)
    loop.click("Sign in")
    until(lambda: len(figures_in(loop.run("() => document.body.innerText"))) == 4)


def height_field(number):
    return f"[aria-label='Height of point {number} (m)']"


def screens_of_a_book(browser, book):
    sue, tom = book.sue, book.tom
    tabs = {
        "the surveyor's books": opened(browser, sue, "/", "#books"),
        "the loop": opened(browser, sue, f"/loops/{book.loop_id}", "#points"),
        "the surveyor's book": opened(browser, sue, f"/books/{book.id}", "#result"),
        "the trainee's books": opened(browser, tom, "/", ".closure"),
        "the trainee's book": opened(browser, tom, f"/books/{book.id}", "#result"),
        "an order": opened(browser, sue, f"/books/{book.id}", "#result"),
    }
    tabs["an order"].click("Order a leg again")
    tabs["an order"].type("[name=reason]", "Again")
    return tabs


def editor_with(browser, sue, path, height, point=2):
    tab = opened(browser, sue, path, ".plan-point")
    tab.type(height_field(point), height)
    return tab


def screens_of_the_editor(browser, sue, plan, typed):
    """The page's own messages quote a height that was changed elsewhere, or whose field has gone."""
    spare, doomed = (sue.call("loops/add", plan=plan) for _ in range(2))
    new = editor_with(browser, sue, "/loops/new", typed, point=1)

    refused = editor_with(browser, sue, f"/loops/{spare}/copy", f"{typed}1")  # with a fourth decimal
    refused.click("Save the loop")
    refused.wait_for(".field-error")

    clashing = editor_with(browser, sue, f"/loops/{spare}/edit", typed)
    saved = editor_with(browser, sue, f"/loops/{spare}/edit", plan["points"][0]["height"])
    saved.click("Save the loop")
    saved.wait_for("#points")
    clashing.send("Page.bringToFront")

    # The page drops a press while it's busy, so this presses until it asks whose height to keep.
    until(lambda: clashing.click("Save the loop") or "Keep mine" in contents(clashing))

    deleted = editor_with(browser, sue, f"/loops/{doomed}/edit", typed)
    sue.call("loops/delete", seen=sue.call("loops/one", id=doomed))
    until(lambda: not deleted.has(".plan-point"))
    return {
        "a new loop": new,
        "a copy with a refused height": refused,
        "an edit that clashes": clashing,
        "a saved edit": saved,
        "an edit of a deleted loop": deleted,
    }


def signed_out_pages(heights, readings, typed):
    """What each screen holds once it's signed out, on a server of its own."""
    with server(), chromium() as browser:
        book = Book(signed_in("sue"), invite_tom(), "Hill", dict(zip(["BM1", "Gate", "Tower"], heights)))
        book.measure_and_sign([[pair] for pair in readings])
        tabs = screens_of_a_book(browser, book) | screens_of_the_editor(browser, book.sue, book.plan, typed)
        change_password_elsewhere("sue")
        change_password_elsewhere("tom")
        return {name: blotted(contents_once_signed_out(tab), readings) for name, tab in tabs.items()}


# The first loop closes and the second is far out.
check_alike(
    signed_out_pages(["10.000", "11.250", "12.400"], [(3101, 1851), (2902, 1752), (1303, 3703)], "47.777"),
    signed_out_pages(["-5.125", "3.033", "-20.5"], [(4104, 4204), (5305, 1405), (6506, 7606)], "-8.252"),
)
with server(), chromium() as browser:
    check_three_tabs(browser)
