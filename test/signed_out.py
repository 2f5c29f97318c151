#!/usr/bin/env python3
"""Ends people's sessions under their open pages, and reads what developer tools could still find."""
from chromium import chromium
from rig import PASSWORD, Book, invite_tom, server, signed_in, until

NEW_PASSWORD = "another long password"

CONTENTS = """() => [
  document.documentElement.outerHTML,
  ...[...document.querySelectorAll("input, select, textarea")].map(field => field.value),
].join("\\n")"""


def opened(browser, client, path, selector):
    tab = browser.open_tab(client)
    tab.visit(path, selector)
    return tab


def change_password_elsewhere(name):
    signed_in(name).call("account/change_password", old_password=PASSWORD, new_password=NEW_PASSWORD)


def contents_once_signed_out(tab):
    """All of the page's text, attributes and fields, whether shown or hidden."""
    tab.send("Page.bringToFront")
    tab.wait_for("dialog.sign-in-again")
    return tab.run(CONTENTS)


def check_three_tabs(browser):
    sue = signed_in("sue")
    book = Book(sue, invite_tom(), "Hill", {"BM1": "10.000", "Gate": "11.250", "Tower": "23.400"})
    book.measure_and_sign([[(2100, 840)], [(6075, 0)] * 2, [(0, 6700)] * 2])
    loop = opened(browser, sue, f"/loops/{book.loop_id}", "#points")
    editor = opened(browser, sue, f"/loops/{book.loop_id}/copy", ".plan-point")
    tabs = dict(loop=loop, editor=editor, book=opened(browser, sue, f"/books/{book.id}", "#result"))

    def figures_in(contents):
        return [figure for figure in ["11.250", "23.400", "+12150", "+10 mm"] if figure in contents]

    assert [len(figures_in(tab.run(CONTENTS))) for tab in tabs.values()] == [4, 2, 4]
    change_password_elsewhere("sue")
    left = {name: figures_in(contents_once_signed_out(tab)) for name, tab in tabs.items()}
    assert not any(left.values()), left

    loop.send("Page.bringToFront")
    loop.type("[name=email]", "sue@example.com")
    loop.type("[name=password]", NEW_PASSWORD)
    loop.click("Sign in")
    until(lambda: len(figures_in(loop.run("() => document.body.innerText"))) == 4)


with chromium() as browser:
    with server():
        check_three_tabs(browser)
