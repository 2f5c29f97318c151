#!/usr/bin/env python3
"""Reads the page's source, so that a new screen can't forget site/src/withheld.stet.

A `claim never uses` can't do this, since it can't make an exception for a query that a screen awaits.
"""
import pathlib, re, sys

SOURCE = pathlib.Path(__file__).parent.parent / "site" / "src"

# The queries whose answers have a book's figures, and the helper that each has to go through.
HELPERS = {"books.one": "book", "covers.mine": "own_covers", "covers.issued": "issued_covers"}

# The others draw the form for signing in, and decide nothing about a figure.
MAY_ASK_ABOUT_THE_SESSION = ["withheld.stet", "layout.stet", "app.stet"]


def faults_in(name, code):
    for query, helper in HELPERS.items():
        kept = re.findall(rf"live sent = (?:await )?Server\.{query}\(.*\n +live \w+ = withheld\.{helper}\(@sent", code)
        if len(kept) != code.count(f"Server.{query}("):
            yield f"name the answer of {query} `sent`, and give it to withheld.{helper} on the next line"
    if re.search(r"@sent\b", re.sub(r"withheld\.\w+\(@sent|@sent is none", "", code)):
        yield "draw the helper's `shown`, and not `@sent`"
    if "Server.loops.one(" in code and not re.search("<withheld.Heights>|<HeightField", code):
        yield "draw a loop's heights inside <withheld.Heights>, or in a HeightField"
    if "Server.session_ended" in code and name not in MAY_ASK_ABOUT_THE_SESSION:
        yield "leave it to withheld.stet to ask whether the session has ended"


files = sorted(SOURCE.rglob("*.stet"))
assert files, f"{SOURCE} has no source"
faults = [f"{file.relative_to(SOURCE)}: {fault}" for file in files for fault in faults_in(file.name, file.read_text())]
sys.exit("\n".join(faults) or None)
