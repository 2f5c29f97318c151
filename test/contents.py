"""Reads what developer tools could find in a page, and compares that between two worlds.

The worlds have no height, rise or verdict in common, so whatever gives one away makes them differ.
"""
import difflib, re
from chromium import javascript

CONTENTS = javascript("contents.js")

# These differ from one run to the next, and give nothing away.
IDS_AND_TIMES = [
    r"[0-9a-f-]{32,}",  # an id
    r"\d{4}-\d\d-\d\dT[\d:.]+Z",  # 2027-03-01T09:00:00.000Z, in an attribute
    r"\w{3} \d+, \d{4}, \d+:\d\d\s[AP]M",  # Mar 1, 2027, 9:00 AM
    r"(?<=>)[^<]*(?=</time>)",  # the words in a <time>, such as "2 minutes ago"
]


def contents(tab):
    return tab.run(CONTENTS)


def blotted(page, readings):
    """Leaves out the ids, the times and these pairs of readings, which the page may hold."""
    numbers = [rf"\b{reading}\b" for pair in readings for reading in pair]
    return re.sub("|".join(IDS_AND_TIMES + numbers), "…", page)


def check_alike(good, bad):
    """Each has the contents of the same screens, by name."""
    differing = [name for name in good if good[name] != bad[name]]
    for name in differing:
        tags = [line for line in difflib.ndiff(good[name].split("<"), bad[name].split("<")) if line[0] in "+-"]
        print(f"{name} differs in {len(tags)} places, such as:", *tags[:10], sep="\n  ")
    assert not differing
