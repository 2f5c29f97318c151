"""Reads what developer tools could find in a page, and compares that between two worlds.

The worlds have no height, rise or verdict in common, so whatever gives one away makes them differ.
"""
import difflib, re
from chromium import javascript

CONTENTS = javascript("contents.js")

# These differ from one run to the next, and give nothing away.
IDS_AND_TIMES = [
    r"[0-9a-f-]{32,}",  # an id
    r"\d{4}-\d\d-\d\dT[\d:.]+Z",  # 2027-03-01T09:00:00.000Z, in an attribute
    r"\w{3} \d+, \d{4}, \d+:\d\d\s[AP]M",  # Mar 1, 2027, 9:00 AM
    r"(?<=>)[^<]*(?=</time>)",  # the words in a <time>, such as "2 minutes ago"
]

ATTRIBUTE = r' [\w:-]+="[^"]*"'


def contents(tab):
    """Each tag's attributes are sorted, since where `autofocus` comes among them depends on timing."""
    return re.sub(f"({ATTRIBUTE})+", lambda found: "".join(sorted(re.findall(ATTRIBUTE, found[0]))), tab.run(CONTENTS))


def blotted(page, readings):
    """Leaves out the ids, the times and these pairs of readings, which the page may hold."""
    numbers = [rf"\b{reading}\b" for pair in readings for reading in pair]
    return re.sub("|".join(IDS_AND_TIMES + numbers), "…", page)


def check_alike(one, other):
    """Each has the contents of the same screens, by name."""
    differing = [name for name in one if one[name] != other[name]]
    for name in differing:
        tags = [line for line in difflib.ndiff(one[name].split("<"), other[name].split("<")) if line[0] in "+-"]
        print(f"{name} differs in {len(tags)} places, such as:", *tags[:10], sep="\n  ")
    assert not differing
