#!/usr/bin/env python3
"""Checks in Chromium that legs and routes run from left to right, whatever script their names are in."""
from chromium import chromium
from rig import Book, invite_tom, server, signed_in

# For each match that has an arrow, its names and arrows as the eye meets them, line by line from
# the left. An option can't be measured where it is, so its text is set again in a paragraph.
AS_SEEN = r"""(selector, names) => [...document.querySelectorAll(selector)].flatMap(match => {
  const isOption = match instanceof HTMLOptionElement;
  const element = isOption ? document.body.appendChild(document.createElement("p")) : match;
  if (isOption) element.textContent = match.text;

  const letters = [], texts = document.createTreeWalker(element, NodeFilter.SHOW_TEXT);
  while (texts.nextNode()) {
    for (const {0: letter, index} of texts.currentNode.data.matchAll(/[^\s\p{Bidi_Control}]/gu)) {
      const range = new Range();
      range.setStart(texts.currentNode, index);
      range.setEnd(texts.currentNode, index + 1);
      letters.push({letter, box: range.getBoundingClientRect()});
    }
  }
  if (isOption) element.remove();

  const written = letters.map(it => it.letter).join(""), seen = [];
  for (const name of [...names, "→"]) {
    const bare = name.replace(/[\s\p{Bidi_Control}]/gu, "");
    for (let at = written.indexOf(bare); at >= 0; at = written.indexOf(bare, at + 1)) {
      const [first, last] = [letters[at].box, letters[at + bare.length - 1].box];
      const isByArrow = name === "→" || written[at - 1] === "→" || written[at + bare.length] === "→";
      if (isByArrow) seen.push({name, box: first, isLeftward: last.left < first.left});
    }
  }
  seen.sort((a, b) => Math.abs(a.box.top - b.box.top) > 10 ? a.box.top - b.box.top : a.box.left - b.box.left);
  return seen.length > 0 ? [seen.map(it => [it.name, it.isLeftward])] : [];
})"""


def walk(*names):
    return " → ".join(names)


def as_seen(tab, selector, names):
    return [" ".join(name for name, _ in line) for line in tab.run(AS_SEEN, selector, names)]


def check_heading_choice_and_route(desk, field, book, names):
    field.visit(f"/books/{book.id}", "form.task")
    seen = as_seen(field, "form.task h2", names)
    book.measure_and_sign([[(1000, 1000)]] * 3)
    desk.visit(f"/books/{book.id}", "#result")
    desk.click("Order a leg again")
    desk.wait_for("dialog option")
    seen += as_seen(desk, "dialog option:nth-child(2)", names)
    desk.visit("/loops", ".covers")
    seen += as_seen(desk, f".covers li:has([href$='{book.loop_id}'])", names)
    assert seen == [walk(*names[:2]), walk(*names[1:]), walk(*names, names[0])], (names, seen)


with server(), chromium() as browser:
    sue, tom = signed_in("sue"), invite_tom()
    desk, field = browser.open_tab(sue), browser.open_tab(tom)
    for names in [["שער", "מגדל", "באר"], ["باب", "برج", "بئر"], ["BM1", "מגדל", "بئر"], ["שער", "برج", "BM1"]]:
        check_heading_choice_and_route(desk, field, Book(sue, tom, "Hill", dict.fromkeys(names, "1.000")), names)
