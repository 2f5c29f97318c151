// For each match that has an arrow, its names and arrows as the eye meets them, line by line from
// the left. Each comes with whether it reads leftward.
(selector, names) => [...document.querySelectorAll(selector)].flatMap(match => {
  // An option can't be measured where it is, so its text is set again in a paragraph.
  const isOption = match instanceof HTMLOptionElement;
  const element = isOption ? document.body.appendChild(document.createElement("p")) : match;
  if (isOption) element.textContent = match.text;

  const letters = [], texts = document.createTreeWalker(element, NodeFilter.SHOW_TEXT);
  while (texts.nextNode()) {
    for (const {0: letter, index} of texts.currentNode.data.matchAll(/[^\s\p{Bidi_Control}]/gu)) {
      const range = new Range();
      range.setStart(texts.currentNode, index);
      range.setEnd(texts.currentNode, index + 1);
      letters.push({letter, box: range.getBoundingClientRect()});
    }
  }
  if (isOption) element.remove();

  const written = letters.map(it => it.letter).join(""), seen = [];
  for (const name of [...names, "→"]) {
    const bare = name.replace(/[\s\p{Bidi_Control}]/gu, "");
    for (let at = written.indexOf(bare); at >= 0; at = written.indexOf(bare, at + 1)) {
      const [first, last] = [letters[at].box, letters[at + bare.length - 1].box];

      // A name is only part of a walk if it's beside an arrow. Elsewhere, "17" may be part of a figure.
      const isByArrow = name === "→" || written[at - 1] === "→" || written[at + bare.length] === "→";
      if (isByArrow) seen.push({name, box: first, isLeftward: last.left < first.left});
    }
  }

  // Letters from different fonts aren't quite level, so a line takes in those within 10 pixels.
  const areOnOneLine = (a, b) => Math.abs(a.box.top - b.box.top) <= 10;
  seen.sort((a, b) => areOnOneLine(a, b) ? a.box.left - b.box.left : a.box.top - b.box.top);
  return seen.length > 0 ? [seen.map(it => [it.name, it.isLeftward])] : [];
})
