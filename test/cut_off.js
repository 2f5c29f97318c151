// Lists whatever can't be read whole in this window without scrolling sideways.
() => {
  const width = document.documentElement.clientWidth, faults = [];
  const name = element => element.localName + (element.id && `#${element.id}`);
  const fitsAcross = (box, frame) => box.left >= frame.left - 1 && box.right <= frame.right + 1;
  const overlap = (a, b) => a.left < b.right && b.left < a.right && a.top < b.bottom && b.top < a.bottom;
  const around = element => element ? [element, ...element.matches(":modal, :popover-open") ? [] : around(element.parentElement)] : [];
  const shown = selector => [...document.querySelectorAll(selector)].filter(it => it.checkVisibility());

  function boxesOf(text, start, end) {
    // A range doesn't know that a drawing has squeezed its text.
    if (text.parentElement instanceof SVGTextElement) return [...text.parentElement.getClientRects()];
    const range = new Range();
    range.setStart(text, start);
    range.setEnd(text, end);
    return [...range.getClientRects()].filter(box => box.width > 0);
  }

  if (document.documentElement.scrollWidth > width) faults.push("the page is wider than the screen");

  // Each word stays in the window, in its own cell, card or drawing, and in any box that would clip it.
  for (const element of shown("body *")) {
    const texts = [...element.childNodes].filter(node => node instanceof Text && node.data.trim());
    if (texts.length === 0) continue;
    const frames = around(element).filter(it => it.matches("td, th, .card, svg") || getComputedStyle(it).overflowX !== "visible");
    const isForScreenReaders = frames.some(it => it.getBoundingClientRect().width <= 1);
    if (isForScreenReaders) continue;
    for (const text of texts) {
      for (const word of text.data.matchAll(/\S+/g)) {
        const boxes = boxesOf(text, word.index, word.index + word[0].length);
        if (!boxes.every(box => fitsAcross(box, {left: 0, right: width}))) faults.push(`${word} is off the screen`);
        const frame = frames.find(it => !boxes.every(box => fitsAcross(box, it.getBoundingClientRect())));
        if (frame) faults.push(`${word} runs out of its ${name(frame)}`);
        const isFigure = /^[+−±]?[\d.]+$/.test(word[0]);
        if (isFigure && boxes.some(box => box.top !== boxes[0].top)) faults.push(`${word} is split over two lines`);
      }
    }
  }

  for (const drawing of shown("svg[role=img]")) {
    const labels = [...drawing.querySelectorAll("text")].filter(it => it.checkVisibility());
    labels.forEach((label, i) => {
      const other = labels.slice(0, i).find(it => overlap(it.getBoundingClientRect(), label.getBoundingClientRect()));
      if (other) faults.push(`${label.textContent} is drawn over ${other.textContent}`);
    });
  }

  // A point's name and height are short enough to be whole in their fields.
  for (const field of shown(".plan-point input[required]")) {
    if (field.scrollWidth > field.clientWidth) faults.push(`${field.value} is cut off in its field`);
  }

  // A select's words can't be measured where they are, so this sets a copy in the same room.
  for (const select of shown("dialog select")) {
    const {font, whiteSpace, overflowWrap, padding} = getComputedStyle(select);
    const copy = document.body.appendChild(document.createElement("div"));
    Object.assign(copy.style, {font, whiteSpace, overflowWrap, padding, width: `${select.clientWidth}px`});
    copy.textContent = select.selectedOptions[0].text;
    if (copy.scrollWidth > copy.clientWidth || copy.clientHeight > select.clientHeight + 1) faults.push(`${copy.textContent} is cut off in its select`);
    copy.remove();
  }

  return [...new Set(faults)];
}
