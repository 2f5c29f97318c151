// All of the page's text, attributes and fields, whether shown or hidden, as one string.
() => {
  // When a session ends, Stet says "Please sign in." a moment after the dialog opens, in a notice or
  // an error page's heading. So the notices are read for their other words, and that heading is left
  // out. Otherwise the answer would depend on when this ran.
  const notices = [...document.querySelectorAll("#notices")].map(it => it.outerHTML);
  const words = notices.join("").split(/<[^>]*>/).map(it => it.trim());
  const markup = notices.reduce((page, it) => page.replace(it, ""), document.documentElement.outerHTML);

  // Each piece follows a "<", as a tag does, so that it's compared as a line of its own.
  return [
    markup.replace(/<h1>(Please sign in|You have no such loop)\./, "<h1>"),
    ...words.filter(it => !["", "Please sign in.", "Dismiss"].includes(it)),
    ...[...document.querySelectorAll("input, select, textarea")].map(field => field.value),
  ].join("<");
}
