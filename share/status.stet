// Where a book has got to, in the words that lists and badges use.
pub table Status | label: Str        | tone: Literal {
  blank          | "Not started"     | ""
  measuring      | "In the field"    | "primary"
  remeasuring    | "Measuring again" | "warning"
  signed         | "Awaiting review" | "hue-4"
  accepted       | "Accepted"        | "success"
}
