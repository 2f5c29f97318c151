// These tests break each rule in rules.stet on purpose. The mutations never do, so nothing else
// would notice if a rule were weakened or removed.
import ./book { acceptance, book_with, correction, fresh_start, measured, order, setup, signature }
import ./course { Point }

fn loop_of(surveyor_id: Str, title: course.Title = "Yard") -> Loop {
  points: List<Point> = [
    Point { id: 1, name: "A", description: "" },
    Point { id: 2, name: "B", description: "" },
    Point { id: 3, name: "C", description: "" },
  ]

  Loop {
    surveyor_id,
    course: Course { title, instructions: "", closing_allowance: 6, leg_allowance: 3, points },
  }
}

fn heights_of(surveyor_id: Str, second: Height) -> Private<List<Height>> {
  Private<List<Height>>(surveyor_id, [10.0, second, 9.0])
}

// Sue and Sam are surveyors, and everyone else is a trainee. Sue has a loop.
fn sample_state() -> State {
  var sample = State {}
  sample.names.insert("tom", "Thomas")
  sample.loops.insert("yard", loop_of("sue"))
  sample.heights.insert("yard", heights_of("sue", 11.0))
  sample
}

// Returns the name of the first rule that the edit breaks. If `held` is given, it's Tom's book for
// that loop.
fn broken_rule(user_id: Str, held: Book? = none, make_edit: fn(edit State)) -> Text? {
  role: Role = if user_id is "sue" | "sam" { :surveyor } else { :trainee }
  var before = sample_state()
  if held is some(written) { before.books.insert("tom's", written) }
  var after = copy before, tx = saved_state.fake_tx(user_id, Moment.epoch(), role.rank())
  make_edit(edit after)
  saved_state.run_rules(before, after, edit tx)
  tx.broken_rule.map(broken => "{broken.text()}")
}

fn is_allowed(user_id: Str, held: Book? = none, make_edit: fn(edit State)) -> Bool {
  broken_rule(user_id, held, make_edit) is none
}

// A bad edit often breaks several rules, so a test names the one that it's about by a few of its
// words.
fn breaks(rule: Str, user_id: Str, held: Book? = none, make_edit: fn(edit State)) -> Bool {
  broken_rule(user_id, held, make_edit) is some(name) and name.contains(rule)
}

test "only a surveyor can set someone else's name" {
  expect is_allowed(each("tom", "sue"), current => current.names.put("tom", "Tom"))
  expect breaks("name", "una", current => current.names.put("tom", "Tom"))
}

test "only a surveyor adds a person" {
  expect is_allowed("sue", current => current.names.put("una", "Una"))
  expect breaks("adds a person", "una", current => current.names.put("una", "Una"))
}

test "only a surveyor has loops, and only they can change them" {
  expect is_allowed("sue", current => current.loops.put("yard", loop_of("sue", "Quay")))
  expect breaks(
    "only they",
    "sam",
    current => current.loops.put("yard", loop_of(each("sue", "sam"), "Quay")),
  )
  expect breaks("only they", "sue", current => current.loops.put("yard", loop_of("sam")))
  expect breaks("only they", "tom", current => current.loops.put("quay", loop_of("tom")))
}

test "only a loop's surveyor sets its heights" {
  expect is_allowed("sue", current => current.heights.put("yard", heights_of("sue", 12.0)))
  expect breaks("only they", "sam", current => current.heights.put("yard", heights_of("sam", 12.0)))
  expect breaks("only they", "sam", current => current.heights.remove("yard"))
}

test "a loop has heights, which are its surveyor's" {
  expect breaks("has heights", "sue", current => current.loops.put("quay", loop_of("sue", "Quay")))
  expect breaks("has heights", "sue", current => current.heights.remove("yard"))
  expect breaks("has heights", "sue", current => current.loops.remove("yard"))
  expect breaks(
    "has heights",
    "sue",
    current => current.heights.put("yard", heights_of("tom", 11.0)),
  )
  expect is_allowed("sue", current => {
    current.loops.remove("yard")
    current.heights.remove("yard")
  })
}

test "a loop and its heights don't change once it has a book" {
  blank = book_with([])
  expect breaks(
    "don't change",
    "sue",
    blank,
    current => current.loops.put("yard", loop_of("sue", "Quay")),
  )
  expect breaks("don't change", "sue", blank, current => current.loops.remove("yard"))
  expect breaks(
    "don't change",
    "sue",
    blank,
    current => current.heights.put("yard", heights_of("sue", 12.0)),
  )
}

test "a loop's surveyor issues its books, blank, to other people" {
  blank = book_with([])
  expect is_allowed("sue", current => current.books.put("new", blank))
  expect breaks("issues", each("tom", "sam"), current => current.books.put("new", blank))
  expect breaks("issues", "sam", current => current.books.put("new", Book {
    ..blank,
    surveyor_id: "sam",
  }))

  for forged in [
    book_with([setup(0, 1, 1)]),
    Book { ..blank, trainee_id: "sue" },
    Book { ..blank, leg_count: 2 },
  ] {
    expect breaks("issues", "sue", current => current.books.put("new", forged))
  }
}

test "nobody has two books for one loop" {
  blank = book_with([])
  expect breaks("two books", "sue", blank, current => current.books.put("new", blank))
  expect breaks("two books", "sue", current => {
    current.books.put("one", blank)
    current.books.put("two", blank)
  })

  // A classmate may have one for the same loop, and Tom may have one for another.
  expect is_allowed("sue", blank, current => current.books.put("new", Book {
    ..blank,
    trainee_id: "una",
  }))

  expect is_allowed("sue", blank, current => {
    current.loops.put("quay", loop_of("sue", "Quay"))
    current.heights.put("quay", heights_of("sue", 12.0))
    current.books.put("new", Book { ..blank, loop_id: "quay" })
  })
}

// Whether the rules let this user turn Tom's book from `was` into `now`.
fn may_rewrite(user_id: Str, was: Book, now: Book) -> Bool {
  is_allowed(user_id, was, current => current.books.put("tom's", now))
}

fn rewrite_breaks(rule: Str, user_id: Str, was: Book, now: Book) -> Bool {
  breaks(rule, user_id, was, current => current.books.put("tom's", now))
}

test "nothing in a book is ever changed or removed" {
  begun = book_with([setup(0, 2100, 848)])
  next = book_with([setup(0, 2100, 848), setup(1, 1, 1)])
  expect may_rewrite("tom", begun, next)
  expect rewrite_breaks("ever changed", "tom", begun, book_with([
    setup(0, 2101, 848), setup(1, 1, 1),
  ]))
  expect rewrite_breaks("ever changed", "tom", begun, book_with([]))
  expect rewrite_breaks("ever changed", "tom", begun, Book { ..next, surveyor_id: "sam" })
  expect breaks("ever changed", each("tom", "sue"), begun, current => current.books.remove("tom's"))
  expect is_allowed("sue", book_with([]), current => current.books.remove("tom's"))
  expect breaks("ever changed", "tom", book_with([]), current => current.books.remove("tom's"))
}

test "only its owner measures and signs, and only its surveyor reviews" {
  for mark in [correction(0, :back, 1), fresh_start(0), signature] {
    expect may_rewrite("tom", measured(), measured([mark]))
    expect rewrite_breaks("its owner", each("sue", "una"), measured(), measured([mark]))
  }

  for mark in [order(0), acceptance] {
    expect may_rewrite("sue", measured([signature]), measured([signature, mark]))
    expect rewrite_breaks(
      "its owner",
      each("tom", "sam"),
      measured([signature]),
      measured([signature, mark]),
    )
  }
}

test "an entry can't be given another time" {
  var postdated = measured([signature])
  postdated.entries[3].at = Moment.epoch() + 1h
  expect rewrite_breaks("the time", "tom", measured(), postdated)
}

test "a book only takes the entries that its stage allows" {
  expect rewrite_breaks(
    "its stage",
    "tom",
    measured([signature]),
    measured([signature, each(correction(0, :back, 1), fresh_start(0))]),
  )
}

test "each new reason, name and title has a visible letter or digit" {
  expect breaks("visible", "sue", current => current.names.put(each("tom", "una"), "."))
  expect breaks("visible", "sue", current => current.loops.put("yard", loop_of("sue", ".")))

  var unnamed = loop_of("sue")
  unnamed.course.points[2].name = "."
  expect breaks("visible", "sue", current => current.loops.put("yard", unnamed))

  fix = Mark.correction(book.Correction { leg: 0, side: :back, reading: 1, reason: "." })
  again = Mark.order(book.Order { leg: 0, reason: "." })
  start = Mark.fresh_start(book.FreshStart { leg: 0, reason: "." })
  expect rewrite_breaks("visible", "tom", measured(), measured([each(fix, start)]))
  expect rewrite_breaks("visible", "sue", measured([signature]), measured([signature, again]))

  // An older book that has such a reason can go on.
  expect may_rewrite("tom", measured([fix]), measured([fix, signature]))
}

test "whoever has written in a book keeps their name" {
  written = each(book_with([setup(0, 1, 1)]), measured([signature]))
  user_id = each("sue", "sam", "tom")
  expect breaks("keeps their name", user_id, written, current => current.names.put("tom", "Una"))
  expect breaks("keeps their name", user_id, written, current => current.names.remove("tom"))

  // A blank book doesn't fix a name, and nor does a classmate's.
  expect is_allowed("sue", book_with([]), current => current.names.put("tom", "Una"))
  expect is_allowed("sue", written, current => current.names.put("una", "Una"))
}
