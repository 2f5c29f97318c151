// The six things that can be written in a book. Each takes the edition that the writer was looking
// at, so nobody signs, corrects or accepts readings that they haven't seen.
//
// The rules on saved data can't see a request. So each of these claims that it takes every fair
// entry, and saves just what it was sent.
import calls { Seen }
import server/backend { Staff, Tx, User }
import ../share/measures { Reading, Side, Target }
import ./book { Correction, Edition, FreshStart, Mark, Order, Reason, Setup }
import ./course { Remark }
import ./state { State }

export mutation record(
  _: User,
  edit db: State,
  edit tx: Tx,
  seen: Seen<Edition>,
  leg: Int,
  back: Reading,
  fore: Reading,
  to: Target,
) {
  spec asked = Mark.setup(Setup { leg, back, fore, to })
  claim succeeds == (old db).may_write(tx, seen, asked)
  claim if succeeds { db.has_saved(old db, seen, asked) }

  db.write(tx, seen, :setup(Setup { leg, back, fore, to }))
}

export mutation correct(
  _: User,
  edit db: State,
  edit tx: Tx,
  seen: Seen<Edition>,
  leg: Int,
  setup: Int,
  side: Side,
  reading: Reading,
  reason: Reason,
) {
  spec asked = Mark.correction(Correction { leg, setup, side, reading, reason })
  claim succeeds == (old db).may_write(tx, seen, asked)
  claim if succeeds { db.has_saved(old db, seen, asked) }

  db.write(tx, seen, :correction(Correction { leg, setup, side, reading, reason }))
}

export mutation start_again(
  _: User,
  edit db: State,
  edit tx: Tx,
  seen: Seen<Edition>,
  leg: Int,
  reason: Reason,
) {
  spec asked = Mark.fresh_start(FreshStart { leg, reason })
  claim succeeds == (old db).may_write(tx, seen, asked)
  claim if succeeds { db.has_saved(old db, seen, asked) }

  db.write(tx, seen, :fresh_start(FreshStart { leg, reason }))
}

export mutation sign(_: User, edit db: State, edit tx: Tx, seen: Seen<Edition>, remark: Remark) {
  spec asked = Mark.signature(remark)
  claim succeeds == (old db).may_write(tx, seen, asked)
  claim if succeeds { db.has_saved(old db, seen, asked) }

  db.write(tx, seen, :signature(remark))
}

export mutation order_again(
  _: Staff,
  edit db: State,
  edit tx: Tx,
  seen: Seen<Edition>,
  leg: Int,
  reason: Reason,
) {
  spec asked = Mark.order(Order { leg, reason })
  claim succeeds == (old db).may_write(tx, seen, asked)
  claim if succeeds { db.has_saved(old db, seen, asked) }

  db.write(tx, seen, :order(Order { leg, reason }))
}

export mutation accept(_: Staff, edit db: State, edit tx: Tx, seen: Seen<Edition>, remark: Remark) {
  spec asked = Mark.acceptance(remark)
  claim succeeds == (old db).may_write(tx, seen, asked)
  claim if succeeds { db.has_saved(old db, seen, asked) }

  db.write(tx, seen, :acceptance(remark))
}
