// The five things that can be written in a book. Each takes the edition that the writer was looking
// at, so nobody signs, corrects or accepts readings that they haven't seen.
import calls { Seen }
import server/backend { Staff, Tx, User }
import ../share/measures { Reading, Side }
import ./book { Correction, Edition, Order, Reason, Setup }
import ./course { Remark }
import ./state { State }

export mutation record(
  _: User,
  edit db: State,
  edit tx: Tx,
  seen: Seen<Edition>,
  leg: Int,
  back: Reading,
  fore: Reading,
) {
  db.write(tx, seen, :setup(Setup { leg, back, fore }))
}

export mutation correct(
  _: User,
  edit db: State,
  edit tx: Tx,
  seen: Seen<Edition>,
  leg: Int,
  side: Side,
  reading: Reading,
  reason: Reason,
) {
  db.write(tx, seen, :correction(Correction { leg, side, reading, reason }))
}

export mutation sign(_: User, edit db: State, edit tx: Tx, seen: Seen<Edition>, remark: Remark) {
  db.write(tx, seen, :signature(remark))
}

export mutation order_again(
  _: Staff,
  edit db: State,
  edit tx: Tx,
  seen: Seen<Edition>,
  leg: Int,
  reason: Reason,
) {
  db.write(tx, seen, :order(Order { leg, reason }))
}

export mutation accept(_: Staff, edit db: State, edit tx: Tx, seen: Seen<Edition>, remark: Remark) {
  db.write(tx, seen, :acceptance(remark))
}
