// The page can hold an answer for longer than its reader may see the heights, rises and result in
// it. This file alone decides when they're left out, and a screen draws what it's given here.
// test/drawn_by_withheld.py fails if a screen goes round it.
import ../../src/books { OpenBook }
import ../../src/covers { Cover }
import ./sent_back

// ## When

// When a session ends, the screen is only made invisible, so that it keeps what was typed. The next
// person could still read it with developer tools.
fn is_signed_out() -> Bool { Server.session_ended }

fn is_withheld(sent: Cover) -> Bool { is_signed_out() or sent_back.is_from_before_an_order(sent) }

// ## What a screen draws
// Each helper's `shown` is the answer without what's withheld. Those for the reader's own books
// also note any order, so that a screen has nothing else to remember.

pub helper book(sent: OpenBook) {
  pub live shown = if is_withheld(sent.cover) {
    OpenBook { ..sent, cover: cover(sent.cover), report: none, levels: none }
  } else {
    sent
  }

  task note_order {
    run while sent.is_own
    restart on sent.cover

    sent_back.note([sent.cover])
  }
}

pub helper own_covers(sent: List<Cover>) {
  pub live shown = sent.map(it => cover(it))

  task note_orders {
    restart on sent

    sent_back.note(sent)
  }
}

// An order hides nothing from the surveyor, so there's none to note.
pub helper issued_covers(sent: List<Cover>) {
  pub live shown = sent.map(it => cover(it))
}

fn cover(sent: Cover) -> Cover {
  if is_withheld(sent) { Cover { ..sent, outcome: none } } else { sent }
}

// Goes around anything that shows a loop's own heights, or has a field for one.
pub view Heights(children: view()) {
  if not is_signed_out() { children() }
}
