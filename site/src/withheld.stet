// The page can hold an answer for longer than its reader may see the heights, rises and result in
// it. So a screen draws the server's answers as they're given here.
import ../../src/books { OpenBook }
import ../../src/covers { Cover }

// For each of the reader's books that the page knows was sent back, how many entries it had then.
var sent_back = Map<Text, Int>()

pub fn note_orders(own: [Cover]) {
  for it in own {
    if it.status is :remeasuring and not is_withheld(it) { @sent_back[it.id] = it.entry_count }
  }
}

// When a session ends, the screen is only made invisible, so that it keeps what was typed, and the
// next person could read it with developer tools. And Back draws a screen's old answers until it
// has new ones, though they may be from before an order.
fn is_withheld(sent: Cover) -> Bool {
  Server.session_ended or sent.entry_count < (@sent_back.get(sent.id) else 0)
}

fn cover(sent: Cover) -> Cover {
  if is_withheld(sent) { Cover { ..sent, outcome: none } } else { sent }
}

pub fn covers(sent: [Cover]) -> List<Cover> { sent.map(it => cover(it)) }

pub fn book(sent: OpenBook) -> OpenBook {
  if not is_withheld(sent.cover) { return sent }
  OpenBook { ..sent, cover: cover(sent.cover), report: none, levels: none }
}
