// When a session ends, the screen is only made invisible, so that it keeps what was typed. But
// developer tools can still read it, and a trainee may use the computer next. So a screen draws the
// server's answers as they're given here, with no height, rise or result while it's signed out.
import ../../src/books { OpenBook }
import ../../src/covers { Cover }

pub fn covers(sent: [Cover]) -> List<Cover> { sent.map(it => cover(it)) }

fn cover(sent: Cover) -> Cover {
  if Server.session_ended { Cover { ..sent, outcome: none } } else { sent }
}

pub fn book(sent: OpenBook) -> OpenBook {
  if not Server.session_ended { return sent }
  OpenBook { ..sent, cover: cover(sent.cover), report: none, levels: none }
}
