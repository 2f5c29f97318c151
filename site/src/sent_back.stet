// Back draws a screen's old answers until it has new ones, and they may be from before an order. So
// the page remembers which of the reader's own books it has seen sent back. withheld.stet uses
// this.
import ../../src/covers { Cover }

// By book, how many entries it had when it was last seen to be sent back.
var entry_counts = Map<Text, Int>()

pub fn note(own: [Cover]) {
  for it in own {
    if it.status is :remeasuring and not is_from_before_an_order(it) {
      @entry_counts[it.id] = it.entry_count
    }
  }
}

pub fn is_from_before_an_order(sent: Cover) -> Bool {
  sent.entry_count < (@entry_counts.get(sent.id) else 0)
}
