// test/largest_books.py times the largest books on the built server.
import calls { Seen }
import test_tabs { css }
import server/scenarios
import ../../share/measures { Reading, Target }
import ../book { Edition }
import ../course { PointName }
import ../entries
import ../helpers { hill, issued, Job, point }
import ../main { play }
import ../plan { Plan }
import ./crossing_out { fit_across }

with scenarios, test_tabs

// Each leg of a level loop has 20 setups, which are numbered through the book by their readings.
// The first five of each leg have their back reading corrected, which puts the leg out by +5 mm.
fn long_book(leg_count: Size) -> Job {
  points = List.filled_by(leg_count, i => point(i, PointName("Milestone {i}"), 1.0))
  job = issued(Plan { ..hill(), points })
  for leg in 0..leg_count {
    for step in 0..25 {
      // Reading the book back after each entry would be slow.
      seen = Seen.of(Edition { id: job.id, entry_count: 25 * leg + step })
      reading = Reading(1000 + 20 * leg + step % 20)
      to: Target = if step == 19 { :mark } else { :change_point }
      job.tom.send(
        if step < 20 {
          Server.entries.record(seen, leg, reading, reading, to)
        } else {
          Server.entries.correct(seen, leg, step - 20, :back, Reading(reading + 1), "Misread")
        }
      )
    }
  }

  job
}

test "a signed book of 40 legs of 20 setups, with 200 corrections, shows every reading" {
  set_time_limit(5m)
  play(() => {
    job = long_book(40)
    expect job.tom.send(Server.entries.start_again(job.seen(), 0, "Kicked the plate")) fails e
      and e.message == "This book has no room for more corrections."
    job.tom.send(Server.entries.sign(job.seen(), ""))

    expected = List.filled_by(800, i => 1000 + i).flat_map(n => if n % 20 < 5 {
      ["{n}", "{n + 1}", "{n}"].list()
    } else {
      ["{n}", "{n}"].list()
    })

    for person in [copy job.tom, copy job.sue] {
      tab = person.open_tab("/books/{job.id}")
      expect tab.texts(css("#ledger .ink")) == expected
      expect tab.count(css("#ledger del")) == 200 and tab.count(css(".history li")) == 1001
      expect tab.texts(css(".sum dd"))[2] == "+200 mm"
      expect tab.texts(css(".leg-allowance")) == List.filled(40, Text("within ±13"))
    }
  })
}

// A book of 11 such legs is laid out as a long one.
test "a short book and a long one fit across a phone, and are whole on paper" {
  set_time_limit(2m)
  play(() => {
    leg_count: Size = each(2, 11)
    job = long_book(leg_count)
    job.tom.send(Server.entries.start_again(job.seen(), 0, "Kicked the plate"))
    tab = job.tom.open_tab("/books/{job.id}")
    for (width, is_printing) in [(1280, false), (320, false), (800, true)] {
      tab.resize(width, 800)
      tab.set_printing(is_printing)
      expect not tab.overflows_horizontally(css("html"))
      for column in 1..=3 {
        heading = tab.bounding_box(css("#ledger thead th:nth-child({column})"))
        cells = "#ledger .setup > :nth-child({column})"
        expect fit_across(tab.bounding_boxes(css("{cells} :is(span, del)")), heading)
      }
    }

    expect tab.texts(css("#ledger .ink")).count(text => text.size == 4) == 45 * leg_count
  })
}
