// test/largest_books.py times the largest books on the built server.
import calls { Seen }
import test_tabs { BrowserTab, css }
import server/scenarios
import ../../share/measures { Height, Reading, Target }
import ../book { Edition }
import ../course { PointName }
import ../entries
import ../helpers { hill, issued, Job, point }
import ../main { play }
import ../plan { Plan }
import ./page_helpers { fit_across, heights, rises, start_line }

with scenarios, test_tabs

// Each leg of a level loop has 20 setups, which are numbered through the book by their readings.
// The first five of each leg have their back reading corrected, which puts the leg out by +5 mm.
fn long_book(leg_count: Size) -> Job {
  points = List.filled_by(leg_count, i => point(i, PointName("Milestone {i}"), 1.0))
  job = issued(Plan { ..hill(), points })
  for leg in 0..leg_count {
    for step in 0..25 {
      // Reading the book back after each entry would be slow.
      seen = Seen.of(Edition { id: job.id, entry_count: 25 * leg + step })
      reading = Reading(1000 + 20 * leg + step % 20)
      to: Target = if step == 19 { :mark } else { :change_point }
      job.trainee.send(
        if step < 20 {
          Server.entries.record(seen, leg, reading, reading, to)
        } else {
          Server.entries.correct(seen, leg, step - 20, :back, Reading(reading + 1), "Misread")
        }
      )
    }
  }

  job
}

test "a signed book of 40 legs of 20 setups, with 200 corrections, shows every reading" {
  set_time_limit(5m)
  play(() => {
    job = long_book(40)
    expect job.start_again(0, "Kicked the plate") fails e
      and e.message == "This book has no room for more corrections."
    job.sign()

    expected = List.filled_by(800, i => 1000 + i).flat_map(n => if n % 20 < 5 {
      ["{n}", "{n + 1}", "{n}"].list()
    } else {
      ["{n}", "{n}"].list()
    })

    for person in [copy job.trainee, copy job.surveyor] {
      tab = person.open_tab("/books/{job.id}")
      expect tab.texts(css("#ledger .ink")) == expected
      expect tab.count(css("#ledger del")) == 200 and tab.count(css(".history li")) == 1001
      expect tab.texts(css(".sum dd"))[2] == "+200 mm" and heights(tab).last() == "1.200"
      expect tab.texts(css(".leg-allowance")) == List.filled(40, Text("within ±13"))
    }
  })
}

// A book of 11 such legs is laid out as a long one.
test "a short book and a long one fit across a phone, and are whole on paper" {
  set_time_limit(2m)
  play(() => {
    leg_count: Size = each(2, 11)
    job = long_book(leg_count)
    job.start_again(0, "Kicked the plate")
    tab = job.trainee.open_tab("/books/{job.id}")
    for (width, is_printing) in [(1280, false), (320, false), (800, true)] {
      tab.resize(width, 800)
      tab.set_printing(is_printing)
      expect not tab.overflows_horizontally(css("html"))
      for column in 1..=3 {
        heading = tab.bounding_box(css("#ledger thead th:nth-child({column})"))
        cells = "#ledger .setup > :nth-child({column})"
        expect fit_across(tab.bounding_boxes(css("{cells} :is(span, del)")), heading)
      }
    }

    expect tab.texts(css("#ledger .ink")).count(text => text.size == 4) == 45 * leg_count
  })
}

// A signed book for a level loop with wide names, in which every setup has the same readings.
fn steep_book(leg_count: Size, height: Height, back: Reading, fore: Reading) -> Job {
  points = List.filled_by(leg_count, i => point(i, PointName("WWWWWWWWWW{i.zero_pad(2)}"), height))
  job = issued(Plan { ..hill(), points })
  for n in 0..20 * leg_count {
    seen = Seen.of(Edition { id: job.id, entry_count: n })
    to: Target = if n % 20 == 19 { :mark } else { :change_point }
    job.trainee.send(Server.entries.record(seen, n / 20, back, fore, to))
  }

  job.sign()
  job
}

// Each setup's points and its four figures are under their own headings, which are all in view.
fn expect_whole_across(tab: BrowserTab, width: Int, setup_count: Int) {
  expect not tab.overflows_horizontally(css("html"))
    and not tab.overflows_horizontally(css("#ledger"))
  headings = tab.bounding_boxes(css("#ledger thead th"))
  expect headings.all(box => box.x >= 0.0 and box.x + box.width <= F64(width))
  for column, inside in ["span:last-child", ".ink", ".ink", "span", "span"] {
    boxes = tab.bounding_boxes(css("#ledger .setup > :nth-child({column + 1}) {inside}"))
    expect boxes.size == setup_count and fit_across(boxes, headings[column])
  }

  expect fit_across(tab.bounding_boxes(css("#ledger .start .level span")), headings[4])
}

const screens_and_paper: List<(Int, Bool)> = [
  (1280, false), (970, false), (390, false), (320, false), (700, true), (480, true),
]

test "the highest book that there can be has every figure whole, on a phone and on paper" {
  set_time_limit(5m)
  play(() => {
    job = steep_book(40, 9000.000, 9999, 0)
    tab = job.trainee.open_tab("/books/{job.id}")
    climbed = List
      .filled_by(800, n => 9_000_000 + 9999 * (n + 1))
      .map(height => "{height / 1000}.{(height % 1000).zero_pad(3)}")
    expect (climbed[0], climbed[799]) == ("9009.999", "16999.200")
    for (width, is_printing) in screens_and_paper {
      tab.resize(width, 800)
      tab.set_printing(is_printing)
      expect_whole_across(tab, width, 800)
      expect start_line(tab) == ["Starts at WWWWWWWWWW00 9000.000"]
      expect rises(tab) == List.filled(800, Text("+9999")) and heights(tab) == climbed
    }
  })
}

test "a short book with the widest negative figures has them whole too" {
  set_time_limit(2m)
  play(() => {
    job = steep_book(2, -1000.000, 0, 9999)
    tab = job.surveyor.open_tab("/books/{job.id}")
    for (width, is_printing) in screens_and_paper {
      tab.resize(width, 800)
      tab.set_printing(is_printing)
      expect_whole_across(tab, width, 40)
      expect rises(tab).last() == "−9999" and heights(tab).last() == "−1399.960"
    }
  })
}
