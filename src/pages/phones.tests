// On a phone, what matters can be read whole without scrolling sideways.
import test_tabs { BoundingBox, BrowserTab, css }
import server/scenarios
import ../../share/measures { Reading }
import ../course { Title }
import ../helpers { hill, hill_at_plus_10, issued, point, signed, yard }
import ../main { play }
import ../plan { Plan }
import ./page_helpers { fit_across }

with scenarios, test_tabs

fn expect_in_view(tab: BrowserTab, width: Int, selector: Str) {
  window = BoundingBox { x: 0.0, y: 0.0, width: F64(width), height: 800.0 }
  expect fit_across(tab.bounding_boxes(css(selector)), window)
}

fn expect_whole_result(tab: BrowserTab, width: Int) {
  tab.resize(width, 800)
  expect not tab.overflows_horizontally(css("html, .verdict, #comparison, #comparison td"))
  expect_in_view(tab, width, ".sum dd, #comparison td, svg text")
}

// What the comparison gives for each leg in one of its columns.
fn compared(tab: BrowserTab, column: Int) -> List<Text> {
  tab.texts(css("#comparison td:nth-child({column})"))
}

test "a result with wide names is whole on a phone, for its trainee and its surveyor" {
  set_time_limit(2m)
  play(() => {
    points = [
      point(1, "MONUMENT-104", 110.000),
      point(2, "MANHOLE_MH12", 111.250),
      point(3, "WAR_MEMORIAL", 123.400),
    ].list()
    job = signed(Plan { ..hill(), points }, hill_at_plus_10)
    for tab in job.open_for_both() {
      for width in [320, 360, 390] {
        expect_whole_result(tab, width)
        expect compared(tab, 2) == ["111.250", "123.400", "110.000"]
        expect compared(tab, 3) == ["+1250", "+12150", "−13400"]
        expect compared(tab, 4) == ["+1260", "+12150", "−13400"]
        expect compared(tab, 5) == ["Out +10 outside ±3", "0 within ±4", "0 within ±4"]
        expect tab.texts(css("figure .name"))
          == ["MONUMENT-104", "MANHOLE_MH12", "WAR_MEMORIAL", "MONUMENT-104"]
        expect tab.texts(css(".loop-map .point-name")) == points.map(it => Text(it.name))
      }
    }
  })
}

test "the widest differences are whole on the narrowest phone, beside the widest names" {
  set_time_limit(2m)
  play(() => {
    points = [point(1, "WWWWWWWWWWWW", 8900.000), point(2, "MMMMMMMMMMMM", 9000.000)].list()
    job = issued(Plan { ..hill(), points })
    job.run(0, List.filled(20, (Reading(0), Reading(9999))))
    job.run(1, List.filled(20, (Reading(9999), Reading(0))))
    job.sign()
    for tab in job.open_for_both() {
      expect_whole_result(tab, 320)
      expect compared(tab, 3) == ["+100000", "−100000"]
      expect compared(tab, 4) == ["−199980", "+199980"]
      expect compared(tab, 5) == ["Out −299980 outside ±13", "Out +299980 outside ±13"]
      expect tab.texts(css(".sum dd"))[2] == "0 mm"
    }
  })
}

fn expect_whole_title(tab: BrowserTab, width: Int, selector: Str, title: Str) {
  expect tab.texts(css(selector)) == [title]
  expect not tab.overflows_horizontally(css("html, main h1, main h2, main td"))
  expect_in_view(tab, width, "{selector}, .shell > header nav a")
  expect tab.bounding_boxes(css(".shell > header nav a")).all(box => box.y + box.height <= 800.0)
}

test "a long title with no spaces is whole on a phone, and so are the bar and a dialog" {
  set_time_limit(2m)
  play(() => {
    title = each(Title("Churchyard_Loop_Autumn_2027_Group_B"), Title("W".repeat(80)))
    job = issued(yard(title))
    job.measure()
    (field, desk) = (job.trainee.open_tab("/"), job.surveyor.open_tab("/"))
    for width in [320, 390] {
      for tab in [field, desk] {
        tab.resize(width, 800)
        tab.visit("/books/{job.id}")
        expect_whole_title(tab, width, "h1", title)
      }

      field.click("Correct the backward reading of leg 1, 2100")
      expect_in_view(field, width, "dialog")
      field.visit("/")
      expect_whole_title(field, width, ".covers h2", title)
      for (address, selector) in [
        ("/loops/{job.loop_id}", "h1"),
        ("/loops", ".covers h2"),
        ("/", "#books td:nth-child(2)"),
      ] {
        desk.visit(address)
        expect_whole_title(desk, width, selector, title)
      }
    }
  })
}
