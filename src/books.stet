// One book, open at its pages.
import server/backend { User }
import ../share/runs { Runs }
import ./book { Book, Edition, Entry, Hand, Order }
import ./course { Course }
import ./covers
import ./covers { Cover }
import ./levels { Levels }
import ./report { Report }
import ./state { RelatedBook, State }

pub data OpenLeg { runs: Runs, may_correct: Bool }

pub data OpenBook {
  edition: Edition,
  cover: Cover,
  course: Course,
  legs: List<OpenLeg>,
  entries: List<Entry>,
  order: Order?,  // until the trainee has signed again
  next_leg: Int?,
  report: Report?,
  levels: Levels?,
  related: List<RelatedBook>,  // for the surveyor alone
  is_own: Bool,
  may_sign: Bool,
  may_review: Bool,
}

// Whether every entry is there, and every reading is in its own place, crossed out or not.
spec fn OpenBook.shows_all_of(self, written: Book) -> Bool {
  @entries == written.entries
    and @legs.size == written.leg_count
    and every leg, shown in @legs { book.are_runs_of(shown.runs, written.entries, leg) }
}

// Whether there's a rise for just the setups that aren't crossed out, and each is the difference of
// the two readings that stand beside it.
spec fn OpenBook.has_rises_of_what_stands(self, reduced: Levels) -> Bool {
  reduced.legs.size == @legs.size and every leg, shown in @legs {
    reduced.legs[leg].size == shown.runs.current.lines.size
      and every setup, line in shown.runs.current.lines {
        reduced.legs[leg][setup].rise
          == (line.back.last()?.reading else 0) - (line.fore.last()?.reading else 0)
      }
  }
}

// Whether the page is told to offer just the entries that the book would take from this person.
spec fn OpenBook.offers_what_is_allowed(self, written: Book, hand: Hand) -> Bool {
  @is_own == (hand is :trainee)
    and @may_sign == (@is_own and written.refusal(:signature("")) is none)
    and @may_review == (not @is_own and written.refusal(:acceptance("")) is none)
    and @next_leg == written.next_leg()
    and every leg, shown in @legs {
      shown.may_correct == (@is_own and written.correction_refusal(leg) is none)
    }
}

export query one(user: User, db: State, id: Text) -> OpenBook {
  claim succeeds == db.may_open(user.id, user.role, id)
  claim if succeeds and db.open_book(user.id, user.role, id) returns opened {
    result.shows_all_of(opened.0)
      and result.course == db.course_of(opened.0)
      and result.offers_what_is_allowed(opened.0, opened.1)
  }

  claim if succeeds { result.report == db.report(user.id, user.role, id) }
  claim if succeeds { result.levels == db.levels(user.id, user.role, id) }
  claim if succeeds { result.related == db.related_to_book(user.id, user.role, id) }
  claim if succeeds { result.cover == covers.cover(db, user, id) }

  claim if succeeds and result.levels is some(reduced) { result.has_rises_of_what_stands(reduced) }

  // Whoever is sent a result is sent heights that end just that far from where they began.
  claim if succeeds and result.report is some(found) {
    result.levels is some(reduced)
      and reduced.legs.last()?.last()?.height == reduced.start + found.closing_error
  }

  (written, hand) = db.open_book(user.id, user.role, id)
  is_own = hand is :trainee
  OpenBook {
    edition: written.edition(id),
    cover: covers.cover(db, user, id),
    course: db.course_of(written),
    legs: List.filled_by(written.leg_count, leg => OpenLeg {
      runs: written.runs(leg),
      may_correct: is_own and written.correction_refusal(leg) is none,
    }),
    entries: written.entries,
    order: if written.stage() is :remeasuring(order) { order } else { none },
    next_leg: written.next_leg(),
    report: db.report(user.id, user.role, id),
    levels: db.levels(user.id, user.role, id),
    related: db.related_to_book(user.id, user.role, id),
    is_own,
    may_sign: is_own and written.signature_refusal() is none,
    may_review: not is_own and written.review_refusal() is none,
  }
}
