// The first screen has a trainee's own books, or the books that a surveyor has issued.
import ../../src/account
import ../../src/covers { Cover }
import ./badges { Closure, DueDate, StatusBadge }
import ./book_table { BookTable }
import ./layout { Shell }
import ./withheld

view Home() at "/" in Shell {
  live is_surveyor = await Server.account.is_surveyor()
  live sent = await Server.covers.mine()
  live own = withheld.own_covers(@sent)

  <title>"Field books"</title>
  if @is_surveyor { <Desk/> }

  // A surveyor may still have books from when they were a trainee.
  if not @is_surveyor or not @own.shown.is_empty() { <Shelf own={@own.shown}/> }
}

view Desk() {
  live sent = Server.covers.issued(none)
  live filtered = withheld.issued_covers(@sent else [])

  <header>
    <hgroup>
      <h1>"Field books"</h1>
      <p>"The books that you've issued, as they stand right now."</p>
    </hgroup>
  </header>

  if @sent is none { return }

  issued = @filtered.shown

  if issued.is_empty() {
    <div class="empty">
      <p>
        "You haven't issued any books. Set out a loop, and then issue a book for it to each trainee."
      </p>
      <a class="button primary" href="/loops">"Go to your loops"</a>
    </div>
    return
  }

  <dl class="stats desk-counts">
    <Count label="Awaiting your review" count={issued.count(it => it.status is :signed)}/>
    <Count label="In the field" count={issued.count(it => it.status is :measuring | :remeasuring)}/>
    <Count label="Not started" count={issued.count(it => it.status is :blank)}/>
    <Count label="Accepted" count={issued.count(it => it.status is :accepted)}/>
  </dl>
  <BookTable covers={issued} shows_loop={true}/>
}

view Count(label: Str, count: Int) { <div><dt>{label}</dt><dd>"{count}"</dd></div> }

view Shelf(own: List<Cover>) {
  <header>
    <hgroup>
      <h1>"Your field books"</h1>
      <p>
        "Everything is written in ink. You learn how closely a loop closes when you sign for it."
      </p>
    </hgroup>
  </header>
  if own.is_empty() {
    <p class="empty">
      "You have no books yet. One will appear here when a surveyor assigns you a loop."
    </p>
  }
  <ul class="covers">
    // Those that need work come first.
    for cover in own.sorted_by(it => it.status is :signed | :accepted) {
      <BookCover cover={cover}/>
    }
  </ul>
}

view BookCover(cover: Cover) {
  <li class="card stack book-cover">
    <div>
      <h2><a href="/books/{cover.id}">{cover.title}</a></h2>
      <p class="muted row byline">
        <span>"Issued by {cover.surveyor}"</span><DueDate cover={cover}/>
      </p>
    </div>
    <progress
      aria-label="Legs measured"
      value={cover.legs_measured}
      max={cover.leg_count}
    ></progress>
    <p class="row">
      <StatusBadge status={cover.status}/>
      <span class="end">
        if cover.outcome is some(outcome) {
          <Closure outcome={outcome}/>
        } else if cover.status is :remeasuring {
          "One leg was sent back"
        } else if cover.legs_measured == cover.leg_count {
          "Ready to sign"
        } else {
          "{cover.legs_measured} of {cover.leg_count} legs"
        }
      </span>
    </p>
  </li>
}
