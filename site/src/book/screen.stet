// One field book, for its trainee or its surveyor.
import icons { Icon }
import router
import widgets/dialog
import ../../../src/books { OpenBook }
import ../../../src/issuing
import ../badges { DueDate, StatusBadge }
import ../figures
import ../layout { Shell, Words }
import ../withheld
import ./history { History }
import ./ledger { Ledger }
import ./loop_map { LoopMap }
import ./related { RelatedBooks }
import ./result { Result }
import ./review { AcceptanceNotice, OrderNotice, ReviewCard }
import ./setup_form { SetupForm }
import ./signing { SigningCard }

// With more entries than this, style.css lays out only the lines that are in view.
const long_book = 250

view BookScreen(id: Text) at "/books/{id}" in Shell {
  live sent = await Server.books.one(id)
  live filtered = withheld.book(@sent)
  live book = @filtered.shown

  <title>"{@book.course.title}, by {@book.cover.trainee}"</title>
  <Heading book={@book}/>
  <div class="book" class.long={@book.entries.size > long_book}>
    <div class="pages">
      <RelatedBooks book={@book}/>
      <NextStep book={@book}/>
      if @book.report is some(found) { <Result book={@book} found={found}/> }
      <Ledger book={@book}/>
    </div>
    <aside>
      <Brief book={@book}/>
      <History book={@book}/>
    </aside>
  </div>
}

view Heading(book: OpenBook) {
  live cover = book.cover

  <header>
    <hgroup>
      <h1>{@cover.title}</h1>
      <p class="row byline">
        <StatusBadge status={@cover.status}/>
        <DueDate cover={@cover}/>
        <span>"Kept by "<Words text={@cover.trainee}/>" for "<Words text={@cover.surveyor}/></span>
      </p>
    </hgroup>
    <div class="row screen-only">
      if not book.is_own {
        <a class="button ghost" href="/loops/{@cover.loop_id}">
          <Icon name={icons.waypoints}/>"The loop"
        </a>
        if @cover.status is :blank { <WithdrawButton book={book}/> }
      }
      <button class="ghost wide-only" on.click={Window.print()}>
        <Icon name={icons.printer}/>"Print"
      </button>
    </div>
  </header>
}

view WithdrawButton(book: OpenBook) {
  <button
    class="ghost"
    on.click={
      question = "Withdraw {book.cover.trainee}'s blank book?"
      if await dialog.confirm(question, accept: "Withdraw the book", is_destructive: true) {
        await Server.issuing.withdraw(book.cover.id)
        router.push("/loops/{book.cover.loop_id}")
      }
    }
  >
    <Icon name={icons.trash}/>"Withdraw"
  </button>
}

// Whatever this person has to do next.
view NextStep(book: OpenBook) {
  if book.order is some(order) { <OrderNotice book={book} order={order}/> }
  if book.is_own and book.next_leg is some(leg) { <SetupForm book={book} leg={leg}/> }
  if book.may_sign { <SigningCard book={book}/> }
  if book.may_review { <ReviewCard book={book}/> }
  if book.entries.last()?.mark is some(:acceptance(remark)) {
    <AcceptanceNotice book={book} remark={remark}/>
  }
}

view Brief(book: OpenBook) {
  live shown = book.course

  <section>
    <h2>"The loop"</h2>
    <LoopMap book={book}/>
    <p class="muted">
      {figures.terms(@shown.points.size, @shown.closing_allowance, @shown.leg_allowance)}
    </p>
    if not @shown.instructions.is_blank() { <p class="prose">{@shown.instructions}</p> }
    <dl class="points">
      for point in @shown.points if not point.description.is_blank() {
        <dt>{point.name}</dt>
        <dd>{point.description}</dd>
      }
    </dl>
  </section>
}
