// A surveyor's list of their loops.
import icons { Icon }
import ../../src/loops { ListedLoop }
import ./layout { Shell }
import ./walks { Walk }

view LoopsScreen() at "/loops" in Shell {
  live listed = await Server.loops.list()

  <title>"Loops"</title>
  <header>
    <hgroup>
      <h1>"Loops"</h1>
      <p>"The routes that you've set out, each with its private heights."</p>
    </hgroup>
    <a class="button primary" href="/loops/new"><Icon name={icons.plus}/>"Set out a loop"</a>
  </header>
  if @listed.is_empty() {
    <p class="empty">"Set out your first loop, and then issue a field book to each trainee."</p>
  }
  <ul class="covers">
    for summary in @listed { <LoopCard summary={summary}/> }
  </ul>
}

view LoopCard(summary: ListedLoop) {
  <li class="card stack">
    <h2><a href="/loops/{summary.id}">{summary.title}</a></h2>
    <p class="muted"><Walk names={summary.point_names + [summary.point_names[0]]}/></p>
    <p class="row">
      <span class="badge">"{summary.point_names.size} legs"</span>
      <span class="badge" class.primary={summary.book_count > 0}>
        {summary.book_count.with_noun("book", "books")}
      </span>
    </p>
  </li>
}
