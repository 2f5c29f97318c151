// Tells a surveyor that the trainee could have seen this loop's heights in another book.
import icons { Icon }
import locale
import ../../../src/books { OpenBook }
import ../layout { Words }

pub view RelatedBooks(book: OpenBook) {
  if book.related.is_empty() { return }

  <div class="alert warning shared-heights">
    <Icon name={icons.triangle_alert}/>
    <div>
      <strong>
        <Words text={book.cover.trainee}/>
        " also has {book.related.size.with_noun("book for a loop that shares", "books for loops that share")} heights with this one."
      </strong>
      <ul>
        for other in book.related {
          <li>
            // An old title may be invisible, so the link has an icon too.
            <a href="/books/{other.id}">
              <Icon name={icons.notebook_text}/><bdi>{other.title}</bdi>
            </a>
            if other.first_signed is some(at) {
              ", first signed {locale.date_time(at)}"
            } else {
              ", not signed"
            }
          </li>
        }
      </ul>
    </div>
  </div>
}
