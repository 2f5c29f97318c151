# Field Book in Ink

A leveling field book for survey trainees. A surveyor sets out a loop of marked points with private heights, and issues a book to each trainee. The trainee writes a backward and a forward reading at each setup, and can cross a reading out but never erase it. Signing reveals the closing error and how each leg compares. The surveyor then accepts the book, or orders one leg measured again. NOTES.md has the rules and the open questions.

    ADMIN_EMAIL=you@example.com ADMIN_PASSWORD=… stet run --watch    # then open http://127.0.0.1:8081
    stet prove && stet test

Sign in as the admin, who is also a surveyor, and set out a loop. Anyone who creates an account is a trainee, and `stet run` prints the code that it would mail them. Admins make surveyors under People, and can demote or disable each other. The server also starts with no settings, but then has no surveyor. The tests and `--watch` need Node 22.15 or later, and one page test needs Chromium.

## What's proved
For every mutation, and checked again as each change is saved (src/rules.stet):
- Nothing written in a book is changed or removed, and each entry has the server's time.
- Only a book's owner enters readings or signs, and only its surveyor orders a leg again or accepts.
- Only a loop's surveyor changes it or issues its books, which start blank and go to other people. A loop and its heights don't change while it has a book.
- A signed book takes no readings, and an accepted one takes nothing. An order opens one leg, whose new setup has to come next. A book isn't signed until every leg has both readings (src/book_proofs.stet).

For every book:
- The closing error is the sum of the current backward readings minus the forward ones. Each leg is compared with the heights of its two ends, the legs' differences add up to the closing error, and "within" means within the allowance (src/report.stet). Looking up the right loop's heights is only tested.
- A new reading is listed after the old ones, and takes none of them away (src/book_proofs.stet).
- A book opens only for its trainee and its surveyor. Once every leg is measured the surveyor gets its result, and the trainee gets that just while it's signed (src/access.stet).
- Until then, what a trainee is sent when they open the book doesn't depend on the saved heights at all (src/secrecy.stet). Only two functions can read those, which the compiler checks (src/main.stet).

The proofs take Stet's store and sign-in on trust, and say nothing of calls that panic. Whoever can edit the server's data folder can alter a book.

## What's only tested
- That no other call gives the heights away. One test plays a scene with two sets of heights, and compares every reply.
- That a mutation takes a fair entry and saves the numbers that it was sent, and that a query passes the proved results on unchanged.
- One book for each trainee and loop, which a unique index also enforces. The rest of a book's order of work, which is compared with a plain model.
- The closing errors in a book's history, the lists, the checks on a new loop, and accounts and roles.
- Stale screens, races, lost replies, crashes and restarts.
- The whole page. The scenes in src/pages read back its figures, tables and drawings.

## Finding your way
src/book.stet is a book, and src/report.stet works out its result. src/state.stet has the tables, and src/routes.stet lists the files whose queries and mutations the page calls. The page starts at site/src/app.stet. Run `stet accept` after changing a saved type.

The page uses Stet's look, data tables, sortable list, dialogs, toasts, icons and MultiSelect. It leaves out tabs, so that a book reads and prints as one page. The two drawings are SVG of our own, since there's no part for charts.

## Putting it online
Stet's pages are experimental.

For a hosting service, run `stet release --verify --target x86_64-linux-gnu` and then `stet deploy docker`, which adds a Dockerfile and out/backup. Ship everything in out/, and give it these settings. `stet doc DEPLOY BACKUPS` has the rest.
- HOST=0.0.0.0 serves other machines, and PORT is 8080 by default. HOSTS lists the names that people call it by, separated by commas, such as notes.example.com or a router's nas.lan or nas.fritz.box. The server refuses any other, apart from an address or a local name such as localhost.
- STET_BEHIND_PROXY=https says that a proxy in front of it handles TLS. With no proxy, as on a local network, set it to `none`. Passwords and cookies then travel unencrypted.
- DATA is the folder that it saves in, which has to be on a disk that lasts. After the first start, set DATA_THERE=1, so that it won't start empty if that disk is missing. Back it up with `out/backup --from FOLDER --to NEW_FOLDER`, and never with cp.
- ADMIN_EMAIL and ADMIN_PASSWORD add an admin, and ADMIN_NAME is the name on the books that they issue. Use an address that's yours, since its mail can reset the password. If no admin can sign in, a new address adds another.
- SMTP is the mail relay's HOST:PORT, and SMTP_LOGIN is user:password@HOST if it needs a login. MAIL_FROM is the sender's address, and SITE_URL is where a mail's links lead.
