# Field Book in Ink

A leveling field book for survey trainees. A surveyor sets out a loop of marked points with private heights, and issues a book to each trainee. The trainee writes a backward and a forward reading at each setup, and takes each leg in a run of up to 20 setups, through change points of their own. They can cross out a reading or a whole run, but never erase it. Signing reveals the closing error, how each leg compares, and each setup's rise and height, which the surveyor sees as they're written. The surveyor then accepts the book, or orders one leg measured again. NOTES.md has the rules and the open questions.

    ADMIN_EMAIL=you@example.com ADMIN_PASSWORD=… stet run --watch    # then open http://127.0.0.1:8081
    stet prove && stet test

Sign in as the admin, who is also a surveyor, and set out a loop. Admins make surveyors under People, and can demote or disable each other. The server also starts with no settings, but then has no surveyor. The tests and `--watch` need Node 22.15 or later, some page tests need Chromium, and one script needs Python 3.9.

**A class gets in by invitation only.** Under People, a surveyor presses "Invite someone" and gives each trainee's name and email address. The trainee is mailed a link, which lasts a week, and chooses a password there. Inviting them again sends a new link, and books can be issued before they accept. So the server needs its mail settings (below), though `stet run` prints each mail instead. Accounts from when anyone could join still work, so look through People and disable any second ones.

**Signing one book can show a trainee the heights for another,** if two or more points have the same name and height in both loops. The form for issuing books warns of that, and the surveyor's page for each book lists the others. Renamed points, shifted heights and other surveyors' loops aren't noticed.

## What's proved
For every mutation, and checked again as each change is saved (src/rules.stet):
- Nothing written in a book is changed or removed, and each entry has the server's time.
- Only a book's owner enters readings, starts a leg again or signs, and only its surveyor orders a leg again or accepts.
- Only a loop's surveyor changes it or issues its books, which start blank and go to other people. A loop and its heights don't change while it has a book.
- Nobody has two books for one loop, and a loop always has heights that belong to its surveyor. A new release also tests these two on the saved rows as it starts.
- A signed book takes no readings, and an accepted one takes nothing. An order opens one leg, whose new setup has to come next. A book isn't signed until every leg is finished, or reviewed until it's signed (src/book_proofs.stet).
- Until the first signature, a setup is only taken for the first unfinished leg. A run's 20th setup can't go to a change point, and any earlier one can. A leg can be started again whenever a correction to it would be taken, which counts as one correction and changes no other leg (src/book_proofs.stet).
- Only a surveyor adds a person's name, as an invitation does, or sets someone else's. Once a trainee has written in a book, nobody changes or removes their name, and that's the name that their books are sent with (src/covers.stet).
- No reason, person's name, title or point's name is saved without a visible letter or digit. Which characters count is only tested, and older text stays as it is.

That what's sent is what's saved:
- A setup, correction, fresh start, signature, order or acceptance is taken exactly when it's the caller's to make, the book's stage allows it, they've seen the whole book, and any reason has a visible letter or digit. It's saved just as it was sent, with its reason or remark (src/entries.stet). The leg that's owed can always be taken to its mark, and a whole book can be signed (src/book_proofs.stet).
- A new loop is saved as it was sent, and a loop is read back as it was saved, with each height at its own point (src/loops.stet). When books are issued, everyone who was chosen gets one, with its due date (src/issuing.stet).

For every book:
- The closing error is the sum of the current backward readings minus the forward ones. That also holds of the error that's given for each signature. "As first written" takes each leg's first run that reached the mark, before its corrections (src/report.stet).
- There's a result only while every leg is finished (src/access.stet). It counts every setup of each leg's latest run, and nothing from an earlier one (src/report.stet).
- Each leg is compared with the heights of its two ends, and the legs' differences add up to the closing error. A leg's allowance is the loop's times the square root of its setups, rounded down, and "within" means within that (src/report.stet). The heights and allowances are those of the book's own loop (src/access.stet).
- Each current setup has one rise, which is the difference of the two readings that stand beside it, and a crossed-out reading or run counts toward none. Its height is that of the first point of the book's own loop plus every current rise so far, and there's none just while an earlier leg is unfinished. In a whole loop, the last height minus the starting height is the closing error (src/levels.stet, src/books.stet). The surveyor is always sent these, and the trainee just while the book is signed (src/access.stet).
- A new reading is listed after the old ones, with its time and reason, and takes none of them away. A run is crossed out whole, and never changes after that (src/book_proofs.stet). Whoever opens the book is sent every reading of every run, in order (src/books.stet).
- A book opens only for its trainee and its surveyor. While every leg is finished the surveyor gets its result, and the trainee gets that just while it's signed. A list of books has all of the user's and no others, and gives the same results as opening them (src/access.stet, src/covers.stet).

For loops that share heights:
- Two loops are found to share heights exactly when two or more points match in name and height, and that holds both ways round (src/plan.stet). Names are compared by Stet's `unicode.name_key`, as they are within a loop.
- A surveyor who opens a book is sent all of that trainee's books for the surveyor's own loops that share heights with it, and no others. Each has its title and the time of its first signature. The form for issuing is sent the same for all trainees (src/access.stet). Picking out the chosen ones is only tested.
- A trainee is sent none of them, and their book doesn't depend on any other loop's heights. Nor does anything else that its surveyor is sent with it (src/secrecy.stet).

What stays hidden from a trainee whose book isn't signed, which includes one that has been sent back:
- What they're sent when they open it doesn't depend on the saved heights at all. A signed book depends on no other loop's (src/secrecy.stet).
- If their readings had been any other numbers, they'd be sent just the same, apart from the readings themselves. So they aren't sent the closing error, a rise, a height, a total or a hint of one (src/secrecy.stet). Nor does it decide whether an entry is refused (src/likeness.stet).
- The compiler checks which functions can read or compare the heights, work out a closing error or the rises and heights, or call `open_book` (src/main.stet).

The proofs end at the server's replies. They take Stet's store and sign-in on trust, and say nothing of timing, of the size of a surveyor's replies on the network, or of calls that panic. The two in src/secrecy.stet are about opening a book, and so about its cover in a list, and not about a query that's added later. Whoever can edit the server's data folder can alter a book.

## What's checked at run time
- That a loop has a height for each point, whenever a result is worked out, and one for its first point whenever the rises and heights are. It's proved that loops are saved that way today, but it isn't a rule for every mutation.
- That every leg was finished at each earlier signature, whenever that one's closing error is worked out. It's proved that no book is signed otherwise.
- The limits on a reading, a height, an allowance and each text, as a call arrives.

## What's only tested
- That no other call gives the heights away. Two scenes are played with two sets of heights, and compare every reply. One stops before the first signature, and the other after legs have been ordered again.
- That no other call tells a trainee or another surveyor whether loops share heights. A third scene is played both ways, and compares every reply.
- That a trainee can use no calls but those that src/access.tests lists. So a new query, which could add up their readings, fails the tests until someone lists it.
- The whole page. The scenes in src/pages read back its figures, tables and drawings, the names of change points, what the form offers, every reading of a book with 800 setups and 200 corrections, and that the widest rises and heights fit on a phone and on paper. One compares the screens of a good and a bad loop at each step until they're signed, so that the page doesn't add up the readings itself. Another gives a trainee awkward names and reasons, and checks that no reading is pushed out of sight.
- That a fair correction is taken, and the limit of 200 on corrections and fresh starts. Which entries a book takes is compared with a plain model.
- Which loops and issues are accepted, including that books only go to trainees and to nobody who wasn't chosen, and that an edit saves what was typed.
- The order of the lists, the list of loops, and the status and counts on a cover.
- Accounts and roles, including that a visitor can't get an account.
- That a legible name or title is taken, and that an illegible one is refused at its own field.
- That older data still works, with its uninvited trainee and its invisible reason (src/pages/old_store.tests), and that books from before change points have the same figures and gain their rises and heights (src/pages/store_before_runs.tests).
- That the server sends the largest books within a second (test/largest_books.py). Drawing them was only timed by hand, in Chromium: about 0.9 s for 800 setups and 200 corrections, and about 3.5 s if each of the 200 is a fresh start that crosses out 20 more setups.
- Stale screens, races, lost replies, crashes and restarts.

## Finding your way
src/book.stet is a book, share/runs.stet is a leg as it's shown, src/run_spec.stet defines a run for the proofs, src/report.stet works out its result, and src/levels.stet its rises and heights. src/state.stet has the tables, and src/routes.stet lists the files whose queries and mutations the page calls. The page starts at site/src/app.stet. Run `stet accept` after changing a saved type.

The page uses Stet's look, data tables, sortable list, dialogs, toasts, icons and MultiSelect. It leaves out tabs, so that a book reads and prints as one page, and `drafts.Autosave`, which would store a loop's heights on the device. The readings are a data table with rows of our own, since its `GroupedTable` folds groups away and draws only the rows in view. The two drawings are SVG of our own, since there's no part for charts.

## Putting it online
Stet's pages are experimental.

For a hosting service, run `stet release --verify --target x86_64-linux-gnu` and then `stet deploy docker`, which adds a Dockerfile and out/backup. Ship everything in out/, and give it these settings. `stet doc DEPLOY BACKUPS` has the rest.
- HOST=0.0.0.0 serves other machines, and PORT is 8080 by default. HOSTS lists the names that people call it by, separated by commas, such as notes.example.com or a router's nas.lan or nas.fritz.box. The server refuses any other, apart from an address or a local name such as localhost.
- STET_BEHIND_PROXY=https says that a proxy in front of it handles TLS. With no proxy, as on a local network, set it to `none`. Passwords and cookies then travel unencrypted.
- DATA is the folder that it saves in, which has to be on a disk that lasts. After the first start, set DATA_THERE=1, so that it won't start empty if that disk is missing. Back it up with `out/backup --from FOLDER --to NEW_FOLDER`, and never with cp. Do that before upgrading from a release without change points, which can't open a book that this one has written in.
- ADMIN_EMAIL and ADMIN_PASSWORD add an admin, and ADMIN_NAME is the name on the books that they issue, which needs a letter or a digit. Use an address that's yours, since its mail can reset the password. If no admin can sign in, a new address adds another.
- SMTP is the mail relay's HOST:PORT, without which nobody can be invited, and SMTP_LOGIN is user:password@HOST if it needs a login. MAIL_FROM is the sender's address, and SITE_URL is where a mail's links lead.
