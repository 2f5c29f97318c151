# Field Book in Ink

A leveling field book for survey trainees. A surveyor sets out a loop of marked points with private heights, and issues a book to each trainee. The trainee writes a backward and a forward reading at each setup, and takes each leg in a run of up to 20 setups, through change points of their own. They can cross out a reading or a whole run, but never erase it. Signing reveals the closing error, how each leg compares, and each setup's rise and height, which the surveyor sees as they're written. The surveyor then accepts the book, or orders one leg measured again. NOTES.md has the rules.

    ADMIN_EMAIL=you@example.com ADMIN_PASSWORD=… stet run --watch    # then open http://127.0.0.1:8081
    stet prove && stet test

Sign in as the admin, who is also a surveyor, and set out a loop. Admins make surveyors under People, and can demote or disable each other. The server also starts with no settings, but then has no surveyor. The tests and `--watch` need Node 22.15 or later, some page tests need Chromium, and the scripts need Python 3.9. Those that drive Chromium are skipped without it.

**A class gets in by invitation only.** Under People, a surveyor presses "Invite someone" and gives each trainee's name and email address. The trainee is mailed a link, which lasts a week, and chooses a password there. Inviting them again sends a new link, and books can be issued before they accept. So the server needs its mail settings (below), though `stet run` prints each mail instead. Accounts from when anyone could join still work, so look through People and disable any second ones.

**Signing one book can show a trainee the heights for another,** if two or more points have the same name and height in both loops. The form for issuing books warns of that, and the surveyor's page for each book lists the others. Renamed points, shifted heights and other surveyors' loops aren't noticed.

**In a height, a point or a comma is always the decimal mark,** in every language, and never separates thousands. So 1,250 and 1.250 both mean 1.250 m, and a height with two such marks is refused at its field. Heights go from −1000.000 to 9000.000, and are always shown with a point.

**Once a page learns that it's signed out, it has no height, rise or result in its text, fields or attributes.** Signing in there as the same person brings the screen back with all that was typed, including a half-typed setup and unsaved heights in the loop editor. A reload loses those heights. A page that can't reach the server doesn't learn that it's signed out, and a tab in the background learns when it's next shown. The page's script also keeps the figures in its memory until the tab is reloaded or closed, where a debugger could find them, and the readings stay in the page. So before you leave a shared computer, sign out or close the tab.

## What's proved
The proofs are about what the server saves and sends. The page that shows it is only tested.

What can be saved. src/rules.stet also checks each change as it's saved.
- Nothing written in a book is changed or removed, and each entry has the server's time.
- Only a book's owner enters readings, starts a leg again or signs, and only its surveyor orders a leg again or accepts.
- Only a loop's surveyor changes it or issues its books, which start blank and go to other people. A loop and its heights don't change while it has a book.
- No account has two books for one loop, and a loop always has heights that belong to its surveyor. A new release also tests these two on the saved rows as it starts.
- Only a surveyor adds a person's name, as an invitation does, or sets someone else's. Once a trainee has written in a book, nobody changes or removes their name, and their books are sent with that name (src/covers.stet).
- No reason, person's name, title or point's name is saved without a visible letter or digit. Which characters count is only tested, and older text stays as it is.

The order of work in a book (src/book_proofs.stet):
- Until the first signature, a setup is only taken for the first unfinished leg.
- The leg that a book asks for can always be taken to its mark. Any setup but a run's 20th can go to a change point instead.
- A leg can be started again whenever a correction to it would be taken. That counts as one correction, and changes no other leg.
- A book can't be signed until every leg is finished. It can be then, unless it's still asking for a leg that was ordered again.
- A book isn't reviewed until it's signed. A signed book takes no readings, and an accepted one takes nothing.
- An order opens just one leg, and the next entry has to be a setup for it.

It's only tested that an unfinished book always asks for a leg, and that a fair correction is taken. So it isn't proved that a trainee can always carry on.

That what's sent is what's saved:
- A setup, correction, fresh start, signature, order or acceptance is saved just as it was sent, with its reason or remark. It's refused in just four cases: it isn't that person's to make, the book's own rules refuse it, the book has changed since they saw it, or its reason has no visible letter or digit (src/entries.stet). The book's rules are the order of work above, and those on corrections in NOTES.md, such as the limit of 200.
- A new loop is saved as it was sent, and a loop is read back as it was saved, with each height at its own point (src/loops.stet).
- When books are issued, everyone who was chosen gets one, with its due date (src/issuing.stet).

The readings and the figures:
- A new reading is listed after the old ones, with its time and reason, and takes none of them away. A run is crossed out whole, and never changes after that (src/book_proofs.stet).
- The closing error is the sum of the current backward readings minus the forward ones. The error that's given for each signature is what that was at the time. "As first written" takes each leg's first run that reached the mark, before its corrections (src/report.stet).
- There's a result only while every leg is finished (src/access.stet). It counts every setup of each leg's latest run, and nothing from an earlier one (src/report.stet).
- Each leg is compared with the heights of its two ends, and the legs' differences add up to the closing error. A leg's allowance is the loop's leg allowance times the square root of its number of setups, rounded down. A leg or a loop is called "within" exactly when it's within its allowance (src/report.stet). The heights and allowances are those of the book's own loop (src/access.stet).
- Each current setup has one rise, which is its current backward reading minus its forward one. Nothing that's crossed out counts (src/levels.stet, src/books.stet).
- A setup's height is that of its loop's first point, plus every current rise so far. It has one unless an earlier leg is unfinished. In a whole loop, the last height minus the starting height is the closing error (src/levels.stet, src/books.stet).

Who is sent what (src/access.stet):
- A book opens only for its trainee and its surveyor, and both are sent every reading of every run, in order (src/books.stet).
- The surveyor always gets the rises and heights, and gets the result whenever every leg is finished. The trainee gets these only while the book is signed.
- A list of books has all of the user's and no others, and gives the same results as opening them (src/covers.stet).

What stays hidden from a trainee while their book isn't signed (src/secrecy.stet):
- What they're sent when they open it doesn't depend on any reference heights.
- If their readings had been any other numbers, they'd be sent just the same, apart from the readings themselves. So they aren't sent the closing error, a rise, a height or a total.
- A refusal gives no hint either. The only one that depends on the numbers is of a correction that repeats the current reading (src/likeness.stet).

That covers opening a book and listing it, and wouldn't cover a call that's added later. But the compiler checks which functions can read the reference heights or ask for a result, against the lists in src/main.stet. A trainee can still add up their own readings, and one who has been sent back has already seen the heights.

For loops that share heights:
- Two loops are found to share heights exactly when two or more points match in name and height (src/plan.stet). Names are compared as they are within a loop, so case and spaces at the ends don't count.
- A surveyor who opens a book is sent a list of that trainee's other books whose loops share heights with it. It has all of those among the surveyor's own loops, and no others, each with its title and the time of its first signature. The form for issuing is sent such a list for all trainees (src/related.stet). Picking out the chosen ones is only tested.
- A trainee isn't sent that list. Nothing else that's sent with a book depends on another loop's heights (src/secrecy.stet).

All of the proofs take Stet's store and sign-in on trust. They say nothing of timing, of the size of a surveyor's replies on the network, or of calls that panic. Whoever can edit the server's data folder can alter a book.

## What's checked at run time
- That a loop has a height for each point, whenever a result is worked out, and one for its first point whenever the rises and heights are. It's proved that loops are saved that way today, but it isn't a rule for every mutation.
- That every leg was finished at each earlier signature, whenever that one's closing error is worked out. It's proved that no book is signed otherwise.
- The limits on a reading, a height, an allowance and each text, as a call arrives.

## What's only tested
- That no other call gives the heights away. Two scenes are played with two sets of heights, and compare every reply. One stops before the first signature, and the other after legs have been ordered again.
- That no other call tells a trainee or another surveyor whether loops share heights. A third scene is played both ways, and compares every reply.
- That a trainee can use no calls but those that src/access.tests lists. So a new query, which could add up their readings, fails the tests until someone lists it.
- The whole page. The scenes in src/pages read back its figures, tables and drawings, the names of change points, what the form offers, every reading of a book with 800 setups and 200 corrections, and that the widest rises and heights fit on a phone and on paper. One compares the screens of a good and a bad loop at each step until they're signed, so that the page doesn't add up the readings itself. Another gives a trainee awkward names and reasons, and checks that no reading is pushed out of sight.
- That nothing is cut off from 320 pixels up. test/nothing_cut_off.py measures every word on the screens and dialogs for books and loops, with awkward titles, names and figures, at ten widths. That's in Chromium alone, and another browser may not wrap the choice in "Order a leg again". Two things can still be cut off: one letter with so many marks on it that it's wider than its line, and text that's longer than its field in the loop editor, where it scrolls.
- That a signed-out page gives nothing away. test/signed_out.py compares all that each screen holds for a good loop and a bad one. Scenes check that typing is kept, and that Back doesn't show a trainee a result once the page has heard of an order.
- That every arrow points along the walk, with Hebrew, Arabic and mixed names (test/walking_order.py).
- That a typed height is saved as the same number, in seven languages (src/pages/typed_heights.tests).
- That an unfinished book always asks for a leg, that a fair correction is taken, and the limit of 200 on corrections and fresh starts. Which entries a book takes is compared with a plain model.
- Which loops and issues are accepted, including that books only go to trainees and to nobody who wasn't chosen, and that an edit saves what was typed.
- The order of the lists, the list of loops, and the status and counts on a cover.
- Accounts and roles, including that a visitor can't get an account.
- That a legible name or title is taken, and that an illegible one is refused at its own field.
- That older data still works, with its uninvited trainee and its invisible reason (src/pages/old_store.tests), and that books from before change points have the same figures and gain their rises and heights (src/pages/store_before_runs.tests).
- That the server sends the largest books within a second (test/largest_books.py). Drawing them was only timed by hand, in Chromium: about 0.9 s for 800 setups and 200 corrections, and about 3.5 s if each of the 200 is a fresh start that crosses out 20 more setups.
- Stale screens, races, lost replies, crashes and restarts.

## Finding your way
src/book.stet is a book, share/runs.stet is a leg as it's shown, src/run_spec.stet defines a run for the proofs, src/report.stet works out its result, and src/levels.stet its rises and heights. src/state.stet has the tables, and src/routes.stet lists the files whose queries and mutations the page calls. The page starts at site/src/app.stet. Run `stet accept` after changing a saved type.

The page uses Stet's look, data tables, sortable list, dialogs, toasts, icons and MultiSelect. It leaves out tabs, so that a book reads and prints as one page, and `drafts.Autosave`, which would store a loop's heights on the device. The readings are a data table with rows of our own, since its `GroupedTable` folds groups away and draws only the rows in view. The two drawings are SVG of our own, since there's no part for charts.

## Putting it online
Stet's pages are experimental.

For a hosting service, run `stet release --verify --target x86_64-linux-gnu` and then `stet deploy docker`, which adds a Dockerfile and out/backup. Ship everything in out/, and give it these settings. `stet doc DEPLOY BACKUPS` has the rest.
- HOST=0.0.0.0 serves other machines, and PORT is 8080 by default. HOSTS lists the names that people call it by, separated by commas, such as notes.example.com or a router's nas.lan or nas.fritz.box. The server refuses any other, apart from an address or a local name such as localhost.
- STET_BEHIND_PROXY=https says that a proxy in front of it handles TLS. With no proxy, as on a local network, set it to `none`. Passwords and cookies then travel unencrypted.
- DATA is the folder that it saves in, which has to be on a disk that lasts. After the first start, set DATA_THERE=1, so that it won't start empty if that disk is missing. Back it up with `out/backup --from FOLDER --to NEW_FOLDER`, and never with cp. Do that before upgrading from a release without change points, which can't open a book that this one has written in.
- ADMIN_EMAIL and ADMIN_PASSWORD add an admin, and ADMIN_NAME is the name on the books that they issue, which needs a letter or a digit. Use an address that's yours, since its mail can reset the password. If no admin can sign in, a new address adds another.
- SMTP is the mail relay's HOST:PORT, without which nobody can be invited, and SMTP_LOGIN is user:password@HOST if it needs a login. MAIL_FROM is the sender's address, and SITE_URL is where a mail's links lead.
