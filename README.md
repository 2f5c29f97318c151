# Field Book in Ink

This is a web app for teaching leveling. A surveyor sets out a loop of marked points with private heights, and issues a field book to each trainee. The trainee walks the loop and writes down a backward and a forward reading at each setup of the instrument. They can cross a reading out, but never erase it. Only when they sign do they learn the closing error, and how each leg compares with the surveyor's heights. The surveyor then accepts the book, or orders one leg measured again.

## Keeping a first book
Start the server from this folder. It saves in data/, and prints each mail in place of sending it.

    ADMIN_NAME=Sue ADMIN_EMAIL=sue@example.com ADMIN_PASSWORD='a long enough password' stet run

1. Open http://127.0.0.1:8080, and sign in as sue@example.com with that password. Sue is an admin, which is a surveyor who can also give out roles.
2. Under People, press "Invite someone", and invite Tom at tom@example.com. The server prints his link, which lasts a week.
3. Under Loops, press "Set out a loop". Call it Hill, with a closing allowance of 8 and a leg allowance of 3. Give it the points BM1 at 10.000, Gate at 11.250 and Tower at 23.400, and save it.
4. Press "Issue books", choose Tom, and press "Issue".
5. Open Tom's link in a private window, choose a password, and sign in as tom@example.com.
6. Open Hill, and write these five setups. For each, choose where the forward staff is, type both readings, and press "Write in ink". Two legs rise or fall by more than a staff's length, so they go through a change point.

   | The forward staff is on | Back (mm) | Forward (mm) |
   |-|-|-|
   | Gate | 2100 | 840 |
   | change point 1 | 6075 | 0 |
   | Tower | 6075 | 0 |
   | change point 1 | 0 | 6700 |
   | BM1 | 0 | 6700 |

7. Press "Sign the book", and then "Sign and see the result".

The backward readings add up to 14250 and the forward ones to 14240, so the closing error is **+10 mm**, and the book doesn't close within ±8 mm. The comparison shows that all of that came in on leg 1, which Sue can now order again.

A leg's own allowance is the loop's leg allowance times the square root of its number of setups, rounded down to whole millimeters. In a height, a point or a comma is always the decimal mark, so 1,250 and 1.250 both mean 1.250 m. NOTES.md has the other rules.

## Known limits
A loop has 2 to 40 points, with heights from −1000.000 to 9000.000 m. A leg takes up to 20 setups. A reading is a whole number of millimeters from 0 to 9999, so there are no inverted-staff readings. A book takes 200 corrections and fresh starts in all. After that it can still be finished and signed, but a slip can only be mended by ordering its leg again.

**A trainee can learn more than the app tells them.** They can add up their own readings. One who is sent back has seen the heights, and could write readings that fit them, though the old run and both closing errors stay on the page. Signing one book also gives away any other loop over the same marks, such as a copy. The surveyor is warned when two of their loops have two points with the same name and height, but not about renamed points, shifted heights or another surveyor's loops.

**Accounts need some care.** If a surveyor leaves or is disabled, their books can still be signed, but nobody else can open or review them. Until an invitation is accepted, any surveyor can withdraw it, or change its name by inviting that address again. An invitation that can't be delivered is only reported in the server's log, without the address. The list of books can't tell apart two trainees with the same name. Accounts from when anyone could join still work, so look through People and disable any second ones.

**Sign out or close the tab before you leave a shared computer.** When a session ends, the page takes out every height, rise and result, and signing in again as the same person brings back all that was typed. But the readings stay in the page, and its script keeps the figures in memory, where a debugger could find them. A tab in the background only learns of the end when it's next shown, and an offline one doesn't learn.

**The layout has only been checked in Chromium.** Another browser may not wrap the choice in "Order a leg again". One letter with scores of marks on it is cut off, and long text scrolls in the loop editor's fields. The largest books are slow to draw, from a fraction of a second for 800 setups to a few seconds if 200 fresh starts have each crossed out 20 more.

## What's proved
The proofs are about what the server saves and sends, for every input.

**A book can't be quietly altered.** Nothing written in it is changed or removed, and each entry is saved as it was sent, with the server's time. Only its owner measures and signs, and only its surveyor orders a leg again or accepts. Both are sent every reading of every run, and nobody else can open it. A loop and its heights are saved as they were sent, and don't change while it has a book. Nobody has two books for one loop, and a trainee's name is fixed once they've written in one. No new reason, name or title is saved without a visible letter or digit.

**The work goes in order.** Until the first signature, a setup is only taken for the first unfinished leg. A book can't be signed until every leg is finished, and isn't reviewed until it's signed. A signed book takes no readings, an order opens just one leg, and an accepted book takes nothing more.

**The figures are right.** The closing error is the sum of the current backward readings minus the forward ones, and nothing that's crossed out counts. Each leg is compared with its own loop's heights, and the legs' differences add up to the closing error. A leg or a loop is called "within" exactly when it's within its allowance. Each setup's rise and height follow from the current readings, and a whole loop's last height is off its first by the closing error.

**The figures stay hidden until the trainee signs.** What they're sent when they open an unsigned book doesn't depend on any reference height. It would be the same for any other readings too, apart from the readings themselves, so it holds no rise or total. Their list of books gives no result that opening one wouldn't. A surveyor is sent exactly those of a trainee's other books whose loops share heights, and the trainee is sent no such list.

The proofs take Stet's store and sign-in on trust, and say nothing of timing, of the size of a surveyor's replies or of calls that panic. Whoever can edit the data folder can alter a book. Three things are checked on every call instead: the limits on what's sent, that a loop has a height for each point, and that every leg was finished at each earlier signature.

## What's only tested
**The whole page is only tested.** Scenes read back its figures, tables and drawings. Scripts in Chromium check that no word is cut off from 320 pixels up, that every arrow points along the walk, and that no height, rise or result is hidden in a signed-out page, or in a trainee's before they sign.

**It's only tested that no other call gives the heights away,** or tells an outsider which loops share them. Scenes are played with two sets of heights, and compare every reply. A new call fails the tests until src/access.tests says that a trainee may use it.

**It isn't proved that a trainee can always carry on.** Tests check that an unfinished book always asks for a leg, and that a fair correction is taken up to the limit of 200. Which entries a book takes is also compared with a plain model.

Accounts and roles are only tested too. So are which loops and issues are accepted, which characters count as a letter or a digit, the order and counts of the lists, data from older releases, and races, lost replies and crashes. A script checks that the server sends the largest books within a second.

## Working on it
Run `stet prove` for the proofs, and `stet test --scripts` for the tests. They need Node 22.15 or later, Python 3.9 and Chromium. With the settings above, `stet run --watch` serves the app at http://127.0.0.1:8081 and takes each edit as you make it. AGENTS.md says where things are, and what to keep in mind.

The page uses Stet's look, data tables, sortable list, dialogs, toasts, icons and MultiSelect. It leaves out tabs, so that a book reads and prints as one page, and `drafts.Autosave`, which would store a loop's heights on the device. The readings are a data table with rows of our own, since its `GroupedTable` folds groups away and draws only the rows in view. The two drawings are SVG of our own, since there's no part for charts.

## Putting it online
Stet's pages are experimental, and nobody has yet tried `--verify`, the Dockerfile or restoring a backup for this app.

For a hosting service, run `stet release --verify --target x86_64-linux-gnu` and then `stet deploy docker`, which adds a Dockerfile and out/backup. Ship everything in out/, and give it these settings. `stet doc DEPLOY BACKUPS` has the rest.
- HOST=0.0.0.0 serves other machines, and PORT is 8080 by default. HOSTS lists the names that people call it by, separated by commas, such as notes.example.com or a router's nas.lan or nas.fritz.box. The server refuses any other, apart from an address or a local name such as localhost.
- STET_BEHIND_PROXY=https says that a proxy in front of it handles TLS. With no proxy, as on a local network, set it to `none`. Passwords and cookies then travel unencrypted.
- DATA is the folder that it saves in, which has to be on a disk that lasts. After the first start, set DATA_THERE=1, so that it won't start empty if that disk is missing. Back it up with `out/backup --from FOLDER --to NEW_FOLDER`, and never with cp. Do that before upgrading from a release without change points, which can't open a book that this one has written in.
- ADMIN_EMAIL and ADMIN_PASSWORD add an admin, and ADMIN_NAME is the name on the books that they issue, which needs a letter or a digit. Use an address that's yours, since its mail can reset the password. Without them a new server has no surveyor. If no admin can sign in, a new address adds another.
- SMTP is the mail relay's HOST:PORT, without which nobody can be invited, and SMTP_LOGIN is user:password@HOST if it needs a login. MAIL_FROM is the sender's address, and SITE_URL is where a mail's links lead.
