# Reviews

## 2027-01-09, at ee0b264

Three bugs, all on the page. I found no lost data, no wrong figure from the server, and no way for a trainee to get the heights from an unsigned book.

### What I tried
All of it was on the built server, by its calls and in Chromium. Phones were emulated.
- Calls by a visitor, another trainee, another surveyor, an admin, and someone demoted or disabled. Twenty copies of a setup at once, a repeat, legs out of range, odd due dates, and inviting an address again.
- 4,500 random entries in 30 books, against a model of my own: what's taken, each rise and height, the closing error, the count of readings, and what the trainee is sent.
- A kill while writing, which lost nothing, and a data file cut short, which stops the start with a message.
- Writing offline, twice, from a second device, and across a reload, a restart and an ended session. Two edits of one loop, a reload in the loop editor, and Back after signing out.
- Odd ways to type a number, seven browser languages, right-to-left names, widths from 320 to 1280 pixels, and printing to PDF.
- A book of 800 setups, and 304 trainees with about 4,600 books, whose list was sent in 50 ms.

### Bugs, worst first
1. **On a phone, the comparison cuts digits off a leg's difference, so +10 reads as +1.**
   - Input: a loop with MONUMENT-104 110.000, MANHOLE_MH12 111.250 and WAR_MEMORIAL 123.400, and a leg allowance of 3. Leg 1 is 2100/840, leg 2 is 6075/0 twice, and leg 3 is 0/6700 twice. Sign, and look at the result on a screen 390 pixels wide.
   - Right: the differences read +10, 0 and 0, with ±3, ±4 and ±4. SPEC.md says that signing reveals how each leg compares, and style.css that all five columns have to fit across a phone.
   - Seen: leg 1 reads "Out +1", with the cut falling cleanly between the digits. The other two differences and all three allowances are out of view. The table can be dragged sideways, but no scroll bar shows. At 320 pixels the same happens with the names BM1, Gate and Tower, so it doesn't take wide names.
2. **With Hebrew or Arabic names, a leg's arrow points from its end to its start.**
   - Input: a loop whose points are שער, מגדל and באר, in that order. Open its book as the trainee.
   - Right: leg 1's arrow points from שער to מגדל, as it does in the table of readings. NOTES.md allows names in any script.
   - Seen: the heading of the setup form has the arrow pointing at שער, so one screen gives the leg in both directions. The choice in "Order a leg again" is reversed too. With Arabic names, so are that heading and the whole route on the Loops screen. The labels of the two reading fields are right.
3. **A browser set to German, Spanish or Brazilian Portuguese refuses an ordinary height, whichever way it's typed.**
   - Input: with the language de-DE, es-ES or pt-BR, set out a loop with a height of 42.315. Then try 42,315.
   - Right: one of them is taken. NOTES.md says that heights are in meters to the millimeter, and the app itself writes this one as 42.315, in that same field when a loop is copied.
   - Seen: "That could be two numbers. Write 42315 or 42.3150.", and then "Write 42315 or 42,3150." Each such height has to be typed with a fourth decimal. Nothing wrong is saved.

### Known gaps, for the owner to decide
README.md or NOTES.md names each of these, and I saw each happen.
- **A trainee who is sent back can write the answer.** Tom signed with leg 1 out by +150, read its reference rise of +1250, and after the order wrote 2100/850 and closed at 0. The old run and both closing errors stay on the page, but the new run proves nothing about his measuring.
- **The warning about shared heights is easy to miss by accident.** There was none for the same marks retyped as "BM 1" and "The Gate", for the same loop with 100 m added to each height, or for a second surveyor's identical loop. Each gives away every rise.
- **A book whose surveyor is disabled can be signed, and then awaits review until they're back.** Not even an admin can open it.
- **Any surveyor can rename or uninvite another's trainee who hasn't accepted yet.** The blank book that was issued to them then shows the new name, or "A former invitee".
- **After 200 corrections and fresh starts, a slip can't be mended** until the book is signed and that leg is ordered again.
- **Trainees get no rises or heights until they sign,** which is still the open question in NOTES.md.
