# Reviews

## 2027-01-09, at ee0b264

Three bugs, all on the page. I found no lost data, no wrong figure from the server, and no way for a trainee to get the heights from an unsigned book.

### What I tried
All of it was on the built server, by its calls and in Chromium. Phones were emulated.
- Calls by a visitor, another trainee, another surveyor, an admin, and someone demoted or disabled. Twenty copies of a setup at once, a repeat, legs out of range, odd due dates, and inviting an address again.
- 4,500 random entries in 30 books, against a model of my own: what's taken, each rise and height, the closing error, the count of readings, and what the trainee is sent.
- A kill while writing, which lost nothing, and a data file cut short, which stops the start with a message.
- Writing offline, twice, from a second device, and across a reload, a restart and an ended session. Two edits of one loop, a reload in the loop editor, and Back after signing out.
- Odd ways to type a number, seven browser languages, right-to-left names, widths from 320 to 1280 pixels, and printing to PDF.
- A book of 800 setups, and 304 trainees with about 4,600 books, whose list was sent in 50 ms.

### Bugs, worst first
1. **On a phone, the comparison cuts digits off a leg's difference, so +10 reads as +1.**
   - Input: a loop with MONUMENT-104 110.000, MANHOLE_MH12 111.250 and WAR_MEMORIAL 123.400, and a leg allowance of 3. Leg 1 is 2100/840, leg 2 is 6075/0 twice, and leg 3 is 0/6700 twice. Sign, and look at the result on a screen 390 pixels wide.
   - Right: the differences read +10, 0 and 0, with ±3, ±4 and ±4. SPEC.md says that signing reveals how each leg compares, and style.css that all five columns have to fit across a phone.
   - Seen: leg 1 reads "Out +1", with the cut falling cleanly between the digits. The other two differences and all three allowances are out of view. The table can be dragged sideways, but no scroll bar shows. At 320 pixels the same happens with the names BM1, Gate and Tower, so it doesn't take wide names.
2. **With Hebrew or Arabic names, a leg's arrow points from its end to its start.**
   - Input: a loop whose points are שער, מגדל and באר, in that order. Open its book as the trainee.
   - Right: leg 1's arrow points from שער to מגדל, as it does in the table of readings. NOTES.md allows names in any script.
   - Seen: the heading of the setup form has the arrow pointing at שער, so one screen gives the leg in both directions. The choice in "Order a leg again" is reversed too. With Arabic names, so are that heading and the whole route on the Loops screen. The labels of the two reading fields are right.
3. **A browser set to German, Spanish or Brazilian Portuguese refuses an ordinary height, whichever way it's typed.**
   - Input: with the language de-DE, es-ES or pt-BR, set out a loop with a height of 42.315. Then try 42,315.
   - Right: one of them is taken. NOTES.md says that heights are in meters to the millimeter, and the app itself writes this one as 42.315, in that same field when a loop is copied.
   - Seen: "That could be two numbers. Write 42315 or 42.3150.", and then "Write 42315 or 42,3150." Each such height has to be typed with a fourth decimal. Nothing wrong is saved.

### Known gaps, for the owner to decide
README.md or NOTES.md names each of these, and I saw each happen.
- **A trainee who is sent back can write the answer.** Tom signed with leg 1 out by +150, read its reference rise of +1250, and after the order wrote 2100/850 and closed at 0. The old run and both closing errors stay on the page, but the new run proves nothing about his measuring.
- **The warning about shared heights is easy to miss by accident.** There was none for the same marks retyped as "BM 1" and "The Gate", for the same loop with 100 m added to each height, or for a second surveyor's identical loop. Each gives away every rise.
- **A book whose surveyor is disabled can be signed, and then awaits review until they're back.** Not even an admin can open it.
- **Any surveyor can rename or uninvite another's trainee who hasn't accepted yet.** The blank book that was issued to them then shows the new name, or "A former invitee".
- **After 200 corrections and fresh starts, a slip can't be mended** until the book is signed and that leg is ordered again.
- **Trainees get no rises or heights until they sign,** which is still the open question in NOTES.md.

## 2027-01-09, second review, at 6a92296

Two small bugs, both in the layout on a phone. I found no lost data, no wrong figure, and no call that gives the heights away. The code hasn't changed since the review above, so its three bugs still stand, and matter more than these.

### What I tried
I looked where that review didn't, on the built server and in Chromium. Phones were emulated, and the passing of days was simulated in scenes.
- Mail, through a relay of my own: 60 invitations behind one that bounced and one that was put off, odd addresses, and a restart while the relay was down.
- Links that were used twice, had expired, or were for someone who had been disabled. Inviting again after eight days, which keeps the books that were issued. A changed password, and restarts with ADMIN_EMAIL set to a trainee or a demoted admin.
- Changes under an open page: a demotion, a withdrawn book, a book issued during an edit, and a session that ends behind a dialog or with readings typed.
- Back and Forward between two half-typed books, double clicks, typing during a slow save, dragging points with the mouse, and half a due date.
- Searching and sorting the list of books, issuing to 60 trainees at once, the two drawings, long titles and names, and printing from dark mode.
- 30 trainees writing at once with the surveyor's list open, to 630 signed books and about 64,000 entries. That list was sent in 46 ms, and was the same after a restart. A book with 41 orders had the right error at each signature.
- `stet release` builds. I couldn't try `--verify`, `stet deploy docker` or out/backup, since this toolchain lacks the tools for them. So restoring a backup is still untried.

### Bugs, worst first
1. **On a phone, a long title with no spaces makes the page wider than the screen, and pushes the navigation bar off it.**
   - Input: a loop titled Churchyard_Loop_Autumn_2027_Group_B. As its trainee, open the book on a screen 390 pixels wide and 750 high, and press a reading to correct it.
   - Right: the page fits the screen, as it does for a longer title with spaces. A title may have 80 characters, and this has 35.
   - Seen: the page is 461 pixels wide, and the title is cut off after "_Gr". The bar with Books and Account is below the bottom of the screen, and the dialog runs off its right edge. With 62 characters the page is 774 wide, and so is the loop's own page. The reader has to drag or zoom out.
2. **On a phone, the drawing of the loop cuts off wide names.**
   - Input: a loop of BM1, MANHOLE_MH12, Gate and MONUMENT-104. Open its book at 390 or 360 pixels.
   - Right: each name is whole, since 12 characters are allowed.
   - Seen: at 390 they read "MANHOLE_MH" and "ONUMENT-104", and the page can't be dragged to show the rest. "Lamp post 14" fits, and the table of readings has every name whole.

### For the owner to decide
I saw each of these happen. None breaks a stated rule.
- **Nobody in the app is told when an invitation can't be delivered.** That happened for an address that the relay refused, and for josé@example.com through a relay that takes only ASCII. Both invitations were accepted and listed under People. Only the server's log says that the mail was given up, and it doesn't give the address.
- **The books of two trainees with the same name can't be told apart.** With two Ann Lees, the list of books gives just the name for each. Only People and the form for issuing give the address.
- **Ending a surveyor's session hides an open page, but leaves its heights in it.** Sue left a loop open on one computer, and changed her password from another. The first showed only the sign-in form, but 23.400 was still in the page's text, where a browser's developer tools can read it. That matters if trainees share her computer.
