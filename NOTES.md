# Notes

## Rules that always hold
Who may do what:
- A **trainee** sees only their own books. They enter readings, correct them, start a leg again and sign.
- A **surveyor** sees only their own loops and the books issued for them, with every crossed-out reading. They set out loops, issue books, order a leg measured again and accept a book. They can also invite and disable trainees.
- An **admin** is a surveyor who also gives out roles. That shows them nobody else's heights or books.
- A **visitor** sees nothing, and can't create an account. People join only by a surveyor's invitation, and those who joined by themselves earlier keep their accounts.

What can't go wrong:
1. The closing error is exactly the sum of the current backward readings minus the sum of the current forward ones.
2. Nothing written in a book is ever changed or removed. A correction leaves the old reading visible, crossed out, and every reading of every run stays visible to the trainee and the surveyor.
3. Only a book's owner enters readings in it, starts a leg again or signs it. Only its surveyor orders a leg again or accepts it.
4. Every entry has the time at which the server took it.
5. A trainee isn't shown the reference heights, the comparison with them or the closing error unless their book is signed. They may add up their own readings, but while it's unsigned the app gives them no rise, height or subtotal, and the heights never affect what they're offered or refused. A trainee who is sent back has seen the result, which is accepted, and it stays hidden until they sign again.
6. A book can't be signed until every leg is finished.
7. A signed book takes no readings. A leg is ordered again only after signing. An order opens just the one leg, which has to be measured again before the book is signed again.
8. A loop, with its heights and allowances, can't change once it has a book.
9. Nobody has two books for one loop, or a book for their own loop.
10. No other surveyor takes over a loop. If its surveyor leaves, its books can still be finished and signed, but not reviewed.
11. A book that has been written in keeps its trainee's name, and that's the only name that's fixed. Inviting someone again before they've accepted may still change theirs.
12. Whenever one trainee has books for two of a surveyor's loops that share heights, the surveyor's page for each book says so. Two loops of one surveyor *share heights* if two or more points have the same name and the same height in both, in any order. Names are compared as they are within a loop, so case and spaces at the ends don't count.
13. Whether loops share heights changes nothing that a trainee or another surveyor is sent.
14. A result counts each leg by exactly one finished run, its latest. It never counts part of a run, or mixes two. So there's a result only while every leg is finished, for the surveyor too.
15. In a whole loop, the last height on the page of readings minus the starting height is exactly the closing error.
16. A crossed-out reading never counts toward a rise or a height.
17. On a screen 320 pixels wide or more, no figure, point's name or title is cut off.
18. Nothing in the page, whether shown, hidden or in a tooltip, gives a height, rise or result to someone whom it knows to be signed out, or to a trainee whose book is unsigned.
19. A typed height means the same in every language.

## Other rules
- A loop has 2 to 40 points with different names, and its last leg returns to the first point.
- The loop editor doesn't keep typed heights on the device, so it asks before a link or a reload would lose unsaved work. A phone may not ask at a reload.
- A typed height may have the digits of any script, and the minus sign that the app writes. A space inside it is refused, and so is a fourth decimal that isn't 0.
- A leg, a setup or a route is written from left to right in walking order, and each name reads in its own direction.
- Names and titles wrap. On a narrow screen, each row of a table becomes a card, apart from the readings.
- A drawing squeezes a name a little to fit, and otherwise leaves it out. The chart then numbers the legs in place of all its names, and gives only as many of its figures as stay apart.
- A reading is a whole number of millimeters from 0 to 9,999, so there are no inverted-staff readings. Heights are in meters, to the millimeter, and neighboring points may differ by up to 100.000 m.
- A leg is measured by a *run* of 1 to 20 setups. At each, the trainee says whether the forward staff is on the leg's end mark, which *finishes* the leg, or on a change point. The 20th can only go to the mark.
- The form has the mark already chosen for a run's first setup. After a change point the trainee has to choose, even at the 20th, where only the mark is offered.
- Change points have no reference height, and are numbered from 1 within each run.
- The next setup is always for the first unfinished leg, and has both readings at once. A list's "2 of 3 legs" counts the finished ones, even if an earlier one has been started again.
- Any current reading can be corrected, whether or not its run is finished.
- Whenever a trainee may correct a leg's readings, they may instead start it again, with a reason. That *fresh start* crosses out its whole run and no other leg's, and counts as one correction.
- After an order, the old run stays current until the first new setup, which crosses all of it out. Until then it can't be corrected or started again.
- A leg's allowance is the loop's leg allowance times the square root of the number of setups in its current run, rounded down to whole millimeters. The closing allowance doesn't grow. The form for an order suggests the leg that's furthest outside its own allowance, or else nearest to it.
- "As first written" takes each leg's first run that reached the mark, before its corrections.
- The reason for a correction or a fresh start, an order's reason, a person's name, a loop's title and a point's name each need a visible letter or digit, in any script. Any numeral counts, such as Ⅳ. Otherwise it's refused at its field, and nothing is saved. Remarks, instructions and descriptions may be anything.
- What was saved without such a letter or digit still opens, and its books can be issued and finished. To save an edit or a copy of such a loop, the surveyor has to mend its title and names.
- A correction needs a reason, and has to differ from the reading that it replaces. A book takes 200 corrections and fresh starts in all, and can still be finished and signed after that.
- The table of readings has a line for each setup, under its leg. A crossed-out run stays whole above its successor. A trainee's reason is in quotes, and only a run that an order replaced has a badge.
- The table also gives each current setup's *rise*, its current backward reading minus its forward one, and the *height* of the point where its forward staff stood. That's the first point's reference height, which is on a line above the first leg, plus every current rise so far in the loop's order. It isn't reset at a mark or adjusted for the closing error, and has no limits.
- A crossed-out run has no rises or heights. An unfinished leg's setups have both, and those of later legs have only a rise until it's finished.
- The surveyor sees the rises, the heights and the starting line at every stage. A trainee sees them only while the book is signed, so an order takes them away again. Until then their table has neither column, and says that signing adds them.
- An error that equals its allowance is within it. A book that's outside its allowances can still be signed and accepted.
- The surveyor sees the result whenever every leg is finished, even before it's signed. The history's closing errors are part of the result, so they go when it does.
- Accepting a book is final.
- A loop that has books can be copied, to vary it or mend a height. The copy is a separate loop, so a trainee who has signed for the original knows its heights.
- Sharing heights never stops a book from being issued. The form names each chosen trainee who has a book, at any stage, for a loop that shares heights with this one, and gives those loops' titles. While it names anyone, its button reads "Issue anyway".
- The surveyor's page for a book lists that trainee's books for loops that share heights with it, newest first. Each has its title, a link, and the time of its first signature or "not signed". If there are none, nothing is shown.
- Books are issued only to trainees who aren't disabled, including those who are only invited. If the invitation is withdrawn, the blank book stays until its surveyor withdraws it. A book can be withdrawn only while it's blank, and a loop can be deleted only while it has no books.
- A due date can't be before the surveyor's today when it's set. The page checks that, and the server refuses only a date that has passed everywhere. It's shown with its year unless that's this year. It's a reminder, and a late book can still be written in and signed.
- A surveyor who is made a trainee can't see their loops or those loops' books until they're a surveyor again.
