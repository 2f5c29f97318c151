# Notes

## Rules that always hold
Who may do what:
1. A **trainee** sees only their own books. Only a book's owner enters readings in it, corrects them, starts a leg again or signs it.
2. A **surveyor** sees only their own loops and the books issued for them, and not while they've been made a trainee. Only a loop's surveyor issues its books, orders a leg again or accepts a book, and nobody takes that over. Surveyors can also invite and disable trainees.
3. An **admin** is a surveyor who also gives out roles. That shows them nobody else's heights or books.
4. A **visitor** sees nothing, and can't create an account. People join only by a surveyor's invitation.

Who sees the figures:

5. A book's *figures* are the reference heights, the line for its starting height, each setup's rise and height, and the *result*, which is the closing error, the comparison of each leg and the history's closing errors.
   - The surveyor sees them at every stage. There's a result only while every leg is finished, signed or not.
   - The trainee sees them only while the book is signed, so an order takes them away until the next signature. Meanwhile they get no subtotal either, and the heights never affect what they're offered or refused.
   - Nothing in the page, whether shown, hidden or in a tooltip, gives a figure to a trainee whose book is unsigned, or to someone whom it knows to be signed out.
6. Two loops of one surveyor *share heights* if two or more points have the same name and height in both, in any order. Case and spaces at the ends of a name don't count. Whenever a trainee has books for two such loops, the surveyor's page for each says so. It changes nothing that a trainee or another surveyor is sent.

What a book keeps:

7. Nothing written in a book is ever changed or removed, and every entry has the time at which the server took it. Every reading of every run stays visible to the trainee and the surveyor, even once it's crossed out.
8. Only current readings count. The closing error is exactly the sum of the backward ones minus the sum of the forward ones, taking each leg's latest run whole. A crossed-out reading never counts toward it, or toward a rise or a height. In a whole loop, it's also the last height minus the starting height.
9. A book can't be signed until every leg is finished, and a signed book takes no readings. An order comes only after a signature and opens just one leg, which has to be measured again before the next signature. Accepting a book is final.
10. A loop, with its heights and allowances, can't be changed or deleted while it has a book.
11. Nobody has two books for one loop, or a book for their own loop.
12. A book that has been written in keeps its trainee's name. No other name is fixed.

On the page:

13. On a screen 320 pixels wide or more, no figure, point's name or title is cut off.
14. A typed height means the same in every language.

## Other rules
Accounts:
- Inviting someone again before they've accepted sends them a new link.
- Admins can demote or disable each other, but nobody can change their own role or disable themselves.

Loops:
- A loop's points have different names, and neighboring points may differ by up to 100.000 m.
- A typed height may have the digits of any script, and the minus sign that the app writes. It's refused at its field if it has two decimal marks, a space inside it or a fourth decimal, even a 0. A height is always shown with a point.
- The loop editor doesn't keep typed heights on the device, so it asks before a link or a reload would lose unsaved work. A phone may not ask at a reload.
- A loop can be copied, to vary it or mend a height. The copy is a separate loop.

Issuing books:
- Books are issued only to trainees who aren't disabled, including those who are only invited. A book can be withdrawn only while it's blank, and stays until then even if its trainee's invitation is withdrawn.
- A due date can't be before the surveyor's today when it's set. The page checks that, and the server refuses only a date that has passed everywhere. It's shown with its year unless that's this year. A late book is marked overdue until its first signature, and can still be written in and signed.
- Sharing heights never stops a book from being issued. The form names each chosen trainee who has a book, at any stage, for a loop that shares heights with this one, and gives those loops' titles. While it names anyone, its button reads "Issue anyway".
- The surveyor's page for a book lists that trainee's books for loops that share heights with it, newest first. Each has its title, a link, and the time of its first signature or "not signed". If there are none, nothing is shown.

Measuring:
- A leg is measured by a *run* of setups. At each, the trainee writes both readings at once, and says whether the forward staff is on the leg's end mark, which *finishes* the leg, or on a change point. Change points have no reference height, and are numbered from 1 within each run.
- The form has the mark already chosen for a run's first setup. After a change point the trainee has to choose, even at the 20th setup, where only the mark is offered.
- The next setup is always for the first unfinished leg. A list's "2 of 3 legs" counts the finished ones, even if an earlier one has been started again.
- Any current reading can be corrected, whether or not its run is finished. A correction needs a reason, and has to differ from the reading that it replaces.
- Whenever a trainee may correct a leg's readings, they may instead start it again, with a reason. That *fresh start* crosses out its whole run and no other leg's, and counts as one correction.
- After an order, the old run stays current until the first new setup, which crosses all of it out. Until then it can't be corrected or started again.

The table of readings:
- It has a line for each setup, under its leg. A crossed-out run stays whole above its successor. A trainee's reason is in quotes, and only a run that an order replaced has a badge.
- A setup's *rise* is its backward reading minus its forward one. Its *height* is that of the point where its forward staff stood: the starting height, which is the first point's and is on a line above the first leg, plus every rise so far in the loop's order. It isn't reset at a mark or adjusted for the closing error, and has no limits.
- An unfinished leg's setups have both, and those of later legs have only a rise until it's finished. Without the figures the table has neither column, and says that signing adds them.

The result:
- An error that equals its allowance is within it. The closing allowance doesn't grow with the number of setups. A book that's outside its allowances can still be signed and accepted.
- "As first written" takes each leg's first run that reached the mark, before its corrections.
- The form for an order suggests the leg that's furthest outside its own allowance, or else nearest to it. Of two that tie, it suggests the earlier.

Words:
- The reason for a correction, a fresh start or an order, a person's name, a loop's title and a point's name each need a visible letter or digit, in any script. Any numeral counts, such as Ⅳ. Otherwise it's refused at its field, and nothing is saved. Remarks, instructions and descriptions may be anything.
- Whatever is already saved without such a letter or digit opens, and its books can be issued and finished. To save an edit or a copy of such a loop, the surveyor has to mend its title and names.
- A leg, a setup or a route is written from left to right in walking order, and each name reads in its own direction.
- Names and titles wrap. On a narrow screen, each row of a table becomes a card, apart from the readings.
- A drawing squeezes a name a little to fit, and otherwise leaves it out. The chart then numbers the legs in place of all its names, and gives only as many of its figures as stay apart.
