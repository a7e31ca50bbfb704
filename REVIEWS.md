# Reviews

## 2027-01-09, at f5be718
One small bug. None was found in the game's rules, the scores, the secrets or who may do what.

### Bugs
1. **A mistyped address is counted as invited, though the server won't mail it.** Minor.
   - Input: paste `Tim, tim@example-.com` and `Uma, uma@example.com` into a class, on two lines. `a23@-example.com` does the same, and People's invitation form accepts such an address too.
   - Right answer: line 1 is bad, and nobody is added. No part of a domain can begin or end with a hyphen, and NOTES.md says that a line is bad without a valid address. `tim@example..com` is refused in that way.
   - What happened: the reply counts 2 as invited, and Tim is listed as "Invited", just as Uma is. Only Uma is mailed. The only sign is in the server's log: "no code was mailed to m0664…, because their name isn't an address that SMTP accepts".

### For the owner to decide
The first four are gaps that README.md or NOTES.md names. Each was seen, and could hurt someone.
1. **A first run with a delivery delay can lose a lot with no question.** This is the open question in NOTES.md, and it applies to both examples. In the flood, ordering 160 in each of weeks 1 to 8 loses 521 boxes and scores 479, and nothing is asked. In the ticket's Gloves, 100 in week 1 loses 30 unasked, and 400 is told "at least 300" and loses 330. The ticket wants every loss asked about, exactly, but that would give away the demand ahead, which SPEC.md forbids.
2. **Some scenarios give away another's demand with no twin warning.** Two instructors each opened one with the demand 11, 22, 33, 44, and neither was warned. Nor was one who opened that demand again with a fifth week added.
3. **Someone can read the demand as staff, and then play for points.** A trainee in week 2 was made an admin, read every week, was made a trainee again, and went on with the run. An instructor who is playing a colleague's unchanged example can read its demand by loading that example herself.
4. **Two classes with the same name and creator can't be told apart.** With two called "Spring", "Open to a class" and "Results for" each offer "Spring" twice. Picking the first opened the scenario to the newer one, and "Open to" then just said "Spring".
5. **Staff aren't told when an invitation can't be delivered.** If the relay refuses an address, or can't take one such as `émile@example.com`, only the log says so.
6. **On a phone, "Order anyway" can appear under the finger that pressed the order button.** At 390 by 800, with the button a little below the middle, a second tap 0.45 s later placed an order of 700. One within 0.3 s didn't.

### What was tried
All on the built server, with the page in Chromium, apart from the long outage, which was a scene.
- 141 random scenarios of up to 26 weeks, with figures up to the limits, played and rehearsed through a rewind. Each question, replay's table and final score agreed with a separate model, over 1,125 orders.
- Ordering: odd ways of writing a number, repeated and held Enter, a slow network, a ten-minute outage, a session that ends, another account signing in, ten tabs, and a phone.
- Writing: two editors at once, adding and removing weeks across a reload, a deletion or a start during an edit, typing during a save, jumping through the history, and signing out offline.
- Classes: 30 odd pastes, 3,000 members, sorting, searching, and both downloads with formulas, quotes and negative scores.
- The server: a visitor, a trainee and another instructor on 18 calls, racing choices and orders, a kill and restart, and a relay that defers or refuses mail. The page's scripts don't have the examples' text.
- The proofs: in a scratch copy, `stet prove` still passed with the gradebook's headings reversed, with the wrong price, reports and feedback on a trainee's screen, with no explanation in the results, and without the app's check that only an admin sets a role. README.md's "What's proved" is corrected to match.

Not tried: backups, `stet deploy`, timing as a way to learn a secret, and any other browser.

## 2027-01-09, second review, at fbd532b
This looked where the first didn't, and found one small bug, in the charts. The code hasn't changed since the first review, so its findings stand.

### Bugs
1. **The charts lose all their bars when printed, or in a high-contrast theme.** Minor.
   - Input: play the ticket's case 4 in Gloves, ordering nothing, rewinding to week 1, and then ordering 70, 60, 45 and 0. As the instructor, open that run and print it to a PDF with background graphics off, which is the default. Or view a run with forced colors on, as in a Windows contrast theme (emulated in Chromium).
   - Right answer: the charts as they usually are, with demand bars of 20, 35, 90 and 45, and shortages of 5, 90 and 45. SPEC.md has the instructor see both runs charted together, and the caption says to compare each line with "the top of the bar".
   - What happened: the lines and axes are drawn, but no bars, and no bar's swatch in a legend. "Ordered", "Ran short" and "Lost for lack of room" are empty grids, as if every week were 0, under headings such as "140 → 0". With forced colors, a trainee's chart for choosing a week has no Used, Short or Lost either, and the tile that they've picked looks like the others. The scores and tables are right. Printing with background graphics on has the bars, though the page break still cuts the main chart in two.

### For the owner to decide
The first two are gaps that README.md names. Each was seen, and could hurt someone.
1. **Changing a password on one device erases unsaved writing on another.** Jo typed a briefing, closed the browser, and changed her password elsewhere, with no warning. When she signed in again the form was empty, with "Your last change may not have been saved before you left". Without the change, the briefing came back.
2. **A disabled admin can get back in through an account that they invited.** Rex invited a second admin, who accepted. Disabling Rex reported nothing, and that account enabled him again. People doesn't say who invited whom, so looking through it, as README.md advises, may not find the account.
3. **Two trainees with the same name can't be told apart in a scenario's results.** Two called Maria Silva scored 1,000 and 726. The table, results.csv and the screen where feedback is written have no address, so a grade could go to the wrong one. Only a class's gradebook has addresses.
4. **The editor throws writing away at one click.** "Cancel", beside "Save as a draft", erased a new scenario with no question, and Back didn't restore it. "Remove the last week" does the same to that week's report. Sign out does ask first.
5. **"Keep mine" drops a colleague's changes to other weeks, unseen.** Ida changed week 2 while an admin saved a new week 3 and added a week 5. Her save was refused with "Weeks: This changed while you were editing", which doesn't say what changed. Keeping hers and saving undid both of the admin's changes.
6. **Disabling and then enabling an invitee ends their link, and staff aren't told.** People still says "invited". The link says that it's used or expired, "Get a new link" mails nothing, and nor does pasting them into a class. Inviting them again on People works.
7. **"Make admin" takes one click, with no question,** on every trainee's row. That trainee can then read every scenario's demand, and demote whoever clicked.
8. **An invitation doesn't say what it's for or who sent it.** It has the subject "You're invited", a link to choose a password, and advice to ignore it if it wasn't expected.

### What was tried
All on the built server, with the page in Chromium.
- Charts: read by eye against their tables, in light and dark, at 26 weeks, on a phone, printed and with forced colors. On a phone, scores overlap each other once they pass about nine digits.
- Five browser languages, with orders such as `1.000`, `1,000` and `١٢٣`. Each was read rightly or refused.
- Markup in names, titles, units, reports, explanations and feedback. A trainee's server-drawn pages, for hidden weeks. Back after signing out, a call from another site, and forms used before the script had loaded.
- Drafts across trainees, rehearsals, a deleted scenario and a choice made elsewhere. Two people giving feedback at once, a second Enter on the rewind's question, and a closing while it's up.
- Accounts: inviting again, promoting an invitee, two admins removing each other at once, a password reset, a new ADMIN_EMAIL on old data, and mail through a relay with four forms of SITE_URL.
- The data folder: each store file cut short, changed or removed, the folder linked or missing, and a second server on it. The server kept the run, refused to start, or logged that the journal had been cut.
- Size: 200 trainees with 20 finished scenarios of 26 weeks. The gradebook's query took 16 ms, and its answer was the same after a kill. While 200 played at once, four open tabs kept their typing, search and page, and the slowest timed order took 18 ms.
- Timing: over 6,000 reads of a trainee's screen, the median time was the same within 0.01 ms whether the weeks ahead needed 0 or 99,999.

Not tried: backups and the Docker image, since `stet deploy docker` needs a tool that this toolchain lacks, and any other browser. `stet release --verify --no-tests` built, but couldn't verify for a like reason. README.md's "What's proved" wasn't checked again.
