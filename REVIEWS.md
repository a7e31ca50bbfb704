# Reviews

## 2027-01-09, at f5be718
One small bug. None was found in the game's rules, the scores, the secrets or who may do what.

### Bugs
1. **A mistyped address is counted as invited, though the server won't mail it.** Minor.
   - Input: paste `Tim, tim@example-.com` and `Uma, uma@example.com` into a class, on two lines. `a23@-example.com` does the same, and People's invitation form accepts such an address too.
   - Right answer: line 1 is bad, and nobody is added. No part of a domain can begin or end with a hyphen, and NOTES.md says that a line is bad without a valid address. `tim@example..com` is refused in that way.
   - What happened: the reply counts 2 as invited, and Tim is listed as "Invited", just as Uma is. Only Uma is mailed. The only sign is in the server's log: "no code was mailed to m0664…, because their name isn't an address that SMTP accepts".

### For the owner to decide
The first four are gaps that README.md or NOTES.md names. Each was seen, and could hurt someone.
1. **A first run with a delivery delay can lose a lot with no question.** This is the open question in NOTES.md, and it applies to both examples. In the flood, ordering 160 in each of weeks 1 to 8 loses 521 boxes and scores 479, and nothing is asked. In the ticket's Gloves, 100 in week 1 loses 30 unasked, and 400 is told "at least 300" and loses 330. The ticket wants every loss asked about, exactly, but that would give away the demand ahead, which SPEC.md forbids.
2. **Some scenarios give away another's demand with no twin warning.** Two instructors each opened one with the demand 11, 22, 33, 44, and neither was warned. Nor was one who opened that demand again with a fifth week added.
3. **Someone can read the demand as staff, and then play for points.** A trainee in week 2 was made an admin, read every week, was made a trainee again, and went on with the run. An instructor who is playing a colleague's unchanged example can read its demand by loading that example herself.
4. **Two classes with the same name and creator can't be told apart.** With two called "Spring", "Open to a class" and "Results for" each offer "Spring" twice. Picking the first opened the scenario to the newer one, and "Open to" then just said "Spring".
5. **Staff aren't told when an invitation can't be delivered.** If the relay refuses an address, or can't take one such as `émile@example.com`, only the log says so.
6. **On a phone, "Order anyway" can appear under the finger that pressed the order button.** At 390 by 800, with the button a little below the middle, a second tap 0.45 s later placed an order of 700. One within 0.3 s didn't.

### What was tried
All on the built server, with the page in Chromium, apart from the long outage, which was a scene.
- 141 random scenarios of up to 26 weeks, with figures up to the limits, played and rehearsed through a rewind. Each question, replay's table and final score agreed with a separate model, over 1,125 orders.
- Ordering: odd ways of writing a number, repeated and held Enter, a slow network, a ten-minute outage, a session that ends, another account signing in, ten tabs, and a phone.
- Writing: two editors at once, adding and removing weeks across a reload, a deletion or a start during an edit, typing during a save, jumping through the history, and signing out offline.
- Classes: 30 odd pastes, 3,000 members, sorting, searching, and both downloads with formulas, quotes and negative scores.
- The server: a visitor, a trainee and another instructor on 18 calls, racing choices and orders, a kill and restart, and a relay that defers or refuses mail. The page's scripts don't have the examples' text.
- The proofs: in a scratch copy, `stet prove` still passed with the gradebook's headings reversed, with the wrong price, reports and feedback on a trainee's screen, with no explanation in the results, and without the app's check that only an admin sets a role. README.md's "What's proved" is corrected to match.

Not tried: backups, `stet deploy`, timing as a way to learn a secret, and any other browser.
