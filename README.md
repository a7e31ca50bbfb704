# Rewind the Supply Week

A training exercise for field hospital logisticians. An instructor writes an emergency for one supply, with a storage limit, a delivery delay and hidden weekly demand. Trainees order week by week, and at the end may rewind once to the week they most regret, paying more the further back they go. The instructor sees both runs charted together with the trainee's explanation, and can reply.

It's a web page and its server, written in Stet. SPEC.md is the brief, and NOTES.md has the rules.

## Starting it
You need Stet, and Node 22.15 or later.

    ADMIN_EMAIL=you@example.com ADMIN_PASSWORD=choose-a-password stet run --watch

1. Open http://127.0.0.1:8081, and sign in with those details.
2. Choose **Start from an example**, or write a scenario. **Rehearse** lets you play it at once.
3. Under **Classes**, create a class and paste its names and addresses, which invites whoever is new. **People** invites one person at a time, and staff. With no mail settings, each invitation's link is printed in the terminal.
4. On the scenario's screen, press **Open to a class** or **Open to everyone**. Either first warns you if the demand is still an example's.
5. Narrow the scenario's results to the class to see who hasn't started. The class's **Gradebook** has all its scenarios.

The server also starts with no settings, but nobody can sign in until there's an admin. Any admin can demote or disable the others. The two examples' demand is in this repository and is the same for every instructor, so change it if your trainees might have seen it.

## Limits
- **An order that won't fit** is asked about first, but only if the loss is certain from what the trainee has seen. In a first run with a delivery delay, that means an order over the storage limit, and they're usually told "at least" how much. A smaller one may lose some with no question, since asking would give away the demand ahead.
- **Unsaved writing** is kept in the browser while the session lasts, which is up to 30 days. Signing out erases it, and so does another account signing in there. Once the session has expired, it may be lost. Closing the browser isn't signing out, so sign out of a shared computer.
- **Staff aren't told if a mail isn't delivered.** An address that the site itself won't mail is refused. But whether the relay will deliver to one can't be known beforehand, so that person is still listed as invited, and at most the server's log says otherwise. That includes an address such as émile@example.com, if the relay lacks SMTPUTF8. An older invitation at an address that the site won't mail stays on People until it's deleted.
- **Twins** are scenarios with the same demand in every week, so that a trainee can play one to read the other. Those who teach a scenario are warned of its twins, but may open it anyway. Near copies aren't noticed, nor are twins that only someone else teaches.
- **Staff are trusted** not to play a scenario that they could once read, and not to keep a second account. An invitation that was accepted before its sender was removed is an ordinary account, so look through People when an admin leaves.
- **Whoever runs a class can enrol themselves,** and then sees what's open to it as any member does. That includes a colleague's scenario that an admin has opened to the class.
- **Calls aren't limited,** since every account is invited and can be disabled.

## What's proved
`stet prove` shows these for every input, with four gaps that they all share:
- They take Stet's store and sign-in on trust.
- They go by the role that an account has. Who can give out a role is only tested.
- For a query that reads the accounts, as the results and an instructor's view of a run do, they begin once it has read them.
- They end at the figures and the server's replies. Sending those and drawing them are only tested.

To *teach* a scenario is to be its author or an admin, and to *run* a class is to be its creator or an admin. An author or a creator only counts while they're staff.

**Runs and scores** (share/ledger.stet, progress.stet, score.stet and src/results.stet)
- Stock stays between zero and the storage limit in both runs. Only the part of a delivery that doesn't fit is lost, and the wards only go short when the store is empty.
- Each week of both runs has the scenario's demand and the trainee's order, and each order arrives exactly the delay later. A replay has the first run's earlier orders, and then the new ones.
- Each run's points are the starting points, less the prices of its shortages and losses. A replay also pays for its rewind, which costs more for each week further back.
- There's a final score just when the trainee has finished. It's the replay's if they rewound, and otherwise the first run's.
- A rewind changes no figure of an earlier week, and repeating the same orders always loses points.
- No orders beat the score for perfect foresight. That the debrief shows that score is only tested.
- A trainee and their instructor are both sent the run as it's saved, with all of those figures and the explanation, and the instructor also gets that trainee's address. Working that out never crashes on a run that fits its scenario. That the right briefing, limits, prices, reports and feedback come with it is only tested, and so are the scores on a trainee's home screen.
- A scenario's results list each trainee who has started just once, with their own address and those same scores, and nobody else. The names and explanations beside the scores are only tested.
- A member's scores are worked out correctly for a class's results and its gradebook too. Who and what those list, the addresses of those who haven't started, and that each score lands in the right row and column, are only tested.

**The question before an order** (share/overflow.stet)
- Nobody is asked about an order that would all fit or would arrive after the last week, whatever the weeks ahead bring.
- The question has the week of arrival, an amount, and that amount's price. The amount is just what the table will show under Lost. If it says "at least", the table will show that much or more.
- In a replay, or with no delivery delay, every loss is asked about, with its exact amount. In a first run with a delay, an order that arrives in time and is over the storage limit is asked about. A smaller one may lose some with no question (see Limits).
- That's proved of the calculation, given the scenario's true limit, delay and price. That the page is given those, its wording, and its waiting for the answer are only tested.

**What's saved** (src/rules.stet, saving.stet, staff_saving.stet and class_saving.stet)
- No call can rewrite a run. Orders are only added, and only by their trainee, in a scenario that they don't teach and that's open to everyone or to a class that they're in. There's one choice, after the last week, and it leaves the first run as it was.
- A trainee's start, order or choice is accepted just when the scenario is open to them and the game's rules allow that move. It's saved as they sent it, and changes nothing else.
- When those who teach a scenario edit, open, close or delete it, or give feedback, that's accepted just when the rules allow it and what they saw hasn't changed. It's saved as they sent it, and changes nothing else, so an edit never opens a scenario and feedback goes only to the trainee it's for. A new scenario is saved as a draft. Loading an example is only tested.
- Only those who run a class can rename it, delete it or enrol anyone in it. Opening or closing a scenario for one class takes someone who also teaches the scenario, and affects no other class. Closing it altogether closes it to them all.
- Creating, renaming or deleting a class, or removing a member, is accepted just when the rules allow it, and is saved as they sent it. A rename or a deletion also needs the name that they saw to be unchanged. A deleted class loses its members and its openings, and no run or feedback changes. What a paste does is only tested.
- Only those who teach a scenario can change it, or give feedback, which has to be on a finished run. Once it has been started, nobody can edit or delete it. Only staff can set someone else's name.
- The rules about what may change are also checked at every save. Nothing checks data that another version of the app saved.

**Twins** (src/twins.stet)
- A twin warning names a built-in example just when that has the same demand in every week.
- It names another scenario that the user teaches just when that has the same demand, and trainees could have seen it: it's open, to everyone or to any class, or has been started.
- Showing the warning, and asking before a scenario is opened, are only tested.

**Secrets** (src/secrecy.stet and class_secrecy.stet)
- A trainee's screen for a scenario, their list of scenarios, and the answer to each start, order or choice don't depend on:
  - the demand or the reports that they haven't reached, which before they start is all of them;
  - the closing note, until they've finished;
  - anyone else's run or feedback;
  - any class's name or other members, or whom else a scenario is open to;
  - a scenario that isn't open to them and that they haven't started, or whether there is one.
- Someone who doesn't teach a scenario can't open the instructor's view of it, change it or review its runs, and is refused just as if it didn't exist. It's never in their list of the scenarios that they teach.
- A twin warning doesn't depend on any scenario that the user doesn't teach, on its runs, or on whether it exists.
- Someone who doesn't run a class can't read it, its members or its gradebook, narrow results to it or open a scenario to it, and is refused just as if it didn't exist. It's never in their list of classes, and a scenario's screen only says how many such classes it's open to. That a paste is refused in the same words is only tested.
- A gradebook doesn't depend on any scenario that the user doesn't teach, on its runs, or on whether it was opened to the class.
- These cover only the calls that those two files name. They leave out accounts, adding a scenario or a class, and whatever else an instructor is sent about their own scenarios and classes. They say nothing of how long a call takes, or of one that crashes. Nor do they cover what someone learned in an earlier role, from a second account, or from another scenario with the same demand (see Limits).

## What's only tested
`stet test` runs the real server and page on a simulated network, and `--scripts` also opens the built app in Chromium.

- Secrets on every route, by playing a scene with and without each secret and comparing the replies and refusals. That's done before a trainee starts, in their first run, while they choose and in a replay, and for a class's name, its members and the scenarios that are open to it, and a classmate's address. Timing isn't compared.
- Everything that the page shows. Its figures, tables and charts are read back, and compared with answers worked out by hand.
- That a call is saved once, through races, stale screens, lost replies and crashes.
- That an order which is asked about waits for "Order anyway", and that a second Enter, another tab or a closing can't place it. That "at least" gives the least that any demand could lose is compared with a model. A double click is only checked by `stet test --browser src/overflow_question.tests`.
- That the results, their search, their download and a run's screen put each address with the right score and feedback, whatever the trainees are called.
- That the editor asks just when Cancel or removing a week would lose writing, which is compared with a model, and that People asks just when a role is raised. Declining changes nothing.
- That the charts and the picked tile show in print and in forced colors, and that no chart is split between pages. test/chart_looks.mjs reads Chromium's pixels and PDFs. No other browser is tried.
- That unsaved writing survives a reload, another screen or a week away, and that an edit can be saved as a copy once a trainee has started.
- That a sign-out warns of unsaved writing, and that it or another account's sign-in erases that. test/shared_browser.mjs searches a real browser's storage for it.
- Reading a paste, and who is invited, enrolled and mailed. That a withdrawn invitation leaves its classes, and that otherwise only those who run a class remove its members, is also checked at every save.
- That whoever is invited is mailed, on generated addresses. Every save is also checked for a new invitation that the site won't mail. test/old_invitation.mjs deletes one from older data.
- Who is in narrowed results and in a gradebook, and the gradebook's columns. They're compared with a model, after any order of enrolling, opening and playing.
- That data from before there were classes opens as it should (test/upgrade.mjs), and that the largest paste works (test/largest_class.mjs).
- That the screens and the question before an order fit a phone, and keep Short and Left in view, which only `stet test --browser src/layout.tests` checks.
- The class's averages, and the score for steady orders.
- Accounts: signing in, roles, disabling, and sending or withdrawing an invitation.
- That an admin's waiting invitations to staff go when they're disabled or demoted. It's compared with a model, and tried in races and crashes. Every save is also checked for an invitation that has outlasted the admin it's known to rest on.

## The code
- share/ has the game's rules, which the server and a rehearsal both use. Start with plan, ledger and run.stet.
- src/ is the server. state.stet has what's saved, and access.stet says who may see it. results, twins and the files named for saving or secrecy are proofs, which never run. The tests of the screens are here too, since they start the server.
- site/src/ is the page, which starts in app.stet.

The page uses Stet's look, data tables, tabs, menus, dialogs, toasts, tooltips and icons. Stet has no chart, so week_chart.stet draws them. The editor's weeks are plain fields and not data_table's grid, since the grid saves cell by cell and a scenario is checked and saved whole. They aren't sortable either, as each report is written for its place in the story. People lists withdrawn invitations in the admin's row, since a toast cuts a long list off. A scenario's classes aren't a combobox's MultiSelect, since each opening is a decision of its own that may need a twin warning first. Members are pasted into a plain textarea and not into chips, since bad lines go by their numbers and the text has to stay.

After changing a saved type, run `stet accept`.

## Putting it online
Stet's pages are experimental.

For a hosting service, run `stet release --verify --target x86_64-linux-gnu` and then `stet deploy docker`, which adds a Dockerfile and out/backup. Ship everything in out/, and give it these settings. `stet doc DEPLOY BACKUPS` has the rest.
- HOST=0.0.0.0 serves other machines, and PORT is 8080 by default. HOSTS lists the names that people call it by, separated by commas, such as notes.example.com or a router's nas.lan or nas.fritz.box. The server refuses any other, apart from an address or a local name such as localhost.
- STET_BEHIND_PROXY=https says that a proxy in front of it handles TLS. With no proxy, as on a local network, set it to `none`. Passwords and cookies then travel unencrypted.
- DATA is the folder that it saves in, which has to be on a disk that lasts. After the first start, set DATA_THERE=1, so that it won't start empty if that disk is missing. Back it up with `out/backup --from FOLDER --to NEW_FOLDER`, and never with cp.
- ADMIN_EMAIL and ADMIN_PASSWORD add an admin. Use an address that's yours, since its mail can reset the password. If no admin can sign in, a new address adds another.
- SMTP is the mail relay's HOST:PORT, and SMTP_LOGIN is user:password@HOST if it needs a login. MAIL_FROM is the sender's address, and SITE_URL is where a mail's links lead.
