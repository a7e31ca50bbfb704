# Rewind the Supply Week

This is a web app for training field hospital logisticians. An instructor writes a *scenario*, which is an invented emergency with one supply, a storage limit, a delivery delay and a hidden demand for each week. A trainee plays it by placing an order every week, and loses points for whatever runs short or doesn't fit in the store.

Each time through the weeks is a *run*. After the first, the trainee may rewind once to the week they most regret and replay from there, paying more the further back they go. The instructor sees both runs charted together with the trainee's explanation, and can reply.

## Try it
You need Stet, and Node 22.15 or later. Start the server from this folder:

    ADMIN_EMAIL=you@example.com ADMIN_PASSWORD=choose-a-password stet run

1. Open http://127.0.0.1:8080, and sign in with that address and password.
2. Choose **Start from an example**, and then **Gloves in a flood**. It has ten weeks and starts at 1,000 points. A box short costs 2, a box lost costs 1, and a week rewound costs 20.
3. Press **Open to everyone**. You're warned that its demand is an example's, so press **Open anyway**.
4. Go to **People**, and invite Ann at ann@example.com as a trainee. With no mail settings, her link is printed in the terminal.
5. Open that link in a private window, choose a password, and sign in as Ann. Choose **Floods in the Maren Delta**, and press **Start week 1**.
6. Place the first run's orders from the table below. The wards go 319 boxes short, which leaves **362 points**.
7. Pick **Week 3**, write why, press **Rewind to week 3**, and confirm. Then place the replay's orders.

| Week | 1 | 2 | 3 | 4 | 5 | 6 | 7 | 8 | 9 | 10 |
|-|-|-|-|-|-|-|-|-|-|-|
| First run | 40 | 40 | 40 | 40 | 40 | 40 | 40 | 40 | 0 | 0 |
| Replay | | | 100 | 120 | 120 | 80 | 40 | 30 | 0 | 0 |

The replay goes only 59 boxes short, and scores 882. Rewinding eight weeks costs 160, so Ann's final score is **722**. Back in your own window, open the scenario and choose Ann to see both runs and give her feedback.

For a real course, write your own scenario, since anyone with this repository can read the examples' demand. **Rehearse** lets you try it. Under **Classes** you can invite a whole list of people, open scenarios just to them, and download their gradebook.

## What's proved
A scenario's author and the admins are said to *teach* it, and a class's creator and the admins to *run* that class. An author or a creator only counts while they're an instructor or an admin. `stet prove` shows the following for every input.

- **Stock and scores are right.** Stock stays between zero and the limit, and each order arrives exactly the delay later. A score is the starting points less the prices of shortages, losses and any rewind. A rewind changes no earlier week, and costs more the further back it goes.
- **A trainee and their instructor are sent the run as it's saved,** with those figures. A scenario's results list everyone who has started just once, with their own address and scores.
- **No call can rewrite a run,** or edit or delete a scenario that has been started. Only its trainee can add to a run, and only while the scenario is open to them.
- **Only the right people can make a change.** Changing a scenario or giving feedback takes someone who teaches it. Renaming or deleting a class, or enrolling anyone, takes someone who runs it.
- **A change is accepted just when the rules allow it, and is saved as it was sent.** That covers a trainee's moves, feedback, and changes to scenarios and classes, apart from pasting members and loading an example.
- **Secrets are kept.** A trainee's replies about scenarios don't depend on weeks that they haven't reached, or on anyone else's run or feedback. Someone who doesn't teach a scenario or run a class is refused its instructor's view, just as if it didn't exist. This covers only the calls that src/proofs/secrecy.stet and class_secrecy.stet name, and not how long they take or whether they crash.
- **Two warnings are worked out correctly.** The one before an order that won't fit never overstates the loss, and is exact in a replay. The one about twins (see Limits) names an example, or a scenario that you teach and that's open or has been started, just when its demand is the same.

The proofs trust Stet's store and sign-in, and go by the role that an account has. They don't cover reading the accounts, sending a reply, or data that another version of the app saved.

## What's only tested
`stet test` plays the real server and page on a simulated network, and `--scripts` also opens the built app in Chromium. No other browser is tried. These are tested, and not proved:

- The page shows the right figures, tables and charts, asks its questions, and keeps or erases unsaved writing. The example above is one of the tests.
- The right briefing, prices, reports, names and feedback come with a run's figures, and the warning before an order is given the scenario's true terms.
- The home screen's scores, the averages and the downloads are right. A class's results and its gradebook list the right people, and put each score in its place.
- Signing in, roles, invitations, mail and pasted lists of members work as they should.
- No route gives a secret away, and a call is saved just once through races, lost replies and crashes.
- Older data opens, the largest paste works, and the charts show in print and in forced colors.

Only `stet test --browser src/screen_tests` checks that the screens fit a phone, and that a double click can't place an order twice.

## Limits
- A trainee is only asked about an order if some of it is sure to be lost. In a first run with a delivery delay, an order within the storage limit may lose some with no question, since asking would give away the demand.
- On a phone, "Order anyway" can appear under the finger that has just ordered.
- *Twins* are scenarios with the same demand in every week, so a trainee can play one to read the other. Those who teach a scenario are warned of its twins, but not of near copies, or of twins that only someone else teaches.
- Unsaved writing is kept in the browser while the session lasts, which is up to 30 days, so sign out of a shared computer. Signing out erases it, and so does another account signing in there. Changing or resetting a password erases it on other devices.
- A restored draft's "Discard" and a class rename's Cancel don't ask first.
- After two people edit a scenario's weeks, "Keep mine" or "Use theirs" takes all the weeks from one side.
- Two classes with the same name and creator look the same in the menus.
- Whoever runs a class can enrol themselves, and then play what's open to it as any member can. That includes a colleague's scenario that an admin has opened to it.
- An invitation's mail doesn't say what it's for or who sent it.
- Nobody is told if a mail isn't delivered, and its invitee stays listed as invited. An address such as émile@example.com is accepted, but needs a relay with SMTPUTF8.
- Disabling an invitee ends their link, even once they're enabled again. Inviting them again works.
- Instructors and admins are trusted not to play a scenario that they could once read, and not to keep a second account. Any admin can demote or disable the others. The accounts that an admin invited stay once they're accepted, so look through People when one leaves.
- Calls aren't limited, since every account is invited and can be disabled.

## The code
The app is written in Stet. The game's rules are in share/, the server is in src/, and the page is in site/. AGENTS.md is the guide to changing them, SPEC.md is the brief, and NOTES.md has the rules in full.

The page uses Stet's look, data tables, tabs, menus, dialogs, toasts, tooltips and icons, and draws its own charts, since Stet has none. A few other parts didn't fit:
- The editor's weeks aren't data_table's grid, since a scenario is saved whole. Nor are they sortable, since each report has its place in the story.
- A scenario's classes aren't a MultiSelect, since each opening may need a warning first.
- Members are pasted into a textarea and not into chips, since bad lines go by their numbers.
- Withdrawn invitations aren't listed in a toast, which would cut a long list off.

## Putting it online
Stet's pages are experimental.

For a hosting service, run `stet release --verify --target x86_64-linux-gnu` and then `stet deploy docker`, which adds a Dockerfile and out/backup. Ship everything in out/, and give it these settings. `stet doc DEPLOY BACKUPS` has the rest.
- HOST=0.0.0.0 serves other machines, and PORT is 8080 by default. HOSTS lists the names that people call it by, separated by commas, such as notes.example.com or a router's nas.lan or nas.fritz.box. The server refuses any other, apart from an address or a local name such as localhost.
- STET_BEHIND_PROXY=https says that a proxy in front of it handles TLS. With no proxy, as on a local network, set it to `none`. Passwords and cookies then travel unencrypted.
- DATA is the folder that it saves in, which has to be on a disk that lasts. After the first start, set DATA_THERE=1, so that it won't start empty if that disk is missing. Back it up with `out/backup --from FOLDER --to NEW_FOLDER`, and never with cp.
- ADMIN_EMAIL and ADMIN_PASSWORD add an admin. Use an address that's yours, since its mail can reset the password. If no admin can sign in, a new address adds another.
- SMTP is the mail relay's HOST:PORT, and SMTP_LOGIN is user:password@HOST if it needs a login. MAIL_FROM is the sender's address, and SITE_URL is where a mail's links lead.
