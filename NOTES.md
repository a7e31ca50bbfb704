# Notes

## Open questions
There are none.

## Rules that always hold

### Who may see and do what
- A visitor sees nothing but the sign-in form. Joining is by invitation.
- A scenario's author and the admins see its runs. They are said to *teach* it, the author for as long as they're staff.
- A trainee sees the open scenarios, and any closed one that they started. They have one run of each.
- An instructor writes scenarios, and invites, disables and enables trainees. In another instructor's scenario they are a trainee like any other.
- An admin teaches every scenario, and gives out roles.
- No waiting invitation makes anyone staff once the admin it rests on has been disabled or demoted.
- Only those who teach a scenario can see its draft or its hidden weeks, change it, or see its runs.
- Nobody plays for points in a scenario that they teach, or whose author they are. The author is whoever added it, and not someone who edited it.

### Supplies
- Stock never goes below zero.
- Stock never goes above the storage limit. The part of a delivery that doesn't fit is lost.
- An order arrives exactly the delivery delay after the week that it was placed in.
- Nothing appears or vanishes: what's left is what was there, plus what arrived, less what was lost or used.
- The hospital only runs short when the store is empty.

### Runs and the rewind
- Only a trainee can add to their own run, and only while the scenario is open.
- An order that has been placed is never changed or taken back, and a run is never deleted.
- A trainee rewinds at most once, and only after the last week of the first run.
- The rewind keeps the orders from before the chosen week, and the whole first run.
- The further back a trainee goes, the more points they lose.
- A scenario that somebody has started is never edited or deleted, so no result changes afterward.

### Secrets
- A trainee never sees the demand of a week that they haven't played, or the field report of a week that they haven't reached.
- A trainee never sees anyone else's run, score, explanation or feedback.
- Only someone who teaches the scenario writes feedback, and only on a finished run, so it can't give away the weeks ahead.
- A twin warning tells nobody anything about a scenario that they don't teach.
- After a sign-out, none of that person's unsaved writing is left in what the site stores in the browser.

## Other rules
- A week goes in this order: the trainee reads its field report and orders, the delivery that's due arrives, what doesn't fit is lost, and then the wards draw on the stock.
- Nothing is on the road when a scenario begins. Demand that isn't met isn't carried over.
- An order that would arrive after the last week is recorded, but has no effect on stock or points. The page says so beforehand.
- A trainee starts with the scenario's points, and loses some for each unit short and each unit lost. A score can go below zero.
- A rewind costs the scenario's price for each week that's replayed, counting the chosen week. The last week can be chosen too.
- A replay shows the demand of the weeks ahead, since the first run reached them all.
- A replay counts even if it's worse. The final score is the replay's, less the rewind's price.
- A trainee explains their choice as they make it, whether they rewind or keep the first run. Neither the choice nor the explanation can be changed.
- A scenario, an edit, an explanation or feedback that has been typed but not saved waits in that browser while its writer's session lasts. Signing out erases it, and so does another account signing in there.
- If there's any such writing, on any screen, Sign out first says that it will be lost, and can be cancelled. Otherwise it asks nothing. The same goes for "Sign in with it" after choosing a password, which signs out whoever is there.
- The instructor's closing note is shown to a trainee once they've finished.
- If a trainee starts a scenario while it's being edited, the edit can be saved as a copy. A copy is a draft, and belongs to whoever made it.
- Those who teach a scenario can rehearse it as a trainee would play it. A rehearsal is never saved.
- Closing a scenario pauses the runs that are under way, and reopening it lets them go on.
- Two scenarios are *twins* if they have the same number of weeks and the same demand in each, whatever else differs. Twins are allowed.
- Someone who teaches a scenario is warned when it's the twin of a built-in example, or of another scenario that they teach which is open or which anyone has started. The warning names each such twin, and says that trainees may learn the demand from it. Trainees never see it.
- That warning stands on the scenario's screen for as long as it's true. Opening or reopening the scenario shows it first, with the choice to open anyway or cancel. With no such twin, opening is one click.
- Staff are trusted not to play a scenario that they could once read, and not to keep a second account.
- Calls aren't limited, since every account is invited and can be disabled.
- An invitation can be withdrawn until it's accepted, which ends its link. An instructor can only withdraw a trainee's.
- An unaccepted invitation to be an instructor or an admin rests on the admin who last sent it or set its role. Disabling or demoting that admin withdraws it in the same step, and People tells whoever did so which invitations went. Restoring the admin doesn't restore them. Trainees' invitations and accepted accounts stay.
- An older invitation to be staff, whose sender isn't known, goes when any admin is disabled or demoted. Someone who has only been invited to be an admin doesn't count as one.
- A trainee who is disabled or made an admin keeps their runs, and can go on with them once that's undone.
- While a replay is under way, its totals are compared with the same weeks of the first run.
- A scenario has 2 to 26 weeks, and its delivery delay is shorter than that. Quantities are whole numbers up to 99,999.
