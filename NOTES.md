# Notes

## Open questions
None.

## Rules that always hold

### Who may see and do what
- A visitor sees nothing but the sign-in form. Joining is by invitation.
- A scenario's author and the admins see its runs. They are said to *teach* it, the author for as long as they're staff.
- A scenario is *open to* a person while it's open to everyone, or to a class that they're now in. Otherwise it's closed for them.
- A trainee sees the scenarios that are open to them, and any other that they started. They have one run of each, however many classes they're in.
- Staff can create a class. Its creator, for as long as they're staff, and the admins *run* it. Only they can rename or delete it, change its members, or narrow results to it.
- Opening or closing a scenario for a class takes someone who teaches the scenario and runs the class. Anyone who teaches it can close it altogether.
- An instructor writes scenarios, and invites, disables and enables trainees. In another instructor's scenario they are a trainee like any other.
- An admin teaches every scenario, and gives out roles.
- Nobody is newly invited at an address that the site itself won't mail.
- No waiting invitation makes anyone staff once the admin it rests on has been disabled or demoted.
- Only those who teach a scenario can see its draft or its hidden weeks, change it, or see its runs.
- Nobody plays for points in a scenario that they teach, or whose author they are. The author is whoever added it, and not someone who edited it.

### Questions
- Declining a question changes nothing, neither what's saved nor what has been typed.

### Supplies
- Stock never goes below zero.
- Stock never goes above the storage limit. The part of a delivery that doesn't fit is lost.
- An order arrives exactly the delivery delay after the week that it was placed in.
- Nothing appears or vanishes: what's left is what was there, plus what arrived, less what was lost or used.
- The hospital only runs short when the store is empty.

### Runs and the rewind
- Only a trainee can start or add to their own run, and only while the scenario is open to them.
- An order that has been placed is never changed or taken back, and a run is never deleted. Removing a member or deleting a class keeps every account, run and feedback.
- While a trainee is being asked about an order, nothing is saved or played. "Order anyway" places that quantity, once, for the week that they were asked about, or else nothing.
- Nobody is asked about an order that would all fit.
- A trainee rewinds at most once, and only after the last week of the first run.
- The rewind keeps the orders from before the chosen week, and the whole first run.
- The further back a trainee goes, the more points they lose.
- A scenario that somebody has started is never edited or deleted, so no result changes afterward.

### Secrets
- A trainee never sees the demand of a week that they haven't played, or the field report of a week that they haven't reached.
- Whether a trainee is asked about an order, and what they're told, never depend on the demand of a week that they haven't played.
- A trainee never sees anyone else's address, run, score, explanation or feedback.
- Only someone who teaches the scenario writes feedback, and only on a finished run, so it can't give away the weeks ahead.
- Someone who has no run of a scenario, and can't start one, learns nothing of it unless they teach it.
- Running a class reveals nothing of a scenario that one doesn't teach, or of its runs.
- Only those who run a class see its name or its members. Anyone else is answered as if it didn't exist, and a scenario's teacher is only told how many such classes it's open to.
- A twin warning tells nobody anything about a scenario that they don't teach.
- After a sign-out, none of that person's unsaved writing is left in what the site stores in the browser.

## Other rules
- A week goes in this order: the trainee reads its field report and orders, the delivery that's due arrives, what doesn't fit is lost, and then the wards draw on the stock.
- Nothing is on the road when a scenario begins. Demand that isn't met isn't carried over.
- An order that would arrive after the last week is recorded, but has no effect on stock or points. The page says so beforehand.
- A trainee starts with the scenario's points, and loses some for each unit short and each unit lost. A score can go below zero.
- A rewind costs the scenario's price for each week that's replayed, counting the chosen week. The last week can be chosen too.
- A replay shows the demand of the weeks ahead, since the first run reached them all.
- A replay counts even if it's worse. The final score is the replay's, less the rewind's price.
- A trainee explains their choice as they make it, whether they rewind or keep the first run. Neither the choice nor the explanation can be changed.
- A scenario, an edit, an explanation, feedback or a list of members that has been typed but not saved waits in that browser while its writer's session lasts. Signing out erases it, and so does another account signing in there.
- If there's any such writing, on any screen, Sign out first says that it will be lost, and can be cancelled. Otherwise it asks nothing. The same goes for "Sign in with it" after choosing a password, which signs out whoever is there.
- The editor's Cancel first says that the writing will be lost if the form has unsaved changes, including ones from an earlier visit. Otherwise it asks nothing. Changes that have been undone don't count, nor do another tab's, which it leaves alone.
- "Remove the last week" asks first if that week's report isn't blank. If someone else changes which week is last, or its report, while the question is up, none is removed.
- Escape or a second Enter declines those two questions, and the one before a role is raised.
- The instructor's closing note is shown to a trainee once they've finished.
- If a trainee starts a scenario while it's being edited, the edit can be saved as a copy. A copy is a draft, and belongs to whoever made it.
- Those who teach a scenario can rehearse it as a trainee would play it. A rehearsal is never saved.
- A run is paused while its scenario isn't open to its trainee, and goes on once it is again.
- Two scenarios are *twins* if they have the same number of weeks and the same demand in each, whatever else differs. Twins are allowed.
- Someone who teaches a scenario is warned when it's the twin of a built-in example, or of another scenario that they teach which is open, to everyone or to any class, or which anyone has started. The warning names each such twin, and says that trainees may learn the demand from it. Trainees never see it.
- That warning stands on the scenario's screen for as long as it's true. Every opening of the scenario, to everyone or to a class, shows it first, with the choice to open anyway or cancel. With no such twin, opening asks nothing.
- Staff are trusted not to play a scenario that they could once read, and not to keep a second account.
- Calls aren't limited, since every account is invited and can be disabled.
- On People, a button that raises someone's role asks first, with their name, their address and what the role allows. That goes by the role that the screen shows, and includes someone who is invited or disabled. Lowering a role and the invitation form ask nothing.
- People's form refuses an address that the site won't mail, such as tim@example-.com or t%m@example.com, even if it already has a waiting invitation. That invitation can still be withdrawn. An address in another script is accepted, since the site will try it.
- An invitation can be withdrawn until it's accepted, which ends its link and takes it out of every class. An instructor can only withdraw a trainee's.
- An unaccepted invitation to be an instructor or an admin rests on the admin who last sent it or set its role. Disabling or demoting that admin withdraws it in the same step, and People tells whoever did so which invitations went. Restoring the admin doesn't restore them. Trainees' invitations and accepted accounts stay.
- An older invitation to be staff, whose sender isn't known, goes when any admin is disabled or demoted. Someone who has only been invited to be an admin doesn't count as one.
- A trainee who is disabled or made an admin keeps their runs, and can go on with them once that's undone.
- A scenario's results, their download and the screen for one run give each trainee's address with their name, whether or not the name is shared or the results are narrowed. The search finds an address too. In the download it's the second column, "Address".
- While a replay is under way, its totals are compared with the same weeks of the first run.
- In print, even with background graphics off, and in forced colors, every chart shows all its bars and lines as its legend has them, and the picked week's tile stands out. There the bars for First run and Lost are striped. A printed chart stays on one page.
- A scenario has 2 to 26 weeks, and its delivery delay is shorter than that. Quantities are whole numbers up to 99,999.

### An order that won't fit
- A trainee is asked before an order of which some is sure to be lost on arrival, even if losses cost no points. They're told the quantity, the week that it arrives, how much would be lost and what that costs. A rehearsal asks just the same.
- Keeping the demand hidden comes first, so a loss that isn't certain is never asked about. In a first run with a delivery delay, an order within the storage limit may lose some with no question.
- The amount is what the table would show under Lost for that week. It's exact in a replay, with no delivery delay, and when the store is empty with nothing on the way. Otherwise it depends on unplayed weeks, so it's the least that could be lost, and the question says "at least".
- An order that would arrive after the last week asks nothing, and nor does a number that isn't a valid order.
- "Change the order" and Escape go back to the field, with the number still in it. So does a second Enter. Nothing records that the question was asked.

### Classes
- A class's name isn't blank, and has up to 80 characters. Two classes may have the same name. A person may be in several classes, whatever their role.
- Members are added by pasting up to 200 lines that aren't blank. Each is a name and an address, split at the last comma or tab. Surrounding spaces and the address's case are ignored. For a repeated address the first line counts, and the others aren't in any total.
- A new address gets a trainee's invitation. An existing account or a waiting invitation, even one that's disabled or has expired, is only enrolled. It gets no mail, and nothing else about it changes. The reply says how many were invited, enrolled and already members. If the site can't send mail, a paste is refused whole if it has anyone new.
- A line is bad unless it has a name of up to 100 characters and a valid address that the site will mail, even if that address is repeated or has an account. If any line is bad nothing happens, each bad line's number is given, counting blank lines, and the text stays.
- The member list marks who is invited or disabled. Removing a member or deleting a class asks first.
- A scenario is opened and closed separately for everyone and for each class. Deleting a class closes its scenarios to it. Those who teach a scenario see it as open while it's open to everyone or to any class, even an empty one, and it's never a draft again.
- Someone who runs a class may enrol themselves. They're then a member like any other, and can play what's open to it.
- Results that are narrowed to a class list its present members, with "Not started" for those who haven't. They leave out anyone without a run who teaches or wrote the scenario, which includes someone invited to be an admin. The totals, the chart and the download follow.
- A class's gradebook has a row for each present member, by name, with their address. It has a column for each existing scenario that has ever been opened to that class and that the viewer teaches, in the order first opened. Opening a scenario to everyone gives it no column.
- A gradebook's cell has the stage, the first run's score and the final score, as far as they exist, and links to the run. It's blank for someone whom the results leave out. The download has those three as separate columns.
