# Notes

## Open questions
None.

## Rules that always hold
The lines that are indented under a rule give its details, and rank with the other rules below.

### Who may see and do what
- A visitor sees nothing but the sign-in form. Joining is by invitation, and nobody is newly invited at an address that the site itself won't mail.
- Instructors and admins are *staff*. They write scenarios, create classes, and invite, disable and enable trainees. Only an admin gives out roles.
- A scenario's author, for as long as they're staff, and the admins *teach* it. Only they can see its draft, its hidden weeks or its runs, or change it. The author is whoever added it, and not someone who edited it.
- Nobody plays for points in a scenario that they teach, or whose author they are. In a colleague's scenario, an instructor is a trainee like any other.
- A class's creator, for as long as they're staff, and the admins *run* it. Only they can see its name or its members, change or delete it, or narrow results to it. Anyone else is answered as if it didn't exist, and a scenario's teacher is only told how many such classes it's open to.
- A scenario is *open to* a person while it's open to everyone, or to a class that they're now in. Opening or closing it for a class takes someone who teaches it and runs the class. Anyone who teaches it can close it altogether.
- A trainee sees the scenarios that are open to them, and any other that they started. Nobody learns anything of any other scenario unless they teach it.
- No waiting invitation makes anyone staff once the admin it rests on has been disabled or demoted.
  - It rests on the admin who last sent it or set its role, or on every admin if it's so old that its sender isn't known. Someone who has only been invited to be an admin doesn't count as one.
  - It's withdrawn in the same step and for good, and People tells whoever took that step which invitations went.

### Supplies
- Stock stays between zero and the storage limit. The part of a delivery that doesn't fit is lost, and the hospital only runs short when the store is empty.
- An order arrives exactly the delivery delay after the week that it was placed in.
- Nothing appears or vanishes: what's left is what was there, plus what arrived, less what was lost or used.

### Runs and the rewind
- A trainee has one run of a scenario, however many classes they're in. Only they can start it or add to it, and only while the scenario is open to them.
- An order that has been placed is never changed or taken back, and a run is never deleted. Removing a member or deleting a class keeps every account, run and feedback.
- A trainee rewinds at most once, and only after the last week of the first run. The rewind keeps the orders from before the chosen week and the whole first run, and the further back it goes, the more points it costs.
- A scenario that somebody has started is never edited or deleted, so no result changes afterward.

### Secrets
- A trainee never sees the demand of a week that they haven't played, or the field report of a week that they haven't reached.
- A trainee never sees anyone else's address, run, score, explanation or feedback.
- Only someone who teaches the scenario writes feedback, and only on a finished run, so it can't give away the weeks ahead.
- Neither running a class nor a twin warning reveals anything of a scenario that one doesn't teach, or of its runs.

### Questions and unsaved writing
- Declining a question changes nothing, neither what's saved nor what has been typed.
  - Escape or a second Enter declines the questions about an order, about the editor's writing and about a role.
- Nobody is asked about an order that would all fit, and the question never depends on the demand of a week that they haven't played. Nothing is saved or played while it's up. "Order anyway" places that quantity, once, for the week that they were asked about, or else nothing.
  - They're asked just when some of an order is sure to be lost on arrival, even in a rehearsal or if losses cost no points. They're told the quantity, the week that it arrives, what the table would show under Lost, and what that costs.
  - The amount is exact in a replay, with no delivery delay, and when the store is empty with nothing on the way. Otherwise it's the least that could be lost, and the question says "at least".
  - Declining goes back to the field, and nothing records that the question was asked.
- After a sign-out, none of that person's unsaved writing is left in what the site stores in the browser.
  - Unsaved writing is a scenario, an edit, an explanation, feedback or a list of members that has been typed but not saved.
  - "Sign out" asks first just when there's some, on any screen. So does "Sign in with it" after choosing a password, which signs out whoever is there.
  - The editor's Cancel asks just when its form has unsaved changes, including an earlier visit's. Changes that have been undone don't count, nor do another tab's, which it leaves alone.
  - "Remove the last week" asks just when that week's report isn't blank. If someone else changes which week is last, or its report, while the question is up, none is removed.

## Other rules

### Playing
- A week goes in this order: the trainee reads its field report and orders, the delivery that's due arrives, what doesn't fit is lost, and then the wards draw on the stock.
- Nothing is on the road when a scenario begins. Demand that isn't met isn't carried over.
- An order that would arrive after the last week is recorded, but has no effect on stock or points. The page says so beforehand.
- A score can go below zero.
- A rewind costs the scenario's price for each week that's replayed, counting the chosen week. The last week can be chosen too.
- A replay shows the demand of the weeks ahead, and counts even if it's worse. While it's under way, its totals are compared with the same weeks of the first run.
- A trainee explains their choice as they make it, whether they rewind or keep the first run. Neither the choice nor the explanation can be changed.
- The instructor's closing note is shown to a trainee once they've finished.
- A run is paused while its scenario isn't open to its trainee, or while they're disabled or an admin, and goes on afterward.

### Scenarios
- A scenario has 2 to 26 weeks, and its delivery delay is shorter than that. Quantities are whole numbers up to 99,999.
- A scenario is opened and closed separately for everyone and for each class. Those who teach it see it as open while it's open to everyone or to any class, even an empty one, and it's never a draft again.
- If a trainee starts a scenario while it's being edited, the edit can be saved as a copy. A copy is a draft, and belongs to whoever made it. Unless it has been retitled, its title gains "Copy of " if that fits in 80 characters.
- Those who teach a scenario can rehearse it as a trainee would play it. A rehearsal is never saved. It follows an edit, and starts over if the number of weeks changes.
- A twin warning names each twin that's a built-in example, or another scenario that the viewer teaches and that is open, to everyone or to any class, or has been started. It stands on the scenario's screen for as long as it's true, and every opening of the scenario shows it first, with the choice to open anyway or cancel.

### People
- On People, a button asks first just when it raises the role that the screen shows, even for someone who is invited or disabled. The question has their name, their address and what the role allows.
- People's form refuses an address that the site won't mail, such as tim@example-.com or t%m@example.com, even if it already has a waiting invitation.
- An invitation can be withdrawn until it's accepted, which ends its link and takes it out of every class. An instructor can only withdraw a trainee's.

### Classes
- A class's name isn't blank, and has up to 80 characters. A person may be in several classes, whatever their role.
- Members are added by pasting up to 200 lines that aren't blank. Each is a name and an address, split at the last comma or tab. Surrounding spaces and the address's case are ignored. For a repeated address the first line counts, and the others aren't in any total.
- A new address gets a trainee's invitation. An existing account or a waiting invitation, even one that's disabled or has expired, is only enrolled. It gets no mail, and nothing else about it changes. The reply says how many were invited, enrolled and already members. If the site can't send mail, a paste is refused whole if it has anyone new.
- A line is bad unless it has a name of up to 100 characters and a valid address that the site will mail, even if that address is repeated or has an account. If any line is bad nothing happens, each bad line's number is given, counting blank lines, and the text stays.
- The member list marks who is invited or disabled. Removing a member or deleting a class asks first, and deleting a class closes its scenarios to it.

### Results and gradebooks
- A scenario's results, their download and the screen for one run give each trainee's address with their name. The search finds an address too. In the download it's the second column, "Address".
- Results that are narrowed to a class list its present members, with "Not started" for those who haven't. They leave out anyone without a run who teaches or wrote the scenario, which includes someone invited to be an admin. The totals, the chart and the download follow.
- A class's gradebook has a row for each present member, by name, with their address. It has a column for each existing scenario that has ever been opened to that class and that the viewer teaches, in the order first opened. Opening a scenario to everyone gives it no column.
- A gradebook's cell has the stage, the first run's score and the final score, as far as they exist, and links to the run. It's blank for someone whom the results leave out. The download has those three as separate columns.
- The results and a gradebook show 25 rows at a time. A download has every row, even during a search.
- In print, even with background graphics off, and in forced colors, every chart shows all its bars and lines as its legend has them, and the picked week's tile stands out. There the bars for First run and Lost are striped. A printed chart stays on one page.
