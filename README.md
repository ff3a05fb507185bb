# The Years After Yes

A ten-year budget for a young space agency, in which every request carries its future running costs.

- **Project leads** hand in requests, with a cost for each year of building, a yearly running cost, and any project that has to be finished first. They see the earliest affordable start as they type. If an accepted project slips or overruns, they hand in a new estimate from its screen.
- **The finance director** sets the ceilings, and accepts each request for a year or returns it with a reason. Before deciding, they see which waiting requests would slip or no longer fit. They accept or decline estimates, set people's names, and can hand a request to another lead.
- **Everyone** sees the commitments stacked on a chart, and can try out starts, delays and waiting estimates on it. A trial is in the address, so it can be sent to the director, who can accept it in one step. A request that fits no year shows its nearest miss.

The list of requests and the spreadsheet say why a request was returned, ended or given new figures. A director sees every such reason, and a lead only those of their own requests.

NOTES.md has the rules.

## Starting it

    ADMIN_EMAIL=you@example.com ADMIN_PASSWORD=a-long-password stet run --watch

Open http://127.0.0.1:8081 and sign in with those, as the finance director. Set the ceilings, and then invite the leads at People. `stet run` prints each invitation in place of mailing it. With no settings the server starts, but nobody can sign in. Any director can demote or disable another.

That also withdraws the unused invitations that they were the last to send, and says which. **People who have already joined stay,** even by a second address of that director's own, so look through People when one leaves. Earlier releases didn't record senders, so their invitations go when any director is next demoted or disabled. One whose sender had left before the upgrade works until then, for up to a week, unless you uninvite it.

`stet test` runs the tests, and `stet prove` the proofs. The tests and `--watch` need Node 22.15 or later, and some tests need Chromium.

## What's proved, and what's only tested

The proofs take Stet's store on trust, including that it saves one change at a time. They also take as given who is signed in, who is a director and which year it is. They say nothing of a call that panics, as on a sum that overflows, but such a call saves nothing.

**Proved of every change that a user can make,** including any kind that's added later (`State.rules`, src/rules.stet and src/solvency.stet):
- No year from this one on, however far off, goes over its ceiling, running costs included. So two acceptances can't spend the same room.
- No project is left starting before its prerequisite is finished.
- A start is only given within the ten years. A project that began in an earlier year can't be moved or returned. New ceilings begin with this year.
- While a request stands accepted, its name, purpose and prerequisite can't change. Its costs change only when a director who doesn't lead it accepts its waiting estimate. Those figures are taken exactly, and count from that year on.
- A year that has passed keeps each project's cost, and stays a year of building or of running.
- Only a project's present lead sets its estimate's figures, and not if they've been made a director. Only they or a director take it away. Only an accepted project has one, so returning or ending the project drops it.
- A returned or withdrawn request can't be accepted until it's handed in again.
- A request is handed in under its lead's own name, and is never deleted. Only its present lead revises or withdraws it.
- Only a director changes a request's lead, and never for their own request. Its name, purpose, costs, prerequisite, status, start and estimate then stay as they were.
- Only a director sets ceilings or decides on a request, and they never decide on one that they lead now. A director doesn't hand one in or revise one, even if it's from their time as a lead.
- Only a director sets or changes anyone's name. For the director whom ADMIN_EMAIL adds, that's checked as they're added.
- Each change to a request raises its revision, and adds to its history. Only its present lead and the directors add to that, and nothing in it is rewritten or removed.

The first two hold for a new agency, and no change can break them. They're also checked on every save, and on the data that a new release finds (src/invariants.stet). It's proved that each check passes exactly when its rule holds.

**Proved of each kind of decision** (src/budget.stet, decisions.stet, requests.stet and estimates.stet):
- Saving ceilings gives each year that the form marks as changed its figure, and leaves the rest of the ten as they were. It replaces no figure but the one that the form says the director was shown. That the form says both truly is only tested.
- Accepting one request succeeds exactly when a director may decide on it, it's the revision that they saw, and the start is on offer. It then has that start, and no other request changes.
- A request is returned, ended, revised or withdrawn only if it hasn't changed since the person saw it.
- Several different requests are accepted together only if none has changed since it was seen. Each then gets the start that was asked for, and takes its estimate's figures only if that was asked for too. No other request changes.
- Returning a request succeeds exactly when a director may decide on it and no accepted or ended project needs it. It's then returned, and no other request changes.
- Only a project that began in an earlier year is ended. It keeps its start, and this year is its last.
- A hand-over succeeds exactly when a director asks it of someone else's request, as they saw it, for another project lead who has joined and isn't disabled. That lead then has it, and no other request, no ceiling and no year's total changes.
- Handing in an estimate succeeds exactly when it's for the lead's own accepted project, as they saw it, and changes some figure but no past year's building. Declining one succeeds exactly when a director may decide on it as they saw it, and withdrawing one only as it was seen. None of the three changes any other request, any ceiling or any year's total.
- Accepting one estimate succeeds exactly when a director may decide on it as they saw it, it changes no past year's building, every year to come stays within its ceiling, and it holds up no accepted project. The project keeps its start, and no other request changes.

**Proved of the search** (share/plan.stet, soundness.stet, together.stet, shifts.stet and misses.stet):
- The plan that's searched has just the saved requests, with their costs, estimates, prerequisites and starts, and the saved ceilings (`plan_at`, in src/budget.stet).
- A start is offered exactly when it's in the ten years, and accepting it would leave every project after its prerequisite and every year to come within its ceiling.
- Starts and estimates for several different requests pass together exactly when that's true of them all at once, even if none could be accepted alone. A project that takes its estimate isn't held to the ten years there, since it may have begun. That the page leaves an out-of-date estimate out of a trial is only tested.
- The earliest start is the first that's offered, and there's none only if none is offered.
- The list of requests that slip or come forward has each waiting request whose earliest start changes, once, with the right years, and no other.
- The nearest miss is a start that only the ceilings rule out, with its worst year, however far off, and the right amount. No other such start is nearer, and a tie goes to the earliest start and the first year. There's none only if there's no such start.
- If a plan has a year that's over its ceiling, the first such year is found, with the right amount.
- The order of the projects is found to blame for a request's having no start exactly when it rules out all ten. Which reason a lane then shows, and in what words, is only tested.

**Proved of histories and the "Why" column** (src/privacy.stet and reasons.stet):
- A lead who asks for the history or the "Why" of someone else's request learns nothing of what's in it. Nor does any history affect the plan, a request's details or the other things that a lead can ask for. This covers the queries that are listed in privacy.stet, and not the replies to changes, the spreadsheet or timing.
- A request's "Why" is only given to its present lead or a director. A waiting or withdrawn request has none.
- Given a request's status and the lines of its history, the reason that NOTES.md describes is picked, word for word. For an accepted project, that's never the reason for an estimate that's waiting, or was replaced, withdrawn, declined or dropped.

Fetching those lines is only tested. So it isn't proved that a request's history and its "Why" use all of its own lines, in order, and none of another request's.

**Only tested:**
- That a request and a revision are saved as they were typed.
- That the ceilings' form follows another director's saves, keeps the typing and asks about each clash. src/scenes/two_directors.tests compares it with a plain model.
- That each step writes the right line in the history, and that everyone who may read a "Why" is given it. src/ledger.tests compares that column with reasons that it writes down step by step. The list hides a reason that's out of date.
- Who is signed in, and who is a director: that's signing in, invitations and changes of role.
- That a director's unused invitations go when they're disabled or made a lead. src/invitations.tests compares that with a plain register, and has races. Every save also checks that no invitation with a known sender has outlasted that sender's time as a director.
- Which year it is, including at midnight and when the clock is set back.
- That a step goes through when it should, unless the list above says "exactly when" of it. That includes accepting several requests together. Each refusal's message is only tested too, including what a trial is blamed on. src/ledger.tests compares the server with a plain ledger over random years of decisions, revisions, estimates, hand-overs and new ceilings. src/decisions.tests, accepting_estimates.tests and hand_overs.tests have races and crashes, and src/scenes/late.tests has presses that arrive after the request has changed.
- That no two requests have the same name, unless one is withdrawn. Letters that look alike in two alphabets aren't caught, and two names that an earlier release let in stay as they are.
- That a request's name is refused if it has a character that turns text, and that no name reorders the words around it. src/scenes/names.tests tours the screens with such names.
- That a request isn't handed in with a prerequisite that's withdrawn, or that waits for it in turn. One can be withdrawn afterward.
- That a new lead is shown the whole history, even one that an earlier release saved, and that the director is offered the right leads to choose from.
- That an estimate's reasons are kept in the history and nowhere else, that a drop gets its own line there, and that data from before estimates or the "Why" column opens as it was.
- That a visitor sees nothing, that only directors see email addresses, and that no other route gives away a history (src/access.tests).
- Everything that the page shows, and the spreadsheet. The page runs the proved search, but as JavaScript that no proof reads. So src/scenes/ reads it back against figures that were worked out by hand, and reads the board, a request's screen and the list's reasons against the ledger on generated plans.

## The code

| Where | What |
|-|-|
| share/ | The plan and the search, which the page and the server both run. Start at plan.stet |
| src/ | The server. state.stet has what's saved, and access.stet says who may do what |
| site/src/ | The page. plan_screen.stet is its first screen |

The lists of requests and people, and an estimate's figures, use extra/data_table. The lanes under the chart don't, since their columns have to line up with the chart's, and stay as ten columns on a phone. The prerequisite and a request's new lead are plain selects and not comboboxes, since an agency has dozens of projects and leads, and not thousands. For the same reason the page is sent the whole plan, and searches it there. Trying a start took about 0.1 s with 60 requests, 0.3 s with 200 and 2.5 s with 800. The reasons aren't saved apart, but are read from the histories each time. That took 0.05 s for 800 requests with 20,000 comments, where each reason and comment had 2,000 characters.

## Putting it online
Stet's pages are experimental.

For a hosting service, run `stet release --verify --target x86_64-linux-gnu` and then `stet deploy docker`, which adds a Dockerfile and out/backup. Ship everything in out/, and give it these settings. `stet doc DEPLOY BACKUPS` has the rest.
- HOST=0.0.0.0 serves other machines, and PORT is 8080 by default. HOSTS lists the names that people call it by, separated by commas, such as notes.example.com or a router's nas.lan or nas.fritz.box. The server refuses any other, apart from an address or a local name such as localhost.
- STET_BEHIND_PROXY=https says that a proxy in front of it handles TLS. With no proxy, as on a local network, set it to `none`. Passwords and cookies then travel unencrypted.
- DATA is the folder that it saves in, which has to be on a disk that lasts. After the first start, set DATA_THERE=1, so that it won't start empty if that disk is missing. Back it up with `out/backup --from FOLDER --to NEW_FOLDER`, and never with cp.
- ADMIN_EMAIL and ADMIN_PASSWORD add a finance director. Use an address that's yours, since its mail can reset the password. If no director can sign in, a new address adds another.
- SMTP is the mail relay's HOST:PORT, and SMTP_LOGIN is user:password@HOST if it needs a login. MAIL_FROM is the sender's address, and SITE_URL is where a mail's links lead.

**Keep the server's clock right,** since it says which year it is.
- If it's set back over a new year, a director can return or move a project that began in the old year, or accept an estimate that changes that year, whose money has been spent.
- If it's set ahead into a later year, the plan shows the wrong ten years. Saving the ceilings then moves the plan on for good, so that putting the clock right doesn't bring the skipped years back. Only a backup from before does. An estimate that's accepted meanwhile keeps the old running cost until the wrong year.
