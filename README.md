# The Years After Yes

This is a web app that keeps a young space agency's ten-year budget. A project goes on costing money after it's built, so saying yes to one crowds the years ahead. The app shows that on a chart, and finds the earliest year in which the agency could afford each project that's waiting.

Project leads hand in *requests*. A request has a cost for each year of building, a yearly running cost, and at most one *prerequisite*, which is a project that has to be finished first. The finance director accepts each request, or returns it with a reason. Amounts are in millions of US dollars.

- A **ceiling** is the most that all the projects together may cost in one year. The director sets one for each of the ten years.
- A **start** is the year in which a project's building begins. The app offers a start only if it comes after the prerequisite is finished, and keeps every year within its ceiling.
- A **lane** is one project's row under the chart, with a cell for each year. A ring marks each start on offer.
- A **trial** is one or more changes that someone is trying out on the chart, without saving them. Anyone can make one and send its address to the director, who can accept all of it in one step.

If an accepted project slips or overruns, its lead hands in a new *estimate*, which the director accepts or declines. The director can also move a project, end one that's under way, or hand a request over to another lead. Each request has a history, and the list of requests and the spreadsheet have a "Why" column that says why it was returned, ended or given new figures. NOTES.md has the rules in full.

## An example

The years here are for 2027, so add one to each for every year since. Start the server in this folder:

    ADMIN_EMAIL=you@example.com ADMIN_PASSWORD=a-long-password stet run

1. Open http://127.0.0.1:8080, and sign in with that address and password. You are the finance director.
2. At **Ceilings**, type 10 for 2027. Press **Use 2027's for every year**, and then **Save ceilings**.
3. At **People**, invite Amina as amina@example.com and Kofi as kofi@example.com. The server prints each one's link in place of mailing it.
4. Open Amina's link in a private window, choose a password and sign in as her. Press **New request**, and name the project "Ground station". Type 6 for year 1, press **Add a year**, and type 5. Give it a running cost of 1.5, and press **Hand in**.
5. As the director, open **Ground station** from **Plan**. Press **Accept for 2027**, and then **Confirm**. The plan now commits 6 in 2027, 5 in 2028 and 1.5 in each later year.
6. Open Kofi's link in the private window, and sign in as him. Hand in "Satellite", which has to follow Ground station, at 8 and 7 to build and 2 a year. Go back to **Plan**, and hand in "Test lab", at 4 to build and 0.5 a year.
7. As the director, look at **Plan**. The lab's lane shows 2027 as its earliest start. The satellite's shows 2029, since the station isn't finished until the end of 2028.
8. Press 2029 in the satellite's lane to try it. The page says "No waiting request's earliest start changes." Press **Accept** and then **Confirm**, and it says "The plan has been saved."

The lab could still start in 2027, and the plan now stands like this:

| | 2027 | 2028 | 2029 | 2030 | 2031 on |
|-|-|-|-|-|-|
| Committed | 6 | 5 | 9.5 | 8.5 | 3.5 |
| Room left | 4 | 5 | 0.5 | 1.5 | 6.5 |

## What's proved, and what's only tested

**The main rules of SPEC.md are proved:**
- A start is offered exactly when it's in the ten years, leaves every project after its prerequisite, and keeps every year to come within its ceiling, running costs included. The earliest start is the first that's offered.
- No change can put this year or a later one over its ceiling, so two acceptances can't spend the same room. Nor can one leave a project starting before its prerequisite is finished. Both are also checked on every save, and on the data that a new release finds.
- A lead can't alter a request while it stands accepted. Its costs change only when a director who doesn't lead it accepts its estimate, exactly as it was handed in.

The proofs take on trust Stet's store, who is signed in, who is a director and which year it is. They say nothing of a call that panics, but such a call saves nothing. The page runs the proved search, but as JavaScript that no proof reads.

**These are proved too:**
- Only a director sets ceilings or names, decides on a request or hands it over, and they never decide on or hand over one that they lead. Only its present lead revises or withdraws a request, or sets its estimate's figures. The first director's own name is checked as they're added.
- A year that has passed keeps each project's cost, and a project that began in one can't be moved or returned.
- A request is never deleted. Each change to it adds to its history, which is never rewritten.
- A request is decided on, handed over, revised or withdrawn only if it hasn't changed since that person saw it, provided that the call names it once. No decision changes a request that it doesn't name.
- Accepting or returning one request, handing it over, and handing in, accepting or declining one estimate each succeed exactly when their rules allow.
- A trial of different requests passes exactly when its new starts are in the ten years, and all its changes together keep the ceilings and the order of the projects.
- Saving ceilings changes only the years that the form marks, and only over the figures that it says were shown.
- The search rightly finds which waiting requests would slip or come forward, the first year that's over its ceiling, the start that comes nearest to fitting, and whether the order rules out all ten starts.
- The queries that src/privacy.stet lists tell a lead nothing of another lead's history or "Why". Given a history's lines, the right reason is picked for "Why".

**These are only tested:**
- Everything that the page shows is only tested, and so are the spreadsheet and the words of each refusal. That includes what a lane or a trial blames, and whether the ceilings' form marks the right years.
- Signing in, invitations, roles and the turn of the year are only tested. Every save also checks that no invitation has outlasted its known sender's time as a director.
- Tests check that a visitor sees nothing, that only directors see email addresses, and that no other route gives away a history.
- Tests check that a request is saved as it was typed, that its name and prerequisite are allowed, and that its history and its "Why" get the right lines.
- Tests check that the other steps go through when they should, including accepting a whole trial, and that data from earlier releases opens.

The tests compare the server and the page with a plain ledger over random years of decisions, and include races and crashes. `stet test` runs them, and `stet prove` runs the proofs. The tests need Node 22.15 or later, and some need Chromium.

## Limits

- A running cost has no planned end. It goes on until a director ends the project, which stops it after that year.
- A project that began before the app can't be entered with its true start, since no start may be in a past year.
- Building takes from 1 to 10 years. Each amount is from 0 to 1,000,000 million, to two decimals, with no inflation.
- A wrong clock on the server can do lasting harm. Set back over a new year, it lets a director change a year whose money is spent. Set years ahead, it makes saved ceilings, endings and accepted estimates count from the wrong year, which putting the clock right doesn't undo.
- People who have joined stay when the director who invited them leaves, even a second account of that director's own, so look through People then. A director can also accept a request that they wrote as a lead, once it has been handed to someone else.
- The ceilings have no history of who changed them.
- A link to a trial silently loses any request that has changed since. A half-written estimate keeps the figures that it opened with, even if another is accepted meanwhile.
- A lead sees no "Why" for another lead's request, but a director's spreadsheet has every private reason. The spreadsheet also puts a ' before anything that looks like a formula, such as "- steel".
- Letters that look alike in two alphabets make different names. A project can also be called "Committed" or "Room left", like the spreadsheet's own rows.
- The list's search misses some of what it shows, such as "New estimate", "None on offer" and "$4m". A very long name for a lead pushes its last columns out of sight.
- A lead may write any number of requests and comments, but the page searches the whole plan, which suits dozens of requests. Trying a start took about 0.1 s with 60, and up to 2.5 s with 800.

## The code

| Where | What |
|-|-|
| share/ | The plan and the search, which the page and the server both run. Start at plan.stet |
| src/ | The server. state.stet has what's saved, and access.stet says who may do what |
| src/rules/ | The rules that every saved change has to follow, by subject |
| src/decisions/ | What a director decides, by kind |
| src/scenes/ | The tests of each screen. getting_started.tests plays the example above |
| src/setup/ | What the tests share: accounts, actions, agencies and old stores |
| site/src/ | The page. plan_screen.stet is its first screen |

`stet run --watch` serves the app at port 8081, and rebuilds it as you edit.

The lists of requests and people, and an estimate's figures, use extra/data_table. The lanes don't, since their columns have to line up with the chart's, and stay as ten columns on a phone. The prerequisite and a request's new lead are plain selects and not comboboxes, since an agency has dozens of projects and leads, and not thousands.

## Putting it online
Stet's pages are experimental.

For a hosting service, run `stet release --verify --target x86_64-linux-gnu` and then `stet deploy docker`, which adds a Dockerfile and out/backup. Ship everything in out/, and give it these settings. `stet doc DEPLOY BACKUPS` has the rest.
- HOST=0.0.0.0 serves other machines, and PORT is 8080 by default. HOSTS lists the names that people call it by, separated by commas, such as notes.example.com or a router's nas.lan or nas.fritz.box. The server refuses any other, apart from an address or a local name such as localhost.
- STET_BEHIND_PROXY=https says that a proxy in front of it handles TLS. With no proxy, as on a local network, set it to `none`. Passwords and cookies then travel unencrypted.
- DATA is the folder that it saves in, which has to be on a disk that lasts. After the first start, set DATA_THERE=1, so that it won't start empty if that disk is missing. Back it up with `out/backup --from FOLDER --to NEW_FOLDER`, and never with cp.
- ADMIN_EMAIL and ADMIN_PASSWORD add a finance director. Use an address that's yours, since its mail can reset the password. Without them, nobody can sign in to a new server. If no director can sign in, a new address adds another.
- SMTP is the mail relay's HOST:PORT, and SMTP_LOGIN is user:password@HOST if it needs a login. MAIL_FROM is the sender's address, and SITE_URL is where a mail's links lead.
