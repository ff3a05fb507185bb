# The Years After Yes

A ten-year budget for a young space agency, in which every request carries its future running costs.

- **Project leads** hand in requests, with a cost for each year of building, a yearly running cost, and any project that has to be finished first. They see the earliest affordable start as they type.
- **The finance director** sets the ceilings, and accepts each request for a year or returns it with a reason. Before deciding, they see which waiting requests would slip or no longer fit.
- **Everyone** sees the commitments stacked on a chart, and can try out starts and delays on it. A trial is in the address, so it can be sent to the director, who can accept it in one step.

NOTES.md has the rules, and the questions that the brief left open.

## Starting it

    ADMIN_EMAIL=you@example.com ADMIN_PASSWORD=a-long-password stet run --watch

Open http://127.0.0.1:8081 and sign in with those, as the finance director. Set the ceilings, and then invite the leads at People. `stet run` prints each invitation in place of mailing it. With no settings the server starts, but nobody can sign in. Any director can demote or disable another.

`stet test` runs the tests, and `stet prove` the proofs. The tests and `--watch` need Node 22.15 or later, and some tests need Chromium.

## What's proved, and what's only tested

**Proved of the search** (share/plan.stet and share/soundness.stet), for any plan whose accepted projects follow their prerequisites and start by the tenth year, unless a sum overflows:
- A start is offered exactly when it's in the ten years, and accepting it would leave every project after its prerequisite and every year to come within its ceiling, running costs included.
- The earliest start is the first that's offered, and there's none only if none is offered.

Building that plan from the saved requests, and working out which year it is, are only tested.

**Proved of every mutation** (`State.rules` and src/rules.stet):
- Nobody alters a request while it stands accepted.
- Only its own lead revises or withdraws a request. It stays in their name, and is never deleted.
- Only a director sets ceilings or decides on a request, and never on their own.
- No start is given, moved or taken away in a year that has passed.
- Nothing in a request's history is rewritten or removed.

**Checked on every save** (src/invariants.stet), by code that's separate from the search: no year is over its ceiling, and no project starts before its prerequisite is finished. Saves are made one at a time, so this also keeps two acceptances from spending the same room. It's proved that the check of ceilings covers every year to come. The check of prerequisites is only tested.

**Only tested:**
- That the server accepts what it should, and refuses the rest with a clear message. src/ledger.tests compares it with a plain ledger over random years of decisions, and src/decisions.tests has races, crashes and several starts at once.
- That other leads can't read a request's history. The compiler does check that only one function can look inside one.
- Everything that the page shows, including which requests slip. src/scenes/ reads it back against figures that were worked out by hand.

## The code

| Where | What |
|-|-|
| share/ | The plan and the search, which the page and the server both run. Start at plan.stet |
| src/ | The server. state.stet has what's saved, and access.stet says who may do what |
| site/src/ | The page. plan_screen.stet is its first screen |

The lists of requests and people use extra/data_table. The lanes under the chart don't, since their columns have to line up with the chart's, and stay as ten columns on a phone. The prerequisite is a plain select and not a combobox, since an agency has dozens of projects and not thousands. For the same reason the page is sent the whole plan, and searches it there.

## Putting it online
Stet's pages are experimental.

For a hosting service, run `stet release --verify --target x86_64-linux-gnu` and then `stet deploy docker`, which adds a Dockerfile and out/backup. Ship everything in out/, and give it these settings. `stet doc DEPLOY BACKUPS` has the rest.
- HOST=0.0.0.0 serves other machines, and PORT is 8080 by default. HOSTS lists the names that people call it by, separated by commas, such as notes.example.com or a router's nas.lan or nas.fritz.box. The server refuses any other, apart from an address or a local name such as localhost.
- STET_BEHIND_PROXY=https says that a proxy in front of it handles TLS. With no proxy, as on a local network, set it to `none`. Passwords and cookies then travel unencrypted.
- DATA is the folder that it saves in, which has to be on a disk that lasts. After the first start, set DATA_THERE=1, so that it won't start empty if that disk is missing. Back it up with `out/backup --from FOLDER --to NEW_FOLDER`, and never with cp.
- ADMIN_EMAIL and ADMIN_PASSWORD add a finance director. Use an address that's yours, since its mail can reset the password. If no director can sign in, a new address adds another.
- SMTP is the mail relay's HOST:PORT, and SMTP_LOGIN is user:password@HOST if it needs a login. MAIL_FROM is the sender's address, and SITE_URL is where a mail's links lead.
