# Notes

## Open questions about the spec
Each has the answer that the app uses today.

- **What about costs that fall after the tenth year?** Read to the letter, the brief would let a late start push most of a project's costs off the chart, unchecked. So every later year is held to the tenth year's ceiling, and a start that would break one isn't offered.
- **Which ten years?** This calendar year, in UTC, and the nine after it. They move on each 1 January, and the new tenth year keeps the ceiling of the year before until the director sets another.
- **When is a project finished, and when do its running costs begin and end?** It's finished at the end of its last building year. Running costs begin the next year, and go on until the director ends the project. A project that waits for it may begin that next year too.
- **Which currency?** Millions of US dollars, to two decimals, with no inflation.
- **May leads see each other's requests?** Yes, since they share one budget and name each other's projects as prerequisites. What a lead and the director write to each other is private.
- **Who says which year it is?** The server's clock, so a wrong one does harm. Set back over a new year, it lets a director return or move a project that began in the old year. Set years ahead while the ceilings are saved, it moves the plan on for good. The alternative is for a director to open each new year.
- **Is this year's money spent once a project has begun?** Not until the year is over. Until then the project can be moved or returned, which frees all of this year's cost for another.
- **Who takes over a disabled lead's requests?** Nobody. The director can still decide on them, but nobody can revise or withdraw them, so their names stay taken. The alternative is for a director to hand them to another lead.
- **How many requests may a lead have?** Any number, and any number of comments. The plan's screen slows with the square of the requests, so a lead who hands in thousands would stall it for everyone until each was returned. The alternative is a limit on those waiting.
- **May people choose their own names?** Yes, and two may share one. So a lead can call themselves "Finance director", and a history shows each author's name as it is today. The alternative is for only directors to set names.
- **May a request be withdrawn while a waiting one needs it?** Yes. The other is then offered no start, and says why, until it names another prerequisite or the first is handed in again and accepted.

## Rules that must always hold

### Who may see and do what
- A visitor sees nothing. People get in only by a finance director's invitation.
- Everyone who is signed in sees the plan, the ceilings and every request, and can try out other starts without saving them.
- A project lead hands in requests. Only its own lead can revise a request, withdraw it or hand it in again.
- Only a finance director sets ceilings, accepts, moves, returns or ends a request, and manages people.
- A director doesn't hand in or revise requests, and nobody decides on a request of their own. A lead who is made a director can still withdraw theirs.
- A request's history, with its notes, is seen only by its lead and the directors.
- Only directors see people's email addresses.

### The budget
- No year is ever committed beyond its ceiling, running costs included.
- A start is offered only if it's in the ten years, follows the prerequisite's completion, and keeps every year within its ceiling. Only an offered start can be accepted.
- The earliest start that's shown is the first that's offered.
- Two acceptances can't spend the same room in the budget.
- No accepted project starts before its prerequisite is finished.
- Nobody alters a request while it stands accepted.
- Nothing is accepted for a year that has passed, and a project that began in an earlier year can't be moved or returned. It can be ended, which stops its costs after this year and can't be undone.
- The director decides on the request that they saw, and a lead revises or withdraws the one that they saw. If it has changed since, nothing is saved.
- A request is never deleted, and its history is never rewritten.

## Other rules that a user would notice
- Building takes from 1 to 10 years. Each amount is from 0 to 1,000,000 million.
- Two requests can't have the same name, unless one of them is withdrawn. Case, extra spaces and invisible characters don't make a name different, and a name can't be wholly invisible.
- A request has at most one prerequisite. When it's handed in, that can't be a withdrawn request, or one that waits for it in turn.
- No start is offered while the prerequisite is only waiting, but the director can accept both in one step.
- A project that an accepted one needs can't be returned, delayed past that one's start, or ended unfinished. One that's ended after it was built still counts as finished.
- A ceiling can't be set below what's committed. All ceilings are 0 until the director first sets them.
- Returning or ending a request takes a reason. A returned or withdrawn request can't be accepted until its lead hands it in again. Its screen shows the starts that it would then be offered.
- If the server's clock is set back, the ten years go back with it, but not to before the year in which the ceilings were last set. A start that's then after the tenth year still stands, and its costs count.
- A half-written request or set of ceilings is kept on that device, for that account, until it's saved or cancelled, even through a sign-out.
- A trial is dropped when its request changes, and the spreadsheet never includes trials.
