# Notes

No question about the spec is open. README.md explains the words that are used here.

## Rules that must always hold

### Who may see and do what
- A visitor sees nothing. People get in only by a finance director's invitation, and never by one whose known sender has since been disabled or made a lead.
- Everyone who is signed in sees the ceilings, every request and every estimate's figures, and can run a trial without saving it.
- Only a request's present lead revises it, withdraws it or hands it in again, and only they hand in or withdraw its estimate.
- A director hands in no request or estimate, and revises none. A lead who is made a director can still withdraw theirs.
- Only a director sets ceilings, manages people, and sets or changes anyone's name. Only directors see email addresses.
- Only a director accepts, moves, returns, ends or hands over a request, or decides on its estimate, and never for a request of their own.
- A hand-over changes only who leads the request. The new lead can then do all that its own lead can, and the former is like any other lead.
- Only a request's present lead and the directors read its history or add to it. That covers all of it, with every reason, whether in an estimate or under "Why" in the list and the spreadsheet.
- A reason under "Why" belongs to that request as it stands now, and never to an estimate that wasn't accepted.

### The budget
- No year is ever committed beyond its ceiling, running costs included, so two acceptances, of starts or of estimates, can't spend the same room. Every year after the tenth is held to the tenth's ceiling.
- No accepted project starts before its prerequisite is finished.
- A start is offered only if it's in the ten years and keeps both of those rules. Only an offered start can be accepted, and the earliest start that's shown is the first that's offered.
- Nobody alters a request while it stands accepted, except that its costs change when a director accepts its lead's estimate, exactly as it was handed in. An estimate that isn't accepted changes nothing in the budget.
- A year that has passed keeps its cost, and stays a year of building or of running. So nothing is accepted for such a year, and a project that began in one can't be moved or returned. It can be ended, which stops its costs after this year and can't be undone.
- An estimate can be accepted exactly when it keeps the ceilings, the order of the projects and the years that have passed.
- A trial is accepted whole or not at all, and nothing moves unless the director chose it.
- A decision, a hand-over, a revision, a withdrawal and each step with an estimate apply to the request as that person saw it. If it has changed since, nothing is saved.
- Saving ceilings never replaces a figure that the director wasn't shown.
- A request is never deleted, and its history is never rewritten.

## Other rules that a user would notice

### Years and money
- The ten years are this calendar year, in UTC, and the nine after it. They move on each 1 January, and the new tenth year keeps the ceiling of the year before until the director sets another.
- If the server's clock is set back, the ten years go back with it, but not to before the year in which the ceilings were last set. A start that's then after the tenth year still stands, and its costs count.
- A project is finished at the end of its last year of building. Its running costs begin the next year, and a project that waits for it may begin then too.
- A year's money isn't spent until the year is over. Until then a project that began in it can be moved or returned, which frees all of that year's cost.

### Ceilings
- All ceilings are 0 until the director first sets them, and none can be set below what's committed.
- Saving changes just the years that the director changed, even from a half-written form. The form and its chart follow the saved ceilings in the rest, and in a year that's typed back to its saved figure.
- If someone else has given one of those years a different figure, nothing is saved. The form names each such year with its saved figure, and keeps the typing until the director has chosen for each.

### Requests
- Two requests can't have the same name, unless one of them is withdrawn. Case, extra spaces and invisible characters don't make a name different, and a name can't be wholly invisible. U+2800 and U+FFF9 to U+FFFC count as invisible. Two that an earlier release let in keep their names, even through a revision, but one that's withdrawn needs a new name to be handed in again.
- No name of a request or a person reorders the words or figures around it, in whatever script it's written. A request can't be handed in or revised with any of U+202A to U+202E or U+2066 to U+2069 in its name, even if it had them before, and the refusal says why. A name that's saved with them is shown without them, in the spreadsheet too.
- When a request is handed in, its prerequisite can't be a withdrawn request, or one that waits for it in turn.
- No start is offered while the prerequisite is only waiting, but the director can accept both in one trial.
- A project that an accepted one needs can't be returned, delayed past that one's start, or ended unfinished. One that's ended after it was built still counts as finished.
- A request can be withdrawn while a waiting one needs it. The other is then offered no start, and says why, until it names another prerequisite or the first is handed in again and accepted.
- Returning or ending a request takes a reason. A returned or withdrawn request can't be accepted until its lead hands it in again. Its screen shows the starts that it would then be offered.
- A director can hand over a request of any status, to any other project lead who has joined and isn't disabled. Its history gains a line that names the director and both leads.
- A half-written request, estimate or set of ceilings is kept on that device, for that account, until it's saved or cancelled, even through a sign-out.

### Lanes and trials
- A lane with no start on offer blames the order of the projects only when that rules out all ten starts. Otherwise, if the plan as tried is already over a ceiling, it blames the trial, with the first year that's over and the amount.
- Failing both, it gives its nearest miss. Of the starts that only the ceilings rule out, that's the one whose worst year is over by the least, and the earliest in a tie. Years after the tenth count, and of equally bad years the first is named.
- A start, an estimate or a trial is judged by the order of the projects first, and then by the ceilings. If it's out of order, the refusal names the first such request picked, and the project that it needs or holds up.
- If it's only over a ceiling, the refusal gives the first year that's over and the amount. It names the request if there's just one, and otherwise says "The trial can't be accepted."
- A request leaves a trial when it changes, even by a hand-over or a step with its estimate. The spreadsheet never includes a trial.

### New estimates
- The lead of an accepted project that isn't ended can hand in a new estimate, whether or not it has begun. That gives each year's building cost, the running cost and a reason, and needn't fit the ceilings.
- The form opens with the project's present figures, even if another estimate is waiting. One that changes none of them is refused.
- A project has one waiting estimate at most. Another replaces it, and the lead can withdraw it. A director accepts it, or declines it with a reason.
- An estimate can't change a past year's building, and its running cost counts from the year in which it's accepted, or from the year after building if that's later. Earlier years keep theirs, even if the clock is set back to one of them. One that a new year has put out of date can't be tried or accepted, and waits until it's declined, withdrawn or replaced.
- A waiting estimate's years move with the project's start. Returning or ending the project drops it for good. A returned request keeps the figures of an estimate that was accepted.
- Each step with an estimate, and each drop, goes in the history with its figures.

### The "Why" column
- It's the last column of the list of requests and of the spreadsheet. It has a reason alone, word for word, however long ago that was given.
- A returned request has the reason for its latest return, and an ended one the reason for ending it. An accepted one has the reason that came with its last accepted estimate, unless it has been handed in again since. Any other has nothing, and so do the rows for the totals.
- The list runs a reason's lines together and cuts it to two, but searches all of it.
- The spreadsheet has all of it in one cell. As in a project's name, a ' goes before anything that could be run as a formula, even after a comma or a line break.

### People
- Any director can disable another, or make them a lead. That withdraws for good each unused invitation that they were the last to send, and whoever did it is told those addresses.
- An invitation with no known sender, from an earlier release, isn't withdrawn at the upgrade. It goes when any director who has joined is next disabled or made a lead.
- A director sets a name at the invitation, or later at People, for anyone, themselves included. A name can't be blank, and two people may share one. A history shows everyone's name as it is today.
