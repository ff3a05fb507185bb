# Notes

## Open questions about the spec
- **Should an invitation from before senders were recorded be withdrawn at the upgrade?** The ticket has it stay until a director is next disabled or made a lead, so it does. But if its sender had already left by then, it works for the rest of its week, unless a director uninvites it at People.

## Rules that must always hold

### Who may see and do what
- A visitor sees nothing. People get in only by a finance director's invitation.
- Nobody joins by an invitation whose sender has since been disabled or made a lead.
- Everyone who is signed in sees the plan, the ceilings and every request, whoever leads it, and can try out other starts and waiting estimates without saving them.
- A project lead hands in requests. Only its own lead can revise a request, withdraw it or hand it in again.
- Only a finance director sets ceilings, accepts, moves, returns or ends a request, and manages people.
- A director doesn't hand in or revise requests, and nobody decides on a request of their own. A lead who is made a director can still withdraw theirs.
- Who may hand in, withdraw and decide on a new estimate is as for requests. Everyone sees its figures, but its reasons are part of the history.
- Only a director changes a request's lead, never for their own request, and doing so changes nothing in the budget.
- Only a request's present lead and the directors can read its history, with its notes, or add to it. That includes its reason under "Why", in the list and the spreadsheet, so a lead sees the "Why" of their own requests only.
- A reason that's shown under "Why" belongs to that request as it stands now, and never to an estimate that wasn't accepted.
- Only a director sets or changes anyone's name.
- Only directors see people's email addresses.

### The budget
- No year is ever committed beyond its ceiling, running costs included. Every year after the tenth is held to the tenth's ceiling, so that a late start can't push its costs off the chart.
- A start is offered only if it's in the ten years, follows the prerequisite's completion, and keeps every year within its ceiling. Only an offered start can be accepted.
- The earliest start that's shown is the first that's offered.
- Two acceptances, of starts or of estimates, can't spend the same room in the budget.
- Saving ceilings never replaces a figure that the director wasn't shown.
- No accepted project starts before its prerequisite is finished.
- Nobody alters a request while it stands accepted, with one exception. Its costs change when a director accepts its lead's estimate, exactly as it was handed in.
- A year that has passed keeps its cost, and stays a year of building or of running.
- An estimate that isn't accepted changes nothing in the budget.
- An estimate can be accepted exactly when it leaves the past alone, every year to come then stays within its ceiling, and no accepted project would start before its prerequisite is finished.
- A trial of estimates and starts is accepted whole or not at all, and nothing moves unless the director chose it.
- Nothing is accepted for a year that has passed, and a project that began in an earlier year can't be moved or returned. It can be ended, which stops its costs after this year and can't be undone.
- The director decides on or hands over the request that they saw, and a lead revises or withdraws the one that they saw. If it has changed since, nothing is saved. The same goes for each step with an estimate.
- A request is never deleted, and its history is never rewritten.

## Other rules that a user would notice

### Years and money
- The ten years are this calendar year, in UTC, and the nine after it. They move on each 1 January, and the new tenth year keeps the ceiling of the year before until the director sets another.
- The server's clock says which year it is. If it's set back, the ten years go back with it, but not to before the year in which the ceilings were last set. A start that's then after the tenth year still stands, and its costs count.
- Amounts are in millions of US dollars, to two decimals, with no inflation. Each is from 0 to 1,000,000 million.
- Building takes from 1 to 10 years, and a project is finished at the end of the last. Its running costs begin the next year, and go on until the director ends it. A project that waits for it may begin that next year too.
- A year's money isn't spent until the year is over. Until then a project that began in it can be moved or returned, which frees all of that year's cost.
- A ceiling can't be set below what's committed. All ceilings are 0 until the director first sets them.
- Saving ceilings changes just the years that the director changed, even from a half-written form. The form and its chart follow the saved ceilings in the rest, and in a year that's typed back to its saved figure.
- If someone else has given one of those years a different figure, nothing is saved. The form names each such year with its saved figure, and keeps the typing until the director has chosen for each.

### Requests
- A lead may have any number of requests, and write any number of comments.
- Two requests can't have the same name, unless one of them is withdrawn. Case, extra spaces and invisible characters don't make a name different, and a name can't be wholly invisible. U+2800 and U+FFF9 to U+FFFC count as invisible. Two that an earlier release let in keep their names, even through a revision, but one that's withdrawn needs a new name to be handed in again.
- A request can't be handed in or revised with any of U+202A to U+202E or U+2066 to U+2069 in its name, even if it had them before. It's refused with the reason. Names in Arabic and other right-to-left scripts are welcome.
- No name of a request or a person reorders the words or figures around it. One that's saved with those characters is shown without them, in the spreadsheet too.
- A request has at most one prerequisite. When it's handed in, that can't be a withdrawn request, or one that waits for it in turn.
- No start is offered while the prerequisite is only waiting, but the director can accept both in one step.
- A project that an accepted one needs can't be returned, delayed past that one's start, or ended unfinished. One that's ended after it was built still counts as finished.
- A request can be withdrawn while a waiting one needs it. The other is then offered no start, and says why, until it names another prerequisite or the first is handed in again and accepted.
- Returning or ending a request takes a reason. A returned or withdrawn request can't be accepted until its lead hands it in again. Its screen shows the starts that it would then be offered.
- If no start fits the ceilings, a waiting request's lane gives its nearest miss. Of the starts that only the ceilings rule out, that's the one whose worst year is over by the least, and the earliest in a tie. Years after the tenth count, and of equally bad years the first is named.
- If the plan as tried is already over a ceiling, that lane blames the trial instead, with the first year that's over and the amount. A lane blames the order of the projects only when that rules out all ten starts.
- A trial of two or more requests that breaks the projects' order is refused by the name of one that's out of order. If it's only over a ceiling, the page and the server say "The trial can't be accepted.", with the first year that's over and the amount. A trial of one request is refused by its name.
- A half-written request, estimate or set of ceilings is kept on that device, for that account, until it's saved or cancelled, even through a sign-out.
- A trial is dropped when its request changes, even by a hand-over, and the spreadsheet never includes trials.

### New estimates
- The lead of an accepted project that isn't ended can hand in a new estimate, whether or not it has begun. That gives each year's building cost, the running cost and a reason, and needn't fit the ceilings.
- The form opens with the project's present figures, even if another estimate is waiting. One that changes none of them is refused.
- A project has one waiting estimate at most. Another replaces it, and the lead can withdraw it. A director accepts it, or declines it with a reason.
- A new running cost counts from the year in which the estimate is accepted, or from the year after building if that's later. Earlier years keep theirs, even if the clock is set back to one of them.
- A waiting estimate stays through a hand-over, and its years move with the project's start. Returning or ending the project drops it for good. A returned request keeps the figures of an estimate that was accepted.
- If a new year has come, and an estimate would now change a past year's building, it can't be tried or accepted. It waits until it's declined, withdrawn or replaced.
- The refusal of an estimate names the project that's held up, or else the first year that's over and the amount.
- Each step with an estimate, and each drop, goes in the history with its figures. It counts as a change to the request, so it drops any trial of that request.

### The "Why" column
- It's the last column of the list of requests and of the spreadsheet. It has a reason alone, word for word, however long ago that was given.
- A returned request has the reason for its latest return, and an ended one the reason for ending it. An accepted one has the reason that came with its last accepted estimate, unless it has been handed in again since. Any other has nothing, and so do the rows for the totals.
- A comment, a move, a hand-over or an estimate that isn't accepted leaves it as it is. After a hand-over, the new lead sees it and the former doesn't.
- The list runs a reason's lines together and cuts it to two, but searches all of it.
- The spreadsheet has all of it in one cell. As in a project's name, a ' goes before anything that could be run as a formula, even after a comma or a line break.

### People
- Disabling a director, or making them a lead, withdraws for good each unused invitation that they were the last to send, and each whose sender isn't known. Whoever did it is told those addresses. People who have joined stay.
- Disabling a lead withdraws no invitation, and nor does a change to someone who is only invited as a director.
- A director can hand over a request of any status, to any other project lead who has joined and isn't disabled. Only its lead changes, and its history gains a line that names the director and both leads.
- After a hand-over, the new lead can do all that a request's own lead can, and reads its whole history. The former is like any other lead.
- A director sets a name at the invitation, or later at People, for anyone, themselves included. A name can't be blank, and two people may share one. A history shows everyone's name as it is today.
