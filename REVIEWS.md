# Reviews

## 2027-01-09, a second look, at 88617a6

Three small bugs, all in what the page says. None saves a wrong figure or shows anyone what isn't theirs. Each case begins in 2027, with every ceiling at 10, and amounts are in millions.

### Bug: a lane blames the order of the projects when the ceilings are to blame
- **Input.** "Station" waits, at 12 to build and 1 a year. "Satellite" needs it and waits too, at 2 and 1 a year. On the plan, try Satellite in 2036.
- **Right answer.** Station's lane keeps "No start fits the ceilings. The nearest miss is a start in 2027, with 2027 over by $2m." Only the ceilings rule out its starts from 2027 to 2035, and NOTES.md says that the lane then gives the nearest miss. If "Rocket", at 15, is also tried in 2027, NOTES.md says that the lane blames the trial.
- **What it did.** Both times it said "It wouldn't be finished before Satellite starts in 2036.", of a project that takes one year to build. That lane's own button for 2027 said "2027 would be $2m over its ceiling." The model in src/scenes/random_plans.tests also expects no word about the ceilings here.

### Bug: a trial that's over a ceiling blames whichever project was picked first
- **Input.** "Maps" waits at 1 to build, and "Rocket" at 15, and neither has a running cost. Try Maps in 2035, and then Rocket in 2027.
- **Right answer.** It names Rocket, as it does when they're picked in the other order, or else the trial as a whole. Maps costs nothing in 2027, and no other start for it would help.
- **What it did.** "Maps can't start in 2035. 2027 would be $5m over its ceiling." The server's refusal is the same. With an estimate picked first, which cuts a 2030 project from 4 to 3, it said "The new estimate for Dish can't be accepted.", which could lead a director to decline a saving.

### Bug: a name can turn the text around it backward
- **Input.** A lead hands in "Dish" followed by U+202E (the invisible right-to-left override), and the director presses "Accept for 2027".
- **Right answer.** The name is refused, or the director is asked "Start Dish in 2027?". What a lead types shouldn't change how the year that's being confirmed reads.
- **What it did.** In Chromium it asked "Start Dish?7202 ni". In a trial of three starts, the other two projects' years were backward as well.
- **Two more cases.** U+202E followed by "hsiD" is saved beside "Dish", and the list has two rows that read the same. And an ordinary Arabic name, "قمر النيل", splits the amount in the chart's tooltip, which shows "2.5$", then the name, and then "m to build".

### For the owner to decide
Each of these was seen, and is either deliberate or left open by the spec.
- **One director can undo another's ceiling without seeing it.** One types 20 for 2028, while another cuts 2033 to 3 and saves. The first is stopped with "Amounts: This changed while you were editing", but isn't shown which year or figure, and their chart still has 10 for 2033. "Keep mine" then saves 2033 as 10 again, and "Use theirs" drops the 20. Nothing keeps a history of the ceilings.
- **A disabled director's invitations still work.** One who is leaving can invite another address of their own as a director, under any name, and join with it after they've been disabled. People lists the invitation, but not who sent it.
- **A half-written estimate keeps old figures.** A lead whose estimate of 6 and 6 is waiting begins another, to change only the running cost. The director accepts the first. The lead is stopped once, and their next press asks to put the building costs back to 4 and 4.
- **A project can be called "Committed" or "Room left".** The spreadsheet then has two rows with that label, and the project's comes first.
- **The list's search misses some of what the list shows:** "New estimate", "None on offer" and "$4m" find nothing.

### What was tried
- **On the built server:** data saved by the first release (a4becff) and opened by this one, going back to that release (it refuses to start, and nothing is lost), a second server on the same data, data through a link, the folder replaced while in use (saves are refused), a missing disk, an ADMIN_EMAIL that a lead or a demoted director has, a mail relay that's down until after a restart, the spreadsheet's caching, and README.md's steps for starting it. With 800 requests, the plan was served in 0.6 s, and 400 starts were accepted together in 0.02 s.
- **Accounts and faults, in scenes:** links that were used, expired or withdrawn, links for someone who was disabled or has changed their password, odd email addresses, a full or failing disk, and a power cut.
- **The page:** a request revised, an estimate withdrawn or the room spent under an open question, also while a comment was being saved. Then Back and drafts after a change of account, drafts in two tabs, a hand-over under an open screen, edited addresses, markup in names, a project 25 years on, dark mode, printing and a phone on its side.
- **Not tried:** backups and `stet deploy docker`, which need tools that weren't installed. For the same reason `stet release --verify` passed without verifying.

## 2027-01-09, at 989500f

One small bug. Nothing was found wrong in the money, the starts, the "Why" column or who sees what.

### Bug: some invisible characters make a request's name different, or are the whole name
- **Input.** One lead has a waiting request called "Dish". At New request, another hands in three: "Dish" followed by U+2800 (the blank Braille pattern), "Dish" followed by U+FFFC (which marks where a picture was in pasted text), and U+2800 alone.
- **Right answer.** All three are refused, as they are with U+200B or U+3164. NOTES.md says that invisible characters don't make a name different, and that a name can't be wholly invisible. People choose a prerequisite by its name alone.
- **What it did.** It saved all three. In Chromium, the list has three rows that read "Dish" and one with no name, and "Has to follow" offers all four.

### For the owner to decide
Each of these was seen, and is either deliberate or left open by the spec.
- **A wrong clock can do lasting harm,** as README.md warns. Set back two days over a new year, it let a director return a project whose first year's $8m was spent. Set three years ahead, saving the ceilings left the plan at 2030 once the clock was put right. README.md doesn't mention a third case: a project that was ended meanwhile stays paid for until 2030, and can't be ended again.
- **A link to a trial can lose part of itself with no notice.** A lead sends "Dish in 2028, Lab in 2027", and then revises Lab. The director's page tries only Dish's delay, and Accept saves that alone. It names what it will save, but doesn't say that the link had more.
- **The spreadsheet isn't always word for word.** A reason with the lines "- steel" and "- freight" reaches the ministry as "'- steel" and "'- freight".
- **A lead sees no "Why" for another lead's request,** while a director's spreadsheet has every private reason. NOTES.md already asks about this.
- **A director can accept a request that they wrote as a lead,** once another director has handed it to someone else.
- **Letters that look alike make a different name,** as README.md says. "Dish" with a Cyrillic і was saved beside "Dish".
- **A long name for a lead pushes "Why" out of sight.** With one of 98 characters, the list at 1,280 pixels is cut off in "To build".

### What was tried
- **On the built server:** a stranger, a call from another site, amounts and years beyond their limits, 20 acceptances racing for room for two, a kill and then a repeated call, a data file cut short (it refuses to start), and 800 reasons of 2,000 emoji.
- **Money and time, in scenes:** hundredths that just fit, the largest amounts, amounts typed in five languages, a page left open over a new year, a restart with the clock set back, a prerequisite that's withdrawn or ended unfinished, and an estimate replaced under an open dialog.
- **People:** two directors demoting or disabling each other at once, a demoted director's open tabs, and inviting an address twice.
- **The page:** drafts through a reload, a move, a return and a lost reply, a list that was offline through a restart, sorting, searching reasons in several scripts, reasons that look like formulas, a phone, and 2,100 random steps.
