# Reviews

## 2027-01-09, at 989500f

One small bug. Nothing was found wrong in the money, the starts, the "Why" column or who sees what.

### Bug: some invisible characters make a request's name different, or are the whole name
- **Input.** One lead has a waiting request called "Dish". At New request, another hands in three: "Dish" followed by U+2800 (the blank Braille pattern), "Dish" followed by U+FFFC (which marks where a picture was in pasted text), and U+2800 alone.
- **Right answer.** All three are refused, as they are with U+200B or U+3164. NOTES.md says that invisible characters don't make a name different, and that a name can't be wholly invisible. People choose a prerequisite by its name alone.
- **What it did.** It saved all three. In Chromium, the list has three rows that read "Dish" and one with no name, and "Has to follow" offers all four.

### For the owner to decide
Each of these was seen, and is either deliberate or left open by the spec.
- **A wrong clock can do lasting harm,** as README.md warns. Set back two days over a new year, it let a director return a project whose first year's $8m was spent. Set three years ahead, saving the ceilings left the plan at 2030 once the clock was put right. README.md doesn't mention a third case: a project that was ended meanwhile stays paid for until 2030, and can't be ended again.
- **A link to a trial can lose part of itself with no notice.** A lead sends "Dish in 2028, Lab in 2027", and then revises Lab. The director's page tries only Dish's delay, and Accept saves that alone. It names what it will save, but doesn't say that the link had more.
- **The spreadsheet isn't always word for word.** A reason with the lines "- steel" and "- freight" reaches the ministry as "'- steel" and "'- freight".
- **A lead sees no "Why" for another lead's request,** while a director's spreadsheet has every private reason. NOTES.md already asks about this.
- **A director can accept a request that they wrote as a lead,** once another director has handed it to someone else.
- **Letters that look alike make a different name,** as README.md says. "Dish" with a Cyrillic і was saved beside "Dish".
- **A long name for a lead pushes "Why" out of sight.** With one of 98 characters, the list at 1,280 pixels is cut off in "To build".

### What was tried
- **On the built server:** a stranger, a call from another site, amounts and years beyond their limits, 20 acceptances racing for room for two, a kill and then a repeated call, a data file cut short (it refuses to start), and 800 reasons of 2,000 emoji.
- **Money and time, in scenes:** hundredths that just fit, the largest amounts, amounts typed in five languages, a page left open over a new year, a restart with the clock set back, a prerequisite that's withdrawn or ended unfinished, and an estimate replaced under an open dialog.
- **People:** two directors demoting or disabling each other at once, a demoted director's open tabs, and inviting an address twice.
- **The page:** drafts through a reload, a move, a return and a lost reply, a list that was offline through a restart, sorting, searching reasons in several scripts, reasons that look like formulas, a phone, and 2,100 random steps.
