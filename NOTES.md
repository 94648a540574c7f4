# Notes

## Open questions about the spec

Each has the answer that the app gives today.

- **What if nobody has a question's skill?** There's no latest leaving date then. The question can still be asked, and it counts as stranded already.
- **Can someone answer on their leaving date?** Yes. It's their last working day, by the calendar in Germany, and the question is stranded from the next day.
- **Whose departure strands a question if its last two people leave on one day?** They're one departure on the timeline, so the question is counted once.
- **Is a question that has an answer still open?** Yes, until an answer is accepted, since it may fail at the bench.
- **Is it enough to have tried an answer?** No. The latest try has to have worked.
- **Who may see leaving dates?** Everyone whom a foreman has let in, since every deadline gives one away.
- **Should the screens be in German?** They're in English, as the spec is.

## Rules that must always hold

Who may see and do what:

- A visitor, or a newcomer whom no foreman has let in, sees nothing of the workshop and changes nothing in it.
- Everyone who has been let in sees all the questions, answers, skills and leaving dates. Only a foreman sees email addresses.
- Only a foreman lets people in, gives roles, keeps the list of skills, and records who has each skill and when they plan to leave.
- Only an apprentice asks a question.
- Only someone who has a question's skill, and hasn't left, answers it.
- Only the apprentice who asked records a try at the bench.
- Only the apprentice who asked can accept an answer. A foreman can't do it for them.
- Nobody writes in someone else's name, or changes someone else's words.

Answers:

- An answer is only accepted after the asker has tried that very answer at the bench, and the latest try worked.
- An answer doesn't change once it has been tried, and a try is never changed or removed.
- An accepted answer stays accepted. No question or answer is ever deleted.

Deadlines:

- A question's deadline is the latest leaving date among the people with its skill. It has none while any of them has no plan to leave.
- A veteran's queue has every open question in their skills, and those that will soonest have nobody left to answer are on top.
- The timeline counts each open question once, at the departure after which nobody can answer it.
