# Notes

## Open questions about the spec

Each has the answer that the app gives today. The first five can do harm, so the owner should settle them before a release.

- **May someone take a colleague's name?** Yes. Otto can rename himself Greta, and his answers then read as hers to everyone. The alternative is that only a foreman changes the name of someone who has been let in.
- **Does someone count toward a deadline before they've taken up their invitation?** Yes, even once it has expired. So an invitee with no plan to leave lifts a deadline, and hides that its questions will be stranded. The alternative is to count them from their first password.
- **Do a foreman's invitations end when that foreman is disabled or demoted?** No. One who invited a second address of their own as a foreman can come back by it, unless another foreman withdraws that invitation. The alternative is to end them.
- **Does someone lose access after their last day?** Only when a foreman disables them. Until then they read everything, and a foreman keeps all their powers. The alternative is to shut them out on the next day.
- **May an apprentice who has a skill answer their own question?** Yes, and accept that answer into the handbook, with nobody else involved. The alternative is to refuse such an answer.
- **What if the apprentice who asked has left?** Nobody can accept an answer then, so the question stays in the queues and on the timeline until a foreman withdraws it.
- **What if they've been given another role?** They can still try and accept answers to their questions. The link to those only shows while it's their turn.
- **What if nobody has a question's skill?** There's no latest leaving date then. The question can still be asked, and it counts as stranded already.
- **Can someone answer on their leaving date?** Yes. It's their last working day, by the calendar in Germany, and the question is stranded from the next day.
- **Whose departure strands a question if its last two people leave on one day?** They're one departure on the timeline, so the question is counted once.
- **Is a question that has an answer still open?** Yes, until an answer is accepted, since it may fail at the bench.
- **Is it enough to have tried an answer?** No. The latest try has to have worked.
- **Who may see leaving dates?** Everyone whom a foreman has let in, since every deadline gives one away.
- **Should the screens be in German?** They're in English, as the spec is.

## Rules that must always hold

Who may see and do what:

- A visitor, or a newcomer whom no foreman has let in, sees nothing of the workshop and changes nothing in it.
- Everyone who has been let in sees all the questions, answers, skills and leaving dates. Only a foreman sees email addresses.
- Only a foreman lets people in, gives roles, keeps the list of skills, and records who has each skill and when they plan to leave.
- Only an apprentice asks a question.
- Only someone who has a question's skill, and hasn't left, answers it.
- Only the apprentice who asked records a try at the bench.
- Only the apprentice who asked can accept an answer. A foreman can't do it for them.
- Nobody writes under someone else's account, or changes someone else's words. A withdrawal names the person who made it.

Answers:

- An answer is only accepted after the asker has tried that very answer at the bench, and the latest try worked.
- An answer doesn't change once it has been tried, and a try is never changed or removed.
- Only an open question's answer is accepted, so a withdrawn one has to be reopened first.
- An accepted answer stays accepted. No question or answer is ever deleted.

Deadlines:

- A question's deadline is the latest leaving date among the people with its skill. It has none while any of them has no plan to leave.
- A veteran's queue has every open question in their skills, and those that will soonest have nobody left to answer are on top.
- A question is dated when it's asked. Rewording or reopening it doesn't change that, so nobody can jump a queue by it.
- The timeline counts each open question once, at the departure after which nobody can answer it.

## Other rules

People:

- Anyone may make an account, and is a newcomer until a foreman gives them a role. Someone who is invited gets theirs at once. Nobody is made a newcomer again.
- A foreman can demote or disable any other foreman, but not themselves.
- A foreman's decision about an account is refused if its role, or whether it's invited, active or disabled, has changed since the screen showed it.
- A skill can be recorded for anyone who has a role, even before they've taken up their invitation. They then count toward its deadline, have a queue and may answer, even their own question.
- Someone whose last day has passed can't answer, but can do the rest until their account is disabled.
- A disabled account counts as having left the day before, unless it left earlier. Enabling it brings back the recorded date.
- A leaving date may be in the past.

Skills:

- No two skills have the same name, whatever its case.
- A skill can't be removed while anyone is recorded with it, or once it has been asked about.

Questions:

- Of two questions with the same deadline, the one that has waited longer comes first. Those with no deadline come last.
- A question stays in a queue until it's accepted or withdrawn. The number beside the queue counts only those that need an answer, or another one.
- Its asker can reword an open question, or move it to another skill, until it has an answer.
- Its asker or a foreman can withdraw an open question, and reopen it. A withdrawn question isn't open, and takes no answers or tries.
- Its author can revise an answer until it has been tried, as long as they could still answer the question.
- A try worked, helped partly or failed. One that didn't work needs a note that says what happened.
- An answer can still be tried and accepted after its author has left.
- Anyone who has been let in can add a remark to any question, open or closed. A remark is never changed.
- An answer, a try or a withdrawal is refused if what it responds to has changed since the screen showed it. For a withdrawal, that's anything that has been written on the question.
- A title has up to 160 characters, a remark 1,000, and a question's details, each part of an answer and a try's note 5,000. A person's name has up to 100, a skill's name 60, and its summary 300.

Searching:

- A search ignores case and accents, and needs each of its words. Only its first 200 bytes count.
- The board searches a question's title, its details and its asker's name. The handbook searches the title, the details, the answer and its author's name, but not the skill's name or the note from the bench.
- The board refuses a filter of over 20,000 bytes, which is about 500 skills, or a sort order of over 200.

Time:

- Time that's left is shown in days up to 60, and then in whole months or years, rounded down. It's red up to 45 days, and amber up to 183.
