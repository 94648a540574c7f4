# Notes

No question about the spec is open.

## Rules that must always hold

Who may see and do what:

- A visitor, or a newcomer whom no foreman has let in, sees nothing of the workshop and changes nothing in it. A newcomer is never even told that a name is taken.
- Everyone who has been let in sees all the questions, answers, lessons, skills and leaving dates. Only a foreman sees email addresses.
- Only a foreman lets people in, gives roles, keeps the list of skills, and records who has each skill and when they plan to leave.
- Nobody is let in without a foreman choosing that very person, and no invitation hands one person's skills or last day to another.
- Nobody is newly made a foreman before they've joined, except by ADMIN_EMAIL.
- Only a foreman changes the name of someone who has a role, and no change gives two such people one name, be it an invitation, a letting in or a renaming. That includes those who are invited or disabled.
- Nobody writes under someone else's account, or changes someone else's words. A withdrawal names the person who made it, and so does cancelling a lesson.
- A link or a code is only mailed to the address that was typed for it, in one of that address's spellings.

Questions and answers:

- Only an apprentice asks a question, and only someone who has its skill, and hasn't left, answers it.
- Only the apprentice who asked records a try at the bench, or accepts an answer. A foreman can't do it for them.
- An answer is only accepted while its question is open, after the asker has tried that very answer, and if the latest try worked. It then stays accepted.
- An answer doesn't change once it has been tried, and a try or a remark never changes. No question, answer, try or remark is ever deleted.
- A question, an answer, a try and a remark each keep the time that they were first written at, so nobody can jump a queue by rewording or reopening.

Deadlines:

- A question's deadline is the latest leaving date among the people with its skill. It has none while any of them has no plan to leave.
- A veteran's queue has every open question in their skills, and those that will soonest have nobody left to answer are on top.
- The timeline counts each open question once, at the departure after which nobody can answer it.

Lessons, of which those that are neither started nor cancelled are "to come":

- Whatever is changed, the teacher of a lesson to come has its skill, and neither they nor its learners will have left by its day.
- Nobody is in two lessons at once, as teacher or learner, and no lesson has more learners than places. One may start as another ends, and cancelled ones don't count.
- Lessons change no deadline, queue or count of questions. Being shown a skill isn't a try at the bench, and gives nobody the skill.
- A lesson is offered in the skill that its teacher chose. Its teacher, skill, note and number of places never change, and it's never deleted.
- Only its teacher moves a lesson, and only while it's to come. It keeps its learners.
- Only its teacher or a foreman cancels a lesson, before it starts, and it's never restored.
- Only an apprentice other than its teacher takes a place, for themselves, and only one. Places don't change once a lesson has started.
- Only its teacher records which of its learners came, once it has started and unless it was cancelled.

## Other rules

These are the ones that neither SPEC.md nor README.md gives.

Accounts:

- Letting someone in, even after they were turned away, or turning them away first asks the foreman to confirm, with their name, their address and any role that they'd get. Someone who was turned away stays disabled until they're enabled.
- Someone who is invited has their role at once, and can be moved between apprentice and veteran. They've joined once they've chosen a password.
- An invitation to an invitee's address under another name is refused and names them, even if their link has expired. Under their own name it gives them the role and that spelling of the name, and a new link replaces their old one.
- A foreman can demote or disable any other foreman, but not themselves.
- A foreman's decision about an account is refused if its role, or whether it's invited, active or disabled, has changed since the screen showed it.
- A domain with ß or an umlaut is the same as its xn-- spelling, and never the same as one with ss. Spaces around an address don't count. Someone who joins or is invited is saved under the xn-- spelling, which People shows, and ADMIN_EMAIL is saved as it's written.
- If an earlier release gave one address two accounts, signing in opens the one whose password it is. If that's both, and for "Forgot your password?", one that isn't disabled comes first, and then the one that's spelled as typed.

Names:

- Two names, of people or of skills, are the same whatever their case and the spaces around them. Those that only look alike, by an accent, a second space or a letter from another alphabet, are different. No two skills have the same name, and a refusal for a name that's taken says so.
- A newcomer can change their own name, to any name, and is let in under the one that they have at that moment. A foreman can rename anyone. Everyone else's account screen shows their name, and says to ask a foreman.
- ADMIN_EMAIL's foreman gets the first of "Foreman", "Foreman 2" and so on that nobody with a role has.

Skills and leaving dates:

- A skill can be recorded for anyone who has a role, even before they've joined. They then count toward its deadline, have a queue and may answer.
- Until they've joined, even if their invitation has expired, they're marked "Hasn't joined yet" wherever a skill's people are listed. Above its departures, the timeline names them with their skills, and says that its counts rely on them. While another leaving date is tried out, it goes by that.
- A leaving date is someone's last working day, by the calendar in Germany, and may be in the past. They can still answer on it, and a question is stranded from the next day. People who leave on the same day are one departure.
- Access lasts until a foreman disables the account, since a mistyped date mustn't lock anyone out. Someone whose last day has passed can't answer, but can do the rest, and a foreman keeps their powers.
- A disabled account counts as having left the day before, unless it left earlier. Enabling it brings back the recorded date.

Questions:

- A question stays open, and in a queue, until it's accepted or withdrawn, since an answer may fail at the bench. The number beside the queue counts only those that need an answer, or another one.
- A question with no deadline comes last. One about a skill that nobody has can be asked, and counts as stranded already.
- If its asker has left, a question stays in the queues and on the timeline until a foreman withdraws it.
- An asker who has been given another role can still try and accept answers. The link to their questions only shows while it's their turn.
- An apprentice who has a skill may answer their own question, and accept that answer, since they may have learned it after asking.
- Rewording a question includes moving it to another skill. A withdrawn question takes no answers or tries.
- Its author can revise an answer until it has been tried, as long as they could still answer the question. It can still be tried and accepted after they've left.
- A try worked, helped partly or failed.
- Anyone who has been let in can add a remark to any question, open or closed.
- An answer, a try or a withdrawal is refused if what it responds to has changed since the screen showed it. For a withdrawal, that's anything that has been written on the question.
- A line break, which a new or changed title can't have, is any of Unicode's seven.
- A title has up to 160 characters, a remark 1,000, and a question's details, each part of an answer and a try's note 5,000. A person's name has up to 100, a skill's name 60, and its summary 300. There's no limit on how many a member writes.

Lessons:

- Anyone who can answer in a skill can offer a lesson in it, whatever their role. The form keeps the skills that it opened with, and an offer in one that they've lost meanwhile is refused.
- A lesson has a day, a start and a later end, both from 05:00 to 22:00, and a note of up to 300 characters, which may be blank. It has started from the moment of its start, and ended from that of its end.
- Someone who is given another role keeps their places, and can still give them up.
- A lesson can be moved wherever it's listed, and any number of times, even back. The new day and times have a new lesson's limits, and may overlap the old ones. Everything then goes by the new time, and until it starts or is cancelled it's marked "Moved from", with its old day and times. Saving the ones that it already has isn't a move.
- A refusal for being in two lessons at once names the other lesson. A refused move names the first person that it doesn't suit, by a clash or by their last day: the teacher, and then the learners as they're listed.
- A lesson that was moved away and back counts as being at the time that the screen showed. Giving up a place doesn't depend on that time. Cancelling is refused if the lesson's learners have changed since the screen showed it.
- A cancelled lesson keeps its learners, so that they see it as theirs.
- When a foreman moves a last day, takes away a skill or disables someone, each lesson to come that its teacher could no longer give is cancelled, and each place in one that its learner would have left before is freed. Undoing the change brings nothing back. Such a lesson shows the first of these reasons that applies: its teacher was disabled, will have left, or no longer has the skill.
- The foreman is first told how many lessons and places that is, unless it's none. If either number is different by the time that they save, nothing is saved.
- A teacher can correct who came at any time, even without the skill or after their last day, but not while their account is disabled. Those who came have been shown the skill.
- The Lessons screen lists those that haven't ended, cancelled or not, by their start and then by when they were offered. Past ones follow in the opposite order, 25 to a page, and include those that were cancelled.
- The timeline warns of a lost skill if nobody who stays has been shown it and no lesson in it is to come. So any lesson to come lifts the warning, even one with no learners.
- No mail is sent about lessons.

Searching:

- A search ignores case and accents, and needs each of its words. Only its first 200 bytes count.
- The board searches a question's title, its details and its asker's name. The handbook searches the skill's name, the title, the details, the answer, its author's and its asker's names, and the note of the try that it shows.
- The board refuses a filter of over 20,000 bytes, which is about 500 skills, or a sort order of over 200.

Screens:

- They're in English, and a lesson's times are by the 24-hour clock in Germany, wherever the reader is.
- A moved lesson's real time is larger and bolder than its old one, and only the words "Moved from" are amber.
- Time that's left is shown in days up to 60, and then in whole months or years, rounded down. It's red up to 45 days, and amber up to 183.
