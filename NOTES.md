# Notes

## Open questions about the spec

Each has the answer that the app gives today.

- **Should the server start if ADMIN_EMAIL has a letter outside ASCII before its @, and an earlier release already gave it an account?** It doesn't, and says why. Without that setting it starts, and the account can sign in. The alternative is to refuse only an address that has no account.

## Rules that must always hold

Who may see and do what:

- A visitor, or a newcomer whom no foreman has let in, sees nothing of the workshop and changes nothing in it.
- Everyone who has been let in sees all the questions, answers, lessons, skills and leaving dates. Only a foreman sees email addresses.
- Only a foreman lets people in, gives roles, keeps the list of skills, and records who has each skill and when they plan to leave.
- Only an apprentice asks a question.
- Only someone who has a question's skill, and hasn't left, answers it.
- Only the apprentice who asked records a try at the bench.
- Only the apprentice who asked can accept an answer. A foreman can't do it for them.
- Nobody writes under someone else's account, or changes someone else's words. A withdrawal names the person who made it, and so does cancelling a lesson.
- Only a foreman changes the name of someone who has a role, and no change gives two such people one name. That includes those who are invited or disabled.
- A newcomer is never told that a name is taken.
- Nobody is newly made a foreman before they've joined, except by ADMIN_EMAIL.
- Nobody is let in without a foreman choosing that very person, and no invitation hands one person's skills or last day to another.
- A link or a code is only mailed to the address that was typed for it, in one of that address's spellings.

Answers:

- An answer is only accepted after the asker has tried that very answer at the bench, and the latest try worked.
- An answer, a try and a remark are each dated when they're written. Revising an answer doesn't change that.
- An answer doesn't change once it has been tried, and a try is never changed or removed.
- Only an open question's answer is accepted, so a withdrawn one has to be reopened first.
- An accepted answer stays accepted. No question or answer is ever deleted.

Deadlines:

- A question's deadline is the latest leaving date among the people with its skill. It has none while any of them has no plan to leave.
- A veteran's queue has every open question in their skills, and those that will soonest have nobody left to answer are on top.
- A question is dated when it's asked. Rewording or reopening it doesn't change that, so nobody can jump a queue by it.
- The timeline counts each open question once, at the departure after which nobody can answer it.

Lessons, of which those that are neither started nor cancelled are "to come":

- Whatever is changed, the teacher of a lesson to come has its skill, and neither they nor its learners will have left by its day.
- Nobody is in two lessons at once, as teacher or learner, and no lesson has more learners than places. One may start as another ends, and cancelled ones don't count.
- Lessons change no deadline, queue or count of questions. Being shown a skill isn't a try at the bench, and gives nobody the skill.
- A lesson is offered in the skill that its teacher chose.
- A lesson is never restored or deleted, and its teacher, skill, note and number of places never change. Only its teacher or a foreman cancels it, before it starts.
- Only its teacher moves a lesson, and never once it has started or been cancelled.
- A move keeps the lesson's teacher, skill, note, number of places and learners.
- Only an apprentice other than its teacher takes a place, for themselves, and only one. Places don't change once a lesson has started.
- Only its teacher records which of its learners came, once it has started and unless it was cancelled.

## Other rules

People:

- Anyone may make an account, and is a newcomer until a foreman gives them a role. Someone who is invited gets theirs at once. Nobody is made a newcomer again.
- Letting someone in or turning them away first asks the foreman to confirm, with their name, their address and any role that they'd get. So does giving a role to someone who was turned away. Declining changes nothing.
- A newcomer can change their own name, to any name. A foreman can rename anyone. Everyone else's account screen shows their name, and says to ask a foreman.
- People's names are compared as skills' names are. An invitation, a letting in or a renaming that would give someone with a role the name of another is refused, with the reason.
- Names that only look alike, by an accent, a second space or a letter from another alphabet, are allowed. A newcomer is let in under the name that they have at that moment.
- People who already share a name keep it until one is renamed, and everything else works for them.
- ADMIN_EMAIL's foreman gets the first of "Foreman", "Foreman 2" and so on that nobody with a role has.
- A domain with ß or an umlaut is the same as its xn-- spelling, and never the same as one with ss. Someone who joins or is invited is saved under the xn-- spelling, which People shows. Spaces around an address don't count.
- An address gets one account, however it's spelled. ADMIN_EMAIL's is saved as it's written, and adds nobody if its address has an account under any spelling.
- If an earlier release gave one address two accounts, both stay, and signing in opens the one whose password it is. If that's both, and for "Forgot your password?", one that isn't disabled comes first, and then the one that's spelled as typed.
- An account that already has a letter outside ASCII before its @ keeps its address, and can sign in or be invited again.
- An invitation is for an apprentice or a veteran. Someone has joined once they've chosen a password, and until then they can be moved between those two roles, but not made a foreman.
- An invitation to an invitee's address under another name is refused and names them, even if their link has expired. Under their own name it gives them the role and a new link, and they keep their skills and last day.
- A foreman can demote or disable any other foreman, but not themselves.
- A foreman's decision about an account is refused if its role, or whether it's invited, active or disabled, has changed since the screen showed it.
- A skill can be recorded for anyone who has a role, even before they've taken up their invitation. They then count toward its deadline, have a queue and may answer.
- Until they've joined, even if their invitation has expired, they're marked "Hasn't joined yet" wherever a skill's people are listed.
- Above its departures, the timeline names everyone who has a skill, hasn't left and hasn't joined, with their skills, and says that its counts rely on them. While another leaving date is tried out, it goes by that.
- An apprentice who has a skill may answer their own question, and accept that answer, since they may have learned it after asking.
- A leaving date is someone's last working day, by the calendar in Germany. They can still answer on it, and a question is stranded from the next day.
- Access lasts until a foreman disables the account, since a mistyped date mustn't lock anyone out. Someone whose last day has passed can't answer, but can do the rest, and a foreman keeps their powers.
- A disabled account counts as having left the day before, unless it left earlier. Enabling it brings back the recorded date.
- A leaving date may be in the past.

Skills:

- No two skills have the same name, whatever its case and the spaces around it. Accents count.
- A skill can't be removed while anyone is recorded with it, or once it has been asked about or has a lesson, even a cancelled one.

Questions:

- Of two questions with the same deadline, the one that has waited longer comes first. Those with no deadline come last.
- A question stays open, and in a queue, until it's accepted or withdrawn, since an answer may fail at the bench. The number beside the queue counts only those that need an answer, or another one.
- A question can be asked about a skill that nobody has, and counts as stranded already.
- People who leave on the same day are one departure on the timeline.
- If its asker has left, nobody can accept an answer in their place. The question stays in the queues and on the timeline until a foreman withdraws it.
- An asker who has been given another role can still try and accept answers. The link to their questions only shows while it's their turn.
- Its asker can reword an open question, or move it to another skill, until it has an answer.
- Its asker or a foreman can withdraw an open question, and reopen it. A withdrawn question isn't open, and takes no answers or tries.
- Its author can revise an answer until it has been tried, as long as they could still answer the question.
- A try worked, helped partly or failed. One that didn't work needs a note that says what happened.
- An answer can still be tried and accepted after its author has left.
- Anyone who has been let in can add a remark to any question, open or closed. A remark is never changed.
- An answer, a try or a withdrawal is refused if what it responds to has changed since the screen showed it. For a withdrawal, that's anything that has been written on the question.
- A new or changed title has no NUL and no line break, which is any of Unicode's seven. A question that already has such a title can keep it, even when its details or skill are changed.
- A title has up to 160 characters, a remark 1,000, and a question's details, each part of an answer and a try's note 5,000. A person's name has up to 100, a skill's name 60, and its summary 300. There's no limit on how many a member writes.

Lessons:

- Anyone who can answer in a skill can offer a lesson in it, whatever their role. It starts in the future, on or before their last day.
- The form for an offer keeps the skills that it opened with, even if its question is moved or the teacher's skills change. An offer in a skill that they've lost meanwhile is refused.
- A lesson has a day, a start and a later end, both from 05:00 to 22:00, 1 to 6 places, and a note of up to 300 characters, which may be blank. It has started from the moment of its start, and ended from that of its end.
- Nobody takes a place in a lesson that's after their last day. Someone who is given another role keeps their places, and can still give them up.
- Its teacher can move a lesson to come wherever it's listed, as often as they like. The new day and times have a new lesson's limits, and may overlap the old ones. Everything then goes by the new time, but it keeps its turn among lessons that start together.
- Saving the day and times that a lesson already has changes nothing.
- Until it starts or is cancelled, a moved lesson is marked "Moved from", with the day and times that it had before its latest move. Moving it back is a move too.
- An offer, a place or a move that would put someone in two lessons at once is refused, and the refusal names the other. So is a move to after a learner's last day. A refused move names the first person that it doesn't suit: the teacher, and then the learners as they're listed.
- Taking a place, cancelling and moving are refused if the lesson isn't at the time that the screen showed. One that was moved away and back is at that time. Giving up a place doesn't depend on it.
- Cancelling is also refused if the lesson's learners have changed since the screen showed it.
- A cancelled lesson keeps its learners, so that they see it as theirs. Nothing about it changes again.
- When a foreman moves a last day, takes away a skill or disables someone, each lesson to come that its teacher could no longer give is cancelled, and each place in one that its learner would have left before is freed. Undoing the change brings nothing back.
- Such a lesson shows the first of these reasons that applies: its teacher was disabled, will have left, or no longer has the skill.
- The foreman is first told how many lessons and places that is, unless it's none. If either number is different by the time that they save, nothing is saved.
- A teacher can correct who came at any time, even without the skill or after their last day. If their account is disabled, it has to be enabled again for that. Those who came have been shown the skill.
- The Lessons screen lists those that haven't ended, cancelled or not, by their start and then by when they were offered. Past ones follow in the opposite order, 25 to a page, and include those that were cancelled.
- An open question's screen lists the lessons to come in its skill.
- Under Skills, each skill lists who has been shown it and hasn't left, and in how many lessons.
- For each skill that a departure loses, the timeline names those who have been shown it and will still be there the next day, and counts its lessons to come. With neither, it warns, so any lesson to come lifts the warning, even one with no learners. A leaving date that's tried out changes these as saving it would, but cancels nothing.
- No mail is sent about lessons.

Searching:

- A search ignores case and accents, and needs each of its words. Only its first 200 bytes count.
- The board searches a question's title, its details and its asker's name. The handbook searches the skill's name, the title, the details, the answer, its author's and its asker's names, and the note of the try that it shows.
- The board refuses a filter of over 20,000 bytes, which is about 500 skills, or a sort order of over 200.

Screens:

- They're in English.
- A lesson's times are by the 24-hour clock in Germany, wherever the reader is.
- A moved lesson's real time is larger and bolder than its old one, and only the words "Moved from" are amber.
- Time that's left is shown in days up to 60, and then in whole months or years, rounded down. It's red up to 45 days, and amber up to 183.
