# Ask Before They Retire

In a lens workshop, veterans know skills such as polishing or cementing by feel, and what nobody has asked them is lost when they leave. This is the workshop's question board. It orders the apprentices' questions by how soon the last person who can answer them will leave. A question that nobody is left to answer is *stranded*.

- **Apprentices** ask about a skill, try each answer at the bench, and accept one that worked. They also take places in lessons.
- **Veterans** answer from a queue that has the most pressing questions on top. Anyone who has a skill can also offer a lesson in it, move it, and record who came.
- **The foreman** invites people, and records who has each skill and when they plan to leave. Anyone may also make an account, and is a newcomer until a foreman lets them in.
- **Everyone** who has been let in sees the board, the lessons, a handbook of the accepted answers, and a timeline of how many open questions each departure would strand. Another leaving date can be tried out there, without saving anything.

It's a web page and its server, written in Stet. NOTES.md has the rest of the workshop's rules.

## From an empty server to an accepted answer

Start the server in this folder, and leave it running. It saves in data/, and prints each mail instead of sending it.

    ADMIN_EMAIL=you@example.com ADMIN_PASSWORD=a-long-password stet run

1. Open http://127.0.0.1:8080, and sign in with that address and password. You're the foreman.
2. Under **Skills**, use **New skill** to add Polishing and Centering.
3. Under **People**, use **Invite someone** to invite Ann at ann@example.com as an apprentice, and Otto at otto@example.com as a veteran. The server prints a link for each of them, on a line that has `mail:` in it.
4. Press **Edit** beside Otto, give him both skills and a last working day ten days from today, and save. Give yourself Polishing in the same way, with no last day. Then sign out.
5. Open Ann's link, choose a password, and sign in as her. Use **Ask a question** to ask "How soft should the pitch be?" about Polishing. Go back to **My questions**, and ask "Why does the lens wobble?" about Centering. Then sign out.
6. Open Otto's link, choose a password, and sign in as him. **My queue** has the wobble on top, with "10 days left", since only he knows Centering. The pitch says "No deadline", since you're staying.
7. Open the **Timeline**. It says "Losing Otto would strand 1 question". Follow that question, write what to do, and press **Send answer**. Then sign out.
8. Sign in as Ann, and open the question under "Your turn". Press **I've tried it**, choose **It worked**, and press **Record this try**. Then press **Accept this answer**, and confirm.

The answer is now in the **Handbook**, and the timeline says "Losing Otto would strand nothing".

## Known limits

- Escape, or a tap beside a dialog, throws away what was typed in it.
- Under Skills, Ätzen comes after Zentrieren, and the handbook mixes the entries of Läppen and Lappen.
- A tried-out date still counts for a teacher who has been disabled.
- "Moved from" gives only the latest move, until the lesson starts. A place that a foreman's change frees leaves no trace.
- Only the server's log tells of an invitation that the relay refuses.
- A skill that's removed while it's picked in someone's record blocks Save there.
- A clock that's set back past a lesson's start lets it be moved again.

## Putting it online

Stet's web pages are still experimental. This builds the server for Linux, with the page inside it:

    stet release --verify --target x86_64-linux-gnu

Ship everything in out/, and run out/main. For a hosting service, `stet deploy docker` then adds a Dockerfile and out/backup. That and `--verify` need Stet's extra tools, which are a separate download, and the release is made without them too. The server answers /healthz while it's up, and takes these settings from its environment:

- HOST=0.0.0.0 serves other machines, and PORT is 8080 by default. HOSTS lists the names that people call it by, separated by commas, such as ask.example.com or a router's nas.lan or nas.fritz.box. The server refuses any other, apart from an address or a local name such as localhost.
- STET_BEHIND_PROXY=https says that a proxy in front of it handles TLS. With no proxy, as on a local network, set it to `none`. Passwords and cookies then travel unencrypted.
- DATA is the folder that it saves in, which has to be on a disk that lasts. After the first start, set DATA_THERE=1, so that it won't start empty if that disk is missing.
- ADMIN_EMAIL and ADMIN_PASSWORD add a foreman, without whom nobody can be let in. Use an address that's yours, since its mail can reset the password. If no foreman can sign in, a new address adds another. An address that already has an account, under any spelling, adds nobody.
- SMTP is the mail relay's HOST:PORT, and SMTP_LOGIN is user:password@HOST if it needs a login. MAIL_FROM is the sender's address, and SITE_URL is where a mail's links lead. Nobody can join or be invited without mail.

**Backups.** Use `out/backup --from FOLDER --to NEW_FOLDER`, and never copy a running server's folder with cp. If you don't have out/backup, stop the server before you copy the folder. Take a backup before you upgrade, since an older release may refuse what a newer one has saved, as one from before lessons could be moved does.

**Addresses.** An address may have ß or an umlaut after its @, but a new one can't have a letter outside ASCII before it. With jürgen@example.com as ADMIN_EMAIL, the server says why and doesn't start, even if that account exists. Without that setting it starts, and such an account can sign in or be invited again. A domain with a symbol or a full-width letter has to be entered in its xn-- spelling.

**Invitations.** An invitation is for an apprentice or a veteran, who can be made a foreman once they've joined. Its link works for a week. It stands until it's withdrawn, whoever sent it, and so does one for a foreman that an earlier release sent. So when you disable or demote a foreman, look under People for anyone who is marked "Invited", and withdraw the invitations that you don't trust.

**Upgrading.** An earlier release saved an address that was typed with ß in its domain under ss, which is another domain. Those accounts keep their addresses, so look under People, and withdraw or disable any that are wrong. People who already share a name keep it until one is renamed, and a question can keep a title that has a line break or a NUL, even when the rest of it is edited.

## What's proved, and what's only tested

It's proved that only the apprentice who asked accepts an answer, and only after a try that worked. It's also proved that the server's queues and the timeline's counts follow from the foreman's records, that nobody is in two lessons at once, and that a newcomer can't read the workshop. Signing in, mail, searching and all that the page shows are only tested. The rest of this section says just where the line is.

### Every change that the server saves

These are proved in src/rules.stet. First come the questions and answers:

- Only an apprentice asks. Only the asker rewords a question, while it's open and has no answer. Only they or a foreman withdraw or reopen it.
- A new or changed title has no line break and no NUL. Which characters count as those is only tested.
- Only someone who has the skill, and hasn't left, answers.
- Only the asker records a try, and one that didn't work has a note. A try never changes, and nor does an answer that has been tried.
- Only the asker accepts an answer, while the question is open, and after their latest try of that answer worked. It then stays accepted.
- A question, an answer, a try and a remark are each dated when they're first saved, and that never changes.
- Nobody writes a question, an answer, a remark or a withdrawal under someone else's account. No question, answer or remark is ever deleted, and a remark is on a question that exists.

These are about people and skills:

- A newcomer changes no question, answer, try, remark or lesson.
- Only a foreman changes the skills, who has them, or a leaving date. A skill isn't removed while someone has it, or once it has a question or a lesson, even a cancelled one.
- Only a foreman changes someone else's name, or the name of someone who has a role.
- Someone who has a role is never given the name of another who does, and a newcomer isn't let in under a name that's taken. That last part is proved only of `set_role` in src/people.stet, which is today's one way of letting them in.
- An invitation changes no saved skills or last day, and gives no existing account another name, as names are compared. That's proved of `Invitation.save` in src/people.stet. It's only tested that a new invitee starts with neither, and that a refused invitation sends no mail and ends no link.

These are about lessons, of which those that are neither started nor cancelled are "to come":

- The teacher of a lesson to come has its skill, and neither they nor its learners will have left by its day. Nobody is in two lessons at once.
- A lesson is offered by its teacher, for the future. It's never deleted, and its teacher, skill, note and number of places never change.
- Only its teacher moves a lesson, to a time in the future, and never once it has started or been cancelled. It keeps its learners, and remembers the time that it had before its latest move.
- Only its teacher or a foreman cancels a lesson, before it starts. It names the one who did, or gives a true reason, such as that its teacher will have left. Nothing about it changes again.
- Only an apprentice other than its teacher takes a place, once and for themselves. A place is only freed by its learner, or by a foreman if the learner will have left. Places don't change once a lesson has started.
- Only its teacher records who came, once it has started, and those are among its learners.
- A change to a lesson changes no question, answer or try. Changing someone's skills or last day only touches the lessons to come that someone could no longer give or be at.

### The server's refusals

- A newcomer can't read or change anything in the workshop, and the refusal gives nothing away (src/privacy.stet).
- The permission checks refuse just those whom they should, and nobody else (src/permissions.stet). That covers answering, revising, trying and accepting, and rewording, withdrawing and reopening a question. It also covers everything that's done to a lesson, including the checks for a clash and of a new time.
- Taking a place, moving a lesson and pressing "Cancel lesson" are refused unless the lesson is at the time that the page says it showed. A move that goes through saves the day and times that were sent (src/lessons.stet).

### The server's lists

These are proved of what the server sends the page, whatever has been saved. src/records.stet says what the saved records mean.

- A question's deadline is the latest leaving date among the people with its skill, and there's none while one of them has no plan to leave. It's marked as stranded just when nobody is left who can answer, and its days left are counted from today. That's proved for a queue, the timeline and the question's own screen. On the board, in an apprentice's own list and under Skills, it's only tested.
- A queue has each open question that its owner can answer today, once, and no other. None runs out sooner than one above it, and of two with the same deadline, the one that has waited longer comes first (src/queue.stet).
- The timeline's counts add up to the number of open questions. It lists as stranded just those that nobody can answer today, and under a departure just those whose deadline is that day. It has each leaving date from today on, once and in order, with the right number of days until it (src/timeline.stet). If another leaving date is tried out, all of that goes by the date as it's typed, even for someone who is disabled.
- For each skill that the timeline lists as lost, it names just those who have been shown it and will be there the next day. It counts no lessons to come just when there are none. If a date is tried out, both go by what saving it would do. Which skills it lists, and how many lessons if there are any, is only tested.
- The timeline's notice about people who haven't joined has just those who have a skill and haven't left. Their names and skills in it are only tested.
- A question's screen lists just the lessons to come in its skill, and none once it's closed (src/threads.stet). Their order and details are only tested.
- Under Skills, those who have been shown a skill are just those who came to a lesson in it and haven't left (src/handover.stet). The number of lessons beside each of them is only tested.

### Where the proofs stop

- They go by what's saved. Apart from a move, it's only tested that an allowed change goes through and saves what was entered, such as a leaving date or how a try went. It's also only tested that disabling someone records them as having left, and that enabling them undoes it.
- They end at the server's reply, and don't cover what the page sends or shows.
- They trust Stet's store and sign-in, and say nothing of a call that crashes. Those about changes don't cover data that another release saved.
- They trust Stet to tell whether two names are the same, and don't cover names that only look alike. They trust src/membership.stet to tell whether someone has a role, and whether they've joined.
- They take the date and time in Germany as given, and don't cover a clock that's set back past a lesson's start.
- The proof about newcomers covers the requests that src/privacy.stet lists, and test/privacy_cases.sh fails if one is missing. It leaves out a person's own account, and the requests that are only for foremen, which the server library guards. It says nothing of how long a reply takes.

### What's checked, and not proved

- Every save is checked to see that only a foreman gives a role, that nobody is made a newcomer again, and that nobody is made a foreman before they've joined.
- Whenever a lesson is made or read, its hours, its note's length and its 1 to 6 places are checked, and so is that it has no more learners than places.
- Each change to someone's record is checked against the numbers of lessons and places that the foreman was told.
- Each time that someone joins, it's checked that they have no role, which is why they may have any name.
- The compiler enforces the limits in package.stet. No code skips a rule's proof, or sets someone's password or address for them. Only src/people.stet, with its part src/first_foreman.stet, acts on someone else's account, and only it and src/addresses.stet list accounts. Only src/search.stet takes apart a search, a filter or a sort order.

### What's only tested

- The tests make changes from a screen that's out of date, by two people at once, and across a lost reply or a restart. src/walkthrough.tests follows the example above.
- src/model.tests compares the queues, the timeline, the names and lost skills of a departure, and the counts beside a queue and in the navigation with a model that goes through the days and counts.
- src/lesson_model.tests compares the lessons' order, times, marks of moves and learners, what's allowed, the numbers that a foreman is told, and who has been shown a skill with a model that counts hours. Other tests have the Lessons screen's pages, the skill that a lesson is offered in, and the lesson and the learner that a refusal names.
- src/access.tests finds each request by itself. It tests that a visitor learns nothing of the workshop, that nobody else can use a foreman's requests, and that only a foreman sees email addresses.
- src/newcomers.tests tests that the page asks before letting someone in or turning them away, and then acts on that very person. src/names.tests tests that a free name is accepted, and that a newcomer is never told that one is taken.
- src/addresses.tests tests that a link or a code goes to the address that was typed, that an address gets one account under all its spellings, and which addresses are refused. src/old_records.tests tests the accounts, names and titles that an earlier release saved. Chromium is the only real browser that's tried.
- test/long_requests.sh tests that the longest address, or text in a query, gets a quick reply.
- test/readable.mjs tests that the text and icons on the workshop's screens have enough contrast, on a desktop and a phone, in light and dark, and that a moved lesson's real time stands out more than its old one. It opens no dialog or menu, has no lesson that has started, and doesn't see pictures or opacity.
- Plain tests cover the rest. That's the date and time in Germany, the limits on text, the dates and names that are shown, who is listed as able to answer, a question's stage, the order of the board and of an apprentice's own list, the handbook, and accounts.

## Working on it

The server is in src/ and the page is in site/, and AGENTS.md says where to start reading. The tests and `--watch` need Node 22.15 or later, and the scripts need curl and Chromium.

    stet run --watch        # serves the app, and takes each edit
    stet prove              # proves the claims
    stet test --scripts     # runs the tests, and tries the built server and page
    stet accept             # records the saved types, after they change

Of Stet's page parts, the page uses the look, data_table, dialog, toasts, menus, combobox's MultiSelect, relative_time, avatar and icons. These might have fitted, and are left out:

- The queue, the timeline, the lessons and an apprentice's own questions don't use **data_table**. Their order is the point, so they're plain lists that can't be sorted. The board and the list of people are data tables, and past lessons and the handbook use its page buttons.
- There are no **uploads** and no **zoomable**. Questions have no photos yet, since this toolchain has no part that takes the location out of a phone's picture.
- There are no **tabs**, **tooltips** or **shortcuts**. Each view has its own address, and everything is labeled in words, for a touch screen at a bench.
