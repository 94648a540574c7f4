# Ask Before They Retire

A question board for a lens workshop, which orders questions by how soon the last person who can answer them will leave. It's a web page and its server, written in Stet.

- **Apprentices** ask about a skill, try each answer at the bench, and accept one that worked. They also take places in lessons.
- **Veterans** answer from a queue that has the most pressing questions on top. Anyone who has a skill can offer a lesson in it, move it with its learners, and record who came.
- **The foreman** lets people in, renames them, and records who has each skill and when they plan to leave. They're told first if that would cancel lessons or free places.
- **Everyone** has the board, the lessons, a handbook of the accepted answers, and a timeline of how many open questions each departure would strand, and who has been shown the skills that go with it. Another leaving date can be tried out there.

An invitation is for an apprentice or a veteran, who can be made a foreman once they've joined. **One that has been sent stands until it's withdrawn, whoever sent it.** That includes one for a foreman that an earlier release sent. Its link works for a week. So when you disable or demote a foreman, look under People for anyone who is marked "Invited", and withdraw the invitations that you don't trust.

Anyone may also make an account, and is a newcomer until a foreman gives them a role.

NOTES.md has the rest of the workshop's rules.

## Starting it

    ADMIN_EMAIL=you@example.com ADMIN_PASSWORD=a-long-password stet run --watch

Open the address that it prints, and sign in as that foreman. The first screen leads you through setting up. Invitations and codes go by mail, which `stet run` prints. The server also starts with no settings, but nobody can be let in until there's a foreman.

    stet prove              # proves the claims
    stet test --scripts     # runs the tests, and tries the built server and page
    stet accept             # records the saved types, after they change

The tests and `--watch` need Node 22.15 or later, and the scripts need curl and Chromium. The server is in src/, where state.stet has the tables, rules.stet the rules for changing them, deadlines.stet the deadlines, and schedule.stet what a lesson is. The page is in site/.

## What's proved

### About changes

These hold for every change that the server can save (src/rules.stet).

Questions and answers:

- Only an apprentice asks. Only the asker rewords a question, while it's open and has no answer. Only they or a foreman withdraw or reopen it.
- A new or changed title has no line break and no NUL. Which characters count as those is only tested.
- Only someone who has the skill, and hasn't left, answers.
- Only the asker records a try, and one that didn't work has a note. A try never changes, and nor does an answer that has been tried.
- Only the asker accepts an answer, while the question is open, and after their latest try of that answer worked. It then stays accepted.
- A question, an answer, a try and a remark are each dated when they're first saved, and that never changes.
- Nobody writes a question, an answer, a remark or a withdrawal under someone else's account. No question, answer or remark is ever deleted, and a remark is on a question that exists.

People and skills:

- A newcomer changes no question, answer, try, remark or lesson.
- Only a foreman changes the skills, who has them, or a leaving date. A skill isn't removed while someone has it, or once it has a question or a lesson.
- Only a foreman changes someone else's name, or the name of someone who has a role.
- Someone who has a role is never given the name of another who does, though people who already shared one may keep it. Nor is a newcomer let in under a name that's taken. That last part is proved only of `set_role` in src/people.stet, which is today's one way of letting them in.
- An invitation changes no saved skills or last day, and gives no existing account another name, as names are compared. That's proved of `Invitation.save` in src/people.stet. That a new invitee starts with neither, and that a refused invitation sends no mail and ends no link, is only tested.

Lessons, of which those that are neither started nor cancelled are "to come":

- The teacher of a lesson to come has its skill, and neither they nor its learners will have left by its day. Nobody is in two lessons at once.
- A lesson is offered by its teacher, for the future. It's never deleted, and its teacher, skill, note and number of places never change.
- Only its teacher moves a lesson, to a time in the future, and never once it has started or been cancelled. It keeps its learners, and remembers the time that it had before its latest move. Showing that as "Moved from" is only tested.
- Only its teacher or a foreman cancels a lesson, before it starts. It names the one who did, or gives a true reason, such as that its teacher will have left. Nothing about it changes again.
- Only an apprentice other than its teacher takes a place, once and for themselves. A place is only freed by its learner, or by a foreman if the learner will have left. Places don't change once a lesson has started.
- Only its teacher records who came, once it has started, and those are among its learners.
- A change to a lesson changes no question, answer or try.
- Changing someone's skills or last day only touches the lessons to come that someone could no longer give or be at.

### About refusals

- A newcomer can't read or change anything in the workshop, and the refusal gives nothing away (src/privacy.stet).
- The permission checks refuse just those whom they should, and nobody else (src/permissions.stet). That covers answering, revising, trying and accepting, and rewording, withdrawing and reopening a question. It also covers everything that's done to a lesson, including the checks for a clash and of a new time.
- Taking a place, moving a lesson and pressing "Cancel lesson" are refused unless the lesson is at the time that the page says it showed. A move that goes through saves the day and times that were sent (src/lessons.stet).

### About what's listed

These hold for what the server sends the page, whatever has been saved. src/records.stet says what the saved records mean.

- A question's deadline is the latest leaving date among the people with its skill, and there's none while one of them has no plan to leave. It's marked as stranded just when nobody is left who can answer, and its days left are counted from today. That's proved for a queue, the timeline and the question's own screen. On the board, in an apprentice's own list and under Skills, it's only tested.
- A queue has each open question that its owner can answer today, once, and no other. None runs out sooner than one above it, and of two with the same deadline, the one that has waited longer comes first (src/queue.stet). The order of the board and of an apprentice's own list is only tested.
- The timeline's counts add up to the number of open questions. It lists as stranded just those that nobody can answer today, and under a departure just those whose deadline is that day. It has each leaving date from today on, once and in order, with the right number of days until it (src/timeline.stet).
- That also holds when another leaving date is tried out. The departures and their counts then go by that date, even if the person's account has been disabled.
- For each skill that the timeline lists as lost, it names just those who have been shown it and will be there the next day. It says that no lesson is to come just when none is. If a date is tried out, both go by what saving it would do. Which skills it lists, and how many lessons if there are any, is only tested.
- The timeline's notice about people who haven't joined has just those who have a skill and haven't left. Their names and skills in it are only tested.
- A question's screen lists just the lessons to come in its skill, and none once it's closed (src/threads.stet). Their order and details are only tested.
- Under Skills, those who have been shown a skill are just those who came to a lesson in it and haven't left (src/handover.stet). In how many lessons is only tested.

### Where the proofs stop

- They go by what's saved. Apart from a move, it's only tested that an allowed change goes through and saves what was entered, such as a leaving date or how a try went. So is that disabling someone records them as having left, and that enabling them undoes it.
- They end at the server's reply, and don't cover what the page sends or shows.
- They trust Stet's store and sign-in, and say nothing of a call that crashes. Those about changes don't cover data that another release saved.
- They trust Stet to tell whether two names are the same, and don't cover names that only look alike. That a screen shows the right account's name is only tested.
- They trust src/membership.stet to tell whether someone has a role, and whether they've joined.
- They take the date and time in Germany as given, and don't cover a clock that's set back past a lesson's start.
- The proof about newcomers covers the requests that src/privacy.stet lists, and test/privacy_cases.sh fails if one is missing. It leaves out a person's own account, and the requests that are only for foremen, which the server library guards. It says nothing of how long a reply takes.

## What's checked, and not proved

- Every save is checked for this: only a foreman gives a role, nobody is made a newcomer again, and nobody is made a foreman before they've joined.
- A lesson's type holds its hours, its note's length and its 1 to 6 places, and that it has no more learners than places. Those are checked whenever one is made or read.
- Each change to someone's record is checked against the numbers of lessons and places that the foreman was told.
- Each time that someone joins, it's checked that they have no role, which is why they may have any name.
- The compiler enforces the limits in package.stet. No code skips a rule's proof, or sets someone's password or address for them. Only src/people.stet acts on someone else's account, and only it and src/addresses.stet list accounts. Only src/search.stet takes apart a search, a filter or a sort order.

## What's only tested

- That an allowed change goes through and saves what was asked, also with a screen that's out of date, two people at once, a lost reply or a restart.
- The counts beside a queue and in the navigation, and the names and lost skills of a departure. src/model.tests compares these, the queues and the timeline with a model that goes through the days and counts.
- The Lessons screen's order, pages and details, the lesson and the learner that a refusal names, and the numbers that a foreman is told. src/lesson_model.tests compares the order, the times, the marks of moves, the learners, those numbers, what's allowed and who has been shown a skill with a model that counts hours.
- That a visitor learns nothing of the workshop, that nobody else can use a foreman's exports, and that only a foreman sees email addresses (src/access.tests). Those tests find each export by themselves.
- That a free name is accepted, that a newcomer is never told that one is taken (src/names.tests), and that people who already share one can do everything else (src/old_records.tests).
- That a link or a code goes to the address that was typed, that an address gets one account under all its spellings, and which addresses are refused (src/addresses.tests, and src/old_records.tests for an earlier release's accounts). The forms are tried in Chromium alone.
- That the page asks before letting someone in or turning them away, and then acts on that very person (src/newcomers.tests), and that it offers a lesson in the skill that was chosen (src/offers.tests).
- That the longest address, or text in a query, gets a quick reply (test/long_requests.sh).
- That the text and icons on the workshop's screens have enough contrast, on a desktop and a phone, in light and dark, and that a moved lesson's real time stands out more than its old one (test/readable.mjs). It opens no dialog or menu, has no lesson that has started, and doesn't see pictures or opacity.
- Working out the date and time in Germany, the dates that are shown, when an answer was revised, who is listed as able to answer, a question's stage and so whether it needs an answer, accounts, the board, an apprentice's own list, the handbook, and everything that the screens show.

## Stet's page parts

The page uses the look, data_table, dialog, toasts, menus, combobox's MultiSelect, relative_time, avatar and icons. These might have fitted, and are left out:

- **data_table, for the queue, the timeline, lessons and an apprentice's own questions.** Their order is the point, so they're plain lists that can't be sorted. The board and the list of people are data tables. Past lessons and the handbook use its page buttons.
- **uploads and zoomable.** Questions have no photos yet, since this toolchain has no part that takes the location out of a phone's picture.
- **tabs, tooltips and shortcuts.** Each view has its own address, and everything is labeled in words, for a touch screen at a bench.

## Putting it online
Stet's pages are experimental, and `stet doc KNOWN.pages` lists their known bugs.

For a hosting service, run `stet release --verify --target x86_64-linux-gnu` and then `stet deploy docker`, which adds a Dockerfile and out/backup. Ship everything in out/, and give it these settings. `stet doc DEPLOY BACKUPS` has the rest.
- HOST=0.0.0.0 serves other machines, and PORT is 8080 by default. HOSTS lists the names that people call it by, separated by commas, such as ask.example.com or a router's nas.lan or nas.fritz.box. The server refuses any other, apart from an address or a local name such as localhost.
- STET_BEHIND_PROXY=https says that a proxy in front of it handles TLS. With no proxy, as on a local network, set it to `none`. Passwords and cookies then travel unencrypted.
- DATA is the folder that it saves in, which has to be on a disk that lasts. After the first start, set DATA_THERE=1, so that it won't start empty if that disk is missing. Back it up with `out/backup --from FOLDER --to NEW_FOLDER`, and never with cp. A release from before lessons could be moved refuses data that this one has saved, so take a backup before you upgrade.
- ADMIN_EMAIL and ADMIN_PASSWORD add a foreman. Use an address that's yours, since its mail can reset the password. If no foreman can sign in, a new address adds another. An address that already has an account, under any spelling, adds nobody.
- An address may have ß or an umlaut after its @, but no letter outside ASCII before it. A new one such as jürgen@example.com is refused, and with that as ADMIN_EMAIL the server says why and doesn't start, even if it already has an account. Without that setting it starts, and such an account can sign in or be invited again. A domain with a symbol or a full-width letter has to be entered in its xn-- spelling.
- An earlier release saved an address that was typed with ß in its domain under ss, which is another domain. Those accounts keep their addresses, so after upgrading look under People, and withdraw or disable any that are wrong.
- SMTP is the mail relay's HOST:PORT, and SMTP_LOGIN is user:password@HOST if it needs a login. MAIL_FROM is the sender's address, and SITE_URL is where a mail's links lead.
