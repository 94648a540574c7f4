# Ask Before They Retire

A question board for a lens workshop, which orders questions by how soon the last person who can answer them will leave. It's a web page and its server, written in Stet.

- **Apprentices** ask about a skill, try each answer at the bench, and accept one that worked.
- **Veterans** answer from a queue that has the most pressing questions on top.
- **The foreman** lets people in, and records who has each skill and when they plan to leave.
- **Everyone** has the board, a handbook of the accepted answers, and a timeline of how many open questions each departure would strand. Another leaving date can be tried out there.

NOTES.md has the workshop's rules, and the questions that the spec leaves open.

## Starting it

    ADMIN_EMAIL=you@example.com ADMIN_PASSWORD=a-long-password stet run --watch

Open the address that it prints, and sign in as that foreman. The first screen leads you through setting up. Invitations and codes go by mail, which `stet run` prints. The server also starts with no settings, but nobody can be let in until there's a foreman.

    stet prove              # proves the claims
    stet test --scripts     # runs the tests, and opens the built page in Chromium
    stet accept             # records the saved types, after they change

The tests and `--watch` need Node 22.15 or later. The server is in src/, where state.stet has the tables, rules.stet the rules for changing them, and deadlines.stet the deadlines. The page is in site/.

## What's proved

For every change that the server can save (src/rules.stet):

- Only the apprentice who asked accepts an answer. It's an answer to that question, and its latest try at the bench worked. It then stays accepted.
- Only the asker records a try. A try never changes, and nor does an answer that has been tried.
- Only an apprentice asks. Only the asker rewords a question, and only they or a foreman withdraw or reopen it.
- Only someone who has the skill, and hasn't left, answers. Working out today's date in Germany, and counting a disabled account as having left, are only tested.
- Nobody writes a question, an answer or a remark in someone else's name, and none is ever deleted.
- Only a foreman changes the skills, who has them, or a leaving date.

For any list of people's skills and leaving dates:

- A deadline is the latest leaving date among the people with the skill, and there's none while one of them has no plan to leave. It has passed exactly when nobody is left who can answer.
- Of the open questions that it's given, a queue has just those that its owner can answer, and none runs out sooner than one above it.
- The timeline's days are the leaving dates from today on, once each and in order. A day's departure has just the questions whose deadline is that day.

## What's only tested

- Gathering the people and the open questions from the tables, giving each question its skill's deadline, and putting the timeline together. The timeline is compared with a model that goes through the days and counts.
- That the allowed changes do go through, also with a screen that's out of date, two people at once, a lost reply or a restart.
- That a visitor or a newcomer learns nothing of the workshop, and that only a foreman sees email addresses. The tables are private to one module, which hands out the workshop's rows only to a `Viewer`, and a newcomer can't get one.
- Accounts and roles, the board, the handbook, trying out a date, and everything that the screens show.

Two rules are checked on every save, and not proved: that only a foreman sets someone else's name, and that a skill that's in use exists.

## Stet's page parts

The page uses the look, data_table, dialog, toasts, menus, combobox's MultiSelect, relative_time, avatar and icons. These might have fitted, and are left out:

- **data_table, for the queue, the timeline and an apprentice's own questions.** Their order is the point, so they're plain lists that can't be sorted. The board and the list of people are data tables.
- **uploads and zoomable.** Questions have no photos yet, since this toolchain has no part that takes the location out of a phone's picture.
- **tabs, tooltips and shortcuts.** Each view has its own address, and everything is labeled in words, for a touch screen at a bench.

## Putting it online
Stet's pages are experimental, and `stet doc KNOWN.pages` lists their known bugs.

For a hosting service, run `stet release --verify --target x86_64-linux-gnu` and then `stet deploy docker`, which adds a Dockerfile and out/backup. Ship everything in out/, and give it these settings. `stet doc DEPLOY BACKUPS` has the rest.
- HOST=0.0.0.0 serves other machines, and PORT is 8080 by default. HOSTS lists the names that people call it by, separated by commas, such as ask.example.com or a router's nas.lan or nas.fritz.box. The server refuses any other, apart from an address or a local name such as localhost.
- STET_BEHIND_PROXY=https says that a proxy in front of it handles TLS. With no proxy, as on a local network, set it to `none`. Passwords and cookies then travel unencrypted.
- DATA is the folder that it saves in, which has to be on a disk that lasts. After the first start, set DATA_THERE=1, so that it won't start empty if that disk is missing. Back it up with `out/backup --from FOLDER --to NEW_FOLDER`, and never with cp.
- ADMIN_EMAIL and ADMIN_PASSWORD add a foreman. Use an address that's yours, since its mail can reset the password. If no foreman can sign in, a new address adds another.
- SMTP is the mail relay's HOST:PORT, and SMTP_LOGIN is user:password@HOST if it needs a login. MAIL_FROM is the sender's address, and SITE_URL is where a mail's links lead.
