# Reviews

## 2027-01-09, of commit 9fac9ce

One small bug was found, and no lost data, panic or way past a permission. Unless it says otherwise, each case starts from the workshop in TICKET.md, where Otto's Centering is on March 3 from 14:00 to 15:00, and Ann has a place.

### Bugs

**1. A lesson is offered in a skill that its teacher didn't choose.** This was seen in a scene, and in Chromium with the built server.

- **Input:** Bo asks about Polishing. On that question's screen Otto presses "Offer a lesson", and the form says Polishing. He enters March 5, 09:00 to 10:00, and the note "Bring pitch". Meanwhile Bo moves his question to Centering, which Otto also has. A few seconds later Otto presses "Offer".
- **The right answer:** a Polishing lesson, or else he's stopped and told that the skill has changed. A lesson's skill can never be changed, so he can only cancel a wrong one. An answer that was written for a question's old wording is held back, and so is an offer under Lessons whose skill has been taken from him meanwhile.
- **What it did:** the open form's Skill turned into Centering with no notice, and the first press saved a Centering lesson with the note "Bring pitch".

### For the owner to decide

Each was tried. They look deliberate, or are gaps that README.md or NOTES.md names, but could hurt someone.

- **A second move hides the time that the learners booked.** Otto moves his lesson to March 5, and then makes it half an hour longer. It now says "Moved from Fri, Mar 5, 2027, 14:00 to 15:00", and nothing mentions March 3.
- **A lesson that's moved earlier can pass unnoticed.** At 10:00 on March 1, Otto moves it to 10:05 that day. On March 2 Ann sees "No lesson is planned", and her lesson is among the past ones with no mark of the move. Unless she looks, she turns up on March 3.
- **A freed place leaves no trace.** The foreman saves March 2 as Ann's last day, past the warning, and then takes it back. Her place is gone, and nothing tells her that, or why. A cancelled lesson does give its reason.
- **A date that's tried out brings back someone who is disabled.** The timeline is open, or its link was sent, with March 20 tried out for Otto. He's then disabled. It says "if someone leaves on Mar 20", counts 0 stranded already, and puts a Centering question under March 20. If that date were saved, the question would be stranded now. For someone who has been shown a skill, a date that's tried out doesn't undo their disabling.
- **A clock that's set back reopens a lesson.** At 14:05 on March 3 Otto records that Ann came, and the server's clock goes back ten minutes. He can then move the lesson to March 8, or cancel it, and Ann still counts as shown.
- **Two that the owner has already let stand are still so.** An invitation that a foreman sent to a second address lets them back in as a veteran after they're disabled, for a week. And a newcomer can be let in as "Gretа", with a Cyrillic last letter.

### What was tried

- **The built server:** a stranger, two callers for the last place, and restarts with ADMIN_EMAIL as an invitee's, an apprentice's and a new address. Last days of yesterday, today, and the years 0 and 9999. Times a millisecond outside a lesson's limits, the largest page numbers, and blank, invisible and overlong text.
- **Size:** with 4,000 questions whose details and answers were near their limits, and 2,400 lessons, each list's reply took under 0.2 s, and a restart took 0.2 s.
- **Scenes:** a move with a lost reply, no network, a restart, a double press, a reload and a rival move. Rows that change places under an open confirmation, forms that vanish while they're being filled in, and an answer's draft after someone else signs in. Screens left open past a lesson's start and midnight, a German browser in another time zone, ß and umlauts in searches and skills' names, odd addresses, and seven runs of random steps in three roles.
- **Chromium, by keyboard:** half-typed and impossible leaving dates, trying out a date, and offering and moving a lesson at a phone's width.

## 2027-01-09, a second review, of commit 2a743b4

This one looked at accounts, mail, upgrades and the page in a real browser. It found two bugs, both with German email addresses, and no lost saved data or panic. Everything was seen with the built server, a mail relay on the same machine, and Chromium 156. No other browser was tried. The code hasn't changed since the review above, so its bug is still open.

### Bugs

**1. A foreman whose address has an umlaut can't sign in.**

- **Input:** start a new server with `ADMIN_EMAIL=chef@müller-optik.de` and a good ADMIN_PASSWORD. Type both into the sign-in form.
- **The right answer:** they're signed in, since README.md says to use an address that's yours, and to sign in as that foreman. Failing that, the server refuses the setting and says why.
- **What it did:** the server started with no complaint about the address, and the form said "Those details don't match an account." "Forgot your password?" sent no mail. So the new workshop has no foreman who can get in, though the same details work in a request straight to the server.
- **Also:** `chef@großoptik.de` fails in the same way. `jürgen@example.com` gets an account too, and the form won't send that address. Restarting with `ADMIN_EMAIL=chef@xn--mller-optik-thb.de` lets the first one in, but as "Foreman 2", and People then lists two foremen for one mailbox.

**2. An invitation to a domain with ß is mailed to another domain.**

- **Input:** under People, the foreman invites Karl, and types `karl@großoptik.de`.
- **The right answer:** the link goes to that address, or the foreman is told that it can't. Whoever gets the link can join as Karl and read the whole workshop, and grossoptik.de can belong to someone else. A request straight to the server does mail the right domain, as `xn--grooptik-sya.de`.
- **What it did:** it made the account for `karl@grossoptik.de` and mailed the link there, with no warning. People shows the changed address afterward.

### For the owner to decide

- **A second tap lets in the next newcomer.** Nina and Mallory are waiting. On a phone, the foreman taps Nina's "Let in as apprentice", and taps the same spot 0.6 s later. Mallory's row has moved up, so both are let in, with nothing to confirm. Only disabling shuts Mallory out again. A double click, or a second tap within 0.4 s, lets in just one.
- **A tap beside a dialog throws away what was typed.** Ann writes 500 characters in "Edit question", and taps above the dialog. It closes with no notice, and her text isn't there when she opens it again.
- **Inviting an invitee's address again replaces them without asking.** Karl is invited as a veteran, and recorded with Centering. Inviting Lena as an apprentice at the same address ends Karl's link, takes him off the list, and gives her his skill.
- **Only the server's log tells of an invitation that the relay refuses.** The foreman reads "The invitation is on its way", and the person stays "Invited".
- **A removed skill blocks someone's record, and can't be seen.** The foreman picks Coating for Otto, and Coating is removed while the dialog is open. It's no longer among his skills there, but each Save says "That skill has been removed." Picking another skill gets past it.
- **Umlauts upset the order of skills.** The list of skills has Ätzen after Zentrieren. With both Läppen and Lappen, the handbook mixes their entries, under the headings Läppen, Lappen, Läppen, Lappen.

### What was tried

- **Accounts and mail:** joining with an invitee's, a member's and a disabled address, an old link after a new invitation or a disabling, and sessions after a new password. Demoting and disabling a foreman who has People open, Back after signing out, and a session that ends in the middle of an answer. A relay that defers, refuses or hangs, and a kill while mail is waiting.
- **Saved data:** upgrading from the builds of 33e011e and 2b3e2ff, with pages left open across the second, and going back to 2b3e2ff. Two servers on one folder, and each of the store's files cut short, removed or with one bit changed. It either kept every question or refused to start.
- **Chromium:** drafts across questions and reloads, a try of an answer that has just been revised, and typing before the script has come. Searching on a slow network, odd pages and filters on the board, nine tabs over plain http, and a foreman's screens on a phone. Markup and control characters in a question, and an answer of 5,000 emoji.
- **Size:** with 2,000 open questions, 33 skills, 47 people, and a question with 150 answers and 500 remarks, the longest screens were each ready within 1.5 s.
