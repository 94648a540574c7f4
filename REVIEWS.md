# Reviews

## 2027-01-09, of commit 9fac9ce

One small bug was found, and no lost data, panic or way past a permission. Unless it says otherwise, each case starts from the workshop in TICKET.md, where Otto's Centering is on March 3 from 14:00 to 15:00, and Ann has a place.

### Bugs

**1. A lesson is offered in a skill that its teacher didn't choose.** This was seen in a scene, and in Chromium with the built server.

- **Input:** Bo asks about Polishing. On that question's screen Otto presses "Offer a lesson", and the form says Polishing. He enters March 5, 09:00 to 10:00, and the note "Bring pitch". Meanwhile Bo moves his question to Centering, which Otto also has. A few seconds later Otto presses "Offer".
- **The right answer:** a Polishing lesson, or else he's stopped and told that the skill has changed. A lesson's skill can never be changed, so he can only cancel a wrong one. An answer that was written for a question's old wording is held back, and so is an offer under Lessons whose skill has been taken from him meanwhile.
- **What it did:** the open form's Skill turned into Centering with no notice, and the first press saved a Centering lesson with the note "Bring pitch".

### For the owner to decide

Each was tried. They look deliberate, or are gaps that README.md or NOTES.md names, but could hurt someone.

- **A second move hides the time that the learners booked.** Otto moves his lesson to March 5, and then makes it half an hour longer. It now says "Moved from Fri, Mar 5, 2027, 14:00 to 15:00", and nothing mentions March 3.
- **A lesson that's moved earlier can pass unnoticed.** At 10:00 on March 1, Otto moves it to 10:05 that day. On March 2 Ann sees "No lesson is planned", and her lesson is among the past ones with no mark of the move. Unless she looks, she turns up on March 3.
- **A freed place leaves no trace.** The foreman saves March 2 as Ann's last day, past the warning, and then takes it back. Her place is gone, and nothing tells her that, or why. A cancelled lesson does give its reason.
- **A date that's tried out brings back someone who is disabled.** The timeline is open, or its link was sent, with March 20 tried out for Otto. He's then disabled. It says "if someone leaves on Mar 20", counts 0 stranded already, and puts a Centering question under March 20. If that date were saved, the question would be stranded now. For someone who has been shown a skill, a date that's tried out doesn't undo their disabling.
- **A clock that's set back reopens a lesson.** At 14:05 on March 3 Otto records that Ann came, and the server's clock goes back ten minutes. He can then move the lesson to March 8, or cancel it, and Ann still counts as shown.
- **Two that the owner has already let stand are still so.** An invitation that a foreman sent to a second address lets them back in as a veteran after they're disabled, for a week. And a newcomer can be let in as "Gretа", with a Cyrillic last letter.

### What was tried

- **The built server:** a stranger, two callers for the last place, and restarts with ADMIN_EMAIL as an invitee's, an apprentice's and a new address. Last days of yesterday, today, and the years 0 and 9999. Times a millisecond outside a lesson's limits, the largest page numbers, and blank, invisible and overlong text.
- **Size:** with 4,000 questions whose details and answers were near their limits, and 2,400 lessons, each list's reply took under 0.2 s, and a restart took 0.2 s.
- **Scenes:** a move with a lost reply, no network, a restart, a double press, a reload and a rival move. Rows that change places under an open confirmation, forms that vanish while they're being filled in, and an answer's draft after someone else signs in. Screens left open past a lesson's start and midnight, a German browser in another time zone, ß and umlauts in searches and skills' names, odd addresses, and seven runs of random steps in three roles.
- **Chromium, by keyboard:** half-typed and impossible leaving dates, trying out a date, and offering and moving a lesson at a phone's width.
