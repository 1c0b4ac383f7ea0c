# Reviews

## 2027-01-09, of commit 0370dc1

I read the server and the page, and tried the built server, scenes and Chromium. These held up: visitors and hidden addresses, markup and odd text, far dates and impossible versions, 16 callers racing to start a repair or hand one over, a restart, a draft on a question that gets closed, and the mail for 10,000 repairs. A full server also took each of 400 objections of 640 letters that were sent as calls, with or without a repair. I read the code for photos, but didn't try it.

"A full server" below has STET_MEMORY=128M, and is filled with long questions as in test/full.py. It frees a little after a large request, so load the screen and fill it again, a few times over.

### Bugs

**1. A checker can sign words that were edited after they opened the dialog, and isn't told.**
- Input, in a scene: Bo advises "Scarf 1:15." with wood ticked. Cy, a wood checker, has the question open on a slow network (`:late_request(5s)`). Cy posts some advice of their own, and at once presses "Sign for wood" on Bo's. A second later Bo edits his to "Just tape it." After 20 seconds Cy presses Sign, in the dialog that has been open all along.
- Right answer: Cy is stopped, and Bo's advice stays provisional. An edit clears signatures, "including one sent from an old screen" (SPEC.md), and "a signature is only for the version that its signer saw" (NOTES.md, rule 6). Cy is stopped if no save of theirs is under way.
- What it did: it saved Cy's signature on version 2, with no notice, and "Just tape it." became Checked. The new words had only been drawn behind the dialog.
- It also happens to a checker of wood and fabric who signs for both in turn. The reply to the first is lost (`:lost_reply(1)`), they open "Sign for fabric", and Bo edits. Fabric is then signed on version 2.

**2. On a full server, repairs can still keep a checker from objecting, since the screen won't load.**
- Input: the set-up of the ticket's case 7, but two strangers have each started 10,000 repairs on the advice. Ed opens the question in Chromium to object.
- Right answer: he can object, as he can with no repairs. "Repairs must make no difference to this" (TICKET.md, and NOTES.md, rule 29).
- What it did: it showed "A service that this site needs isn't available. Please try again.", with no advice and no Object button, on each of three visits over two minutes. The advice stayed Checked. `repair_lists/on_question` gave 503, though `objections/raise` was accepted when called directly. With 10,000 repairs that query often failed, but the screen opened. With 7,000 all was well.
- Two other inputs do the same on a full server, with no repairs. One is two strangers each giving 20 pieces of advice on that question, of 10,000 four-byte letters. The other is one stranger giving 9,500 one-letter pieces with wood ticked, on questions of their own. Then `desk/job_count` gives 503 for Ed, and even the header is gone.

**3. Strangers can make a checker's For you unloadable, on a server with memory to spare.**
- Input: the default settings, and a wood checker. Each of 16 strangers asks a question with a title of 140 four-byte letters, answers it 20 times with "x" and wood ticked, and repeats that until their room is used up, at 9,523 pieces. The checker opens For you.
- Right answer: it loads, since it's where a checker finds repairs in doubt. README.md says that "the screens still load once 16 strangers have written all that they can".
- What it did: it showed "Something went wrong." From the 15th stranger on, `desk/get` gave 507, "this needs more than a request's memory limit". After one stranger it sent 7 MB and drew 9,523 rows, and after three it took 10 seconds to appear.

### For the owner to decide
I saw each of these. The first six are gaps that README.md or NOTES.md names.
- **On a full server, a signer can't take back their signature, and an author can't withdraw or edit their advice.** Each got 507, "This site has no room to save that", and the advice stayed Checked. So an author who finds their own mistake has to find a leader or a checker. A leader's withdrawal was accepted. An objection with a reason of 800 letters got the same message, which doesn't say that a shorter one would fit.
- **A name can look exactly like another's.** A stranger joined as "cy" followed by a zero-width space (U+200B), beside the checker "cy", and both were offered as a new repairer. That list has nothing else to tell them apart, and a handover is on the record for good. A leader could also invite "cy" with a soft hyphen or a direction mark in it, and a name that's only a direction mark.
- **A repairer can leave a trade with nobody to clear it.** Ann handed her repair to Di, the only fabric checker, who isn't asked first and handed it straight back. After an objection, nobody could clear fabric. This is NOTES.md's open question.
- **Disabling a signer raises no alarm.** The advice became provisional, but its repair wasn't in doubt, and was finished. Once Di was enabled and qualified again, the advice was Checked with no new signature. A leader who disables someone for careless signing might expect neither.
- **Another member's copy of objected advice has no warning.** The same words on the same question were signed, and shown first as Checked.
- **One stranger can have each leader sent 10,000 mails.** They started 9,999 repairs on one piece of advice, and a single signature taken back sent the leader a mail for each.
- **Withdrawing an invitation takes its name out of the register's log.** Ivy was invited and qualified for wood. Once the invitation was withdrawn, both entries were about "A former member", so the log no longer says whom the leader had qualified.
