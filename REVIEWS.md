# Reviews

## 2027-01-09, of commit 0370dc1

I read the server and the page, and tried the built server, scenes and Chromium. These held up: visitors and hidden addresses, markup and odd text, far dates and impossible versions, 16 callers racing to start a repair or hand one over, a restart, a draft on a question that gets closed, and the mail for 10,000 repairs. A full server also took each of 400 objections of 640 letters that were sent as calls, with or without a repair. I read the code for photos, but didn't try it.

"A full server" below has STET_MEMORY=128M, and is filled with long questions as in test/full.py. It frees a little after a large request, so load the screen and fill it again, a few times over.

### Bugs

**1. A checker can sign words that were edited after they opened the dialog, and isn't told.**
- Input, in a scene: Bo advises "Scarf 1:15." with wood ticked. Cy, a wood checker, has the question open on a slow network (`:late_request(5s)`). Cy posts some advice of their own, and at once presses "Sign for wood" on Bo's. A second later Bo edits his to "Just tape it." After 20 seconds Cy presses Sign, in the dialog that has been open all along.
- Right answer: Cy is stopped, and Bo's advice stays provisional. An edit clears signatures, "including one sent from an old screen" (SPEC.md), and "a signature is only for the version that its signer saw" (NOTES.md, rule 6). Cy is stopped if no save of theirs is under way.
- What it did: it saved Cy's signature on version 2, with no notice, and "Just tape it." became Checked. The new words had only been drawn behind the dialog.
- It also happens to a checker of wood and fabric who signs for both in turn. The reply to the first is lost (`:lost_reply(1)`), they open "Sign for fabric", and Bo edits. Fabric is then signed on version 2.

**2. On a full server, repairs can still keep a checker from objecting, since the screen won't load.**
- Input: the set-up of the ticket's case 7, but two strangers have each started 10,000 repairs on the advice. Ed opens the question in Chromium to object.
- Right answer: he can object, as he can with no repairs. "Repairs must make no difference to this" (TICKET.md, and NOTES.md, rule 29).
- What it did: it showed "A service that this site needs isn't available. Please try again.", with no advice and no Object button, on each of three visits over two minutes. The advice stayed Checked. `repair_lists/on_question` gave 503, though `objections/raise` was accepted when called directly. With 10,000 repairs that query often failed, but the screen opened. With 7,000 all was well.
- Two other inputs do the same on a full server, with no repairs. One is two strangers each giving 20 pieces of advice on that question, of 10,000 four-byte letters. The other is one stranger giving 9,500 one-letter pieces with wood ticked, on questions of their own. Then `desk/job_count` gives 503 for Ed, and even the header is gone.

**3. Strangers can make a checker's For you unloadable, on a server with memory to spare.**
- Input: the default settings, and a wood checker. Each of 16 strangers asks a question with a title of 140 four-byte letters, answers it 20 times with "x" and wood ticked, and repeats that until their room is used up, at 9,523 pieces. The checker opens For you.
- Right answer: it loads, since it's where a checker finds repairs in doubt. README.md says that "the screens still load once 16 strangers have written all that they can".
- What it did: it showed "Something went wrong." From the 15th stranger on, `desk/get` gave 507, "this needs more than a request's memory limit". After one stranger it sent 7 MB and drew 9,523 rows, and after three it took 10 seconds to appear.

### For the owner to decide
I saw each of these. The first six are gaps that README.md or NOTES.md names.
- **On a full server, a signer can't take back their signature, and an author can't withdraw or edit their advice.** Each got 507, "This site has no room to save that", and the advice stayed Checked. So an author who finds their own mistake has to find a leader or a checker. A leader's withdrawal was accepted. An objection with a reason of 800 letters got the same message, which doesn't say that a shorter one would fit.
- **A name can look exactly like another's.** A stranger joined as "cy" followed by a zero-width space (U+200B), beside the checker "cy", and both were offered as a new repairer. That list has nothing else to tell them apart, and a handover is on the record for good. A leader could also invite "cy" with a soft hyphen or a direction mark in it, and a name that's only a direction mark.
- **A repairer can leave a trade with nobody to clear it.** Ann handed her repair to Di, the only fabric checker, who isn't asked first and handed it straight back. After an objection, nobody could clear fabric. This is NOTES.md's open question.
- **Disabling a signer raises no alarm.** The advice became provisional, but its repair wasn't in doubt, and was finished. Once Di was enabled and qualified again, the advice was Checked with no new signature. A leader who disables someone for careless signing might expect neither.
- **Another member's copy of objected advice has no warning.** The same words on the same question were signed, and shown first as Checked.
- **One stranger can have each leader sent 10,000 mails.** They started 9,999 repairs on one piece of advice, and a single signature taken back sent the leader a mail for each.
- **Withdrawing an invitation takes its name out of the register's log.** Ivy was invited and qualified for wood. Once the invitation was withdrawn, both entries were about "A former member", so the log no longer says whom the leader had qualified.

## 2027-01-09, of commit f172803

This looked where the review above didn't, with the built server and Chromium. The code hasn't changed since then, and I didn't try its three bugs again. I found two more, and neither makes advice Checked or loses a record. These held up:
- **Photos:** about 30 real JPEGs and PNGs, including progressive and CMYK ones, markup passed off as a photo, 12 uploads of 15 MB at once, the same photo twice, removing one, and a restart.
- **Accounts:** joining on an invited address, a disabled invitation, odd addresses, two leaders demoting each other at once, and an ADMIN_EMAIL that's already a member's.
- **Mail,** through a relay that put off 1,000 mails to one mailbox. Everyone else's went at once.
- **The page:** edits behind the dialogs for lifting, setting aside and withdrawing, cards that move under an open dialog, going Back with a form open, a draft on a shared computer, nine tabs, a dead connection, and printouts of several pages.
- **Load:** 160,000 aircraft. On a full server, signing in, restarting, and objecting after strangers had sent 170,000 more calls.

### Bugs

**1. An author can make their advice's History freeze the reader's tab for minutes.**
- Input: the default settings. Bo gives advice of 5,000 lines, each a random letter from a to j, which is 9,999 characters. He edits it 100 times, with new random letters each time, and so uses a tenth of his room. Cy opens the question in Chromium and presses History.
- Right answer: it opens in seconds, or shows a part at a time. Any member may write this, nothing in a history can be removed, and it's the only screen that has a leader's reason for setting an objection aside.
- What it did: the tab didn't respond for 161 seconds, though `history/entries` answered within 0.1. With 30 edits that took 43 seconds, and with 200 I gave up after more than eight minutes. With spaces in place of the line breaks, 100 edits took 29 seconds.
- It takes an author who means harm. Ten full rewrites of ordinary prose, or 30 small edits, opened in about a second.

**2. A PNG photo loses which way is up.**
- Input: a PNG of 150 by 103 pixels, with an `eXIf` chunk after its header that gives an orientation of 6. Chromium shows that file upright, as 103 by 150. Ann adds it to her question.
- Right answer: everyone sees it as she did, as they do a JPEG with the same orientation. Removing a photo's hidden notes shouldn't turn the picture of the damage.
- What it did: it accepted the photo with no notice, and showed it on its side, as 150 by 103.

### For the owner to decide
I saw each of these. All but the last three follow from rules or gaps that README.md or NOTES.md names.
- **A checker can clear an alarm that they never saw.** Cy had the aircraft's page open on a phone, and it showed the alarm "The scarf is short." Ed then objected again, with "The glue is wrong too." That was drawn below the edge of the screen, with no notice. Cy pressed "Clear wood" and wrote "The scarf is long enough." The doubt ended, and Ann finished the repair. Only an alarm that comes after the dialog opens stops a clearance, but a checker is likely to read, go and look at the aircraft, and open it afterwards. Signing is stopped by an edit from before its dialog opens.
- **Once advice is withdrawn, no checker can report a fault in it.** Bo withdrew wood advice that Ann's repair had followed. Fay's objection in control cables, "Fouls the cable", was refused. The repair was cleared for wood alone and finished. Bo also posted the same words again, and they had no warning.
- **An edit that ticks a forgotten trade doesn't have that trade cleared.** Bo added "Retension the cable." and ticked control cables. Ann's repair was in doubt for wood only, wasn't on the cable checker's For you, and was finished once wood was cleared. An objection in control cables would have needed that checker.
- **A printout drops the notice that the screen is out of date.** Ann lost her connection, and a checker then objected. Her screen said "This page couldn't be brought up to date". The printout said Checked, and "This is how things stood on 9 Jan 2027", which was the day of the objection.
- **On a full server, a repair can't be cleared, and an objection can't be lifted.** Both got 507, so a repair in doubt can't be finished. The 29th objection to one piece of advice was refused too, with a reason of one letter, after the first 28 had been set aside.
- **A photo can be swapped under the first answer.** Ann replaced hers while Bo was typing. His advice was posted, and the new photo wasn't marked as later, so a checker would take it for the one that he answered.
- **A checker who has never signed in hides that nobody can sign.** Once Ivy was invited and qualified for fabric, the advice named her as able to sign, and left the leader's "Nobody is qualified to sign these".
- **"Take back my signature" doesn't ask first.** One press put a repair in doubt, and mailed its repairer and the leader. A slip of the thumb stays on every such aircraft's record, and each has to be cleared.
- **A stranger can join as "Workshop leader",** once the first leader has put in their own name, as README.md tells them to.
- **The board's search misses usual spellings.** "schaeften" didn't find "schäften", "d5727" didn't find "D-5727", and "ka8b" didn't find "Ka 8b".
