# Notes

## Open questions
Each has the answer that the app gives today.

- **How large a flood does For you have to outlast (rule 30)?** What it sends doesn't grow, but its exact counts come from reading all the advice and repairs. So it would run out of time once roughly 800 accounts had each used up their room, and README.md has the figures. Going further would take saved counts, or a count that gives up at "over 10,000". Turning on invitations keeps strangers out altogether.

## Rules that must always hold

### Who may do what
- A **visitor** sees nothing but the forms for signing in.
- A **member** reads the whole board and the register of checkers, asks questions, gives advice and starts repairs. They read every aircraft's record, and never see anyone's email address.
- A **checker** is a member who is qualified for a trade today. They sign, object or clear a repair in that trade.
- A **workshop leader** records qualifications, manages accounts, and can close a question, delete an unanswered one, remove a photo, withdraw advice, set an objection aside, or end a repair or hand it over. Being a leader doesn't qualify anyone to sign or clear.

### Advice
1. Advice counts as checked only when every ticked trade has a currently qualified signer and no objection is open.
2. The asker, like everyone else, sees checked advice first, and everything else is labeled provisional.
3. Advice always has at least one trade ticked.
4. Nobody signs their own advice.
5. Only its author can edit advice, and any edit clears its signatures.
6. A signature is only for words that were on its signer's screen when they opened the dialog, however the network behaves.
7. People sign and object only in their own name, and only in a trade that they're qualified for at that moment. Nobody has a signature beside their own open objection.
8. Only its signer can take back a signature, short of an edit.
9. An objection begins open, has a reason, and is never reworded or erased. Only its checker can close it, or a leader who gives a reason, and never the advice's author.
10. Advice is never erased, and never moves to another question or author. Its author or a leader can withdraw it, in their own name and for good. It then never counts as checked, and can't be edited, signed or objected to.
11. Once a question has advice, its wording can't change and it can't be deleted, so nothing that was signed ends up under a different problem.
12. A checker who is qualified today can always object to someone else's advice that isn't withdrawn.
13. While an objection is open, everyone sees it on all of that author's advice on that question that isn't withdrawn.

### Qualifications and records
14. Only a workshop leader records or ends a qualification.
15. The history of advice and the register's log only ever grow. They have every change to advice or a qualification, say truly who did what and when, and have nothing else.
16. Only a leader can change a name once someone has joined.
17. Nobody joins, is invited or is renamed under a name that another account has.

### Room
18. A member who has written 10 MB of questions, advice, edits, objections, repairs and handovers can't ask, advise, edit, start a repair or hand one over. Each of those counts as at least 1,000 bytes, and a repair or a handover as just that, for whoever did it. They can still object, sign, take back, lift, withdraw, be handed a repair, end one and clear one.
19. A question takes up to 200 pieces of advice, and up to 20 from one author, counting any that's withdrawn.

### Repairs
20. A repair starts only on advice that's checked at that moment, and nothing in its record is ever altered or erased. It keeps who started it, its time, that version's words, trades and source, and the signatures that counted then.
21. An aircraft never has two repairs under way on the same advice.
22. Only its present repairer or a leader ends a repair, once and with a note. One that's in doubt can be abandoned, but not finished.
23. An objection to advice, an edit or its withdrawal puts an alarm on every repair already started on it, in any version, unless that's abandoned. So does a signer taking back a signature that the repair kept.
24. A repair is in doubt from any alarm until every trade needed has been cleared since its latest alarm. Those are its own trades, the trade of each objection behind this doubt, and every trade that's ticked in the new version of each edit behind it, even if it has been unticked since.
25. People clear only in their own name, with a note, and in a trade that they're qualified for that day. Nobody clears a repair that is or was their own, or one that followed their own advice.
26. Repairs, handovers and clearances change nothing about the advice.
27. Only its present repairer or a leader hands a repair over, and only while it's under way.
28. Every handover stays on the record, with who did it, from whom, to whom and when.
29. An objection that would be accepted with no repairs on the advice is accepted with any number, and its question's screen opens to take it. Nor does what's waiting on For you keep that screen from opening.

### For you
30. Nothing that members write keeps For you from loading on a server with memory to spare.

## Other rules

### Accounts and names
- Anyone who can reach the site and has an email address may join, and can then read the whole board. A club whose site is public should turn on invitations in share/joining.stet.
- A name is taken even if its account is disabled or only invited. Upper and lower case, spaces at the ends and repeated spaces are ignored, and accents count. The refusal suggests adding an initial.
- Someone who is joining is told that a name is taken only once their mailed code is right, and can then choose another.
- Accounts that already share a name keep it, and can be invited again under it, but it can't be respelled, as from "Cy" to "CY".
- ADMIN_EMAIL always adds its leader, as "Workshop leader".
- A leader is trusted. They may record their own qualifications, and nothing stops them from signing their own advice from a second account. Renaming someone and removing a photo aren't logged.
- A leader can't raise the limits on room for one member, or clear a member's posts in bulk.

### Qualifications and signatures
- A qualification can have a last day, and lasts to the end of that day in Berlin. The register flags it from 30 days before. A day that has passed can't be entered.
- A signature stays in view when its signer's qualification ends, but stops counting. It counts again if they're qualified again, even if a leader had ended the qualification or disabled the account.
- Disabling an account ends its qualifications, and enabling it doesn't bring them back. Its objections stay open.
- One person may sign for every trade, if they're qualified for each.
- The asker may sign advice on their own question, if they're a checker and didn't write it.
- Those who "could cover" a trade are all but the author who are qualified for it today. That includes a checker who would first have to lift their own objection, and someone who hasn't accepted their invitation.
- A change to the text, the trades or the source is an edit. Saving the form unchanged isn't.
- An edit from an old screen clears even the signatures that its screen never showed, and a signature for an earlier version is refused.
- A signature can be taken back from withdrawn advice.

### Objections
- A checker can object in a trade that isn't ticked, since leaving it out may be the fault.
- Objecting takes back all of that checker's signatures on the advice, and they can't sign it while their objection is open.
- An objection is never refused for lack of room, but it uses some up.
- An edit doesn't close an objection. A leader who wrote the advice needs a second leader to set one aside.
- An objection from an old screen is kept, and says which version it was about. An old screen can't close one, or withdraw advice, and nor can a dialog that was opened before an edit.
- A checker can still lift their objection or take back their signature once their qualification has ended.
- An objection to withdrawn advice can be lifted or set aside like any other, and the advice stays withdrawn.
- Advice that isn't withdrawn has a warning for each open objection to its author's other advice on that question, whether that's older, newer or withdrawn. It gives the objector, trade and reason, and says that it's about other advice. It's on a printout too, and the dialogs for signing and for starting a repair repeat it.
- A warning changes neither the standing, the order nor who may sign.

### Aircraft and repairs
- A registration has up to 12 characters from A–Z in either case, digits, hyphens and spaces, with at least one letter or digit. Case, hyphens and spaces are ignored when comparing and sorting. An aircraft is shown as it was first entered, in capitals.
- A mistyped registration can't be put right. Its repair can be abandoned and started again, but that aircraft stays listed.
- Only room limits how many repairs a member starts.
- Any member can start a repair, even on a closed question, or on advice that they wrote or signed. It's refused if the advice has been edited since they opened the dialog.
- A note has the limits of a reason: it isn't blank, and has up to 2,000 characters.
- An alarm says who did what and when, with any reason. An objection that takes back a signature is one alarm.
- A qualification that ends raises no alarm, nor does a warning about other advice. Nor does taking back a signature that was given after the start, even if the repair kept an earlier one from that signer.
- A doubt that has ended stays ended, even if it's in older data and an edit's trades were never cleared.
- Closing the objection, signing again or abandoning the repair doesn't end a doubt.
- Only a trade that remains can be cleared, so the second of two checkers is refused. A clearance outlasts its checker's qualification. It's refused if an alarm has come since they opened the dialog.
- The dialog for clearing shows the present doubt's alarms as they were when it opened, newest first and with the newest in view. Beyond 20, it says how many more there are.
- Advice lists its repairs with those in doubt first, and then the newest. The Aircraft screen lists those with a repair in doubt first, and then goes by registration.
- An aircraft's page has its repairs newest first. One in doubt shows which trades remain, and who could clear them.
- A list of repairs shows 25, and more on request. An aircraft's page shows and prints up to 200 at a time, or about 2 MB. It says so if there are more, and a link to a repair always shows that one.

### Handing over
- A repair can be handed over whether or not it's in doubt, and handed on again, or back. Its new repairer is chosen by name, isn't asked first, and can't be a disabled account, someone who's only invited, or its present repairer.
- It's refused if the repair has been handed over since they opened the dialog, even if it has come back to the same person.
- It sends no mail, raises no alarm and ends no doubt. A clearance stays if the repair is later handed to its checker.
- If it's handed to the only checker of a trade, nobody can clear that trade until a leader qualifies another, even once it's handed back (rule 25).
- An aircraft's page and its printout show who started each repair, who has it now, and each handover, oldest first. Lists of repairs name the present repairer.
- It shows and prints up to 1,000 of a repair's handovers at a time. It says so if there are more, and links to them.
- Whoever may hand a repair over sees the name of each member who could take it. Accounts that already share a name look alike there.

### Mail
- When a repair falls into doubt, its repairer and the leaders each get one mail with the registration and a link, unless their account is disabled. Further alarms during that doubt send none. The repairer is whoever had it at that moment, even if it's handed over before the mail goes.
- While the server's memory is full, that mail waits until there's room, however long that takes.
- Mail that fails, or isn't set up, holds nothing up. It's tried again for three days, even if the doubt ends meanwhile, unless the relay refuses it for good.
- The only other mail is codes and links for accounts. Nobody is mailed that advice has gained or lost its check.

### For you
- Each list shows its first 25. If it has more, it says how many in all, and gives 25 more on request. The header counts every repair and job that's waiting, but not the member's own questions.
- A repair in doubt comes first, for its present repairer, every leader, and each checker who could clear a remaining trade, even if the question is closed. They're listed oldest first, each with its question's title.
- It shows an open objection to the advice's author until their next edit, and to its checker once there's a newer version than they objected to. One from an old screen goes to both.
- It shows an objector each piece of advice that warns of their objection and was given or edited after they raised it, while they have neither a signature nor an open objection on that piece.
- It shows a leader each open objection whose checker isn't qualified today in its trade, and says that this is why, unless the advice is withdrawn or is that leader's own. The objection stays open until someone closes it. Beyond 25 on one piece of advice, it only counts them.
- It doesn't ask anyone to sign advice that has an open objection of its own. A warning doesn't stop it, so an objector can be asked both to sign a piece and to look at it.

### Questions and screens
- Provisional advice is listed with the fewest uncovered trades first, then any that has an objection, then any that's withdrawn. Ties go to the older.
- The asker or a leader can close a question and reopen it. While it's closed it takes no new advice and is left off For you, apart from its repairs in doubt, but its advice can still be edited, signed and objected to.
- The asker can add up to eight JPEG or PNG photos of 15 MB each, and has room for 1 GB or 1,000 photos in all. Once there's advice, a new photo is marked as later, and only a leader can remove one.
- A question's screen doesn't wait for its lists of repairs. Under advice that has repairs, it says if their list is still loading, can't be loaded or may be out of date.
- No screen waits for For you's count. The header shows "?" until it has come, and while the page can't be brought up to date.
- Photos don't affect advice or its signatures. One that's swapped while the first answer is being written doesn't stop its author, and isn't marked as later.
- A printout has only what's saved, whatever form or dialog is open. It has the day of the last news from the server, but no time, and doesn't say if the screen had lost its connection.
- The screens are in English, with each trade's German name beside it.
