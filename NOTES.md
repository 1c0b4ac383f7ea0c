# Notes

## Rules that must always hold

### Who may do what
- A **visitor** sees nothing but the forms for signing in.
- A **member** reads the whole board and the register of checkers, asks questions, gives advice and starts repairs. They read every aircraft's record, and never see anyone's email address.
- A **checker** is a member who is qualified for a trade today. They sign, object or clear a repair in that trade.
- A **workshop leader** records qualifications, manages accounts, and can close a question, delete an unanswered one, remove a photo, withdraw advice, set an objection aside, or end a repair or hand it over. Being a leader doesn't qualify anyone to sign or clear.

### Advice
1. Advice counts as checked only when every ticked trade has a currently qualified signer and no objection is open.
2. The asker, like everyone else, sees checked advice first, and everything else is labeled provisional.
3. Advice always has at least one trade ticked.
4. Nobody signs their own advice.
5. Only its author can edit advice, and any edit clears its signatures.
6. A signature is only for words that were on its signer's screen when they opened the dialog, however the network behaves.
7. People sign and object only in their own name, and only in a trade that they're qualified for at that moment. Nobody has a signature beside their own open objection.
8. Only its signer can take back a signature, short of an edit.
9. An objection begins open, has a reason, and is never reworded or erased. Only its checker can close it, or a leader who gives a reason, and never the advice's author.
10. Advice is never erased, and never moves to another question or author. Its author or a leader can withdraw it, in their own name and for good. It then never counts as checked, and can't be edited, signed or objected to.
11. Once a question has advice, its wording can't change and it can't be deleted, so nothing that was signed ends up under a different problem.
12. A checker who is qualified today can always object to someone else's advice that isn't withdrawn.
13. While an objection is open, everyone sees it on all of that author's advice on that question that isn't withdrawn.

### Qualifications and records
14. Only a workshop leader records or ends a qualification.
15. The history of advice and the register's log only ever grow. They have every change to advice or a qualification, say truly who did what and when, and have nothing else.
16. Only a leader can change a name once someone has joined.
17. Nobody joins, is invited or is renamed under a name that another account has, even one that's disabled or only invited. Upper and lower case, spaces at the ends and repeated spaces are ignored, and accents count.

### Room
18. A member who has written 10 MB of questions, advice, edits, objections, repairs and handovers can't ask, advise, edit, start a repair or hand one over. Each of those counts as at least 1,000 bytes, and a repair or a handover as just that, for whoever did it. They can still object, sign, take back, lift, withdraw, be handed a repair, end one and clear one.
19. A question takes up to 200 pieces of advice, and up to 20 from one author, counting any that's withdrawn.

### Repairs
20. A repair starts only on advice that's checked at that moment, and nothing in its record is ever altered or erased. It keeps who started it, its time, that version's words, trades and source, and the signatures that counted then.
21. An aircraft never has two repairs under way on the same advice.
22. Only its present repairer or a leader ends a repair, once and with a note. One that's in doubt can be abandoned, but not finished.
23. An objection to advice, an edit or its withdrawal puts an alarm on every repair already started on it, in any version, unless that's abandoned. So does a signer taking back a signature that the repair kept.
24. A repair is in doubt from any alarm until every trade needed has been cleared since its latest alarm. Those are its own trades, the trade of each objection behind this doubt, and every trade that's ticked in the new version of each edit behind it, even if it has been unticked since.
25. People clear only in their own name, with a note, and in a trade that they're qualified for that day. Nobody clears a repair that is or was their own, or one that followed their own advice.
26. Repairs, handovers and clearances change nothing about the advice.
27. Only its present repairer or a leader hands a repair over, and only while it's under way.
28. Every handover stays on the record, with who did it, from whom, to whom and when.
29. An objection that would be accepted with no repairs on the advice is accepted with any number, and its question's screen opens to take it. Nor does what's waiting on For you keep that screen from opening.

### For you
30. Within the limits that README.md gives, nothing that members write keeps For you from loading on a server with memory to spare. Its counts are exact.

## Other rules

### Accounts and names
- Anyone who can reach the site and has an email address may join. A club whose site is public should turn on invitations in share/joining.stet.
- Someone who asks for a name that's taken is advised to add an initial, and can choose another. Accounts that already share a name can be invited again under it, but it can't be respelled, as from "Cy" to "CY".
- A leader is trusted. They may record their own qualifications, and nothing stops them from signing their own advice from a second account. Renaming someone and removing a photo aren't logged.
- A leader can't raise the limits on room for one member, or clear a member's posts in bulk.

### Qualifications and signatures
- A qualification can have a last day, and lasts to the end of that day in Berlin. The register flags it from 30 days before. A day that has passed can't be entered.
- A signature stays in view when its signer's qualification ends, but stops counting. It counts again if they're qualified again, even if a leader had ended the qualification or disabled the account.
- Enabling an account again doesn't bring back its qualifications. Its objections stay open while it's disabled.
- One person may sign for every trade that they're qualified for, even on their own question.
- A change to the text, the trades or the source is an edit. Saving the form unchanged isn't.
- A checker can take back their signature or lift their objection even once their qualification has ended, or the advice has been withdrawn. A leader can set aside an objection to withdrawn advice too.

### Objections
- A checker can object in a trade that isn't ticked, since leaving it out may be the fault.
- Objecting takes back all of that checker's signatures on the advice.
- An edit doesn't close an objection.
- A warning (rule 13) gives the objector, trade and reason, and says that it's about other advice, which may be older, newer or withdrawn.

### Old screens
A screen is old if what it shows has changed since. So is a dialog, if the change came after it opened.
- Signing, closing an objection, withdrawing advice and starting a repair are refused after an edit. Clearing is refused after a new alarm, and handing over after another handover, even if the repair has come back to the same person.
- An objection from an old screen is kept, and says which version it was about. An edit from one clears even the signatures that it never showed.

### Aircraft and repairs
- A registration has up to 12 characters from A–Z in either case, digits, hyphens and spaces, with at least one letter or digit. Case, hyphens and spaces are ignored when comparing and sorting. An aircraft is shown as it was first entered, in capitals.
- A mistyped registration can't be put right. Its repair can be abandoned and started again, but that aircraft stays listed.
- Any member can start a repair, even on a closed question, or on advice that they wrote or signed.
- A reason or a note isn't blank, and has up to 2,000 characters.
- An alarm says who did what and when, with any reason. An objection that takes back a signature is one alarm.
- Only what rule 23 names raises an alarm. So a qualification that ends raises none, and nor does taking back a signature that was given after the start, even if the repair kept an earlier one from that signer.
- Only clearing ends a doubt, so it outlasts a closed objection, a new signature and an abandoned repair. A doubt that has ended stays ended, even in data from before an edit's trades were needed.
- A clearance outlasts its checker's qualification, and stays if the repair is later handed to them.
- The dialog for clearing shows the present doubt's alarms as they were when it opened, newest first and with the newest in view. Beyond 20, it says how many more there are.
- Advice lists its repairs with those in doubt first, and then the newest. The Aircraft screen lists those with a repair in doubt first, and then goes by registration.
- An aircraft's page has its repairs newest first. One in doubt shows which trades remain, and who could clear them.

### Handing over
- A repair can be handed over whether or not it's in doubt, and handed on again, or back. Its new repairer isn't asked first, and is chosen from the names of all the members who could take it.
- If it's handed to the only checker of a trade, nobody can clear that trade until a leader qualifies another, even once it's handed back (rule 25).
- An aircraft's page and its printout show who started each repair, who has it now, and each handover, oldest first. Lists of repairs name the present repairer.

### Mail
- When a repair falls into doubt, its repairer and the leaders each get one mail with the registration and a link, unless their account is disabled. Further alarms during that doubt send none. The repairer is whoever had it at that moment, even if it's handed over before the mail goes.
- Mail that fails, or isn't set up, holds nothing up. It's tried again for three days, even if the doubt ends meanwhile, unless the relay refuses it for good.
- The only other mail is codes and links for accounts.

### For you
- The header counts every repair and job that's waiting, but not the member's own questions. It shows "?" until that count has come, and while the page can't be brought up to date.
- A repair in doubt comes first, for its present repairer, every leader, and each checker who could clear a remaining trade, even if the question is closed. They're listed oldest first, each with its question's title.
- It shows an open objection to the advice's author until their next edit, and to its checker once there's a newer version than they objected to. One from an old screen goes to both.
- It shows an objector each piece of advice that warns of their objection and was given or edited after they raised it, while they have neither a signature nor an open objection on that piece.
- It shows a leader each open objection whose checker isn't qualified today in its trade, and says that this is why, unless the advice is withdrawn or is that leader's own.
- It doesn't ask anyone to sign advice that has an open objection of its own. A warning doesn't stop it, so an objector can be asked both to sign a piece and to look at it.

### Long lists
- A list of repairs, and each list on For you, shows its first 25. If it has more, it says how many in all, and gives 25 more on request. A leader's job names the first 25 objections on one piece of advice, and only counts the rest.
- An aircraft's page shows and prints up to 200 repairs at a time, or about 2 MB, and up to 1,000 of each one's handovers. It says so if there are more, and links to them. A link to a repair always shows that one.

### Questions and screens
- Provisional advice is listed with the fewest uncovered trades first, then any that has an objection, then any that's withdrawn. Ties go to the older. A question's row, on the board and on For you, shows the trades of the first piece that isn't withdrawn.
- The asker or a leader can close a question and reopen it. While it's closed it's left off For you, apart from its repairs in doubt, but its advice can still be edited, signed and objected to.
- A search finds the questions that have all of its words, in the question itself or in the text or source of advice that isn't withdrawn. Only its first 200 bytes count.
- A photo is a JPEG or a PNG of up to 15 MB, and an asker has room for 1 GB or 1,000 photos in all. Once there's advice, a new photo is marked as later. One that's swapped while the first answer is being written doesn't stop its author, and isn't marked.
- Under advice that has repairs, a question's screen says if their list is still loading, can't be loaded or may be out of date.
- A printout has only what's saved, whatever form or dialog is open. It has the day of the last news from the server, but no time, and doesn't say if the screen had lost its connection.
- The screens are in English, with each trade's German name beside it.
