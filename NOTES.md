# Notes

## Open questions
Each has the answer that the app gives today.

- **Does an objection use up its checker's room?** Yes. It's never refused for that, but it leaves less room for their questions, advice and edits (rule 18).
- **May a name that two accounts share be respelled, as from "Cy" to "CY"?** No, since the other account has it (rule 17). It can be saved as it is, and an invitation can be sent again under it.

## Rules that must always hold

### Who may do what
- A **visitor** sees nothing but the forms for signing in.
- A **member** reads the whole board and the register of checkers, asks questions and gives advice. They never see anyone's email address.
- A **checker** is a member who is qualified for a trade today. They sign or object in that trade.
- A **workshop leader** records qualifications, manages accounts, and can close a question, delete an unanswered one, remove a photo, withdraw advice or set an objection aside. Being a leader doesn't qualify anyone to sign.

### Advice
1. Advice counts as checked only when every ticked trade has a currently qualified signer and no objection is open.
2. The asker, like everyone else, sees checked advice first, and everything else is labeled provisional.
3. Advice always has at least one trade ticked.
4. Nobody signs their own advice.
5. Only its author can edit advice, and any edit clears its signatures.
6. A signature is only for the version that its signer saw.
7. People sign and object only in their own name, and only in a trade that they're qualified for at that moment. Nobody has a signature beside their own open objection.
8. Only its signer can take back a signature, short of an edit.
9. An objection begins open, has a reason, and is never reworded or erased. Only its checker can close it, or a leader who gives a reason, and never the advice's author.
10. Advice is never erased, and never moves to another question or author. Its author or a leader can withdraw it, in their own name and for good. It then never counts as checked, and can't be edited, signed or objected to.
11. Once a question has advice, its wording can't change and it can't be deleted, so nothing that was signed ends up under a different problem.
12. A checker who is qualified today can always object to someone else's advice that isn't withdrawn.
13. While an objection is open, everyone sees it on all of that author's advice on that question that isn't withdrawn.

### Qualifications and records
14. Only a workshop leader records or ends a qualification.
15. The history of advice and the register's log only ever grow. They have every change to advice or a qualification, say truly who did what and when, and have nothing else.
16. Only a leader can change a name once someone has joined.
17. Nobody joins, is invited or is renamed under a name that another account has.

### Room
18. A member who has written 10 MB of questions, advice, edits and objections can't ask, advise or edit. Each of those counts as at least 1,000 bytes. They can still object, sign, take back, lift and withdraw.
19. A question takes up to 200 pieces of advice, and up to 20 from one author, counting any that's withdrawn.

## Other rules

### Accounts and names
- Anyone who can reach the site and has an email address may join, and can then read the whole board. A club whose site is public should turn on invitations in share/joining.stet.
- A name is taken even if its account is disabled or only invited. Upper and lower case, spaces at the ends and repeated spaces are ignored, and accents count. The refusal suggests adding an initial.
- Someone who is joining is told that a name is taken only once their mailed code is right, and can then choose another.
- Accounts that already share a name keep it, and ADMIN_EMAIL always adds its leader, as "Workshop leader".
- A leader is trusted. They may record their own qualifications, and nothing stops them from signing their own advice from a second account. Renaming someone and removing a photo aren't logged.
- A leader can't raise the limits on room for one member, or clear a member's posts in bulk.

### Qualifications and signatures
- A qualification can have a last day, and lasts to the end of that day in Berlin. The register flags it from 30 days before. A day that has passed can't be entered.
- A signature stays in view when its signer's qualification ends, but stops counting. It counts again if they're qualified again, even if a leader had ended the qualification or disabled the account.
- Disabling an account ends its qualifications, and enabling it doesn't bring them back. Its objections stay open.
- One person may sign for every trade, if they're qualified for each.
- The asker may sign advice on their own question, if they're a checker and didn't write it.
- Those who "could cover" a trade are all but the author who are qualified for it today. That includes a checker who would first have to lift their own objection, and someone who hasn't accepted their invitation.
- A change to the text, the trades or the source is an edit. Saving the form unchanged isn't.
- An edit from an old screen clears even the signatures that its screen never showed, and a signature for an earlier version is refused.
- A signature can be taken back from withdrawn advice.

### Objections
- A checker can object in a trade that isn't ticked, since leaving it out may be the fault.
- Objecting takes back all of that checker's signatures on the advice, and they can't sign it while their objection is open.
- An edit doesn't close an objection. A leader who wrote the advice needs a second leader to set one aside.
- An objection from an old screen is kept, and says which version it was about. An old screen can't close one, or withdraw advice.
- A checker can still lift their objection or take back their signature once their qualification has ended.
- An objection to withdrawn advice can be lifted or set aside like any other, and the advice stays withdrawn.
- Advice that isn't withdrawn has a warning for each open objection to its author's other advice on that question, whether that's older, newer or withdrawn. It gives the objector, trade and reason, and says that it's about other advice. It's on a printout too, and the dialog for signing repeats it.
- A warning changes neither the standing, the order nor who may sign.

### For you
- It shows an open objection to the advice's author until their next edit, and to its checker once there's a newer version than they objected to. One from an old screen goes to both.
- It shows an objector each piece of advice that warns of their objection and was given or edited after they raised it, while they have neither a signature nor an open objection on that piece.
- It shows a leader each open objection whose checker isn't qualified today in its trade, and says that this is why, unless the advice is withdrawn or is that leader's own. The objection stays open until someone closes it.
- It doesn't ask anyone to sign advice that has an open objection of its own. A warning doesn't stop it, so an objector can be asked both to sign a piece and to look at it.

### Questions and screens
- Provisional advice is listed with the fewest uncovered trades first, then any that has an objection, then any that's withdrawn. Ties go to the older.
- The asker or a leader can close a question and reopen it. While it's closed it takes no new advice and is left off For you, but its advice can still be edited, signed and objected to.
- The asker can add up to eight JPEG or PNG photos of 15 MB each, and has room for 1 GB or 1,000 photos in all. Once there's advice, a new photo is marked as later, and only a leader can remove one.
- Photos don't affect advice or its signatures. One that's swapped while the first answer is being written doesn't stop its author, and isn't marked as later.
- A printout has only what's saved, whatever form or dialog is open. It has the day of the last news from the server, but no time, and doesn't say if the screen had lost its connection.
- The screens are in English, with each trade's German name beside it.
- The app mails only codes and links for accounts. Nobody is told by mail that advice has gained or lost its check.
