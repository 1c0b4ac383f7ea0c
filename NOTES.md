# Notes

## Open questions
The brief leaves these open. Each has the answer that the app gives today.

- **Does an edit close an objection?** No. The brief says that an edit clears signatures, and if it cleared objections too, an author could shake one off by moving a comma.
- **Who closes an objection?** The checker who raised it. A leader can also set one aside, with a reason that everyone sees, so that someone who has left can't block advice for ever. But once the author has edited, no leader's For you shows such an objection, and a leader who wrote the advice needs a second leader to set it aside.
- **May advice that was objected to be posted again?** Yes. The copy begins with no objection, its objector isn't told, and one other checker can make it checked. The alternative is to warn a signer of objections to the author's other advice on that question.
- **Is it the edit or the signature that's "sent from an old screen"?** Both are covered. An edit clears even the signatures that its screen never showed, and a signature for an earlier version is refused.
- **May one person sign for every trade?** Yes, if they're qualified for each. The second signature is the one that isn't the author's.
- **May a leader record their own qualifications?** Yes, since in a small club the leader is often the main checker. The register shows everyone who recorded what.
- **Is a leader trusted?** Yes. A leader can qualify a second account of their own, even with invitations on, and sign their own advice from it. They can also rename a signer or remove a photo, and neither is logged. Logging those would make them visible.
- **Should an old signature count again when its signer is qualified again?** It does, even if a leader had ended the qualification for a fault or disabled the account. The alternative is that only a lapse can be made good.
- **Should a change of photos affect advice?** It doesn't. Checked advice stays checked when a photo is added or a leader removes one. And if the asker swaps a photo while the first answer is being written, its author isn't stopped as they are for new wording, and the photo isn't marked as later.
- **Who "could cover" a trade?** Anyone but the author who is qualified today. That includes a checker who would first have to lift their own objection, and someone who hasn't accepted their invitation, in which case the leader isn't told that nobody can sign.
- **Should a printout say that the screen was out of date?** It doesn't. It has the day of the last news from the server, but no time, and leaves out the screen's notice of a lost connection.
- **Who may join?** Anyone who can reach the site and has an email address, and they can then read the whole board. The app can't tell that two accounts are one person, and each account has room to post thousands of times, with no way for a leader to clear that in bulk. Ten accounts can fill a question, and hundreds could fill the server. A club whose site is public should turn on invitations in share/joining.stet.
- **Are the limits in rules 15 and 16 right?** They're a guess at far more than a club needs, and a leader can't raise them for one member. They're in src/room.stet.
- **May two members have the same name?** Yes. Signatures are shown by name, so the board can't tell them apart, and only leaders see the addresses that do. A newcomer can even call themselves "Workshop leader". A leader can correct any name.
- **Should the screens be in German?** They're in English, as the brief is, with each trade's German name beside it.

## Rules that must always hold

### Who may do what
- A **visitor** sees nothing but the forms for signing in.
- A **member** reads the whole board and the register of checkers, asks questions and gives advice. They never see anyone's email address.
- A **checker** is a member who is qualified for a trade today. They sign or object in that trade.
- A **workshop leader** records qualifications, manages accounts, and can close a question, delete an unanswered one, remove a photo, withdraw advice or set an objection aside. Being a leader doesn't qualify anyone to sign.

### Advice
1. Advice counts as checked only when every ticked trade has a currently qualified signer and no objection is open.
2. The asker, like everyone else, sees checked advice first, and everything else is labeled provisional.
3. Advice always has at least one trade ticked.
4. Nobody signs their own advice.
5. Only its author can edit advice, and any edit clears its signatures.
6. A signature is only for the version that its signer saw.
7. People sign and object only in their own name, and only in a trade that they're qualified for at that moment. Nobody has a signature beside their own open objection.
8. Only its signer can take back a signature, short of an edit.
9. An objection begins open, has a reason, and is never reworded or erased. Only its checker can close it, or a leader who gives a reason, and never the advice's author.
10. Advice is never erased, and never moves to another question or author. Its author or a leader can withdraw it, in their own name and for good. It then never counts as checked, and can't be edited, signed or objected to.
11. Once a question has advice, its wording can't change and it can't be deleted, so nothing that was signed ends up under a different problem.

### Qualifications and records
12. Only a workshop leader records or ends a qualification.
13. The history of advice and the register's log only ever grow. They have every change to advice or a qualification, say truly who did what and when, and have nothing else.
14. Only a leader can change a name once someone has joined.

### Room
15. A member who has written 10 MB of questions, advice, edits and objections writes no more. Each of those counts as at least 1,000 bytes. They can still sign, take back, lift and withdraw.
16. A question takes up to 200 pieces of advice, and up to 20 from one author, counting any that's withdrawn.

## Other rules
- A qualification can have a last day, and lasts to the end of that day in Berlin. The register flags it from 30 days before. A day that has passed can't be entered.
- A signature stays in view when its signer's qualification ends, but stops counting. It counts again if they're qualified again.
- Disabling an account ends its qualifications, and enabling it doesn't bring them back. Its objections stay open.
- A change to the text, the trades or the source is an edit. Saving the form unchanged isn't.
- A checker can object in a trade that isn't ticked, since leaving it out may be the fault.
- Objecting takes back all of that checker's signatures on the advice, and they can't sign it while their objection is open.
- An objection from an old screen is kept, and says which version it was about. An old screen can't close one, or withdraw advice.
- A checker can still lift their objection or take back their signature once their qualification has ended.
- A signature can be taken back from withdrawn advice, but an objection to it can't be closed.
- The asker may sign advice on their own question, if they're a checker and didn't write it.
- Provisional advice is listed with the fewest uncovered trades first, then any that has an objection, then any that's withdrawn. Ties go to the older.
- The asker or a leader can close a question and reopen it. While it's closed it takes no new advice and is left off For you, but its advice can still be edited, signed and objected to.
- For you shows an open objection to the advice's author until their next edit, and to its checker once there's a newer version than they objected to. One from an old screen goes to both.
- For you doesn't ask anyone to sign advice that has an open objection.
- The asker can add up to eight JPEG or PNG photos of 15 MB each, and has room for 1 GB or 1,000 photos in all. Once there's advice, a new photo is marked as later, and only a leader can remove one. Photos don't affect signatures.
- A printout has only what's saved, whatever form or dialog is open.
- The app mails only codes and links for accounts. Nobody is told by mail that advice has gained or lost its check.
