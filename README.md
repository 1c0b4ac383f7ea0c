# Second Signature

Second Signature is a question board for a sailplane workshop. Members ask how to handle a repair, with photos, and anyone can answer, ticking the trades involved. That advice stays provisional until other qualified people have signed for every one of those trades and no objection is open. The workshop leader keeps the register of who may check what. An open objection also shows as a warning on its author's other advice on that question, so posting again doesn't shake it off.

A member who follows checked advice records the repair under the aircraft's registration. If that advice is later objected to, edited or withdrawn, or loses a signature that the repair kept, the repair is in doubt until checkers have looked at the aircraft and cleared it. Its repairer and the leaders are told by mail. While it's under way, its repairer or a leader can hand it over to another member. Each member's For you screen lists what's waiting for them.

NOTES.md has the rules that must always hold, and the others that neither SPEC.md nor this page gives.

## Trying it
Run this in the project's folder. It starts the server, adds a first leader whose name is "Workshop leader", and saves everything in data/.

    ADMIN_EMAIL=admin@example.com ADMIN_PASSWORD=a-password stet run --watch

Nobody signs their own advice, so a first piece of checked advice takes two people.

1. Open http://127.0.0.1:8081, and sign in as `admin@example.com` with the password `a-password`.
2. Go to **Checkers**, press the cell under Wood in your own row, and press **Save**. You may now check wood.
3. Open the same address in a private window, and press **Create an account**. Enter `bo@example.com`, `Bo` and `another-password`, and press **Join**.
4. No mail is set up, so the server prints Bo's code in the terminal, under "Your code to join". Enter it, and press **Join** again.
5. As Bo, press **Ask a question**. Enter `Cracked rib`, `Ka 8b` and `It split.`, and press **Post question**.
6. Under Give advice, write `Scarf 1:15.`, tick **Wood**, and press **Post advice**. It's labeled Provisional.
7. In the leader's window, go to **For you** and open "Cracked rib". Press **Sign for wood**, and then **Sign**. Both windows now show the advice as Checked.

For a real workshop, choose an address and a password of your own, and put in your name under People, where you can also invite others. The server starts with no settings too, but then it has no leader, so nothing can be signed. The last section says how to put it online.

## What's proved
Stet's prover has shown that these hold for every input, except where a line says that a part is only tested. `stet prove` checks them again.

**No request can break these,** even of a kind that's added later. They're also checked on every save (`State.rules` in src/state.stet, and the types in src/records.stet).
- Nobody signs their own advice, or objects to it. People sign and object only as themselves, and only in a trade that they're qualified for that day. They sign only for a ticked trade, and never have a signature beside their own open objection.
- Only its author edits advice, and any edit clears its signatures. Otherwise only its signer can remove a signature.
- An objection begins open, has a reason, and is never erased, reworded or reopened. Only its checker closes it, or a leader who gives a reason, and never the advice's author.
- Advice is given only on an open question, has a trade ticked, and is never erased or moved. Only its author or a leader withdraws it, in their own name and for good, and it's then never edited, signed or objected to.
- A question keeps its asker, and only they reword it or add a photo to it. Once it has advice it's never reworded or deleted, and only a leader removes a photo.
- Only a leader changes a qualification, or a name that has been set.
- Nobody joins, is invited or is renamed under a name that another account has. The exception is the leader whom ADMIN_EMAIL adds. Accounts that already share a name keep it. Which spellings count as one name is only tested.
- A member who has used up their room, which is 10 MB of writing, can't ask, reword, advise, edit, start a repair or hand one over, and a question takes only so much advice, in all and from one author (src/room.stet). The counting is only tested.
- Each change to advice has one entry in its history, with the right person, time, version and deed. Each change to a qualification is in the register's log, with the right leader, time and outcome. Neither has an entry for something that didn't happen, and no entry is ever changed or removed.
- A repair starts only on advice that's checked at that moment. It keeps who started it and when, the advice's version and trades, and the signatures that counted. That it keeps the right words is checked at every start.
- Nothing in a repair's record, including its handovers, or in an aircraft's registration, is ever altered or erased. An aircraft never has two repairs under way on the same advice. Which spellings count as one aircraft is only tested.
- Only its present repairer or a leader ends a repair, once and in their own name, and it's never finished while in doubt.
- Only its present repairer or a leader hands a repair over, and only while it's under way. Each handover says truly who did it, from whom and when, and is to someone else. The present repairer is whoever the last one was to, or else its starter.
- Nobody clears a repair that is or was their own, or one that followed their own advice. People clear only as themselves, in a trade that remains and that they're qualified for that day. No change to a repair, and no handover, also changes advice.

**What the server sends is true to what's saved.**
- Advice is checked exactly when each ticked trade has a signature from someone other than its author who is qualified that day, no objection is open, and it hasn't been withdrawn (src/standing.stet).
- A question's screen is sent each piece of its advice once, with what's checked first. Each has its own words, version, author, standing and open objections. A trade is marked as covered exactly when it is, and a signature as counting exactly when it does. Those named as able to cover a trade are exactly the people, other than the author, who are qualified for it that day (`thread.get`, and src/card_claims.stet).
- Each piece that isn't withdrawn is sent a warning of exactly those other pieces, by its author and on its question, that have an open objection. The page draws the warning from those pieces' objections, which is only tested.
- A repair is in doubt from any alarm until each trade that's needed has been cleared since its latest one. Those are its own trades, the trade of each objection behind the doubt, and every trade that an edit behind it has ticked (src/doubt_claims.stet). An objection, an edit, a withdrawal or taking back a kept signature should each raise an alarm, but that's only partly proved. Each is proved to go in the advice's history, where alarms are read from, and an edit there is proved to need each trade that it ticks. That each goes last, and that the others are read as the right kind of entry, is only tested.
- Each repair that an aircraft's page is sent has the words that it kept, its outcome, and just the trades that remain (`aircraft.get`). Which repairs are sent, and the rest of each one, are only tested.
- A question that the board lists is marked as checked exactly when it has checked advice. Which questions it lists is only tested.
- The register's email field is empty unless a leader is asking.

**A fair request is accepted,** unless the server's memory or disk is full.
- Giving advice, withdrawing it, signing, taking a signature back, objecting, and lifting or setting aside an objection each succeed exactly when they're allowed, and then do what was asked. So do starting a repair, ending it and clearing a trade. Of all these, only giving advice and starting a repair are refused to a member who has used up their room.
- A checker who is qualified today can object to anyone else's advice that isn't withdrawn, however many repairs it has.
- A handover succeeds exactly when it's allowed, whoever does it has room, and it's to an account that's neither disabled nor only invited. That person is then the repairer. It raises no alarm and ends no doubt.
- A request from an old screen is refused: signing or starting a repair after an edit, clearing after a new alarm, and handing over after another handover. This goes by what the page says that it showed.
- Disabling an account ends all of its qualifications.

### Where the proofs stop
- They end at the server's reply, and say nothing of what the page draws or sends. So it's only tested that a signature is for the words that its dialog opened on. src/dialogs.tests tries that, and the other dialogs that decide about someone's words, on slow and lossy networks.
- They take the word of Stet's store and accounts, on what's saved, in what order, who is calling and who is a leader.
- They say nothing of memory or disk. A screen that has too much to show may not load (see Limits), and a checker then can't object from it.
- Once the server's memory is full, it can refuse a fair request, even to take back a signature or withdraw one's own advice. It takes an objection only if the reason is short: about 640 bytes for each of the first four on a piece of advice, and about 100 for the tenth. The 29th may not fit at all. That repairs don't lower these is only tested, and the mail about them waits until there's memory for it.
- Objections have no limit, but each saves its advice again with all the earlier ones, so a thousand long ones to one piece take gigabytes of disk.
- A person is an account. They can't tell that two accounts are one person, or that a name is true.
- They take the date in Berlin from src/workshop_time.stet, which is only tested.
- The rules are about changes. They don't cover rows that a migration converts, or that another build saved.

## What's only tested
- Scenes test all that the page shows. That includes the labels Checked and Provisional, the alarms in the dialog for clearing, and a warning on a card, on a printout and in the dialogs for signing and for starting a repair. One follows the example above.
- src/workshop.tests compares the server with a plain model, on random steps by four people. It covers which buttons each person is offered, the order of provisional advice, the board's counts and rows, and For you.
- That model also covers the lists of aircraft and of repairs, the alarms and handovers that a repair shows, who is named as able to clear it, and who is mailed. A mail can arrive twice if the server stops just as it's sent.
- Tests check who is offered as a new repairer, and that a handover sends no mail.
- They check the board's search, a question's list of photos with its marks, the note that a leader has set an objection aside, and how the history and the register are sent for display.
- They check that the other fair requests are accepted, such as an edit, a question, a photo or a qualification, and that each refusal gives its reason.
- They check that someone who is joining learns that a name is taken only with the right code.
- They check that visitors see nothing, and that no other reply or refusal gives away an email address. No table is private, since every member may read all the rest.
- They check the limit of eight photos, and that a photo's hidden notes, such as where it was taken, are removed. Its color profile stays, and may name the camera's make.
- Old screens, races, lost replies and crashes are tried in simulation.

`stet test` runs those. `stet test --thorough --scripts` also runs the scripts in test/, which try the built server at full size. The one in slow/ takes a few minutes, and says how to run it.

| Script | What it checks |
|-|-|
| test/largest.py | The largest inputs are accepted, and the board works with 1,000 questions. |
| test/screens_after_long_posts.py | The screens still load once 16 strangers have used up their room on long posts. |
| test/desk_after_short_advice.py | For you opens once they've used it up on one-letter advice instead. |
| slow/desk_after_other_floods.py | For you opens after floods of repairs, edits, signatures and objections. |
| test/full_server_opens_question.py | A question's calls succeed on a full server that has 20,000 repairs or 9,500 pieces of advice. |
| test/full_server_takes_objection.py | A full server saves an objection of 440 letters, with 0, 1, 30 or 1,000 repairs, and the mail goes once there's room. |
| test/repairs.py | Alarms reach 10,000 repairs, with no mail set up. |
| test/handovers.py | A repair's page still loads once it has been handed over 20,000 times. |
| test/upgrade.py | Data opens from before there were repairs, before there were handovers, and before an edit's trades were needed. |
| test/play.sh | The first screen opens in Chromium. |

## Limits
- A warning only goes by the author and the question. Words aren't compared, so a copy of objected advice by another member, or on another question, has no warning.
- Withdrawn advice takes no objection, so a checker can't add a trade to its repairs' doubt, or have a warning put on a copy of it.
- Taking back a signature doesn't ask first, though it can put repairs in doubt.
- A leader is mailed for each repair that falls into doubt, however many there are.
- Names that merely look alike get through, such as "Jorg" beside "Jörg", or one with a letter from another alphabet or an invisible character. The list of new repairers has nothing else to tell them apart.
- Anyone can join as "Workshop leader" once the first leader has put in their own name.
- A checker who has only been invited is named as able to sign, so the leader isn't told that nobody can.
- A withdrawn invitation loses its name in the register's log, which then says "A former member".
- The search misses spellings such as "schaeften" for "schäften", and "ka8b" for "Ka 8b".
- A PNG loses which way is up, though a JPEG doesn't.
- When a full server refuses an objection, it doesn't say that a shorter reason might fit. It can also refuse a clearance, so that a repair in doubt can't be finished.

### What can still keep a screen from loading
A question's screen waits only for that question, its advice and the member's name. It doesn't wait for its lists of repairs, and no screen waits for For you's count.
- **Once the server's memory is full,** it may stop any query that needs more than a megabyte or two. That can be a question with a lot of long advice or objections, as when two strangers each give it 20 pieces of 10,000 four-byte letters. The board, the list of aircraft, an aircraft's page and a History can fail in the same way once they're large. So can For you, its count and a list of repairs, if advice that has repairs also has thousands of entries in its history.
- **On any server, a query has 256 MB.** A checker's objections have no limit, so about 10,000 of the longest on one question can stop its screen and the board. The list of aircraft and the board also hold a little for every aircraft or question. For you only reaches this if advice that has repairs has been signed and taken back something like a million times.
- **It also has 10 seconds.** For you, its count and the board read all the advice. For you takes about 0.2 seconds once 16 strangers have used up their room on short advice, so it would fail at roughly 800 of them, or 8 million pieces.
- **A History with many long edits can freeze its reader's tab.** A hundred edits of 5,000 random lines each froze it for over two minutes.

Until the count and the screen's lists of repairs have first come, Stet holds back a form that has a list of boxes to tick, such as the one for advice, and says that it hasn't finished loading. Objecting isn't held back.

## Finding your way
The server is in src/. Start with records.stet for the data, and with state.stet and rules/ for how it may change. Then access.stet says who may do what, standing.stet what counts as checked, doubt.stet when a repair is in doubt, and duties.stet what's waiting on For you. The page is in site/, and the trades are listed in share/trades.stet. The scripts share test/client.py, which calls the server, test/club.py, which sets up the usual members, and test/floods.py. Run `stet accept` after changing a saved type. AGENTS.md says what to keep in mind when you change something.

The page uses Stet's look, data table, diff view, zoomable picture, uploads, dialogs, menus, tabs, toasts and searchable select. It leaves out the combobox's MultiSelect, since an author should see all seven trades when ticking them, and tooltips, since a workshop's phones can't hover. Signing uses a dialog of its own in place of `dialog.confirm`, which couldn't show a warning that comes while it's open. Stet's package for removing a photo's hidden notes isn't in this toolchain, so src/metadata.stet does that.

## Putting it online
Stet's pages are experimental.

For a hosting service, run `stet release --verify --target x86_64-linux-gnu` and then `stet deploy docker`, which adds a Dockerfile and out/backup. Ship everything in out/, and give it these settings. `stet doc DEPLOY BACKUPS` has the rest.
- HOST=0.0.0.0 serves other machines, and PORT is 8080 by default. HOSTS lists the names that people call it by, separated by commas, such as notes.example.com or a router's nas.lan or nas.fritz.box. The server refuses any other, apart from an address or a local name such as localhost.
- STET_BEHIND_PROXY=https says that a proxy in front of it handles TLS. With no proxy, as on a local network, set it to `none`. Passwords and cookies then travel unencrypted.
- DATA is the folder that it saves in, which has to be on a disk that lasts. After the first start, set DATA_THERE=1, so that it won't start empty if that disk is missing. Back it up with `out/backup --from FOLDER --to NEW_FOLDER`, and never with cp. Photos can take up to 20 GB of it.
- ADMIN_EMAIL and ADMIN_PASSWORD add a workshop leader. Use an address that's yours, since its mail can reset the password. Any leader can demote or disable another, and if none can sign in, a new address adds one.
- SMTP is the mail relay's HOST:PORT, and SMTP_LOGIN is user:password@HOST if it needs a login. MAIL_FROM is the sender's address, and SITE_URL is where a mail's links lead. Without them, a repair in doubt is still on For you, but nobody is mailed.

Once a repair is saved, a build from before repairs won't start on that data unless you tell it to drop them. The same goes for a build from before handovers, once a handover or a new objection is saved. If it drops those, the history and the alarms lose the new objections' reasons, so go back by a backup instead.
