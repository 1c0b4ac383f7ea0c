# Second Signature

A question board for a sailplane workshop. Members ask how to handle a repair, with photos, and anyone can answer, ticking the trades involved. That advice stays provisional until other qualified people have signed for every one of those trades and no objection is open. The workshop leader keeps the register of who may check what.

    ADMIN_EMAIL=you@example.com ADMIN_PASSWORD=… stet run --watch

Open http://127.0.0.1:8081 and sign in with those, as the first leader. Put in your name under People, and record the checkers under Checkers. Other people create their own accounts, or you invite them. Either takes a code that's mailed to them, which `stet run` prints instead. The server also starts with no settings, but then it has no leader, so nothing can be signed.

NOTES.md has the rules in full, and the choices made where the brief is silent.

## What's proved
`stet prove` shows that no mutation can break these, and they're checked again on every save (`State.rules` in src/state.stet):
- Nobody signs their own advice. People sign and object only as themselves, and only in a trade that they're qualified for that day.
- Only its author edits advice, and any edit clears its signatures. Otherwise only its signer can remove a signature.
- An objection is never erased or reworded. Only its checker or a leader closes it, and never the advice's author.
- Advice is never erased or moved, and only its author or a leader withdraws it, for good. A question that has advice is never reworded or deleted.
- Only a leader changes a qualification.
- Each change to advice adds to its history, and nothing in that or in the register's log is ever changed or removed.

It also shows these, of the functions that decide them:
- Advice is reported as checked exactly when each ticked trade has a signature from someone other than its author who is qualified that day, no objection is open, and it hasn't been withdrawn (src/standing.stet).
- A question's checked advice is listed before the rest (src/cards.stet). Finding the advice to list is only tested.
- A signature is accepted only for the version number that its screen sent (src/signatures.stet).

The proofs take the word of Stet's store and accounts.

## What's only tested
- All that the page shows, including the labels Checked and Provisional, the board's counts and search, and the For you list.
- That what ought to be allowed is allowed, and that each refusal gives its reason.
- Which day it is in Berlin, and that disabling an account ends its qualifications.
- That everyone who could cover a trade is named, and that the history's entries say the right thing.
- That visitors see nothing, and that only leaders see email addresses. No table is private, since every member may read all the rest.
- Who may add and remove photos, and that a photo's hidden notes, such as where it was taken, are removed.
- Old screens, races, lost replies and crashes, in simulation. test/largest.py runs the largest inputs and 1,000 questions through the built server.

Run the tests with `stet test`, and add `--scripts` for those in test/.

## Finding your way
src/ is the server. Start with records.stet for the data, state.stet and rules/ for how it may change, access.stet for who may do what, and standing.stet for what counts as checked. The page is in site/, and the trades are listed in share/trades.stet. Run `stet accept` after changing a saved type.

The page uses Stet's look, data table, diff view, zoomable picture, uploads, dialogs, menus, tabs and toasts. It leaves out the combobox's MultiSelect, since an author should see all seven trades when ticking them, and tooltips, since a workshop's phones can't hover. Stet's package for removing a photo's hidden notes isn't in this toolchain, so src/metadata.stet does that.

## Putting it online
Stet's pages are experimental.

For a hosting service, run `stet release --verify --target x86_64-linux-gnu` and then `stet deploy docker`, which adds a Dockerfile and out/backup. Ship everything in out/, and give it these settings. `stet doc DEPLOY BACKUPS` has the rest.
- HOST=0.0.0.0 serves other machines, and PORT is 8080 by default. HOSTS lists the names that people call it by, separated by commas, such as notes.example.com or a router's nas.lan or nas.fritz.box. The server refuses any other, apart from an address or a local name such as localhost.
- STET_BEHIND_PROXY=https says that a proxy in front of it handles TLS. With no proxy, as on a local network, set it to `none`. Passwords and cookies then travel unencrypted.
- DATA is the folder that it saves in, which has to be on a disk that lasts. After the first start, set DATA_THERE=1, so that it won't start empty if that disk is missing. Back it up with `out/backup --from FOLDER --to NEW_FOLDER`, and never with cp. Photos can take up to 20 GB of it.
- ADMIN_EMAIL and ADMIN_PASSWORD add a workshop leader. Use an address that's yours, since its mail can reset the password. Any leader can demote or disable another, and if none can sign in, a new address adds one.
- SMTP is the mail relay's HOST:PORT, and SMTP_LOGIN is user:password@HOST if it needs a login. MAIL_FROM is the sender's address, and SITE_URL is where a mail's links lead.
