# Verbatim

Verbatim is a web app that keeps a marketing team's quotations within what their customers agreed to. It's written in Stet.

A customer says what they're happy to be quoted on, where, and for how long. A marketer submits a quotation, and sees what it drops or changes. It passes at once if it fits, and otherwise goes to the customer for a yes or a no. When a permission ends, narrows or is withdrawn, the team gets a list of what must come down.

## Trying it
You need Stet, and Node 22.15 or later. Run this in the project's folder:

    SMTP=log SITE_URL=http://127.0.0.1:8081 ADMIN_EMAIL=mia@example.com ADMIN_PASSWORD=plum-kettle-harbor stet run --watch

The first build takes a minute or two. Mail is printed in the terminal instead of being sent. You'll play two people, so use two browsers, or a private window for the second.

**Invite a customer.**
1. Open http://127.0.0.1:8081, and sign in as `mia@example.com` with the password `plum-kettle-harbor`. Mia is the admin, which also makes her a marketer.
2. Open People. Enter the name `Ann` and the email `ann@example.com`, and press Invite.
3. Copy the invitation's link from the terminal into the second browser. Set the password `fern-lantern-meadow`, and sign in with it as `ann@example.com`.

**Give a statement.**

4. As Ann, press "Give a statement", type `I love it. It's slow. Buy it.`, and press "Choose your terms".
5. Tick "It's slow." as a sentence that must stay in, tick Website, and press "Give permission".

**Submit a quotation that passes.**

6. As Mia, open Statements and press "Quote this". Change the quotation to `I love it. It's slow.`, and enter `Home page` as where it will appear.
7. The form shows that "Buy it." was dropped, and says "This passes". Press "Record this use", and it's cleared.

**Submit one that the customer approves.**

8. As Mia, quote the statement again, with the words `I adore it.` and the place `Pricing page`. The form says "This needs Ann's approval". Press "Ask for approval".
9. As Ann, open "Your words", and press Approve. Mia's page then says that it's cleared.

**Take them down.**

10. As Ann, press Manage beside the statement, then "Withdraw permission", and then Withdraw.
11. As Mia, open Takedowns, which lists both places. For each one, press "Mark as taken down", and then "Yes, it's down". The page now says "Nothing has to come down."

## The words it uses
- A *statement* is what a customer says. Its *terms* are its channels, its last day and the sentences that must stay in.
- A *use* is one wording of a statement, on one channel, in one place, and a *quotation* is the record of one submission of a use. So a use can have several quotations, and an earlier one is *replaced* once a later one passes or is approved.
- A *request* is a quotation that didn't pass, and went to the customer. They say *no* to a use by declining a request for it, or by taking back its approval.
- A use is *cleared* while the team may have it up.
- A *move* takes a cleared quotation down, and records a new one in another place.
- A *renewal* asks a customer to give a statement, and its approvals, a later last day.
- The *staff*, or the team, are the marketers and the admins.

[NOTES.md](NOTES.md) has the rules in full.

## What's proved, and what's only tested
A proof covers every input, while a test covers the ones that it tries. To check both, run `stet prove --thorough` and then `stet test --thorough --scripts`.

### Proved
These five matter most.
1. **A quotation passes automatically if, and only if, it fits one statement that's in force, and the customer's last answer about that use wasn't no.** To fit, it has to be the statement's whole sentences, unchanged and in order, with every required one, on an allowed channel.
2. **Only the quoted customer can approve anything else,** and only while the statement is in force. What they approved can't then be given another wording, channel or place.
3. **A customer can always withdraw, or take back the approval that a use rests on.** A withdrawal is never undone, and leaves none of the statement's uses cleared. Nothing is cleared over a no, which stands until they next approve that use.
4. **The takedown list has every use that must come down, once, and nothing else.** The staff always get it, and can always mark a listed use as taken down.
5. **A customer can't reach another's records by naming them.** Each of the twenty calls in src/privacy.stet refuses them as if the statement, quotation or renewal didn't exist.

The other proofs fill in the details.

**Statements.** Nobody can give a statement for someone else, change its terms for them, or give more than 100. Its words and credit never change. Disabling an account withdraws all of its statements, and nobody else's.

**Submitting and answering.** A marketer who has seen the terms in force is refused only if the use is already waiting or cleared, or if they expected it to pass and a no stands. Their form is told just which uses have a no standing. A request is saved with its note, and a quotation that passes with none. A customer who has seen the terms in force can always approve a waiting request. Declining one takes back their earlier approval of that use.

**Where a use stands.** Until it's replaced or taken down, a quotation that passed or was approved is either cleared or must come down. Unless a no stands, one that passed is cleared for just as long as it would pass again. An approved one is cleared for just as long as NOTES.md says, given its own day and its exceptions. Removing a channel stops all of that statement's uses on it. Nothing about a quotation changes once it's canceled, taken down or replaced.

**Lists and mail.** The server says truly whether each quotation is waiting, cleared, replaced or must come down. A person's lists of uses and of waiting renewals have all that they may see and no others, and a statement's list has just its own uses. When the nightly job runs, it reminds the team just if something must come down, and warns them just if a cleared use has 30 days left, or 7. Declining a request tells them to take the use down just if it was cleared. Only an account with a staff role is sent the team's mail.

**Moves.** Only the staff can move a quotation. A move is refused for just the reasons in NOTES.md, and then changes nothing. Otherwise it takes the old quotation down, and adds one in the mover's name with the same statement, wording and channel, which has passed and has permission. It edits no statement or other quotation, and mails nobody.

**Renewals.** Only a marketer can ask for one or cancel it, and only its customer can answer. It's settled at most once, while it waits, and what was asked never changes. Asking and accepting are refused for just the reasons in NOTES.md. Asking, canceling and declining change no statement or quotation. Accepting changes only the statement's last day and the ticked approvals' own days, which nothing else can move. That takes no day from any use, and gives none to a use that the other terms stop. The customer's page is sent just the uses that are cleared or would be but for a last day, and each gets permission through the day that's worked out for that page, and no later.

**History.** No statement, quotation, renewal or line of history is ever deleted. History is never edited, and each change to one of the others adds to it.

src/book.stet says exactly what the proofs mean by words such as cleared and replaced. The proofs trust Stet's store, its clock and its word on who is signed in. They say nothing of a call that panics, or of what the page draws. A call that's proved to be accepted can still be refused by a full disk, a full memory or one of the checks below. The proof about removing a channel assumes that no approval is recorded under terms newer than its statement's, which the rules for saving see to.

### Checked on every change, but not proved
The server refuses to save a change that would break one of these.
- Only the customer can withdraw, unless their account is disabled, and a disabled account's statements are all withdrawn.
- A quotation belongs to its statement's customer, and a new one's id sorts after all the others. The proofs rely on both.
- Only the staff can set someone else's name, and a statement's terms change at most 20 times a day.

### Only tested
Three of these matter most, since the proofs take them on trust.
1. **Where a sentence ends is only tested,** as is tidying the spaces in a text.
2. **Whether two places are the same is only tested.**
3. **Everything on the page is only tested,** including the highlights, and so is saving a statement with the words and terms that the customer sent.

These are only tested too.
- No other reply tells a customer anything of another, and a stranger can't get an account. It's only proved that a call to join is refused.
- Giving a statement, changing its terms, declining and canceling are accepted, and a no takes back no other use's approval. A renewal is saved as it was asked or declined, and shows beside the right uses.
- The nightly job runs, and each mail goes to the right people, by their roles at the moment that it's sent.
- A move is saved whole or not at all, through a crash or a failing disk.
- A book that an earlier release saved still opens, with its answers in the right order.
- The list of statements and its search, the accounts, the wording of the history and a replaced quotation's link are right.
- Each screen asks the browser to draw a customer's words in the direction of their first letter. No test sees what it then draws.

src/book_model.tests also plays generated histories against a plain model, and compares everyone's lists after each step, and the mail after most.

## Known limits
**What it can get wrong**
- The app can't see where a quotation really appears, so it relies on marketers to record each use and each takedown.
- It can end a sentence too soon, at a long or lower-case abbreviation that isn't a common one. "I doubt that Comdr. Lee likes it." is read as two, and unless the customer joins them, "Lee likes it." passes. An approval of "I doubt that Sen. Warren likes it." counts as having the sentence "Warren likes it.".
- It can also miss an end. "It's slow. 5 stars." is read as one sentence, so its approval stops if "It's slow." becomes required. A marketer can then ask again.
- A no at "Café menu" doesn't stop "Cafe menu", which is another place. Two links that differ only in capitals are one place, so an approval at one can take the other off the takedown list.
- Two quotations in one place are each judged alone, even if together they make a wording that would need approval.
- A marketer can invite a second address of their own, and pose as a customer. Only the address gives that away.
- In a book from an early release, a use can stay cleared though the customer removed its channel, or took back an older approval of it, back then. The end of NOTES.md says when.

**Mail**
- If a customer shortens a last day to a week away or less, both nights for a warning are past, and the use ends with none. A warning is also lost if the server is down at that midnight.
- Mail is dropped if the relay is down for over three days. A request then still shows as waiting, though the customer was never told.

**Moves and renewals**
- A use that only an approval clears can't be moved. Submit it for the new place, and mark the old one as taken down.
- The takedown list offers "Ask to renew" for a use that has ended, even if its channel has also been removed. It must then still come down after the renewal.
- An acceptance with over about 1,800 approvals ticked is refused as too large.

**On the page**
- There's an open bug with a repeated sentence. The form for a quotation can untick the wrong copy of it, or show the wrong one as dropped. The wording and the verdict are still right.
- There's an open bug on a phone. A long link runs out of the warnings under "Change your terms" and "Is it down?".
- The lists of uses and of accounts are sent whole. With 3,000 uses that's about 3 MB before compression, and the page can take several seconds.

## Finding your way
- share/ has the pure rules, which the server and the page both use. Start with permission.stet, and then standing.stet.
- src/ is the server. state.stet has its tables and their rules, access.stet says who may see what, and standings.stet finds where the book's quotations stand. book.stet and privacy.stet are only for proofs, and earlier_releases.stet leads to all that's only for older books.
- site/src/ is the page, with a file for each screen. The screens' tests are in src/, since they run the server too, and share src/helpers.tests.

The page uses Stet's look, data_table, diff_view, dialog, toasts, relative_time, avatar and icons. The form that answers a renewal doesn't use `calls.deciding_on`, since an error there also has to clear what was ticked. diff_view is given rows from site/src/changes.stet, since prose_diff compares paragraphs and what matters here is sentences. It leaves out tabs and menus, since each screen has an address of its own and few enough buttons to show them all.

## Putting it online
Stet's pages are experimental. Admins give out roles, and can demote or disable each other.

For a hosting service, run `stet release --verify --target x86_64-linux-gnu` and then `stet deploy docker`, which adds a Dockerfile and out/backup. Ship everything in out/, and give it these settings. `stet doc DEPLOY BACKUPS` has the rest.
- HOST=0.0.0.0 serves other machines, and PORT is 8080 by default. HOSTS lists the names that people call it by, separated by commas, such as notes.example.com or a router's nas.lan or nas.fritz.box. The server refuses any other, apart from an address or a local name such as localhost.
- STET_BEHIND_PROXY=https says that a proxy in front of it handles TLS. With no proxy, as on a local network, set it to `none`. Passwords and cookies then travel unencrypted.
- DATA is the folder that it saves in, which has to be on a disk that lasts. After the first start, set DATA_THERE=1, so that it won't start empty if that disk is missing. Back it up with `out/backup --from FOLDER --to NEW_FOLDER`, and never with cp. Do that before an upgrade too, since an earlier release may refuse what a later one has saved.
- ADMIN_EMAIL and ADMIN_PASSWORD add an admin. Use an address that's yours, since its mail can reset the password. If no admin can sign in, a new address adds another.
- SMTP is the mail relay's HOST:PORT, and SMTP_LOGIN is user:password@HOST if it needs a login. MAIL_FROM is the sender's address, and SITE_URL is where a mail's links lead. Without these the server starts, but nobody can be invited or reset a password. SMTP=log prints the mail instead.
