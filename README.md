# Verbatim

A permission book for customers' quotations, written in Stet.

A customer gives a statement, and chooses its channels, its last day and the sentences that must stay in. A marketer submits a quotation of it, and sees what was dropped or changed. It either passes at once, or goes to the customer for a yes or a no, and a no stands until they approve the same use. When a permission ends, narrows or is withdrawn, the team gets a list of the uses that must come down. They can move a use that fits the terms to another place in one step. They're warned before a use ends, and can ask the customer to renew the statement and its approvals. [NOTES.md](NOTES.md) has the rules in full.

## Starting it
It needs Node 22.15 or later.

    SMTP=log SITE_URL=http://127.0.0.1:8081 ADMIN_EMAIL=you@example.com ADMIN_PASSWORD=… stet run --watch

Open that address, and sign in as that admin to be a marketer. Joining is by invitation only, so to try it as a customer:
1. Open People, and invite any address as a customer.
2. Mail is printed and not sent, so find the invitation's link in the terminal, and open it in another browser.
3. Choose a password, sign in with it, and give a statement.

## What's proved, and what's tested
Run `stet prove --thorough` and `stet test --thorough --scripts`.

A *statement* is what a customer says, and its *terms* are its channels, its last day and the sentences that must stay in. A *use* is one wording of it, in one place, on one channel, and a *quotation* is the record of a use. A customer says *no* to a use by declining it or taking back its approval. A quotation is *replaced* once a later one of the same use passes or is approved.

These limits apply to all of the proofs:
- **Where a sentence ends is only tested, and the app can get it wrong.** An end is *doubtful* if it's at a period after a capitalized word of up to four letters, as in "Sen. Warren", or a number of up to two digits. Each starts joined, and the customer can separate it before saving. The limit is that a longer or a lower-case abbreviation still ends a sentence, unless it's a common one. So "I doubt that Comdr. Lee likes it." is read as two, and unless the customer joins them, "Lee likes it." passes. A saved statement keeps its sentences.
- **Whether two places are the same is only tested.** They are if they differ only in capitals (counting ß as SS), extra or unusual spaces, invisible characters, or how an accent is stored. Any other spelling is another place, so a no at "Café menu" doesn't stop "Cafe menu".
- **A call that's proved to be accepted can still be refused** by a full disk, a full memory or one of the checks that are listed after the proofs.
- The proofs trust Stet's store, its clock and its word on who is signed in. They say nothing of a call that panics, or of what the page draws.

### Proved
**Statements** (src/state.stet, src/statements.stet, src/people.stet)
- Nobody can add a statement to someone else's account, or change its terms for them. Its words and credit never change.
- A customer can always withdraw, and a withdrawal is never undone.
- Disabling an account withdraws all of its statements, and nobody else's.
- Nobody can give more than 100 statements.

**Submitting and answering** (src/state.stet, src/quotations.stet, src/answers.stet)
- A quotation passes automatically if, and only if, it fits one statement that's in force, and the customer's last answer about that use wasn't no. To fit, it has to be whole sentences, unchanged and in order, with every required one, on an allowed channel.
- A quotation that passes automatically is saved with no note, and a request is saved with its own. An earlier release's notes stay.
- Only the quoted customer can approve anything else, and only while the statement is in force.
- A quotation's wording, channel and place never change. Once it's canceled, taken down or replaced, nothing about it does.
- A use can't be submitted again while a request for it waits.
- A marketer who has seen the terms in force is refused for only two reasons: the use is already waiting or cleared, or they expected it to pass and a no stands against it.
- A customer who has seen the terms in force can always approve a waiting request. They can always take back the approval that a use rests on.
- A no stands until the customer next approves that use, whichever of its quotations each answer is about. It takes back their earlier approval of it. The form for a quotation is told just which uses have a no standing.

**Where a use stands** (share/standing.stet, src/statements.stet). These are about a quotation that isn't replaced or taken down.
- One that passed or was approved is either cleared or must come down. It's never cleared while a no stands.
- Apart from that, one that passed is cleared for just as long as it would pass again.
- An approved one stops when it's taken back, when the statement is withdrawn, or after its own last day or the statement's. It also stops while its channel isn't allowed, or it lacks a required sentence, unless it's an exception. Otherwise it's cleared.
- An approval is an exception only to a restriction that the terms had when it was given, and have kept ever since. Other changes of terms don't end the exception. In an older book, a restriction that was dropped and restored under an earlier release counts as kept.
- Removing a channel stops all of that statement's uses on it. The proof assumes that no approval is recorded under terms newer than its statement's, which the rules for saving see to.

**Lists and reminders** (src/quotations.stet, src/takedowns.stet, src/notices.stet)
- The staff always get the takedown list. It has every use that must come down, once, with its wording, channel and place, and nothing else. A marketer can always mark a listed use as taken down.
- Whenever the server sends a quotation, it says truly whether that's waiting, cleared, replaced or must come down. Only one quotation of a use is ever cleared or listed to come down.
- A person's list of uses has all that they may see, and no others, and so does their list of waiting renewals. A statement's list has all of its own uses, and no others.
- When the nightly job runs, it reminds the team just if the takedown list isn't empty. It warns them just if a cleared use has 30 days left, or 7.
- Declining a request tells the team to take the use down just if it was cleared.

**Moves** (src/moves.stet)
- Only the staff can move a quotation, and they're refused for just the reasons in NOTES.md. A refusal changes nothing.
- A move marks the old quotation as taken down. It adds one at the new place, in the mover's name, with the same statement, wording and channel. Nobody is mailed.
- The new one has passed, and has permission today. It carries no approval, so it runs through the statement's last day, even if the old one would have ended sooner.
- A move edits no statement and no other quotation. But the new one can replace an ended approval of the same use at the new place, which then leaves the takedown list.

**Renewals** (src/state.stet, src/renewals.stet, src/renewal_answers.stet, share/renewal.stet)
- Only a marketer can ask for a renewal or cancel one, and only its customer can answer. It's answered or canceled at most once, while it waits, and what was asked never changes.
- Asking and accepting are refused for just the reasons in NOTES.md.
- Asking, canceling and declining change no statement or quotation.
- Accepting sets the statement's last day and renews each ticked approval. It edits no other term, statement or quotation.
- An approval's own last day only ever moves later, and only to the day for which its customer is accepting a renewal.
- Accepting takes no day of permission from any use, and gives none to a use that the other terms stop.
- A renewal's page is sent just its statement's uses that are cleared, or would be but for a last day, each with its present last day. Accepting gives each of them permission through the day that's worked out for that page, and no later. A no, a replacement or a takedown can still stop it.

**Privacy and history** (src/privacy.stet, src/notices.stet, src/account.stet, src/state.stet)
- A customer who names another's statement, quotation or renewal is refused as if it didn't exist, in each of the twenty calls that src/privacy.stet lists.
- Answers, takedown mail and warnings are only sent to an account that has a staff role. That it's the recipient's account as it stands at that moment is only tested.
- A call to join is always refused, before any code is mailed.
- No statement, quotation, renewal or line of history is ever deleted. History is never edited, and each change to a statement, a quotation or a renewal adds to it.

src/book.stet says exactly what the proofs mean by cleared, replaced, a no that stands and having to come down.

### Checked on every change, but not proved
- Only the customer can withdraw, unless their account is disabled. A disabled account has no statement that isn't withdrawn.
- A new quotation's id sorts after all the others. The proofs take a "later" quotation to mean that order.
- Only the staff can set someone else's name.
- A statement's terms change at most 20 times a day.
- A quotation belongs to its statement's customer, which the proofs about lists and calls rely on. The server also checks this of an older release's book when it starts.

### Only tested
- Dividing text into sentences, finding the doubtful ends, tidying its spaces, and comparing places.
- That the words and terms which a customer sends are the ones saved.
- That giving a statement, changing its terms, declining and canceling are accepted, and that a no takes back no other use's approval.
- That a renewal is saved as it was asked, that declining or canceling it is accepted and saved with the right day, and which uses show that one is waiting.
- That a move is saved whole or not at all through a crash or a failing disk.
- That no other reply tells a customer anything of another. src/access.tests compares every call's replies with and without a secret.
- That a request or a renewal is only mailed to its own customer.
- That the nightly job runs, which of the staff are mailed, and the mail after any other change.
- That there's no other way for a stranger to get an account.
- That a book which an earlier release saved still opens. src/earlier_book.tests and src/two_spellings.tests each open one.
- That such a book's answers are put in the right order, which is read from its history at the first start.
- The list of statements and its search, which quotation a replaced one links to, what the history says, the accounts, and everything on the page, including the highlights. For right-to-left words, the tests check that each screen asks the browser to go by the first letter, and not what it draws.

src/book_model.tests also plays generated histories, with two customers and several statements, against a plain model. It compares everyone's lists after each step, and the mail after each submission, move, declined request, change of permission, request for a renewal, answer to one and night.

A doubtful end counts as an end when a wording is checked for a required sentence. So an approval of "I doubt that Sen. Warren likes it." stays cleared if "Warren likes it." becomes required. The app can also miss the end of a sentence, and that can bring an approval down. "I asked my Dr. It's slow." counts as one sentence, so its approval stops if "It's slow." becomes required. A marketer can then ask again.

The app can't see where a quotation really appears. It relies on marketers to record each use, and each takedown. [REVIEWS.md](REVIEWS.md) has the known bugs and gaps.

## Finding your way
- share/ has the pure rules, which the server and the page both use. Start with permission.stet.
- src/ is the server. state.stet has its tables and their rules, and access.stet says who may see what. book.stet and privacy.stet are only for proofs.
- site/src/ is the page, with a file for each screen. The screens' tests are in src/, since they run the server too.

The page uses Stet's look, data_table, diff_view, dialog, toasts, relative_time, avatar and icons. The form that answers a renewal doesn't use `calls.deciding_on`, since a refusal there also has to clear what was ticked. diff_view is given rows from site/src/changes.stet, since prose_diff compares paragraphs and what matters here is sentences. It leaves out tabs and menus, since each screen has an address of its own and few enough buttons to show them all.

The list of statements comes in pages, since any customer can add to it. The lists of uses and of accounts are sent whole, which is about 3 MB before compression for 3,000 uses. A much larger book would need them in pages too. Each change also reads the list of accounts, to check the disabled ones, which takes under a millisecond for 3,000. Accepting a renewal takes 10 ms with 100 approvals ticked, and 1.3 s with 1,700, since the rules compare each with the statement's other quotations. About 1,800 fit in one call.

## Putting it online
Stet's pages are experimental. Admins give out roles, and can demote or disable each other.

For a hosting service, run `stet release --verify --target x86_64-linux-gnu` and then `stet deploy docker`, which adds a Dockerfile and out/backup. Ship everything in out/, and give it these settings. `stet doc DEPLOY BACKUPS` has the rest.
- HOST=0.0.0.0 serves other machines, and PORT is 8080 by default. HOSTS lists the names that people call it by, separated by commas, such as notes.example.com or a router's nas.lan or nas.fritz.box. The server refuses any other, apart from an address or a local name such as localhost.
- STET_BEHIND_PROXY=https says that a proxy in front of it handles TLS. With no proxy, as on a local network, set it to `none`. Passwords and cookies then travel unencrypted.
- DATA is the folder that it saves in, which has to be on a disk that lasts. After the first start, set DATA_THERE=1, so that it won't start empty if that disk is missing. Back it up with `out/backup --from FOLDER --to NEW_FOLDER`, and never with cp. Do that before an upgrade too, since an earlier release may refuse what a later one has saved.
- ADMIN_EMAIL and ADMIN_PASSWORD add an admin. Use an address that's yours, since its mail can reset the password. If no admin can sign in, a new address adds another.
- SMTP is the mail relay's HOST:PORT, and SMTP_LOGIN is user:password@HOST if it needs a login. MAIL_FROM is the sender's address, and SITE_URL is where a mail's links lead. Without these the server starts, but nobody can be invited or reset a password. SMTP=log prints the mail instead.
