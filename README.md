# Verbatim

A permission book for customers' quotations, written in Stet.

A customer gives a statement, and chooses its channels, its last day and the sentences that must stay in. A marketer submits a quotation of it, and sees what was dropped or changed. It either passes at once, or goes to the customer for a yes or a no, and a no stands until they approve the same use. When a permission ends, narrows or is withdrawn, the team gets a list of the uses that must come down. They can move a use that fits the terms to another place in one step. They're warned before a use ends, and can ask the customer to renew the statement and its approvals. [NOTES.md](NOTES.md) has the rules in full.

## Starting it
It needs Node 22.15 or later.

    SMTP=log SITE_URL=http://127.0.0.1:8081 ADMIN_EMAIL=you@example.com ADMIN_PASSWORD=… stet run --watch

Open that address, and sign in as that admin to be a marketer. Joining is by invitation only, so to try it as a customer:
1. Open People, and invite any address as a customer.
2. Mail is printed and not sent, so find the invitation's link in the terminal, and open it in another browser.
3. Choose a password, sign in with it, and give a statement.

## What's proved, and what's tested
Run `stet prove --thorough` and `stet test --thorough --scripts`.

The proofs take Stet's store on trust, and say nothing of a call that panics or runs out of memory.

**Proved for every change that the server can save** (src/state.stet):
- A quotation passes automatically if, and only if, it's whole sentences of one statement, unchanged and in order, with every required one, on an allowed channel, while that permission is in force, and the customer's last answer about that use wasn't no.
- Only the quoted customer can approve anything else, and only while the permission is in force. A quotation's wording, channel and place never change, so an approval can't be moved to another use.
- Nobody can add a statement to someone else's account, or change its terms for them. Its words and credit never change, and a withdrawal is never undone.
- Each change of terms is numbered, and notes the restrictions that it brings in. An approval keeps the number that it was given in.
- A quotation that's canceled, taken down or replaced never changes again.
- A use isn't submitted while a request for it waits.
- An approval's own last day only moves later, by its customer, and to the day for which they're accepting a renewal of its statement. The terms that it was given under stay as they were otherwise.
- Only a marketer can ask for a renewal or cancel one, and only its customer can answer. It's answered or canceled at most once, while it waits, and what was asked never changes.
- Nobody adds a statement beyond their hundredth.
- No statement, quotation, renewal or line of history is deleted. History is never edited, and each change to a statement, a quotation or a renewal adds to it.

**Proved of the function that says where a use stands** (share/standing.stet). These are about a quotation that isn't replaced or marked as taken down:
- Nothing is cleared while a no stands.
- Apart from that, one that passed is cleared for just as long as it would pass again.
- An approval also stops when it's taken back, the statement is withdrawn, or either last day is past. It stops while its channel isn't allowed, or it lacks a required sentence, unless it's an exception to that restriction. Otherwise it's cleared.
- An approval is only an exception to a restriction that the terms had at the time, and have kept ever since. A change that leaves the restriction in place leaves the exception too.
- An approved wording has a sentence just if that's a run of its own whole sentences. Dividing it into those is only tested.
- One that passed or was approved is either cleared or must come down.

**Proved of what accepting a renewal does to one use** (share/renewal.stet), whether or not it's ticked. These go by the terms and the approval, and leave out a no, a replacement or a takedown:
- It keeps every day on which it had permission, and gains none if anything but a last day was stopping it.
- If only a last day could stop it, it then has permission through the day that's worked out for the customer's page, and no later.

**Proved of what the server's calls return and do.** src/book.stet says what these mean by cleared, replaced, a no that stands and having to come down, in terms of all the saved rows:
- The staff always get the takedown list. It has every use that must come down, once, with its wording, channel and place, and nothing else. The nightly job tells the team just when that list isn't empty, and warns them just when a cleared use has 30 days left, or 7.
- Each of the five queries that send quotations says truly whether one is waiting, cleared, replaced or must come down. Only one quotation of a use is ever cleared or listed to come down.
- A person's list of uses has just those that they may see, and a statement's has just its own, with none left out. A customer who names another's statement, quotation or renewal is refused as if the book were empty, in each of the twenty calls that src/privacy.stet lists.
- A marketer's quotation under the terms in force is only refused if the same use is waiting or cleared, or if it was sent as one that passes and a no stands against it. A customer can always withdraw, approve a waiting request under its current terms, and take back the approval that a use rests on. A marketer can always mark a listed use as taken down. A call's own checks are all that this covers, so a full disk, a full memory or one of the checks below could still refuse it.
- Declining a use or taking back its approval leaves a no standing, unless a later quotation of it has been approved. The use then no longer rests on any earlier approval. Declining tells the team just if the use was cleared, and the form for a quotation is sent just the uses that have a no standing.
- A change of terms that removes a channel leaves none of that statement's uses cleared on it. That proof takes it as given that no approval's number is ahead of its statement's, which the numbering above sees to.
- Only the staff can move a quotation, and they're refused for the reasons in NOTES.md and no others, as far as a call's own checks go. A refusal changes nothing.
- A move marks the old quotation as taken down, and adds one in the mover's name at the new place, with the same statement, wording and channel. That one has passed, has permission today, and carries no approval. No other quotation or statement changes, and nobody is mailed.
- Asking for a renewal and accepting one are refused for the reasons in NOTES.md, and no others, as far as a call's own checks go. Accepting sets the statement's last day and renews each ticked approval, and changes no other term, statement or quotation. Asking, canceling and declining change no statement or quotation.
- A renewal's page is sent just its statement's uses that are cleared, or would be but for a last day, each with its present last day. A person's list of waiting renewals has just those that they may see, with none left out.
- A call to join is always refused, before any code is mailed.
- Only one function disables an account, and it withdraws all of that account's statements and nobody else's.

**Checked on every change, but not proved:**
- Only the customer can withdraw, unless their account is disabled. A disabled account has no statement that isn't withdrawn.
- A new quotation's id sorts after all the others. The proofs take "later" and "last answer" to mean that order.
- Only the staff can set someone else's name.
- A statement's terms change at most 20 times a day.
- A quotation belongs to its statement's customer. A start checks that of an older release's rows too, and it's proved that rows which pass are fit for the proofs of the lists and calls above.

**Only tested:**
- Dividing text into sentences, which the customer reviews before saving, tidying its spaces, and ignoring a place's capitals and spaces.
- That the words and terms which a customer sends are the ones saved, and that giving a statement, changing its terms, declining and canceling are accepted, and that a no takes back no other approval.
- That a renewal is saved as it was asked, that declining or canceling it is accepted and saved with the right day, and which uses show that one is waiting.
- That a move is saved whole or not at all through a crash or a failing disk.
- That customers learn nothing of each other in any other way. The tables are private, and src/access.tests compares every call's replies with and without a secret.
- That the nightly job runs, who is mailed, and the mail after any other change.
- That there's no other way for a stranger to get an account, and that a book which an earlier release saved still opens. src/earlier_book.tests opens one.
- The list of statements and its search, which quotation a replaced one links to, what the history says, the accounts, and everything on the page, including the highlights.

src/book_model.tests also plays generated histories, with two customers and several statements, against a plain model. It compares everyone's lists after each step, and the mail after each submission, move, declined request, change of permission, request for a renewal, answer to one and night.

When in doubt, the app doesn't end a sentence, and a missed break can bring an approval down. "I asked my Dr. It's slow." counts as one sentence, so its approval stops if "It's slow." becomes required. A marketer can then ask again.

The app can't see where a quotation really appears. It relies on marketers to record each use, and each takedown.

## Finding your way
- share/ has the pure rules, which the server and the page both use. Start with permission.stet.
- src/ is the server. state.stet has its tables and their rules, and access.stet says who may see what. book.stet and privacy.stet are only for proofs.
- site/src/ is the page, with a file for each screen. The screens' tests are in src/, since they run the server too.

The page uses Stet's look, data_table, diff_view, dialog, toasts, relative_time, avatar and icons. The form that answers a renewal doesn't use `calls.deciding_on`, since a refusal there also has to clear what was ticked. diff_view is given rows from site/src/changes.stet, since prose_diff compares paragraphs and what matters here is sentences. It leaves out tabs and menus, since each screen has an address of its own and few enough buttons to show them all.

The list of statements comes in pages, since any customer can add to it. The lists of uses and of accounts are sent whole, which is about 3 MB before compression for 3,000 uses. A much larger book would need them in pages too. Each change also reads the list of accounts, to check the disabled ones, which takes under a millisecond for 3,000. Accepting a renewal takes 10 ms with 100 approvals ticked, and 1.3 s with 1,700, since the rules compare each with the statement's other quotations. About 1,800 fit in one call.

## Putting it online
Stet's pages are experimental. Admins give out roles, and can demote or disable each other.

For a hosting service, run `stet release --verify --target x86_64-linux-gnu` and then `stet deploy docker`, which adds a Dockerfile and out/backup. Ship everything in out/, and give it these settings. `stet doc DEPLOY BACKUPS` has the rest.
- HOST=0.0.0.0 serves other machines, and PORT is 8080 by default. HOSTS lists the names that people call it by, separated by commas, such as notes.example.com or a router's nas.lan or nas.fritz.box. The server refuses any other, apart from an address or a local name such as localhost.
- STET_BEHIND_PROXY=https says that a proxy in front of it handles TLS. With no proxy, as on a local network, set it to `none`. Passwords and cookies then travel unencrypted.
- DATA is the folder that it saves in, which has to be on a disk that lasts. After the first start, set DATA_THERE=1, so that it won't start empty if that disk is missing. Back it up with `out/backup --from FOLDER --to NEW_FOLDER`, and never with cp.
- ADMIN_EMAIL and ADMIN_PASSWORD add an admin. Use an address that's yours, since its mail can reset the password. If no admin can sign in, a new address adds another.
- SMTP is the mail relay's HOST:PORT, and SMTP_LOGIN is user:password@HOST if it needs a login. MAIL_FROM is the sender's address, and SITE_URL is where a mail's links lead. Without these the server starts, but nobody can be invited or reset a password. SMTP=log prints the mail instead.
