# Verbatim

A permission book for customers' quotations, written in Stet.

A customer gives a statement, and chooses its channels, its last day and the sentences that must stay in. A marketer submits a quotation of it, and sees what was dropped or changed. It either passes at once, or goes to the customer for a yes or a no. When a permission ends, narrows or is withdrawn, the team gets a list of the uses that must come down. [NOTES.md](NOTES.md) has the rules in full.

## Starting it
It needs Node 22.15 or later.

    ADMIN_EMAIL=you@example.com ADMIN_PASSWORD=… stet run --watch    # http://127.0.0.1:8081

Sign in as that admin to be a marketer. To be a customer, create an account in another browser. Mail is printed and not sent, including the code to join.

## What's proved, and what's tested
Run `stet prove --thorough` and `stet test --thorough --scripts`.

**Proved for every change that the server can save** (src/state.stet):
- A quotation passes automatically only if it's whole sentences of one statement, unchanged and in order, with every required one, on an allowed channel, while that permission is in force.
- Only the quoted customer can approve anything else, and only while the permission is in force. A quotation's wording, channel and place never change, so an approval can't be moved to another use.
- Nobody can add a statement to someone else's account, or change its terms for them. Its words and credit never change, and a withdrawal is never undone.
- No statement, quotation or line of history is deleted. History is never edited, and each change to a statement or a quotation adds to it.

**Proved of the function that says where a use stands** (share/standing.stet):
- A use is cleared only if it would pass today, or has an approval that hasn't run out. None is cleared after a withdrawal or past the last day.
- Until it's replaced or marked as taken down, a quotation that passed stays cleared for as long as it would pass again.
- Until then, a quotation that passed or was approved is either cleared or must come down. Afterwards it's neither.

**Proved of the function that finds the replaced quotations in a list** (src/replacements.stet):
- Of the quotations of one use that passed or were approved, all but the latest are replaced or marked as taken down. So no use is both cleared and listed to come down, or listed twice.
- A quotation is only replaced by a later one of the same use that passed or was approved, and never once it's marked as taken down.

**Checked on every change, but not proved:** only the customer can withdraw, unless their account is being disabled.

**Only tested:**
- Dividing text into sentences, which the customer reviews before saving, and tidying its spaces.
- That the takedown list has every use that must come down, that a removed channel or a newly required sentence ends an approval, and that disabling an account withdraws its statements.
- Telling whether two quotations are the same use, and that each list, mail and refusal looks for replacements among all of a use's quotations, newest first. src/book_model.tests plays generated histories against a plain model for that.
- That customers learn nothing of each other. The tables are private, and the one function that opens a row for a query is proved to do so only for its customer and the staff.
- What the history says, the mail, the accounts, and everything on the page, including the highlights.

The app can't see where a quotation really appears. It relies on marketers to record each use, and each takedown.

## Finding your way
- share/ has the pure rules, which the server and the page both use. Start with permission.stet.
- src/ is the server. state.stet has its tables and their rules, and access.stet says who may see what.
- site/src/ is the page, with a file for each screen. The screens' tests are in src/, since they run the server too.

The page uses Stet's look, data_table, diff_view, dialog, toasts, relative_time, avatar and icons. diff_view is given rows from site/src/changes.stet, since prose_diff compares paragraphs and what matters here is sentences. It leaves out tabs and menus, since each screen has an address of its own and few enough buttons to show them all.

The staff's lists are sent whole, which is about 3 MB before compression for 3,000 uses. A much larger book would need them in pages.

## Putting it online
Stet's pages are experimental. Admins give out roles, and can demote or disable each other.

For a hosting service, run `stet release --verify --target x86_64-linux-gnu` and then `stet deploy docker`, which adds a Dockerfile and out/backup. Ship everything in out/, and give it these settings. `stet doc DEPLOY BACKUPS` has the rest.
- HOST=0.0.0.0 serves other machines, and PORT is 8080 by default. HOSTS lists the names that people call it by, separated by commas, such as notes.example.com or a router's nas.lan or nas.fritz.box. The server refuses any other, apart from an address or a local name such as localhost.
- STET_BEHIND_PROXY=https says that a proxy in front of it handles TLS. With no proxy, as on a local network, set it to `none`. Passwords and cookies then travel unencrypted.
- DATA is the folder that it saves in, which has to be on a disk that lasts. After the first start, set DATA_THERE=1, so that it won't start empty if that disk is missing. Back it up with `out/backup --from FOLDER --to NEW_FOLDER`, and never with cp.
- ADMIN_EMAIL and ADMIN_PASSWORD add an admin. Use an address that's yours, since its mail can reset the password. If no admin can sign in, a new address adds another.
- SMTP is the mail relay's HOST:PORT, and SMTP_LOGIN is user:password@HOST if it needs a login. MAIL_FROM is the sender's address, and SITE_URL is where a mail's links lead. Without these the server starts, but nobody can join or be invited. SMTP=log prints the mail instead.
