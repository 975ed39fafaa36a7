# Notes

## Open questions about the spec
There are none.

## Rules that must always hold
These use the words as [README.md](README.md#the-words-it-uses) defines them. A *use* is one wording of a statement, on one channel, in one place, and a *quotation* is the record of one submission of a use.

### Who may see and do what
1. A **customer** gives statements, changes their terms, withdraws them, and answers requests about them. They see their own statements and every use of them. They see nothing of another customer's statements, uses, answers or renewals, and are never mailed about those.
2. A **marketer** sees every statement and every use. Only the staff submit and move quotations, ask for renewals, record that a use has come down, and invite and disable customers.
3. An **admin** is a marketer who also gives out roles, and has no more say over a customer's words.
4. A **visitor** sees only how to sign in, and that joining is by invitation only. A call to join is refused, and sends no mail.

### Statements
5. Nobody can put words in a customer's mouth, or change a statement's words, sentences or credit afterwards. Only the customer can change its terms.
6. A customer can always withdraw, and a withdrawal is final. Nobody else can, except that disabling an account withdraws all of its statements, since the customer could no longer do so.
7. No statement, quotation or line of history is ever deleted, and history is never edited.

### Quotations
8. A quotation passes automatically only if it's made of whole sentences of the statement, unchanged and in order, with every required one included, for a channel that the customer allows, and their last answer about that use wasn't no. It's then saved with no note.
9. Only the quoted customer can approve anything else.
10. Separate permissions never combine. A quotation is judged by one statement alone, and an approval covers just the use that the customer saw. It never helps another quotation to pass.
11. Nothing is submitted or approved once the permission has ended or been withdrawn.
12. Nobody can change what was submitted in a quotation. Once it's canceled, marked as taken down or replaced, nothing about it changes.
13. A no stands until the customer next approves that use, whichever of its quotations each answer is about. A change of terms, a canceled request or a takedown doesn't end it. While it stands, the use is never cleared. A no also takes back their earlier approval of the use, unless that's replaced or marked as taken down.
14. Once a quotation passes or is approved, it replaces each earlier one of its use that had passed or been approved, unless that's marked as taken down. This is for good. The later one alone then says where the use stands, so a replaced one is never cleared, ending soon or listed to come down, and causes no mail. A request that's waiting, declined, canceled or lapsed replaces nothing.
15. An approval never outlasts its statement's permission, or its *own day*. That's the last day that the customer saw when they approved, or a later one that they ticked it for in a renewal.
16. When a customer removes a channel, that statement's uses on it stop, until they allow the channel or approve the use again.
17. Every use that may still be up, and has no permission today, is listed once as having to come down, until a marketer records that it's down or the customer allows it again. No listed use is also cleared.

### Moves and renewals
18. A move happens whole or not at all, and never changes the statement, wording or channel.
19. Only the statement's customer can answer a renewal, and only once, while it waits.
20. A renewal changes only last days. It never brings a use down, or clears one that's stopped for any other reason.

## Other rules that a user would notice

### Words and places
- Spaces and line breaks don't count as a change of wording. Everything else does, including capitals, punctuation and the shape of a quotation mark.
- A sentence ends at a period, a question mark or an exclamation mark that's followed by a space and a letter that isn't lower case. It doesn't end at a line break, an ellipsis, an initial or a common abbreviation, or inside any kind of brackets or quotation marks, even ones that directly follow other punctuation. Those reach as far as any stray closing mark of their kind.
- An end is *doubtful* if it's at a period after a capitalized word of up to four letters, or a number of up to two digits. A word in capitals counts, as does one after a hyphen, and an apostrophe isn't a letter.
- Before saving, the customer can join any sentence to the one above. Each doubtful end starts joined, and they can separate it. It's joined again if they edit the word on either side of it.
- A wording *has* a sentence only if that's one of its whole sentences, or a run of them, when it's divided at every end, including the doubtful ones. Approvals go by this, and so does the warning that a request lacks what must stay in. What passes automatically doesn't depend on it.
- Wherever a statement, a sentence or a quotation is shown or typed, it runs in the direction of its first letter, and doesn't disturb the text around it.
- Two places are the same if they differ only in capitals, extra or unusual spaces, invisible characters, or how an accent is stored. ß counts as SS, and Turkish ı and İ count as i. A place is shown as it was entered.
- A statement or a wording has at most 2,000 characters, a credit 120, a place 200 and a note 500.

### Statements and terms
- A confirmed email address identifies the customer. Marketers see it beside the name.
- The staff can't give statements. A customer who becomes a marketer keeps control of those that they've given.
- A customer can give 100 statements in all, and change each one's terms 20 times in a day, in UTC.
- A customer may allow no channels, and is then asked about every use.
- A permission lasts through its last day in UTC, and the form says so. That day can't be set in the past.
- A permission that has ended can be given a later last day, by a change of terms or by a renewal. That brings back its quotations that passed, its approvals up to their own days, and its unanswered requests, unless they're canceled, taken down or replaced.

### Requests and approvals
- A use can't be submitted again while a quotation of it is waiting or cleared.
- A request waits for its answer even if newer terms would pass it. It lapses, and can't be answered, while the permission has ended or is withdrawn. Declining is final for that request, though a marketer may ask again.
- While a no stands, submitting that use asks the customer, and the form and the request both say why. If the no comes after the form has said that it passes, the submission is refused, and can be sent again as a request. A quotation of it that had passed, or still has an approval, gives the no as its reason to come down, even if it has also ended or been withdrawn.
- New terms can narrow an approval, but never widen it. It stops while its channel isn't allowed, or while it lacks a required sentence, unless it's an *exception* to that restriction. It's an exception to each one that the terms had when it was given, until the customer drops that restriction. Restoring it then stops the approval, and dropping it again clears it. Other changes leave an exception alone.
- A customer can take back any approval, for good, unless its quotation is replaced or taken down. To stop a use that passed automatically, they change the terms or withdraw.
- A replaced quotation shows as "Replaced", and keeps its history. Its page links to the one that replaced it, even once that has been replaced in turn.
- Any marketer can cancel any unanswered request, or mark any quotation that's cleared or must come down as taken down.

### Mail
- A customer is mailed once about each request and each renewal, and whoever asked is mailed about the answer. Mail never has anyone's words in it.
- All of the staff are mailed once when a change or a no brings any uses down, and at midnight UTC for as long as any must come down.
- "Ending soon" means within 30 days. At the midnights UTC that begin the 30th and the 7th day before a cleared use's last day, each of the staff gets one warning, however many uses are ending. It links to the uses that are ending soon, and is separate from that night's reminder of takedowns.
- Answers, takedown mail and warnings go only to someone who is on the staff when they're sent, even if they were held up. Nobody is mailed in a former marketer's stead.

### Moves
- A cleared use's page offers any marketer "Move", which asks only for the new place, and then shows the new quotation.
- The new quotation is in the mover's name, and is cleared at once as one that passed. The old one is marked as taken down. Each one's history says that it was moved, and names the other place. Nobody is mailed.
- A move is refused, with the reason, if the use isn't cleared, the new place is the same one, or that wording is already waiting or cleared there on that channel. It's also refused if the quotation wouldn't pass there automatically, because only an approval clears it or a no stands there.
- An approval doesn't move with its use. So an approved use that the terms now pass runs through the statement's last day once it's moved, even if its own day was sooner.

### Renewals
- Any marketer can ask for one, from a statement or from a use that's ending soon or has ended. They propose a last day, and may add a note.
- Asking is refused, with the reason, if the statement is withdrawn, a renewal of it is waiting, or the customer declined one fewer than 30 days ago by the date in UTC. It's also refused if the day is past, is before the statement's last day, or would extend neither the statement nor any approval that they'd be offered.
- A waiting renewal changes no use's standing. It shows on the customer's home page, the statement and the overview, and beside the statement's uses that are ending soon or have ended. The overview counts it as waiting.
- The overview and the customer's home page list waiting renewals oldest first, and waiting requests likewise.
- Any marketer can cancel a renewal. It lapses for good once the proposed day is past or the statement is withdrawn, and goes on waiting through a change of terms. Neither canceling nor lapsing causes mail.
- The customer's page shows their terms, and each use that's cleared or would be but for a last day, with the day through which it would run. Each approval among those is *offered*, with a box that starts unticked.
- They may accept for any day that's neither past nor before their present last day. The form starts with the proposed day, or their present one if that's later. The day that they choose becomes the statement's last day. If it moves, that's an ordinary change of terms, and counts toward the 20.
- A ticked approval takes that day as its own, if it's later, and stays the same quotation with the same exceptions. An unticked one keeps its own day, and declining the renewal changes no use. Neither is a no.
- If the terms have changed since the page was shown, even if they were changed back, or a ticked approval is no longer offered, the whole acceptance is refused. The page then starts afresh, with nothing ticked.
- An accepted renewal's page lists the statement's uses that are cleared or would be but for a last day, each with its last day. These are as they stand now, and not as they stood at the acceptance.
- The statement's history has each request, cancellation and answer. A use's history says that it was renewed, and for which day, if it was ticked, or if it had passed and the acceptance made it run longer.

### Books that an earlier release saved
Today's rules apply to these too, apart from the following.
- Whoever joined without an invitation keeps their account, and a quotation that passed with a note keeps the note.
- A restriction that was both dropped and restored under an earlier release doesn't end an exception.
- Two quotations may have been submitted at spellings of a place that are now the same. If both were allowed, the later to be submitted replaces the other. If both are waiting, each can still be answered.
- Before quotations were replaced, a customer could take back an old approval after approving a later quotation of the same use. That isn't a no. It is one if the two places only became the same once ß, invisible characters and accents were allowed for, since it was a no when it was given.
