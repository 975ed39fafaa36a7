# Notes

## Open questions about the spec
- **Should a take-back in the oldest books count as a no?** Before quotations were replaced, a customer could take back an old approval after approving a later quotation of the same use. That has never counted, and still doesn't, though it's their last answer (rule 14). It does count if the two places weren't the same until ß, invisible characters and accents were allowed for, since it was a no when it was given.

## Rules that must always hold
A *statement* is what a customer says. Its *terms* are the channels, the last day and the sentences that must stay in. A *quotation* is one use of it: one wording, in one place, on one channel. Two quotations are the *same use* if they have the same statement, wording, channel and place. Two places are the same if they differ only in capitals, extra or unusual spaces, invisible characters, or how an accent is stored, even in a link or a saved book. A *renewal* is a marketer's request that a customer move a statement's last day, and its approvals', later. A *move* takes a cleared quotation down, and records a new one in another place.

### Who may see and do what
- A **customer** gives statements, changes their terms, withdraws them, and answers requests about them. They see their own statements and every use of them, and nothing of any other customer's.
- A **marketer** sees every statement and every use. They submit and move quotations, ask for renewals, record that a use has come down, and invite and disable customers.
- An **admin** is a marketer who also gives out roles. An admin has no more say over a customer's words than a marketer has.
- A **visitor** sees only how to sign in, and that joining is by invitation only. A call to join is refused, and sends no mail. Whoever joined by themselves before then keeps their account.

### Permission
1. A quotation passes automatically only if it's made of whole sentences of the statement, unchanged and in order, with every required one included, for a channel that the customer allows, and their last answer about that use wasn't no.
2. Only the quoted customer can approve anything else.
3. Separate permissions never combine. A quotation is judged by one statement alone, and an approval covers just the wording, channel and place that the customer saw. It never helps another quotation to pass.
4. Nothing is submitted or approved once the permission has ended or been withdrawn.
5. Nobody can put words in a customer's mouth, or change a statement's words or credit afterwards. Only the customer can change its terms.
6. A withdrawal is final. Only the customer can withdraw, except that disabling their account withdraws all of their statements, since they could no longer do so themselves.
7. Nobody can change a quotation once it's submitted.
8. Every use that may still be up, and has no permission today, is listed as one that must come down, until a marketer records that it's down or the customer allows it again.
9. No statement, quotation or line of history is ever deleted, and history is never edited.
10. Once a quotation passes or is approved, it replaces each earlier one of the same use that had passed or been approved, unless that's already marked as taken down. This is for good: the later one alone then says where the use stands. A request that's waiting, declined, canceled or lapsed replaces nothing.
11. No use is ever both cleared and listed to come down, or listed twice.
12. A quotation that's canceled, marked as taken down or replaced never changes again.
13. A customer's no also takes back their earlier approval of the same use, unless that's replaced or marked as taken down.
14. No use is cleared while its customer's last answer about it is no, at any place that counts as the same. Declining a use and taking back its approval are each a no, which stands until they approve the same use. A change of terms, a canceled request or a takedown doesn't end it. This goes for books that are already saved too.
15. When a customer removes a channel, that statement's uses on it stop, until they allow the channel or approve the use again.
16. An approval never outlasts the latest day that its customer gave it, by approving it or by ticking it in a renewal.
17. A renewal changes only last days. It never brings a use down, or clears one that's stopped for any other reason.
18. No customer learns anything of another's renewals.
19. Only the statement's customer can answer a renewal, and only once, while it waits.
20. A move happens whole or not at all.
21. A move never changes the statement, wording or channel.
22. Only the staff can move a quotation.
23. A quotation that passes automatically is saved with no note. Notes that an earlier release saved stay.
24. No customer is mailed about another customer's statements, uses or answers.

## Other rules that a user would notice
- Spaces and line breaks don't count as a change of wording. Everything else does, including capitals, punctuation and the shape of a quotation mark.
- A sentence ends at a period, a question mark or an exclamation mark that's followed by a space and a letter that isn't lower case. It doesn't end at a line break, an ellipsis, an initial or a common abbreviation, or inside any kind of brackets, or quotation marks, even ones that directly follow other punctuation. Those reach as far as any stray closing mark of their kind. The customer sees the sentences before saving, and can join any to the one above. A saved statement keeps its sentences, whatever this rule becomes.
- An end is *doubtful* if it's at a period after a capitalized word of up to four letters, or a number of up to two digits. A word in capitals counts, as does one after a hyphen, and an apostrophe isn't a letter. Each doubtful end starts joined, and the customer can separate it before saving. It's joined again if they edit the word on either side of it.
- Wherever a statement, a sentence or a quotation is shown or typed, it runs in the direction of its first letter, and doesn't disturb the text around it.
- A statement or a quotation has at most 2,000 characters, a credit 120, a place 200 and a note 500.
- A customer can give 100 statements in all, and change each one's terms 20 times in a day, in UTC. They can always withdraw.
- A customer may allow no channels, and is then asked about every use. A last day can't be in the past.
- A permission lasts through its last day in UTC, and the form says so.
- A permission that has ended can be given a later last day, by a change of terms or by a renewal. Its quotations that passed, and aren't taken down or replaced, are then cleared again, and its unanswered requests are waiting again.
- An approval never outlasts its statement's permission. Its *own day* is the last day that the customer saw when they approved, or a later one that they ticked it for in a renewal. It ends then, and stops sooner while the permission has ended or is withdrawn. A later last day brings it back, up to its own day.
- New terms can narrow an approval, but never widen it. It stops while its channel isn't allowed, or while it lacks a required sentence, unless it's an exception to that restriction. A later last day never takes it past its own day.
- A wording has a sentence only if that's one of its whole sentences, or a run of them, when it's divided at every end, including the doubtful ones. Approvals go by this, even in books that are already saved, and so does the warning that a request lacks what must stay in. What passes automatically doesn't depend on it.
- An approval is an exception to each restriction that the terms had when it was given, until the customer drops that restriction. Restoring it then stops the approval, and dropping it again clears it. Other changes leave an exception alone. A restriction that was both dropped and restored under an earlier release doesn't count.
- A request waits for its answer even if newer terms would pass it. A no is final for that request, though a marketer may ask again.
- While a no stands, submitting that use asks the customer, even if the terms would pass it. The form and the request both say why. If the no comes after the form has said that it passes, the submission is refused, and can be sent again as a request.
- While a no stands, a quotation of that use that had passed or still has an approval, and isn't replaced or taken down, must come down. It says that they said no, even if it has also ended or been withdrawn.
- The *last answer* about a use is the one that was given last, whichever quotation it was about.
- In a book from before quotations were replaced, a customer may have taken back an old approval after approving a later quotation of the same use. That isn't a no, since the later quotation decides.
- A customer can take back any approval, for good, unless its quotation is replaced or taken down. To stop a use that passed automatically, they change the terms or withdraw.
- Two quotations in one place are each judged alone.
- A place is shown as it was entered. In comparing capitals, ß counts as SS, and Turkish ı and İ count as i.
- A saved book may have one use at two spellings of its place. If both were allowed, the later to be submitted replaces the other. If both are waiting, each can still be answered.
- The same use can't be submitted again while a quotation of it is waiting or cleared. A replaced one never counts as that.
- A replaced quotation shows as "Replaced", and keeps its history. Its page links to the one that replaced it, even once that has been replaced in turn. It isn't counted or listed as cleared, ending soon or having to come down, and causes no mail.
- Any marketer can cancel any request, or mark any quotation that's cleared or must come down as taken down. Neither can be undone, even if the use is allowed again.
- A confirmed email address identifies the customer. Marketers see it beside the name.
- The staff can't give statements. A customer who becomes a marketer keeps control of those that they've given.
- A customer is mailed about each request, and its marketer about the answer. All of the staff are mailed once when a change or a no brings any uses down, and at midnight UTC for as long as any must come down. Mail never has anyone's words in it.
- Answers, takedown mail and warnings go only to someone who is on the staff when they're sent, even if they were held up. Nobody is mailed in a former marketer's stead.
- "Ending soon" means within 30 days.
- At the midnights UTC that begin the 30th and the 7th day before a cleared use's last day, each of the staff gets one warning, however many uses are ending. It links to the uses that are ending soon, and is separate from that night's reminder of takedowns. A night that the server misses needn't be made up.

### Moves
- A cleared use's page offers any marketer "Move", which asks only for the new place, and then shows the new quotation.
- The new quotation is in the mover's name, has no note, and is cleared at once as one that passed. The old one is marked as taken down. Each one's history says that it was moved, and names the other place. Nobody is mailed.
- A move is refused, with the reason, if the use isn't cleared, the new place is the same one, or that use is already waiting or cleared there. It's also refused if the quotation wouldn't pass there automatically, because only an approval clears it or a no stands there.
- An approval doesn't move with its use. So an approved use that the terms now pass runs through the statement's last day once it's moved, even if its own day was sooner.

### Renewals
- Any marketer can ask for one, from a statement or from a use that's ending soon or has ended. They propose a last day and may add a note, and the customer is mailed once.
- Asking is refused, with the reason, if the statement is withdrawn, a renewal of it is waiting, or the customer declined one fewer than 30 days ago by the date in UTC. It's also refused if the day is past, is before the statement's last day, or would extend neither the statement nor any approval that they'd be offered.
- A waiting renewal changes no use's standing. It shows on the customer's home page, the statement and the overview, and beside the statement's uses that are ending soon or have ended. The overview counts it as waiting.
- Any marketer can cancel it. It lapses for good once the proposed day is past or the statement is withdrawn, and goes on waiting through a change of terms. Neither canceling nor lapsing causes mail.
- The customer's page shows their terms, and each use that's cleared or would be but for a last day, with the day through which it would run. Each approval among those is *offered*, with a box that starts unticked.
- They may accept for any day that's neither past nor before their present last day. The form starts with the proposed day, or their present one if that's later.
- That day becomes the statement's last day. If it moves, that's an ordinary change of terms, and counts toward the 20.
- A ticked approval then lasts through that day, or its own if that's later, as the same quotation with the same exceptions. An unticked one keeps its own day, which isn't a no.
- If the terms have changed since the page was shown, even if they were changed back, or a ticked approval is no longer offered, the whole acceptance is refused. The page then starts afresh, with nothing ticked.
- An accepted renewal's page lists the statement's uses that are cleared or would be but for a last day, each with its last day. These are as they stand now, and not as they stood at the acceptance.
- Declining changes no use, and isn't a no to any.
- Whoever asked is mailed the answer, unless they've since left the staff.
- The statement's history has each request, cancellation and answer. A use's history says that it was renewed, and for which day, if it was ticked, or if it had passed and the acceptance made it run longer.
