# Reviews
Two of these bugs are still open: the first review's 4, about a repeated sentence, and the second's 3, about a long link on a phone. The others have been fixed. The owner has accepted the first review's two gaps about moves, and the other gaps are still open.

## January 8, 2027, at d05d0b0

### What was tried
- **The built server:** strangers and other customers, inviting over someone's account, 16 moves of one use at once, 8 moves to one place at once, a move repeated after a kill, odd places and dates, and the limits on places, changes of terms and ticks.
- **The page,** in scenes and partly in Chromium: double presses, lost replies, reloads and Back, a form left open over midnight, terms changed in another tab, and odd or repeated sentences.
- **A large book,** with 3,000 uses of one statement of nearly 2,000 characters. A move took 45 ms, the list of uses 0.5 s, and accepting a renewal with 1,000 ticks 2.8 s. A page that lists all 3,000 took about 7 s.
- Books from earlier releases weren't tried.

Nothing was lost, nothing panicked, and no proved rule was broken.

### Bugs, worst first
1. **Part of a sentence passes without the customer's being asked.**
   - *Input:* Ann gives "I doubt that Sen. Warren would recommend it. Nobody outside our Ft. Worth office likes it. I never said...‘It's fast. It's cheap. It works’ at all." for Website, and joins nothing. Mia submits "Warren would recommend it.", "Worth office likes it." and "It's cheap." for Website.
   - *Right answer:* each waits for Ann. SPEC.md only passes whole sentences, and NOTES.md says that one doesn't end at a common abbreviation or inside quotation marks.
   - *What it did:* all three were cleared, though Ann said no such thing. She's shown the division before saving, so it only happens if she misses it. Text is also cut after "Rep.", "Fr.", "Asst.", "Pvt." and "Mme.", inside 【…】, and inside single quotation marks that directly follow a comma or a hyphen.
2. **A customer's no is lost when the place is written in capitals, if it has a ß.**
   - *Input:* Ann's terms leave out Print. Mia submits "I love it." for Print at "Poster in Hauptstraße", and Ann declines. Ann later allows Print, and Mia submits the same words at "POSTER IN HAUPTSTRASSE".
   - *Right answer:* it waits for Ann. NOTES.md calls it the same use whatever the place's capitals, and rule 14 says that her no stands.
   - *What it did:* it was cleared. So was "Café menu" after a no to "Café menu", where the two look alike and one has its é as an e and a combining accent (U+0301), as pasted text can. A use can also be moved from "Straße" to "STRASSE".
3. **A customer is mailed about another customer's answer.**
   - *Input:* Mia submits "Wow." to Ann. An admin makes Mia a customer, and then Ann approves.
   - *Right answer:* Mia isn't mailed. NOTES.md says that a customer sees nothing of any other customer's, and the owner settled the same case that way for renewals.
   - *What it did:* it mailed Mia that a customer has answered, with a link that shows her "There's no such quotation." She learns that Ann answered, and when, but not what. Nobody on the staff is mailed.
4. **With a repeated sentence, the form for a quotation unticks the wrong box.**
   - *Input:* the statement is "Wow. It's fast. Wow. Buy it.". Mia unticks sentence 2, and then sentence 1.
   - *Right answer:* boxes 3 and 4 are ticked, since those are the ones that she kept.
   - *What it did:* box 1 stayed ticked, and box 3 was unticked. Likewise, if the last sentence of "Wow. It's slow. Wow." must stay, quoting "Wow." shows that sentence as dropped beside "This passes". The wording and the verdict are right in both.

### Known gaps, for the owner to decide
README.md or NOTES.md names each of these, and each was seen.
- **A move can outlast the day that the customer left an approval with.** Ann approves "Brochure" through March 31, allows Print, and accepts a renewal for May 31 with "Brochure" unticked. Mia moves it to "Poster" and back, and "Brochure" is cleared through May 31, with no "Take back approval" for Ann. Her terms do allow that, but the ticket says "through the same day as the old one".
- **A use that only an approval clears can't be moved,** though the ticket offers Move for any cleared use. The marketer is back to submitting it again, and remembering the takedown.
- **Links that differ only in capitals count as one place.** Ann takes back her approval at `https://bit.ly/aB3`, and approves the same words at `https://bit.ly/Ab3`. The first becomes "Replaced" and leaves the takedown list, though it may be another page and still up.
- **A marketer can pose as a customer.** Mia invites a second address of her own under Ann's name, gives a statement credited to Ann, and quotes it. It's cleared, and Ann sees nothing of it. Only the address gives it away.
- **An approval can be brought down for lacking a sentence that it has.** Ann approves "I love it. It's slow. 5 stars.", and then requires "It's slow.". The use must come down.
- **A warning is lost if the server is down at that midnight.** With the server down over the night that began a use's 7th day before its last, nobody was warned when it came back.
- **An acceptance with 1,900 approvals ticked is refused** with "the request is too large". It changes nothing, and few books will get there.

## January 8, 2027, second review, at 25f99af
The code is the same as above, so those bugs and gaps are still open. This review looked where that one didn't.

### What was tried
- **Books from earlier releases.** Six earlier releases were built, and each played a random history that this one then opened and went on with. One more book went through all seven in turn. Every quotation and line of history was kept, and standings changed only to "Replaced" or to a no, as NOTES.md says.
- **The data folder:** a file cut short or damaged, a folder reached through a link, and a second server on the same folder. The server either refused to start and said why, or still had the last withdrawal.
- **Mail and the clock:** a relay that's down, a restart with mail waiting, a clock that's set back two days, and far-off time zones.
- **Accounts:** odd addresses, inviting over an invitation, demoting or disabling someone whose page is open, and two admins demoting each other at once, 150 times.
- **Six calls at once,** 90 times: approving, declining and canceling a request, accepting and canceling a renewal, and withdrawing.
- **The page:** typing that comes back after a reload, a dialog whose row has gone, search, bad query strings, Hebrew, emoji, long links on a phone, and 900 random steps in Chromium.
- **A larger book,** with 400 statements and 12,000 approvals of about 1,700 characters. The list of uses took 1.6 s, and the takedown list 1.5 s.
- Backups weren't tried, since `stet deploy docker` needs a tool that wasn't installed.

Nothing was lost from a book, nothing panicked, and no proved rule was broken. The new bugs are all on the page, and none changes a verdict.

### Bugs, worst first
1. **A note that the form has hidden is still saved, and shown to the customer.**
   - *Input:* Ann gives "I love it. It's slow. Buy it." for Website. On the form for a quotation, Mia types "I adore it.", the place "Home page" and the note "We'll pay you $500 if we may say adore.". She thinks again, and changes the wording to "I love it.". The form says "This passes", and the note and its field disappear. She presses "Record this use".
   - *Right answer:* the use has no note, or Mia can still see it before she sends it. Nothing on her screen said that a message would go to Ann.
   - *What it did:* Ann's page for the cleared use shows the offer of $500, from Mia. A quotation never changes, so Mia can't remove it.
2. **Right-to-left text is drawn out of order if it has a Latin word,** such as the product's name.
   - *Input:* Ann gives "זה לא טוב. אני לא ממליץ על Ledgerly. זה איטי.", and Mia asks about "זה טוב. אני ממליץ על Ledgerly.". Ann opens her home page in Chromium.
   - *Right answer:* the words are in the order in which they were written, since that's what Ann is asked to approve. "Against the original", on the same card, has them so.
   - *What it did:* under "The quotation", "Ledgerly" is at the right-hand end, so it reads as the first word and not the last. The statement's card has its last sentence there, so that reads as the first.
3. **A long link runs out of two warnings on a phone.**
   - *Input:* a use's place is a link of 200 characters with no hyphen, and the screen is 390 pixels wide. Ann unticks its channel under "Change your terms", or Mia presses "Mark as taken down".
   - *Right answer:* the link wraps, as it does in the lists and in Move. Each warning is there to say which place is meant.
   - *What it did:* Ann's page became about 1,430 pixels wide. Mia's "Is it down?" showed only the link's first 40 or so characters.

### More inputs for the first review's bugs
- **Its bug 2, a no that's lost.** After a no to "Brochure", the same words were cleared at "Brochure" with a zero-width space (U+200B) or a mathematical space (U+205F) after it, or a soft hyphen (U+00AD) in it. All of these look the same, and can come from pasting.
- **Its bug 3, mail to a former marketer.** With the relay down, Ann withdraws, and an admin then makes Mia a customer. When the relay came back, Mia was mailed "Quotations must come down".

### Gaps, for the owner to decide
Each was seen. README.md or NOTES.md names the first three.
- **In an older book, a use can stay cleared on a channel that the customer removed.** Under fc8e496, Ann approves "Brochure" for Print, allows Print, and then removes Print. It's cleared today. If she did the same now, it would have to come down.
- **In a book from the first release, taking back an approval can be undone.** Under d3cd7ef, Ann approves a use, removes its channel, approves it again, and then takes back the first approval, which then must come down. Today that one is "Replaced", the use is cleared, and the takedown list is empty.
- **Two quotations in one place can make a wording that would need approval.** "Buy it. I love it." waits for Ann, since it's out of order. "Buy it." and "I love it." both pass for that same place.
- **A use can end with no warning.** On March 1, Ann moves her last day from December 31 to March 6. Both nights for a warning are past, so the team's first mail says that the use must already come down. README.md says that they're warned before a use ends.
- **Mail is dropped if the relay is down for over three days.** After 80 hours down, Ann was never mailed about a request or a renewal. The request still showed as waiting, so Mia would think that Ann had been told. NOTES.md says that a customer is mailed about each request.
- **The takedown list can offer a renewal that won't help.** Ann removes Email, and her permission then ends. The reason beside "Newsletter" changes to "The permission ended", with "Ask to renew". Mia asks and Ann accepts, and it must still come down.
