# Reviews

## January 8, 2027, at d05d0b0

### What was tried
- **The built server:** strangers and other customers, inviting over someone's account, 16 moves of one use at once, 8 moves to one place at once, a move repeated after a kill, odd places and dates, and the limits on places, changes of terms and ticks.
- **The page,** in scenes and partly in Chromium: double presses, lost replies, reloads and Back, a form left open over midnight, terms changed in another tab, and odd or repeated sentences.
- **A large book,** with 3,000 uses of one statement of nearly 2,000 characters. A move took 45 ms, the list of uses 0.5 s, and accepting a renewal with 1,000 ticks 2.8 s. A page that lists all 3,000 took about 7 s.
- Books from earlier releases weren't tried.

Nothing was lost, nothing panicked, and no proved rule was broken.

### Bugs, worst first
1. **Part of a sentence passes without the customer's being asked.**
   - *Input:* Ann gives "I doubt that Sen. Warren would recommend it. Nobody outside our Ft. Worth office likes it. I never said...‘It's fast. It's cheap. It works’ at all." for Website, and joins nothing. Mia submits "Warren would recommend it.", "Worth office likes it." and "It's cheap." for Website.
   - *Right answer:* each waits for Ann. SPEC.md only passes whole sentences, and NOTES.md says that one doesn't end at a common abbreviation or inside quotation marks.
   - *What it did:* all three were cleared, though Ann said no such thing. She's shown the division before saving, so it only happens if she misses it. Text is also cut after "Rep.", "Fr.", "Asst.", "Pvt." and "Mme.", inside 【…】, and inside single quotation marks that directly follow a comma or a hyphen.
2. **A customer's no is lost when the place is written in capitals, if it has a ß.**
   - *Input:* Ann's terms leave out Print. Mia submits "I love it." for Print at "Poster in Hauptstraße", and Ann declines. Ann later allows Print, and Mia submits the same words at "POSTER IN HAUPTSTRASSE".
   - *Right answer:* it waits for Ann. NOTES.md calls it the same use whatever the place's capitals, and rule 14 says that her no stands.
   - *What it did:* it was cleared. So was "Café menu" after a no to "Café menu", where the two look alike and one has its é as an e and a combining accent (U+0301), as pasted text can. A use can also be moved from "Straße" to "STRASSE".
3. **A customer is mailed about another customer's answer.**
   - *Input:* Mia submits "Wow." to Ann. An admin makes Mia a customer, and then Ann approves.
   - *Right answer:* Mia isn't mailed. NOTES.md says that a customer sees nothing of any other customer's, and the owner settled the same case that way for renewals.
   - *What it did:* it mailed Mia that a customer has answered, with a link that shows her "There's no such quotation." She learns that Ann answered, and when, but not what. Nobody on the staff is mailed.
4. **With a repeated sentence, the form for a quotation unticks the wrong box.**
   - *Input:* the statement is "Wow. It's fast. Wow. Buy it.". Mia unticks sentence 2, and then sentence 1.
   - *Right answer:* boxes 3 and 4 are ticked, since those are the ones that she kept.
   - *What it did:* box 1 stayed ticked, and box 3 was unticked. Likewise, if the last sentence of "Wow. It's slow. Wow." must stay, quoting "Wow." shows that sentence as dropped beside "This passes". The wording and the verdict are right in both.

### Known gaps, for the owner to decide
README.md or NOTES.md names each of these, and each was seen.
- **A move can outlast the day that the customer left an approval with.** Ann approves "Brochure" through March 31, allows Print, and accepts a renewal for May 31 with "Brochure" unticked. Mia moves it to "Poster" and back, and "Brochure" is cleared through May 31, with no "Take back approval" for Ann. Her terms do allow that, but the ticket says "through the same day as the old one".
- **A use that only an approval clears can't be moved,** though the ticket offers Move for any cleared use. The marketer is back to submitting it again, and remembering the takedown.
- **Links that differ only in capitals count as one place.** Ann takes back her approval at `https://bit.ly/aB3`, and approves the same words at `https://bit.ly/Ab3`. The first becomes "Replaced" and leaves the takedown list, though it may be another page and still up.
- **A marketer can pose as a customer.** Mia invites a second address of her own under Ann's name, gives a statement credited to Ann, and quotes it. It's cleared, and Ann sees nothing of it. Only the address gives it away.
- **An approval can be brought down for lacking a sentence that it has.** Ann approves "I love it. It's slow. 5 stars.", and then requires "It's slow.". The use must come down.
- **A warning is lost if the server is down at that midnight.** With the server down over the night that began a use's 7th day before its last, nobody was warned when it came back.
- **An acceptance with 1,900 approvals ticked is refused** with "the request is too large". It changes nothing, and few books will get there.
