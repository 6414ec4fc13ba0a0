# Reviews

## 9 January 2027, at 8c0816b
Two small bugs, both in what the page shows. I found no lost data, wrong inbox, wrong stamp or panic, and no leak beyond those that NOTES.md lists.

### What I tried
- **The built server,** with 120 skippers, 50,400 visits, 3,600 questions, 7,800 answers and chained merges. Every inbox and last known visit agreed with a separate model, and was the same after a kill and a restart. The slowest query, an inbox of 356 questions, took 65 ms.
- **Odd input:** control characters and line breaks in questions, bays' names and their mail, extreme dates and nights, and empty and huge ids.
- **Accounts:** a moderator inviting or withdrawing an existing member or an invited admin, an invited person joining by themselves, and two skippers on one device with a trip half typed.
- **The page:** merging, renaming or retiring a bay under an open form, a bay typed but not picked, a reload while typing, a trip whose reply is lost, two rewordings at once, a tab left open overnight, an inbox of 90 bays, and widths from 320 to 1,280 pixels.

### Bugs
1. **On a phone held sideways, one bay's names can push "Last known visit" out of sight for the whole list.**
   - Input: add the usual anchorages. Suggest "Port Elizabeth", "Port Elizabeth Harbour", "Bequia Harbour", "Admirality Bay" and "Bequia Main Anchorage" on Bequia, and merge each into Admiralty Bay. Open Anchorages at 844 × 390.
   - Right answer: every bay's last known visit shows with no sideways scrolling. TICKET.md asks for them "at a glance", and says that the list has to fit a phone.
   - What it did: only Anchorage and Island show, and some islands are cut off. The dates begin at x = 838, and the card ends at 804, so the table has to be scrolled sideways. A tablet at 820 pixels does the same. The table is too wide from the third merge on, or after one skipper suggests "North side of Petit Rameau, off the lobster barbecue beach". It fits at 390 and 768 pixels.
2. **A search for "Saltwhistle Bay" doesn't find Salt Whistle Bay.**
   - Input: add the usual anchorages, and ask a question about Salt Whistle Bay. Search for "Saltwhistle Bay" on the board, and in the list of anchorages.
   - Right answer: that question, and that bay. NOTES.md says that names are compared without spaces or punctuation, "so 'Saltwhistle Bay' is 'Salt Whistle Bay'". The picker in "Ask about a bay" does find it.
   - What it did: the board says "No questions match.", and the list says "No results". Suggesting it is then refused as already on the list. On the board, "Lansecoy" misses "L'Ansecoy Bay" too.

### For the owner to decide
I saw each of these. They follow the rules as written, or a gap that's already named, but could hurt a skipper.
- **The day of logging can become everyone's last known visit.** "Left" starts as today. On 1 March, Bo presses "I've been there", fills in only "Arrived" as 3 November, and answers. The stay of 118 nights is accepted with no warning, and Ann's last known visit for that bay is 1 March, even after Bo removes the visit. Only removing the answer mends it.
- **A signature can be copied exactly.** A name of U+202E, "ob" and U+202C is accepted beside "bo", and in a thread the two look identical. So is "bо" with a Cyrillic letter. README.md warns of look-alike spellings, but the first uses the very same letters.
- **"There's no further boat to ask" can be untrue.** Bo, Cy, Di, Ed and Flo left on the 25th down to the 21st. Bo and Cy answer, Ed answers from the board, and Di is silent. The press is refused with those words, and Flo is never asked.
- **Disabled accounts can hold all three places.** The asker is told "With the 3 boats that were there last", but no mail goes, and nobody who can sign in has the question until the asker presses a day later.
- **A bay with four recent visitors says "No known visit"** if none of them has answered. That's the open question in NOTES.md.
- **A skipper can find the day that another boat left.** The third-latest left on the 17th, and moving Bo's own departure from the 16th to the 17th brought the question into his inbox. NOTES.md says that the owner accepts this.
- **The list can mislead about its own names.** Suggesting a retired bay is refused as "already on the list", though a skipper's list doesn't show it. And after a moderator renames one of the usual anchorages, "Add the usual anchorages" adds it again under its old name.

## 9 January 2027, second review, at 447f321
Four small bugs: one lets a moderator retire the wrong bay, and three are in what the page shows. Again I found no lost data, wrong inbox, wrong stamp, panic or unlisted leak. The code hasn't changed since the review above, so its two bugs stand.

### What I tried
All of it was on the built server, with the page in Chromium.
- **Stored data:** a store from before passes had a day, opened by this build with a pass and unsent mail in it. It kept both. The server refuses to start on a store that's in use or cut in half.
- **Mail:** a full, unknown or deferred mailbox among good ones, which held up nobody else, and a kill with mail waiting, which all arrived, once.
- **Callers at once:** twenty askings, twenty copies of a visit or a suggestion, three boats passing, and two bays merged into each other.
- **Old words under a new stamp:** a half-typed answer and then a later visit, by way of Back, a link, a trip, a reload and a closed tab. The words were never put back under the new date.
- **Privacy:** the bytes that an open bay's page is sent while others log that bay. There were none.
- **Accounts:** a stranger, disabling and demoting under an open page, an invitation's link used twice, and twelve taken signatures on one code.
- **The page:** double clicks, paging, sorting a log, typing on a slow line, bad addresses, far time zones, and long names and links. A search of 5,400 longest answers with accents took under 40 ms.

### Bugs
1. **A press of "Retire" on a suggestion can retire the bay that it has just been merged into.**
   - Input: add the usual anchorages. Bo suggests "Clifton" on Union Island, lying "By the town dock." Mo, a moderator, opens its page at 1,280 pixels and points at "Retire". The admin merges Clifton into Clifton Harbour, and 0.3 seconds later Mo clicks.
   - Right answer: the press is stopped with "this has changed since you opened it", as it is if the admin only lists the suggestion. Mo never chose to retire Clifton Harbour.
   - What it did: the page became Clifton Harbour's, with the button in the same place, and the click retired that with no warning or question. Asking about it was then refused. "List it again" is offered, if Mo notices.
2. **"Older questions" opens the next page at its end, so most of that page is skipped.**
   - Input: ask and settle "Question 1" to "Question 45". Open the board at 390 × 800, scroll down to Question 26, and press "Older questions".
   - Right answer: the reader goes on from Question 25.
   - What it did: it shows Questions 8, 7 and 6, with "Older questions" in the same place. Questions 25 to 9 are above the screen, and nothing says so. A bay's page does the same, and so does a screen of 1,280 pixels.
3. **A long name breaks the header on a tablet, or on a phone held sideways.**
   - Input: join as "Peter and Susan Richardson", have a question in the inbox, and open the board at 844 × 390.
   - Right answer: the header's words stay inside it. A name may have 100 characters, and this has 26.
   - What it did: the site's title wraps to four lines. "Ask the" is cut off above the screen, and "Back" hangs below the bar. "Christopher Williamson" is enough to spill it at 820 pixels, and a name of 41 characters makes the page scroll sideways at 844.
4. **A link in "Where it lies" makes that bay's page wider than a phone.**
   - Input: suggest a bay that lies at `https://www.example.com/maps/place/@12.6111,-61.4502,17z`, and open its page at 390 pixels.
   - Right answer: the link wraps, as it does in a question or an answer.
   - What it did: the page is 432 pixels wide, and so is the row of tabs. A longer link made it 611.

The search bug in the review above also affects islands. "St. Vincent" finds no question about Blue Lagoon on the board, and only Mopion in the list, though "St Vincent" works in both.

### For the owner to decide
I saw each of these. They follow the rules as written, or a fair reading of them.
- **Changing boats signs old answers with the new boat, and frees the old signature.** Bo answers aboard Sea Grape, and then changes his boat to Frigate Bird. The answer now says "Bo, aboard Frigate Bird" beside its old stamp, and a stranger can join as "Bo, aboard Sea Grape". Charter skippers change boats often.
- **A suggestion on the wrong island uses up that name there for good.** Merge a "Windward Bay" on Carriacou into Mayreau's. Even an admin can't then add a real one on Carriacou. It's refused as "already on the list, as “Windward Bay”", which doesn't name the island.
- **A skipper who never left is told "You've been back since you answered".** Bo answers at anchor, and corrects his day of leaving later, as the form tells him to. The question returns to his inbox with those words.
- **"A year ahead" is 366 days.** On 8 January 2027, an arrival on 9 January 2028 is accepted.
