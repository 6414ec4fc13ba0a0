# Reviews

## 9 January 2027, at 8c0816b
Two small bugs, both in what the page shows. I found no lost data, wrong inbox, wrong stamp or panic, and no leak beyond those that NOTES.md lists.

### What I tried
- **The built server,** with 120 skippers, 50,400 visits, 3,600 questions, 7,800 answers and chained merges. Every inbox and last known visit agreed with a separate model, and was the same after a kill and a restart. The slowest query, an inbox of 356 questions, took 65 ms.
- **Odd input:** control characters and line breaks in questions, bays' names and their mail, extreme dates and nights, and empty and huge ids.
- **Accounts:** a moderator inviting or withdrawing an existing member or an invited admin, an invited person joining by themselves, and two skippers on one device with a trip half typed.
- **The page:** merging, renaming or retiring a bay under an open form, a bay typed but not picked, a reload while typing, a trip whose reply is lost, two rewordings at once, a tab left open overnight, an inbox of 90 bays, and widths from 320 to 1,280 pixels.

### Bugs
1. **On a phone held sideways, one bay's names can push "Last known visit" out of sight for the whole list.**
   - Input: add the usual anchorages. Suggest "Port Elizabeth", "Port Elizabeth Harbour", "Bequia Harbour", "Admirality Bay" and "Bequia Main Anchorage" on Bequia, and merge each into Admiralty Bay. Open Anchorages at 844 × 390.
   - Right answer: every bay's last known visit shows with no sideways scrolling. TICKET.md asks for them "at a glance", and says that the list has to fit a phone.
   - What it did: only Anchorage and Island show, and some islands are cut off. The dates begin at x = 838, and the card ends at 804, so the table has to be scrolled sideways. A tablet at 820 pixels does the same. The table is too wide from the third merge on, or after one skipper suggests "North side of Petit Rameau, off the lobster barbecue beach". It fits at 390 and 768 pixels.
2. **A search for "Saltwhistle Bay" doesn't find Salt Whistle Bay.**
   - Input: add the usual anchorages, and ask a question about Salt Whistle Bay. Search for "Saltwhistle Bay" on the board, and in the list of anchorages.
   - Right answer: that question, and that bay. NOTES.md says that names are compared without spaces or punctuation, "so 'Saltwhistle Bay' is 'Salt Whistle Bay'". The picker in "Ask about a bay" does find it.
   - What it did: the board says "No questions match.", and the list says "No results". Suggesting it is then refused as already on the list. On the board, "Lansecoy" misses "L'Ansecoy Bay" too.

### For the owner to decide
I saw each of these. They follow the rules as written, or a gap that's already named, but could hurt a skipper.
- **The day of logging can become everyone's last known visit.** "Left" starts as today. On 1 March, Bo presses "I've been there", fills in only "Arrived" as 3 November, and answers. The stay of 118 nights is accepted with no warning, and Ann's last known visit for that bay is 1 March, even after Bo removes the visit. Only removing the answer mends it.
- **A signature can be copied exactly.** A name of U+202E, "ob" and U+202C is accepted beside "bo", and in a thread the two look identical. So is "bо" with a Cyrillic letter. README.md warns of look-alike spellings, but the first uses the very same letters.
- **"There's no further boat to ask" can be untrue.** Bo, Cy, Di, Ed and Flo left on the 25th down to the 21st. Bo and Cy answer, Ed answers from the board, and Di is silent. The press is refused with those words, and Flo is never asked.
- **Disabled accounts can hold all three places.** The asker is told "With the 3 boats that were there last", but no mail goes, and nobody who can sign in has the question until the asker presses a day later.
- **A bay with four recent visitors says "No known visit"** if none of them has answered. That's the open question in NOTES.md.
- **A skipper can find the day that another boat left.** The third-latest left on the 17th, and moving Bo's own departure from the 16th to the 17th brought the question into his inbox. NOTES.md says that the owner accepts this.
- **The list can mislead about its own names.** Suggesting a retired bay is refused as "already on the list", though a skipper's list doesn't show it. And after a moderator renames one of the usual anchorages, "Add the usual anchorages" adds it again under its old name.
