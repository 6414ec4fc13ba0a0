# Ask the Boat Just Back

A skippers' question board for the Grenadines. Skippers keep a private log of their anchorages, a visit or a whole trip at a time, and a question about a bay goes to the inboxes of its three latest visitors. If they stay silent for a day, its asker can move it on to the next boats. Each answer is stamped, for good, with the day that its writer was last there, and a skipper who has been back since they answered or passed is asked again. Each anchorage shows its last known visit, from its answers and the skipper's own log. **Another skipper's visit doesn't count until an answer is stamped with it,** since logs are private. Moderators keep the list of anchorages and merge duplicate names. NOTES.md has the rules.

    ADMIN_EMAIL=you@example.com ADMIN_PASSWORD=… stet run --watch

Open http://127.0.0.1:8081, sign in, and press "Add the usual anchorages" under Anchorages. Others join with a code that's mailed to them, which `stet run` prints. Make someone a moderator under People, on your account's screen. Any admin can demote or disable another. The server also starts with no settings, but then has no admin. Watching and the tests need Node 22.15 or later, and test/load.py needs Python 3.

Nobody can take another skipper's signature, which is their name and boat. But **a look-alike spelling still gets through,** such as "B0" for "Bo", or a Cyrillic "о" for the Latin one. So a thread shows moderators the email address behind each signature.

## What's proved, and what's only tested
`stet prove --thorough` checks the proofs, and `stet test --thorough --scripts` runs the tests.

These gaps apply to every proof below:
- **They cover the server, and stop at its replies.** The page is only tested.
- **Most say what an accepted change can't do.** That a valid change is accepted, and saved as it was asked for, is only tested.
- **A "day there" is whatever a skipper's log says.** Nothing checks that it's true. That "Log a visit" sends only days that the skipper chose is only tested.
- That "today" is the date in the Grenadines, and when a question closes, are only tested.
- They trust the store for what's saved, and the server library for who is signed in. They say nothing of a call that panics.

Proved of every change, and checked again on each save:
- Only someone with a logged visit can answer, and the answer is stamped with their last day there, under any of the anchorage's names.
- An answer's stamp, writer and time of writing never change, and no single change swaps it for a new answer. Only its writer can reword it, and only they or a moderator can remove it.
- Only its skipper can change a log, and no visit ends after today.
- Nobody asks or answers from another's account. A question never changes, except to be settled.
- Only its asker can move a question on, at least 24 hours after the asking and after the last move. That's the only way to pass for someone else. A pass is only for a skipper whose inbox had the question, and it records their last day there.
- Nobody takes another's signature by joining, or by changing their own profile. Invitations and new admins are exempt. Which spellings count as one signature is only tested.
- Posting a question or an answer counts toward its skipper's limit of 100 a day, and nothing lowers that day's count.
- A skipper can only suggest an anchorage. Any other change to the list takes a moderator, and no anchorage is ever removed.
- A merge changes or removes no visit, question, answer or pass. A merged name is never listed again, renamed or pointed at another bay, except to follow its anchorage into another merge.

Proved of particular features:
- **Inboxes.** An open question is with the three skippers who last left its anchorage, under any of its names, and is in nobody else's inbox. src/due.stet has the exact rule.
  - Its asker doesn't count. Nor does a skipper who has passed or been passed over, until they log a later day there. A pass from before passes had a day lasts for good. A disabled skipper still counts.
  - Each of the three has it in their inbox, unless they have an answer stamped with their last day there or later.
  - A skipper can pass on a question if it's in their inbox, and not otherwise.
  - Only tested: the inbox's order, that it lists a question once, what it shows with each question, and its count and the asker's. So is that the visit logged later wins a tie, since the proof goes by the visits' ids.
- **Trips.** An accepted trip has 1 to 30 stops. Each went through "Log a visit" once, in order, with the dates that follow from the first day and the nights. If a stop is refused, so is the trip. Only tested: that a refused trip saves nothing, which stop or field is marked, and the count of questions.
- **Going back.** Logging a visit or a trip, changing a visit and removing one leave every answer as it was. A skipper's own pass doesn't mail the question to anyone if they've passed or been passed over on it before. That a change to a log sends no mail is only tested.
- **"Ask the next boats".** An accepted press passes over just those whose inboxes had the question, and leaves it in at least one inbox, which may be a disabled skipper's. The reason for a refusal, and the time that the thread gives, are only tested.
- **Threads.** A thread has every saved answer, once, with its saved stamp, words and writer, and the latest stamp comes first. A card on the board has an answer with the latest stamp. Which cards are shown, and an anchorage's latest word, are only tested.
- **Last known visit.** It's the latest of the stamps on an anchorage's answers and the last days of the skipper's own visits there, under all its names. It's "No known visit" only if there's no such day. A skipper gets the same day in the list and on the anchorage's page, even by a merged name's link. Only tested: that the list has every anchorage, and the age, the colours and the sorting.
- **Merges.** After a merge, every name of the duplicate stands for the kept anchorage, and no other name has moved.
- **A moderator's changes.** Editing, listing or retiring an anchorage changes no other, not even one that it has been merged into. That the page sends the one that the moderator meant is only tested.
- **Logs.** What a skipper reads doesn't depend on the others' logs, on who has passed, or on whether the others' questions have been moved on. There are two exceptions: which questions are in their inbox, and how many boats have their own question. src/privacy.stet has the proof.
  - Only tested: that saving or being refused a change gives away no more than NOTES.md lists, and the same for the moderators' list of people and a thread's addresses. The server can see who left each bay and when, since it needs that to send questions.
  - Nothing checks how long a reply takes, which does give a little away.
- **Mail.** The subject and words of an email about a question or an answer don't depend on the others' logs, passes or moves. That nothing of those gets in as it's queued or sent is only tested.

**The inboxes, the asker's count and "Ask the next boats" give away a good deal.** By moving their own dates, a skipper can find the day that the third-latest boat left a bay, and with extra accounts, the two later ones. By moving their own question on each day, they can count a bay's visitors, and reach the days of the earlier ones. They can put a name to the day of a skipper who has an open question about that bay. At a quiet bay, an asker can tell that someone who answered has been back. NOTES.md has the whole list, under "What gets out", and src/privacy.tests plays them.

Checked as the server runs, but not proved:
- An island has each name once.
- Only a moderator changes another's profile.
- A thread's answers are saved in the order of writing. Given that, it's proved that of two with one stamp, the later comes first.
- A merged name leads straight to an anchorage that was kept. The proofs about inboxes, merges and the last known visit rest on this.
- Each day of leaving that's read from an index, to choose the boats, is that visit's own.

Only tested, besides the above: the searches, that emails are sent, accounts, that only a moderator sees an address, the other limits, that a repeated visit is refused, and races, lost replies and restarts.
- src/histories.tests plays generated histories against a plain model. After each step it compares every inbox and thread, the board, and each last known visit.
- src/searches.tests tries both searches on generated spellings of a bay's names.
- src/widths.tests fills every field to its limit, and measures the screens in Chromium at nine widths from 320 to 1,280 pixels. src/board.tests checks there where each page of questions opens.
- test/load.py checks that the built server stays quick with long arguments, long logs, and thousands of visits and answers.
- Opening a store from before passes had a day was tried by hand. The tests cover only the conversion of a pass.

## The code
Start at src/state.stet, which has the data. src/rules.stet has the rules, src/access.stet who may do what, and src/routing.stet and src/latest.stet who is asked. Most other files in src/ export what the screens in site/src/ call, and share/ has what both sides use. After changing a saved type, run `stet accept`.

The page uses Stet's look, data_table, combobox, dialog, menus, toasts, relative_time, avatar and icons. It leaves out four parts that might have fitted:
- sortable, since a trip's stops are typed in the order that they were sailed, and are only added and removed.
- zoomable, since the chart is a sketch that fits whole, with nothing more to see up close.
- tabs, since the topics are a filter that can be off, and not a choice of panels.
- data_table for the board and the threads, whose cards hold paragraphs and have one right order. People keeps the starter's list.

## Putting it online
Stet's pages are experimental, and `stet doc KNOWN.pages` lists their known bugs.

For a hosting service, run `stet release --verify --target x86_64-linux-gnu` and then `stet deploy docker`, which adds a Dockerfile and out/backup. Ship everything in out/, and give it these settings. `stet doc DEPLOY BACKUPS` has the rest.
- HOST=0.0.0.0 serves other machines, and PORT is 8080 by default. HOSTS lists the names that people call it by, separated by commas, such as notes.example.com or a router's nas.lan or nas.fritz.box. The server refuses any other, apart from an address or a local name such as localhost.
- STET_BEHIND_PROXY=https says that a proxy in front of it handles TLS. With no proxy, as on a local network, set it to `none`. Passwords and cookies then travel unencrypted.
- DATA is the folder that it saves in, which has to be on a disk that lasts. After the first start, set DATA_THERE=1, so that it won't start empty if that disk is missing. Back it up with `out/backup --from FOLDER --to NEW_FOLDER`, and never with cp.
- ADMIN_EMAIL and ADMIN_PASSWORD add an admin. Use an address that's yours, since its mail can reset the password. If no admin can sign in, a new address adds another.
- SMTP is the mail relay's HOST:PORT, and SMTP_LOGIN is user:password@HOST if it needs a login. MAIL_FROM is the sender's address, and SITE_URL is where a mail's links lead.
