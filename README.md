# Ask the Boat Just Back

A skippers' question board for the Grenadines. Skippers keep a private log of their anchorages, a visit or a whole trip at a time, and a question about a bay goes to the inboxes of its three latest visitors. If they stay silent for a day, its asker can move it on to the next boats. Each answer is stamped, for good, with the day that its writer was last there, and a skipper who has been back since they answered or passed is asked again. Each anchorage shows its last known visit, from its answers and the skipper's own log. **Another skipper's visit doesn't count until an answer is stamped with it,** since logs are private. Moderators keep the list of anchorages and merge duplicate names. NOTES.md has the rules and the open questions.

    ADMIN_EMAIL=you@example.com ADMIN_PASSWORD=… stet run --watch

Open http://127.0.0.1:8081, sign in, and press "Add the usual anchorages" under Anchorages. Others join with a code that's mailed to them, which `stet run` prints. Make someone a moderator under People, on your account's screen. Any admin can demote or disable another. The server also starts with no settings, but then has no admin. Watching and the tests need Node 22.15 or later, and test/load.py needs Python 3.

Nobody can take another skipper's signature, which is their name and boat. But **a look-alike spelling still gets through,** such as "B0" for "Bo", or a Cyrillic "о" for the Latin one. So a thread shows moderators the email address behind each signature.

## What's proved, and what's only tested
`stet prove --thorough` checks the proofs, and `stet test --thorough --scripts` runs the tests.

The proofs take the store's word for what its tables and indexes hold, and the server library's for who is signed in. They stop at what an export returns, and say nothing of a call that panics.

Proved for every mutation, and checked again on each save:
- Only someone with a logged visit can answer, and the answer is stamped with the last day of their latest visit there, under any of the anchorage's names.
- An answer's stamp, writer and time of writing never change, and no change swaps it for a new answer. Only its writer can reword it, and only they or a moderator can remove it.
- Only its skipper can change a log, and no visit ends after today. That today is the date in the Grenadines is only tested.
- Nobody asks or answers from another's account. A question never changes, except to be settled.
- Only its asker can move a question on, at least 24 hours after the asking and after the last move. Nobody passes for another but in such a move, and a pass is only for someone whose inbox the question was in. It holds their last day there.
- No join, and no change to one's own profile, gives an account a signature that another has. That leaves out a new admin's first profile, and a moderator's change to another's, which is how an invitation is saved. Which spellings count as one signature is only tested.
- A change that posts a question or an answer raises its skipper's tally for the day, which stops at 100 and can't be lowered that day.
- A skipper can only suggest an anchorage. Any other change to the list takes a moderator, and none is ever removed.
- A merge changes or removes no visit, question, answer or pass. A merged name is never listed again, renamed or pointed at another bay, except to follow its anchorage into another merge.

Proved of the exports that the page calls:
- **Inboxes.** An open question is in the inboxes of the three skippers who last left its anchorage, under any of its names, unless they have an answer stamped with their last day there or later, and in nobody else's. Its asker doesn't count, and nor does anyone whose last day there is no later than when they passed or were passed over, or whose pass has no day. Disabling a skipper makes no difference, and of two on one day the visit with the later id wins. A pass is accepted just when the question is in the skipper's inbox. src/due.stet states this over the saved rows. Each day that's read from an index is also checked on every call. When a question closes, the inbox's order, that it lists a question once, which earlier answer it shows, and that its count and the asker's are right, are only tested.
- **Trips.** A trip that's accepted has 1 to 30 stops, and has put each through "Log a visit" once, in order, with the dates that follow from its first day and the nights. It fails if any of those does. That a failed trip saves nothing is the store's word, and is tested. That a good trip is accepted, which stop or field a refusal marks, and the count of questions, are only tested.
- **Going back.** Logging a visit or a trip, changing a visit and removing one leave every answer as it was. A skipper's own pass queues no question's mail if they've passed or been passed over on it before. That a change to a log sends none is only tested.
- **"Ask the next boats".** A press that's accepted passes over just those whose inboxes the question was in, and leaves it in at least one inbox. That a press is accepted when it should be, the reason for a refusal, and the time that the thread gives, are only tested.
- **Threads.** A thread has every saved answer, once, with its saved stamp, words and writer. The latest stamp comes first, and of two with one stamp, the one with the later id. The function that makes a card for the board is proved to pick an answer with the latest stamp. Choosing the cards, and an anchorage's latest word, is only tested.
- **Last known visit.** The day that a skipper is sent for an anchorage is the latest of the stamps on its answers and the last days of their own visits there, under all its names, and there's none only if there's no such day. So it's never just the day that something was logged, asked or written. With the same saved data, the list and the page give the same day, even by a merged name's link. That the list has every anchorage, and the age, the colours and the sorting, are only tested.
- **Merges.** After a merge, every name of the duplicate stands for the kept anchorage, and no other name has moved.
- **Logs.** No export can open another skipper's visit. Whatever is in the others' logs, whoever has passed, and whether the others' questions have been moved on, each query gives a skipper the same reply or refusal, apart from which questions are in their inbox and how many boats have their own question. That covers the queries in src/privacy.stet, which is all but the moderators' list of people and a thread's addresses. That those two and the mutations give away no more than NOTES.md lists is only tested, by playing scenes with and without a secret. Nothing checks how long a reply takes, which does give a little away.
- **Mail.** The subject and words of a question's mail or an answer's, and whether there's one to send for a queued notice, are the same whatever the others' logs, passes and moves. That nothing of those gets into a notice as it's queued, or into a mail as it's sent, is only tested, by comparing whole mails in src/notices.tests.

**The inboxes, the asker's count and "Ask the next boats" give away a good deal.** By moving their own dates, a skipper can find the day that the third-latest boat left a bay, and with extra accounts, the two later ones. By moving their own question on each day, they can count a bay's visitors, and reach the days of the earlier ones. They can put a name to the day of a skipper who has an open question about that bay. At a quiet bay, an asker can tell that someone who answered has been back. NOTES.md has the whole list, under "What gets out", and src/privacy.tests plays them.

Checked on each save, but not proved: an island has each name once, only a moderator changes another's profile, a thread's ids are in the order of writing, and a merged name leads straight to an anchorage that was kept. The proofs about inboxes and merges rest on that last check, which is proved to be enough.

Only tested: the page, the board's search, that emails are sent, accounts, that only a moderator sees an address, the other limits, that a repeated visit is refused, that each visit's id is later than all before it, and races, lost replies and restarts. So is that a valid change is accepted and saved as it was asked for, for which src/histories.tests plays generated histories against a plain model, and compares every inbox and thread, and the board and the last known visit under each name, after each step. test/load.py checks on the built server that neither a long argument nor another skipper's long log makes a screen slow, that a long log doesn't slow a trip, and that the list of anchorages stays quick with thousands of visits and answers. That a store from before passes had a day opens, with its passes lasting, was tried by hand, and the tests cover only the conversion. Nothing can check that a skipper's log is honest.

## The code
Start at src/state.stet, which has the data. src/rules.stet has the rules, src/access.stet who may do what, and src/routing.stet and src/latest.stet who is asked. Most other files in src/ export what the screens in site/src/ call, and share/ has what both sides use. After changing a saved type, run `stet accept`.

The page uses Stet's look, data_table, combobox, dialog, menus, toasts, relative_time, avatar and icons. It leaves out four parts that might have fitted:
- sortable, since a trip's stops are typed in the order that they were sailed, and are only added and removed.
- zoomable, since the chart is a sketch that fits whole, with nothing more to see up close.
- tabs, since the topics are a filter that can be off, and not a choice of panels.
- data_table for the board and the threads, whose cards hold paragraphs and have one right order. People keeps the starter's list.

## Putting it online
Stet's pages are experimental, and `stet doc KNOWN.pages` lists their known bugs.

For a hosting service, run `stet release --verify --target x86_64-linux-gnu` and then `stet deploy docker`, which adds a Dockerfile and out/backup. Ship everything in out/, and give it these settings. `stet doc DEPLOY BACKUPS` has the rest.
- HOST=0.0.0.0 serves other machines, and PORT is 8080 by default. HOSTS lists the names that people call it by, separated by commas, such as notes.example.com or a router's nas.lan or nas.fritz.box. The server refuses any other, apart from an address or a local name such as localhost.
- STET_BEHIND_PROXY=https says that a proxy in front of it handles TLS. With no proxy, as on a local network, set it to `none`. Passwords and cookies then travel unencrypted.
- DATA is the folder that it saves in, which has to be on a disk that lasts. After the first start, set DATA_THERE=1, so that it won't start empty if that disk is missing. Back it up with `out/backup --from FOLDER --to NEW_FOLDER`, and never with cp.
- ADMIN_EMAIL and ADMIN_PASSWORD add an admin. Use an address that's yours, since its mail can reset the password. If no admin can sign in, a new address adds another.
- SMTP is the mail relay's HOST:PORT, and SMTP_LOGIN is user:password@HOST if it needs a login. MAIL_FROM is the sender's address, and SITE_URL is where a mail's links lead.
