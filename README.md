# Ask the Boat Just Back

This is a question board for skippers in the Grenadines. Each skipper keeps a private log of the anchorages that they've visited, and a question about a bay goes to the three boats that were there last. Every answer is stamped with the day that its writer was last there, so a reader can tell fresh advice from old. Moderators keep the list of anchorages. NOTES.md has all the rules.

## Trying it
Start the server from this folder, and wait until it prints "ready". It saves in data/, and prints each email instead of sending it.

    ADMIN_EMAIL=admin@example.com ADMIN_PASSWORD=fair-winds-to-bequia stet run

1. **Add the anchorages.** Open http://127.0.0.1:8080, and sign in with that address and password. Under Anchorages, press "Add the usual anchorages". Then press "Admin" in the header, and "Sign out".
2. **Join as Bo.** Press "Create an account", give bo@example.com, the name Bo and the same password, and press "Join". Type the code that the server prints under "Your code to join", and press "Join" again.
3. **Log a visit.** Under My log, press "Log a visit". Type "Chatham", and pick Chatham Bay. Give yesterday as "Arrived", press "Still there", and then press "Add to my log".
4. **Ask as Ann.** Open the same address in a private window, and join as Ann, with ann@example.com. Press "Ask about a bay", pick Chatham Bay, type a question, and press "Send it".
5. **Answer as Bo.** In the first window, open Inbox, type an answer, and press "Post answer". Ann's window now shows it, stamped with today's date in the Grenadines.

An admin can make someone a moderator under People, on their account's screen, and can demote or disable another admin. The server also starts with no settings, but then has no admin.

## What's proved, and what's only tested
`stet prove --thorough` checks the proofs, and `stet test --thorough --scripts` runs the tests.

The proofs cover the server, and **the page is only tested.** Most say what an accepted change can't do, so it's only tested that a valid one is accepted and saved as asked. They trust the store and the sign-in library, and say nothing of a call that panics. A "day there" is whatever a log says, and nothing checks that it's true.

| Subject | Proved | Only tested |
|-|-|-|
| Logs | Only its skipper can change a log, and no visit ends after today. Changing a log changes no answer. | "Today" is the date in the Grenadines. A repeated visit is refused. The form sends only days that the skipper chose. |
| Trips | An accepted trip has 1 to 30 stops, each logged once and in order, with the dates that its nights give. If a stop is refused, so is the trip. | A refused trip saves nothing, and marks the right field. Its count of questions is right. |
| Questions | Nobody asks from another's account. A question never changes, except to be settled. | It closes on the right day. |
| Inboxes | An open question is with the three who last left its bay, apart from its asker and anyone whose pass still holds. It's in their inboxes until they have an answer that covers their last day, and in nobody else's. src/due.stet has the exact rule. | The visit logged later wins a tie. An inbox is in order, lists a question once and shows the right details. Its count is right, and so is the asker's. |
| Passes | A skipper can pass just if the question is in their inbox, and the pass records their last day there. Only "Ask the next boats" passes for someone else. | A pass from before passes had a day is converted. |
| "Ask the next boats" | Only the asker can press, at least 24 hours after the asking or the last move. A press passes over just those whose inboxes had the question, and leaves it in at least one, which may be a disabled skipper's. | A refusal gives the right reason, and the thread gives the right time. |
| Answers | Only a visitor can answer, from their own account, and the stamp is their last day there. An answer's stamp, writer and time never change, and no one change swaps it for a new answer. Only its writer can reword it, and only they or a moderator can remove it. | |
| Threads | A thread has every answer once, as saved, with the latest stamp first. A card on the board has an answer with the latest stamp. | The board, the searches and a bay's latest word show the right questions. |
| Anchorages | A skipper can only suggest one, and any other change takes a moderator. None is ever removed. Editing, listing or retiring one changes no other. | The page sends the one that the moderator meant. |
| Merges | Every name of the duplicate then stands for the kept bay, and no other name moves. No visit, question, answer or pass is changed or lost. A merged name only changes to follow its bay into another merge. | |
| Last known visit | It's the latest of a bay's stamps and the skipper's own days there, and "No known visit" only if there's neither. The list and the bay's page get the same day. | The list has every bay, with the right ages, colours and sorting. |
| Signatures | Nobody takes another's by joining or by changing their profile. Invitations and new admins are exempt. | The right spellings count as one. Only a moderator sees an email address. |
| Limits | Each question and answer counts toward its skipper's 100 a day, and nothing lowers that count. | The other limits hold. |
| Privacy | What a skipper reads doesn't depend on others' logs, on passes, or on moves of others' questions, apart from what's in their inbox and how many boats have their own question. | Saves, refusals, People and a thread's addresses give away no more than NOTES.md lists. |
| Mail | An email's subject and words don't depend on others' logs, passes or moves. A skipper who has passed or been passed over before mails nobody by passing on that question again. | Emails are sent, and gain no secret on the way. Changing a log sends none. |

Accounts, races, lost replies, restarts, speed, and screens from 320 to 1,280 pixels wide are only tested too. Opening an older store was only tried by hand.

The server checks five more rules as it runs, and they aren't proved:
- An island has each name once.
- Only a moderator changes another's profile.
- Answers are saved in the order of writing. The order of two with one stamp rests on this.
- A merged name leads straight to a bay that was kept. The proofs about inboxes, passes, stamps, merges and the last known visit rest on this.
- A day of leaving that's read from an index, to choose the boats, is that visit's own.

## Two warnings
**A look-alike signature still gets through.** Nobody can take another skipper's signature, which is their name and boat, but they can write "B0" for "Bo", or a Cyrillic "о" for the Latin one. So a thread shows moderators the email address behind each signature.

**The inboxes, the asker's count and "Ask the next boats" give away a good deal.** By moving their own dates, a skipper can find the day that the third-latest boat left a bay, and with extra accounts, the two later ones. By moving their own question on each day, they can count a bay's visitors, and reach the days of the earlier ones. They can put a name to the day of a skipper who has an open question about that bay. At a quiet bay, an asker can tell that someone who answered has been back. How long a reply takes gives a little away too, and nothing checks that. NOTES.md has the whole list, under "What gets out", and src/privacy.tests plays them. The server itself can see who left each bay and when, since it needs that to send questions.

## The code
The server is in src/, the page is in site/src/, and share/ has what both use. AGENTS.md says where each subject is, and what to keep in mind when changing it. `stet run --watch` rebuilds as you edit, and serves at http://127.0.0.1:8081. Watching and the tests need Node 22.15 or later, and test/load.py needs Python 3.

The page uses Stet's look, data_table, combobox, dialog, menus, toasts, relative_time, avatar and icons. It leaves out four parts that might have fitted:
- A trip doesn't use sortable, since its stops are typed in the order that they were sailed, and are only added and removed.
- The chart doesn't use zoomable, since it's a sketch that fits whole, with nothing more to see up close.
- The topics don't use tabs, since they're a filter that can be off, and not a choice of panels.
- The board and the threads don't use data_table, since their cards hold paragraphs and have one right order. People keeps the starter's list.

## Putting it online
Stet's pages are experimental, and `stet doc KNOWN.pages` lists their known bugs.

For a hosting service, run `stet release --verify --target x86_64-linux-gnu` and then `stet deploy docker`, which adds a Dockerfile and out/backup. Ship everything in out/, and give it these settings. `stet doc DEPLOY BACKUPS` has the rest.
- HOST=0.0.0.0 serves other machines, and PORT is 8080 by default. HOSTS lists the names that people call it by, separated by commas, such as notes.example.com or a router's nas.lan or nas.fritz.box. The server refuses any other, apart from an address or a local name such as localhost.
- STET_BEHIND_PROXY=https says that a proxy in front of it handles TLS. With no proxy, as on a local network, set it to `none`. Passwords and cookies then travel unencrypted.
- DATA is the folder that it saves in, which has to be on a disk that lasts. After the first start, set DATA_THERE=1, so that it won't start empty if that disk is missing. Back it up with `out/backup --from FOLDER --to NEW_FOLDER`, and never with cp.
- ADMIN_EMAIL and ADMIN_PASSWORD add an admin. Use a password of your own, and not the one above. Use an address that's yours too, since its mail can reset the password. If no admin can sign in, a new address adds another.
- SMTP is the mail relay's HOST:PORT, and SMTP_LOGIN is user:password@HOST if it needs a login. MAIL_FROM is the sender's address, and SITE_URL is where a mail's links lead.
