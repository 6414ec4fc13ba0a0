# Ask the Boat Just Back

A skippers' question board for the Grenadines. Skippers keep a private log of their anchorages, and a question about a bay goes to the inboxes of its three latest visitors. Each answer is stamped, for good, with the day that its writer was last there. Moderators keep the list of anchorages and merge duplicate names. NOTES.md has the rules and the open questions.

    ADMIN_EMAIL=you@example.com ADMIN_PASSWORD=… stet run --watch

Open http://127.0.0.1:8081, sign in, and press "Add the usual anchorages" under Anchorages. Others join with a code that's mailed to them, which `stet run` prints. Make someone a moderator under People, on your account's screen. Any admin can demote or disable another. The server also starts with no settings, but then has no admin. Watching and the tests need Node 22.15 or later.

## What's proved, and what's only tested
`stet prove --thorough` checks the proofs, and `stet test --thorough --scripts` runs the tests.

Proved for every mutation, and checked again on each save:
- Only someone with a logged visit can answer, and the answer is stamped with the last day of their latest visit there, under any of the anchorage's names.
- An answer's stamp and writer never change. Only its writer can reword it, and only they or a moderator can remove it.
- Only its skipper can change a log, and no visit ends after today. That today is the date in the Grenadines is only tested.
- Nobody asks, answers or passes in another's name. A question never changes, except to be settled.
- A skipper can only suggest an anchorage. Any other change to the list takes a moderator, and none is ever removed.

Proved in part:
- A question is put to at most three boats, and never to its asker. Of the departures that were found, the latest three skippers' are chosen, each skipper once. Finding the departures, and filling the inboxes from that choice, are only tested, against a plain model and through the server.
- The sort of a thread puts the latest stamp first, and loses no answer. That each screen shows that order is only tested.
- No query can open another skipper's visit. The routing reads an index of departures without opening any, so that it gives nothing away is only tested: with and without a secret visit, a skipper and an admin are sent the same replies. NOTES.md says what an asker can tell.

Checked on each save, but not proved: an island has each name once, a merged name leads to an anchorage that was kept, and only a moderator changes another's profile.

Only tested: the page, the emails, accounts, the limits, when a question closes, that a merge loses nothing, and races, lost replies and restarts. Nothing can check that a skipper's log is honest.

## The code
Start at src/state.stet, which has the data. src/rules.stet has the rules, src/access.stet who may do what, and src/routing.stet who is asked. Most other files in src/ export what the screens in site/src/ call, and share/ has what both sides use. After changing a saved type, run `stet accept`.

The page uses Stet's look, data_table, combobox, dialog, menus, toasts, relative_time, avatar and icons. It leaves out three parts that might have fitted:
- zoomable, since the chart is a sketch that fits whole, with nothing more to see up close.
- tabs, since the topics are a filter that can be off, and not a choice of panels.
- data_table for the board and the threads, whose cards hold paragraphs and have one right order. People keeps the starter's list.

## Putting it online
Stet's pages are experimental, and `stet doc KNOWN.pages` lists their known bugs.

For a hosting service, run `stet release --verify --target x86_64-linux-gnu` and then `stet deploy docker`, which adds a Dockerfile and out/backup. Ship everything in out/, and give it these settings. `stet doc DEPLOY BACKUPS` has the rest.
- HOST=0.0.0.0 serves other machines, and PORT is 8080 by default. HOSTS lists the names that people call it by, separated by commas, such as notes.example.com or a router's nas.lan or nas.fritz.box. The server refuses any other, apart from an address or a local name such as localhost.
- STET_BEHIND_PROXY=https says that a proxy in front of it handles TLS. With no proxy, as on a local network, set it to `none`. Passwords and cookies then travel unencrypted.
- DATA is the folder that it saves in, which has to be on a disk that lasts. After the first start, set DATA_THERE=1, so that it won't start empty if that disk is missing. Back it up with `out/backup --from FOLDER --to NEW_FOLDER`, and never with cp.
- ADMIN_EMAIL and ADMIN_PASSWORD add an admin. Use an address that's yours, since its mail can reset the password. If no admin can sign in, a new address adds another.
- SMTP is the mail relay's HOST:PORT, and SMTP_LOGIN is user:password@HOST if it needs a login. MAIL_FROM is the sender's address, and SITE_URL is where a mail's links lead.
