# Notes

## Open questions
None. The owner has settled those that REVIEWS.md raises: each of those rules stays as it is.

## Rules that always hold

### Who may see and do what
- A visitor who isn't signed in sees nothing but the way in.
- A skipper reads the anchorages and every thread. They keep their own log, ask, answer, and suggest a missing anchorage.
- A moderator also keeps the list of anchorages, removes questions and answers, and invites and disables skippers.
- Moderators and admins, and nobody else, see the account's email address beside the question and each answer in a thread.
- An admin also gives out roles.

### Signatures
- Nobody joins or changes their profile so as to take the signature of another account, even a disabled or invited one. Signatures are compared as they're shown, without case, accents, spaces or punctuation.
- Someone who is joining is only told that a signature is taken once they've given their code. That code still works when they've corrected it.
- An invitation and a new admin aren't checked. Accounts that share a signature keep it, and can change their other settings.

### Logs
- Nobody can read another skipper's log, not even a moderator or an admin. Nothing of it gets out but what's listed below.
- No email tells more of another skipper's log than the screens do.
- Only its skipper can change a log.
- A visit never ends before it begins, and nobody logs a day that hasn't come yet.
- No visit ends on a day just because that's when it was logged.
- A skipper's word is enough for a visit.
- A log has no total limit, but a second visit to a bay that ends on the same day is refused.
- A trip is saved whole or not at all, and leaves the log just as logging its stops one by one would. Nothing in the log says that its visits were one trip.
- Nobody else is told who has been back to a bay.

### What gets out
The owner accepts all that's listed here, timing included. What a skipper is sent depends on the others' logs and passes in just four ways:
1. An answer's stamp, which names its writer and their last day there.
2. Whether each open question is in their own inbox. Its count, a refused pass and an email say the same, though an email that comes after the asking also says that someone has passed for the first time, or been passed over.
3. How many boats have their own open question, from none to three.
4. Whether "Ask the next boats" is accepted, once its time has come, and if not, whether that's because the question is in nobody's inbox or because there's no further boat.

Someone who sets out to can work these out from the last three:
- **The day that the third-latest boat left,** by moving their own visit's dates and watching their inbox. Each boat that passes or is the asker brings one earlier boat into reach. A tie also says whether that boat's visit was logged before theirs, and so roughly when it was logged.
- **The days of the two later boats,** with an extra account for each. By trying again later, they see those days change.
- **Whose day that is,** if that skipper has an open question about the bay, since an asker is left out of their own. A stamp with the same day suggests a name too.
- **How many skippers have been to a bay with fewer than three,** and when one of them logs it, removes it or passes.
- **How many have been to any bay,** by pressing each day and adding up the counts. A refused press can be repeated, so an asker also sees when a further boat logs the bay.
- **The days that earlier boats left, back to a bay's first visitor.** Each press brings up to three more into reach of the asker's extra accounts.
- **Whether those who have answered hold the three places,** since a press is then refused as being in nobody's inbox. When that changes, a later boat has logged the bay, or one of them has changed their log.
- **That a question may have been moved on,** which a skipper can guess when it leaves or reaches their inbox.
- **That someone who answered has been back,** or has moved their last day later. An asker sees it when a press that was refused as being in nobody's inbox gets another result, though their count of under three hasn't changed. A press that leaves no more boats than have answered suggests it too. If one skipper has answered, that names them, and their new day can then be found as above.
- **That someone who answered may have been back and passed,** when the asker's count falls, or when the next boat is mailed although three later ones have answered.
- **That someone who passed or was passed over may have been back,** when the count rises, or the question leaves another's inbox. A new visitor looks the same, unless a second question about the bay shows that it has none.
- **A guess at a boat's route,** if the days that are found at several bays change together and follow on from each other. A trip looks the same as its visits logged one straight after another.

What's sent gives away nothing about a day of arrival, or about a skipper's earlier visits to a bay while their latest is in the log, except whether that's later than the one that they passed on. But an asker's thread, or a press, takes a little longer for each visit that the routing reads past, so by timing many replies they can tell roughly how often a quiet bay's few visitors have been there.

### Questions
- An open question is with the three skippers who left its anchorage most recently, or with all its visitors if there are fewer, apart from its asker and anyone whose pass still covers their last day there. It's in the inbox of each who has no answer stamped that day or later, and in nobody else's.
- A pass, or being passed over, covers the days through the last one that the skipper's log showed there at that moment. A pass from before passes had a day covers every day.
- It follows the logs, both ways. A boat that gets back an hour after the asking receives it, and it leaves the inbox of the one that is now fourth.
- Its asker is told how many boats have it, but not which.
- A skipper counts once, however often they've been there.
- No change to a skipper's account moves a question, not even disabling it. A disabled skipper keeps their place.
- Only its asker can move a question on, once in 24 hours at most. That counts as a pass for everyone whose inbox it's in, and the asker is never told who was passed over or asked.
- A press is refused if it would leave the question in nobody's inbox.
- A press emails every boat that it brings the question to, even one that has had that question's email before.
- A skipper's own pass emails nobody if they've passed or been passed over on that question before.
- Apart from a press, nobody passes for anyone else, and nobody asks or answers from someone else's account.
- A question never changes once it's asked, so its answers always answer what it says.

### Answers
- Only someone with a logged visit to the anchorage can answer.
- An answer is stamped with the day that its writer was last there.
- An answer keeps that stamp for good. Going back, changing the log, rewording the answer and merging the anchorage all leave it alone.
- A thread is ordered by those stamps, with the latest first.
- Only its writer can reword an answer, and only they or a moderator can remove it.

### Anchorages
- Only a moderator can list, rename, retire or merge an anchorage.
- A moderator's press only ever changes the anchorage that they meant it for.
- A skipper who can't find a bay may suggest it, and can use it at once. It's marked as unchecked until a moderator lists, merges or retires it.
- No two anchorages on one island have the same name.
- A merge loses nothing. The visits and questions under both names count for the one that's kept.
- A merged name is never listed again, renamed or pointed at another bay. It only moves with its anchorage, when that is merged in turn.

### Last known visit
- An anchorage's last known visit is the latest of the stamps on its answers and the last days of the skipper's own visits there, under all its names. Another skipper's visit doesn't count until an answer is stamped with it, so two skippers may see different days.
- A stamp counts for as long as its answer is there, even if the question has closed or its writer's log has changed.
- A skipper sees the same day for an anchorage in the list and on its page.
- The day is one on which a boat was there, and never just the day that something was logged, asked or written.

### Screens
- At any width from 320 to 1,280 pixels, nothing that anyone types makes a screen or its table scroll sideways.
- At those widths, every row of the list of anchorages shows its whole name, island and last known visit.

### Limits
- A skipper can post 100 questions and answers a day, in all. Removing one doesn't give it back.
- A trip has 1 to 30 stops.
- A search can have 400 characters, as a question can.

## Other rules that a user would notice
- "Today" is the date in the Grenadines (UTC−4), wherever the skipper is.
- "Left" starts empty wherever a visit is logged, and the form doesn't save without it. A skipper who is still at anchor presses "Still there", which puts today in it and saves nothing, and corrects it later. A stay may be of any length.
- A visit before 1970 is taken for a slip.
- Each stop of a trip begins on the day that the one before it ends, and has 0 nights or more. A refusal names the first stop that breaks a rule, but a first day that can't be right is refused before any of them, and marks the date.
- A saved trip leads to the inbox, and says how many visits were logged and how many questions there are about its anchorages, including any that were there before.
- On a phone, a message appears above the tabs, and never covers them.
- Long words and names wrap. Where there's only one line for a name, it ends in "…": a skipper's own in the header, a bay's in My log on a phone, and the bay that a suggestion looks like.
- A trip that's half typed is kept on the device until it's saved or canceled.
- Of two skippers who left on the same day, the one who logged their visit later counts as the later.
- A skipper can pass on a question, and it then goes to the next latest visitor.
- "Ask the next boats" works from 24 hours after the asking, and 24 hours after each press that was accepted. Until then the thread says when it will. If the question closes sooner, the button isn't shown.
- A press is refused, with the reason and no change, if the question is in nobody's inbox or no further boat could be asked. A disabled skipper counts as a further boat. One whose answer covers their last day doesn't, even with an earlier boat behind them.
- Those who are passed over can still answer from the board. They aren't mailed about it, though an earlier email that an outage has held up still goes.
- A skipper who has answered keeps their place among the three, so answering doesn't send the question to a fourth. If their answer is removed, the question is back in their inbox, unless another covers their last day.
- When a question comes back to someone who has answered it, their inbox says that they've been back since, and shows their freshest answer above an empty box. If they pass instead, or are passed over, that frees their place, and their answer stays.
- A question is open through the 14th day after it's asked, or through the asker's day of arrival if that's later. The asker can settle it sooner. It then leaves the inboxes, but can still be read and answered.
- A day of arrival is optional, and is from today to a year ahead.
- A skipper can have ten questions open at once, and ten suggestions waiting.
- An asker can withdraw a question until it has an answer. A moderator can remove it at any time, with its answers.
- Any visitor of the bay may answer, including the asker, and may answer again after another visit.
- After "Older questions" or "Newest questions", the new page's first question is in view, clear of the header. A question or an answer that arrives leaves the reader where they are.
- A stamp is green for a week, and fades after 30 days.
- The list of anchorages and each one's page give its last known visit, even if it's unchecked or retired. That's the date and how long ago it was, in a stamp's colours and with no name, or else "No known visit".
- The list opens from north to south. Sorted by last known visit, "No known visit" counts as the oldest. A search doesn't look at that column.
- Of two answers with the same stamp, the one written later comes first.
- If the writer's log changes while they're writing, the answer is refused once, so that they see its new stamp first.
- In a signature, a sign such as + or ~ counts as punctuation, and an invisible character as a space. A picture such as ⛵ counts as a letter.
- Anchorages' names are compared without case, accents, spaces or punctuation, so "Saltwhistle Bay" is "Salt Whistle Bay".
- Every word of a search has to match. On the board and in the list, a word also matches if it's part of the bay's name, a merged name or the island's name, compared in that way. Only Latin letters and digits are compared, so a word with none, such as "!!!" or "вода", only matches as it's written.
- A merged name stays as another name for the kept anchorage, so its links lead there, and a search for it finds that bay's questions. A merge can't be undone.
- If someone else's merge turns an open page into another bay's, a moderator's next "Retire", "List it" or "List it again" changes nothing, and says that this has changed since they opened it. After that they work as usual. Their own merge in another tab counts as someone else's, and a page that Back returns to counts as open. Opening a merged name's link afterwards stops nothing.
- Nobody is shown who suggested an anchorage.
- A retired anchorage takes no new visits or questions. Its threads and visits stay, and a moderator can list it again.
- A skipper gets an email when a question is asked of them, or passed or moved on to them, and when their own is answered, unless they turn that off. A question that reaches them because a log changed or names were merged sends none.
- Both emails give the whole signature, with the boat.
