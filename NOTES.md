# Notes

## Rules that always hold

### Who may see and do what
- A visitor who isn't signed in sees nothing but the way in.
- A skipper reads the anchorages and every thread. They keep their own log, ask, answer, and suggest a missing anchorage. Nobody asks or answers from someone else's account.
- Only a moderator can list, rename, retire or merge an anchorage. A moderator also invites and disables skippers, and an admin also gives out roles.
- An asker can withdraw a question until it has an answer. A moderator can remove it at any time, with its answers.
- Only its writer can reword an answer, and only they or a moderator can remove it.
- Moderators and admins, and nobody else, see the account's email address beside the question and each answer in a thread.

### Signatures
- Nobody joins or changes their profile so as to take the signature of another account, even a disabled or invited one. An invitation and a new admin aren't checked, and accounts that share a signature can still change their other settings.
- Signatures are compared as they're shown, without case, accents, spaces or punctuation. A sign such as + or ~ counts as punctuation, an invisible character as a space, and a picture such as ⛵ as a letter.
- Someone who is joining is only told that a signature is taken once they've given their code. That code still works when they've corrected it.

### Logs
- Only its skipper can read or change a log, and moderators and admins are no exception. Nothing of it gets out but what's listed below. Nobody else is told who has been back to a bay, and no email tells more than the screens do.
- A skipper's word is enough for a visit of any length. But it never ends before it begins, nobody logs a day that hasn't come yet, and one before 1970 is taken for a slip.
- A second visit to a bay that ends on the same day is refused. A log has no other limit.
- No visit ends on a day just because that's when it was logged. So "Left" starts empty wherever a visit is logged, and the form doesn't save without it. A skipper who is still at anchor presses "Still there", which puts today in it and saves nothing, and corrects it later.
- A trip has 1 to 30 stops. It's saved whole or not at all, and leaves the log just as logging its stops one by one would. Nothing in the log says that its visits were one trip.

### What gets out
The owner accepts all that's listed here, timing included. What a skipper is sent depends on the others' logs and passes in just four ways:
1. An answer's stamp, which names its writer and their last day there.
2. Whether each open question is in their own inbox. Its count, a refused pass and an email say the same, though an email that comes after the asking also says that someone has passed for the first time, or been passed over.
3. How many boats have their own open question, from none to three.
4. Whether "Ask the next boats" is accepted, once its time has come, and if not, whether that's because the question is in nobody's inbox or because there's no further boat.

Someone who sets out to can work these out from the last three:
- **The day that the third-latest boat left,** by moving their own visit's dates and watching their inbox. Each boat that passes or is the asker brings one earlier boat into reach. A tie also says whether that boat's visit was logged before theirs, and so roughly when it was logged.
- **The days of the two later boats,** with an extra account for each. By trying again later, they see those days change.
- **Whose day that is,** if that skipper has an open question about the bay, since an asker is left out of their own. A stamp with the same day suggests a name too.
- **How many skippers have been to a bay with fewer than three,** and when one of them logs it, removes it or passes.
- **How many have been to any bay,** by pressing each day and adding up the counts. A refused press can be repeated, so an asker also sees when a further boat logs the bay.
- **The days that earlier boats left, back to a bay's first visitor.** Each press brings up to three more into reach of the asker's extra accounts.
- **Whether those who have answered hold the three places,** since a press is then refused as being in nobody's inbox. When that changes, a later boat has logged the bay, or one of them has changed their log.
- **That a question may have been moved on,** which a skipper can guess when it leaves or reaches their inbox.
- **That someone who answered has been back,** or has moved their last day later. An asker sees it when a press that was refused as being in nobody's inbox gets another result, though their count of under three hasn't changed. A press that leaves no more boats than have answered suggests it too. If one skipper has answered, that names them, and their new day can then be found as above.
- **That someone who answered may have been back and passed,** when the asker's count falls, or when the next boat is mailed although three later ones have answered.
- **That someone who passed or was passed over may have been back,** when the count rises, or the question leaves another's inbox. A new visitor looks the same, unless a second question about the bay shows that it has none.
- **A guess at a boat's route,** if the days that are found at several bays change together and follow on from each other. A trip looks the same as its visits logged one straight after another.

What's sent gives away nothing about a day of arrival, or about a skipper's earlier visits to a bay while their latest is in the log, except whether that's later than the one that they passed on. But an asker's thread, or a press, takes a little longer for each visit that the routing reads past, so by timing many replies they can tell roughly how often a quiet bay's few visitors have been there.

### Questions and inboxes
- A question never changes once it's asked, so its answers always answer what it says.
- An open question is with the three skippers who left its anchorage most recently, or with all its visitors if there are fewer, apart from its asker and anyone whose pass still covers their last day there. A skipper counts once, however often they've been there. Of two who left on the same day, the one who logged their visit later counts as the later.
- It's in the inbox of each of those who has no answer stamped with their last day there or later, and in nobody else's. So a skipper who answers keeps their place, and doesn't send it to a fourth. It's back in their inbox if they log a later day, or if the answers that cover their last day are removed.
- A question follows the logs, both ways. A boat that gets back an hour after the asking receives it, and it leaves the inbox of the one that is now fourth.
- No change to a skipper's account moves a question. Even a disabled skipper keeps their place.
- Its asker is told how many boats have it, but never which, nor who was passed over.

### Passes and "Ask the next boats"
- A skipper can pass on a question that's in their inbox, and it then goes to the next latest visitor. They can still answer from the board, and any answer that they've written stays.
- A pass covers the days through the last one that the skipper's log showed there at that moment. One from before passes had a day covers every day.
- A press of "Ask the next boats" passes over everyone whose inbox has the question, which counts as a pass for each. There's no other way to pass for someone else.
- Only its asker can press, from 24 hours after the asking and after each press that was accepted. Until then the thread says when they can. If the question closes sooner, the button isn't shown.
- A press is refused, with the reason and no change, if the question is in nobody's inbox, or would be afterwards. A disabled skipper counts as a further boat to ask. One whose answer covers their last day doesn't, even with an earlier boat behind them.
- A skipper's own pass emails the next boat, unless they've passed or been passed over on that question before. A press emails every boat that it brings the question to, even one that has had that question's email before. Those who are passed over aren't mailed about it, though an earlier email that an outage has held up still goes.

### Answers
- Only someone with a logged visit to the anchorage can answer. Any of them may, including the asker, and may answer again after another visit.
- An answer is stamped, for good, with the day that its writer was last there. Going back, changing the log, rewording the answer and merging the anchorage all leave that alone. If the day changes while they're writing, the answer is refused once, so that they see its new stamp first.
- A thread is ordered by those stamps, with the latest first. Of two answers with the same stamp, the one written later comes first.

### Anchorages
- A skipper who can't find a bay may suggest it, and can use it at once. It's marked as unchecked until a moderator lists, merges or retires it. Nobody is shown who suggested it.
- No two anchorages on one island have the same name. Names are compared without case, accents, spaces or punctuation, so "Saltwhistle Bay" is "Salt Whistle Bay".
- A merge loses nothing, and can't be undone. The merged name stays as another name for the kept anchorage, so its visits and questions count for that one, and its links and searches lead there. It's never listed again, renamed or pointed at another bay, and only moves when its anchorage is merged in turn.
- A moderator's press only ever changes the anchorage that they meant it for. If someone else's merge turns an open page into another bay's, their next "Retire", "List it" or "List it again" changes nothing, and says that this has changed since they opened it. That happens once, and only on a page that was open at the merge or that Back returns to. Their own merge in another tab counts as someone else's.

### Last known visit
- An anchorage's last known visit is the latest of the stamps on its answers and the last days of the skipper's own visits there, under all its names. So it's a day on which a boat was there, and never just the day that something was logged, asked or written.
- Another skipper's visit doesn't count until an answer is stamped with it, so two skippers may see different days. A stamp counts for as long as its answer is there, even if the question has closed or its writer's log has changed.
- The list of anchorages and each one's page show a skipper the same day, even if the anchorage is unchecked or retired. They give the date and how long ago it was, in a stamp's colours and with no name. With no such day they say "No known visit", which sorts as the oldest. A search doesn't look at it.

### Screens
- At any width from 320 to 1,280 pixels, nothing that anyone types makes a screen or its table scroll sideways, and every row of the list of anchorages shows its whole name, island and last known visit.
- Long words and names wrap. Where there's only one line for a name, it ends in "…": a skipper's own in the header, a bay's in My log on a phone, and the bay that a suggestion looks like.

### Limits
- A skipper can post 100 questions and answers a day, in all. Removing one doesn't give it back.
- A skipper can have ten questions open at once, and ten suggestions waiting.
- A search can have 400 characters, as a question can.

## Other rules that a user would notice

### Days
- "Today" is the date in the Grenadines (UTC−4), wherever the skipper is.
- A question is open through the 14th day after it's asked, or through the asker's day of arrival if that's later. The asker can settle it sooner. It then leaves the inboxes, but can still be read and answered.
- A day of arrival is optional, and is from today to a year ahead.
- A stamp is green for a week, and fades after 30 days.

### Trips
- Each stop begins on the day that the one before it ends, and has 0 nights or more. A refusal names the first stop that breaks a rule, but a first day that can't be right is refused before any of them, and marks the date.
- A trip that's half typed is kept on the device until it's saved or canceled.
- A saved trip leads to the inbox, and says how many visits were logged and how many questions there are about its anchorages, including any that were there before.

### Finding an anchorage
- The list of anchorages opens from north to south.
- Every word of a search has to match. On the board and in the list, a word also matches if it's part of the bay's name, a merged name or the island's name, compared as names are. Only Latin letters and digits are compared, so a word with none, such as "!!!" or "вода", only matches as it's written.
- A form's Anchorage field takes what's typed as one piece, compared as names are. That has to be part of a merged name, or of the bay's name followed by its island's. So "bay, mayreau" offers Saline Bay, and "mayreau saline" doesn't.
- A retired anchorage takes no new visits or questions. Its threads and visits stay, and a moderator can list it again.

### Reading
- When a question comes back to someone who has answered it, their inbox says that they've been back since, and shows their freshest answer above an empty box.
- After "Older questions" or "Newest questions", the new page's first question is in view, clear of the header. A question or an answer that arrives doesn't move the reader.
- On a phone, a message appears above the tabs, and never covers them.

### Mail
- A skipper gets an email when a question is asked of them and when their own is answered. Each gives the whole signature, with the boat. They can turn off these and the ones that a pass or a press sends.
- A question that reaches them because a log changed or names were merged sends no email.
