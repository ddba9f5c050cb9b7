# Notes

## Rules that must always hold

### Who may see and do what
An account's role is student, examiner or chief examiner. In each contest, a person has at most one part, and someone who has been its chief can never take another.

| Part | May do | May see |
|-|-|-|
| None, but signed in | Enter a contest, if they're a student. Start a contest or join one as a chief, if they're a chief examiner | Each contest's details, stations and safety steps |
| Student | Leave, until the stations open | Which of their stations have a mark. After the release, their own averages, marks, kept steps and place, with no examiner's name, and who took the first three places and the prizes |
| Examiner | Mark the demonstration, once. Mark students at their stations, and correct or strike out their own marks there | Their own marks, which students are waiting, how many examiners have marked each, and whether there has been a retake. After the release, the true mark, their gap, and who took the first three places and the prizes |
| Chief | Set up the contest, set the true mark, withdraw students, strike out marks, order retakes, accept performances, clear kept steps, and move the contest on. A chief never marks | Everything in that contest, with its students' email addresses. But until the demonstration is over, only who has marked it, and no mark |

Nobody is shown or sent more than that. So an examiner never gets a colleague's mark, ticks or feedback, or a kept step, and a student never gets another's marks. A visitor who isn't signed in sees nothing. Only an account with the chief examiner's role is sent anyone's email address.

### The stages
- Only a contest's chief runs it, and it only moves forward: preparing, demonstration, stations, released.
- Neither the demonstration nor the stations open until each station has its number of posted examiners, not counting any whose account is disabled, demoted or cancelled.
- The maximum is fixed once the demonstration opens, and no mark is below zero or above it.
- The stations don't open until the true mark is set and every examiner has marked the demonstration.
- Opening them fixes the true mark, the panel, the entries, the students' and the panel's names, and the stations with their safety steps and numbers of examiners. A chief can still move examiners between stations, and withdraw or reinstate a student.
- No two students in a contest share a number.
- Results aren't released until every competing student's performance is complete at every station. Then they never change, names and prizes included.

### The demonstration
- Nobody, by any account, can learn the true mark or a colleague's demonstration mark from the app and then mark the demonstration.
- Nobody can change or remove an examiner's demonstration mark, or enter it for them.
- The true mark is set only when the panel isn't empty, and everyone on it has marked. The demonstration is then over, and nobody who hasn't marked can join the panel.
- A true mark that an earlier version saved sooner closes the panel too. It's hidden, and can't be corrected, until the panel has finished.

### Marks at the stations
- Only an examiner who is posted at a station, and has marked the demonstration, marks there.
- A mark is only given to a competing student, and has only its station's safety steps.
- Each station takes from 1 to 5 examiners per performance. A performance has at most that many marks, each from a different examiner.
- A performance is complete when it has its number of marks. It's complete with fewer, but at least one, only if a chief has accepted it, with a reason. Any strike-out or retake there cancels the acceptance.
- Only the examiner who gave a mark can correct it, and only they or a chief can strike it out. An examiner has to be posted at that station for either.
- Every correction, strike-out and its choice, retake, acceptance and clearing is logged as it happened, and the log is never changed.

### Strike-outs and retakes
- A strike-out removes just one mark and its ticks, unless it's a retake.
- A retake removes all of a performance's marks, keeps their missed steps against the student, and begins a new attempt. Two attempts never mix, so a sheet that was begun before it is refused.
- Where one examiner marks, whoever strikes out a mark chooses "Wrong student" or "Retake". Where several do, only a chief orders a retake, with a reason.
- An examiner's own strike-out never drops their tick, saved or on their screen, unless they chose that. So it's refused while that sheet has unsaved changes on their device. Where several mark, an examiner whose mark has a tick has to choose too, and "Retake" removes nothing.
- A kept step stays, whatever is marked or struck out later, until a chief clears it, with a reason and before the release.

### Places and prizes
- An examiner's gap is their demonstration mark less the true mark. An adjusted mark is the raw mark less that gap, and stays between zero and the maximum.
- A station's mark is the exact average of its adjusted marks, and its raw mark that of the raw ones. A performance that isn't complete adds nothing to totals.
- A step is missed if any one examiner ticked it, or if it's kept.
- Anyone who missed a step ranks below everyone who missed none, whatever their points. Otherwise, a higher exact total of adjusted marks ranks higher.
- Each station's prize goes to the highest exact average of adjusted marks there, and a tie shares it. Safety comes first here too, so nobody who missed a step, at any station, wins while a competing student missed none. A withdrawn student wins no prize.
- Nobody is shown or sent a prize before the release. After it, only those with a part in the contest are, and with no marks.

### The screens
- Whatever anyone types, the marks, numbers and the app's own words beside it are drawn whole and in their usual order. Right-to-left text still reads right to left, and is saved as it was typed.
- A student's number is on one line with its "#", wherever it's shown.

## Other rules that a user would notice

### People
- Anyone with an account as a student may enter, under any name, so the podium gives each student's number.
- Someone whose role is chief examiner may sit on a panel.
- Someone whose role is lowered loses their part as a chief or an examiner until it's given back. Their marks still count, and they can't take another part in that contest.
- A disabled account can't be added to a contest. Someone who is disabled later, or whose invitation is cancelled, stays in their contests until a chief takes them off the panel or withdraws them.
- After an invitation is cancelled, a later account with the same address gets none of its parts.
- An examiner who is taken off the panel and put back keeps the demonstration mark that they gave.
- A chief's name isn't fixed, so the log of a released contest follows their new name.

### Running a contest
- A contest's date is only shown. Nothing opens or closes by the clock.
- A contest can be deleted only while it's being prepared.
- A chief is warned that the panel closes before they first set the true mark. They can correct it until the stations open.
- Once the true mark is set, a contest can't go on if too few of those who marked the demonstration can examine. The chief has to lower a station's number before the stations open, or start another contest.
- A chief has to press again if what they're deciding on has changed since they looked:
  - Opening the stations: the true mark, the panel, an examiner's name or a station. A student's rename or a late entry doesn't stop them.
  - Accepting a performance or ordering its retake: its marks.
  - Clearing kept steps: another retake with a missed step there.
  - Releasing the results: a mark or an acceptance.

### Marking
- A student is in an examiner's "Waiting" list until that examiner has marked them, or the performance has its number. An acceptance doesn't take them out of it, since a later mark still counts.
- An examiner can correct a station mark until the release, while the student is competing. That may untick a step, which is logged but not kept, and it doesn't cancel an acceptance.
- A performance that's already complete can't be accepted.
- A chief may order a retake before any mark is saved. If marks are still missing, even from an accepted performance, they're warned that the ticks on a begun sheet will be lost.
- A clearing takes all of a student's kept steps at one station, and leaves any tick on their present mark.
- The log is shown fifty entries at a time. A retake is one entry, with each of its marks, and where several examiners mark, the log says whose each mark was.

### Unsaved sheets
- An unsaved sheet stays on its examiner's device, with its ticks, until they save it, discard it or sign out. A reload after their session has ended erases it too, though signing in again on the same screen keeps it. Nothing is sent by itself, and the release doesn't wait.
- Meanwhile, that station's queue lists its student under "Not saved", if they're competing.
- A sheet is begun when its examiner opens it, even if it's blank. One from before a retake is erased, with its ticks, when they next open that student's sheet. The new one says that there was a retake.
- A sheet can't be changed while its examiner's strike-out is on its way, and they then get a fresh one at once. After "Wrong student", a colleague's unsaved sheet comes back.

### Standings and results
- Averages and totals are rounded only for showing, to two decimals at most. So the figures in a row may not add up to its total.
- The standings flag a performance, complete or not, if its adjusted marks differ by more than a tenth of the maximum, or its examiners' ticks differ. Only chiefs see flags, and they don't stop the release.
- A station's step counts once in a student's missed steps, however often it was missed. Students who missed steps are ranked among themselves by points, however many each missed.
- A withdrawn student sees the marks that they got once results are released. Those of a performance that isn't complete have no average.
- "Best at each station" is below the first three places. It has the stations in their usual order, and each one's winners by number, with their names. A winner's own card for that station says "Best at this station", even if the prize is shared.
- A student may win several prizes, whatever their place, and with an accepted performance too.
- Students who share a prize can tell that they have the same average there, as those who share a place can of their totals.

### What earlier versions saved
- A station from before there could be several examiners takes 1.
- A strike-out that has no choice keeps no steps.
- Where one examiner marks, a retake didn't always begin a new attempt. One that was saved then refuses no sheet.
- A contest whose stations opened before names were fixed keeps those that it showed at the upgrade.
- A contest that was released before there were prizes has none, and no heading for them.
