# Notes

## Open questions about the spec
Each has the answer that the app gives today.

1. **Can a student who missed a safety step be the best at a station?** Only if every competing student missed one. The ticket for prizes goes by the marks and doesn't mention safety, but the brief ranks anyone who missed a step below everyone who missed none, "whatever their points". So the prize goes to the best mark among those who missed none, and may not be the highest mark in the spreadsheet. Prizes can't be changed after a release, so please answer before the next one.
2. **Does a step that was missed at another station count against a prize?** Yes, as it does for a place, and so does a kept step. A student who missed one at Dressing doesn't win Injection over a student who missed none.

## Rules that must always hold

### Who may see and do what
An account's role is student, examiner or chief examiner. In each contest, a person has at most one part.

| Part | May do | May see |
|-|-|-|
| None, but signed in | Enter a contest, if they're a student. Start a contest or join one as a chief, if they're a chief examiner | Each contest's details, stations and safety steps |
| Student | Leave, until the stations open | Which of their stations have a mark. After the release, their own averages, marks, kept steps and place, with no examiner's name, and who took the first three places and the prizes |
| Examiner | Mark the demonstration, once. Mark students at their stations, and correct or strike out their own marks there | Their own marks, which students are waiting, how many examiners have marked each, and whether there has been a retake. After the release, the true mark, their gap, and who took the first three places and the prizes |
| Chief | Set up the contest, set the true mark, withdraw students, strike out marks, order retakes, accept performances, clear kept steps, and move the contest on. A chief never marks | Everything in that contest, with its students' email addresses. But until the demonstration is over, only who has marked it, and no mark |

A visitor who isn't signed in sees nothing. Only an account with the chief examiner's role is sent anyone's email address.

### The demonstration
- Nobody, by any account, can learn the true mark or a colleague's demonstration mark from the app and then mark the demonstration.
- The true mark is set only when the panel isn't empty, and everyone on it has marked. The demonstration is then over, and nobody who hasn't marked can join the panel.
- A true mark that an earlier version saved sooner closes the panel too. It's hidden, and can't be corrected, until the panel has finished.
- Examiners learn the true mark and their gap only at the release.
- Nobody can change or remove an examiner's demonstration mark, or enter it for them.
- The stations don't open until the true mark is set and every examiner has marked the demonstration.
- Neither the demonstration nor the stations open until each station has its number of posted examiners, not counting any whose account is disabled, demoted or cancelled.
- The true mark can be corrected until the stations open, and not after.
- Someone who has been a contest's chief can never be its examiner or its student.

### The stations
- Only an examiner who is posted at a station, and has marked the demonstration, marks there.
- Each station takes from 1 to 5 examiners per performance. A performance has at most that many marks, each from a different examiner.
- No examiner is ever shown or sent a colleague's mark, ticks or feedback.
- A performance is complete when it has its number of marks. It's complete with fewer, but at least one, only if a chief has accepted it, with a reason. Any strike-out or retake there cancels the acceptance.
- A mark is only given to a competing student, and has only its station's safety steps.
- No mark is below zero or above the maximum, and the maximum is fixed once the demonstration opens.
- Only the examiner who gave a mark can correct it, and only they or a chief can strike it out. An examiner has to be posted at that station for either.
- At a station with one examiner per performance, whoever strikes out a mark chooses "Wrong student", which removes any missed steps with it, or "Retake", which keeps them against the student.
- An examiner's own strike-out never drops their tick, saved or on their screen, unless they chose that. It's refused while that sheet has unsaved changes on their device.
- At a station with several examiners, a strike-out removes only that mark and its ticks. An examiner whose mark has a tick has to choose there too, and "Retake" removes nothing. Only a chief orders a retake there, with a reason. It strikes out all of the performance's marks, and keeps all their missed steps.
- Two attempts never mix, at any station: a sheet that was begun before a retake is refused.
- A kept step stays, whatever is marked or struck out later, until a chief clears it, with a reason and before the release. Examiners never see it.
- Every correction, choice, retake, acceptance and clearing is logged as it happened, and the log is never changed.
- Stations, their safety steps and their numbers of examiners are fixed once the stations are open.
- No two students in a contest share a number.
- The students' and the panel's names are fixed for a contest when its stations open.
- Entries and the panel close when the stations open. A chief can still move examiners between stations, and withdraw or reinstate a student.

### The results
- An examiner's gap is their demonstration mark less the true mark. An adjusted mark is the raw mark less that gap.
- Adjusted marks stay between zero and the maximum.
- A station's mark is the exact average of its adjusted marks, and its raw mark that of the raw ones. A performance that isn't complete adds nothing to totals.
- Anyone who missed a safety step ranks below everyone who missed none, whatever their points. A step is missed if any one examiner ticked it, or if it's kept.
- Otherwise, a higher exact total of adjusted marks ranks higher.
- Results aren't released until every competing student's performance is complete at every station.
- A student sees no mark before the results are released, and never sees another student's.
- Each station's prize goes to the highest exact average of adjusted marks there, and a tie shares it. Safety comes first here too, so nobody who missed a step wins while a competing student missed none.
- A withdrawn student wins no prize, and prizes change no mark, total or place.
- Nobody is shown or sent a prize before the release. After it, only those with a part in the contest are, and with no marks.
- Released results never change, names and prizes included.
- Only a contest's chief runs it, and it only moves forward: preparing, demonstration, stations, released.

### The screens
- Whatever anyone types, the marks, numbers and the app's own words beside it are drawn whole and in their usual order. Right-to-left text still reads right to left, and is saved as it was typed.
- A student's number is on one line with its "#", wherever it's shown.

## Other rules that a user would notice
- Marks are whole numbers, and the demonstration and every station of a contest have the same maximum.
- Averages and totals are rounded only for showing, to two decimals at most. So the figures in a row may not add up to its total.
- An examiner can correct a station mark until the release, while the student is competing. That may untick a step, which is logged but not kept.
- A student has no place until their performance is complete at every station.
- A student is in an examiner's "Waiting" list until that examiner has marked them, or the performance has its number. An acceptance doesn't take them out of it, since a later mark still counts.
- A correction doesn't cancel an acceptance. A performance that's already complete can't be accepted.
- The standings flag a performance, complete or not, if its adjusted marks differ by more than a tenth of the maximum, or its examiners' ticks differ. Only chiefs see flags, and they don't stop the release.
- A chief is warned before a retake if marks are still missing, even from an accepted performance. They may order one before any mark is saved.
- A tick on a sheet that a retake refuses is lost, and the warning before a retake says so. That sheet is erased from the device when its examiner next opens the student's.
- An examiner who strikes out their own mark gets a fresh sheet at once. After "Wrong student", a colleague's unsaved sheet comes back.
- A sheet can't be changed while its examiner's strike-out is on its way.
- A sheet is begun when its examiner opens it, even if it's blank. One that's first opened after a retake is for the new attempt, and says that there was one.
- A chief has to press again if a performance's marks change while they're accepting it or ordering its retake, or if a mark or an acceptance arrives while they're releasing the results.
- A retake is one entry in the log, with each of its marks. At a station with several examiners, the log says whose each mark was.
- A station that an earlier version saved takes 1 examiner.
- Tied students share a place, and the next place is skipped: 1, 2, 2, 4.
- "Best at each station" is below the first three places. It has the stations in their usual order, and each one's winners by number, with their names. A winner's own card for that station says "Best at this station", even if the prize is shared.
- Students who share a prize can tell that they have the same average there, as those who share a place can of their totals.
- A student may win several prizes, whatever their place, and an accepted performance counts like any other.
- A contest that was released before there were prizes has none, and no heading for them.
- A station's step counts once in a student's missed steps, however often it was missed.
- A clearing takes all of a student's kept steps at one station, and leaves any tick on their present mark. The chief has to press again if there has been another retake with a missed step there since they looked.
- A strike-out that an earlier version saved with no choice keeps no steps, and none that it saved refuses a sheet. A contest whose stations it opened keeps the names that it showed at the upgrade.
- Anyone with an account as a student may enter, under any name. The podium gives each student's number.
- Students who missed safety steps are ranked among themselves by points, however many steps each missed.
- An examiner who is taken off the panel and put back keeps the demonstration mark that they gave.
- A withdrawn student can't be marked and has no place, but sees the marks that they got once results are released. Those of a performance that isn't complete have no average.
- Someone whose role is lowered loses their part as a chief or an examiner until it's given back. Their marks still count, and they can't take another part in that contest.
- Someone whose invitation is cancelled, or whose account is disabled, stays in their contests until a chief takes them off the panel or withdraws them.
- After an invitation is cancelled, a later account with the same address gets none of its parts.
- A chief's name isn't fixed, so the log of a released contest follows their new name.
- Once the true mark is set, a contest can't go on if too few of those who marked the demonstration can examine. The chief has to lower a station's number before the stations open, or start another contest.
- Someone whose role is chief examiner may sit on a panel.
- A disabled account can't be added to a contest.
- A chief is warned that the panel closes before they first set the true mark.
- A chief has to press again if the true mark, the panel, an examiner's name or a station changes while they're opening the stations. A student's rename or a late entry doesn't stop them.
- An unsaved mark sheet stays on its examiner's device, with its ticks, until they save it, discard it or sign out, or it's erased after a retake. Until then, that station's queue lists its student under "Not saved", if they're competing. Nothing is sent by itself, and the release doesn't wait.
- The log of corrections is shown fifty at a time.
- A contest's date is only shown. Nothing opens or closes by the clock.
- A contest can be deleted only while it's being prepared.
