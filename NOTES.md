# Notes

## Open questions about the spec
Each has the answer that the app gives today.

1. **May an examiner untick a missed step by correcting their mark?** Yes, as with any correction, and it's logged. So an examiner who lets a student go again, and corrects the mark instead of striking it out, keeps no step. Unticking could ask for a choice too, or need a chief.
2. **Should a chief's name be fixed too?** It isn't, since only the students' and the panel's were asked for. So the log of a released contest follows a chief's new name.
3. **Can a contest recover if nobody who marked the demonstration can examine?** Not once the true mark is set, since nobody else can join the panel. The chief has to start another contest, and the old one can't be deleted. The same goes for one with an early true mark whose examiners were all taken off before they marked.
4. **Should a student's rename stop a chief who is opening the stations?** It doesn't, just as a late entry doesn't, or any student could hold up the opening. So a name from the last moment is fixed unseen. The number and the email address still tell who it is.
5. **May someone whose role is chief examiner sit on a panel?** Yes. They can't learn a mark before giving their own. But once the true mark is set, they can promote a second account, join with it as a chief, and read their gap and the kept steps before the release. Their role also shows them everyone's email address. Keeping that role off panels would narrow this, though the app can't tell that two accounts are one person.

## Rules that must always hold

### Who may see and do what
An account's role is student, examiner or chief examiner. In each contest, a person has at most one part.

| Part | May do | May see |
|-|-|-|
| None, but signed in | Enter a contest, if they're a student. Start a contest or join one as a chief, if they're a chief examiner | Each contest's details, stations and safety steps |
| Student | Leave, until the stations open | Which of their stations have been marked. After the release, their own marks, kept steps and place, and who took the first three places |
| Examiner | Mark the demonstration, once. Mark students at their stations, and correct or strike out their own marks there | Their own marks, and which students are waiting. After the release, the true mark, their gap, and who took the first three places |
| Chief | Set up the contest, set the true mark, withdraw students, strike out marks, clear kept steps, and move the contest on. A chief never marks | Everything in that contest, with its students' email addresses. But until the demonstration is over, only who has marked it, and no mark |

A visitor who isn't signed in sees nothing. Only an account with the chief examiner's role is sent anyone's email address.

### The demonstration
- Nobody, by any account, can learn the true mark or a colleague's demonstration mark from the app and then mark the demonstration.
- The true mark is set only when the panel isn't empty, and everyone on it has marked. The demonstration is then over, and nobody who hasn't marked can join the panel.
- A true mark that an earlier version saved sooner closes the panel too. It's hidden, and can't be corrected, until the panel has finished.
- Examiners learn the true mark and their gap only at the release.
- Nobody can change or remove an examiner's demonstration mark, or enter it for them.
- The stations don't open until the true mark is set and every examiner has marked the demonstration.
- Neither the demonstration nor the stations open until each station has an examiner whose account isn't disabled, demoted or cancelled.
- The true mark can be corrected until the stations open, and not after.
- Someone who has been a contest's chief can never be its examiner or its student.

### The stations
- Only an examiner who is posted at a station, and has marked the demonstration, marks there.
- A student has at most one mark at each station.
- A mark is only given to a competing student, and has only its station's safety steps.
- No mark is below zero or above the maximum, and the maximum is fixed once the demonstration opens.
- Only the examiner who gave a mark can correct it, and only they or a chief can strike it out. An examiner has to be posted at that station for either.
- Whoever strikes out a mark that has missed steps chooses "Wrong student", which removes that mark's steps, or "Retake", which keeps them against the student.
- A kept step stays, whatever is marked or struck out later, until a chief clears it, with a reason and before the release. Examiners never see it.
- Every correction, choice and clearing is logged as it happened, and the log is never changed.
- Stations and their safety steps are fixed once the stations are open.
- No two students in a contest share a number.
- The students' and the panel's names are fixed for a contest when its stations open.
- Entries and the panel close when the stations open. A chief can still move examiners between stations, and withdraw or reinstate a student.

### The results
- An examiner's gap is their demonstration mark less the true mark. An adjusted mark is the raw mark less that gap.
- Adjusted marks stay between zero and the maximum.
- Anyone who missed a safety step ranks below everyone who missed none, whatever their points. A kept step counts as missed.
- Otherwise, a higher total of adjusted marks ranks higher.
- Results aren't released until every competing student is marked at every station.
- A student sees no mark before the results are released, and never sees another student's.
- Released results never change, names included.
- Only a contest's chief runs it, and it only moves forward: preparing, demonstration, stations, released.

## Other rules that a user would notice
- Marks are whole numbers, and the demonstration and every station of a contest have the same maximum.
- An examiner can correct a station mark until the release, while the student is competing.
- A student who hasn't been marked at every station has no place.
- Tied students share a place, and the next place is skipped: 1, 2, 2, 4.
- A station's step counts once in a student's missed steps, however often it was missed.
- A clearing takes all of a student's kept steps at one station, and leaves any tick on their present mark. The chief has to press again if there has been another retake with a missed step there since they looked.
- A strike-out that an earlier version saved keeps no steps, and a contest whose stations it opened keeps the names that it showed at the upgrade.
- Anyone with an account as a student may enter, under any name. The podium gives each student's number.
- Students who missed safety steps are ranked among themselves by points, however many steps each missed.
- An examiner who is taken off the panel and put back keeps the demonstration mark that they gave.
- A withdrawn student can't be marked and has no place, but sees the marks that they got once results are released.
- Someone whose role is lowered loses their part as a chief or an examiner until it's given back. Their marks still count, and they can't take another part in that contest.
- Someone whose invitation is cancelled, or whose account is disabled, stays in their contests until a chief takes them off the panel or withdraws them.
- After an invitation is cancelled, a later account with the same address gets none of its parts.
- A disabled account can't be added to a contest.
- A chief is warned that the panel closes before they first set the true mark.
- A chief has to press again if the true mark, the panel, an examiner's name or a station changes while they're opening the stations.
- An unsaved mark sheet stays on its examiner's device, with its ticks, until they save it, discard it or sign out.
- The log of corrections is shown fifty at a time.
- A contest's date is only shown. Nothing opens or closes by the clock.
- A contest can be deleted only while it's being prepared.
