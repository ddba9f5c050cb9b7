# Notes

## Open questions about the spec
Each has the answer that the app gives today. **Settle 6 to 8 before a real contest,** since each is a way to an unfair result.

1. **When does an examiner see the true mark?** The brief only says "not before entering their own". They see it once the stations open, when the whole panel has marked. Any sooner, and one examiner could tell another.
2. **Is the gap in points or in proportion?** In points. So the demonstration and every station of a contest are marked out of the same maximum, in whole numbers.
3. **Does "can't change theirs" cover station marks?** It's read as the demonstration mark alone. An examiner can correct a station mark until the results are released, while they're posted at that station and the student is competing. Each correction is logged.
4. **How is a student ranked who didn't do every station?** They aren't, since skipping a station would be a way to miss no safety step. The chief withdraws them, and results wait until everyone else is fully marked.
5. **How are ties broken?** They aren't. Tied students share a place, and the next place is skipped: 1, 2, 2, 4.
6. **May someone whose role is chief examiner sit on a panel?** Yes. But they can make a second account of their own a chief examiner, join the contest with it, and read the true mark before they mark. No screen lists a contest's chiefs, so nobody would see. The app could keep that role off panels, or have a contest's chief admit any other. Neither would wholly stop someone who can give roles.
7. **Does a retake clear a missed safety step?** Yes. Striking out a mark removes its ticks too, so a student who is marked again can rank as safe, and only the log shows it. That's right for a mark that was given to the wrong student. For a retake, the tick could stand, or need a chief to clear it.
8. **Who may enter, and under what name?** Anyone with an email address, under any name, which they can change at any time. So a stranger can enter as a real student's namesake, and has to be withdrawn by a chief, after which they still see the podium. A new name also shows on a released podium and in its spreadsheet. Chiefs and examiners can tell namesake students apart by number, but the podium has only names, and so has the panel. The app could admit only those who are invited, and fix each name when the stations open.
9. **May an examiner who has been moved correct a mark at their old station?** No, so a forgotten tick waits until a chief posts them there again. The page doesn't show them that mark, though the server would let them strike it out. They could be allowed both, or neither.
10. **Should the true mark be set before a chief sees the examiners' marks?** It needn't be. A chief sees each as it comes, and can change the true mark until the stations open, with no log. That moves every adjusted mark alike, so it changes places only where marks stop at zero or the maximum.
11. **Should someone leave their contests when their invitation is cancelled, or their account is disabled?** They don't. A contest waits for their marks, and names them, until its chief takes them off the panel or withdraws them. Otherwise a chief examiner could change a contest that they don't run.

## Rules that must always hold

### Who may see and do what
An account's role is student, examiner or chief examiner. In each contest, a person has at most one part.

| Part | May do | May see |
|-|-|-|
| None, but signed in | Enter a contest, if they're a student. Start a contest or join one as a chief, if they're a chief examiner | Each contest's details, stations and safety steps |
| Student | Leave, until the stations open | Which of their stations have been marked. After the release, their own marks and place, and who took the first three places |
| Examiner | Mark the demonstration, once. Mark students at their stations, and correct or strike out their own marks | Their own marks, and which students are waiting. Once the stations open, the true mark. After the release, who took the first three places |
| Chief | Set up the contest, set the true mark, withdraw students, strike out marks, and move the contest on. A chief never marks | Everything in that contest |

A visitor who isn't signed in sees nothing.

### The demonstration
- An examiner can't see the true mark before entering their own.
- Nobody can change or remove an examiner's demonstration mark, or enter it for them.
- The stations don't open until the true mark is set and every examiner has marked the demonstration.
- Neither the demonstration nor the stations open until each station has an examiner whose account isn't disabled, demoted or cancelled.
- The true mark can't change once the stations are open.
- Someone who has been a contest's chief can never be its examiner or its student.

### The stations
- Only an examiner who is posted at a station, and has marked the demonstration, marks there.
- A student has at most one mark at each station.
- A mark is only given to a competing student, and has only its station's safety steps.
- No mark is below zero or above the maximum, and the maximum is fixed once the demonstration opens.
- Only the examiner who gave a mark can correct it. Only they or a chief can strike it out.
- Every correction is logged as it happened, and the log is never changed.
- Stations and their safety steps are fixed once the stations are open.
- Entries and the panel close when the stations open. A chief can still move examiners between stations, and withdraw or reinstate a student.

### The results
- An examiner's gap is their demonstration mark less the true mark. An adjusted mark is the raw mark less that gap.
- Adjusted marks stay between zero and the maximum.
- Anyone who missed a safety step ranks below everyone who missed none, whatever their points.
- Otherwise, a higher total of adjusted marks ranks higher.
- Results aren't released until every competing student is marked at every station.
- A student sees no mark before the results are released, and never sees another student's.
- Once results are released, no mark or place changes.
- Only a contest's chief runs it, and it only moves forward: preparing, demonstration, stations, released.

## Other rules that a user would notice
- Students who missed safety steps are ranked among themselves by points, however many steps each missed.
- An examiner who is taken off the panel and put back keeps the demonstration mark that they gave.
- A withdrawn student can't be marked and has no place, but sees the marks that they got once results are released.
- Someone whose role is lowered loses their part as a chief or an examiner until it's given back. Their marks still count, and they can't take another part in that contest.
- After an invitation is cancelled, a later account with the same address gets none of its parts.
- A disabled account can't be added to a contest.
- A chief has to press again if the true mark, the panel or a station changes while they're opening the stations.
- An unsaved mark sheet stays on its examiner's device, with its ticks, until they save it, discard it or sign out.
- The log of corrections is shown fifty at a time.
- A contest's date is only shown. Nothing opens or closes by the clock.
- A contest can be deleted only while it's being prepared.
