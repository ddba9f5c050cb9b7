# Notes

## Open questions about the spec
Each has the answer that the app gives today.

1. **When does an examiner see the true mark?** The brief only says "not before entering their own". They see it once the stations open, when the whole panel has marked. Any sooner, and one examiner could tell another.
2. **Is the gap in points or in proportion?** In points. So the demonstration and every station of a contest are marked out of the same maximum, in whole numbers.
3. **Does "can't change theirs" cover station marks?** It's read as the demonstration mark alone. An examiner can correct a station mark until the results are released, and each correction is logged.
4. **How is a student ranked who didn't do every station?** They aren't, since skipping a station would be a way to miss no safety step. The chief withdraws them, and results wait until everyone else is fully marked.
5. **How are ties broken?** They aren't. Tied students share a place, and the next place is skipped: 1, 2, 2, 4.

## Rules that must always hold

### Who may see and do what
An account's role is student, examiner or chief examiner. In each contest, a person has at most one part.

| Part | May do | May see |
|-|-|-|
| None, but signed in | Enter a contest, if they're a student. Start a contest or join one as a chief, if they're a chief examiner | Each contest's details, stations and safety steps |
| Student | Leave, until the stations open | Which of their stations have been marked. After the release, their own marks and place, and who took the first three places |
| Examiner | Mark the demonstration, once. Mark students at their stations, and correct or strike out their own marks | Their own marks, and which students are waiting. Once the stations open, the true mark. After the release, who took the first three places |
| Chief | Set up the contest, set the true mark, withdraw students, strike out marks, and move the contest on. A chief never marks | Everything in that contest |

A visitor who isn't signed in sees nothing.

### The demonstration
- An examiner can't see the true mark before entering their own.
- Nobody can change or remove an examiner's demonstration mark, or enter it for them.
- The stations don't open until the true mark is set and every examiner has marked the demonstration.
- The true mark can't change once the stations are open.
- Someone who has been a contest's chief can never be its examiner or its student.

### The stations
- Only an examiner who is posted at a station, and has marked the demonstration, marks there.
- A student has at most one mark at each station.
- A mark is only given to a competing student, and has only its station's safety steps.
- No mark is below zero or above the maximum, and the maximum is fixed once the demonstration opens.
- Only the examiner who gave a mark can correct it. Only they or a chief can strike it out.
- Every correction is logged as it happened, and the log is never changed.
- Stations and their safety steps are fixed once the stations are open.
- Entries and the panel close when the stations open. A chief can still move examiners between stations, and withdraw or reinstate a student.

### The results
- An examiner's gap is their demonstration mark less the true mark. An adjusted mark is the raw mark less that gap.
- Adjusted marks stay between zero and the maximum.
- Anyone who missed a safety step ranks below everyone who missed none, whatever their points.
- Otherwise, a higher total of adjusted marks ranks higher.
- Results aren't released until every competing student is marked at every station.
- A student sees no mark before the results are released, and never sees another student's.
- Once results are released, no mark or place changes.
- Only a contest's chief runs it, and it only moves forward: preparing, demonstration, stations, released.

## Other rules that a user would notice
- Students who missed safety steps are ranked among themselves by points, however many steps each missed.
- An examiner who is taken off the panel and put back keeps the demonstration mark that they gave.
- A withdrawn student can't be marked and has no place, but sees the marks that they got once results are released.
- Someone whose role is lowered loses their part as a chief or an examiner until it's given back. Their marks still count.
- Cancelling an invitation leaves that person in their contests, which wait for them until a chief takes them off the panel or withdraws them. A later account with the same address gets none of their parts.
- A contest's date is only shown. Nothing opens or closes by the clock.
- A contest can be deleted only while it's being prepared.
