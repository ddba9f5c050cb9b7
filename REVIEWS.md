# Reviews

## 2027-01-08, at e63a1a2
There's one bug, in how the page draws text. I found no wrong saved mark, place or prize, and no leak.

### What I tried
- **The built server.** 120 random contests, six at a time, matched a model of my own in every refusal, adjusted average, place and prize. They had maximums from 1 to 1,000, 1 to 5 examiners per performance, many ties, corrections, strike-outs, retakes, acceptances, clearings and withdrawals. Their results were the same after `kill -9` and a restart.
- **Callers and data.** Ten queries as a visitor, an outsider and each part; six examiners racing for two marks; a repeated and a borrowed request key; a second server on the same folder; and a store that was cut short or reached through a link.
- **Size.** With 1,000 students, 10 stations and 50,000 marks, the standings and the release each took about 0.1 s.
- **The page.** Odd marks, dates, names and safety steps; formulas in the spreadsheet; two tabs; lost and late replies; going offline; a shared device; a sheet that's open through a strike-out; random clicks; and a 320 px phone.

### Bug
**1. Right-to-left text makes the log show a correction backward, and the prize list show the wrong number.** All three cases were seen in Chromium's pictures. The saved values and the page's text are right, so a test that only reads the text passes.

| Input | Right answer | What's drawn |
|-|-|-|
| A one-examiner station has the Arabic title "الحقن". Eve corrects Ann's mark there from 42 to 24, and a chief opens Standings | `42 → 24` | `24 → 42`, so a lowered mark reads as a raised one |
| Before the stations open, student 12 saves her name as "Ann" and then the invisible U+202E. She wins Injection | `Ann #12`, as the podium has | `Ann21#`, under "Best at each station" |
| Student 2 does the same with "Bo". Sam corrects his mark from 37 to 24 | `Bo #2 at Injection: 37 → 24` | `Bo42 → 73 :noitcejnI ta 2#` |

The log is how a chief checks a correction, and only the number says which student won. Any student can choose such a name, and nobody can change it in that contest once the stations are open.

### For the owner to decide
I tried each of these. They look deliberate, but could hurt someone.

1. **A prize can go to a lower mark, and the list doesn't say why** (the open questions in NOTES.md). In the ticket's contest, Eve ticks a step for Cy at Injection. His Dressing card says "Safe" and 80, and Bo is "best" there with 75. The ticket goes by the marks alone, and a released prize can't be changed.
2. **At a one-examiner station, a sheet from before a retake can be saved as the retake's.** Eve fills in 20 and a tick for Ann, but Sam saves his mark first. The chief strikes his out as "Retake". Eve's old sheet comes back with no word of the retake, and is accepted. NOTES.md says "Two attempts never mix", but that holds only where several examiners mark.
3. **A missed step that an examiner saw can end up not counting.**
   - Where several mark, Eve strikes out her own ticked mark to make way for a retake, which the chief then orders. Nothing is kept, and Ann is 1st. Only the log has the tick.
   - Sam has ticked a step but not saved when the chief orders a retake. The chief is warned that a mark is missing, and the tick is lost.
   - Eve adds a tick to a saved mark while offline, presses Save and goes back to her queue. She's told "The server can't be reached", but not for which student. The tick isn't sent when she's back online, and the release goes ahead without it.
4. **An unsaved sheet is erased without a sign-out,** if the session ends and the page is then reloaded. A session ends after 30 days, or at a change of password on another device. The examiner is only told that their last change may not have been saved. NOTES.md says that a sheet stays until it's saved, discarded or signed out of.
5. **Any chief examiner's account can join any contest, and read all its marks.** So an examiner with a second such account can read their gap while they're still marking.
6. **A stranger can make an account, and enter under a real student's name.** They hold up the release until a chief withdraws them, and are still sent the winners' names afterward.
7. **A contest can be stuck for good once its true mark is set.** If none of those who marked the demonstration can examine, nobody can replace them, and the stations can't open.
8. **Students who share a prize learn each other's average** at that station, though a student "never sees another student's" mark.
