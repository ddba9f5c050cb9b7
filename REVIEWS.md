# Reviews

## 2027-01-08, at e63a1a2
There's one bug, in how the page draws text. I found no wrong saved mark, place or prize, and no leak.

### What I tried
- **The built server.** 120 random contests, six at a time, matched a model of my own in every refusal, adjusted average, place and prize. They had maximums from 1 to 1,000, 1 to 5 examiners per performance, many ties, corrections, strike-outs, retakes, acceptances, clearings and withdrawals. Their results were the same after `kill -9` and a restart.
- **Callers and data.** Ten queries as a visitor, an outsider and each part; six examiners racing for two marks; a repeated and a borrowed request key; a second server on the same folder; and a store that was cut short or reached through a link.
- **Size.** With 1,000 students, 10 stations and 50,000 marks, the standings and the release each took about 0.1 s.
- **The page.** Odd marks, dates, names and safety steps; formulas in the spreadsheet; two tabs; lost and late replies; going offline; a shared device; a sheet that's open through a strike-out; random clicks; and a 320 px phone.

### Bug
**1. Right-to-left text makes the log show a correction backward, and the prize list show the wrong number.** All three cases were seen in Chromium's pictures. The saved values and the page's text are right, so a test that only reads the text passes.

| Input | Right answer | What's drawn |
|-|-|-|
| A one-examiner station has the Arabic title "الحقن". Eve corrects Ann's mark there from 42 to 24, and a chief opens Standings | `42 → 24` | `24 → 42`, so a lowered mark reads as a raised one |
| Before the stations open, student 12 saves her name as "Ann" and then the invisible U+202E. She wins Injection | `Ann #12`, as the podium has | `Ann21#`, under "Best at each station" |
| Student 2 does the same with "Bo". Sam corrects his mark from 37 to 24 | `Bo #2 at Injection: 37 → 24` | `Bo42 → 73 :noitcejnI ta 2#` |

The log is how a chief checks a correction, and only the number says which student won. Any student can choose such a name, and nobody can change it in that contest once the stations are open.

### For the owner to decide
I tried each of these. They look deliberate, but could hurt someone.

1. **A prize can go to a lower mark, and the list doesn't say why** (the open questions in NOTES.md). In the ticket's contest, Eve ticks a step for Cy at Injection. His Dressing card says "Safe" and 80, and Bo is "best" there with 75. The ticket goes by the marks alone, and a released prize can't be changed.
2. **At a one-examiner station, a sheet from before a retake can be saved as the retake's.** Eve fills in 20 and a tick for Ann, but Sam saves his mark first. The chief strikes his out as "Retake". Eve's old sheet comes back with no word of the retake, and is accepted. NOTES.md says "Two attempts never mix", but that holds only where several examiners mark.
3. **A missed step that an examiner saw can end up not counting.**
   - Where several mark, Eve strikes out her own ticked mark to make way for a retake, which the chief then orders. Nothing is kept, and Ann is 1st. Only the log has the tick.
   - Sam has ticked a step but not saved when the chief orders a retake. The chief is warned that a mark is missing, and the tick is lost.
   - Eve adds a tick to a saved mark while offline, presses Save and goes back to her queue. She's told "The server can't be reached", but not for which student. The tick isn't sent when she's back online, and the release goes ahead without it.
4. **An unsaved sheet is erased without a sign-out,** if the session ends and the page is then reloaded. A session ends after 30 days, or at a change of password on another device. The examiner is only told that their last change may not have been saved. NOTES.md says that a sheet stays until it's saved, discarded or signed out of.
5. **Any chief examiner's account can join any contest, and read all its marks.** So an examiner with a second such account can read their gap while they're still marking.
6. **A stranger can make an account, and enter under a real student's name.** They hold up the release until a chief withdraws them, and are still sent the winners' names afterward.
7. **A contest can be stuck for good once its true mark is set.** If none of those who marked the demonstration can examine, nobody can replace them, and the stations can't open.
8. **Students who share a prize learn each other's average** at that station, though a student "never sees another student's" mark.

## 2027-01-08, again, at 49388d1
This looked where the review above didn't. There's one new bug, a small one, in how the podium is drawn. I found no wrong saved mark, place or prize, and no leak. The code hasn't changed since that review, so its bug is still open.

### What I tried
- **Upgrades, on built servers.** Three earlier versions each saved contests and were then replaced, with sheets and a station's form still open in Chromium. Released results kept their marks and places, an old page saved its mark and tick, and an out-of-date form was refused. After a release with prizes, no earlier version would start on the folder, and today's still did.
- **Mail and accounts.** A relay that was down through a restart, slow, or refusing some addresses among good ones; 300 invitations in a row; odd addresses; and an ADMIN_EMAIL that was already taken.
- **A college-sized contest in Chromium.** It had 60 students with ordinary names, 8 stations and 3 examiners per performance. I tried sorting, searching, double clicks, and 13 screens at widths from 320 to 1,920 px. A second contest had a panel of 60.
- **The mark sheet.** Jumping through the history between two of one student's sheets; a closed tab; a retake while the tab was hidden; a release while it was open; marks typed in four languages; a full disk and a full device; and Back after a sign-out.
- **A chief's decisions.** A confirmation that's left open while the contest moves on; two true marks at once; a tick that arrives during a strike-out; and postings and retakes whose requests or replies are late, lost or repeated.

I couldn't try `stet deploy docker`, the backup that it writes, or the verifying in `stet release --verify`, since their tools aren't installed here.

### Bug
**1. The podium splits a winner's number in two if their name needs a second line.** The saved number and the page's text are right, so only a picture or the layout shows it.

| Input | Right answer | What's drawn |
|-|-|-|
| Student 24, "Émile Fernández de la Cruz", comes 1st. Open the released contest on a 1,366 px laptop or a 390 px phone | `#24` | `#2` beside the name, and `4` on the line below |
| Student 40, "Émile Adebayo-Williams", comes 2nd. Open it at 375 or 1,024 px | `#40` | `#4`, and `0` below it |

Chiefs, examiners and students all see it. NOTES.md says that the podium gives each student's number, since anyone may enter under any name, and #2 and #4 are other students. The prize list keeps its numbers whole. On a phone, the standings also part the `#` from its number, but I only saw that with names of about 100 characters.

### For the owner to decide
I tried each of these, and they aren't in the list above.

1. **A fourth way for a missed step not to count.** At a one-examiner station, Eve has saved 42 for Ann. She ticks a step, and presses "Strike out this mark" for a retake without saving first. The tick is on her screen, but she isn't asked "Wrong student" or "Retake". She goes back to her queue, and later gives the retake 45. Ann then has no missed step, and the log has no trace of the tick.
2. **Two examiners with the same name can't be told apart.** The Panel screen has two identical rows for "Sam Okafor", with no address or number, so a chief can post or remove the wrong one.
3. **The standings can have their totals out of sight.** With 8 stations on a 1,366 px laptop, a chief has to scroll sideways for "Raw" and "Adjusted". One student can also push their own number, and everyone's marks, off the screen, by putting 90 em spaces (U+2003) in their name.
4. **A chief isn't told that an invitation couldn't be sent.** If the relay refuses the address for good, People still says "Invited", and only the server's log says otherwise.
5. **A released contest's title can still be changed,** even by a chief examiner who only joins it afterward. Its marks, places and prizes can't.
