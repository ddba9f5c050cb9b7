# Nursing Skills Contest

This is a web app for a nursing college's practical skills contest. Some examiners are strict and some are generous, so a student's raw mark depends on who happened to examine them. The app corrects for that by having every examiner mark the same demonstration first. The difference between an examiner's mark and the true one is their *gap*, which is then taken off each mark that they give.

Safety comes before points, so a student who misses a safety step ranks below everyone who missed none.

## How a contest runs
A contest has *chiefs* who run it, a *panel* of examiners, and students. Its chiefs are the chief examiner who started it and any others who have joined it. It goes through four stages, and a checklist on its Overview tells a chief what has to be done before the next.

1. **Preparing.** A chief adds the stations, each with its safety steps and its number of examiners, and posts examiners at them. Students enter themselves, or a chief enters them.
2. **The demonstration.** Every examiner marks one staged demonstration, once. A chief then sets its true mark.
3. **The stations.** A *performance* is one student's turn at one station. Each of its examiners enters a mark, and ticks any safety step that was missed. The app adjusts each mark and averages them, and a chief follows the standings as they change.
4. **The results.** A chief releases them once every competing student's performances are complete. Each student then sees their raw and adjusted marks, their feedback and their place, and each examiner sees their gap. Everyone in the contest sees the first three places, and the best student at each station.

Things go wrong on the day, and they can be put right until the release. An examiner does that on the student's mark sheet, and a chief by opening the student from Standings.

- An examiner can **correct** their own mark.
- They or a chief can **strike it out**, as when it was given to the wrong student.
- A student can have a **retake**. A safety step that they had missed still counts against them, as a *kept step*, unless a chief clears it.
- A performance is *complete* when it has its station's number of marks. If an examiner is called away, a chief can **accept** it with fewer.
- Under Students, a chief can **withdraw** someone, who then can't be marked and has no place.

The Standings screen has a log of the corrections, and downloads as a spreadsheet. NOTES.md has all the rules.

## A small contest to try
Start the server from this folder. The first build takes a few minutes, and it then prints `ready 8080`. It saves in data/, which mustn't be left from an earlier try.

    ADMIN_EMAIL=chief@example.com ADMIN_PASSWORD='a long password' stet run

Open http://127.0.0.1:8080, and sign in with that address and password. You'll play six people, so choose "Sign out" from the menu at the top right whenever it's someone else's turn.

1. **Invite everyone.** Under People, press "Invite someone" for each of these.

   | Name | Email | Role |
   |-|-|-|
   | Eve | eve@example.com | Examiner |
   | Sam | sam@example.com | Examiner |
   | Ann | ann@example.com | Student |
   | Bo | bo@example.com | Student |
   | Cy | cy@example.com | Student |

   The server prints each invitation in the terminal, and doesn't mail it. Open each one's link, and set a password.
2. **Prepare the contest,** as the chief. Under Contests, press "New contest", and give it the title Spring Cup, any date and a maximum mark of 100.
   - Under Stations, add one called Injection, with the safety step "Checks identity" and 1 examiner per performance.
   - Under Panel, add Eve and Sam, and tick Injection for both.
   - Under Students, enter Ann, Bo and Cy.
   - Under Overview, press "Open the demonstration".
3. **Mark the demonstration.** As Eve, open the contest and enter 74. As Sam, enter 60.
4. **Set the true mark.** As the chief, save 70 under Demonstration, which shows that Eve is generous by 4 and Sam is strict by 10. Under Overview, press "Open the stations".
5. **Mark the students.** As Eve, open the contest and then Injection. Give Ann 80, and give Cy 95 with "Checks identity" ticked. As Sam, give Bo 72.
6. **Release the results.** As the chief, press "Release the results" under Overview. Standings has these marks.

   | Place | Student | Safety | Raw | Adjusted |
   |-|-|-|-|-|
   | 1 | Bo | Safe | 72 | 82 |
   | 2 | Ann | Safe | 80 | 76 |
   | 3 | Cy | Missed 1 | 95 | 91 |

Bo beats Ann because his examiner was the strict one, and Cy comes last because of the missed step. Sign in as Ann and open the contest, and it says "You came 2nd of 3", with her raw 80 and her adjusted 76.

## Limits
- Marks are whole numbers. The demonstration and every station of a contest have the same maximum, which is from 1 to 1,000.
- A performance takes from one to five examiners.
- Anyone can create a student's account. Examiners and chief examiners have to be invited or promoted, and any chief examiner can demote or disable another.
- Any chief examiner with no other part in a contest can join it as a chief, at any time.
- The app can't tell that two accounts are one person, or stop examiners from conferring. So it keeps the demonstration's marks from every account until nobody can mark any more. After that, an examiner who also has a chief's account can read their own gap before the release. Nor can it take back what an earlier version has already shown a chief.
- The server can't see a sheet that hasn't been saved, so the warnings about one only appear on its own device.
- Typed text is kept from turning its neighbors around, with one gap. In Stet's own notice that a field changed while it was being edited, text with a stray U+2069 can still reverse the rest of the sentence.

## What's proved
Stet's prover has shown that what follows holds for every input. The proofs are about the server, and nothing on the page is proved. They take the word of Stet's libraries for who is signed in, how rows are kept, and how a reply is sent.

### What can be saved
No request can break these rules, which are in src/rules.stet. They're about each new change, and not about what an earlier version saved. They also don't say that a fair request is accepted. That's proved for a demonstration mark, and only tested for the rest.

**Setting up.** A contest only moves forward, and its chiefs never take another part in it. No change gives two of its students the same number. Neither the demonstration nor the stations open unless each station has its number of posted examiners, whose accounts are enabled and still have the role at that moment. The maximum is fixed once the demonstration opens, and no mark is saved above it.

**The demonstration.** Each examiner enters their own mark, which is never changed or removed. Only a chief sets the true mark, during the demonstration and once the whole panel has marked, and it isn't first set for an empty panel. After that, nobody who hasn't marked joins the panel. Once it's set and the panel has marked, the demonstration is over for good, and nobody else marks it. The stations don't open until then. Opening them fixes the stations, their numbers of examiners, the panel, the entries, and the students' and examiners' names, though a chief can still move examiners between stations, and withdraw or reinstate a student.

**Marks.** A mark is for a competing student, has only its station's safety steps, and comes from an examiner who is posted there and has marked the demonstration. A performance gets no more marks than its station takes, and at most one from each examiner. An examiner can correct or strike out only their own mark, and only while posted there. A chief can strike one out, and nobody else can touch it. Only a chief accepts a performance, and only if it has a mark. A strike-out or a retake cancels that.

**Strike-outs and retakes.** Where one examiner marks, a mark is only struck out as "Wrong student" or "Retake". Where several do, a strike-out removes just one mark, an examiner's own ticked mark only goes as "Wrong student", and only a chief orders a retake. Each logged retake, of either kind, begins a new attempt with no marks, and nothing else begins one. A retake keeps all the missed steps of the marks that it removes, and nothing else keeps one, so a tick that was corrected away or struck out earlier isn't kept. A kept step stays until a chief clears it, before the release. Where one examiner marks, that a retake takes no mark but the one struck out is checked on every call.

**The log.** Each correction of a station mark, strike-out, retake, acceptance and clearing is logged, and nothing else is. The entry has the right student, station, author and time, and never changes. It also has the marks and whose they were, the number of marks accepted, or the steps cleared.

**The release.** It waits until every competing student's performance is complete at every station. Afterward no mark, place, prize, number or student's name changes. No prize is saved before the release, or added after it.

### From a mark to a result
src/fairness.stet says what right results are, apart from the code that works them out.

**Each mark counts as it was given.** The true mark, a demonstration mark and a station mark are each saved as they were sent, with every ticked step. After a retake, a sheet that says it's for an earlier attempt is refused. The standings list each student once, with just their own saved marks and kept steps.

**The sums are right.** An adjusted mark is the raw mark less its examiner's gap, stopped at zero and at the maximum. A complete performance has the exact averages of its raw and of its adjusted marks, and any other has none. Every saved mark has a gap to adjust it by, so adjusting one can't panic, though other panics aren't ruled out.

**The places are right.** A student has a place if they're competing and complete at every station, and not otherwise. It's one more than the number who are ahead of them, so ties go 1, 2, 2, 4. Anyone with a kept step, or a missed step on any one examiner's saved mark, is placed below everyone with neither. Otherwise the higher exact total of adjusted averages is ahead.

**The prizes are right.** Each station has one prize, for the highest exact adjusted average there, and a tie shares it. A withdrawn student wins nothing. Nor does one who missed a step at any station, unless every competing student missed one.

**Each student gets their own result.** The release saves each student's marks, averages, kept steps and place, along with the prizes and everyone in the first three places. A student who then asks for the results gets their own, with the first three places and the prizes. Those have the right stations, names and numbers, and say which prizes are the student's.

### Who can read what
Someone counts as a contest's chief or examiner only while they have that part in it, and their account still has the role. A chief can read the true mark and the panel's demonstration marks only once the demonstration is over. An examiner can read the true mark only if they've marked the demonstration and the results are released. Only its examiner or a chief can read a station mark, and only a chief can read kept steps. A student gets a copy of theirs in their result, which only they can read, and only after the release. The results have no prize before the release.

That's proved of the few functions in src/access.stet that can open a mark, a kept step or a result. Other code could still pass on what it has read, and only the 13 queries in src/privacy.stet are proved not to. Their replies and refusals stay the same if you change a true mark, a demonstration mark, a station mark with its ticks and feedback, or a kept step in that contest that the asker may not know. That includes a colleague's mark for the same performance.

Four of those proofs say less. Of the station marks in an examiner's list of queues, it's only proved that each sheet shown is their own. Of a chief's standings, it's only proved that they have no marks until the demonstration is over. For a chief's checklist and list of students, the proof is of the functions that build the reply.

## What's checked as it runs
Every change is also checked against "What can be saved", apart from each station's having its examiners, the demonstration's staying over, and students' numbers. It's checked that only a chief examiner sets someone else's name, which isn't proved. The server doesn't start on another version's rows if a mark there has no gap.

## What's only tested
- **Everything that the page does** is only tested. That includes the totals that it adds up and their rounding, the spreadsheet, the log's wording, unsaved sheets, and which attempt a sheet says it's for. Tests also check that typed text doesn't turn its neighbors around, or split a student's number.
- **Fair requests are accepted,** and generated contests come out as they do in a plain model (src/fairness.tests). The order of the standings, of the prizes and of a prize's winners is only tested. So are the places by raw marks, the flags, that each winner is listed once, and that the other screens use the fixed names.
- **A correction is the one that was asked for.** A strike-out, a retake, an acceptance, a clearing or a withdrawal is of the mark or the student that was chosen, and any choice and reason are saved as they were sent.
- **The other routes keep secrets too** (src/access.tests). That covers replies to changes, the lists of contests and people, queries about another contest, and the copies of marks in results and the log. No reply changes with the true mark, a colleague's mark, an unreleased mark or prize, a kept step or another student's mark, for someone who shouldn't know it. Someone outside a contest can't get its prizes. No reply to an examiner or a student has a student's email address, and a student's result has no examiner's name and no flag.
- **Earlier versions' contests read as before,** and can be finished, and an earlier page's unsaved sheets can be saved (src/upgrade.tests).
- **Accounts and invitations** are only tested, and so are screens that are out of date, people acting at once, lost replies, crashes and restarts.

To check it all, run `stet prove --thorough` and `stet test --thorough --scripts`. The tests need Node 22.15 or later, and Chromium.

## Reading the code
The server is in src/, where rows.stet, performance.stet, state.stet and access.stet are the place to start. The page is in site/src/, and share/ is for both. AGENTS.md says where a change and its tests go.

The page uses Stet's look, data table, dialogs, menus, toasts, tabs and MultiSelect. A contest's sections are links and not the tabs widget, since each has its own address. An examiner's queue is a list of large links and not a data table, since it's for one tap on a phone. The prizes are cards like the podium's, and not a data table, since there's nothing to sort or compare.

## Putting it online
Stet's pages are experimental, and `stet doc KNOWN.pages` lists their known bugs.

For a hosting service, run `stet release --verify --target x86_64-linux-gnu` and then `stet deploy docker`, which adds a Dockerfile and out/backup. Ship everything in out/, and give it these settings. `stet doc DEPLOY BACKUPS` has the rest.
- HOST=0.0.0.0 serves other machines, and PORT is 8080 by default. HOSTS lists the names that people call it by, separated by commas, such as notes.example.com or a router's nas.lan or nas.fritz.box. The server refuses any other, apart from an address or a local name such as localhost.
- STET_BEHIND_PROXY=https says that a proxy in front of it handles TLS. With no proxy, as on a local network, set it to `none`. Passwords and cookies then travel unencrypted.
- DATA is the folder that it saves in, which has to be on a disk that lasts. After the first start, set DATA_THERE=1, so that it won't start empty if that disk is missing. Back it up with `out/backup --from FOLDER --to NEW_FOLDER`, and never with cp. Do that before an upgrade. A version with one examiner per performance can't open the folder afterward, and one without prizes can't once a contest has been released with them.
- ADMIN_EMAIL and ADMIN_PASSWORD add a chief examiner, and the server has none without them. Use an address that's yours, since its mail can reset the password. If no chief can sign in, a new address adds another.
- SMTP is the mail relay's HOST:PORT, and SMTP_LOGIN is user:password@HOST if it needs a login. MAIL_FROM is the sender's address, and SITE_URL is where a mail's links lead.
