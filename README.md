# Nursing Skills Contest

A web app for a nursing college's practical skills contest, which corrects for strict and generous examiners.

1. The **chief examiner** sets up the stations, with their safety steps and their number of examiners per performance, and posts examiners at them. **Students** enter.
2. Every **examiner** marks one staged demonstration, once, and then the chief sets its true mark. The difference is that examiner's gap.
3. At the stations, one to five examiners each enter a mark for a student, and tick any missed safety step. The chief follows the standings live, with each mark adjusted by its examiner's gap, and then averaged.
4. The chief releases the results. Each student sees their raw and adjusted marks, their feedback and their place, and each examiner sees their gap. Everyone in the contest sees the first three places, and the best student at each station.

NOTES.md has the rules.

## Starting it

    ADMIN_EMAIL=you@example.com ADMIN_PASSWORD='a long password' stet run --watch

Open http://127.0.0.1:8081, and sign in with those as the first chief examiner. Invite examiners from People. Students can create their own accounts, and `stet run` prints the mail that it would send. The server also starts with no settings, but then has no chief. Any chief examiner can demote or disable another.

To check it, run `stet prove --thorough` and `stet test --thorough --scripts`. The tests need Node 22.15 or later, and Chromium.

## What's proved
The proofs are about the server, and nothing on the page is proved. They take the word of Stet's libraries for who is signed in, how rows are kept, and how a reply is sent.

A contest's *panel* is its examiners. Its *chiefs* are the chief examiner who started it and any others who have joined it. Any chief examiner with no other part in it can join, at any time. A *performance* is one student's turn at one station. It's *complete* when it has its station's number of marks, or has at least one and a chief has accepted it. A *kept step* is a safety step that was missed before a retake, and still counts.

### What can be saved (src/rules.stet)
Setting up:
- A contest only moves forward, and its chiefs never take another part in it.
- No change gives two of its students the same number.
- Neither the demonstration nor the stations open unless each station has its number of posted examiners, whose accounts are enabled and still have the role. They may be moved or lose the role afterward.
- The maximum is fixed once the demonstration opens, and no mark is saved above it.

The demonstration:
- Each examiner enters their own demonstration mark, which is never changed or removed.
- Only a chief sets the true mark, during the demonstration and once the whole panel has marked. It isn't first set for an empty panel.
- Once the true mark is set, nobody who hasn't marked joins the panel. Once it's set and the panel has marked, the demonstration is over for good, and nobody else marks it.
- The stations don't open until then. Opening them fixes the stations, their numbers of examiners, the panel, the entries, and the students' and examiners' names. A chief can still move examiners between stations, and withdraw or reinstate a student.

The stations:
- A mark is for a competing student, has only its station's safety steps, and comes from an examiner who is posted there and has marked the demonstration.
- A performance gets no more marks than its station takes, and at most one from each examiner.
- An examiner can correct or strike out only their own mark, and only while posted there. A chief can strike one out, and nobody else can touch it.
- Where one examiner marks, a mark is only struck out as "Wrong student" or "Retake". Where several do, a strike-out removes just one mark, an examiner's own ticked mark only goes as "Wrong student", and only a chief orders a retake, which removes them all.
- Each logged retake, of either kind, begins a new attempt with no marks, and nothing else begins one. Where one examiner marks, that no mark is left is checked on every call.
- A retake keeps all the missed steps of the marks that it removes, and nothing else keeps one. So a tick that was corrected away or struck out before the retake isn't kept. A kept step stays until a chief clears it, before the release.
- Only a chief accepts a performance, and only if it has a mark. A strike-out or a retake cancels that.
- Each correction of a station mark, strike-out, retake, acceptance and clearing is logged, and nothing else is. The entry has the right student, station, author and time, and never changes. It also has the marks and whose they were, the number of marks accepted, or the steps cleared.

The release:
- It waits until every competing student's performance is complete at every station.
- Afterward no mark, place, prize, number or student's name changes. No prize is saved before the release, or added after it.

These rules are about each new change, and not about what an earlier version saved. They also don't say that a fair request is accepted. That's proved for a demonstration mark, and only tested for the rest.

### From a mark to a result (src/fairness.stet, and the code that it checks)
- The true mark, a demonstration mark and a station mark are each saved as they were sent, with every ticked step.
- After a retake at any station, a sheet that says it's for an earlier attempt is refused. That the page says the right attempt is only tested.
- The standings list each student once, with just their own saved marks and kept steps.
- An adjusted mark is the raw mark less its examiner's gap, stopped at zero and at the maximum.
- A complete performance has the exact averages of its raw and of its adjusted marks. Any other has none.
- A student has a place if they're competing and complete at every station, and not otherwise. It's one more than the number who are ahead of them, so ties go 1, 2, 2, 4.
- Anyone with a kept step, or a missed step on any one examiner's saved mark, is placed below everyone with neither. Otherwise the higher exact total of adjusted averages is ahead.
- Each station has one prize, for the highest exact adjusted average there, and a tie shares it. A withdrawn student wins nothing. Nor does one who missed a step at any station, unless every competing student missed one.
- The release saves each student's marks, averages, kept steps and place as their result. It also saves the prizes, and everyone in the first three places.
- A student who then asks for the results gets their own, with the first three places and the prizes. Those have the right stations, names and numbers, and say which prizes are the student's.
- Every saved mark has a gap to adjust it by, so adjusting one can't panic. Other panics aren't ruled out.

These are only tested: the order of the standings, of the prizes and of a prize's winners; that each winner is listed once; the places by raw marks; the flags; and that the other screens use the fixed names.

### Who can read what (src/access.stet and src/privacy.stet)
- Someone counts as a contest's chief or examiner only while they have that part in it, and their account still has the role.
- A chief can read the true mark and the panel's demonstration marks only once the demonstration is over. An examiner can read the true mark only if they've marked it and the results are released.
- Only its examiner or a chief can read a station mark, and only a chief can read kept steps. A student gets a copy of theirs in their result, which only they can read, and only after the release.
- The results have no prize before the release. It's only tested that no other reply has one, and that someone outside the contest can't get the prizes afterward.
- The 13 queries that privacy.stet lists give no hint of a secret in that contest. Their replies and refusals stay the same if you change a true mark, a demonstration mark, a station mark with its ticks and feedback, or a kept step that the asker may not know. That includes a colleague's mark for the same performance.
- Two of those queries have a weaker proof. Of the station marks in an examiner's list of queues, it's only proved that each sheet shown is their own. Of a chief's standings, it's only proved that they have no marks until the demonstration is over.

Who can read a mark, a kept step or a result is proved of the few functions that can open one. Other code could still pass on what it has read, and only the 13 queries are proved not to. For a chief's checklist and list of students, that proof is of the functions that build the reply. Leaks by a reply to a change, the lists of contests and people, a query about another contest, or the copies of marks in results and the log are left to the tests.

## What's checked as it runs
- Every change is checked against "What can be saved" as well, apart from each station's having its examiners, the demonstration's staying over, and students' numbers. It's also checked that only a chief examiner sets someone else's name, which isn't proved.
- The server doesn't start on another version's rows if a mark there has no gap.

## What's only tested
- Fair requests are accepted, and generated contests come out as they do in a plain model (src/fairness.tests).
- No route's reply changes with the true mark, a colleague's demonstration mark, an unreleased mark, a colleague's sheet for the same performance, a kept step, an unreleased prize or another student's mark, even a prize winner's, for someone who shouldn't know it (src/access.tests).
- No reply to an examiner or a student has a student's email address (src/names.tests).
- That the choice and the reason for a strike-out, a retake, an acceptance or a clearing are saved as they were sent, and how the log is shown.
- That a strike-out, a retake, an acceptance, a clearing or a withdrawal is of the mark or the student that was chosen.
- That a strike-out waits for a sheet's unsaved changes, and that the queue lists unsaved sheets. The server can't see those, so both go by what's on that device.
- That typed text doesn't turn its neighbors around (src/directions.tests), or split a student's number (src/whole_numbers.tests). One gap is left: in Stet's own notice that a field changed while it was being edited, text with a stray U+2069 can still reverse the rest of the sentence.
- Screens that are out of date, people acting at once, lost replies, crashes and restarts.
- That earlier versions' contests read as before, and can be finished, and that only those that are released after the upgrade have prizes (src/upgrade.tests).
- That a student's result names no examiner, and has no flag.
- Accounts and invitations, and everything that the page shows, including the totals that it adds up, their rounding and the spreadsheet.

The app can't tell that two accounts are one person, or stop examiners from conferring. So it keeps the demonstration's marks from every account until nobody can mark any more. After that, an examiner who also has a chief's account can read their own gap before the release. Nor can it take back what an earlier version has already shown a chief.

## Reading the code
src/ is the server: start with rows.stet, performance.stet, state.stet and access.stet. site/src/ is the page, and share/ is for both. Most tests play the contest in src/cup.tests, its smaller form in src/heat.tests, the one with several examiners in src/jury.tests, or the one for prizes in src/gala.tests.

The page uses Stet's look, data table, dialogs, menus, toasts, tabs and MultiSelect. A contest's sections are links and not the tabs widget, since each has its own address. An examiner's queue is a list of large links and not a data table, since it's for one tap on a phone. The prizes are cards like the podium's, and not a data table, since there's nothing to sort or compare.

## Putting it online
Stet's pages are experimental, and `stet doc KNOWN.pages` lists their known bugs.

For a hosting service, run `stet release --verify --target x86_64-linux-gnu` and then `stet deploy docker`, which adds a Dockerfile and out/backup. Ship everything in out/, and give it these settings. `stet doc DEPLOY BACKUPS` has the rest.
- HOST=0.0.0.0 serves other machines, and PORT is 8080 by default. HOSTS lists the names that people call it by, separated by commas, such as notes.example.com or a router's nas.lan or nas.fritz.box. The server refuses any other, apart from an address or a local name such as localhost.
- STET_BEHIND_PROXY=https says that a proxy in front of it handles TLS. With no proxy, as on a local network, set it to `none`. Passwords and cookies then travel unencrypted.
- DATA is the folder that it saves in, which has to be on a disk that lasts. After the first start, set DATA_THERE=1, so that it won't start empty if that disk is missing. Back it up with `out/backup --from FOLDER --to NEW_FOLDER`, and never with cp. Do that before an upgrade. A version with one examiner per performance can't open the folder afterward, and one without prizes can't once a contest has been released with them.
- ADMIN_EMAIL and ADMIN_PASSWORD add a chief examiner. Use an address that's yours, since its mail can reset the password. If no chief can sign in, a new address adds another.
- SMTP is the mail relay's HOST:PORT, and SMTP_LOGIN is user:password@HOST if it needs a login. MAIL_FROM is the sender's address, and SITE_URL is where a mail's links lead.
