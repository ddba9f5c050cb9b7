# Nursing Skills Contest

A web app for a nursing college's practical skills contest, which corrects for strict and generous examiners.

1. The **chief examiner** sets up the stations, with their safety steps and their number of examiners per performance, and posts examiners at them. **Students** enter.
2. Every **examiner** marks one staged demonstration, once, and then the chief sets its true mark. The difference is that examiner's gap.
3. At the stations, one to five examiners each enter a mark for a student, and tick any missed safety step. The chief follows the standings live, with each mark adjusted by its examiner's gap, and then averaged.
4. The chief releases the results. Each student sees their raw and adjusted marks, their feedback and their place, and each examiner sees their gap. Everyone in the contest sees the first three places, and the best student at each station.

NOTES.md has the rules, and the questions that the brief left open.

## Starting it

    ADMIN_EMAIL=you@example.com ADMIN_PASSWORD='a long password' stet run --watch

Open http://127.0.0.1:8081, and sign in with those as the first chief examiner. Invite examiners from People. Students can create their own accounts, and `stet run` prints the mail that it would send. The server also starts with no settings, but then has no chief. Any chief examiner can demote or disable another.

To check it, run `stet prove --thorough` and `stet test --thorough --scripts`. The tests need Node 22.15 or later, and Chromium.

## What's proved
The proofs are about the server's functions. They take the word of Stet's libraries for who is signed in, how rows are kept, and how a reply is sent.

### Of every change that the server can save (src/rules.stet)
- A demonstration mark is entered by its own examiner, and is never changed or removed.
- Only a contest's chief sets its true mark, and only during the demonstration, when the whole panel has marked. It isn't first set for an empty panel. A chief never takes another part in that contest.
- Once the true mark is set, nobody who hasn't marked joins the panel. Once the panel has marked too, the demonstration is over for good, and nobody else marks it.
- No change gives two of a contest's students the same number.
- Neither the demonstration nor the stations open unless each station has its number of posted examiners whose accounts are enabled and still have the role. They may be moved or lose it afterward.
- The stations don't open until the true mark is set and the whole panel has marked. From then on the stations, their numbers of examiners, the panel and the entries are fixed, except that a chief can move examiners between stations, and withdraw or reinstate a student. The names that the contest has for its students and its panel are fixed then too.
- No mark is saved above the maximum, which is fixed once the demonstration opens.
- A station mark is for a competing student, has only that station's safety steps, and comes from an examiner who is posted there and has marked the demonstration. Only they can change it, and only they or a chief can strike it out. They can do neither unless they're still posted there.
- A performance gets no more marks than its station takes, and at most one from each examiner.
- Where one examiner marks, a mark with missed steps is only struck out as "Wrong student" or "Retake". Where several do, a strike-out removes just one mark, and only a chief orders a retake, which removes them all.
- Only a chief accepts a performance, and only if it has a mark. The acceptance doesn't outlast a strike-out or a retake.
- A retake keeps all the missed steps of the marks that it removes, and nothing else adds one. A kept step stays until a chief clears it, before the release.
- Each change, strike-out, retake, acceptance and clearing is logged, with the right student, station, author and time. So are the marks and whose they were, the number of marks that were accepted, or the cleared steps. Nothing else is logged, and the log's rows never change.
- The release waits until every competing student's performance is complete at every station. That means that it has its number of marks, or has one and is accepted.
- A contest only moves forward. Once its results are released, no mark, place, prize, number or student's name changes. No prize is saved before that, or added afterward.

These don't cover rows that an earlier version saved, and don't say that a fair request is accepted. That's proved for a demonstration mark, and only tested for the rest.

### From a typed mark to a student's result (src/fairness.stet)
- The true mark, a demonstration mark and a station mark are each saved as they were sent, with every ticked step. A sheet is refused if it says that it's for another attempt than the present one. That the page says the right one is only tested.
- The standings list each student once, with just their own saved marks and kept steps.
- An adjusted mark is the raw mark less the gap of the examiner who gave it, stopped at zero and at the maximum.
- A performance has averages just if it's complete. They're the exact averages of its raw and of its adjusted marks, with one from each examiner who gave one.
- A student has a place just if they're competing and complete at every station. It's one more than the number who are ahead of them, so ties go 1, 2, 2, 4.
- Anyone who missed a safety step, on any one examiner's saved mark or before a retake, is placed below everyone who missed none. Otherwise the higher exact total of adjusted averages is ahead.
- Any change that releases a contest saves those marks and averages, those kept steps and that place in each student's report, and everyone in the first three places on the podium. A student who then asks is given their own report and that podium, with its fixed names and its numbers.
- Any change that releases a contest saves one prize for each station. Of the students who have a place, it goes to just those with the highest exact adjusted average there, leaving out anyone who missed a safety step unless they all did. So a withdrawn student wins nothing, and nor does one who missed a step at any station while another finished without missing one.
- A reply with the results has no prize before the release. After it, it has the saved prizes, with their stations' titles, their winners' fixed names and numbers, and whether the asker is a winner.
- Every saved mark has a gap to adjust it by, and on such rows adjusting a mark can't panic. Other panics aren't ruled out.

The order of the standings' rows, of the prizes and of a prize's winners, that each winner is listed once, the places by raw marks, the flags, and that the standings, the log and the other screens use the fixed names are only tested.

### Of reading (src/access.stet and src/privacy.stet)
- Someone counts as a contest's chief just if that's their saved part and their account still has that role. The same goes for an examiner.
- Apart from the store's rules, only seven functions can look inside a saved mark, and one of those just adds to kept steps and returns nothing. They give a chief the true mark and the panel's marks only once the demonstration is over. They give an examiner the true mark only if they've marked and the results are released. They give a station mark only to its examiner or a chief, kept steps only to a chief, and a result only to its student, after the release.
- The function that reads the saved prizes refuses anyone who has no part in the contest.
- None of the 13 queries that privacy.stet lists, nor its refusal, changes with that contest's true mark, a demonstration mark, a station mark with its ticks and feedback, or a kept step, for someone who may not know it. That includes an examiner who has marked the same performance. Until the demonstration is over, that includes its chiefs. There are two exceptions. Of station marks in an examiner's list of queues, it's only proved that each sheet shown is that examiner's own. Of a chief's standings, it's only proved that they have no marks until the demonstration is over.
- For a chief's checklist and list of students, the proof is of the function that the query passes the saved rows to. What a chief gets from the first is proved in two halves.

That leaves out mutations, the lists of contests and people, queries about another contest, and the copies of marks in reports and the log. Leaks by those ways are left to the tests.

## What's checked as it runs
- Every change is checked against the first list above as well, apart from each station's having its examiners, the demonstration's staying over, and students' numbers. It's also checked that only a chief examiner sets someone else's name, which isn't proved.
- The server doesn't start on another version's rows if a mark there has no gap.

## What's only tested
- Fair requests are accepted, and generated contests come out as they do in a plain model (src/fairness.tests).
- No route's reply changes with the true mark, a colleague's demonstration mark, an unreleased mark, a colleague's sheet for the same performance, a kept step, an unreleased prize or another student's mark, even a prize winner's, for someone who shouldn't know it (src/access.tests).
- No reply to an examiner or a student has a student's email address (src/names.tests).
- That the choice and the reason for a strike-out, a retake, an acceptance or a clearing are saved as they were sent, and how the log is shown.
- That a strike-out, a retake, an acceptance, a clearing or a withdrawal is of the mark or the student that was chosen.
- Screens that are out of date, unsaved mark sheets, people acting at once, lost replies, crashes and restarts.
- That earlier versions' contests read as before, and can be finished, and that only those that are released after the upgrade have prizes (src/upgrade.tests).
- That a student's result names no examiner, and has no flag.
- Accounts and invitations, and everything that the page shows, including the totals that it adds up, their rounding and the spreadsheet.

The app can't tell that two accounts are one person, or stop examiners from conferring. So it keeps the demonstration's marks from every account until nobody can mark any more. After that, an examiner who also has a chief's account can read their own gap before the release. Nor can it take back what an earlier version has already shown a chief.

## Reading the code
src/ is the server: start with rows.stet, performance.stet, state.stet and access.stet. site/src/ is the page, and share/ is for both. Most tests play the contest in src/cup.tests, its smaller form in src/heat.tests, the one with several examiners in src/jury.tests, or the one for prizes in src/gala.tests.

The page uses Stet's look, data table, dialogs, menus, toasts, tabs and MultiSelect. A contest's sections are links and not the tabs widget, since each has its own address. An examiner's queue is a list of large links and not a data table, since it's for one tap on a phone. The prizes are cards like the podium's, and not a data table, since there's nothing to sort or compare.

## Putting it online
Stet's pages are experimental, and `stet doc KNOWN.pages` lists their known bugs.

For a hosting service, run `stet release --verify --target x86_64-linux-gnu` and then `stet deploy docker`, which adds a Dockerfile and out/backup. Ship everything in out/, and give it these settings. `stet doc DEPLOY BACKUPS` has the rest.
- HOST=0.0.0.0 serves other machines, and PORT is 8080 by default. HOSTS lists the names that people call it by, separated by commas, such as notes.example.com or a router's nas.lan or nas.fritz.box. The server refuses any other, apart from an address or a local name such as localhost.
- STET_BEHIND_PROXY=https says that a proxy in front of it handles TLS. With no proxy, as on a local network, set it to `none`. Passwords and cookies then travel unencrypted.
- DATA is the folder that it saves in, which has to be on a disk that lasts. After the first start, set DATA_THERE=1, so that it won't start empty if that disk is missing. Back it up with `out/backup --from FOLDER --to NEW_FOLDER`, and never with cp. Do that before an upgrade. A version with one examiner per performance can't open the folder afterward, and one without prizes can't once a contest has been released with them.
- ADMIN_EMAIL and ADMIN_PASSWORD add a chief examiner. Use an address that's yours, since its mail can reset the password. If no chief can sign in, a new address adds another.
- SMTP is the mail relay's HOST:PORT, and SMTP_LOGIN is user:password@HOST if it needs a login. MAIL_FROM is the sender's address, and SITE_URL is where a mail's links lead.
