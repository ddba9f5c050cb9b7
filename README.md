# Nursing Skills Contest

A web app for a nursing college's practical skills contest, which corrects for strict and generous examiners.

1. The **chief examiner** sets up the stations and their safety steps, and posts examiners at them. **Students** enter.
2. Every **examiner** marks one staged demonstration, once, and the chief sets its true mark. The difference is that examiner's gap.
3. At the stations, examiners enter a mark and tick any missed safety step. The chief follows the standings live, with each mark adjusted by its examiner's gap.
4. The chief releases the results. Each student sees their raw and adjusted marks, their feedback and their place.

NOTES.md has the rules, and the questions that the brief left open.

## Starting it

    ADMIN_EMAIL=you@example.com ADMIN_PASSWORD='a long password' stet run --watch

Open http://127.0.0.1:8081, and sign in with those as the first chief examiner. Invite examiners from People. Students can create their own accounts, and `stet run` prints the mail that it would send. The server also starts with no settings, but then has no chief. Any chief examiner can demote or disable another.

To check it, run `stet prove --thorough` and `stet test --thorough --scripts`. The tests need Node 22.15 or later, and Chromium.

## What's proved
Of every change that the server can save (src/rules.stet):
- A demonstration mark is entered by its own examiner, and is never changed or removed.
- Only a contest's chief sets its true mark, and only during the demonstration. A chief never takes another part in that contest.
- No mark is saved above the maximum, which is fixed once the demonstration opens.
- A station mark comes from an examiner who is posted there and has marked the demonstration. Only they can change it, and only they or a chief can strike it out. Either adds a row to a log that never changes.
- A contest only moves forward. Once its results are released, no mark or result changes.

Of the arithmetic (src/scoring.stet and src/standings.stet):
- An adjusted mark is the raw mark less the gap, and stays between zero and the maximum.
- Anyone who missed a safety step is placed below everyone who missed none. Otherwise more points place higher, and equal points share a place.

Finding each student's marks and each examiner's gap, choosing the points that are ranked, and copying the standings into students' results are only tested.

Of reading (src/access.stet):
- Apart from the store's rules, only five functions can read a saved mark. They give anyone but a chief the true mark only after that person has marked and the stations are open. They give a mark only to its examiner or a chief, and a result only to its student, after the release.

Working out who is a contest's chief for a query, and that no reply passes on a copy of a secret, are only tested.

The proofs take the word of Stet's store for how it keeps rows.

## What's only tested
- The stations wait for the true mark and every examiner. That's also checked on every change.
- The release waits for every competing student's marks, the panel and entries close when the stations open, and the log describes each correction rightly.
- No route's reply changes with the true mark, an unreleased mark or another student's mark, for someone who shouldn't know it.
- Screens that are out of date, people acting at once, lost replies, crashes and restarts.
- Accounts, and everything that the page shows.

The app can't tell that two accounts are one person, or stop examiners from conferring.

## Reading the code
src/ is the server: start with rows.stet, state.stet and access.stet. site/src/ is the page, and share/ is for both. Most tests play the contest in src/cup.tests.

The page uses Stet's look, data table, dialogs, menus, toasts, tabs and MultiSelect. A contest's sections are links and not the tabs widget, since each has its own address. An examiner's queue is a list of large links and not a data table, since it's for one tap on a phone.

## Putting it online
Stet's pages are experimental, and `stet doc KNOWN.pages` lists their known bugs.

For a hosting service, run `stet release --verify --target x86_64-linux-gnu` and then `stet deploy docker`, which adds a Dockerfile and out/backup. Ship everything in out/, and give it these settings. `stet doc DEPLOY BACKUPS` has the rest.
- HOST=0.0.0.0 serves other machines, and PORT is 8080 by default. HOSTS lists the names that people call it by, separated by commas, such as notes.example.com or a router's nas.lan or nas.fritz.box. The server refuses any other, apart from an address or a local name such as localhost.
- STET_BEHIND_PROXY=https says that a proxy in front of it handles TLS. With no proxy, as on a local network, set it to `none`. Passwords and cookies then travel unencrypted.
- DATA is the folder that it saves in, which has to be on a disk that lasts. After the first start, set DATA_THERE=1, so that it won't start empty if that disk is missing. Back it up with `out/backup --from FOLDER --to NEW_FOLDER`, and never with cp.
- ADMIN_EMAIL and ADMIN_PASSWORD add a chief examiner. Use an address that's yours, since its mail can reset the password. If no chief can sign in, a new address adds another.
- SMTP is the mail relay's HOST:PORT, and SMTP_LOGIN is user:password@HOST if it needs a login. MAIL_FROM is the sender's address, and SITE_URL is where a mail's links lead.
