# Where the Booster Seat Is

A school carpool plan that follows booster seats from car to car, and finds the ride where a child would be without one.

The organizer lists the homes, children and boosters, and says where each booster starts a week. Parents plan the rides that they drive, and say where each booster is left. Everyone sees which rides are ready and a map of each booster's week, and each driver gets a list of what to pick up and leave. The editor shows which later rides a change would leave short. If it's saved anyway, they're flagged and their drivers are emailed.

    ADMIN_EMAIL=you@example.com ADMIN_PASSWORD=… stet run --watch

Open http://127.0.0.1:8081 and sign in with those, as the organizer. The first screen says what to set up. Invite the other parents, or let them in once they've joined. `stet run` prints each email instead of sending it. Organizers can promote parents, and demote or remove each other. The tests and `--watch` need Node 22.15 or later.

NOTES.md has the rules, and the questions that the brief left open.

## What's proved, and what's tested
`stet prove --thorough` proves these for every mutation:
- Only an organizer lets someone in or removes them, or changes the school, the homes, the children, the boosters or their starts.
- Only its drivers or an organizer change a car.
- Drivers edit only their own rides, except that an organizer cancels those of someone who has left. A ride is only ever given a car that its driver drives.
- No ride is planned for a day that has passed, and no ride or start in a week that's over changes. Working out the school's date is only tested.

It proves these of one ride, given where the boosters are as it starts:
- It's ready just when each child who needs a booster has been given a separate one. That booster isn't out on another ride, and is already in the car, or was chosen and is waiting at that child's pickup or at an earlier one.
- No child is left without while a booster that they could have used goes empty.
- A booster that the ride finds ends where its driver said. No other moves, and none appears or vanishes.

These are checked on every save: that no child, driver or car is on two rides at once, that no child has two rides the same way in a day, and that a ride only names what has been listed.

The rest is only tested:
- The order of a ride's pickups, reading a driver's choices from their plan, tracing from one ride and week to the next, and seating as many children as possible. Generated days of rides are compared with a model that drives each one by the clock and tries every seating.
- That a driver's list never takes a booster from under a child.
- That just the rides that are short have flags, and who is emailed.
- That someone who hasn't been let in sees nothing. The tables are private, and reading the plan takes a `Viewer`, which is proved to be given only to someone who has been let in.
- Everything on the page.

`stet test --thorough --scripts` runs the tests, and sends 26 weeks of rides through the built server.

## Finding your way
- share/ has the rules about boosters, which the server and the page both run. Start with trip.stet, and then tracing.stet.
- src/ is the server. state.stet has the data, rules.stet what every change has to pass, and access.stet who may see what.
- site/ is the page, which starts in site/src/app.stet.

Of Stet's parts, the page uses the look, data_table, sortable, dialog, menus, toasts, avatar and icons. It leaves out two that might fit. Children and a car's drivers are ticked, and not picked with combobox's MultiSelect, since there are few and it helps to see who else is free. The week and the map don't use data_table, since they're a calendar and a drawing, with no rows to sort.

## Putting it online
Stet's pages are experimental, and `stet doc KNOWN.pages` lists their known bugs.

For a hosting service, run `stet release --verify --target x86_64-linux-gnu` and then `stet deploy docker`, which adds a Dockerfile and out/backup. Ship everything in out/, and give it these settings. `stet doc DEPLOY BACKUPS` has the rest.
- HOST=0.0.0.0 serves other machines, and PORT is 8080 by default. HOSTS lists the names that people call it by, separated by commas, such as notes.example.com or a router's nas.lan or nas.fritz.box. The server refuses any other, apart from an address or a local name such as localhost.
- STET_BEHIND_PROXY=https says that a proxy in front of it handles TLS. With no proxy, as on a local network, set it to `none`. Passwords and cookies then travel unencrypted.
- DATA is the folder that it saves in, which has to be on a disk that lasts. After the first start, set DATA_THERE=1, so that it won't start empty if that disk is missing. Back it up with `out/backup --from FOLDER --to NEW_FOLDER`, and never with cp.
- ADMIN_EMAIL and ADMIN_PASSWORD add an organizer. Use an address that's yours, since its mail can reset the password. If no organizer can sign in, a new address adds another.
- SMTP is the mail relay's HOST:PORT, and SMTP_LOGIN is user:password@HOST if it needs a login. MAIL_FROM is the sender's address, and SITE_URL is where a mail's links lead.
