# Where the Booster Seat Is

A school carpool plan that follows booster seats from car to car, and finds the ride where a child would be without one.

The organizer lists the homes, children and boosters, and says where each booster starts a week. Parents plan the rides that they drive, and say where each booster is left. Everyone sees which rides are ready and a map of each booster's week, and each driver gets a list of what to pick up and leave. The editor shows which later rides a change would leave short. If it's saved anyway, they're flagged and their drivers are emailed the reason that the ride's page gives.

No email names a home. Each withholds the name of a booster, a car or a parent if that has any word of a listed child's name, or two words in a row of a listed address. In Chinese, Japanese and Korean, any two characters in a row count as a word. The rule only goes by spelling, and by the lists as they are at the change. So it misses a nickname, another spelling or script, a single character of a longer name, and a child or an address that isn't listed. It also withholds too much: Tom Smith-Jones is just "Tom" if Ben Smith-Jones is listed, and Ben van Dijk rules out "White van". It doesn't look at the email's own words, such as "May" in a date or "The green booster".

Between rides, any parent can plan a *handover*, which carries one booster from one spot to another, or record a *sighting*, which says where a booster is right now or that it's missing. The app doesn't know whether a handover was really made. Once its time has come it counts as done and can't be canceled, even if its parent forgot it, until someone puts that right with a sighting.

A booster that starts a week "Out of use" stays so until the organizer gives it another start, and a sighting of it is refused. One that's missing stays so until someone says where it is, unless a start of "Out of use" replaces that. After an upgrade from a release without those two rules, they count from that week's Monday.

A ride has a warning if a child's stop isn't where they live, or its driver no longer drives its car. The week names the children who have no ride, and the organizers are emailed when one is canceled. The app doesn't know who is expected to ride on which day. So it names every listed child without a ride, even one who walks or stays at home, and says that nobody has a ride on a holiday.

    ADMIN_EMAIL=you@example.com ADMIN_PASSWORD=… stet run --watch

Open http://127.0.0.1:8081 and sign in with those, as the organizer. The first screen says what to set up. Invite the other parents, or let them in once they've joined. `stet run` prints each email instead of sending it. Organizers can promote parents, and demote or remove each other. The tests and `--watch` need Node 22.15 or later.

NOTES.md has the rules.

## What's proved, and what's tested
`stet prove --thorough` proves what follows. It trusts the store to keep the data and to run the rules on every change. It says nothing of a call that panics, which saves nothing. The proofs are about the plan, so a booster is only really there if people did what the plan says.

A booster's *start* is where the organizer says that it begins a week. A ride gets *shorter* when more of its children are without a booster.

**Who may change what.** These hold for every change, including any kind that's added later:
- Only an organizer lets someone in or removes them, or changes the school, the homes, the children, the boosters or their starts.
- A booster's removal or a sighting is never backdated or undone. Its time only moves if the school's clock is set back past it.
- A sighting is in its parent's own name.
- The week from which "Out of use" and "missing" hold is set once, and is the week of that change. With no sighting saved yet, they may hold for every week instead.
- Parents plan and cancel only their own handovers, except that an organizer cancels those of someone who has left. That's only before a handover's time, and none is ever edited.
- Only its drivers or an organizer change a car.
- Drivers edit only their own rides, except that an organizer cancels those of someone who has left. A ride is only planned, moved to another day or given another car if its driver drives that car.
- No ride is planned for a day that has passed, and no ride or start in a week that's over changes. That goes by the school's time zone as it's set at the time, so changing the zone can reopen a week.
- No child, driver or car is put on two rides at once, and no child on two rides the same way in a day.
- A ride only names what has been listed, and what's removed from the lists is only marked, and never deleted.

Those are checked on every save too. The last two are also checked of the rows that a new release starts with, which no proof covers.

**Flags,** also for every change:
- After a change to the rides, the handovers, the sightings, the starts, the removals, the children or the time zone, and after an upgrade, each ride in this week or a later one has a flag just if it's short. A canceled ride has none.
- If a ride gets shorter, its flag names whoever made the change. Otherwise the flag keeps the name and the cause that it had.
- A new flag only blames a ride if no other ride, and no handover, changed with it.
- Nobody can set or clear a flag by hand, and a week that's over keeps its flags.
- A ride is picked for an email just when someone other than its driver has left it shorter, and it isn't over. The reason is worked out from where the boosters are just after that change. Writing and sending the email are only tested.

**Who needs a booster.** A change to that counts for this week and every later one, and never for a week that's over.

**From ride to ride:**
- Each ride and each handover finds the boosters where the earlier starts, handovers, rides and sightings have left them. Those count in order of time. In a tie, starts come first, then handovers, rides and sightings, and two of a kind go by their ids.
- A handover moves its booster to its second spot just if that's at the first and isn't out on a ride. Otherwise it misses, and it never moves any other.
- A sighting puts its booster where it says, unless that's out of use. If the booster is out on a ride, that counts from the ride's end, in place of where the driver leaves it.
- No child is given a booster that's missing or out of use. From the week of the upgrade on, no sighting or ride brings back one that's out of use, and no start or ride puts a missing one anywhere. That no handover can be planned from either is only tested.
- Whatever a change does to the handovers and the sightings, a ride that has begun finds every booster just where it would have without that.
- No ride that leaves after a booster's removal finds it. One that had begun finds every booster just where it would have without that removal.
- The server traces just what's saved. A screen gets a summary of the earlier weeks, which makes no difference to where a ride finds a booster.
- A booster is never aboard two rides at once, provided that each ends after it leaves, which is checked on every save.
- Given the rides before and after a change, the editor's warning has just those that get shorter.

**Of one ride,** given where the boosters are as it starts:
- It's ready just when each child who needs a booster has been given a separate one. That booster isn't out on another ride, and is already in the car, or was chosen and is waiting at that child's pickup or at an earlier stop.
- No child is left without while a booster that they could have used goes empty.
- A booster is aboard just if the driver's list has it. That's each one that the ride finds, except one that's already where it's to be left and has no child in it.
- A booster that's aboard ends where its driver said. No other that's in use moves or counts as on the road, and none appears or vanishes.
- The driver's list never has a booster left before the stop where its child gets out.

**Warnings.** Given the lists and the time, a ride that hasn't ended has one for just the children whose stop isn't their home, and for its car just if its driver doesn't drive it. One that has ended has none. Looking a child or a car up in the lists is only tested.

**Someone who hasn't been let in** gets the same refusal, whatever the plan holds, from the thirteen calls about the plan that a parent may use. src/privacy.stet lists them by hand, so a new call is only covered by the access test until it's added there.

**The rest is only tested:**
- Working out the school's date and time, which the rules about the past, the flags and the email all go by.
- That the stops are in the driver's order, reading a driver's choices from their plan, and seating as many children as possible. Generated weeks of rides are compared with a model that drives each one by the clock and tries every seating. Only for a booster that's already where it's to be left, the model asks the real driver's list whether it's picked up.
- That a valid plan is accepted and saved as it was given, that removing a booster records its removal, and that each driver's email is sent and lists the right rides. src/weeks.tests plays several weeks on the server and on that model, with edits, handovers, sightings, removed boosters and changes of time zone.
- That an email's reason is what the ride's page said, even if the email has to wait. Both use the sentences in share/reasons.stet, and src/weeks.tests compares each email with the page. Which names the emails withhold is tested in src/private_words.tests and src/mail_wording.tests.
- That a valid handover or sighting is accepted, and one for a removed booster or an unlisted spot is refused, as is a sighting of a booster that's out of use. That the summary of earlier weeks makes no difference to a handover, and who is emailed when one is made to miss. src/weeks.tests covers most of those too.
- That a week that's over goes on showing the same rides as ready, with the same seating, and that a removal leaves a begun ride as ready as it was. The proofs above cover what those are worked out from, and src/weeks.tests compares the results.
- Who is emailed about a warning or a canceled ride, and who the week says has no ride. src/changes.tests makes any changes, and works those out from the plan before and after each. It also checks that no email names a child or a home, with every parent named after a child.
- That the first start makes the upgrade, that the weeks before it stay as they were, and that it withholds names in the emails that were left waiting. src/upgrade.tests stands in for the earlier release with this one's code, not yet upgraded.
- The rest of what a flag says about its cause, and that a driver's list has each booster picked up in time and left in the right place.
- Which weeks a screen is sent, and where it shows a booster at a given moment.
- When a child, a home or a car may be removed, that a parent who is removed keeps the rides that they've begun and loses the handovers that are still to come, that a new time zone moves sightings back, that names differ, and the limit of 26 weeks.
- That a visitor is refused, that a parent is refused the organizer's queries, and that only an organizer gives a role or sees an email address.
- Everything on the page, including which booster a form starts with, which rides it gives to the editor's warning, and which it says would become ready.

`stet test --thorough --scripts` runs the tests, and sends 26 weeks of rides and handovers through the built server.

## Finding your way
- share/ has the rules about boosters, which the server and the page both run. Start with trip.stet, handover.stet and sighting.stet, and then tracing.stet. history.stet says what tracing is proved to do, and share/proofs/ has the lemmas.
- src/ is the server. state.stet has the data, rules.stet what every change has to pass, and access.stet who may see what. flags.stet, needs.stet and news.stet run at the end of every change. alerts.stet writes the emails, and mail_wording.stet says what they may call things. upgrade.stet runs at the first start.
- site/ is the page, which starts in site/src/app.stet.

Of Stet's parts, the page uses the look, data_table, sortable, dialog, menus, toasts, avatar and icons. It leaves out two that might fit. Children and a car's drivers are ticked, and not picked with combobox's MultiSelect, since there are few and it helps to see who else is free. The week and the map don't use data_table, since they're a calendar and a drawing, with no rows to sort.

## Putting it online
Stet's pages are experimental, and `stet doc KNOWN.pages` lists their known bugs.

Back up before you upgrade from an earlier release, which can't open the data once this one has started.

For a hosting service, run `stet release --verify --target x86_64-linux-gnu` and then `stet deploy docker`, which adds a Dockerfile and out/backup. Ship everything in out/, and give it these settings. `stet doc DEPLOY BACKUPS` has the rest.
- HOST=0.0.0.0 serves other machines, and PORT is 8080 by default. HOSTS lists the names that people call it by, separated by commas, such as notes.example.com or a router's nas.lan or nas.fritz.box. The server refuses any other, apart from an address or a local name such as localhost.
- STET_BEHIND_PROXY=https says that a proxy in front of it handles TLS. With no proxy, as on a local network, set it to `none`. Passwords and cookies then travel unencrypted.
- DATA is the folder that it saves in, which has to be on a disk that lasts. After the first start, set DATA_THERE=1, so that it won't start empty if that disk is missing. Back it up with `out/backup --from FOLDER --to NEW_FOLDER`, and never with cp.
- ADMIN_EMAIL and ADMIN_PASSWORD add an organizer. Use an address that's yours, since its mail can reset the password. If no organizer can sign in, a new address adds another.
- SMTP is the mail relay's HOST:PORT, and SMTP_LOGIN is user:password@HOST if it needs a login. MAIL_FROM is the sender's address, and SITE_URL is where a mail's links lead.
