# Where the Booster Seat Is

A school carpool plan that follows booster seats from car to car, and finds the ride where a child would be without one.

It's for parents who share a school run, and the boosters with it. The organizer lists the homes, the children and the boosters, and gives each booster a *start*, which says where it begins a week. Parents plan the rides that they drive, and say where each booster is left. Everyone sees which rides are ready and a map of each booster's week, and each driver gets a list of what to pick up and leave.

A ride is *short* if a child on it would be without a booster. The editor shows which later rides a change would leave short. If it's saved anyway, they're flagged, and their drivers are emailed the reason.

Between rides, any parent can plan a *handover*, which carries one booster from one spot to another. They can also record a *sighting*, which says where a booster is right now, or that it's missing. A missing booster stays so until someone says where it is, or the organizer starts it "Out of use". That lasts until they give it another start.

The app also names the children who have no ride. It warns if a child's stop isn't where they live, or if a ride's driver no longer drives its car.

## Trying it
You need Stet, and Node 22.15 or later. Run this from the top of the project:

    ADMIN_EMAIL=you@example.com ADMIN_PASSWORD=try-the-carpool stet run --watch

1. Open http://127.0.0.1:8081, and sign in with that address and password. You're the organizer.
2. Go to **Families**. Add a home called Shah home, add a child called Ada to it, and add a car called Green Subaru.
3. Go to **Boosters**, and add one called Red Graco that starts **At Shah home**.
4. Go to **Week**, and press the arrow for next week. Press **I'll drive** for Tuesday's ride to school, tick Ada and then Red Graco, and save. The ride is **Ready**, and your list says to leave Red Graco at School.
5. Plan that Tuesday's ride from school in the same way. It's **Ready** too.
6. Open the morning's ride from that week, and press **Change**. Choose **Leave at Shah home** for Red Graco. The editor says "This would leave 1 other ride short". Save anyway.
7. Open the afternoon's ride, which is now **Short**. It says "Red Graco is collected too late, at Shah home."
8. Press **Plan a handover**. The form offers to take Red Graco from Shah home to School, so set the time to noon and save. The ride is **Ready** again.

In a real carpool, first set the school's time zone under **Families**. Then invite the other parents under **People**, or let them in once they've joined. Organizers can promote parents, and demote or remove each other. `stet run` saves in data/, and prints each email instead of sending it. NOTES.md has the detailed rules.

## Limits
**The app only knows the plan.**
- A booster is only really there if people did what the plan says. Once a handover's time has come, it counts as done and can't be canceled, even if its parent forgot it. A sighting puts that right.
- A sighting during a ride that has the booster replaces where that ride leaves it, though the driver's list doesn't change. It counts from the ride's end.
- Copying a week can add a ride for earlier today that nobody drove, which moves its boosters.
- The app doesn't know who is expected to ride on which day. So it names every listed child without a ride, even one who walks, and says that nobody has a ride on a holiday.

**Planning has some rough edges.**
- One server is one carpool, and it plans up to 26 weeks ahead.
- A new ride's form is wiped at the school's midnight.
- The suggested handover is at the very minute that the ride starts.
- A new booster may take a removed one's name, and a home may take the school's.
- Saving a time zone further west and putting it back leaves a recent sighting or removal backdated. An earlier ride or start can then overrule the sighting, and a finished ride can lose its removed booster.
- In early releases, a sighting could bring a booster back from "Out of use". If that happened before the week of the upgrade, the booster needs that start again.

**The emails don't cover everything.**
- Nobody is emailed when a ride is canceled after it has begun, or when a child loses a ride that's edited.
- An email withholds any name that gives away a listed child or address, but only by its spelling. So it misses a nickname, another spelling or script, a single character of a longer name, and whatever isn't listed. It doesn't look at its own words, such as "May" in a date or "The green booster".
- It can also withhold too much. Tom Smith-Jones is just "Tom" if Ben Smith-Jones is listed, and Ben van Dijk rules out "White van".

## What's proved, and what's tested
`stet prove --thorough` proves the following. It trusts the store to keep the data and to run the rules on every change, and says nothing of a call that panics, which saves nothing.
- **Ready means that no child goes without.** Given where the boosters are, a ride is ready just when each child who needs one has been given a separate one that's there in time. None is left without while a booster that they could use is empty, and the driver's list never has a booster left before its child gets out.
- **Boosters follow the saved plan.** Each ride finds them where the earlier starts, handovers, rides and sightings left them. None is aboard two rides at once, and no child is given one that's missing, out of use or already removed. A later removal, sighting or handover doesn't change where a ride that has begun finds them.
- **Flags follow every change to the plan.** Afterward, a ride in this week or a later one is flagged just if it's short. It's picked for an email just when someone other than its driver has left more of its children without a booster, and it isn't over.
- **Every change is by someone who may make it.** Only an organizer lets people in, or changes the homes, the children, the boosters or their starts. Parents change only their own cars, rides and handovers, though an organizer may change any car, and cancel the rides and handovers of someone who has left.
- **No change double-books or rewrites a past week.** None puts a child, a driver or a car on two rides at once. While a week is over, its rides, starts, flags and who needed a booster stay as they were.
- **Someone who hasn't been let in gets the same refusal,** whatever the plan holds, from the thirteen calls that src/privacy.stet lists.

The claims in the code have the details. Take anything else as only tested, by `stet test --thorough --scripts`:
- Everything on the page is only tested, including the example above and which rides the editor warns of.
- So are writing and sending the emails, which names they withhold, and who gets those that aren't about a short ride.
- So is working out the school's date and time, which the proved rules go by.
- Only tests show that a valid change is accepted and saved as it was given, and cover the other refusals and rules of access.
- Only tests show that a driver's choices and stops are read rightly from their plan, that as many children as possible are seated, and that the list has each booster picked up in time and left in the right place.
- Only tests show that a week that's over keeps the same rides ready, and that an earlier release's data is upgraded. They stand in for that release with this one's code, not yet upgraded.

The tests compare generated weeks with a slow model that drives each ride by the clock. It only asks the real code whether a booster that's already where it's to be left is picked up. A script also sends 26 weeks of rides and handovers through the built server.

## Finding your way
- share/ has the rules about boosters, which the server and the page both run. Start with trip.stet, handover.stet and sighting.stet, and then tracing.stet. history.stet says what tracing is proved to do, and share/proofs/ has the lemmas. moves.stet and what_if.stet only serve the screens.
- src/ is the server. state.stet has the data, rules.stet what every change has to pass, and access.stet who may see what. flags.stet, needs.stet and news.stet run at the end of every change. alerts.stet writes the emails, and mail_wording.stet says what they may call things. upgrade.stet runs at the first start. carpool.tests has the helpers that the tests share.
- site/ is the page, which starts in site/src/app.stet.

Of Stet's parts, the page uses the look, data_table, sortable, dialog, menus, toasts, avatar and icons. It leaves out two that might fit. Children and a car's drivers are ticked, and not picked with combobox's MultiSelect, since there are few and it helps to see who else is free. The week and the map don't use data_table, since they're a calendar and a drawing, with no rows to sort.

## Putting it online
Stet's pages are experimental, and `stet doc KNOWN.pages` lists their known bugs.

Back up before you upgrade from an earlier release, which may not be able to open the data once this one has started.

For a hosting service, run `stet release --verify --target x86_64-linux-gnu` and then `stet deploy docker`, which adds a Dockerfile and out/backup. Ship everything in out/, and give it these settings. `stet doc DEPLOY BACKUPS` has the rest.
- HOST=0.0.0.0 serves other machines, and PORT is 8080 by default. HOSTS lists the names that people call it by, separated by commas, such as notes.example.com or a router's nas.lan or nas.fritz.box. The server refuses any other, apart from an address or a local name such as localhost.
- STET_BEHIND_PROXY=https says that a proxy in front of it handles TLS. With no proxy, as on a local network, set it to `none`. Passwords and cookies then travel unencrypted.
- DATA is the folder that it saves in, which has to be on a disk that lasts. After the first start, set DATA_THERE=1, so that it won't start empty if that disk is missing. Back it up with `out/backup --from FOLDER --to NEW_FOLDER`, and never with cp.
- ADMIN_EMAIL and ADMIN_PASSWORD add an organizer. Use an address that's yours, since its mail can reset the password. If no organizer can sign in, a new address adds another.
- SMTP is the mail relay's HOST:PORT, and SMTP_LOGIN is user:password@HOST if it needs a login. MAIL_FROM is the sender's address, and SITE_URL is where a mail's links lead.
