# Notes

## Open questions
- Should a sighting be refused for a booster whose first week is still to come, and starts "Out of use"? A start counts from its Monday, so for now the sighting is accepted, and the booster is in use until then.

## Rules that always hold

### Who may see and do what
- A visitor, or someone who has joined but hasn't been let in, sees nothing of the carpool and can change nothing in it.
- A parent sees the whole plan: the homes, children, cars, boosters and everyone's rides. Only an organizer sees email addresses.
- Only an organizer lets someone in or removes them.
- Only an organizer lists the school, the homes, the children and the boosters, and says where a booster starts a week.
- Only a car's drivers, or an organizer, can change it.
- Drivers edit only their own rides, and nobody plans a ride in someone else's name or in a car that they don't drive.
- Nobody records a handover or a sighting in another's name, or cancels another's handover except by removing that parent.

### Boosters
- A ride is ready only if each child who needs a booster has a separate one, which is already in that car, or is waiting at their pickup or at an earlier stop.
- A booster is in one place at a time. It only moves when a ride or a handover that finds it takes it, when a parent says where it is, or when the organizer says where it starts a week.
- No sighting brings back a booster that the organizer has put out of use, and no start makes a missing one count.
- A handover never moves a booster that isn't waiting at its first spot.
- A booster is only on the road with a driver whose list has it.
- A booster that's out on one ride is no use to another until the first has ended.
- Removing a booster never changes whether a ride that has begun is ready.
- No sighting, and no planning or canceling of a handover, ever changes which boosters a ride that has begun finds.
- A change flags every ride that it leaves short, in that week or a later one. The flag goes when the ride is ready again.
- A driver is never told to leave a booster while a child still needs it.

### Rides
- No child, driver or car is on two rides at once, and a child has at most one ride to school and one ride home each day.
- Nobody plans a ride for a day that has passed, and the rides and starts of a week that's over never change.
- While a week is over, nothing changes whether its rides were ready.
- A ride only names children, boosters, homes and cars that have been listed.
- A warning never changes anyone's ride. It refuses nothing, and has no bearing on Ready or on flags.

### Email
- No email names a child or an address.
- An email's reason never disagrees with what the ride's page said just after that change.
- A driver gets one email for a change, however many of their rides it leaves short.

## Other rules
- One server is one carpool. Days and times are the school's, and a week runs from Monday to Sunday.
- Changing the time zone may reopen a week, as when it's moved west early on a Monday. All of that week can then be changed, and it's flagged afresh by who needs a booster today, until it ends again.
- A booster starts a week where the rides, handovers and sightings left it, unless the organizer gives it a start for that week that counts.
- A ride that's short still moves the boosters on its list. One that it doesn't find stays where it is.
- A driver's list doesn't pick up a booster that's already where it's to be left, unless a child sits in it. That booster stays where it's waiting, free for other rides and handovers, and its card says so. That goes for every week, so an upgrade may correct whether a ride in an earlier week was ready.
- A change may leave someone else's ride short. The editor warns the driver first, and the other ride is flagged.
- The organizer can't edit someone's ride. The one exception is that removing a parent cancels the rides that they haven't begun.
- A booster that's collected before a child's pickup counts, and one that's collected at a later stop doesn't.
- A booster that's in the car counts even if the driver didn't choose it, and stays there. One that's waiting at a stop only counts if the driver chose it.
- A driver may add one stop before the first pickup, just to collect boosters. If that's the home of a child who is picked up later, the list comes back for them in their turn.
- Children are picked up and dropped off in the order that the driver chose, except that those who share a home go with the first of them.
- If two rides want the same booster, the one that leaves first gets it. If they leave together, the one that was planned first does.
- A booster can be left anywhere. If the route doesn't pass there once its child is out, the driver's list ends with an extra stop.
- A ride from earlier this week can still be corrected, as when a booster was left somewhere else.
- A ride that's corrected may keep a car that its driver no longer drives, and anything that has been removed from the lists. One that's moved to another day may not.
- A correction may put a booster in a car or a home that has been removed, as when the ride that took it out is canceled. No new ride or handover can fetch it, so it needs a sighting or a new start.
- A flag says whose change left the ride short, and which ride they changed. If they changed several at once, as by copying a week, it names none of them. It keeps saying so until the ride is ready or gets shorter, even if its booster is removed meanwhile. The ride then says that the booster is out of use.
- Copying last week's rides leaves out any that couldn't be planned by hand, and says why. It copies no handover or sighting.
- Rides can be planned up to 26 weeks ahead, and may take any number of children.
- Whatever is removed from the lists keeps its name in old rides. A child, home or car can't be removed while the plan still depends on it. A booster always can.
- A booster is out of use from the moment that it's removed. Rides that have begun by then keep it, including one that's on the road. No later ride finds it, wherever it's left, and the flags on those say that a booster was removed. One that an earlier release removed is out of use from that week's Monday.
- The boosters' screen shows a removed booster's last week up to that moment, even if it made no ride.
- If a new time zone sets the school's clock back to before a booster's removal, the removal moves back with it, so that no ride that's still to come counts on that booster.
- Someone who is let back in has the role that they had. Their canceled rides stay canceled.
- Two children, homes, cars or boosters on the lists can't have the same name, whatever its capitals and spacing. Two parents may, and each chooses their own.
- When someone else's change leaves a ride short, its driver gets an email, unless the ride is over.
- A ride that hasn't ended has a warning for each child whose stop isn't the home that they live at, even if it was chosen on purpose. It has another if its driver no longer drives its car. They show in the week, on the ride, on the driver's list and in the editor.
- When a change to a child's home or a car's drivers gives rides a warning that they didn't have for that child or car, each of their drivers gets one email listing theirs, unless they made the change. If it also leaves a ride short, that's a separate email.
- For each day that the week shows, from today on, it names the listed children who have no ride to school, and those who have no ride home. Where nobody has a ride that way, it says so without the names, except on a Saturday or Sunday that has no ride at all.
- When rides that haven't begun are canceled, by their driver or by removing that parent, each organizer gets one email, unless they made the change. It gives the driver, and each ride's day, time and direction, with a link to its week. They aren't told when a child is taken off a ride, or it's moved to another day.
- A week that's over, with its drivers' lists, goes by who needed a booster as it ended. A change to who needs one counts from this week's Monday. Weeks that were over in an earlier release's data go by who needed one when it was upgraded.

### Why a ride is short, in its email
- Between each ride's time and its link, the email has the page's sentences about its boosters, as they stood just after the change. One that an earlier release left waiting has none.
- It says "the school", "a home on your route" or "a home" in place of their names.

### Names in any email
- None gives a home's name. Each withholds the name of a booster, a car or a parent if that has a word of a child's name, or two words in a row of an address. That goes by the lists as they are at the change, including what has been removed, and a home's name counts as an address if it has a number.
- Every word of a child's name counts, even a last name that a parent shares. An initial or a number doesn't. In Chinese, Japanese and Korean, any two characters in a row count as a word, even with a space between them, and one that's written as a word of its own isn't taken for an initial. Capitals, accents and a final "s" make no difference.
- A parent whose name is withheld goes by the part before its first space, if that alone wouldn't be withheld, and otherwise is "a parent". A booster is "The red booster", and a car is "a car that Tom drives", or "a car" if no driver can be named.

### Handovers
- A parent plans to carry one booster, at a day and a minute, from one spot to a different one. A spot is the school, a listed home or anyone's listed car. The time has to be still to come, and within the 26 weeks.
- A handover takes no time and can't be edited. Its parent can cancel it until its time, and after that it counts as done.
- It moves the booster only if that's at the first spot, and isn't out on a ride. Otherwise it misses, and says "Won't find Red Graco" and where that is. One that will miss can still be saved.
- Within a minute, a week's starts come first, then handovers in the order that they were planned, and then the rides that leave.
- When someone else's change makes handovers that are still to come miss, each of their parents gets one email with the days and times of theirs, separate from any about rides. It doesn't name the booster, whose name may be a child's. One that was going to miss anyway isn't listed.
- Removing a parent cancels their handovers that are still to come. The organizers aren't told of a canceled handover.
- A home or a car can't be removed while a handover that's still to come names it, even one that will miss.
- A new time zone leaves a handover's day and time as they are, as it does a ride's.

### Sightings
- Any parent may say that a booster is at a spot right now, or that it's missing. That holds from that moment, whatever the plan said, even if an earlier ride or start is corrected afterward, unless it's to "Out of use". So it also brings into use a booster whose first week is still to come, until that week's start.
- A start of "Out of use" holds from its Monday until the organizer gives another, whatever was sighted. Meanwhile a new sighting is refused, even "missing". One that was saved earlier is kept, is listed as not counting, and counts again if that start is changed.
- A sighting comes after whatever has begun by then. If the booster is out on a ride, that ride keeps it, and the sighting counts from its end, in place of where it leaves it.
- Nothing finds a missing booster until a later sighting. If it's missing as a week begins, that week's start doesn't count, whenever it was set. The start is kept, and counts if the booster is found before that Monday. The form for a start and the booster's card say so.
- A start of "Out of use" still counts, and replaces "missing", so the next start brings the booster back.
- A sighting can't be withdrawn, only overruled by another. It stays when its parent is removed.
- If a new time zone sets the school's clock back to before a sighting, the sighting moves back with it, and a ride that this leaves short is flagged for the time zone. In the hour that's repeated when daylight saving ends, a new sighting moves earlier ones back too, so that the newest always counts.

### Both
- They carry on into later weeks, and a later week's start overrules them, except for "missing".
- Both are refused for a removed booster, and a handover after its removal misses.
- A sighting, or planning or canceling a handover, flags rides and emails their drivers like any other change, and the flag says who did which. If removing a parent cancels both rides and handovers, it names no one of them.
- Both are offered on the boosters' screen, unless its week is over, and on a short ride that hasn't ended. Before one is saved or canceled, the page shows which rides would become ready or short, and which handovers would miss. The ride editor shows those handovers too.
- On a short ride, both forms start with the first booster that its reason names, passing over any that's removed, or is out of use as that ride leaves. If there's none, they start with a listed one that the ride doesn't find, and rather one that its driver chose.
- The week shows handovers, with any day of the weekend that has one, and a parent's own are among their rides in order of time. The boosters' screen draws and lists both, with who and when.
- If a ride finds a booster where a handover or a sighting put it, its list says so, with who and when.

### Upgrading
- That "Out of use" holds against a sighting, and "missing" against a start, counts from the Monday of the week in which this release first starts, by the school's clock. Each booster begins that week where the earlier ones left it. Those stay as they were, even if a time zone reopens one.
- That first start brings the flags up to date. A ride that it leaves short says "Flagged when the app was upgraded", and its driver is emailed, as is the parent of a handover that those two rules make miss.
- It also withholds names in the emails that are still waiting, by the lists as they are then. A ride's reason that has such a name is left out.
