# Notes

## Rules that always hold

### Who may see and do what
- A visitor, or someone who has joined but hasn't been let in, sees nothing of the carpool and can change nothing in it.
- A parent sees the whole plan: the homes, children, cars, boosters and everyone's rides.
- Only an organizer sees email addresses, lets someone in or removes them, lists the school, the homes, the children and the boosters, and says where a booster starts a week.
- Only a car's drivers, or an organizer, can change it.
- Parents plan, edit and cancel only their own rides and handovers, and record sightings only in their own name. The one exception is that removing a parent cancels their rides and handovers that are still to come.
- Nobody plans a ride in a car that they don't drive.

### Boosters
- A ride is ready only if each child who needs a booster has a separate one, which is already in that car, or is waiting at their pickup or at an earlier stop.
- A booster is in one place at a time. It only moves by a ride whose driver's list has it, a handover that finds it waiting at its first spot, a sighting or a start.
- A booster that's out on a ride is no use to another ride, or to a handover, until that ride has ended.
- No sighting brings back a booster that the organizer has put out of use, and no start makes a missing one count.
- A ride that has begun finds the same boosters, and is just as ready, after any sighting, any booster's removal, and any planning or canceling of a handover.
- A change flags every ride that it leaves short, in that week or a later one. The flag goes when the ride is ready again.
- A driver is never told to leave a booster while a child still needs it.

### Rides
- No child, driver or car is on two rides at once, and a child has at most one ride to school and one ride home each day.
- Nobody plans a ride for a day that has passed. While a week is over, nothing changes its rides, its starts or whether its rides were ready.
- A ride only names children, boosters, homes and cars that have been listed.
- A warning never changes anyone's ride. It refuses nothing, and has no bearing on Ready or on flags.

### Email
- No email names a child or an address.
- An email's reason never disagrees with what the ride's page said just after that change.
- A change sends each person at most one email of each kind, however many rides or handovers it lists.

## Other rules

### Time
- Days and times are the school's, and a week runs from Monday to Sunday.
- At any one moment, a week's starts come first, then handovers, then the rides that leave, and last sightings. Of two of a kind, the one that was saved first comes first. If two rides want the same booster, the first gets it.
- A change to who needs a booster counts from this week's Monday. A week that's over, with its drivers' lists, goes by who needed one as it ended.
- A new time zone keeps each ride's and handover's day and time. It may reopen a week, as when it's moved west early on a Monday. All of that week can then be changed, and it's flagged afresh by who needs a booster today, until it ends again.
- If a new time zone sets the clock back to before a sighting or a booster's removal, that moves back with it. A ride that a sighting then leaves short is flagged for the time zone. In the hour that's repeated when daylight saving ends, a new sighting moves earlier ones back too, so that the newest always counts.

### The lists
- Two listed children, homes, cars or boosters can't have the same name, whatever its capitals and spacing. Two parents may, and each chooses their own.
- Whatever is removed keeps its name in old rides. A child, home or car can't be removed while the plan still depends on it, even for a handover that will miss.
- A booster can always be removed, and is out of use from that moment. No later ride or handover finds it, and a new handover or sighting of it is refused. The boosters' screen shows its last week up to that moment, even if it made no ride.
- A removed parent's sightings stay. Someone who is let back in has the role that they had, and what was canceled stays canceled.

### Planning a ride
- A ride may take any number of children. They're picked up and dropped off in the order that the driver chose, except that those who share a home go with the first of them.
- A driver may add one stop before the first pickup, just to collect boosters. If that's the home of a child who is picked up later, the list comes back for them in their turn.
- A booster that's in the car counts even if the driver didn't choose it, and stays there. One that's waiting at a stop only counts if the driver chose it. A ride moves the boosters on its list even if it's short.
- A booster can be left anywhere. If the route doesn't pass there once its child is out, the driver's list ends with an extra stop.
- The list doesn't pick up a booster that's already where it's to be left, unless a child sits in it. That booster stays free for other rides and handovers, and its card says so.
- A ride from earlier this week can be corrected. It may keep a car that its driver no longer drives, and anything that has been removed from the lists, unless it's moved to another day.
- A correction may put a booster in a car or a home that has been removed, as when the ride that took it out is canceled. No new ride or handover can fetch it, so it needs a sighting or a new start.
- Copying last week copies only rides. It leaves out any that couldn't be planned by hand, and says why.

### Starts, handovers and sightings
- A booster begins a week where the rides, handovers and sightings left it, unless it has a start for that week that counts.
- A handover goes between two different spots, each of which is the school, a listed home or anyone's listed car. It's planned for a minute that's still to come, takes no time and can't be edited.
- A handover that doesn't find its booster misses, and says "Won't find Red Graco" and where that is. One that will miss can be saved, even if its booster is out of use.
- A sighting holds from its moment, even if an earlier ride or start is corrected afterward. It can't be withdrawn, only overruled by another.
- A sighting before a booster's first week is accepted, even if that week starts "Out of use". The booster is then in use until that start.
- A start of "Out of use" holds from its Monday, whatever was sighted. Meanwhile a new sighting is refused, even "missing". One that was saved earlier is kept, is listed as not counting, and counts again if that start is changed.
- If a booster is missing as a week begins, that week's start doesn't count, whenever it was set. The start is kept, and counts if the booster is found before that Monday, as its form and the booster's card say. A start of "Out of use" does count, and replaces "missing", so a start in a later week brings the booster back.

### Flags and warnings
- A flag says whose change left the ride short, and what kind of change that was. It names the ride that they changed, unless another ride or a handover changed with it, as in copying a week or removing a parent.
- A flag keeps those words until the ride is ready or gets shorter, even if its booster is removed meanwhile. The ride's reason then says that the booster is out of use.
- Only a ride that hasn't ended has warnings, and a stop that isn't a child's home gets one even if it was chosen on purpose. They show in the week, on the ride, on the driver's list and in the editor.

### The screens
- From today on, each day of the week names the listed children who have no ride to school, and those who have no ride home. Where nobody has a ride that way, it says so without the names, except on a Saturday or Sunday that has no ride at all.
- The week shows handovers, with any day of the weekend that has one, and a parent's own are among their rides in order of time. The boosters' screen draws and lists handovers and sightings, with who and when. A driver's list says the same of one that put a booster where the ride finds it.
- The forms for a handover and a sighting are offered on the boosters' screen, unless its week is over, and on a short ride that hasn't ended.
- On a short ride, both forms start with the first booster that its reason names, passing over any that's removed, or is out of use as that ride leaves. If there's none, they start with a listed one that the ride doesn't find, and rather one that its driver chose.
- Before a ride, a handover or a sighting is saved, or a handover is canceled, the page shows which rides would become ready or short, and which handovers would miss. The form for a start shows only the rides that would become short.

### Who is emailed
There are four kinds of email about the plan, and nobody is sent one for their own change.
- A driver is told of their rides that a change leaves short, unless they're over. Between each ride's time and its link are the page's sentences about its boosters.
- A driver is told when a change to a child's home or a car's drivers gives their rides a warning that they didn't have for that child or car.
- A parent is told the days and times of their handovers to come that a change makes miss, but not the booster's name. One that was going to miss anyway isn't listed.
- Each organizer is told when rides that haven't begun are canceled, by their driver or by removing that parent. The email gives the driver, and each ride's day, time and direction, with a link to its week.

### Names in an email
- A place is "the school", "a home on your route" or "a home".
- The name of a booster, a car or a parent is withheld if it has a word of a child's name, or two words in a row of an address. That goes by the lists as they are at the change, including what has been removed, and a home's name counts as an address if it has a number.
- Every word of a child's name counts, even a last name that a parent shares. An initial or a number doesn't. In Chinese, Japanese and Korean, any two characters in a row count as a word, even with a space between them, and one that's written as a word of its own isn't taken for an initial. Capitals, accents and a final "s" make no difference.
- A parent whose name is withheld goes by the part before its first space, if that alone wouldn't be withheld, and otherwise is "a parent". A booster is "The red booster", and a car is "a car that Tom drives", or "a car" if no driver can be named.

### Data from an earlier release
- In early releases, a sighting overruled "Out of use", and a start overruled "missing". The first start on such data is the *upgrade*, and today's rules for those two count from its week's Monday. Each booster begins that week where the earlier ones left it, and those keep the old rules even if a time zone reopens one.
- The upgrade brings the flags up to date. A ride that it leaves short says "Flagged when the app was upgraded", and its driver is emailed, as is the parent of a handover that those two rules make miss.
- The upgrade also withholds names in the emails that are still waiting, by the lists as they are then. A ride goes without its reason if that has such a name, or was never saved.
- A booster that an early release removed, without saving the time, is out of use from that week's Monday. Weeks whose needs it didn't save go by who needed a booster when that release was replaced.
- A booster that no list picks up stays where it is in every week, so a newer release may correct whether a ride in an earlier week was ready.
