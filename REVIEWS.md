# Reviews

## 2027-01-09, of 162b4ff

**Tried on the built server, with a mail relay:** thirteen sets of names in the emails, a visitor and a parent on calls that aren't theirs, six callers planning one child's ride at once, copying a week twice at once, dates at the ends of the calendar, removing and inviting again, a new ADMIN_EMAIL, and a deferred email across a killed server. With 2,580 rides and 40 boosters, a sighting took 0.05 s.

**Tried on the page:** the editor with odd days and times, lost replies, one ride edited in two tabs, a tab left open past a ride and past the week's end, odd addresses, and random steps. I didn't try an upgrade from an earlier release, or a change of time zone.

I saw no lost data, no panic, and nobody seeing or changing what isn't theirs.

The cases use the families in TICKET.md. "Tom keeps it" is that ticket's case 1.

### Bugs, worst first

**1. A booster that nobody picks up is "on the road", and another ride is called short.**
- Input: Red Graco is at Shah home, and Blue Britax is in White van. On Tuesday, Priya takes Ben home from 15:05, stopping first at Shah home for Red Graco. Her ride is Ready. Tom then plans to take Ada home from 15:00 to 15:30, choosing Red Graco and leaving it at Shah home, where it already is.
- Right: Priya's ride stays Ready. Tom's list seats Ada in Blue Britax and never mentions Red Graco, so it's waiting at Priya's first stop. If it's meant to count as Tom's, his list has to say so.
- Seen: Priya's ride is flagged, with "Ben has no booster". The page and her email say "Red Graco won't be on the route. It's on the road with Tom until 3:30 PM." Tom's page says Ready, with no word of Red Graco.

**2. The email about a short ride can name a listed child.** NOTES.md says that no email does, and these aren't nicknames.
- Input: rename Ada, Tom and Red Graco as in a row below. Then Tom keeps it.
- Right: "a parent" and "The red booster", as for "Ada's dad" and "Ada's seat".
- Seen: Lena's email gives both names in full, as in "Jane's seat won't be on the route. It's in White van, after Dad of Jane's ride".

| Child | Parent | Booster |
|-|-|-|
| Mary Jane | Dad of Jane | Jane's seat |
| Little Ben, with no other Ben | Uncle Ben | Ben's seat |
| Nguyễn Linh | Bố Linh | Linh's seat |
| 王小明 | 小明爸爸 | 小明的座椅 |
| 김민준 | 민준 아빠 | 민준 카시트 |

**3. That email hides a parent who shares a last name of two words with their child.**
- Input: Tom is "Tom Smith-Jones" and Ben is "Ben Smith-Jones". Then Tom keeps it. The same happens with "García López" and "van Dijk", and with "Tom Okafor" and "Ben Okafor Jr."
- Right: the email names Tom. NOTES.md says that a last name that a child shares with a parent doesn't count, and the ticket is for Lena to learn whom to call.
- Seen: "After a change by a parent", and "after a parent's ride". With "van Dijk", White van goes too: "It's in a car, after a parent's ride on Wednesday".

### For the owner to decide
README.md or NOTES.md gives each of these, but it could hurt someone. I saw each one. In the first three, a ride says Ready and its child may have no booster.

1. **A start that was set ahead overrules a later "missing".** On Monday the organizer sets next week's start to Shah home. On Friday Tom says that Red Graco is missing. Next Monday's ride stays Ready, with "Pick up Red Graco", and has no flag.
2. **A true sighting during a ride replaces where that ride leaves the booster.** Priya takes Ada to school on Tuesday and Wednesday, leaving Red Graco there, so Wednesday is short. At 8:05 on Tuesday she says that it's in her car. Tuesday's list still says to leave it at school, but Wednesday turns Ready, with "Check for Red Graco in the car".
3. **A handover counts as done once its time has come.** Nobody confirms it, so the next morning's ride is Ready even if Tom forgot.
4. **The other three emails can name a child.** If Tom calls himself "Ada's dad", the emails about a canceled ride, a warning and a handover that will miss all say so. That breaks "No email names a child", but the ticket said to leave them as they are.
5. **An email never says which home.** When the organizer starts Red Graco at Okafor home, each driver's whole reason is "Red Graco won't be on the route. It's at a home." The ticket asks for where it will be.
6. **Nobody is emailed when a child loses a ride that isn't canceled.** Tom takes Ben off Tuesday's ride home, or moves the ride to Wednesday. No email goes to anyone.
