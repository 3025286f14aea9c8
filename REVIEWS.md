# Reviews

## 2027-01-09, of 162b4ff

**Tried on the built server, with a mail relay:** thirteen sets of names in the emails, a visitor and a parent on calls that aren't theirs, six callers planning one child's ride at once, copying a week twice at once, dates at the ends of the calendar, removing and inviting again, a new ADMIN_EMAIL, and a deferred email across a killed server. With 2,580 rides and 40 boosters, a sighting took 0.05 s.

**Tried on the page:** the editor with odd days and times, lost replies, one ride edited in two tabs, a tab left open past a ride and past the week's end, odd addresses, and random steps. I didn't try an upgrade from an earlier release, or a change of time zone.

I saw no lost data, no panic, and nobody seeing or changing what isn't theirs.

The cases use the families in TICKET.md. "Tom keeps it" is that ticket's case 1.

### Bugs, worst first

**1. A booster that nobody picks up is "on the road", and another ride is called short.**
- Input: Red Graco is at Shah home, and Blue Britax is in White van. On Tuesday, Priya takes Ben home from 15:05, stopping first at Shah home for Red Graco. Her ride is Ready. Tom then plans to take Ada home from 15:00 to 15:30, choosing Red Graco and leaving it at Shah home, where it already is.
- Right: Priya's ride stays Ready. Tom's list seats Ada in Blue Britax and never mentions Red Graco, so it's waiting at Priya's first stop. If it's meant to count as Tom's, his list has to say so.
- Seen: Priya's ride is flagged, with "Ben has no booster". The page and her email say "Red Graco won't be on the route. It's on the road with Tom until 3:30 PM." Tom's page says Ready, with no word of Red Graco.

**2. The email about a short ride can name a listed child.** NOTES.md says that no email does, and these aren't nicknames.
- Input: rename Ada, Tom and Red Graco as in a row below. Then Tom keeps it.
- Right: "a parent" and "The red booster", as for "Ada's dad" and "Ada's seat".
- Seen: Lena's email gives both names in full, as in "Jane's seat won't be on the route. It's in White van, after Dad of Jane's ride".

| Child | Parent | Booster |
|-|-|-|
| Mary Jane | Dad of Jane | Jane's seat |
| Little Ben, with no other Ben | Uncle Ben | Ben's seat |
| Nguyễn Linh | Bố Linh | Linh's seat |
| 王小明 | 小明爸爸 | 小明的座椅 |
| 김민준 | 민준 아빠 | 민준 카시트 |

**3. That email hides a parent who shares a last name of two words with their child.**
- Input: Tom is "Tom Smith-Jones" and Ben is "Ben Smith-Jones". Then Tom keeps it. The same happens with "García López" and "van Dijk", and with "Tom Okafor" and "Ben Okafor Jr."
- Right: the email names Tom. NOTES.md says that a last name that a child shares with a parent doesn't count, and the ticket is for Lena to learn whom to call.
- Seen: "After a change by a parent", and "after a parent's ride". With "van Dijk", White van goes too: "It's in a car, after a parent's ride on Wednesday".

### For the owner to decide
README.md or NOTES.md gives each of these, but it could hurt someone. I saw each one. In the first three, a ride says Ready and its child may have no booster.

1. **A start that was set ahead overrules a later "missing".** On Monday the organizer sets next week's start to Shah home. On Friday Tom says that Red Graco is missing. Next Monday's ride stays Ready, with "Pick up Red Graco", and has no flag.
2. **A true sighting during a ride replaces where that ride leaves the booster.** Priya takes Ada to school on Tuesday and Wednesday, leaving Red Graco there, so Wednesday is short. At 8:05 on Tuesday she says that it's in her car. Tuesday's list still says to leave it at school, but Wednesday turns Ready, with "Check for Red Graco in the car".
3. **A handover counts as done once its time has come.** Nobody confirms it, so the next morning's ride is Ready even if Tom forgot.
4. **The other three emails can name a child.** If Tom calls himself "Ada's dad", the emails about a canceled ride, a warning and a handover that will miss all say so. That breaks "No email names a child", but the ticket said to leave them as they are.
5. **An email never says which home.** When the organizer starts Red Graco at Okafor home, each driver's whole reason is "Red Graco won't be on the route. It's at a home." The ticket asks for where it will be.
6. **Nobody is emailed when a child loses a ride that isn't canceled.** Tom takes Ben off Tuesday's ride home, or moves the ride to Wednesday. No email goes to anyone.

## 2027-01-09, a second review, of c648bc9

The code is the same as above, so I looked where that review didn't, and didn't repeat its findings.

**Tried on the built server, with a mail relay:** upgrading the data of four earlier releases, each with flags, a removed booster and two emails waiting. Also one full or dead mailbox among good ones, an email of 2.7 MB, joining while invited, inviting someone who is waiting, and two organizers demoting each other at once. All of those worked.

**Tried on the page:** changes of time zone, the start of daylight saving, the editor left open as the day or the plan changes, the handover and sighting forms, replacing a booster, and printing. In Chromium, with 1,548 rides and 25 boosters, each screen opened in under half a second. Only a very long name with no spaces ran off the screen.

I saw no panic, and nobody seeing or changing what isn't theirs.

The cases use the families in TICKET.md. Red Graco starts the week at Shah home.

### Bugs, worst first

**1. Choosing the wrong time zone, and putting it back, cancels a sighting.** A ride then says Ready with no booster.
- Input: the school is on America/New_York, and Red Graco is the only booster. On Wednesday, Priya takes Ada to school at 8:00 and leaves it there, and Tom takes her home at 15:00 with it. At 8:40 Priya says that it's at Shah home, so Tom's ride is flagged. At 8:45 the organizer saves America/Chicago, and a minute later America/New_York.
- Right: Tom's ride is still short. NOTES.md lets a sighting move back with the clock, but the clock is as it was, and a sighting is "only overruled by another".
- Seen: the sighting stays at 7:45, before Priya's ride, which overrules it. Tom's ride is Ready, with "Pick up Red Graco" at School, and its flag has gone.
- Also seen: "missing" at 9:00 on Monday, in UTC, is overruled by that week's start after a change to Pacific/Honolulu and back. And if the booster was removed at 8:40 instead, Priya's finished ride turns short, though NOTES.md says that a removal never changes a ride that has begun.

**2. On a ride whose booster is collected too late, "Say where it is" and "Plan a handover" are about another booster.**
- Input: the ticket's case 2, but Blue Britax is in White van too, and Tom takes Ben to school in it on Thursday. Lena opens her ride, which names only Red Graco: "Red Graco is collected too late, at School." She presses "Say where it is", just under that, chooses "At Shah home" and saves.
- Right: the form starts with Red Graco, which she chose and which is the only "it" on the page.
- Seen: it starts with Blue Britax, so the sighting is of that, and can't be withdrawn. Her ride stays short, and Tom's turns short. "Plan a handover" likewise offers to take Tom's booster. The forms do show the booster's name, and warn of Tom's ride.

**3. A ride that's being planned is wiped at midnight.**
- Input: at 23:58 by the school's clock, Priya presses "Plan a ride" in this week, sets the day to Friday, and ticks Ada and Red Graco. She hasn't saved when the day changes.
- Right: the form keeps what she chose, since Friday can still be planned.
- Seen: Ada and Red Graco are unticked, and the day goes back to Tuesday. A notice says "This page has changed", and quotes only the date.

### For the owner to decide
NOTES.md allows each of these, but it could hurt someone. I saw each one.

1. **Any sighting overrules "Out of use".** Say that the organizer starts Red Graco out of use, because it's cracked. Lena says that it's at Shah home, and Ada's ride turns Ready in it. And after a sighting on Monday, changing that week's start to "Out of use" on Wednesday is saved, but Thursday's ride stays Ready. Only removing the booster holds.
2. **Canceling a ride once its time has come tells nobody.** Tom cancels his 15:00 ride home just after 15:00, and the organizer gets no email, though a child is waiting at school.
3. **Copying a week can add a ride that nobody drove.** At noon on Tuesday, Priya copies last week, which adds her ride for 8:00 that morning, as Done. That "leaves" Red Graco at school, so Tom's short ride home turns Ready. She's only told "Copied 1 ride."
4. **The handover that the form suggests can't be made in time.** After the ticket's case 1, Lena presses "Plan a handover" and Save. She's then to bring Red Graco from White van to Shah home at 8:00, the minute that her own ride starts, and it says Ready.
5. **A new booster may take a removed one's name, and nothing tells them apart.** Replace Red Graco with a new Red Graco. A ride then says both "Red Graco won't be on the route. It's out of use." and "Red Graco is waiting at Shah home, and could be taken along."
