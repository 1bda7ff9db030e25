# Notes

## Rules that must always hold
### Times
- No time has two clients, and no client has two times to come.
- Only a client has a time to come, so one who has a time can't be given a staff role, even by a new invitation.
- A time's papers are due before it starts, and an accountant's times never overlap.
- A client is offered just the times that they could have: those that are free, and those that they may take.
- Staff can't move a client or hand their time to another. They can only call it off, which takes that time out of the book.
- A time that has started stays in the book, with its client and their name. Nobody books, takes, gives up or cancels it.

### Taking another client's time
- A client whose checklist is complete is never displaced, even if the last tick landed a moment earlier.
- A time can only be taken while it's open, and only by a client whose own list is complete. It's open only while its client's papers are missing, from when they're due, or from the end of any grace if that's later, until exactly 12 hours before it starts.
- A client gets 24 hours' grace when they're moved, and when their list goes from no papers missing to some while they hold a time. Nothing else starts or lengthens one, and it ends if they leave that time.
- A displaced client gets the earliest later free time that's at least as long as theirs, with any accountant who is still there. If there's none, their time can't be taken.

### An accountant who has left
An accountant has left if they're disabled, or are neither an accountant nor an admin.
- Nobody newly gets one of their times. A client who holds one keeps it, but nothing new that they're told, and no screen, calls or counts it as firm, open or going to open.
- A posted time changes in only one way: before it starts, it may pass from someone who has left to the accountant or admin who asked for it. Who holds it, their grace, when it starts and ends, and when its papers are due stay the same.

### What a client is told
- Whatever a client is told or promised is true when it's said: a screen as it's drawn, an update as it's given, and a mail as it's sent. A mail that's held up until it's untrue is dropped. In particular:
  - A booking that was promised as firm is firm when it's made, and it's with the accountant whom its client was shown.
  - A client is only promised that they keep their time if nobody can take it and they aren't standing by.
  - Once a time can't open any more, because its last 12 hours have begun or a grace runs into them, no new warning or mail says that it's open or is going to be.
- A client sees which of their papers are missing, and when their time opens to others, grace included. Nobody can take it before then, or while their screen calls it anything but open.
- A client who is moved, booked by the desk or called off is told just that, with the right times.
- A client who holds a time to come is always told, once, when its accountant leaves, when they come back, and whom it's now with if it passes to another.
- A client is warned at once if someone else leaves their time open to others, or within two days of it, as by a move, a booking, a new paper, a tick that's taken back, its accountant coming back or its being taken on. That's unless it can't open any more.
- An update is never changed or removed. Only its client marks it as seen.

### Standing by
- A client has one request at most, and only they can make or change it. A new or changed one goes to the back of the line.
- A request ends when it's met or withdrawn, when its last date has passed, when its client's own time starts, when they're disabled or become staff, or when they themselves change or give up a time that they hold. Nothing else ends it.
- Only a client whose list is complete is served, and only once their newest tick is 15 minutes old. Others are passed over, and keep their place.
- A client is only given a time that suits them. It suits if it fits their own request, starts more than 24 hours from now, and is one that they could choose just then, free or open. If they hold a time, it also starts before theirs and lasts at least as long.
- The first in line who can be served, and whom some time suits, gets the earliest free one that does, or else the earliest open one. Of two that start together, they get the first posted. Then it begins again from the front.
- That happens within a minute of becoming possible, even if nobody is signed in. After an outage, it goes by how things stand on starting.
- Being served counts as the client's own choice. So it displaces nobody whom they couldn't have displaced by hand at that moment, and gives them no grace.
- A client who is served is told their new time, its accountant, and any time that it replaces.

### Who may see and do what
- No client learns who another is, even one who takes their time or whose time they take. That covers their name, their address, what's on their list, and whether they're standing by and for what.
- Once someone has a name, only they change it. So an invitation never changes the name on a file.

| | Sees | Does |
|-|-|-|
| Visitor | The practice's name, address and phone | Joins as a client, or signs in |
| Client | Their own time, checklist, updates and request, the times that they could have, and the accountants' names | Pencils in a free time, takes an open one once ready, changes their time or gives it up, and stands by |
| Receptionist | The whole book, every client's file, and the standby line | Ticks papers off, invites and disables clients, pencils in a client who has no time, and takes a time out of the book |
| Accountant | The same | All that a receptionist does. Also posts their own times, takes on those of someone who has left, decides what's on each checklist, and can disable a receptionist or withdraw their invitation |
| Admin | The same | All that an accountant does. Also sets up the practice, and gives or changes roles |

## Other rules
### Posting times
- A time lasts from 10 minutes to eight hours. Its papers are due from 1 to 60 days before, as the accountant chooses, at the same hour on the office's clock.
- Up to 1,000 times are posted at once, over at most a year and no more than two years ahead. Any that has passed, or would overlap one of the accountant's own, is skipped.
- Times are shown with their year, on the office's clock, wherever the reader is. If its time zone changes, past times are shown on the new clock.

### Lists of papers
- A client with no list is neither ready nor late. They can't take anyone's time.
- A paper that's asked for again keeps its tick.
- A comma or a semicolon ends a paper's name as it's typed, unless the name is in double quotes, which stay in the name.

### Choosing a time
- A client may choose a free time of any length, until it starts. Each time that they're offered shows its length.
- Choosing a time that looked free never displaces anyone. If it has gone meanwhile, the client is told to choose again.
- A client who confirms a time is refused, and asked to look again, if they were promised that it would be firm and their list is no longer complete, or if it has passed to another accountant. A new name isn't another accountant, and a list that has become complete is no reason to refuse.
- A client who chooses the time that they already have hasn't left it, so they keep their grace and their request to stand by.
- A ready client who takes an earlier time frees their own, and the client whom they displace may be moved to it.
- There's no limit on how often a client takes a time or is moved.
- "Choose a time" says if a client's own time is open, when it opens, and that standby may replace it.
- An open time's client sees until when it's open. Once it can't open any more, their screen and the book say that it can't be taken, and still show that papers are missing. It isn't called firm.
- No screen shows which of the staff booked a client or called them off.
- The staff's list of clients gives and sorts by the date that papers are due, and not by the end of a grace.

### Updates and mail
- A client isn't told of each tick. They're told when a complete list is cleared.
- A mail that counts the missing papers is dropped if none is missing as it's sent. Older updates that read "Your accountant needs…" count just the papers that were added.
- A client with papers missing is reminded two days before their time opens to others, and when it does. Choosing such a time themselves brings no warning at once.
- Every move has the same reason given: papers were still missing while the time was open to others.
- A change to a client's time stays at the top of their screen until they dismiss it or change their time themselves, and staff can see whether they have. An accountant who is new, has left or is back is such a change, and doesn't hide a new time that they haven't dismissed.
- A mail is tried for three days, and never names a paper.
- A held-up mail that says whom a time is with is dropped if the time has passed to someone of another name. If that accountant has left, one that says that it's been taken on or that it stands is dropped too, but one that gives a new time still goes, and says that they've left.

### An accountant who has left
- Each screen that shows one of their times to come says that they've left, in place of how surely it's held. The book counts the free and the held ones apart from all others, and staff can remove them or call them off.
- Their clients are asked to choose another time. They're still reminded of when their papers are due or their grace ends, since the time can open as soon as it has an accountant again.
- A client whose accountant left before the app began telling clients isn't told now. The desk can find them by filtering the list of clients for "Accountant has left".
- If the accountant comes back, so do their times, apart from any that were taken on. Each client is told that their time stands, besides any warning that's due.
- From the book, a colleague takes on all of their times to come, free and held, after confirming. One that overlaps a time of the colleague's own, even a free one, stays behind. The colleague is shown how many passed and how many stayed, and is refused if none would pass or the accountant is back.

### Standing by
- A request has a first and last date, days of the week, an earliest and a latest start, and one accountant or any. The limits are inclusive, on the office's clock. It's refused if they're out of order, if it has no days of the week, or if its last date has passed or is after this date next year.
- A request may name anyone who can post times and is still there, admins included, even if they've posted none. If they then leave, it stays in line, and says that they're no longer available, without their name. It doesn't follow their times to whoever takes them on.
- Saving a request unchanged keeps its place. A client isn't shown their place, and isn't told when a request runs out.
- The screen warns a client before any change of theirs that would end their request.

### Accounts
- Whether an invitation is for the same person goes by the name, ignoring capitals and the spaces around it. Capitals in the address are ignored too. The same name gets a new link and keeps its first spelling, and a refusal says whose address it is.
- An invitation can't be withdrawn once its client has a list, or a time in the book, even a past one.
- An accountant who becomes a client can still change the name that's shown on their times. Other clients aren't told that they're a client.
