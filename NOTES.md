# Notes

## Open questions
Each says what the app does for now.

1. **Should clients be told if their accountant left before the app began telling them?** They aren't, since the notice is given as the accountant leaves. Their own screen says so, and the desk can find them by filtering the list of clients for "Accountant has left". They're told if the accountant comes back, or the time is taken on.

## Rules that must always hold
### Times
- A client whose checklist is complete is never displaced, even if the last tick landed a moment earlier.
- A time can only be taken from a client whose papers are still missing once they're due, and only by a client whose own list is complete.
- Nobody is displaced during their grace, or from exactly 12 hours before their time starts.
- A client gets 24 hours' grace when they're moved, and when their list goes from no papers missing to some while they hold a time. Nothing else starts or lengthens one, and it ends if they leave that time. Their time opens to others when the grace ends, or when its papers are due if that's later.
- A displaced client gets the earliest later free time that's at least as long as theirs, with any accountant who is still there. If there's none, their time can't be taken.
- While a time's accountant has left, meaning that they're disabled or are neither an accountant nor an admin, nobody newly gets that time. A client who holds it keeps it.
- Neither client learns who the other is. No client learns another's name or address, or what's on their list.
- A client sees which of their papers are missing, and when their time opens to others, grace included. Nobody can take it before then, or while their screen calls it anything but open.
- Once a time can't open any more, because its last 12 hours have begun or a grace runs into them, no new warning or mail says that it's open or is going to be.
- A client is offered just the times that they could have: those that are free, and those that they may take.
- No time has two clients, and no client has two times to come.
- Only a client has a time to come, so one who has a time can't be given a staff role, even by a new invitation.
- A posted time only changes by being taken on, and then only its accountant does. Who holds it, their grace, when it starts and ends, and when its papers are due stay the same.
- A time only passes from someone who has left, only to the accountant or admin who asked for it, and only before it starts.
- A client whose time passes to another accountant is always told whom it's now with.
- A client who holds a time to come is always told, once, when its accountant leaves, and when they come back. Meanwhile nothing new that they're told, and no screen, calls or counts that time as firm, open or going to open.
- A time's papers are due before it starts, and an accountant's times never overlap.
- Nobody books, takes, gives up or cancels a time that has started.
- Staff can't move a client or hand their time to another. They can only call it off, which takes that time out of the book.
- A time that has started stays in the book, with its client and their name.
- A client who is moved, booked by the desk or called off is told just that, with the right times.
- A client is warned at once if someone else leaves their time open to others, or within two days of it, as by a move, a booking, a new paper, a tick that's taken back, its accountant coming back or its being taken on. That's unless it can't open any more.
- A booking that was promised as firm is firm when it's made, and it's with the accountant whom its client was shown.
- A client is only promised that they keep their time if nobody can take it and they aren't standing by.
- What a client is told or promised is true when it's said.
- A mail is true when it's sent. One that's held up until it's untrue is dropped.
- A notice is true when it's given, and is never changed or removed. Only its client marks it as seen.

### Standing by
- Standby only gives a client a time that suits their own request, and never while someone ahead in line could be served with it.
- A time suits if it fits the request, starts more than 24 hours from now, and is one that the client could choose just then, free or open. If they hold a time, it also starts before theirs and lasts at least as long.
- Only a client whose list is complete is served, and only once their newest tick is 15 minutes old. Others are passed over, and keep their place.
- The first in line who can be served, and whom some time suits, gets the earliest free one that does, or else the earliest open one. Of two that start together, they get the first posted. Then it begins again from the front.
- That happens within a minute of becoming possible, even if nobody is signed in. After an outage, it goes by how things stand on starting.
- Standby displaces nobody whom that client couldn't have displaced by hand at that moment. It counts as their own choice, and gives them no grace.
- A client who is served is told their new time, its accountant, and any time that it replaces.
- A client has one request at most, and only they can make or change it. A new or changed one goes to the back of the line.
- A request ends when it's met or withdrawn, when its last date has passed, when its client's own time starts, when they're disabled or become staff, or when they themselves change or give up a time that they hold. Nothing else ends it.
- No client learns who else is standing by, or what they asked for.

### Names
- Once someone has a name, only they change it. So an invitation never changes the name on a file.

### Who may see and do what
| | Sees | Does |
|-|-|-|
| Visitor | The practice's name, address and phone | Joins as a client, or signs in |
| Client | Their own time, checklist, updates and request, the times that they could have, and the accountants' names | Pencils in a free time, takes an open one once ready, changes their time or gives it up, and stands by |
| Receptionist | The whole book, every client's file, and the standby line | Ticks papers off, invites and disables clients, pencils in a client who has no time, and takes a time out of the book |
| Accountant | The same | All that a receptionist does. Also posts their own times, takes on those of someone who has left, decides what's on each checklist, and can disable a receptionist or withdraw their invitation |
| Admin | The same | All that an accountant does. Also sets up the practice, and gives or changes roles |

## Other rules
- Papers are due a set number of days before a time, from 1 to 60, at the same hour on the office's clock. The accountant sets it when posting.
- Times are shown with their year, on the office's clock, wherever the reader is. Its time zone has to be set before any time is posted, and can't change while there are times to come. After a change, past times are shown on the new clock.
- A client with no list is neither ready nor late. They can't take anyone's time, and nobody can take theirs. The book flags them for the accountant.
- A list counts for any number of appointments, until an accountant clears it. Asking again for a paper that's on it keeps its tick.
- A client may choose a free time of any length, until it starts. Each time that they're offered shows its length.
- A ready client who takes an earlier time frees their own. That counts as free for the client they displace, if it's long enough and its accountant is still there.
- A grace doesn't change when papers are due, so the staff's list of clients still gives and sorts by the posted date.
- Every move has the same reason given: papers were still missing while the time was open to others.
- There's no limit on how often a client takes a time or is moved, and nobody is moved back.
- A client who chooses the time that they already have hasn't left it, and keeps their grace.
- An open time's client sees until when it's open. Once it can't open any more, their screen and the book say that it can't be taken, and still show that papers are missing. It isn't called firm.
- The book marks each time to come whose accountant has left, and counts the free and the held ones apart from all others. Staff can still remove it or call it off. If the accountant comes back, so do their times, apart from any that were taken on.
- From the book, an accountant or an admin takes on all of someone's times to come, free and held, after confirming, and is shown how many they got. Those then count as their own. It's refused if that person is there by then, or has no times to come.
- A time that overlaps one of the colleague's own, even a free one, stays with whoever left. The colleague gets the rest, and is shown how many stayed. If all of them overlap, it's refused.
- A client whose accountant has left is told and mailed that they're no longer available, and is asked to choose another time. Their screen goes on saying so, and their file, the list of clients and the book say that the accountant has left. Earlier updates stay in their list, with their dates. If the accountant comes back, they're told that their time stands, besides any warning that's due.
- Meanwhile they're still reminded of when their papers are due or their grace ends, since the time can open as soon as it has an accountant again.
- An accountant who becomes a client keeps their name on the times that are still theirs, and can still change it. Other clients aren't told that they're a client.
- Staff can call off a firm time and then book its client elsewhere, and an accountant can post that hour again for someone else. The client is told, and nothing records who did it.
- A disabled client keeps their time until staff call it off. They can still be booked or moved, and hear nothing of it. Only People shows that they're disabled.
- Choosing a time that looked free never displaces anyone. If it has gone meanwhile, the client is told to choose again.
- A client who confirms a time is refused, and asked to look again, if they were promised that it would be firm and their list is no longer complete, or if it has passed to another accountant. A new name isn't another accountant, and a list that has become complete is no reason to refuse.
- "Choose a time" says if a client's own time is open, when it opens, and that standby may replace it. If its accountant has left, it says that instead.
- A client is told when their list grows, becomes complete or stops being complete, even by being cleared, but not of each tick. A change to their time stays at the top of their screen until they dismiss it or change their time themselves, and staff can see whether they have. An accountant who is new, has left or is back is such a change, and doesn't hide a new time that they haven't dismissed.
- When a list grows, its update gives the number of papers that are missing in all, and its mail the number that are missing as it's sent. The mail is dropped if none is. Older updates that read "Your accountant needs…" count just the papers that were added.
- A client with papers missing is reminded two days before their time opens to others, and when it does.
- Each update is also mailed to its client, unless their account is disabled. A mail is tried for three days, and never names a paper. One that says whom a time is with is dropped if the time has passed to someone else. One that says that it's been taken on, or that it stands, is also dropped if that accountant has left. One that gives a new time still goes then, and says so.
- A request has a first and last date, days of the week, an earliest and a latest start, and one accountant or any. The limits are inclusive, on the office's clock. It's refused if they're out of order, if it has no days of the week, or if its last date has passed or is after this date next year.
- A request may name anyone who can post times and is still there, admins included, even if they've posted none.
- Saving a request unchanged keeps its place. A client isn't shown their place, and isn't told when a request runs out.
- A request that names an accountant who then leaves stays in line, and says that they're no longer available, without their name. It doesn't follow their times to whoever takes them on.
- Choosing the time that a client already holds doesn't end their request. Before any change of theirs that would, the screen warns them.
- Until standby gives a time away, anyone may book it as usual.
- A comma ends a paper's name as it's typed, unless the name is in double quotes.
- An invitation to an address that's already invited under another name is refused, and says whose it is. Capitals are ignored in both, and so are spaces around the name. The same name gets a new link, and keeps its first spelling.
- An invitation can't be withdrawn once its client has a list, or a time in the book, even a past one.
- A time lasts from 10 minutes to eight hours.
- Up to 1,000 times are posted at once, over at most a year and no more than two years ahead.
- Posting skips any time that would overlap one of the accountant's own, and any that has passed.
