# Notes

## Open questions
The brief is silent on these. Each says what the app does for now, and what that allows.

1. **Is a client who has no checklist yet ready?** No, and they aren't late either. They can't take anyone's time, and nobody can take theirs, since no paper has been asked of them. The book flags them for the accountant. Anyone can join, so a stranger with many addresses could hold every time until staff call each off. Joining could be by invitation only.
2. **Does a firm time stay firm if the list grows?** No. A new paper, or a tick that's taken back, puts it in pencil again, and it's open at once if the papers were already due. The client is told. So a slip at the desk can cost a ready client their time, and ticking the paper again doesn't bring it back. They could be given some hours' grace.
3. **How late can a time be taken?** Until it starts, even with a minute to go. A practice may want a last quiet day, so that nobody is moved on their way in.
4. **With several accountants, whose time is "the next free one"?** Anyone's. It's the earliest free time that starts later than the one that was lost, even if it's much shorter, or months away.
5. **Is there a limit on taking times, or on being moved?** No. A moved client's new time has its own due date, which may have passed already, so they can be moved again. One ready client can push another through every open time in turn, and then give up their own. Nobody is moved back. Each client could be allowed to take one time, or be moved once.
6. **Should an accountant who becomes a client be hidden from other clients?** Their name stays on the times that they posted, so others see it there, but not that they're a client. They can still change that name, and book those times.
7. **What becomes of the times of an accountant who is disabled, or is no longer one?** They stay in the book until staff remove them. Clients are offered them, and can be moved into one. They could be withheld instead.
8. **Should a list count for more than one appointment?** It does, until an accountant clears it. So a client with last year's ticks is ready, and can take someone's time. Asking again for a paper that's on the list keeps its tick. A list could lapse once its appointment has passed.
9. **May staff undo a firm time in several steps?** Yes. They can call it off and book that client elsewhere, and an accountant can post the hour again for someone else. The client is told, but nothing records for the practice who did it. A called-off hour could stay closed.
10. **Should a disabled client keep a time?** They do, until staff call it off. They can be booked or moved too, and hear nothing of it, since they get no mail and can't sign in. Only People shows that they're disabled.
11. **Should past times keep their hour if the time zone changes?** They don't, and are shown on the new clock.

## Rules that must always hold
### Times
- A client whose checklist is complete is never displaced, even if the last tick landed a moment earlier.
- A time can only be taken from a client whose papers are still missing once they're due, and only by a client whose own list is complete.
- Nobody is displaced unless a later time is free for them, and they get the next free one.
- Neither client learns who the other is. No client learns another's name or address, or what's on their list.
- A client sees which of their papers are missing, and when their time opens to others. Nobody can take it before then, or while their screen calls it anything but open.
- A client is offered just the times that they could have: those that are free, and those that they may take.
- No time has two clients, and no client has two times to come.
- Only a client has a time to come, so one who has a time can't be given a staff role, even by a new invitation.
- A posted time, and the date on which it opens to others, never change.
- A time opens to others before it starts, and an accountant's times never overlap.
- Nobody books, takes, gives up or cancels a time that has started.
- Staff can't move a client or hand their time to another. They can only call it off, which takes that time out of the book.
- A time that has started stays in the book, with its client and their name.
- A client who is moved, booked by the desk or called off is told just that, with the right times.
- A client is warned at once if someone else leaves their time open to others, or within two days of it, as by a move, a booking, a new paper or a tick that's taken back.
- A mail is true when it's sent. One that's held up until it's untrue is dropped.
- A notice is true when it's given, and is never changed or removed. Only its client marks it as seen.

### Who may see and do what
| | Sees | Does |
|-|-|-|
| Visitor | The practice's name, address and phone | Joins as a client, or signs in |
| Client | Their own time, checklist and updates, and the times that they could have | Pencils in a free time, takes an open one once ready, changes their time or gives it up |
| Receptionist | The whole book, and every client's file | Ticks papers off, invites and disables clients, pencils in a client who has no time, and takes a time out of the book |
| Accountant | The same | All that a receptionist does. Also posts their own times, decides what's on each checklist, and can disable a receptionist or withdraw their invitation |
| Admin | The same | All that an accountant does. Also sets up the practice, and gives or changes roles |

## Other rules
- Papers are due a set number of days before a time, from 1 to 60, at the same hour on the office's clock. The accountant sets it when posting.
- Times are shown with their year, on the office's clock, wherever the reader is. Its time zone has to be set before any time is posted, and can't change while there are times to come.
- A ready client who takes an earlier time frees their own, and that counts as free for the client they displace.
- Choosing a time that looked free never displaces anyone. If it has gone meanwhile, the client is told to choose again.
- A client is told when their list grows, becomes complete or stops being complete, even by being cleared, but not of each tick. A change to their time stays at the top of their screen until they dismiss it or change their time themselves, and staff can see whether they have.
- A client with papers missing is reminded two days before their time opens to others, and when it does.
- Each update is also mailed to its client, unless their account is disabled. A mail is tried for three days, and never names a paper.
- A comma ends a paper's name as it's typed, unless the name is in double quotes.
- An invitation can't be withdrawn once its client has a list, or a time in the book, even a past one.
- A time lasts from 10 minutes to eight hours.
- Up to 1,000 times are posted at once, over at most a year and no more than two years ahead.
- Posting skips any time that would overlap one of the accountant's own, and any that has passed.
