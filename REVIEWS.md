# Reviews

## January 9, 2027, after taking on a colleague's times
I read the server and the page, played about 50 scenes with `stet eval`, and ran the built server with a local mail relay. I tried strangers and clients on staff routes, four colleagues racing to take on the same times, times passed on and back, lost and repeated replies, restarts, a power cut, a clock set back, mail outages, dialogs left open, both changes of the clock, the years 1 and 9999, and names with line breaks or other scripts. I also ran 17,000 times with 1,800 clients standing by. Nothing was lost, nothing panicked, and nobody was moved against the rules. Both bugs are in what a client is told.

The inputs start from `nadirs_march()` in src/office.tests. It's March 1, Nadir has March 4, 11 and 18, and Maxine has March 25. Ann and Cy are ready, and Bo is missing his W-2.

### Bugs
1. **The booking dialog promises a firm time, and the client is moved from it within a minute.**
   - Input: Ann holds March 25. She presses March 4 under "Choose a time". While the dialog is open, an accountant adds a 1099-B to her list. Cy stands by for March 4. Ann presses "Book this time".
   - Right answer: the dialog stops saying that the time will be firm, or she's refused and asked to look again, as she is when her own time has changed. SPEC.md has clients see when their time becomes open to others, and she's giving up a safe time on that promise.
   - What it did: the dialog still said "Your papers are in, so it will be firm at once", and the booking went through. March 4 was open to others at once, with no grace and no warning notice, and only her next screen said so. Within a minute Cy had it, and Ann had March 11.
   - With no earlier time held, the dialog was still wrong a minute after the change, and a tick that's taken back did the same. Likewise, if Maxine takes on Nadir's times meanwhile, it still says "60 minutes with nadir", and books her with Maxine.
2. **A mail gives the wrong number of papers.**
   - Input: with the relay down, an accountant asks Bo for three more papers, and then removes all three. The relay comes back ten minutes later.
   - Right answer: no such mail. NOTES.md says that a mail is true when it's sent, and that one that's held up until it's untrue is dropped.
   - What it did: it mailed "Your accountant needs 3 papers", when his whole list was one W-2.
   - It can also be too low, with no outage. Ask Bo for a 1099-B, and he's mailed "Your accountant needs 1 paper", while his screen says "Bring in 2 papers". If he brings just one, he can still lose his time.

### For the owner to decide
Each looks deliberate, or is named in README.md or NOTES.md, but could hurt someone. I saw each happen, apart from the last.
- **A client isn't mailed when their accountant leaves.** Ann holds March 11 and Nadir is disabled. She had no mail by the time it started, so unless she signs in, she comes in to see nobody. The same goes for a time that's left behind by taking on, since it overlaps (the open question in NOTES.md).
- **Her file doesn't show it either.** It says "Firm" and "60 minutes with nadir", while her own screen says "You need a new time". If Bo holds March 4, his file, the list of clients and the book all say "Open to others", though nobody can take it. Only the book says that Nadir has left, so the desk may give a wrong answer on the phone.
- **Some mail reads as though the accountant were still there.** With Nadir gone, a new paper gets his client "Your time opens to others Tue Mar 2". A held-up "is now with maxine" is still sent after Maxine has left too.
- **Standby doesn't rescue a client whose accountant has left** unless it finds an earlier time. Ann stood by for all of March, and stayed on Nadir's March 11 while Maxine's March 25 was free.
- **A ready client can move someone for nothing.** Ann took Bo's March 4 and gave it up at once. It was then free, and Bo stayed on March 11.
- **Last year's ticks count, and so do those for a visit that's over.** After her own appointment on March 4, Ann took Bo's March 11.
- **A stranger can join and hold a time** that no ready client can take, until staff give them a list.
- **A disabled client can be moved with no mail,** and gets none when they're enabled again.
- **An accountant who becomes a client is still named to another client** who holds one of their times, even by a name that they choose afterward.
- **Standby may take more than its minute.** README.md records over 90 seconds for 800 moves behind 1,000 requests that nothing suited. My run of that size took 35 seconds, and other changes weren't held up.
