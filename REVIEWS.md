# Reviews

## January 9, 2027, after taking on a colleague's times
I read the server and the page, played about 50 scenes with `stet eval`, and ran the built server with a local mail relay. I tried strangers and clients on staff routes, four colleagues racing to take on the same times, times passed on and back, lost and repeated replies, restarts, a power cut, a clock set back, mail outages, dialogs left open, both changes of the clock, the years 1 and 9999, and names with line breaks or other scripts. I also ran 17,000 times with 1,800 clients standing by. Nothing was lost, nothing panicked, and nobody was moved against the rules. Both bugs are in what a client is told.

The inputs start from `nadirs_march()` in src/office.tests. It's March 1, Nadir has March 4, 11 and 18, and Maxine has March 25. Ann and Cy are ready, and Bo is missing his W-2.

### Bugs
1. **The booking dialog promises a firm time, and the client is moved from it within a minute.**
   - Input: Ann holds March 25. She presses March 4 under "Choose a time". While the dialog is open, an accountant adds a 1099-B to her list. Cy stands by for March 4. Ann presses "Book this time".
   - Right answer: the dialog stops saying that the time will be firm, or she's refused and asked to look again, as she is when her own time has changed. SPEC.md has clients see when their time becomes open to others, and she's giving up a safe time on that promise.
   - What it did: the dialog still said "Your papers are in, so it will be firm at once", and the booking went through. March 4 was open to others at once, with no grace and no warning notice, and only her next screen said so. Within a minute Cy had it, and Ann had March 11.
   - With no earlier time held, the dialog was still wrong a minute after the change, and a tick that's taken back did the same. Likewise, if Maxine takes on Nadir's times meanwhile, it still says "60 minutes with nadir", and books her with Maxine.
2. **A mail gives the wrong number of papers.**
   - Input: with the relay down, an accountant asks Bo for three more papers, and then removes all three. The relay comes back ten minutes later.
   - Right answer: no such mail. NOTES.md says that a mail is true when it's sent, and that one that's held up until it's untrue is dropped.
   - What it did: it mailed "Your accountant needs 3 papers", when his whole list was one W-2.
   - It can also be too low, with no outage. Ask Bo for a 1099-B, and he's mailed "Your accountant needs 1 paper", while his screen says "Bring in 2 papers". If he brings just one, he can still lose his time.

### For the owner to decide
Each looks deliberate, or is named in README.md or NOTES.md, but could hurt someone. I saw each happen, apart from the last.
- **A client isn't mailed when their accountant leaves.** Ann holds March 11 and Nadir is disabled. She had no mail by the time it started, so unless she signs in, she comes in to see nobody. The same goes for a time that's left behind by taking on, since it overlaps (the open question in NOTES.md).
- **Her file doesn't show it either.** It says "Firm" and "60 minutes with nadir", while her own screen says "You need a new time". If Bo holds March 4, his file, the list of clients and the book all say "Open to others", though nobody can take it. Only the book says that Nadir has left, so the desk may give a wrong answer on the phone.
- **Some mail reads as though the accountant were still there.** With Nadir gone, a new paper gets his client "Your time opens to others Tue Mar 2". A held-up "is now with maxine" is still sent after Maxine has left too.
- **Standby doesn't rescue a client whose accountant has left** unless it finds an earlier time. Ann stood by for all of March, and stayed on Nadir's March 11 while Maxine's March 25 was free.
- **A ready client can move someone for nothing.** Ann took Bo's March 4 and gave it up at once. It was then free, and Bo stayed on March 11.
- **Last year's ticks count, and so do those for a visit that's over.** After her own appointment on March 4, Ann took Bo's March 11.
- **A stranger can join and hold a time** that no ready client can take, until staff give them a list.
- **A disabled client can be moved with no mail,** and gets none when they're enabled again.
- **An accountant who becomes a client is still named to another client** who holds one of their times, even by a name that they choose afterward.
- **Standby may take more than its minute.** README.md records over 90 seconds for 800 moves behind 1,000 requests that nothing suited. My run of that size took 35 seconds, and other changes weren't held up.

## January 9, 2027, a second look
I looked where the review above didn't: accounts and invitations, writing a list, the desk's slips, and running the server. I played about 35 scenes, and drove the built server with a local mail relay and Chromium.

These held up: ticks on a bad network, double clicks in the book, two clients on one browser, odd addresses and URLs, two admins demoting each other at once, a full disk while standby and reminders were due, 30 mailboxes that kept deferring beside a good one, and an upgrade from the build at ea8d4db with mail still queued. With 14,400 times and 4,000 clients, each screen that I opened took about half a second or less. A data file cut short was refused, and so was a second server on a link to the same folder. I couldn't try a backup, since `stet deploy docker` lacks a tool here. The two bugs above haven't been fixed.

The inputs start from `nadirs_march()`, as above.

### Bugs
1. **Inviting a second person at the same address gives them the first one's file, with no warning.** A couple who share an address would do it.
   - Input: Bo holds March 11. The receptionist invites Pat Lee at lee@example.com. Pat deals with the desk, and never opens the link. Pat's W-2 is ticked, and Pat comes in on March 4 and is then booked for March 18. The receptionist presses "Invite a client", and enters Sam Lee at lee@example.com.
   - Right answer: she's refused, as she would be had Pat accepted, or is told that the address is Pat's and asked first. She asked to add a client, and NOTES.md says that a time that has started stays in the book "with its client and their name".
   - What it did: it said "They'll get a link by email, to choose a password", as for anyone new. Pat was gone from the list of clients, and the book showed Sam Lee for both March 4 and March 18. Sam signed in to Pat's papers and updates, and read "You're all set". Without bringing a paper, Sam took March 11 from Bo once it opened.
2. **"Choose a time" tells a client that they'll keep a time that anyone ready can take.**
   - Input: Bo holds March 4, which is open to others, and opens "Choose a time". Cy takes March 4.
   - Right answer: no such promise while his time is open. NOTES.md says that nobody can take it "while their screen calls it anything but open", and this is the screen where he decides whether to move to a safer one.
   - What it did: it said "You have Thu Mar 4, 2027 at 9:00 AM, and keep it until you choose another", and nothing on that screen called it open. Once he'd been moved, it said the same of March 11. His first screen and his updates do have it right.
3. **A client who is moved is told that their papers were late, when they weren't.**
   - Input: Ann holds March 11, whose papers are due on March 6, and her list has been complete since March 1. On March 8 an accountant adds a 1099-B. Her grace ends, and on March 9 Cy takes her time.
   - Right answer: a reason that's true, such as that a paper was still missing when her grace ended. NOTES.md says that a notice is true when it's given.
   - What it did: the move was right, but she was mailed "Papers were still missing when they were due". None was.

### For the owner to decide
Each looks deliberate, or follows from NOTES.md, but could hurt someone. I saw each happen.
- **After a mail outage, a client may never be mailed that they've lost their time.** With the relay down, standby moved Ann from March 25 to March 4, and Maxine then took on Nadir's times. Her only mail said that March 4 "is now with maxine" and "That doesn't change when it starts", so she may still come on March 25. Likewise Bo was moved from March 4 to 11, which was then called off, and his only mail was about March 11.
- **Correcting a paper's name can move another client.** Cy stood by, with one misspelled paper missing. The accountant removed it, and added the right one 15 seconds later. By then Cy had Bo's March 4, and Bo stayed moved. The 15 minutes for undoing a slip only follow a tick.
- **A time that's posted by mistake can cost a client their firm one.** In 11 seconds, standby gave Ann the wrong time, and gave her March 25 to Cy. Calling off the wrong one left her with no time and no request.
- **Asking for a second W-2 does nothing, and doesn't say so.** The form warned that adding it "puts their time back in pencil", and then took it. Ann's list was unchanged, and she stayed firm.
- **A semicolon splits a paper's name too,** though NOTES.md only names the comma. "W-2; spouse" asked for a paper called "spouse". The double quotes that protect a comma stay in the name.
- **A mistyped address can't be corrected.** Once the client has a list or a time, the invitation can't be withdrawn. Whoever has that address can accept it and read the client's name and papers, unless staff notice and disable the account.
- **"Disable" doesn't ask first, and "Enable" doesn't undo it.** Ann lost her request to stand by that way, and wasn't told.
- **An invitation outlives the admin who sent it.** One invited another address as an admin, and was then disabled. The link still worked, and gave an admin's powers. So check People for invitations when an admin leaves.
