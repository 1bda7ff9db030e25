# Appointments for the Prepared

This is a web app that keeps a tax practice's appointment book. An appointment is wasted if the client's papers aren't in, so the book favors clients who are ready.

Accountants post times, and give each client a list of papers to bring. The front desk ticks the papers off as they arrive. Any client can pencil in a free time, and it becomes **firm** once their whole list is ticked.

If papers are still missing when they're due, the time becomes **open**, and a client who is ready may take it. The late client is moved to the next free time that's at least as long, and neither learns who the other is. A client has a day's **grace**, in which their time can't be taken, after they're moved or their papers go missing. Nobody is moved in the last 12 hours before their time.

A client can also **stand by**, by saying which times would suit them. They're then given one as soon as it comes up and it's their turn. If an accountant leaves, their clients are told, and a colleague can **take on** their times. Each thing that a client is told is an **update**, which shows on their screen and is mailed to them.

NOTES.md has the exact rules, and says who may do what.

## Trying it
You need Stet, and Node 22.15 or later. Start the app from this folder:

    ADMIN_EMAIL=admin@example.com ADMIN_PASSWORD=a-password stet run --watch

Then open http://127.0.0.1:8081. Until there's a mail relay, each mail is printed in the terminal. In this example, Ann is ready and takes a time from Bo, who is late. Press "Sign out" whenever you change person.

1. Sign in as admin@example.com, with the password `a-password`. An admin can do an accountant's job and the front desk's. Press "Set up the practice", type a name, and press "Save".
2. Go to "Book", and press "Post times". Set both the first and the last day to three days from today, tick "Sat" and "Sun" too, and set "Until" to 11:00 AM. Press "Post 2 times". Papers are due five days before, so for these times they're due already.
3. Press "Create an account", and join as Ann at ann@example.com, with the code that's printed in the terminal. Do the same for Bo at bo@example.com.
4. As the admin, open Bo under "Clients". Type `W-2` under "Ask for papers", press Enter, and press "Add to their list". Do the same for Ann, and then tick her W-2.
5. As Bo, go to "Choose a time", press 9:00 AM, and press "Pencil in this time". His W-2 is overdue, so his screen says "Open to others".
6. As Ann, go to "Choose a time", where 9:00 AM says "Open to you". Press it, and then "Take this time". Her screen says "Firm".
7. Sign in as Bo. He reads that his appointment has moved to 10:00 AM, and that it's "Penciled in".
8. As the admin, open Bo under "Clients", and tick his W-2. His new time is now "Firm".

A real practice would also invite its accountants and receptionists under "People". Clients can join by themselves, or be invited. An admin can demote or disable any other admin.

## What a practice should know
- **Anyone can join and hold a time.** Nobody can take it from them until they're given a list, so give one to each client whom the book shows as "Awaiting list", or call their time off.
- **A list counts until it's cleared.** A client with last year's ticks, or whose visit is over, is still ready, and can take someone's time, by hand or by standby. So clear each list for a new year.
- **Each client needs their own address.** Inviting a second person at one is refused, but namesakes who share one can't be told apart. The second would be sent a link to the first's file.

The app also has these known gaps.
- **After a mail outage, a client may never be mailed that their old time is gone.** If their new time is called off or taken on meanwhile, the mail about the move can be dropped as out of date. So phone each client whose file says "Not seen yet".
- **An invitation outlives the admin who sent it.** Its link still works, even if it makes another admin. When an admin leaves, look under "People" for anyone who is "Invited", and withdraw those that you don't expect.
- **Once an invited client has a file, staff can't correct their address or their name.** Check both before you give them a list or a time. A client can change their own name after signing in. If the address is wrong, disable that account at once, since whoever gets its link could read the file. Then call off its time, invite the right address, and write the list again.
- **Standby acts within seconds, and nobody is moved back.** It can give away a time that's posted by mistake, and the old time of the client who gets it. So check a posting before you confirm it. Removing a client's last missing paper can also make them ready at once. To correct a paper's name, add the right one before you remove the wrong one.
- **Standby only looks for an earlier time,** even for a client whose accountant has left. Have a colleague take on that time, or ask the client to choose another.
- **A disabled client keeps their time, and gets no mail.** They can still be booked or moved, and only "People" shows that they're disabled. So call their time off, or phone them.
- **"Disable" doesn't ask first.** It ends a client's request to stand by, which "Enable" doesn't bring back, so tell them to ask again.
- **Asking twice for the same paper does nothing.** Give a second one a name of its own, such as "W-2 for spouse".
- **A client who takes a time can give it up again,** and whoever they moved stays moved. That client can choose their old time again while it's free.
- **A large burst of standby moves can take over a minute.** With 17,000 times and 1,000 year-long requests that nothing suited, 800 moves once took over a minute and a half. If the line is that long, let it settle after posting before you tell anyone that a time is free.

## What's proved, and what's only tested
A proof covers every input, and a test covers just those that it tries. These two commands check everything below, and take several minutes each:

    stet prove --thorough             # proves the claims
    stet test --thorough --scripts    # runs the tests, and opens the built app in Chromium

### Proved of every change that the server can save
These are in src/rules.stet. Each named rule there is also checked again as a change is saved.
- **A client who is ready is never moved.** A client is only moved if their papers are missing and due, and never during their grace or in the last 12 hours. Their time goes to the ready client who asked for it, by hand or by standing by.
- **A client who is moved gets the next free time** that's later, is at least as long, and has an accountant who is still there.
- **A grace lasts exactly 24 hours.** It starts just when a client is moved, or when their list goes from no papers missing to some while they hold a time. It ends if they leave that time.
- **Staff can't move a client.** They can call an appointment off, and its time then leaves the book. Each rule is about one change, so they can still book that client again afterward, or post the same hour anew.
- **The book stays sound.** No time has two clients, only a client has a time to come, and an accountant's times never overlap. A time that has started can't be booked or removed, and keeps its client and their name. The time zone is set before any time is posted, and stays while any is to come.
- **Nobody newly gets a time whose accountant has left.** Such a time can pass to the accountant or admin who asks for it, before it starts, and its client keeps it. Nothing else about a posted time ever changes.
- **An update is saved for a client** when someone else moves them, books them or calls them off, and when their accountant leaves, comes back or is replaced. One is also saved when their list grows, becomes complete or stops being complete.
- **A client with papers missing is warned at once** if their time is open, or will be within two days, when someone else gives it to them, their papers go missing, their accountant comes back or it's taken on. No warning is given about a time that can't open any more, and none says that a time is going to open while its accountant has left. Until their time opens, their next reminder stays set.
- **An update has the right facts when it's saved,** and is never changed or removed. Only its client can say that they've seen it. One about a list that has grown counts all the papers that are missing, and its mail counts those that are missing as it's sent (src/held_up_mail.stet).
- **Only the right people change things.** Only staff tick papers or decide who is a client, apart from someone who is joining. Only an accountant or an admin posts times or changes what's on a list. Once someone has a name, only they change it.
- **A request to stand by is its client's own.** Only they make or change it, and it then goes to the back of the line. It ends when they change or give up a time that they hold. Nobody else can end it, unless it has run out, or they're disabled or no longer a client.

### Proved of particular requests
- **A fair request goes through** (src/appointment.stet, src/desk.stet, src/papers.stet). Penciling in, taking a time, giving one up, a booking by the desk, calling off and ticking a paper are each refused just when the rules say, or when the screen was out of date. Otherwise they do what was asked. A time that a client chooses is with the accountant whom their confirmation names, and is firm if that says it would be.
- **A client is sent the truth about their time** (src/appointment.stet). They're sent when it starts, when its papers are due, when it opens and stops being open, and which papers are missing. They're sent whether it's firm, in pencil, open, or without an accountant, and nobody can take it unless they're sent that it's open. The book gives staff the same answer to that. A client is offered every time that's free or that they may take, and no other.
- **Standby is fair** (src/serving.stet). It only gives a time that suits a client's own request, once their list is complete and its newest tick is 15 minutes old. Nobody ahead of them in line could have been served. They get the earliest free time that suits, or else the earliest open one. Their request then ends, and an update is saved for them. It moves nobody whom they couldn't have moved by hand, and its search comes up empty only if nobody could be served.
- **Taking on a colleague's times passes just the right ones** (src/times.stet). Those are the times to come of someone who has left, apart from any that overlap the caller's own. It's refused just when there are none, or the caller isn't an accountant or an admin who is still there. That's proved for a book whose times are in order and don't overlap, which a start checks and every change keeps. No booking, grace, list or request changes.
- **No client learns who another is** (src/privacy.stet). What a client is sent, or why they're refused, depends only on their own file, the practice's details, the accountants, the posted times, and which of those are held or open. That covers reading their screens, choosing or giving up a time, standing by, dismissing an update and changing their name. A client who watches the book may still guess that someone was standing by, and an accountant who becomes a client is still named to whoever holds one of their times.

### Only tested
The proofs rest on the first four of these.
- **Who is a client, and which accountants are still there.** The proofs go by two lists that the app keeps, and it's only tested that those match people's accounts.
- **An accountant's name.** It's proved which accountant a time is with, but not that a screen or an update gives the right name for them.
- **That an update reaches its client.** Its wording, showing it, mailing it, sending reminders on time, and dropping a held-up mail that's no longer true are all only tested.
- **Dates and hours on the office's clock.** That includes working out due dates, which times a posting makes, and whether a time fits a request to stand by.
- **Everything on the page,** including the length that's shown for a time, and that a confirmation matches what the client read.
- **Most of what staff are shown:** the week and its counts, the list of clients, each file, the standby line, and how many times were taken on.
- **Accounts and invitations,** that only an admin changes a role, and that each role is refused what isn't for it. It's also only tested that joining, signing in and the staff's screens give no client away.
- **That other requests go through,** such as posting times, removing them or writing a list, and which requests to stand by are refused.
- **That standby runs** every ten seconds, and goes on until nobody can be served.
- **Races, crashes and lost replies,** and that no request panics.

Some tests compare the app with a plain model, on generated steps. They cover offering and taking a time, when a grace ends, serving a whole line, who is told of an accountant's leaving, and taking on a colleague's times.

### Where the proofs stop
- They're about calls that return, and end at what the server sends. They say nothing of how long a reply takes, or of a screen that's out of date.
- They take the word of Stet's library for how data is stored, which time was posted first, who is signed in and what their role is. That a client has one booking at most comes from how bookings are stored.
- They're about this build's changes. Of the data that's saved already, a start only checks that each time is in order, that an accountant's times don't overlap, and that each list is filed under its owner.
- A time is in order if its papers are due before it starts, and it lasts at most eight hours. That's checked on every call that posts or takes on times, which panics otherwise. A test tries every clock change of the next two years, in every zone.

## Finding your way
The server is in src/, the page is in site/src/, and share/ has code that both use.

src/routes.stet lists the modules that the page calls. src/state.stet is the saved data, and these files are its parts:

| Files in src/ | What they hold |
|-|-|
| rules, rule_meanings, telling_rules, standby_rules | How the data may change |
| access, offering | Who may see it, and which times a client is offered |
| holding | How surely a client has their time |
| diary, making_room | How times fit together, and which would do for a client who is moved |
| booking, taking, taking_on | Who gets which time |
| standing_by, serving | The standby line, and working through it |
| telling, reminding, marking_seen | Saving updates, which the code calls notices, and which of them a client has seen |
| held_up_mail | What a queued mail says by the time that it's sent |
| terms, knowing | The words that claims are written in, which are never built |

Most tests are scenes, which run the real server and page on a simulated network and clock. Each .tests file in src/ is named for the module or the topic that it tests. src/helpers.tests has all the helpers that scenes share, and src/readme.tests plays the example above.

The page has a file for each screen. It uses Stet's look, data table, dialogs, menus, comboboxes, toasts, tooltips and icons. It leaves out uploads, since papers come to the desk and the app never holds them. The week isn't a data table, since its days are separate lists with no rows in common. A request's accountant is a plain select and not a combobox, since a practice has few.

## Putting it online
Stet's pages are experimental.

For a hosting service, run `stet release --verify --target x86_64-linux-gnu` and then `stet deploy docker`, which adds a Dockerfile and out/backup. Ship everything in out/, and give it these settings. `stet doc DEPLOY BACKUPS` has the rest.
- HOST=0.0.0.0 serves other machines, and PORT is 8080 by default. HOSTS lists the names that people call it by, separated by commas, such as notes.example.com or a router's nas.lan or nas.fritz.box. The server refuses any other, apart from an address or a local name such as localhost.
- STET_BEHIND_PROXY=https says that a proxy in front of it handles TLS. With no proxy, as on a local network, set it to `none`. Passwords and cookies then travel unencrypted.
- DATA is the folder that it saves in, which has to be on a disk that lasts. After the first start, set DATA_THERE=1, so that it won't start empty if that disk is missing. Back it up with `out/backup --from FOLDER --to NEW_FOLDER`, and never with cp.
- ADMIN_EMAIL and ADMIN_PASSWORD add an admin. Use an address that's yours, since its mail can reset the password. If no admin can sign in, a new address adds another.
- SMTP is the mail relay's HOST:PORT, and SMTP_LOGIN is user:password@HOST if it needs a login. MAIL_FROM is the sender's address, and SITE_URL is where a mail's links lead.
