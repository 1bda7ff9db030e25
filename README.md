# Appointments for the Prepared

A tax practice's appointment book. A client pencils in a time, and it becomes firm once the front desk has ticked off every paper on their list. If papers are still missing when they're due, a client who is ready may take the time, and the first client moves to the next free one that's at least as long. A client gets a day's grace after a move, or when their papers go missing, and nobody is moved in the last 12 hours. A client can also stand by, and is then given a time that suits them when it comes up. If an accountant leaves, their clients are told, and a colleague can take on their times from the book. Each client keeps theirs. NOTES.md has the rules, who may do what, and any open question.

Three things that a practice should know:
- **Anyone can join and hold a time.** Nobody can take it from them until they're given a list, so give one to each client whom the book flags, or call their time off.
- **A list counts until it's cleared.** A client with last year's ticks is ready, and can take someone's time, by hand or by standby. So clear each list for a new year.
- **Each client needs their own address.** Inviting a second person at one is refused, but namesakes who share one can't be told apart. The second would be sent a link to the first's file.

## Starting it
    ADMIN_EMAIL=you@example.com ADMIN_PASSWORD=… stet run --watch

Open http://127.0.0.1:8081 and sign in. Set up the practice, invite an accountant and a receptionist under People, and post some times. An admin can do both of their jobs too, and can demote or disable any other admin. Clients join by themselves, or are invited. Until there's a mail relay, `stet run` prints each mail, with its code or link. It needs Node 22.15 or later, as the tests do.

    stet prove --thorough             # proves the claims
    stet test --thorough --scripts    # runs the tests, and opens the built app in Chromium

## What's proved
Four things that many of these rules rest on are only tested:
- **Who is a client, and which accountants are still there.** The rules go by two lists that the app keeps, which aren't proved to match people's accounts. An accountant has left if they're disabled, or are no longer an accountant or an admin.
- **The accountant's name.** It's proved which accountant a time is with, but not that a screen or a notice gives the right name for them.
- **That a notice reaches its client.** Where a client is told or warned, it's proved that a notice is saved, but not that it's shown or mailed, or how it's worded.
- **Dates and hours.** The rules compare moments. Reading those on the office's clock is only tested, as when working out a due date or seeing whether a time fits a request to stand by.

### For every change that the server can make (src/rules.stet)
- A client whose list is complete when the change is saved is never displaced.
- A client is only displaced if papers are missing and due. Their time goes to the client who asked, by hand or by standing by, whose list is complete. They get a later time that's at least as long, and no such time is passed over if it's free and its accountant is still there.
- Nobody is displaced during their grace, or in the last 12 hours before their time.
- A client gets exactly 24 hours' grace when they're moved, and when their list goes from no papers missing to some while they hold a time. Nothing else starts or changes one, and it ends when they leave that time.
- Nobody newly gets a time whose accountant has left.
- Staff can't move a client. They can call an appointment off, and then its time leaves the book and the client has none. Each rule is about one change, so staff can still book that client again afterward, or post the same hour anew.
- Only a client has a time to come, and no time has two clients. Only staff decide who is a client, apart from someone who is joining.
- Nothing about a posted time changes but its accountant. It only passes before it starts, from someone who has left, to the accountant or admin who asked. Its client keeps it, with any grace, and is told.
- When an accountant leaves or comes back, each client who holds one of their times to come is told so, with that time. Nobody is told so by any other change.
- An accountant's times never overlap. The time zone is set before any is posted, and stays while any is to come.
- Nobody books a time that has started, or removes one from the book. The book keeps who had it, and their name.
- When someone else moves a client, books them or calls them off, they're told just that, with the right times. They're also told when their list grows, becomes complete or stops being complete.
- A client is warned at once if any of these leaves their time open to others, or within two days of opening: someone else gives them that time, their list goes from no papers missing to some, their accountant comes back, or the time is taken on. That's unless it can't open any more. Choosing such a time themselves brings no warning notice.
- A notice has the right facts when it's saved, and is never changed or removed. Only its client marks it as seen. One about a list that has grown counts all the papers that are missing. So does its mail, as it's sent (src/telling.stet), though putting that number into words is only tested.
- A warning allows for any grace, and none is given about a time that can't open any more. While a time's accountant has left, no new warning says that it's open or is going to be. One that's due before it would open gives that moment, and says why nobody can take it for now.
- Whenever a client's booking or reminder changes, their next reminder is left set, unless their time has opened. Sending it is only tested.
- Once someone has a name, only they change it. So an invitation never changes the name on a file. That a second person is refused at the same address is only tested.
- Only staff tick papers, and only an accountant or an admin posts times or changes what's on a list.
- Only a client makes or changes their request to stand by, and it then goes to the back of the line. It ends when they change or give up a time that they hold, or stop being a client. A new booking doesn't revive one that has run out. Nobody else can end it, unless it has run out, or they're disabled or no longer a client.

### Standby (src/serving.stet)
- It only gives a client a time that suits: one that fits their own request, is over 24 hours away, and is earlier than any that they hold and at least as long. Their request has to stand, and their list has to be complete, with every tick at least 15 minutes old.
- Nobody ahead of them in line could have been served, with that time or any other. They get the earliest free time that suits, or else the earliest open one, and of two that start together, the first posted. The order of posting is taken on trust from Stet's library.
- It moves nobody else, apart from a client whose time they could have taken by hand just then. Each move is saved as that client's own change, so all of the rules above apply to it. None of the app's other code can act for a client.
- Their request ends, and they're told their new time and any time that it replaces.
- The search comes up empty only if nobody could be served. That it runs every ten seconds, and goes on until then, is only tested.

Each move searches afresh, so a burst of them takes a while. Measured by hand with 17,000 times, 2,000 moves took about 20 seconds. Behind 1,000 year-long requests that nothing suited, 800 took over a minute and a half.

### Taking on a colleague's times (src/times.stet)
- It's refused just when the caller isn't an accountant or an admin who is still there, the other person is still there, or they have no time to come that's clear of the caller's own.
- Otherwise every such time passes to the caller, and no other time changes. Nor does any booking, grace, list or request to stand by.

Which times pass, and when it's refused, are proved for a book whose times are in order and don't overlap, which a start checks and every change keeps. The counts that the caller is shown, and the list that they pick from, are only tested.

Measured by hand, taking on 104,000 times, 3,000 of them held, took under four seconds. That's two years of ten-minute times, day and night. Telling those clients that their accountant had left, or was back, took a quarter of a second or less.

### What a client is sent (src/appointment.stet)
- They're sent when their own time starts, when its papers are due, when it opens to others, grace included, and when it stops being open. They're sent each paper on their list, and whether it's missing.
- Their time is marked as open just when its accountant is there, papers are missing, and it has opened and not yet closed. Nobody can take it otherwise. Staff are sent the same mark.
- If their accountant has left, their time is marked as that, and not as firm, open or in pencil. Nobody can take it then, and staff are sent the same mark. How the page words and counts each mark is only tested.
- They get their own request to stand by, for just as long as it stands.
- They're offered every time that's free or that they may take, and no other. That leaves out the times of anyone who has left.

The length that's shown for a time is only tested.

### That no client learns who another is (src/privacy.stet)
- What a client is sent, or why they're refused, depends only on their own file and request, the practice's details, the posted times, the accountants' names and whether they're still there, and which times are held and which are open. It doesn't depend on who the other clients are, or on who is standing by, for what, or where in line.
- That covers reading their screen, their choices, their account, the list of accountants and the practice's details. It also covers penciling in, taking or giving up a time, making, changing or withdrawing a request, marking a notice as seen and changing their name. None of those copies anything of another client's into their file.
- A notice about a client's time has nothing in it but times and, at most, its accountant's name.

An accountant who becomes a client is still named to whoever holds one of their times. A client who watches the book may guess that someone was standing by, though not who. Nothing is proved about how long a reply takes.

### That a fair request goes through (src/appointment.stet, src/desk.stet, src/papers.stet)
Penciling in, taking a time, giving one up, a booking by the desk, calling off and ticking a paper are each refused just when the rules say, or when the screen was out of date. Otherwise they do what was asked. No other client is moved, apart from the one whose time is taken, and a tick changes no other paper.

A time that a client chooses is with the accountant whom their confirmation names, and is firm if that says it would be. Otherwise they're refused. That the confirmation matches what they read is only tested, as is what "Choose a time" says of their own time.

### Where the proofs stop
- They're about calls that return, so a panic is left to the tests.
- They take the library's word for how the store works, who is signed in and what their role is. That a client has one booking at most comes from the store's keys.
- They end at what the server sends, so a screen or a dialog can be out of date.
- They're about this build's changes. Of the rows that are saved already, a start only checks that times are in order and don't overlap, and that each list is under its owner's id.

## What's checked as it runs
- That a time's papers are due before it starts, and lasts no more than eight hours. It's proved that no other is saved, but only because posting and taking on test each one and panic. A test tries every clock change of the next two years, in every zone.
- Each named rule in src/rules.stet, again, on every change.

## What's only tested
- Working out due dates on the office's clock, which times a posting makes, and when reminders are sent.
- The words of each notice, including the reason for a move, that it's shown and mailed, and that a mail which is held up is only sent if it's still true.
- Accounts and invitations, that only an admin changes a role, and that each role is refused the routes that aren't for it.
- That joining, signing in and the staff's routes give no client away, by playing a scene with different clients and comparing every reply.
- That other requests go through, such as posting times or writing a list, and that no request panics.
- Putting together the staff's week, with its marks on the times of an accountant who has left, their list of clients and each file, and which times a removal takes out.
- Which requests to stand by are refused, that one ends when its client is disabled and survives their first time, and who staff are shown as passed over.
- Races, crashes and lost replies.
- Everything on the page.

Offering and taking a time, when a grace ends, serving a whole line, who is told of an accountant's leaving, and taking on a colleague's times are also compared with a plain model.

## Finding your way
- src/state.stet is the saved data. Its parts are rules, rule_meanings, telling_rules and standby_rules (how it may change), access and offering (who may see it), diary (how times fit together), and booking, taking, taking_on, standing_by, serving, telling and reminding (which change it). The parts terms and knowing are only for claims. src/routes.stet lists the modules that the page calls.
- site/src/ is the page, with a file for each screen. share/ is code that both sides use.
- The page uses Stet's look, data table, dialogs, menus, comboboxes, toasts, tooltips and icons. It leaves out uploads, since papers come to the desk and the app never holds them. The week isn't a data table, since its days are separate lists with no rows in common. A request's accountant is a plain select and not a combobox, since a practice has few.

## Putting it online
Stet's pages are experimental.

For a hosting service, run `stet release --verify --target x86_64-linux-gnu` and then `stet deploy docker`, which adds a Dockerfile and out/backup. Ship everything in out/, and give it these settings. `stet doc DEPLOY BACKUPS` has the rest.
- HOST=0.0.0.0 serves other machines, and PORT is 8080 by default. HOSTS lists the names that people call it by, separated by commas, such as notes.example.com or a router's nas.lan or nas.fritz.box. The server refuses any other, apart from an address or a local name such as localhost.
- STET_BEHIND_PROXY=https says that a proxy in front of it handles TLS. With no proxy, as on a local network, set it to `none`. Passwords and cookies then travel unencrypted.
- DATA is the folder that it saves in, which has to be on a disk that lasts. After the first start, set DATA_THERE=1, so that it won't start empty if that disk is missing. Back it up with `out/backup --from FOLDER --to NEW_FOLDER`, and never with cp.
- ADMIN_EMAIL and ADMIN_PASSWORD add an admin. Use an address that's yours, since its mail can reset the password. If no admin can sign in, a new address adds another.
- SMTP is the mail relay's HOST:PORT, and SMTP_LOGIN is user:password@HOST if it needs a login. MAIL_FROM is the sender's address, and SITE_URL is where a mail's links lead.
