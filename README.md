# Appointments for the Prepared

A tax practice's appointment book. A client pencils in a time, and it becomes firm once the front desk has ticked off every paper on their list. If papers are still missing when they're due, a client who is ready may take the time, and the first client moves to the next free one. NOTES.md has the rules, who may do what, and the questions that the brief left open.

## Starting it
    ADMIN_EMAIL=you@example.com ADMIN_PASSWORD=… stet run --watch

Open http://127.0.0.1:8081 and sign in. Set up the practice, invite an accountant and a receptionist under People, and post some times. An admin can do both of their jobs too, and can demote or disable any other admin. Clients join by themselves, or are invited. Until there's a mail relay, `stet run` prints each mail, with its code or link. It needs Node 22.15 or later, as the tests do.

    stet prove --thorough             # proves the claims
    stet test --thorough --scripts    # runs the tests, and opens the built app in Chromium

## What's proved
For every change that the server can make (src/rules.stet):
- A client whose list is complete when the change is saved is never displaced. Staff can still call an appointment off, but then its time leaves the book.
- A client is only displaced if papers are missing and due. Their time goes to the client who asked, whose list is complete, and they get a later time.
- Whenever someone else changes a client's time, a notice is saved for them. What it says, and its mail, are only tested.
- A posted time never changes. Nobody books a time that has started, or removes one from the book.
- Only staff tick papers, and only an accountant or an admin posts times or changes what's on a list.

For taking a time (src/taking.stet):
- The displaced client gets the earliest later time that's free, and nobody else is moved.
- The function that decides allows it exactly when the taker is ready, the holder is late and a later time is free. That an allowed request then goes through is only tested.

A client can't have two times to come, and a time can't have two clients, because of the store's keys. The proofs take the store's word for how it works.

## What's only tested
- That no client learns who another is. Only one module can read bookings and checklists, and it's proved that its getters for a client's time, papers and notices refuse other clients. But that no reply gives anyone away is tested, by playing a scene with different clients and comparing every reply.
- The list of times that a client is offered, which is compared with a plain model.
- Working out due dates on the office's clock, overlaps, reminders, mail and accounts.
- Races, crashes, lost replies and screens that are out of date.
- Everything on the page.

## Finding your way
- src/state.stet is the saved data. Its parts are rules and rule_meanings (how it may change), access (who may see it), and booking, taking, telling and reminding (which change it). src/routes.stet lists the modules that the page calls.
- site/src/ is the page, with a file for each screen. share/ is code that both sides use.
- The page uses Stet's look, data table, dialogs, menus, comboboxes, toasts, tooltips and icons. It leaves out uploads, since papers come to the desk and the app never holds them. The week isn't a data table, since its days are separate lists with no rows in common.

## Putting it online
Stet's pages are experimental.

For a hosting service, run `stet release --verify --target x86_64-linux-gnu` and then `stet deploy docker`, which adds a Dockerfile and out/backup. Ship everything in out/, and give it these settings. `stet doc DEPLOY BACKUPS` has the rest.
- HOST=0.0.0.0 serves other machines, and PORT is 8080 by default. HOSTS lists the names that people call it by, separated by commas, such as notes.example.com or a router's nas.lan or nas.fritz.box. The server refuses any other, apart from an address or a local name such as localhost.
- STET_BEHIND_PROXY=https says that a proxy in front of it handles TLS. With no proxy, as on a local network, set it to `none`. Passwords and cookies then travel unencrypted.
- DATA is the folder that it saves in, which has to be on a disk that lasts. After the first start, set DATA_THERE=1, so that it won't start empty if that disk is missing. Back it up with `out/backup --from FOLDER --to NEW_FOLDER`, and never with cp.
- ADMIN_EMAIL and ADMIN_PASSWORD add an admin. Use an address that's yours, since its mail can reset the password. If no admin can sign in, a new address adds another.
- SMTP is the mail relay's HOST:PORT, and SMTP_LOGIN is user:password@HOST if it needs a login. MAIL_FROM is the sender's address, and SITE_URL is where a mail's links lead.
