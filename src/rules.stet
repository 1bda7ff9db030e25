// The rules that every change has to keep, whichever mutation, job or sign-up made it. Each is
// tested as a change is saved, and `proved require` also shows that no code can break it.
// rule_meanings.stet, telling_rules.stet and standby_rules.stet say what each one asks, and their
// tests break each on purpose.
part of state

pub State is saved_state.Stored {
  keeps_members = true
  keeps_jobs = true
  staff_role = Role.receptionist.rank()  // The lowest rank for an export that takes `Staff`.

  fn rules(before: State, after: State, edit tx: Tx) {
    // A new table won't compile until it's listed here, as a reminder to give it rules.
    State {
      practice: _,
      names: _,
      clients: _,
      accountants: _,
      slots: _,
      checklists: _,
      bookings: _,
      visits: _,
      notices: _,
      reminders: _,
      last_seen: _,
      standbys: _,
    } = after

    kept_names = tx.keeps_rule(
      "only staff can set someone else's name",
      sets_names_properly(before, after, tx),
    )
    proved require kept_names

    kept_own_names = tx.keeps_rule(
      "once someone has a name, only they change it",
      renames_only_the_caller(before, after, tx),
    )
    proved require kept_own_names

    kept_named = tx.keeps_rule(
      "a client keeps their name while they have a list, or any time in the book",
      keeps_names_in_use(before, after),
    )
    proved require kept_named

    kept_clients = tx.keeps_rule(
      "only staff decide who is a client, apart from someone who is joining",
      lists_clients_properly(before, after, tx),
    )
    proved require kept_clients

    kept_files = tx.keeps_rule(
      "only an admin can take a client who has a file off the list of clients",
      keeps_clients_with_files(before, after, tx),
    )
    proved require kept_files

    kept_accountants = tx.keeps_rule(
      "the list of accountants only changes to agree with their accounts",
      lists_accountants_properly(before, after, tx),
    )
    proved require kept_accountants

    kept_practice = tx.keeps_rule(
      "only an admin can set up the practice",
      sets_practice_properly(before, after, tx),
    )
    proved require kept_practice

    kept_zone = tx.keeps_rule(
      "the time zone is set before any time is posted, and stays while any is to come",
      keeps_the_zone(before, after, tx),
    )
    proved require kept_zone

    kept_posting =
      tx.keeps_rule("an accountant posts their own times, ahead", posts_properly(before, after, tx))
    proved require kept_posting

    kept_times = tx.keeps_rule(
      "only a time's accountant ever changes, and its client then keeps it",
      changes_only_accountants(before, after),
    )
    proved require kept_times

    kept_passing = tx.keeps_rule(
      "a time only passes from someone who has left, to the accountant who asked",
      passes_properly(before, after, tx),
    )
    proved require kept_passing

    kept_removal = tx.keeps_rule(
      "only staff can remove a time, and no client is left holding it",
      removes_properly(before, after, tx),
    )
    proved require kept_removal

    kept_ticks = tx.keeps_rule("only staff can tick a paper off", ticks_properly(before, after, tx))
    proved require kept_ticks

    kept_lists = tx.keeps_rule(
      "only an accountant decides what's on a list",
      writes_lists_properly(before, after, tx),
    )
    proved require kept_lists

    kept_to_come =
      tx.keeps_rule("nobody books a time that has started", books_ahead(before, after, tx))
    proved require kept_to_come

    kept_withheld = tx.keeps_rule(
      "nobody newly gets a time whose accountant has left",
      books_with_an_accountant(before, after),
    )
    proved require kept_withheld

    kept_past = tx.keeps_rule(
      "a time that has started stays in the book, with its client",
      keeps_the_past(before, after, tx),
    )
    proved require kept_past

    kept_visits = tx.keeps_rule(
      "a visit is only saved for the client who held that time, and is never removed",
      records_visits_properly(before, after, tx),
    )
    proved require kept_visits

    kept_ready = tx.keeps_rule(
      "a client whose list is complete is never displaced",
      spares_the_ready(before, after, tx),
    )
    proved require kept_ready

    kept_late = tx.keeps_rule(
      "a client is only displaced once their missing papers are due",
      displaces_only_the_late(before, after, tx),
    )
    proved require kept_late

    kept_in_grace = tx.keeps_rule(
      "nobody is displaced during their grace",
      spares_those_in_grace(before, after, tx),
    )
    proved require kept_in_grace

    kept_last_hours = tx.keeps_rule(
      "nobody is displaced in the last 12 hours before their time",
      spares_the_last_hours(before, after, tx),
    )
    proved require kept_last_hours

    kept_taker = tx.keeps_rule(
      "a time is only taken by a client whose list is complete, for themselves",
      gives_to_the_ready(before, after, tx),
    )
    proved require kept_taker

    kept_later = tx.keeps_rule(
      "a client who is displaced gets a later time",
      gives_a_later_time(before, after, tx),
    )
    proved require kept_later

    kept_length = tx.keeps_rule(
      "a client who is displaced gets a time that's at least as long",
      gives_as_long_a_time(before, after, tx),
    )
    proved require kept_length

    kept_next = tx.keeps_rule(
      "no free time that would do is passed over for a client who is displaced",
      gives_the_next_free_time(before, after, tx),
    )
    proved require kept_next

    kept_staff = tx.keeps_rule(
      "staff can call an appointment off, but can't move its client",
      keeps_staff_from_moving(before, after, tx),
    )
    proved require kept_staff

    kept_choice = tx.keeps_rule(
      "only staff can book a time for someone else",
      books_for_others_properly(before, after, tx),
    )
    proved require kept_choice

    kept_told = tx.keeps_rule(
      "a client is told just what someone else did to their time",
      tells_the_client(before, after, tx),
    )
    proved require kept_told

    kept_introduced = tx.keeps_rule(
      "a client whose time passes to another accountant is told whom it's now with",
      tells_of_passing(before, after),
    )
    proved require kept_introduced

    kept_informed = tx.keeps_rule(
      "a client whose accountant leaves or comes back is told",
      tells_of_leaving(before, after, tx),
    )
    proved require kept_informed

    kept_holders =
      tx.keeps_rule("only a client has a time to come", books_only_clients(before, after, tx))
    proved require kept_holders

    kept_news = tx.keeps_rule(
      "a client is told when their list grows, becomes complete or stops being complete",
      tells_of_the_list(before, after),
    )
    proved require kept_news

    kept_true =
      tx.keeps_rule("what a notice says is true as it's saved", tells_the_truth(before, after, tx))
    proved require kept_true

    kept_notices =
      tx.keeps_rule("a notice is never changed or removed", keeps_notices(before, after))
    proved require kept_notices

    kept_seen = tx.keeps_rule(
      "only its client marks a notice as seen, and that is never undone",
      marks_seen_properly(before, after, tx),
    )
    proved require kept_seen

    kept_reminders = tx.keeps_rule(
      "a reminder is set for each client whose time hasn't yet opened",
      sets_reminders(before, after, tx),
    )
    proved require kept_reminders

    kept_warned = tx.keeps_rule(
      "a client is warned at once if someone else leaves their time open, or about to be",
      warns_at_once(before, after, tx),
    )
    proved require kept_warned

    kept_grace = tx.keeps_rule(
      "a client gets a day's grace just when they're moved, or their papers go missing",
      gives_grace_properly(before, after, tx),
    )
    proved require kept_grace

    kept_asking = tx.keeps_rule(
      "only a client makes or changes their request, and it goes to the back of the line",
      asks_properly(before, after, tx),
    )
    proved require kept_asking

    kept_requests = tx.keeps_rule(
      "only its client ends a request, unless it has run out or they've gone",
      keeps_requests(before, after, tx),
    )
    proved require kept_requests

    kept_ending = tx.keeps_rule(
      "a request ends when its client leaves their time, has had it, or stops being a client",
      ends_requests(before, after, tx),
    )
    proved require kept_ending

    // This says what the invariants on times come to, without the search that they share with the
    // code. Only a test that breaks a rule on purpose skips the proof.
    if not tx.skips_proof {
      proved require if before.has_sound_times() { after.has_sound_times() }

      // The unique index would refuse such a change, so this shows that it never has to.
      proved require if before.has_no_shared_time() { after.has_no_shared_time() }
    }
  }

  // These are true of all the rows, so a start also tests any that an earlier build saved.
  fn invariants(before: State, after: State, edit checks: saved_state.Checks) {
    kept_order = checks.keeps_rule(
      "a time's papers are due before it starts, and it isn't too long",
      keeps_times_in_order(before, after),
    )
    proved require kept_order

    kept_apart =
      checks.keeps_rule("an accountant's times never overlap", keeps_times_apart(before, after))
    proved require kept_apart

    kept_owners =
      checks.keeps_rule("a list is saved under its owner's id", files_lists_by_owner(before, after))
    proved require kept_owners
  }
}
