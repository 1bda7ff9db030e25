// Who may see and do what. Queries and mutations ask here, and don't test the user themselves.
part of state

// The work that takes more than a place at the front desk.
pub table Duty | least_role: Role | refusal: Str {
  post_times   | :accountant      | "Only an accountant can post times."
  run_practice | :admin           | "Only an admin can do that."
}

pub fn duties_of(rank: Int) -> List<Duty> {
  Duty.all.filter(duty => rank >= duty.least_role.rank())
}

pub fn permit(staff: Staff, duty: Duty) {
  if staff.role < duty.least_role.rank() { fail calls.forbidden(duty.refusal) }
}
