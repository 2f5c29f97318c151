// Who may see and do what. Queries and mutations get their rows from these functions, and don't
// test the caller themselves.
part of state

// ## Loops
// A loop is its surveyor's alone.

// Gives the newest first, each with its id.
pub fn State.own_loops(self, staff: Staff) -> List<(Text, Loop)> {
  @loops.all_with_key(it => it.surveyor, staff.id).reversed().to_list()
}

pub fn State.own_loop(self, surveyor_id: Str, id: Str) -> Loop {
  if @loops.get(id) is some(saved) and saved.surveyor_id == surveyor_id { return saved }
  fail calls.not_found("You have no such loop.")
}

// The loop together with its private heights.
pub fn State.own_plan(self, surveyor_id: Str, id: Str) -> Plan {
  claim if succeeds { @loops.row(id)?.surveyor_id == surveyor_id }

  saved = @own_loop(surveyor_id, id)
  stored = @heights.get(id) else panic("every loop has heights")
  heights = stored.read(private_rows.read_as(surveyor_id)) else panic("they're its surveyor's")
  Plan(saved.course, heights)
}
