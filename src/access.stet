// Who may see and do what. Queries and mutations get their rows from these functions, and don't
// test the caller themselves.
part of state

// ## Loops
// A loop is its surveyor's alone.

// Gives the newest first, each with its id.
pub fn State.own_loops(self, staff: Staff) -> List<(Text, Loop)> {
  @loops.all_with_key(it => it.surveyor, staff.id).reversed().to_list()
}
