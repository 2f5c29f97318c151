// The only ways to change the private tables. Each finds its rows through access.stet, as the user
// whom the change is made for.
part of state

// ## Loops

// Returns the new loop's id.
pub fn State.add_loop(edit self, edit tx: Tx, planned: Plan) -> Text {
  (shown, heights) = planned.split()
  id = tx.new_id()
  @loops.insert(id, Loop { surveyor_id: tx.user_id, course: shown })
  @heights.insert(id, Private(tx.user_id, heights))
  id
}

pub fn State.replace_loop(edit self, tx: Tx, id: Str, planned: Plan) {
  _ = @own_loop(tx.user_id, id)
  (shown, heights) = planned.split()
  @loops.put(id, Loop { surveyor_id: tx.user_id, course: shown })
  @heights.put(id, Private(tx.user_id, heights))
}

pub fn State.remove_loop(edit self, tx: Tx, id: Str) {
  _ = @own_loop(tx.user_id, id)
  @loops.remove(id)
  @heights.remove(id)
}
