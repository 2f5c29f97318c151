// The rules about saved data. They run after every change, whichever mutation made it, and if one
// is broken then nothing is saved. state.tests breaks each on purpose.
part of state

pub State is saved_state.Stored {
  keeps_members = true
  keeps_jobs = true
  staff_role = Role.surveyor.rank()  // The lowest rank for an export that takes `Staff`.

  fn rules(before: State, after: State, edit tx: saved_state.Tx) {
    State { names, loops, heights } = after
    is_surveyor = tx.role >= Role.surveyor.rank()

    only_own_name = names.all_changes(before.names, (member_id, _, _) => member_id == tx.user_id)
    tx.guard_rule("only a surveyor can set someone else's name", only_own_name or is_surveyor)

    only_own_loops = loops.all_old_rows(before.loops, row => row.surveyor_id == tx.user_id)
      and loops.all_new_values(
        before.loops,
        row => row.surveyor_id,
        id => id == tx.user_id and is_surveyor,
      )
    tx.guard_rule("only a surveyor has loops, and only they can change them", only_own_loops)

    only_own_heights = heights.all_changes(before.heights, (id, _, _) => {
      (before.loops.get(id) else loops.get(id))?.surveyor_id == tx.user_id
    })

    tx.guard_rule("only a loop's surveyor sets its heights", only_own_heights)
  }
}
