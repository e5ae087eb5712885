// The rules of the game, which `State.rules` applies to every change. Each compares the saved rows
// as they were before the change with how they are after it.
import server/saved_state { Tx }
import ./roles { Role }
import ./state { State }

// ## Quilts

pub fn curators_start(before: State, after: State, tx: Tx) -> Bool {
  after.quilts.all_new_values(
    before.quilts,
    quilt => quilt.curator_id,
    id => id == tx.user_id and tx.role >= Role.curator.rank(),
  )
}

pub fn terms_stay(before: State, after: State) -> Bool {
  after.quilts.all_changes(before.quilts, (_, old_quilt, new_quilt) => {
    old_quilt is none or new_quilt is none or old_quilt?.plan == new_quilt?.plan
  })
}
