// Terms for the claims that follow a change from the log, through a run, to a restored page.
//
// A proof can't see what a file holds. So these claims are about every `history`, which is a list
// of all the changes ever made, with change n at index n - 1. Each says that if the blocks which a
// function read were true to that history, then so is what it passes on.
import ./changes { Change }

// Whether `changes` are the ones that follow moment `after`.
pub spec fn follow(changes: [Change], history: [Change], after: Int) -> Bool {
  0 <= after
    and after + changes.size <= history.size
    and changes == history[after..after + changes.size]
}
