// What the shelves hold of a moment's history, going by the files' names. Restores, repairs and
// looks all choose their route from this.
import ./backups
import ./database { Database }
import ./log
import ./losses
import ./runs
import ./timeline { Holdings, Lsn }

pub fn holdings_for(db: Database, moment: Lsn) -> Holdings {
  held = Holdings { backups: backups.moments(db), log: log.spans(db), runs: runs.spans(db) }
  losses.kept(held, db.losses_to(moment))
}
