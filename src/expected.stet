// What the control file's `State` says of the data file. The next command acts on this, and
// `status` describes it. They agree because neither works it out for itself.
import ./data_file { Move }
import ./database { Database }
import ./timeline { Lsn }

// What has to be done to bring the data file up to the latest moment.
pub type Due =
  | nothing
  | create          // as `init` hasn't finished
  | redo(Move)      // a write has committed
  | renumber(Move)  // a loss has been accepted
  | take_back       // it's at an earlier moment, unless the latest file has turned up
  | restore         // it isn't in use, unless the latest file has turned up

// `moment` is the one that the file has, or is being brought to.
pub data Expected { moment: Lsn, due: Due }

pub fn of(db: Database) -> Expected {
  latest = db.control.latest
  match db.control.state {
    :unmade => Expected { moment: 0, due: :create }
    :holding(moment) => Expected {
      moment,
      due: if moment == latest { :nothing } else { :take_back },
    }
    :writing(span) => Expected {
      moment: latest,
      due: :redo(Move { from: span.first - 1, to: span.last }),
    }
    :renumbering => Expected {
      moment: latest,
      due: :renumber(Move { from: restored_moment(db), to: latest }),
    }
    :restoring => Expected { moment: restored_moment(db), due: :restore }
  }
}

fn restored_moment(db: Database) -> Lsn {
  plan = db.control.last_restore else panic("a restore has a plan, and a loss follows a restore")
  plan.route.target
}
