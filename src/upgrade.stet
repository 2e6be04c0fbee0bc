// A cutter as it was saved before a run could have several jobs. Each of those runs is one job.
import server/store
import ../share/measures { Gears, Grind }
import ./cutter { Cutter, Details, Job, Loan, Note, Reason, Run, Sharpening, Wait }

data LoanV1 { run_id: Text, operator_id: Text, taken_at: Moment }
data RunV1 { loan: LoanV1, gears: Gears, note: Note, handed_in_at: Moment }
data SharpeningV1 { run: RunV1, ground: Grind, was_damaged: Bool, grinder_id: Text, at: Moment }
type PlaceV1 = cabinet | out(LoanV1) | waiting(RunV1)

pub data CutterV1 {
  details: Details,
  sharpenings: List<SharpeningV1> = [],
  place: PlaceV1 = :cabinet,
  scrapped_for: Reason? = none,
}

pub CutterV1 is store.Row

pub fn CutterV1.upgraded(self) -> Cutter {
  Cutter {
    details: @details,
    sharpenings: @sharpenings.map(it => Sharpening {
      run: it.run.upgraded(),
      ground: it.ground,
      was_damaged: it.was_damaged,
      grinder_id: it.grinder_id,
      at: it.at,
    }),
    edge: if @place is :waiting(run) { run.upgraded() } else { none },
    place: match @place {
      :cabinet => :cabinet
      :out(loan) => :out(loan.upgraded())
      :waiting(run) => :waiting(Wait { since: run.handed_in_at, was_called_in: false })
    },
    scrapped_for: @scrapped_for,
  }
}

fn RunV1.upgraded(self) -> Run {
  job = Job { loan: @loan.upgraded(), gears: @gears, note: @note, counted_at: @handed_in_at }
  Run { jobs: [job], gears: @gears }
}

fn LoanV1.upgraded(self) -> Loan {
  Loan { job_id: @run_id, operator_id: @operator_id, taken_at: @taken_at }
}
