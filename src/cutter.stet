// A cutter, as it's saved. A form shows the message that follows each `where`.
import unicode
import server/store
import ../share/measures { Gears, Grind, Mm, Thickness }
import ./meaning
import ./upgrade { CutterV1 }

// What's etched on the cutter, such as H-104.
pub type Number = Text
  where not it.is_blank() and it.char_count() <= 24, "Enter a number of up to 24 characters."

// Cutters of one type do the same job, so they can be compared with each other.
pub type TypeName = Text
  where not it.is_blank() and it.char_count() <= 60, "Enter a type of up to 60 characters."

// What the toolroom enters when it registers a cutter.
pub data Details {
  number: Number,
  type_name: TypeName,
  starting_thickness: Thickness,
  minimum_thickness: Thickness,
}

pub fn Details.number_key(self) -> Text { unicode.name_key(@number) }
pub fn Details.type_key(self) -> Text { unicode.name_key(@type_name) }

pub type Note = Text where it.char_count() <= 300, "Keep the note to 300 characters."

pub type Reason = Text
  where not it.is_blank() and it.char_count() <= 300, "Give a reason, in up to 300 characters."

// The start of a job, when an operator takes a cutter.
pub data Loan { job_id: Text, operator_id: Text, taken_at: Moment }

// One person's use of a cutter. `counted_at` is when its count was first given.
pub data Job { loan: Loan, gears: Gears, note: Note, counted_at: Moment }

// The jobs that one sharpening ends, oldest first.
pub data Run { jobs: List<Job>, gears: Gears }
  where not jobs.is_empty() and gears == jobs.sum(it => Int(it.gears))

pub const too_many_gears = "That would take the run over 1,000,000 gears."

// Returns none if the jobs have more gears than a run may.
pub fn run_of(take jobs: List<Job>) -> Run? {
  require not jobs.is_empty()

  gears = try Gears.of(jobs.sum(it => Int(it.gears)))
  Run { jobs, gears }
}

// A run goes by its last job's id, so a request that names it can't take in a later job.
pub fn Run.id(self) -> Text { @jobs[@jobs.size - 1].loan.job_id }

fn Run.find(self, job_id: Str) -> Size? { @jobs.find_where(it => it.loan.job_id == job_id) }

// A run, and the metal that it cost. `was_damaged` says that the grind was for more than wear.
pub data Sharpening { run: Run, ground: Grind, was_damaged: Bool, grinder_id: Text, at: Moment }

// The parts of a sharpening that the toolroom can correct. Its gears only change through its jobs.
pub data Grinding { ground: Grind, was_damaged: Bool }

pub fn Sharpening.grinding(self) -> Grinding {
  Grinding { ground: @ground, was_damaged: @was_damaged }
}

// A sharpening as the log shows it.
pub data Figures { gears: Gears, ground: Grind, was_damaged: Bool }

pub fn Sharpening.figures(self) -> Figures {
  Figures { gears: @run.gears, ground: @ground, was_damaged: @was_damaged }
}

// Damage is a one-off, so it says nothing about what a run usually costs. Nor does a run that cut
// no gears. The page calls any other an ordinary run.
pub fn Sharpening.is_counted(self) -> Bool { not @was_damaged and @run.gears > 0 }

pub fn Sharpening.microns_per_gear(self) -> F64? {
  if @run.gears == 0 { none } else { F64(@ground.units) / F64(@run.gears) }
}

// When a cutter joined the toolroom's queue, and whether that was without being handed in.
pub data Wait { since: Moment, was_called_in: Bool }

pub type Place = cabinet | out(Loan) | waiting(Wait)

// The sharpenings are oldest first. Thickness isn't saved, so it can't disagree with them. `edge`
// is the run that the next sharpening will end, and is none until that has a job.
pub data Cutter {
  details: Details,
  sharpenings: List<Sharpening> = [],
  edge: Run? = none,
  place: Place = :cabinet,
  scrapped_for: Reason? = none,
}

pub Cutter is store.Row {
  version = 2
  fn upgrade(take old: CutterV1) -> Cutter { old.upgraded() }
}

pub fn Cutter.thickness(self) -> Mm {
  // The saved rules call this and `is_worn_out`, as the mutations do, so each has its own claim.
  claim result.units == @details.starting_thickness.units - @sharpenings.sum(it => it.ground.units)

  @details.starting_thickness - @sharpenings.sum(it => Mm(it.ground))
}

pub fn Cutter.is_scrapped(self) -> Bool { @scrapped_for is not none }

pub fn Cutter.is_worn_out(self) -> Bool {
  claim result == (meaning.spare_microns(self) < 0)

  @thickness() < @details.minimum_thickness
}

pub fn Cutter.edge_jobs(self) -> List<Job> {
  // The saved rules and the mutations share this and `edge_gears` too.
  claim result == meaning.jobs_on_edge(self)

  @edge?.jobs else []
}

pub fn Cutter.edge_gears(self) -> Gears {
  claim result == meaning.gears_on_edge(self)

  @edge?.gears else 0
}

// Every job, whether or not it has been sharpened.
pub fn Cutter.jobs(self) -> List<Job> { @sharpenings.flat_map(it => it.run.jobs) + @edge_jobs() }

// Both count from 0, and the run on the edge comes after those that have been sharpened.
pub data JobPosition { run: Size, job: Size }

pub fn Cutter.find_job(self, job_id: Str) -> (JobPosition, Run)? {
  claim if result is some((at, run)) {
    meaning.run_at(self, at.run) == run and run.jobs.get(at.job)?.loan.job_id == job_id
  }

  claim if result is none {
    meaning.jobs_on_edge(self).all(job => job.loan.job_id != job_id)
      and @sharpenings.all(it => it.run.jobs.all(job => job.loan.job_id != job_id))
  }

  for i, past in @sharpenings {
    if past.run.find(job_id) is some(job) { return (JobPosition { run: i, job }, past.run) }
  }

  run = try @edge
  (JobPosition { run: @sharpenings.size, job: try run.find(job_id) }, run)
}

pub type Status = ready | out | waiting | worn_out | scrapped

pub fn Cutter.status(self) -> Status {
  if @is_scrapped() { return :scrapped }
  match @place {
    :cabinet => if @is_worn_out() { :worn_out } else { :ready }
    :out(_) => :out
    :waiting(_) => :waiting
  }
}
