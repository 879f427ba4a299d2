// Deals out the work of a pass over a trace. Pieces of the file are *read* in any order, and go in
// order into the schedule, which *plans* stretches of time. Each is *sorted* into a batch, which
// every trial then *runs*. Only a few pieces and batches exist at once.
import ./arrival { Arrival }
import ./lines { Piece }
import ./schedule { Schedule }
import ./sorting { Batch }
import ./trial { Trial }

// `space` is for the batch's arrivals.
pub data Planning { plan: Schedule, piece: Piece?, is_last: Bool, space: List<Arrival> }

pub type Job = read(number: Int, spent: Piece) | plan(Planning) | run(Trial, Frozen<Batch>) | stop

pub type Report =
  | read(number: Int, Piece)
  | sorted(number: Int, Frozen<Batch>)
  | nothing_to_sort
  | ran(Trial, split_off: List<Trial>)

// `home` is the worker that last ran the trial, and so has it in its cache.
type Waiting { trial: Trial, home: Int }

// `runs_left` counts the trials that are due to run this batch next, or are running it.
type Stage { batch: Frozen<Batch>? = none, runs_left: Int = 0 }

pub type Agenda {
  workers: Int,
  busy: Int = 0,

  piece_count: Int,
  pieces: Deque<Piece?> = Deque(),  // Those that are being read are none.
  first_piece: Int = 0,

  plan: Schedule?,  // This is none while a job has it.

  // There's a stage for each batch that's planned and still needed, and one for the next.
  stages: Deque<Stage>,
  first_batch: Int = 0,

  waiting: List<Waiting>,

  // These are used again, since memory that one core frees isn't soon of use to another.
  spent_pieces: List<Piece> = [],
  spent_arrivals: List<List<Arrival>> = [],
}

// `piece_count` is 0 if the schedule has the whole trace.
pub fn Agenda.new(
  workers: Int,
  piece_count: Int,
  take plan: Schedule,
  take trials: List<Trial>,
) -> Agenda {
  var stages = Deque<Stage>(), waiting = List<Waiting>()
  stages.push_back(Stage { runs_left: trials.size })
  for trial in take trials {
    waiting.push(Waiting { home: waiting.size % workers, trial })
  }

  Agenda { workers, piece_count, plan, stages, waiting }
}

// Returns none if the worker has to wait for another's report.
pub fn Agenda.next_job(edit self, worker: Int) -> Job? {
  // With few trials, the pass takes as long as one of them, so they come first. With many, any
  // worker can always run one, as long as the batches keep coming.
  job = if @waiting.size < @workers {
    @next_run(worker) else @next_preparation()
  } else {
    @next_preparation() else @next_run(worker)
  }

  if job is none and @busy == 0 { return :stop }
  @busy += Int(job is not none)
  job
}

fn Agenda.next_preparation(edit self) -> Job? {
  if @next_plan() is some(job) { return job }

  number = @first_piece + @pieces.size
  if number == @piece_count or @pieces.size > @workers { return none }
  @pieces.push_back(none)
  :read(number, @spent_pieces.pop() else Piece {})
}

fn Agenda.next_plan(edit self) -> Job? {
  is_caught_up = (try @plan).is_caught_up
  if @stages.size > @workers + 4 { return none }
  var piece: Piece? = none
  if is_caught_up {
    edit first = try @pieces.first()
    piece = try first.take()
    @pieces.pop_front()
    @first_piece += 1
  }

  :plan(Planning {
    plan: try @plan.take(),
    piece,
    is_last: @first_piece == @piece_count,
    space: @spent_arrivals.pop() else [],
  })
}

// Returns the number of the batch that was planned, if one was.
pub fn Agenda.return_plan(
  edit self,
  take plan: Schedule,
  take spent: Piece?,
  has_batch: Bool,
) -> Int {
  @plan = plan
  if take spent is some(piece) { @spent_pieces.push(piece) }
  number = @first_batch + @stages.size - 1
  if has_batch { @stages.push_back(Stage {}) }
  number
}

// Prefers a worker's own trials, but has them all meet every few batches, where some may join.
fn Agenda.next_run(edit self, worker: Int) -> Job? {
  at = try @waiting.find_min_by(each => {
    number = each.trial.next_batch
    (@stages[number - @first_batch].batch is none, number / 4, each.home != worker, number)
  })

  batch = copy try @stages[@waiting[at].trial.next_batch - @first_batch].batch
  Waiting { trial, .. } = @waiting.swap_remove(at)
  :run(trial, batch)
}

// Takes a job's report, and returns the same worker's next job.
pub fn Agenda.report(edit self, worker: Int, take report: Report) -> Job? {
  @busy -= 1
  match take report {
    :read(number, piece) => @pieces[number - @first_piece] = piece
    :nothing_to_sort => {}
    :sorted(number, batch) => @stages[number - @first_batch].batch = batch
    :ran(trial, split_off) => {
      @stages[trial.next_batch - 1 - @first_batch].runs_left -= 1
      @wait(trial, worker)
      for other in take split_off { @wait(other, worker) }
    }
  }

  while @stages[0].runs_left == 0 and @stages[0].batch is not none {
    if take @stages.pop_front() is some(Stage { batch: some(batch), .. }) {
      @spent_arrivals.push(batch.into_owned().arrivals)
    }

    @first_batch += 1
  }

  @next_job(worker)
}

fn Agenda.wait(edit self, take trial: Trial, home: Int) {
  if @waiting.find_where(each => trial.pay_to_compare(each.trial)) is some(at) {
    return @waiting[at].trial.join(trial)
  }

  @stages[trial.next_batch - @first_batch].runs_left += 1
  @waiting.push(Waiting { trial, home })
}

// Hands back the schedule and the trials, once every worker has been told to stop.
pub fn Agenda.results(edit self) -> (Schedule, List<Trial>) {
  plan = @plan.take() else panic("no job has the schedule")
  var trials = List<Trial>()
  for Waiting { trial, .. } in @waiting.take() { trials.push(trial) }
  (plan, trials)
}
