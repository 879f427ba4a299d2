// Replays a trace under many settings, on all cores. A file that's in order of time, or nearly, is
// replayed as it's read. Any other trace is read whole and sorted first.
import cores
import io
import parallel
import tasks
import ./agenda { Agenda, Job, Planning, Report }
import ./intake { OutOfOrder }
import ./lines { Parser, Piece }
import ./loading
import ./mistake { Mistake }
import ./schedule { Schedule }
import ./simulation { Settings }
import ./sorting { Batch, Sorter }
import ./topology { Topology }
import ./trial { Ending, Trial }

// `settings_at_once` keeps a huge grid's switches from filling memory.
pub data Sizes { piece_bytes: Size, batch: Size, settings_at_once: Size = 128 }

// One switch does best if a batch stays in the caches. With more, larger batches save switching
// between them. Each piece and batch also costs a little for every port.
pub fn Sizes.suiting(layout: Topology, candidates: Size) -> Sizes {
  scale = max(if candidates > 1 { 2 } else { 1 }, layout.ports.size.ceil_div(8192))
  Sizes { piece_bytes: scale * (128 << 10), batch: scale * 8192 }
}

// Returns an ending for each candidate. With no path, it reads standard input.
pub fn replay_all(
  layout: Topology,
  candidates: [Settings],
  path: Path?,
  sizes: Sizes,
) -> List<Ending> {
  (reader, regular) = loading.open(path)
  opened = regular else return replay_whole(layout, candidates, reader, sizes)

  // A change can also look like a mistake in a line, or a read that failed.
  endings = replay_file(layout, candidates, opened.file, reader, sizes) catch e {
    opened.fail_if_changed()
    fail e
  }

  opened.fail_if_changed()
  endings
}

fn replay_file(
  layout: Topology,
  candidates: [Settings],
  file: io.File,
  take reader: io.Reader,
  sizes: Sizes,
) -> List<Ending> {
  if reader.size() is some(size) and size > sizes.piece_bytes {
    pieces = loading.Pieces { size, piece_bytes: sizes.piece_bytes }
    if replay_as_read(layout, candidates, file, pieces, sizes) is some(endings) { return endings }
  }

  replay_whole(layout, candidates, reader, sizes)
}

fn replay_whole(
  layout: Topology,
  candidates: [Settings],
  take reader: io.Reader,
  sizes: Sizes,
) -> List<Ending> {
  traffic = loading.read_whole(layout, reader, sizes.piece_bytes)
  workers = if traffic.size() * candidates.size > sizes.batch { cores.count() } else { 1 }
  var plan = Schedule(layout, traffic, sizes.batch), endings = List<Ending>()
  for some_candidates in candidates.chunks(sizes.settings_at_once) {
    plan.rewind()
    (finished, more) = pass(
      layout,
      some_candidates,
      plan,
      workers,
      0,
      (_, _, _) => panic("there are no pieces to read"),
    ) catch OutOfOrder(_) {
      panic("a whole trace is sorted")
    }

    plan = finished
    endings.append(more)
  }

  endings
}

// Returns none if the file turns out to be too far out of order.
fn replay_as_read(
  layout: Topology,
  candidates: [Settings],
  file: io.File,
  pieces: loading.Pieces,
  sizes: Sizes,
) -> List<Ending>? {
  parser = Parser(layout)
  var endings = List<Ending>()
  for some_candidates in candidates.chunks(sizes.settings_at_once) {
    (_, more) = pass(
      layout,
      some_candidates,
      Schedule.open(layout, sizes.batch),
      cores.count(),
      pieces.count(),
      (number, edit text, edit piece) => {
        (start, end) = pieces.read(file, number, edit text)
        parser.read(text[start..end], edit piece)
      },
    ) catch OutOfOrder(_) {
      return none
    }

    endings.append(more)
  }

  endings
}

const changed = tasks.Notify.new()

locked port Board = Agenda { next_job, return_plan, report, results }

// `read` is given a piece's number, space for its text, and a piece to fill.
fn pass(
  layout: Topology,
  candidates: [Settings],
  take plan: Schedule,
  workers: Int,
  piece_count: Int,
  read: concurrent fn(Int, edit List<u8>, edit Piece) fails io.Error,
) -> (Schedule, List<Ending>) {
  cells = Set.of(candidates.map(settings => settings.cell)).keys()
  var fresh = List<Trial>(), endings = List<(Int, Ending)>()
  for (started, refused) in parallel.map(cells, cell => trial.start(layout, candidates, cell)) {
    if started is some(each) { fresh.push(each) }
    endings.extend(refused)
  }

  var (finished, trials) = with Board = Agenda(workers, piece_count, plan, fresh) {
    cores.each(workers, worker => work(worker, layout, read))
    Board.results()
  }

  if finished.counts.total() == 0 { fail Mistake("it has no packets") }

  var by_trial = trials.map(_ => List<(Int, Ending)>())
  parallel.each_index(trials.size, at => { by_trial[at] = trials[at].finish(finished) })
  endings.append(by_trial.flatten())
  endings.sort_by(((id, _)) => id)
  (finished, endings.map(((_, ending)) => ending))
}

fn work(worker: Int, layout: Topology, read: fn(Int, edit List<u8>, edit Piece) fails io.Error) {
  var text = List<u8>(), sorter = Sorter(layout), next: Job? = none
  loop {
    job = next.take() else {
      :ok(picked) = changed.wait_for_item(() => Board.next_job(worker)) else return
      picked
    }

    report: Report = match take job {
      :read(number, spent) => {
        var piece = spent
        read(number, edit text, edit piece)
        :read(number, piece)
      }
      :plan(planning) => plan_and_sort(planning, edit sorter)
      :run(running, batch) => run(running, batch)
      :stop => return
    }

    next = Board.report(worker, report)
    changed.wake_all()
  }
}

// The schedule goes back before the sorting, so that another worker can plan meanwhile.
fn plan_and_sort(take job: Planning, edit sorter: Sorter) -> Report {
  if job.piece is some(piece) { job.plan.add(piece, job.is_last) }
  planned = job.plan.next(sorter.take_space())
  number = Board.return_plan(take job.plan, take job.piece, planned is not none)
  changed.wake_all()
  :sorted(number, Frozen.of(sorter.sort(planned else return :nothing_to_sort, take job.space)))
}

fn run(take running: Trial, batch: Batch) -> Report {
  split_off = running.run(batch)
  :ran(running, split_off)
}
