// Replays a trace under many settings, on all cores. A file that's in order of time, or nearly, is
// replayed as it's read. Any other trace is read whole and sorted first.
import cores
import io
import parallel
import tasks
import ./agenda { Agenda, Job, Report }
import ./arrivals { Batch }
import ./lines { Parser, Piece }
import ./loading
import ./schedule { OutOfOrder, Schedule }
import ./simulation { Settings }
import ./topology { Topology }
import ./trial { Ending, Trial }
import ./units { ByteTime }

// The first two fit in a core's cache. The last keeps a huge grid's switches from filling memory.
pub data Sizes { piece_bytes: Size = 256 << 10, batch: Size = 16_384, settings_at_once: Size = 128 }

// Each piece and batch costs a little for every port, so they grow with a very large switch.
pub fn Sizes.suiting(layout: Topology) -> Sizes {
  scale = layout.ports.size.ceil_div(4096)
  Sizes { piece_bytes: scale * Sizes {}.piece_bytes, batch: scale * Sizes {}.batch }
}

// Returns an ending for each candidate. With no path, it reads standard input.
pub fn replay_all(
  layout: Topology,
  candidates: [Settings],
  path: Path?,
  sizes: Sizes,
) -> List<Ending> {
  (reader, file) = loading.open(path)
  size = reader.size() else 0
  if file is some(opened) and size > sizes.piece_bytes {
    pieces = loading.Pieces { size, piece_bytes: sizes.piece_bytes }
    if replay_as_read(layout, candidates, opened, pieces, sizes) is some(endings) { return endings }
  }

  traffic = loading.read_whole(layout, reader, sizes.piece_bytes)
  workers = if traffic.size() * candidates.size > sizes.batch { cores.count() } else { 1 }
  var plan = Schedule(layout, traffic, sizes.batch), endings = List<Ending>()
  for some_candidates in candidates.chunks(sizes.settings_at_once) {
    plan.rewind()
    (finished, more) = pass(
      layout,
      some_candidates,
      plan,
      workers,
      0,
      (_, _) => Piece {},
    ) catch OutOfOrder(_) {
      panic("a whole trace is sorted")
    }

    plan = finished
    endings.append(more)
  }

  endings
}

// Returns none if the file turns out to be too far out of order.
fn replay_as_read(
  layout: Topology,
  candidates: [Settings],
  file: io.File,
  pieces: loading.Pieces,
  sizes: Sizes,
) -> List<Ending>? {
  parser = Parser(layout)
  var endings = List<Ending>()
  for some_candidates in candidates.chunks(sizes.settings_at_once) {
    (_, more) = pass(
      layout,
      some_candidates,
      Schedule.open(layout, sizes.batch),
      cores.count(),
      pieces.count(),
      (number, edit text) => {
        (start, end) = pieces.read(file, number, edit text)
        parser.read(text[start..end])
      },
    ) catch OutOfOrder(_) {
      return none
    }

    endings.append(more)
  }

  endings
}

const changed = tasks.Notify.new()

locked port Board = Agenda { next_job, report, results }

// `read` is given a piece's number, and space for its text.
fn pass(
  layout: Topology,
  candidates: [Settings],
  take plan: Schedule,
  workers: Int,
  piece_count: Int,
  read: concurrent fn(Int, edit List<u8>) -> Piece fails io.Error,
) -> (Schedule, List<Ending>) {
  links = copy plan.links
  cells = Set.of(candidates.map(settings => settings.cell)).keys()
  var fresh = List<Trial>(), endings = List<(Int, Ending)>()
  for (started, refused) in parallel.map(cells, cell => trial.start(layout, candidates, cell)) {
    if started is some(each) { fresh.push(each) }
    endings.extend(refused)
  }

  var (finished, trials) = with Board = Agenda(workers, piece_count, plan, fresh) {
    cores.each(workers, worker => work(worker, layout, links, read))
    Board.results()
  }

  var by_trial = trials.map(_ => List<(Int, Ending)>())
  parallel.each_index(trials.size, at => { by_trial[at] = trials[at].finish(finished) })
  endings.append(by_trial.flatten())
  endings.sort_by(((id, _)) => id)
  (finished, endings.map(((_, ending)) => ending))
}

fn work(
  worker: Int,
  layout: Topology,
  links: [ByteTime],
  read: fn(Int, edit List<u8>) -> Piece fails io.Error,
) {
  var text = List<u8>(), next: Job? = none
  loop {
    job = next.take() else {
      :ok(picked) = changed.wait_for_item(() => Board.next_job(worker)) else return
      picked
    }

    report: Report = match take job {
      :read(number) => :read(number, read(number, edit text))
      :plan(plan, piece, is_last) => plan_next(plan, piece, is_last)
      :sort(number, sent) => :sorted(number, Frozen.of(Batch(layout, links, sent)))
      :run(next_trial, batch) => run(next_trial, batch)
      :stop => return
    }

    next = Board.report(worker, report)
    changed.wake_all()
  }
}

fn plan_next(take plan: Schedule, piece: Piece?, is_last: Bool) -> Report {
  if piece is some(more) { plan.add(more, is_last) }
  sent = plan.next()
  :planned(plan, sent)
}

fn run(take running: Trial, batch: Batch) -> Report {
  split_off = running.run(batch)
  :ran(running, split_off)
}
