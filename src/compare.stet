// Replays one trace under many settings, and ranks them.
import parallel
import ./alpha { Alpha }
import ./arrivals { Batch }
import ./outcome { Outcome }
import ./schedule { Schedule }
import ./simulation { Refusal, Settings, Switch }
import ./topology { Topology }
import ./trace { Trace }
import ./units { CellBytes, PoolBytes }

pub data Grid {
  pools: List<PoolBytes>,
  cells: List<CellBytes>,
  queue_alphas: List<Alpha>,
  pause_alphas: List<Alpha>,
}

pub fn Grid.combinations(self) -> List<Settings> {
  var all = List<Settings>()
  for pool in @pools {
    for cell in @cells {
      for queue_alpha in @queue_alphas {
        for pause_alpha in @pause_alphas {
          all.push(Settings { pool, cell, queue_alpha, pause_alpha })
        }
      }
    }
  }

  all
}

pub data Comparison {
  ranked: List<(Settings, Outcome)>,  // best first
  refused: List<(Settings, Refusal)>,
}

type Trial = running(Switch) | refused(Refusal)

// The order of arrivals is worked out once. Each setting has a switch of its own, and only reads
// that, so they run on all cores.
pub fn compare(layout: Topology, candidates: [Settings], take traffic: Trace) -> Comparison {
  var trials = parallel.map(candidates, settings => Trial(layout, settings))
  var plan = Schedule(layout, traffic)
  while plan.next() is some(sent) {
    batch = Batch(plan.links, sent)
    trials.parallel_each((_, edit trial) => trial.run(batch))
  }

  var comparison = Comparison { ranked: [], refused: [] }
  for at, edit trial in trials {
    result = trial.finish(plan) catch reason {
      comparison.refused.push((candidates[at], reason))
      continue
    }

    comparison.ranked.push((candidates[at], result))
  }

  comparison.ranked.sort_by(((settings, result)) => cost(settings, result))
  comparison
}

fn Trial.new(layout: Topology, settings: Settings) -> Trial {
  :running(Switch(layout, settings) catch reason { return :refused(reason) })
}

fn Trial.run(edit self, batch: Batch) {
  if edit self is :running(switch) {
    switch.run(batch) catch reason { self = :refused(reason) }
  }
}

fn Trial.finish(edit self, plan: Schedule) -> Outcome {
  match edit self {
    :running(switch) => switch.finish(plan)
    :refused(reason) => fail reason
  }
}

// A drop is worse than any number of pauses. Where both tie, the cheaper memory wins.
fn cost(settings: Settings, result: Outcome) -> (Int, Int, Int, Int) {
  (result.drops(), result.pauses(), settings.pool, result.usage.wasted_bytes)
}
