// Replays one trace under many settings, and ranks them.
import parallel
import ./alpha { Alpha }
import ./outcome { Outcome }
import ./simulation { Refusal, Settings }
import ./topology { Topology }
import ./trace { Trace }
import ./units { CellBytes, PoolBytes }

pub data Grid {
  pools: List<PoolBytes>,
  cells: List<CellBytes>,
  queue_alphas: List<Alpha>,
  pause_alphas: List<Alpha>,
}

pub fn Grid.combinations(self) -> List<Settings> {
  var all = List<Settings>()
  for pool in @pools {
    for cell in @cells {
      for queue_alpha in @queue_alphas {
        for pause_alpha in @pause_alphas {
          all.push(Settings { pool, cell, queue_alpha, pause_alpha })
        }
      }
    }
  }

  all
}

pub data Comparison {
  ranked: List<(Settings, Outcome)>,  // best first
  refused: List<(Settings, Refusal)>,
}

type Trial = finished(Outcome) | refused(Refusal)

// Each replay has a switch of its own, and only reads the trace, so they run on all cores.
pub fn compare(layout: Topology, candidates: [Settings], traffic: Trace) -> Comparison {
  trials = parallel.map(candidates, settings => run_trial(layout, settings, traffic))
  var comparison = Comparison { ranked: [], refused: [] }
  for at, trial in take trials {
    match take trial {
      :finished(result) => comparison.ranked.push((candidates[at], result))
      :refused(reason) => comparison.refused.push((candidates[at], reason))
    }
  }

  comparison.ranked.sort_by(((settings, result)) => cost(settings, result))
  comparison
}

fn run_trial(layout: Topology, settings: Settings, traffic: Trace) -> Trial {
  :finished(simulation.replay(layout, settings, traffic) catch reason { return :refused(reason) })
}

// A drop is worse than any number of pauses. Where both tie, the cheaper memory wins.
fn cost(settings: Settings, result: Outcome) -> (Int, Int, Int, Int) {
  (result.drops(), result.pauses(), settings.pool, result.usage.wasted_bytes)
}
