// Lists the settings to try, and ranks their results.
import ./alpha { Alpha }
import ./outcome { Outcome }
import ./simulation { Refusal, Settings }
import ./trial { Ending }
import ./units { CellBytes, PoolBytes }

pub data Grid {
  pools: List<PoolBytes>,
  cells: List<CellBytes>,
  queue_alphas: List<Alpha>,
  pause_alphas: List<Alpha>,
}

pub fn Grid.combinations(self) -> List<Settings> {
  var all = List<Settings>()
  for pool in @pools {
    for cell in @cells {
      for queue_alpha in @queue_alphas {
        for pause_alpha in @pause_alphas {
          all.push(Settings { pool, cell, queue_alpha, pause_alpha })
        }
      }
    }
  }

  all
}

pub data Comparison {
  ranked: List<(Settings, Outcome)>,  // best first
  refused: List<(Settings, Refusal)>,
}

// `endings` has one for each candidate.
pub fn rank(candidates: [Settings], take endings: List<Ending>) -> Comparison {
  var comparison = Comparison { ranked: [], refused: [] }
  for at, ending in take endings {
    match take ending {
      :finished(result) => comparison.ranked.push((candidates[at], result))
      :refused(reason) => comparison.refused.push((candidates[at], reason))
    }
  }

  comparison.ranked.sort_by(((settings, result)) => cost(settings, result))
  comparison
}

// A drop is worse than any number of pauses. Where both tie, the cheaper memory wins.
fn cost(settings: Settings, result: Outcome) -> (Int, Int, Int, F64) {
  (result.drops(), result.pauses(), settings.pool, result.usage.waste_share())
}
