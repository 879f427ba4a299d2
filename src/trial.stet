// One setting's replay, as far as it has got.
import ./arrivals { Batch }
import ./outcome { Outcome }
import ./schedule { Schedule }
import ./simulation { Refusal, Settings, Switch }
import ./topology { Topology }

pub type Ending = finished(Outcome) | refused(Refusal)

type State = running(Switch) | refused(Refusal)

pub type Trial { pub readonly id: Int, pub readonly next_batch: Int = 0, state: State }

pub fn Trial.new(layout: Topology, id: Int, settings: Settings) -> Trial {
  switch = Switch(layout, settings) catch reason { return Trial { id, state: :refused(reason) } }
  Trial { id, state: :running(switch) }
}

pub fn Trial.run(edit self, batch: Batch) {
  @next_batch += 1
  if edit @state is :running(switch) {
    switch.run(batch) catch reason { @state = :refused(reason) }
  }
}

pub fn Trial.finish(edit self, plan: Schedule) -> Ending {
  match edit @state {
    :running(switch) => :finished(switch.finish(plan) catch reason { return :refused(reason) })
    :refused(reason) => :refused(reason)
  }
}
