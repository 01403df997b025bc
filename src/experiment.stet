// Runs a workload before, during and after a plan's moves, so that the three can be compared.
import ./history { History, check_room }
import ./meter { Meter }
import ./network { Traffic }
import ./plan { Move, Plan }
import ./room { ExtraRoom }
import ./simulation { Settings }
import ./workload { Placement, Workload }

// One run that has passed its checks.
pub data Trial {
  history: History,
  latencies: List<Int>,
  meter: Meter,
  traffic: Traffic,
  restarts: Int,
}

pub type Experiment =
  | unmoved(Trial)  // There was no plan.
  | moved(before: Trial, during: Trial, after: Trial)

// Every run ended rightly, with its rows where they started or else where the plan puts them.
pub spec fn Experiment.is_right(self, workload: Workload, accepted: Plan?) -> Bool {
  match self {
    :unmoved(only) => accepted is none and only.history.is_right(workload, workload.placement)
    :moved(before, during, after) => accepted is some(chosen)
      and before.history.is_right(workload, workload.placement)
      and during.history.is_right(workload, chosen.placement)
      and after.history.is_right(
        Workload { ..workload, placement: chosen.placement },
        chosen.placement,
      )
  }
}

pub spec fn Experiment.is_within_room(self, capacities: [Size], extra_room: ExtraRoom?) -> Bool {
  if self is :moved(_, during, _) {
    history.is_within_room(during.meter.peak_rows, capacities, extra_room)
  } else {
    true
  }
}

// Each run starts from the workload's own values. This fails with a history.Violation if any run
// ends wrongly, which would be a bug in the nodes' rules.
pub fn conduct(workload: Workload, accepted: Plan?, settings: Settings) -> Experiment {
  claim if succeeds { result.is_right(workload, accepted) }
  claim if succeeds {
    result.is_within_room(workload.capacities, settings.extra_room)
  }

  claim fails == (History.check failed _ or check_room failed _)
  claim before simulation.run(_, _, used) { used == settings }

  before = trial(workload, [], workload.placement, settings)
  chosen = accepted else return :unmoved(before)
  during = trial(workload, chosen.moves, chosen.placement, settings)
  after =
    trial(Workload { ..workload, placement: chosen.placement }, [], chosen.placement, settings)
  :moved(before, during, after)
}

fn trial(workload: Workload, moves: [Move], ending: Placement, settings: Settings) -> Trial {
  claim if succeeds { result.history.is_right(workload, ending) }
  claim if succeeds {
    last simulation.run returned run and result.history.is_of(run.cluster.nodes)
  }

  simulation.Run { cluster, meter, traffic, restarts } = simulation.run(workload, moves, settings)
  history = History.of(cluster.nodes)
  history.check(workload, ending)
  check_room(meter.peak_rows, workload.capacities, settings.extra_room)
  Trial { history, latencies: cluster.driver.latencies, meter, traffic, restarts }
}
