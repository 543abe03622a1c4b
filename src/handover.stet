// What one run of the planner leaves for the next. Machines and batteries are known by their names,
// since the closet may be edited in between.
import ./closet { Figures }

pub data Handover {
  stopped: List<Text> = [],   // and not brought back
  in_doubt: List<Text> = [],  // never stopped, but still owed a start
  saw_outage: Bool = false,   // A battery's latest answer, in any run, may have shown an outage.
  graces: List<Grace> = [],   // of the machines that were told to stop, and aren't known to be off
  figures: Figures = Map(),
}

pub data Grace { machine: Text, ends_at: Duration }

// Each run counts time from its own beginning. This is the same, by a clock that's this far ahead.
pub fn Handover.shifted(self, by: Duration) -> Handover {
  Handover { ..self, graces: @graces.map(grace => Grace { ..grace, ends_at: grace.ends_at + by }) }
}
