// What one run of the planner leaves for the next. Machines are known by their names, since the
// closet may be edited in between.
pub data Handover {
  stopped: List<Text> = [],   // and not brought back
  in_doubt: List<Text> = [],  // never stopped, but still owed a start
  saw_outage: Bool = false,   // A battery's latest answer said that it wasn't on mains.
}
