// The three ways in which a scenario can be open: to everyone, to anyone, and to one trainee.

// Whether it's open to everyone. This is the one that's saved, as `Scenario.for_everyone`. A closed
// scenario may still be open to classes, and a draft is one that has never been opened or closed.
pub type EveryoneStatus = draft | open | closed

// Whether it's open to anyone, which means to everyone or to any class. Those who teach it see
// this.
pub table OverallStatus | label: Str {
  draft                 | "Draft"
  open                  | "Open"
  closed                | "Closed"
}

// Whether it's open to one trainee, which means to everyone or to a class that they're in. Their
// run is paused while it's closed. No trainee sees a draft.
pub type TraineeStatus = open | closed
