// What the History screen says in an entry's Details.
import ../../src/history { Entry }
import ./plan_parts { describe }

// Adds whose loan someone else ended, or the chute and the time of any plan, in the reader's zone.
pub fn details(entry: Entry) -> Text {
  match (entry.action, entry.old_holder) {
    (:returned, some(name)) => "For {name}"
    (:taken_over, some(name)) => "From {name}"
    // One that was planned already shows its plan's chute and time.
    (:rule_changed, _) => entry.detail
    else => if plans_in(entry) is some(plans) { "{plans}. {entry.detail}" } else { entry.detail }
  }
}

fn plans_in(entry: Entry) -> Text? {
  match (entry.old_plan, entry.new_plan) {
    (none, none) => none
    (none, some(made)) => describe(made.chute, made.at)
    (some(was), some(made)) =>
      "{describe(made.chute, made.at)}, instead of {describe(was.chute, was.at)}"
    (some(was), none) => "The plan was {describe(was.chute, was.at)}"
  }
}
