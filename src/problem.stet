// Why records and counts that could be read are refused, and what the user is told.
import ./records { format_time }

pub type Kind = service | incident | exemption | task | release | waiver | team

pub type Problem =
  | duplicate(Kind, Text)
  | unknown(Kind, Text)
  | duplicate_count(Text, Moment)
  | out_of_order(Kind, Text)
  | conflicting_findings(Text, Text)
  | two_team_spellings(Text, Text)
  | task_before_counts(Text, Moment)
  | release_when_retired(Text, Text)
  | blamed_when_retired(Text, Text)

pub fn Problem.message(self) -> Text {
  match self {
    :duplicate(kind, id) => "{kind.name} {id} is recorded twice"
    :unknown(kind, id) => "{kind.name} {id} is named, but isn't in the records"
    :duplicate_count(name, hour) => "{name} has two counts for {format_time(hour)}"
    :out_of_order(kind, id) => "the times of {kind.name} {id} are out of order"
    :conflicting_findings(first, second) =>
      "findings of {first} and {second} blame different services for one hour, at the same time"
    :two_team_spellings(first, second) =>
      "services {first} and {second} spell one team's name in different ways"
    :task_before_counts(id, start) =>
      "the counts begin at {format_time(start)}, when required task {id} was already open"
    :release_when_retired(id, name) => "release {id} shipped when {name} was already retired"
    :blamed_when_retired(id, name) =>
      "incident {id} blames {name} for failures when it was already retired"
  }
}
