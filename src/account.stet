// The records and counts of one service.
import ./records { Count, Exemption, Incident, Name, Period, Service, Task }

// A finding, together with the incident that it's about.
pub data Blame { incident: Name, period: Period, at_fault: Name, found_at: Moment }

// All that's recorded about one service. The incidents are in order of id, and each other list in
// order of time and then of id, so the order of the input can't affect a result.
pub data Account {
  service: Service,
  counts: List<Count> = [],  // a catalog keeps only those with data
  incidents: List<Incident> = [],
  blames: List<Blame> = [],
  exemptions: List<Exemption> = [],
  tasks: List<Task> = [],
}

// No hour is counted twice, and the last finding is the latest.
pub spec fn Account.is_in_order(self) -> Bool {
  every j in 0..@counts.size {
    every i in 0..j { @counts[i].hour < @counts[j].hour }
  }
    and every j in 0..@blames.size {
      every i in 0..j { @blames[i].found_at <= @blames[j].found_at }
    }
}

pub spec fn Account.all_counts_have_data(self) -> Bool {
  every count in @counts { count.good > 0 or count.bad > 0 }
}
