// The rolling window of one service's budget.
import ./budget { Requests, Tally, Usage }

// One hour. A failure stays in the hour when it happened, whichever budget pays for it.
pub data Slot { good: Tally? = none, spent: Requests = 0 }

pub type Window {
  pub readonly slots: Deque<Slot>,  // oldest first
  pub readonly usage: Usage,
}
  claim @slots.size > 0
  claim @usage.good == @slots.items().sum(slot => slot.good else 0)
  claim @usage.spent == @slots.items().sum(slot => slot.spent)
  claim @usage.hours_with_data == @slots.items().count(slot => slot.good is not none)
  claim @usage.has_latest_hour == (@slots[@slots.size - 1].good is not none)

// The slots of the latest few hours, and their totals.
pub spec fn Window.latest(self, hours: Int) -> [Slot] {
  @slots.items()[min(max(@slots.size - hours, 0), @slots.size)..]
}

pub spec fn Window.good_in(self, hours: Int) -> Int { @latest(hours).sum(slot => slot.good else 0) }
pub spec fn Window.spent_in(self, hours: Int) -> Int { @latest(hours).sum(slot => slot.spent) }

pub spec fn Window.data_in(self, hours: Int) -> Int {
  @latest(hours).count(slot => slot.good is not none)
}

pub fn Window.new(hours: Int) -> Window {
  proved require hours > 0
  claim result.slots.size == hours and result.usage == Usage {}

  Window { slots: Deque.of(List.filled(hours, Slot {})), usage: Usage {} }
}

// Drops the oldest hour and adds a new one, for which `good` is none if it has no data.
pub fn Window.advance(edit self, good: Tally?) {
  claim @slots.items() == (old @slots).items()[1..] + [Slot { good }]
  claim @usage.hours_watched
    == if good is none and old @usage.hours_watched == 0 {
      0
    } else {
      min(old @usage.hours_watched + 1, @slots.size)
    }

  claim every hours in 1..=@slots.size {
    @good_in(hours) == (old self).good_in(hours - 1) + (good else 0)
      and @spent_in(hours) == (old self).spent_in(hours - 1)
      and @data_in(hours) == (old self).data_in(hours - 1) + Int(good is not none)
  }

  oldest = @slots.pop_front() else panic("a window has at least one hour")
  @slots.push_back(Slot { good })
  @usage.good += (good else 0) - (oldest.good else 0)
  @usage.spent -= oldest.spent
  @usage.hours_with_data += Int(good is not none) - Int(oldest.good is not none)
  @usage.has_latest_hour = good is not none
  if good is not none or @usage.hours_watched > 0 {
    @usage.hours_watched = min(@usage.hours_watched + 1, @slots.size)
  }
}

// Charges failures to an hour, or refunds them if `failures` is negative. The latest hour has an
// age of 0. An hour that has left the window no longer affects it.
pub fn Window.charge(edit self, age: Size, failures: Int) {
  claim @usage == Usage { ..old @usage, spent: @usage.spent }
  claim @usage.spent == old @usage.spent + if age < @slots.size { failures } else { 0 }
  claim @slots.size == old @slots.size
  claim every hours in 0..=@slots.size {
    @good_in(hours) == (old self).good_in(hours)
      and @spent_in(hours) == (old self).spent_in(hours) + if age < hours { failures } else { 0 }
      and @data_in(hours) == (old self).data_in(hours)
  }

  if age >= @slots.size { return }
  @slots[@slots.size - 1 - age].spent += failures
  @usage.spent += failures
}

// An empty window stays as it is, however many hours pass without data.
pub fn Window.is_empty(self) -> Bool {
  claim if result {
    not @usage.has_latest_hour and every hours in 0..=@slots.size {
      @good_in(hours) == 0 and @spent_in(hours) == 0 and @data_in(hours) == 0
    }
  }

  @usage.hours_with_data == 0 and @usage.spent == 0
}
