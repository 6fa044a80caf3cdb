// What a spell has left, and how each missed day drains it.
import ./policy { Count }

// What a missed day is due. It's `exhausted`, and unpaid, once the allowance has run out.
pub type Due = waiting | full | half | exhausted

// The waiting days still to serve, and the working days left at each rate.
pub data Balance { waiting_days: Count, full_days: Count, half_days: Count }

// What a missed day is due, in a spell that began with `start` and has had `earlier` missed days.
pub spec fn due_after(start: Balance, earlier: Int) -> Due {
  if earlier < start.waiting_days { return :waiting }
  if earlier < start.waiting_days + start.full_days { return :full }
  if earlier < start.waiting_days + start.full_days + start.half_days { :half } else { :exhausted }
}

// Says that `left` is what remains of `start` after that many missed days.
pub spec fn remains(start: Balance, missed: Int, left: Balance) -> Bool {
  left.waiting_days == max(start.waiting_days - missed, 0)
    and left.full_days == max(start.full_days - max(missed - start.waiting_days, 0), 0)
    and left.half_days
      == max(start.half_days - max(missed - start.waiting_days - start.full_days, 0), 0)
}

// Takes one missed day from the balance, and returns what that day is due.
pub fn Balance.draw(edit self) -> Due {
  claim result == due_after(old self, 0) and remains(old self, 1, self)

  if @waiting_days > 0 {
    @waiting_days -= 1
    :waiting
  } else if @full_days > 0 {
    @full_days -= 1
    :full
  } else if @half_days > 0 {
    @half_days -= 1
    :half
  } else {
    :exhausted
  }
}
