// A boat's agreements, and which of them is in force on a day.
part of boat

// A new agreement leaves the trips that were already entered as they are.
pub fn Boat.agree(edit self, sheet: Int, dated: Dated) {
  spec agreed = Agreed { sheet, date: dated.date, agreement: dated.agreement }
  claim identical(@trips, old @trips)
  claim @agreements == if succeeds { old @agreements + [agreed] } else { old @agreements }

  if not dated.agreement.leaves_something_for_the_crew() {
    fail agreement.Unshareable.nothing_for_the_crew
  }

  @agreements.push(Agreed { sheet, date: dated.date, agreement: dated.agreement })
}

// The agreement that began most recently. Of two from the same day, the later entry counts.
pub fn Boat.agreement_on(self, date: time.Date) -> Agreed? {
  claim (result is none) == every dated in @agreements { dated.date > date }
  claim if result is some(found) {
    found.date <= date and any at, dated in @agreements {
      dated == found and every other_at, other in @agreements {
        other.date > date
          or other.date < found.date
          or (other.date == found.date and other_at <= at)
      }
    }
  }

  var latest: Size? = none
  for at, dated in @agreements {
    if dated.date > date { continue }
    if latest is some(other) and @agreements[other].date > dated.date { continue }
    latest = at
  }

  @agreements[try latest]
}

// The agreement that will take over from the one in force on this day.
pub fn Boat.agreement_after(self, date: time.Date) -> Agreed? {
  claim (result is none) == every agreed in @agreements { agreed.date <= date }
  claim if result is some(next) { next.date > date and @agreement_on(next.date) == next }

  // No other takes over before it.
  claim every day: time.Date {
    if date <= day and (if result is some(next) { day < next.date }) {
      @agreement_on(day) == @agreement_on(date)
    }
  }

  later = @agreements.filter(agreed => agreed.date > date)
  @agreement_on((try later.min_by(agreed => agreed.date)).date)
}
