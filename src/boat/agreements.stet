// A boat's agreements, and which of them is in force on a day.
part of boat

// A new agreement leaves the trips that were already entered as they are.
pub fn Boat.agree(edit self, sheet: Int, dated: Dated) {
  spec added = NumberedAgreement { sheet, dated }
  claim identical(@trips, old @trips)
  claim @agreements == if succeeds { old @agreements + [added] } else { old @agreements }

  if not dated.agreement.leaves_something_for_the_crew() {
    fail agreement.Unshareable.nothing_for_the_crew
  }

  @agreements.push(NumberedAgreement { sheet, dated })
}

// The agreement that began most recently. Of two from the same day, the later entry counts.
pub fn Boat.agreement_on(self, date: time.Date) -> NumberedAgreement? {
  claim (result is none) == every entered in @agreements { entered.dated.date > date }
  claim if result is some(found) {
    found.dated.date <= date and any at, entered in @agreements {
      entered == found and every other_at, other in @agreements {
        other.dated.date > date
          or other.dated.date < found.dated.date
          or (other.dated.date == found.dated.date and other_at <= at)
      }
    }
  }

  var latest: Size? = none
  for at, entered in @agreements {
    if entered.dated.date > date { continue }
    if latest is some(other) and @agreements[other].dated.date > entered.dated.date { continue }
    latest = at
  }

  @agreements[try latest]
}

// The agreement that will take over from the one in force on this day.
pub fn Boat.agreement_after(self, date: time.Date) -> NumberedAgreement? {
  claim (result is none) == every entered in @agreements { entered.dated.date <= date }
  claim if result is some(next) {
    next.dated.date > date and @agreement_on(next.dated.date) == next
  }

  // No other takes over before it.
  claim every day: time.Date {
    if date <= day and (if result is some(next) { day < next.dated.date }) {
      @agreement_on(day) == @agreement_on(date)
    }
  }

  later = @agreements.filter(entered => entered.dated.date > date)
  @agreement_on((try later.min_by(entered => entered.dated.date)).dated.date)
}
