// What a couple has ticked, and how that becomes errands by the clerk's list as it stands today.
import time { Date }
import ../share/certificates { Name }
import ../share/copies { Errand }
import ./state { State }

// The name is only for telling the couple which use has gone, if the clerk removes it.
pub data Choice { id: Text, use_id: Text, name: Name, date: Date? = none }

pub const max_choices = 30
const max_days_ahead = 730

// Why a choice can't be planned yet.
pub type Problem = not_offered | no_date | date_passed | too_far_ahead

pub fn last_allowed(today: Date) -> Date { today.plus_days(max_days_ahead) else today }

pub fn Choice.as_errand(self, db: State, today: Date) -> Errand fails Problem {
  use = db.uses.get(@use_id) else fail Problem.not_offered
  kind = db.kinds.get(use.kind_id) else fail Problem.not_offered
  date = @date else fail Problem.no_date
  if date < today { fail Problem.date_passed }
  if date > last_allowed(today) { fail Problem.too_far_ahead }
  Errand { id: @id, name: use.name, kind, date, handling: use.handling }
}
