// What a couple has ticked, and how that becomes errands by the clerk's list as it stands today.
import time { Date }
import ../share/certificates { Name, Use }
import ../share/copies { Errand }
import ./state { State }

// A listed use's name is only for telling the couple which has gone, if the clerk removes it.
pub type Reason = listed(use_id: Text, name: Name) | own(Use)

// Tells two errands for the same use apart, as when both partners need a passport.
pub type Whose = Text where it.char_count() <= 30, "Keep this to 30 characters."

pub data Choice { id: Text, reason: Reason, whose: Whose = "", date: Date? = none }

pub const max_choices = 30
const max_days_ahead = 730

// Why a choice can't be planned yet.
pub type Problem = not_offered | no_date | date_passed | too_far_ahead

pub fn last_allowed(today: Date) -> Date {
  claim if today.year < 9_000 { result.day_number() == today.day_number() + 730 }

  today.plus_days(max_days_ahead) else today
}

pub fn Choice.use_id(self) -> Text? {
  if @reason is :listed(use_id, _) { use_id } else { none }
}

pub fn Choice.use(self, db: State) -> Use? {
  match @reason {
    :listed(use_id, _) => db.uses.get(use_id)
    :own(use) => use
  }
}

pub fn Choice.title(self, db: State) -> Text {
  name = match @reason {
    :listed(use_id, old_name) => db.uses.get(use_id)?.name else old_name
    :own(use) => use.name
  }

  if @whose.is_blank() { name } else { "{name} ({@whose.trim()})" }
}

pub fn Choice.as_errand(self, db: State, today: Date) -> Errand fails Problem {
  claim if succeeds { is_errand_for(result, self, db) and today <= result.date }
  claim if succeeds {
    asked_for(self, db, today) == result
  } else {
    asked_for(self, db, today) is none
  }

  use = @use(db) else fail Problem.not_offered
  kind = db.kinds.get(use.kind_id) else fail Problem.not_offered
  date = @date else fail Problem.no_date
  if date < today { fail Problem.date_passed }
  if date > last_allowed(today) { fail Problem.too_far_ahead }
  Errand { id: @id, name: @title(db), kind, date, handling: use.handling }
}

// The errand has the couple's date, and the kind and the handling that its use has on the list.
pub spec fn is_errand_for(errand: Errand, choice: Choice, db: State) -> Bool {
  required = match choice.reason {
    :listed(use_id, _) => db.uses.row(use_id)
    :own(use) => some(use)
  }

  errand.id == choice.id
    and choice.date == errand.date
    and required is some(use)
    and db.kinds.row(use.kind_id) == errand.kind
    and errand.handling == use.handling
}

// The errand that a choice asks for today, or none if it can't be planned.
pub spec fn asked_for(choice: Choice, db: State, today: Date) -> Errand? {
  use = match choice.reason {
    :listed(use_id, _) => try db.uses.row(use_id)
    :own(own) => own
  }

  kind = try db.kinds.row(use.kind_id)
  date = try choice.date
  if not (today <= date <= last_allowed(today)) { return none }
  Errand { id: choice.id, name: choice.title(db), kind, date, handling: use.handling }
}

pub spec fn all_asked_for(chosen: [Choice], db: State, today: Date) -> [Errand] {
  chosen.filter_map(choice => asked_for(choice, db, today))
}

pub spec fn can_plan_all(chosen: [Choice], db: State, today: Date) -> Bool {
  every choice in chosen { asked_for(choice, db, today) is not none }
}

pub spec fn are_errands_for(errands: [Errand], chosen: [Choice], db: State) -> Bool {
  errands.size == chosen.size
    and every i, choice in chosen { is_errand_for(errands[i], choice, db) }
}
