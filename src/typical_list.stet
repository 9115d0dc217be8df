// A list for a new office to start from, so that its clerk edits one and needn't type it all.
import calls
import server/backend { Staff, Tx }
import ../share/certificates { Handling, KindDetails, Name, Note, Use }
import ./kinds
import ./state { State }

type TypicalKind = standard | extended | apostille

table TypicalKind.details(self) -> KindDetails {
  :standard  => KindDetails { name: "Standard", fee: 15, description: standard_description }
  :extended  => KindDetails { name: "Extended", fee: 35, description: extended_description }
  :apostille => KindDetails { name: "Apostille", fee: 55, description: apostille_description }
}

const standard_description: Note = "A certified copy with the city's raised seal."
const extended_description: Note = "The long form, with birthplaces and parents' names."
const apostille_description: Note = "The long form, authenticated for use in other countries."

data TypicalUse { name: Name, kind: TypicalKind, handling: Handling, advice: Note }

fn typical(name: Name, kind: TypicalKind, handling: Handling, advice: Note = "") -> TypicalUse {
  TypicalUse { name, kind, handling, advice }
}

const typical_uses: List<TypicalUse> = [
  typical("Social Security card", :standard, :returned(14), "Do this before other name changes."),
  typical("Driver's license", :standard, :returned(0), "Bring your current license too."),
  typical("Passport", :standard, :returned(42), "The copy comes back in an envelope of its own."),
  typical("Bank account", :standard, :returned(0)),
  typical("Health insurance", :standard, :returned(7), "Many plans allow 30 days to add a spouse."),
  typical("Pension or life insurance", :standard, :kept),
  typical("House deed or mortgage", :standard, :kept),
  typical("One to keep at home", :standard, :kept, "Date this last to reuse a copy."),
  typical("Green card petition", :extended, :kept),
  typical("Military spouse benefits", :extended, :returned(0)),
  typical("Visa for another country", :apostille, :returned(30)),
  typical("Registering the marriage abroad", :apostille, :kept),
]

export mutation load(_clerk: Staff, edit db: State, edit tx: Tx) {
  if db.kinds.size() > 0 { fail calls.invalid("The list has already been started.") }

  for kind in TypicalKind.all {
    kind_id = tx.new_id()
    kinds.insert(edit db, kind_id, kind.details())
    for TypicalUse { name, kind: needed, handling, advice } in typical_uses {
      if needed == kind {
        db.uses.insert(tx.new_id(), Use { name, kind_id, handling, advice })
      }
    }
  }
}
