// What the marriage office offers. A form shows the message that follows each `where`.
import json { Json }

pub type Name = Text
  where not it.is_blank() and it.char_count() <= 80, "Enter a name of up to 80 characters."

pub type Note = Text where it.char_count() <= 300, "Keep this to 300 characters."

pub type Dollars = Decimal(2)
pub type Fee = Dollars where 0 <= it <= 1_000, "Enter a fee from 0 to 1,000 dollars."

// Which of the page's six colors a kind is drawn in.
pub type Hue = Int where 1 <= it <= 6

// A kind of certificate. The fee is for one copy.
pub data Kind { key id: Text, name: Name, description: Note, fee: Fee, hue: Hue }

pub Kind is Json  // All of it is meant for everyone who is signed in.

// The part of a kind that a clerk types.
pub data KindDetails { name: Name, description: Note = "", fee: Fee }

pub fn Kind.details(self) -> KindDetails {
  KindDetails { name: @name, description: @description, fee: @fee }
}

pub type Days = Int where 0 <= it <= 365, "Enter a number of days from 0 to 365."

// What the other office does with a copy. One that's returned after 0 days is handed straight back.
pub type Handling = kept | returned(Days)

// Something that a certificate is needed for, such as a new passport.
pub data Use { name: Name, kind_id: Text, handling: Handling, advice: Note = "" }

pub Use is Json  // A clerk types all of it, and everyone may read it.
