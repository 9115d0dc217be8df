// What a visitor sees: the idea, drawn by the real planner, and the form to sign in or join.
import icons { Icon }
import time { Date }
import ../../share/certificates { Handling, Kind }
import ../../share/copies { Errand }
import ../../share/planner
import ./sign_in { SignInForm }
import ./timeline { Timeline }

const example_kind = Kind { id: "example", name: "Standard", description: "", fee: 0, hue: 1 }

fn example(name: Str, day_of_june: time.Day, handling: Handling) -> Errand {
  date = Date.of(2027, 6, day_of_june) else panic("June has that day")
  Errand { id: name, name, kind: example_kind, date, handling }
}

const example_errands: List<Errand> = [
  example("Social Security card", 1, :returned(10)),
  example("Driver's license", 15, :returned(0)),
  example("Health insurance", 17, :returned(7)),
  example("House deed", 29, :kept),
]

pub view Welcome() {
  <main class="welcome">
    <hgroup>
      <p class="office"><Icon name={icons.scroll_text}/>"Marriage Office"</p>
      <h1>"How many marriage certificates?"</h1>
      <p>
        "Probably fewer than you think. Tell us your errands, and we'll work out the fewest copies, reusing those that get handed back."
      </p>
    </hgroup>
    <div class="door"><SignInForm/></div>
    <div class="example">
      <h2>"Four errands, one copy"</h2>
      <Timeline planned={planner.plan(example_errands, [])} near={example_errands[0].date}/>
    </div>
  </main>
}
