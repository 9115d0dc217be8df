// The drawing of which copy goes where. Each errand has a line of its own, so that no two labels
// or bars ever overlap.
import icons { Icon }
import time { Date }
import ../../share/copies { Errand, PlannedCopy }
import ../../share/do_last
import ./layout { KindTag }
import ./time_scale { TimeScale }
import ./wording

// An errand's dates show their year unless it's that of `near`, which the reader has to know.
// `sent_as_last` has the ids of any errands to be done last because of another order.
pub view Timeline(
  planned: List<PlannedCopy>,
  near: Date,
  sent_as_last: List<Text> = [],
  is_for_clerk: Bool = false,
) {
  scale = TimeScale.covering(copies.errands_of(planned)) else return

  <figure class="timeline" aria-label="Which copy goes where">
    <div class="axis" aria-hidden="true">
      for date in scale.ticks() key date.day_number() {
        <span style.left="{scale.start_of(date)}%">{wording.short_date(date, scale.first)}</span>
      }
    </div>
    for i, planned_copy in planned key i {
      <CopyLane
        number={i + 1}
        planned={planned_copy}
        scale={scale}
        near={near}
        sent_as_last={sent_as_last}
        is_for_clerk={is_for_clerk}
      />
    }
    <figcaption>
      <span><i class="bar"></i>"Out, and coming back"</span>
      <span><i class="at-home"></i>"At home"</span>
      <span><i class="bar kept"></i>"Kept for good"</span>
      <span>
        "A copy that's handed straight back can go out again that day. Any other can go out the day after it's back."
      </span>
    </figcaption>
  </figure>
}

view CopyLane(
  number: Int,
  planned: PlannedCopy,
  scale: TimeScale,
  near: Date,
  sent_as_last: List<Text>,
  is_for_clerk: Bool,
) {
  <div class="lane tint-{planned.kind.hue}" id="copy-{number}">
    <header>
      <h3><Icon name={icons.file_badge}/>"Copy {number} " <KindTag kind={planned.kind}/></h3>
      if planned.existing is some(existing) {
        <span class="badge success already">
          if is_for_clerk { "Already theirs, not to be made" } else { "Already yours" }
        </span>
        <span class="muted origin">{wording.origin(existing.id)}</span>
      }
    </header>
    <ol>
      for i, errand in planned.errands {
        <Leg
          errand={errand}
          back_on={if i > 0 { some(planned.errands[i - 1].last_day()) } else { none }}
          is_last={do_last.is_marked(planned, i, sent_as_last)}
          scale={scale}
          near={near}
        />
      }
    </ol>
  </div>
}

// `back_on` is when the copy comes back from the errand above, and its dotted line starts.
view Leg(errand: Errand, back_on: Date?, is_last: Bool, scale: TimeScale, near: Date) {
  live is_kept = errand.handling is :kept
  live start = scale.start_of(errand.date)
  live end = if @is_kept { 100.0 } else { scale.end_of(errand.last_day()) }

  <li>
    <div class="titled">
      <strong>{errand.name}</strong>
      <small>{wording.trip(errand, near)}</small>
      if is_last {
        <span class="badge warning do-last">"Do this last that day"</span>
      }
    </div>
    <div class="track" aria-hidden="true">
      if back_on is some(since) and since < errand.date {
        <i class="at-home" style.left="{scale.end_of(since)}%" style.right="{100.0 - @start}%"></i>
      }
      <i class="bar" class.kept={@is_kept} style.left="{@start}%" style.right="{100.0 - @end}%"></i>
    </div>
  </li>
}
