// What the screens that show trips share.
import ../../share/days
import ../../src/model/trip { Stage }
import ../../src/trips { ShownTrip }

pub fn days_of(trip: ShownTrip) -> Text { days.span(trip.first_day, trip.last_day) }

pub table stage_label(stage: Stage) -> Str {
  :waiting   => "Waiting for the warden"
  :upcoming  => "Approved"
  :under_way => "Under way"
  :finished  => "Finished"
  :declined  => "Declined"
  :canceled  => "Canceled"
  :lapsed    => "Not decided in time"
}

pub view StageBadge(stage: Stage) {
  <span
    class="badge"
    class.warning={stage is :waiting}
    class.success={stage is :upcoming | :under_way}
    class.danger={stage is :declined}
  >
    {stage_label(stage)}
  </span>
}
