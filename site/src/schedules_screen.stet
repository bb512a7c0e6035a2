// The schedules that can be given to a collar.
import ./schedule { Schedule }
import ./schedule_picture { PictureKey, SchedulePicture }
import ./store
import ./timetable { fixes_a_year }
import ./words

pub view SchedulesScreen() {
  live listed =
    store.book.schedules.map((id, schedule) => (id, schedule)).sorted_by(entry => entry.0)

  <title>"Schedules · Collar Battery Book"</title>
  <header>
    <hgroup><h1>"Schedules"</h1><p>"When a collar takes its fixes, season by season."</p></hgroup>
  </header>
  if @listed.is_empty() {
    <p class="empty">"There are no schedules yet. Add one to begin."</p>
  } else {
    <PictureKey/>
    <ul class="schedules" tabindex="-1">
      for (id, schedule) in @listed key id { <Card schedule={schedule}/> }
    </ul>
  }
}

view Card(schedule: Schedule) {
  <li class="card stack">
    <div class="row">
      <div>
        <h2>{schedule.name}</h2>
        <p class="muted">
          "{fixes_a_year(schedule).with_commas()} fixes a year, sent in batches of {schedule.batch}"
        </p>
      </div>
    </div>
    <SchedulePicture schedule={schedule}/>
    <ul class="periods">
      for i, period in schedule.periods key i { <li>{words.period(period)}</li> }
    </ul>
  </li>
}
