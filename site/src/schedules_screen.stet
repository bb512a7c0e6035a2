// The schedules that can be given to a collar.
import icons { Icon }
import ./forms { Editing }
import ./parts { Periods, RowMenu }
import ./schedule { Schedule }
import ./schedule_form { ScheduleForm }
import ./schedule_picture { PictureKey, SchedulePicture }
import ./store
import ./timetable { fixes_a_year }

pub view SchedulesScreen() {
  var editing: Editing<Schedule>? = none
  live listed =
    store.book.schedules.map((id, schedule) => (id, schedule)).sorted_by(entry => entry.0)

  fn remove(id: Int, name: Str) {
    store.apply("Deleted {name}.", book => book.remove_schedule(id))
  }

  <title>"Schedules · Collar Battery Book"</title>
  <header>
    <hgroup><h1>"Schedules"</h1><p>"When a collar takes its fixes, season by season."</p></hgroup>
    <button class="primary" on.click={@editing = Editing { id: none, like: none }}>
      <Icon name={icons.plus}/>"Add schedule"
    </button>
  </header>
  if @listed.is_empty() {
    <p class="empty">"There are no schedules yet. Add one to begin."</p>
  } else {
    <PictureKey/>
    <ul class="schedules" tabindex="-1">
      for (id, schedule) in @listed key id {
        <Card schedule={schedule}>
          <RowMenu
            name={schedule.name}
            on.change={@editing = Editing { id, like: schedule }}
            on.duplicate={@editing = Editing { id: none, like: schedule }}
            on.delete={remove(id, schedule.name)}
          />
        </Card>
      }
    </ul>
  }
  if @editing is some(open) {
    <ScheduleForm id={open.id} like={open.like} on.close={@editing = none}/>
  }
}

view Card(schedule: Schedule, children: view()) {
  <li class="card stack">
    <div class="row">
      <div>
        <h2>{schedule.name}</h2>
        <p class="muted">
          "{fixes_a_year(schedule).with_commas()} fixes a year, sent in batches of {schedule.batch}"
        </p>
      </div>
      children()
    </div>
    <SchedulePicture schedule={schedule}/>
    <Periods schedule={schedule}/>
  </li>
}
