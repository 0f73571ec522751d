import time { TimeOfDay }
import widgets/dialog
import ../desk
import ../rules/entries { Capacity, Interval, Notice, Service, Timetable }
import ../rules/minutes { Minute, hm }
import ../rules/wording { explain, service_text }

fn time_of_day(at: Minute) -> TimeOfDay? { TimeOfDay.of(at / 60, at % 60, 0) }

// Starts a day, or mends the timetable of the one that's open. The fields start as `previous` has
// them, since one day is much like the last.
pub view SetupDialog(previous: Timetable, on.close) {
  live is_under_way = desk.own_day_if_shown is not none and not desk.day.is_closed()
  var first_time = time_of_day(previous.opens)
  var last_time = time_of_day(previous.service.last_cabin)
  var interval: Interval? = previous.interval
  var capacity: Capacity? = previous.service.capacity
  var notice: Notice? = previous.notice
  var problem: Text? = none

  fn entered() -> Timetable? {
    (first, last) = (try @first_time, try @last_time)
    Timetable {
      opens: hm(first.hour, first.minute),
      interval: try @interval,
      notice: try @notice,
      service: Service { capacity: try @capacity, last_cabin: hm(last.hour, last.minute) },
    }
  }

  fn save() {
    match entered() {
      none => @problem = "Fill in every field."
      some(timetable) if timetable.service.last_cabin <= timetable.opens =>
        @problem = "The last cabin has to leave after the line opens."
      some(timetable) => {
        if @is_under_way {
          desk.fix_timetable(timetable) catch refusal {
            @problem = explain(refusal)
            return
          }
        } else {
          desk.start_day(timetable) catch _ {
            @problem = "There’s no room on this phone for a new day. Download and delete old reports under Report."
            return
          }
        }

        on.close()
      }
    }
  }

  <dialog.AlertDialog aria-label="Today’s timetable" on.close={on.close()}>
    <h2>"Today’s timetable"</h2>
    <form on.submit={save()}>
      <div class="pairs">
        <label>"Line opens" <input type="time" value={edit @first_time}/></label>
        <label>"Last cabin down" <input type="time" value={edit @last_time}/></label>
        <label>"Minutes between cabins" <input inputmode="numeric" value={edit @interval}/></label>
        <label>"Cabin capacity" <input inputmode="numeric" value={edit @capacity}/></label>
      </div>
      <label>
        "Minutes for people to come when called" <input inputmode="numeric" value={edit @notice}/>
      </label>
      <p class="note">"The day runs by this phone’s clock, and is kept only on this phone."</p>
      if @is_under_way
          and desk.day.log.any(entry => entry.event is :order(_))
          and entered() is some(timetable) {
        service = desk.day.service_if_mended(timetable)
        <p class="note">"With your last order, that’s {service_text(service)}."</p>
      }
      if @problem is some(message) { <p class="problem" role="alert">{message}</p> }
      <footer>
        <button type="button" class="large" on.click={on.close()}>"Cancel"</button>
        <button class="large primary">
          if @is_under_way { "Save" } else { "Start counting" }
        </button>
      </footer>
    </form>
  </dialog.AlertDialog>
}
