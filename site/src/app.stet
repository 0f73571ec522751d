import widgets/dialog
import widgets/toasts
import ./desk
import ./rules/forecast { forecast }
import ./views/cabins { Cabins }
import ./views/masthead { Masthead }
import ./views/pad { Pad }
import ./views/story { Story }

view Page() {
  <div class="paper">
    <Masthead/>
    <main><TallyScreen/></main>
    <dialog.ConfirmDialog/>
    <toasts.ToastList/>
  </div>
}

view TallyScreen() {
  live plan = forecast(desk.day, desk.day.service(), desk.now)

  <div class="spread">
    <Story day={desk.day} plan={@plan} now={desk.now}/>
    <Pad/>
    if not desk.day.is_closed() {
      <Cabins plan={@plan} rated={desk.day.timetable.service.capacity}/>
    }
  </div>
}
