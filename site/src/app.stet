import widgets/dialog
import ./desk
import ./rules/forecast { forecast }
import ./views/masthead { Masthead }
import ./views/story { Story }

view Page() {
  live plan = forecast(desk.day, desk.day.service(), desk.now)

  <div class="paper">
    <Masthead/>
    <main><Story day={desk.day} plan={@plan} now={desk.now}/></main>
    <dialog.ConfirmDialog/>
  </div>
}
