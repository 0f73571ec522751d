import icons { Icon }
import site
import widgets/dialog
import widgets/tabs
import widgets/toasts
import ./desk
import ./filing
import ./rules/corrections { corrections_if_fixed, corrections_if_missed }
import ./rules/forecast { forecast }
import ./views/cabins { Cabins }
import ./views/evening { ReportScreen }
import ./views/fix_trip { FixDialog }
import ./views/logbook { LogScreen }
import ./views/masthead { Masthead }
import ./views/pad { Pad }
import ./views/story { Story }
import ./views/what_if { WhatIfScreen }

// A summit may have no signal, so the page opens without one once it has been visited.
const config = site.Config { offline: site.Offline { files: ["icon.svg"] } }

// No screen deletes a filed report without asking her.
claim before filing.delete(_) { dialog.confirm returned true }

// Nor does one save a trip that a correction may already allow for.
claim before desk.add_missed(at, tally) {
  corrections_if_missed(_, at, tally) returned [] or dialog.confirm returned true
}

claim before desk.fix_trip(index, tally) {
  corrections_if_fixed(_, index, tally) returned [] or dialog.confirm returned true
}

// A toast floats, so at some scroll it would lie over a count, on the pad or in a dialog.
claim never uses toasts.show
claim never uses toasts.show_with_button

table Screen | label: Str {
  tally      | "Tally"
  what_if    | "What if"
  log        | "Log"
  report     | "Report"
}

view Page() {
  var screen = Screen.tally

  fn show(next: Screen) {
    @screen = next
    Window.scroll_to("top")
  }

  <div class="paper" id="top" on.keydown={if event.key == "F8" { Window.focus("undo") }}>
    <Masthead/>
    <main>
      <tabs.Tabs
        id="screens"
        aria-label="Screens"
        items={Screen.all}
        selected={@screen}
        on.select={show(value)}
      >
        view label(choice) { <ScreenLabel screen={choice}/> }
      </tabs.Tabs>
      <tabs.Panel id="screens">
        match @screen {
          :tally => <TallyScreen/>
          :what_if => <WhatIfScreen/>
          :log => <LogScreen/>
          :report => <ReportScreen/>
        }
      </tabs.Panel>
    </main>
    <FixDialog/>
    <dialog.ConfirmDialog/>
  </div>
}

view ScreenLabel(screen: Screen) {
  match screen {
    :tally => <Icon name={icons.cable_car}/>
    :what_if => <Icon name={icons.wind}/>
    :log => <Icon name={icons.notebook_pen}/>
    :report => <Icon name={icons.newspaper}/>
  }
  {screen.label}
}

view TallyScreen() {
  live plan = forecast(desk.day, desk.day.service(), desk.now, boarding: desk.boarding)

  <div class="spread">
    <Story plan={@plan}/>
    <Pad/>
    if not desk.day.is_closed() {
      <Cabins plan={@plan} rated={desk.day.timetable.service.capacity}/>
    }
  </div>
}
