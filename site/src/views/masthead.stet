import icons { Icon }
import locale
import time
import widgets/dialog
import ../desk
import ../filing
import ../rules/minutes { clock_text }
import ../rules/sample { final_minute, first_minute }
import ./setup { SetupDialog }

var is_setting_up = false

// The dialog was filled in for one day, and mustn't be saved over another, or over a newer mend.
task close_stale_setup {
  restart on desk.which_day, desk.day.timetable, desk.day.is_closed()

  @is_setting_up = false
}

pub view Masthead() {
  fn show_my_day() {
    if desk.own_day is none { @is_setting_up = true } else { desk.show_sample(false) }
  }

  <header class="masthead">
    <Nameplate/>
    if desk.own_day_if_shown is some(today) {
      <button class="other-day" on.click={desk.show_sample(true)}>"Sample day"</button>
      <OwnClock date={today.date}/>
    } else {
      <button class="other-day" on.click={show_my_day()}>"My own day"</button>
      <SampleClock/>
    }
  </header>
  <Warnings/>
  if @is_setting_up {
    <SetupDialog previous={desk.day.timetable} on.close={@is_setting_up = false}/>
  }
}

// A save can fail at any tap, so its warning takes the name's place, and moves no button.
view Nameplate() {
  if desk.is_own_day_unsaved {
    <p class="unsaved screen-only" role="alert">
      <b>"Your own day isn’t saved. "</b>
      if filing.reports.is_empty() {
        "Keep this page open."
      } else {
        "No room? Delete an old report."
      }
    </p>
  } else if desk.is_sample_unsaved and desk.own_day_if_shown is none {
    <p class="unsaved screen-only" role="alert"><b>"The sample isn’t saved."</b></p>
  }
  <p class="name">"Still on the Mountain"</p>
}

view Warnings() {
  live damaged = filing.reports.count(filed => filed.day is none)

  if desk.is_own_day_unreadable {
    <p class="problem" role="alert">"The day that was saved on this phone couldn’t be read."</p>
  }
  if @damaged > 0 {
    <p class="problem" role="alert">
      "{@damaged.with_noun("filed report", "filed reports")} can’t be read."
    </p>
  }
  if desk.own_day_if_shown is some(open)
      and open.date < desk.phone.date
      and not desk.day.is_closed() {
    <p class="problem" role="alert">
      "This day was never closed. Close it under Report to start today’s."
    </p>
  }
}

view OwnClock(date: time.Date) {
  <div class="clock">
    <p class="time">
      <span class="kicker">{locale.date(date)}</span><time>{clock_text(desk.now)}</time>
    </p>
    if desk.day.is_closed() {
      <button class="primary" on.click={@is_setting_up = true}>"Start a new day"</button>
    } else {
      <button class="ghost" on.click={@is_setting_up = true}>"Timetable"</button>
    }
  </div>
}

view SampleClock() {
  <div class="clock">
    <p class="time"><span class="kicker">"Sample"</span><time>{clock_text(desk.now)}</time></p>
    <input
      type="range"
      aria-label="Sample clock"
      aria-valuetext={clock_text(desk.now)}
      min={first_minute}
      max={final_minute}
      value={desk.now}
      on.input={desk.set_sample_clock(value)}
    />
    <button
      class="ghost icon"
      aria-label={if desk.is_playing { "Pause the clock" } else { "Run the clock" }}
      disabled={desk.now >= final_minute}
      on.click={desk.toggle_playing()}
    >
      <Icon name={if desk.is_playing { icons.pause } else { icons.play }}/>
    </button>
    <button class="ghost icon" aria-label="Reset the sample" on.click={ask_to_restart()}>
      <Icon name={icons.rotate_ccw}/>
    </button>
  </div>
}

action ask_to_restart() {
  skip if running

  detail = "Whatever you have added to the sample will go."
  if await dialog.confirm("Reset the sample day?", detail, accept: "Reset") {
    desk.restart_sample()
  }
}
