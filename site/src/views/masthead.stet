import icons { Icon }
import widgets/dialog
import ../desk
import ../rules/minutes { clock_text }
import ../rules/sample { final_minute, first_minute }

pub view Masthead() {
  <header class="masthead">
    <p class="name">"Still on the Mountain"</p>
    <SampleClock/>
  </header>
}

view SampleClock() {
  <div class="clock">
    <p class="time"><span class="kicker">"Sample"</span><time>{clock_text(desk.now)}</time></p>
    <input
      type="range"
      aria-label="Sample clock"
      aria-valuetext={clock_text(desk.now)}
      min={first_minute}
      max={final_minute}
      value={desk.now}
      on.input={desk.set_sample_clock(value)}
    />
    <button
      class="ghost icon"
      aria-label={if desk.is_playing { "Pause the clock" } else { "Run the clock" }}
      disabled={desk.now >= final_minute}
      on.click={desk.toggle_playing()}
    >
      <Icon name={if desk.is_playing { icons.pause } else { icons.play }}/>
    </button>
    <button class="ghost icon" aria-label="Reset the sample" on.click={ask_to_restart()}>
      <Icon name={icons.rotate_ccw}/>
    </button>
  </div>
}

action ask_to_restart() {
  skip if running

  detail = "Whatever you have added to the sample will go."
  if await dialog.confirm("Reset the sample day?", detail, accept: "Reset") {
    desk.restart_sample()
  }
}
