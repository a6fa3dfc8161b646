// The Revolving Hotel: a puzzle of interlocking revolving doors.
import icons { Icon }
import widgets/toasts
import ./directory { Directory }
import ./drafting { DrawingBoard }
import ./help { Help }
import ./keys
import ./lift
import ./links { BrowserCopier, Copier }
import ./lookout
import ./sound { BrowserSpeaker, Speaker }
import ./stage { Stage }
import ./whereabouts

with Copier = BrowserCopier {}, Speaker = BrowserSpeaker {}

view Page() {
  var shows_help = false

  <div id="top" class="hotel dark" on.keydown={if lift.screen == :lobby { keys.press(event) }}>
    <header class="marquee">
      <h1><small>"The"</small>" Revolving Hotel"</h1>
      <div class="switches">
        <button on.click={@shows_help = true}>"How to play"</button>
        <button
          class="icon"
          aria-label="Sound"
          aria-pressed={sound.is_on}
          on.click={sound.toggle()}
        >
          <Icon name={if sound.is_on { icons.volume_2 } else { icons.volume_x }}/>
        </button>
        <button
          class="icon"
          aria-label="Warnings"
          title="Warnings"
          aria-pressed={lookout.is_on}
          on.click={lookout.toggle()}
        >
          <Icon name={if lookout.is_on { icons.shield_alert } else { icons.shield_off }}/>
        </button>
      </div>
    </header>
    <main>
      match lift.screen {
        :lobby => <Stage/>
        :drawing_board => <DrawingBoard/>
        :waiting_room => <p class="story waiting" role="status">
          if whereabouts.place is :own_design(_) {
            "The concierge is inspecting your design…"
          } else {
            "The concierge is inspecting the floor that you were sent…"
          }
        </p>
      }
    </main>
    <aside><Directory/></aside>
    <toasts.ToastList/>
    <links.UncopiedLink/>
    if @shows_help { <Help on.close={@shows_help = false}/> }
  </div>
}
