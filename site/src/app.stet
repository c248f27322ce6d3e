import widgets/dialog
import widgets/toasts
import ./bench { Bench }
import ./controls { Controls }
import ./ending { Ending }
import ./line { WashingLine }
import ./play

view Page() {
  <main class="light">
    <header>
      <hgroup>
        <h1>"Which Sock " <em>"Ran"</em></h1>
        <p>"The whole wash has turned a murky pink."</p>
      </hgroup>
      <p class="wash-name">"{play.game.cycle.label}, no. {play.game.number}"</p>
    </header>
    <WashingLine/>
    <div class="room">
      <Bench/>if play.game.is_over { <Ending/> } else { <Controls/> }
    </div>
    <dialog.ConfirmDialog/>
    <toasts.ToastList/>
  </main>
}
