import widgets/toasts
import ./bench { Bench }
import ./controls { Controls }
import ./line { WashingLine }
import ./play

view Page() {
  <main class="light">
    <header>
      <hgroup>
        <h1>"Which Sock " <em>"Ran"</em></h1>
        <p>"The whole wash has turned a murky pink."</p>
      </hgroup>
      <p class="wash-name">"{play.game.cycle.label}, no. {play.game.number}"</p>
    </header>
    <WashingLine/>
    <div class="room"><Bench/><Controls/></div>
    <toasts.ToastList/>
  </main>
}
