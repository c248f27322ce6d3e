import widgets/dialog
import widgets/toasts
import ./bench { Bench }
import ./coach { explain_hint }
import ./controls { Controls }
import ./dye_book { DyeBook }
import ./ending { Ending }
import ./evidence { confusions }
import ./help { Help }
import ./line { WashingLine }
import ./new_wash { NewWash }
import ./notebook { Notebook }
import ./play
import ./progress { Progress }

// Every control saves through the one function that checks for an old game.
claim never uses Storage.set except [play.save_move]

// The page learns what's confused only from the move that charges for it. The coach then puts that
// move's hint in words.
claim never uses confusions except [Progress.take_hint, explain_hint]

view Page() {
  var is_helping = false
  var is_choosing = false

  <main class="light">
    <header>
      <hgroup>
        <h1>"Which Sock " <em>"Ran"</em></h1>
        <p>"The whole wash has turned a murky pink."</p>
      </hgroup>
      <p class="wash-name">{play.wash_name.label()}</p>
      <div class="menu">
        <button class="ghost small" on.click={@is_helping = true}>"How to play"</button>
        <button class="ghost small" on.click={@is_choosing = true}>"New wash"</button>
      </div>
    </header>
    <WashingLine/>
    <div class="room">
      <Bench/>if play.game.is_over { <Ending/> } else { <Controls/> }
      <Notebook/>
      if not play.game.is_over { <DyeBook/> }
    </div>
    if @is_helping { <Help on.close={@is_helping = false}/> }
    if @is_choosing { <NewWash on.close={@is_choosing = false}/> }
    <dialog.ConfirmDialog/>
    <toasts.ToastList/>
  </main>
}
