// How to play.
import widgets/dialog
import widgets/shortcuts
import ./keys
import ./rules/fares { top_fare }
import ./rules/position { detours_each }
import ./session/playback
import ./tries/games { max_tries }

pub view HelpDialog(on.close) {
  <dialog.Dialog class="help" aria-label="How to play" on.close={on.close()}>
    <h2 tabindex="-1" autofocus>"How to play"</h2>
    <p>
      "Two dispatchers pack one ferry, and then race to get off through the jam that they've made."
    </p>
    <h3>"1. Load"</h3>
    <ul>
      <li>
        "Take turns to drive a vehicle in over the stern, nose first, and park it anywhere that it can reach."
      </li>
      <li>
        "A turn needs room to straighten up. A van or a trailer also needs the square inside the bend."
      </li>
      <li>
        "Leave room for the queue. If you choose to shut out a vehicle of your own, it earns nothing. "
        "If you shut out your rival's, they're paid its top fare."
      </li>
      <li>
        "A shut-out is forced if every place, for every vehicle that you have waiting, would shut "
        "something out. Then each vehicle that's shut out earns its top fare, whoever owns it and "
        "wherever you park."
      </li>
    </ul>
    <h3>"2. Race"</h3>
    <ul>
      <li>"The yellow ramp opens, and whoever was last on moves first."</li>
      <li>
        "A move takes one vehicle forward or in reverse, as far as you like, with at most one turn."
      </li>
      <li>
        "Going ashore pays the fare for each square of the vehicle's length. The fare starts at "
        "{top_fare}, and falls by 1 each round until it's 1."
      </li>
      <li>
        <strong>"If you can move, you must."</strong>
        " Each move has to bring the vehicle nearer to the ramp, apart from your {detours_each} detours."
      </li>
      <li>
        "The game ends when nobody can move, and whoever has earned more wins. Anything that's stuck aboard earns nothing."
      </li>
    </ul>
    <h3>"3. Try another parking"</h3>
    <ul>
      <li>
        "A try is a side game that leaves the finished one, the real game, as it was. In a review, "
        "“Play from here” starts one at the moment shown. “Try another place”, in a parking's story, "
        "starts one just before that parking. You make that move, even if it's the computer's turn."
      </li>
      <li>
        "A parking from the real game is open if its vehicle is still waiting, can reach the same "
        "squares, and would shut out no vehicle that it didn't then. It isn't open if it would "
        "leave unpaid a vehicle that it shut out and paid then. Your old parking is the earliest of "
        "yours that's open. You may park as before or elsewhere, and the computer parks as before if "
        "it can. Shut-outs are paid by the try's own deck."
      </li>
      <li>
        "“Play it out” finishes a try. Each side makes its old parking when it has one, and otherwise "
        "moves as the Bosun would."
      </li>
      <li>
        "A finished try is compared with the real game: the results, the first move that differs, who "
        "gained on the lead, and what each vehicle earned. The race differs too, so one try doesn't "
        "prove a parking better."
      </li>
      <li>
        "Up to {max_tries} tries are saved with the game. “All games” leads to the list, where you can "
        "go to any game or delete a try."
      </li>
      <li>
        "Undo in a try stops at its start, and is off in the real game while it has tries. “Back to "
        "the real game”, beside a try's result, keeps every try. Play again and New game discard the "
        "real game and its tries. While there are tries, Play again asks first, and says how many "
        "would go."
      </li>
    </ul>
    <h3>"Waits in the review"</h3>
    <ul>
      <li>
        "A wait is a run of rounds in which one vehicle was held up by the same vehicles, on the "
        "same route. A new route starts a new wait. The Delays chart draws a wait as one bar, marked "
        "with how many were in the way. Pick it to see the route, and the deck in its first round."
      </li>
      <li>
        "A parking's story lists the waits behind its vehicle. Any rounds after that vehicle first "
        "moved are listed apart, even if a wait went on."
      </li>
      <li>"“Held rival”, “Held own” and the most awkward parking count rounds, not waits."</li>
    </ul>
    <details>
      <summary>"Keyboard"</summary>
      if playback.is_reviewing {
        <p>"Tab to the deck, and the arrow keys point at a vehicle to show its way ashore."</p>
      } else {
        <p>"Enter presses the square that you're pointing at."</p>
      }
      <shortcuts.Sheet commands={keys.commands}/>
    </details>
    <footer><button class="primary" on.click={on.close()}>"Got it"</button></footer>
  </dialog.Dialog>
}
