// Who's likely to win, and who blocks whom.
import ../engine/search { Outlook }
import ../rules/escape { Escape }
import ../rules/fleet { Player, owner_of }
import ../session/playback
import ../token { Token }
import ../words { lead_text }
import ./advisor

pub view ForecastPanel() {
  <section class="forecast" aria-label="Forecast">
    if playback.game.phase == :loading {
      <Balance red_lead={advisor.estimated_red_lead} source="Rough estimate"/>
    } else if advisor.outlook is some(outlook) {
      <Balance red_lead={outlook.red_lead} source={how_far(outlook)}/>
    }
    <h3>"Who blocks whom"</h3>
    if advisor.escapes.is_empty() {
      <p class="muted">
        "As the deck fills, this shows who stands in each vehicle's quickest way ashore."
      </p>
    }
    <div class="sides" on.pointerleave={if not event.touch { advisor.inspect(none) }}>
      for player in Player.all {
        <ul class={player.name}>
          for escape in advisor.escapes key escape.vehicle {
            if owner_of(escape.vehicle) == player { <EscapeRow escape={escape}/> }
          }
        </ul>
      }
    </div>
  </section>
}

fn how_far(outlook: Outlook) -> Text {
  if outlook.is_exact { return "Searched to the end, with best play" }
  "Searched {outlook.turns_ahead.with_noun("turn", "turns")} ahead"
}

// A bar that's split between the players. A lead of 80 all but fills it.
view Balance(red_lead: Int, source: Str) {
  <div class="balance">
    <p><span class="muted">"{source}: "</span> <strong>{lead_text(red_lead)}</strong></p>
    <div class="bar blue" aria-hidden="true">
      <div class="red" style.width="{50 + red_lead.clamp(-80, 80) * 46 / 80}%"></div>
    </div>
  </div>
}

view EscapeRow(escape: Escape) {
  <li class.new={advisor.newcomer == escape.vehicle}>
    <button
      class="plain"
      on.pointerenter={advisor.inspect(escape.vehicle)}
      on.focus={advisor.inspect(escape.vehicle)}
      on.blur={advisor.inspect(none)}
    >
      <Token vehicle={escape.vehicle}/>
      if escape.blockers.is_empty() {
        <span class="muted">" clear in {escape.legs.size.with_noun("move", "moves")}"</span>
      } else {
        <span class="muted">" behind"</span>
        for blocker in escape.blockers {
          " "
          <Token vehicle={blocker} class.added={advisor.newcomer == blocker}/>
        }
      }
    </button>
  </li>
}
