// The forecast: the four seasons side by side, and the waypoints of one of them.
import shading { vec2 }
import widgets/tabs
import ../ascent { Ascent }
import ../flags
import ../forecast { Forecast }
import ../forecaster
import ../note_layout { Thread }
import ../play
import ../record { Outcome }
import ../seasons { Season }
import ../view { View }
import ../words

table words_for(outcome: Outcome) -> Str {
  :passed  => "Passes"
  :failed  => "Fails"
  :untried => "Too close to call"
}

// In pixels: the least that a strip needs, with the one row of tools that's under it.
const strip_room = vec2(1000, 166)

// Whether there's room for the forecast along the bank, under the note.
fn is_strip(view: View) -> Bool {
  not view.is_tall()
    and view.window.x >= strip_room.x
    and view.window.y - note_layout.top_in(view) >= note_layout.size.y + strip_room.y
}

// Otherwise it's a column at the right. A tall window may have room for that beside the channel.
fn column_width(view: View) -> F32 {
  bank = view.window.x - view.pixel_of(vec2(0, 13)).x
  is_on_bank = view.is_tall() and (bank >= 250 or view.window.x >= 1280)
  min(if is_on_bank { bank } else { view.window.x - 12 }, 352)
}

pub view ForecastPanel() {
  <section
    class="panel forecast"
    class.strip={is_strip(play.view)}
    class.under-note={is_strip(play.view) or play.view.is_tall()}
    style.width={if is_strip(play.view) { "auto" } else { "{column_width(play.view).floor()}px" }}
    aria-label="The year ahead"
  >
    <h2>"Forecast"</h2>
    if forecaster.current is some(found) {
      <Outlooks found={found}/>
    } else if forecaster.has_failed {
      <p class="progress" role="alert">"It couldn't be made. Close it and open it to try again."</p>
    } else {
      <p class="progress" role="status">"Working on it…"</p>
    }
  </section>
}

view Outlooks(found: Forecast) {
  listed = found.listed(forecaster.chosen)

  // A click on the season that's listed already selects nothing, but it's a choice all the same.
  <tabs.Tabs
    id="forecast"
    aria-label="The season whose steps are listed"
    items={Season.all}
    selected={listed}
    on.select={forecaster.choose(value)}
    on.pointerup={forecaster.choose(found.listed(forecaster.chosen))}
  >
    view label(season) {
      outlook = found.of(season)
      <strong>{season.title}</strong>
      <span class={outlook.outcome.name}>{words_for(outlook.outcome)}</span>
      <span>{outlook.ascent.blockages().with_noun("blockage", "blockages")}</span>
    }
  </tabs.Tabs>
  <tabs.Panel id="forecast"><Waypoints ascent={found.of(listed).ascent}/></tabs.Panel>
}

view Waypoints(ascent: Ascent) {
  <ol class="waypoints">
    for k, waypoint in ascent.waypoints key k {
      <li class.blockage={waypoint is :blockage(_)}>
        <span class="numeral">"{k + 1}"</span>
        match waypoint {
          :leap(leap) => {
            (height, depth) = (words.rounded_up(leap.height), words.rounded_down(leap.depth))
            <p>"Leap of " <b>{height}</b> " from " <b>{depth}</b> " of water"</p>
          }
          :blockage(mark) => {
            advice = words.advice_on(mark.reason)
            <div>
              <p><strong>{advice.fault}</strong></p>
              <p>{advice.detail}</p>
              <p><em>{advice.remedy}</em></p>
            </div>
          }
        }
      </li>
    }
    if not ascent.is_past_dam {
      <li class="unjudged">"The rest couldn't be judged: there's no next pool."</li>
    }
  </ol>
}

// The listed waypoints' numbers, each at its place on the river.
pub view Flags(found: Forecast, thread: Thread?) {
  waypoints = found.of(found.listed(forecaster.chosen)).ascent.waypoints

  <div class="flags" aria-hidden="true">
    for k, flag in flags.flags_at(waypoints.map(it => it.cell()), play.view, thread) key k {
      pole = flag.top - flag.foot
      <div class.blockage={waypoints[k] is :blockage(_)}>
        <i
          style.left="{flag.foot.x.round()}px"
          style.top="{flag.foot.y.round()}px"
          style.width="{pole.length().round()}px"
          style.rotate="{pole.y.atan2(pole.x)}rad"
        ></i>
        <span
          class="numeral"
          style.left="{flag.top.x.round()}px"
          style.top="{flag.top.y.round()}px"
        >
          "{k + 1}"
        </span>
      </div>
    }
  </div>
}
