// What a trial or a move would come to, before it's saved.
import ./forecast { Forecast }
import ./mission { Mission }
import ./report { standing }
import ./store
import ./words

// `expected` is the forecast for `edited`, and `children` are any further lines.
pub view Outcome(
  mission: Mission,
  edited: Mission,
  expected: Forecast,
  children: view(),
  headline: Str? = none,
) {
  safe = words.last_safe_day(expected.last_safe_day(), mission.start(), expected.runs_out)

  <div class="alert outcome {standing(edited, expected, store.today).tone}">
    <div>
      if headline is some(text) { <strong>{text}</strong> }
      <p>{words.difference(edited.planned_fixes() - mission.planned_fixes())} " planned."</p>
      if mission.deployment.recovered is none {
        <p>"Last safe day: {safe}. {words.margin(expected.last_safe_day(), mission.release())}."</p>
      }
      children()
    </div>
  </div>
}
