// What a trainee reads before they start.
import icons { Icon }
import ../../share/plan { Brief }
import ./parts { Terms, weeks_text }

pub view Briefing(brief: Brief, week_count: Int, on.start) {
  delay = brief.depot.delay

  <p class="eyebrow">"Your briefing"</p>
  <p class="passage lead">{brief.story}</p>
  <Terms brief={brief} week_count={week_count}/>
  <ol class="how-it-works">
    <li class="card">
      <Icon name={icons.truck}/>
      <h2>"Order every week"</h2>
      <p>
        "Read the field report, and place your order. "
        if delay == 0 {
          "It arrives that same week."
        } else {
          "It arrives {weeks_text(delay)} later."
        }
        " You only learn a week's demand afterward."
      </p>
    </li>
    <li class="card">
      <Icon name={icons.warehouse}/>
      <h2>"Mind the store"</h2>
      <p>
        "A delivery is shelved before the wards draw on it, and whatever doesn't fit is lost. If the shelves run out, patients go without."
      </p>
    </li>
    <li class="card">
      <Icon name={icons.rewind}/>
      <h2>"Rewind once"</h2>
      <p>
        "At the end you may go back to one week and replay from there. The further back you go, the more it costs."
      </p>
    </li>
  </ol>
  <p><button class="primary large" on.click={await on.start()}>"Start week 1"</button></p>
}
