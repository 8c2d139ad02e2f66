// The name of the page, and the choice of reach.
import ../reaches { Reach }
import ../workshop

pub view Title() {
  <section class="panel reach">
    <h1>"A Staircase for Salmon"</h1>
    <select aria-label="Reach" value={workshop.reach} on.change={workshop.go_to(value)}>
      for reach in Reach.all { <option value={reach.name}>{reach.title}</option> }
    </select>
    <p class="brief">
      if workshop.is_as_found { "{workshop.reach.brief} " }
      "Keep the way open all year."
    </p>
  </section>
}
