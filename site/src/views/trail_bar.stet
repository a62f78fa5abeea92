// The trail, along the top of the desk.
import icons { Icon }
import ../rules/address
import ../state/library
import ../state/navigation

pub view TrailBar() {
  live titles = navigation.trail.steps.map(place => place.title_in(library.notebook).text)

  task show_present_step {
    restart on navigation.trail.position

    Window.scroll_into_view("step-{navigation.trail.position}")
  }

  // A longer title or a narrower window can push it out of the row.
  task keep_present_step_in_row {
    restart on @titles

    loop {
      Window.scroll_into_view("present-step")
      await Window.wait_for(["resize"])
    }
  }

  <nav class="trail" aria-label="Trail">
    <span class="label"><Icon name={icons.footprints}/><span class="wide-only">"Trail"</span></span>
    <ol>
      for step, place in navigation.trail.steps key step {
        <li id="step-{step}" class.ahead={step > navigation.trail.position}>
          <a
            id={if step == navigation.trail.position { "present-step" }}
            href={address.href(place, step: step)}
            aria-current={if step == navigation.trail.position { "step" }}
          >
            {place.title_in(library.notebook).text}
          </a>
        </li>
      }
    </ol>
    if navigation.trail.steps.size > 1 {
      <button class="ghost small" on.click={navigation.clear_trail()}>"Clear trail"</button>
    } else {
      <p class="hint">"Follow a link, and your way back appears here."</p>
    }
  </nav>
}
