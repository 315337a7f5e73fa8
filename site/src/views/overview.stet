import icons { Icon }
import ../state
import ./dial { Dial }
import ./timeline { Timeline }

pub view Overview() {
  <section class="overview dark" aria-label="Overview">
    <Dial/>
    <Timeline/>
    <p class="legend">
      if state.is_first_visit {
        <strong>"This is an example. Try Seoul's handover, or hold Brazil."</strong>
      }
      <span><Icon name={icons.sunrise}/>"Opening"</span>
      <span><Icon name={icons.megaphone}/>"Announcement"</span>
      <span><i class="owned"></i>"Colored by owner"</span>
      <span><i class="unowned"></i>"No owner"</span>
      <span><i class="finished"></i>"Finished"</span>
    </p>
  </section>
}
