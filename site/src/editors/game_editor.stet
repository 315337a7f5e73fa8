import time
import ../rules/plan { Plan }
import ./form { Frame }

pub view GameEditor(saved: Plan) {
  var game = saved.game
  var date: time.Date? = time.Date.from_day_number(saved.launch_day)
  var problem: Text? = none

  fn save() {
    (name, day) = (form.required(@game, "the game's name"), form.required_day(@date))
    form.commit(:set_game(name, day))
  }

  <Frame title="The launch" problem={@problem} on.save={@problem = form.attempt(() => save())}>
    <label>"Name" <input value={edit @game}/></label>
    <label>"Launch day" <input type="date" value={edit @date}/></label>
    <p class="muted">"Simultaneous steps move by as many days as launch day does."</p>
  </Frame>
}
