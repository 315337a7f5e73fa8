import ../rules/journal
import ../rules/words
import ../state
import ../zone

pub view LogScreen() {
  live entries = journal.entries(state.run)

  <section class="panel log">
    <h2>"What has happened"</h2>
    if @entries.is_empty() {
      <p class="muted">"Finished steps, holds and handovers will appear here."</p>
    }
    <ol>
      for i, entry in @entries key i {
        <li class="studio-{entry.by else -1}">
          <time datetime={words.machine_moment(entry.at)}>
            {words.moment(entry.at, zone.offset)}
          </time>
          <div>
            <strong>{entry.headline}</strong>
            if entry.by is some(id) {
              <span class="muted">" · {state.run.plan.studios[id].name}"</span>
            }
            for n, line in entry.details key n {
              if not line.is_empty() { <p>{line}</p> }
            }
          </div>
        </li>
      }
    </ol>
  </section>
}
