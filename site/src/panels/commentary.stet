// The play-by-play beside a replay. It fills in as the replay goes, so it doesn't spoil the ending.
import icons { Icon }
import ../rules/pitch { seconds_at }
import ../rules/story { Entry }
import ../state/clock
import ../state/playback

pub view Commentary() {
  live shown = playback.entries.filter(it => it.tick <= clock.farthest_tick)
  live current_tick = @shown.last_where(it => it.tick <= clock.tick and not it.is_dog)?.tick

  <section class="panel commentary">
    <h2>"Play by play"</h2>
    <ol class="entries" follow={@shown.size}>
      for i, entry in @shown key i {
        <Item entry={entry} is_current={@current_tick == entry.tick and not entry.is_dog}/>
      }
    </ol>
    <p class="muted">"Pick a line to see that moment on the field."</p>
  </section>
}

view Item(entry: Entry, is_current: Bool) {
  <li class="entry" class.about-dog={entry.is_dog} aria-current={is_current}>
    <button class="plain" on.click={playback.seek(entry.tick)}>
      <span class="time">"{seconds_at(entry.tick).to_fixed(2)} s "</span>
      <span class="title">{entry.title}</span>
      if entry.is_dog { <Icon name={icons.paw_print}/> }
    </button>
    <ol>
      for rank, verdict in entry.verdicts key rank {
        <li class="verdict {verdict.ruling.name}">
          <span class="rank">"{rank + 1} "</span>
          <span>"{verdict.pass} "</span>
          <b>"{verdict.ruling.label} "</b>
          <small>{verdict.reason}</small>
        </li>
      }
    </ol>
  </li>
}
