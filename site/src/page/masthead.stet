// The title, how far the summer has got, and the latest news.
import ../rules/calendar { Date, building_days, summer_ticks }
import ./game

pub view Masthead() {
  live date_text = describe(game.colony.date)

  <header class="masthead panel">
    <h1>"Pots Left Unattended"</h1>
    <p class="date">{@date_text}</p>
    <progress
      aria-label="How far the summer has gone"
      max={summer_ticks}
      value={game.colony.date.tick}
    ></progress>
  </header>
  if game.headline is some(text) { <p class="headline panel">{text}</p> }
}

fn describe(date: Date) -> Text {
  if date.is_hatching_day() { return "Summer {date.summer}, hatching day" }
  part = if date.is_night() { "night" } else { "day" }
  "Summer {date.summer}, {part} {date.day()} of {building_days}"
}
