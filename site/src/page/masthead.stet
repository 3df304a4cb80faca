// The title, the basket, how far the summer has got, and the latest news.
import icons { Icon }
import ../rules/calendar { Date, building_days, summer_ticks }
import ../rules/cargo { Clay }
import ../rules/stock { Stock }
import ./game
import ./parts { Swatch }

pub view Masthead() {
  live date_text = describe(game.colony.date)

  <header class="masthead panel">
    <h1>"Pots Left Unattended"</h1>
    if game.contest.basket() is some(basket) { <Basket basket={basket}/> }
    <p class="date">{@date_text}</p>
    <progress
      aria-label="How far the summer has gone"
      max={summer_ticks}
      value={game.colony.date.tick}
    ></progress>
  </header>
  if game.headline is some(text) { <p class="headline panel">{text}</p> }
}

// Its pictures are those of the toolbar's buttons.
view Basket(basket: Stock) {
  <p class="basket">
    "Basket"
    <Swatch hex={Clay.terracotta.hex}/><b>"{basket.pellets}"</b>
    <span class="sr-only">
      if basket.pellets == 1 { "pellet" } else { "pellets" }
    </span>
    <Icon name={icons.worm} class="green"/><b>"{basket.caterpillars}"</b>
    <span class="sr-only">
      if basket.caterpillars == 1 { "caterpillar" } else { "caterpillars" }
    </span>
  </p>
}

fn describe(date: Date) -> Text {
  if date.is_hatching_day() { return "Summer {date.summer}, hatching day" }
  part = if date.is_night() { "night" } else { "day" }
  "Summer {date.summer}, {part} {date.day()} of {building_days}"
}
