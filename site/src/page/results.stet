// The table of how each mother did on the last hatching day.
import extra/data_table
import widgets/dialog
import ../life/report { Report, Score }
import ./parts { Star, Swatch }
import ./rosettes
import ./words

const columns = [
  data_table.column("name", "Mother"),
  data_table.column("jars", "Jars", width: 80, numeric: true),
  data_table.column("sealed_early", "Sealed early", numeric: true),
  data_table.column("daughters", "Daughters", numeric: true),
  data_table.column("cuckoos", "Cuckoos", numeric: true),
  data_table.column("lost", "Lost", width: 80, numeric: true),
]

pub view Results(report: Report, backed: Score?, on.close) {
  live table = data_table.table(report.scores, score => score.name, columns, is_paged: false)

  <dialog.Dialog class="results" aria-label="Hatching results" on.close={on.close()}>
    <h2 tabindex="-1" autofocus>"Hatching day, summer {report.summer}"</h2>
    <p class="verdict">{words.verdict(report)}</p>
    if backed is some(score) { <p class="backing">{words.backing(report, score)}</p> }
    <p class="rosettes">{words.rosette_count(rosettes.ledges.size)}</p>
    <data_table.Table table={@table} label="How each mother did" cards={false}>
      view cell(score, field) {
        match field {
          "name" => {
            hex = score.temperament.hex
            if score == backed { <Star hex={hex}/> } else { <Swatch hex={hex}/> }
            " {score.temperament.label} {score.name}"
          }
          else => "{@table.cell_text(score, field)}"
        }
      }
    </data_table.Table>
    <p class="outlook">
      "A jar is lost if its grub starves, or it's never sealed. "
      "Daughters take over the ledges, and take after their mothers. They'll have {report.cuckoos_next_summer()} cuckoos to deal with."
    </p>
    <footer>
      <button type="button" class="primary" on.click={on.close()}>"Back to the wall"</button>
    </footer>
  </dialog.Dialog>
}
