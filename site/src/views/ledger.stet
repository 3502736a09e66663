// Every settled bill in one table, with a column for each payer.
import fields
import extra/data_table
import ../draft
import ../rules/money { Usd, dollars }
import ../rules/neighbors { Neighbors }
import ../rules/stories { Situation }
import ../rules/trial { Trial }

data Entry { id: Text, item: Text, situation: Text, bill: Usd, shares: List<Usd> }
Entry is fields.Fields

// A move that's been added to a story may change its shares, and its title doesn't mention one.
fn caption(situation: Situation, neighbors: Neighbors) -> Text {
  if not situation.is_what_if and situation.has_added_move() and situation.mover is some(mover) {
    return "{situation.title()}, with {neighbors.name(mover)} moved away"
  }

  situation.title()
}

fn entries(trial: Trial, neighbors: Neighbors) -> List<Entry> {
  var found = List<Entry>()
  for position, outcome in trial.outcomes() {
    for finding in outcome.findings {
      :settled(:shares(split)) = finding.verdict else continue
      item = finding.line.item
      found.push(Entry {
        id: "{position}-{item.slug()}",
        item: if item.kind() == :income {
          "{item.capitalized_label()} (received)"
        } else {
          item.capitalized_label()
        },
        situation: caption(outcome.situation, neighbors),
        bill: split.bill,
        shares: split.shares,
      })
    }
  }

  found
}

// A payer's column is named by the position of their share.
fn columns_for(payers: [Text]) -> List<data_table.Column> {
  [data_table.column("item", "What", width: 330, cell_class: "wrap")]
    + List.filled_by(
      payers.size,
      i => data_table.column("{i}", payers[i], numeric: true, has_data: false),
    )
    + [data_table.column("bill", "Whole bill")]
}

pub view Ledger() {
  live rows = entries(draft.results, draft.form.neighbors)
  live columns =
    columns_for(draft.form.neighbors.all.map(neighbor => neighbor.name()) + ["A guest"])
  live table = data_table.table(@rows, entry => entry.id, @columns, is_paged: false)

  <data_table.Table
    table={@table}
    label="Settled bills"
    empty="No bill is settled yet."
    class="ledger"
  >
    view cell(entry, field) {
      if field.to_int() is some(position) and entry.shares.get(position) is some(share) {
        if share == 0 { <span class="muted">"–"</span> } else { {dollars(share)} }
      } else if field == "bill" {
        <b>{dollars(entry.bill)}</b>
      } else {
        "{entry.item} " <small class="muted">{entry.situation}</small>
      }
    }
  </data_table.Table>
}
