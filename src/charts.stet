// Draws small family trees, as rows of text.
import ./family { Family }
import ./register { Register }
import ./tree { Id }

// A row's `branches` are the lines that lead to its label. `continuation` is what goes under them
// if the label has to be wrapped.
pub data Row { branches: Text, continuation: Text, label: Text }

// `named` has everyone in the chart, for the name list.
pub data Chart { rows: List<Row> = [], named: List<Id> = [] }

type Direction = up | down

type Artist {
  family: read Family,
  register: read Register,
  direction: Direction,
  chart: Chart = Chart {},
}

// A person's children and grandchildren.
pub fn descendants(family: Family, register: Register, id: Id) -> Chart {
  var artist = Artist { family, register, direction: :down }
  artist.draw(id, "", "", "", generations: 2)
  artist.chart
}

// A person's parents, grandparents and great-grandparents.
pub fn ancestors(family: Family, register: Register, id: Id) -> Chart {
  var artist = Artist { family, register, direction: :up }
  artist.draw(id, "", "", "", generations: 3)
  artist.chart
}

// Each relative comes with a remark on how they're linked to the person.
fn Artist.relatives(self, id: Id) -> List<(Id, Text)> {
  tree = @family.tree
  match @direction {
    :up => tree.parents[id].map(
      parent => (parent.id, if parent.link is :adoption { ", by adoption" } else { "" })
    )
    :down => tree.children[id].map(
      child => (child, if tree.is_adopted_by(child, id) { ", adopted" } else { "" })
    )
  }
}

fn Artist.draw(edit self, id: Id, remark: Str, branches: Str, below: Str, generations: Size) {
  person = @family.people[id]
  number = if @register.number(id) is some(n) { "{n}. " } else { "" }
  relatives = if generations > 0 { @relatives(id) } else { [] }
  @chart.named.push(id)
  @chart.rows.push(Row {
    branches,
    continuation: "{below}{if relatives.is_empty() { "  " } else { "│ " }}",
    label: "{number}{person.name.full()}{person.lifespan()}{remark}",
  })

  for at, (relative, how) in relatives {
    (fork, stem) = if at == relatives.size - 1 { ("└─ ", "   ") } else { ("├─ ", "│  ") }
    @draw(relative, how, "{below}{fork}", "{below}{stem}", generations - 1)
  }
}
