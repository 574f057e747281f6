// The nodes are ordinary lists of links, and only the wires between them are drawn in SVG.
import ../rules/finding { FindingId }
import ../store
import ./spread { Column, Node, folded, spread_of }

// With more than this in a column, the diagram's two ends wouldn't fit on one screen.
const most_rows = 10

pub view SpreadDiagram(id: FindingId) {
  var shows_all = false
  live whole = spread_of(store.audit, id)
  live columns = if @shows_all { @whole } else { folded(@whole, most_rows) }

  <div class="spread" class.fixed={not store.audit.findings[id].is_open()}>
    for at, column in @columns key column.title {
      if at > 0 {
        <Wires from={@columns[at - 1].nodes.size} to={column.nodes}/>
      }
      <div class="column">
        <p class="title">{column.title}</p>
        <ul aria-label={column.title}>
          for position, node in column.nodes key position {
            <li>
              <a class="node" class.origin={at == 0} class.spared={node.is_spared} href={node.href}>
                {node.label}
                if not node.note.is_empty() { " " <small>{node.note}</small> }
              </a>
            </li>
          }
        </ul>
      </div>
    }
  </div>
  if @whole.any(column => column.nodes.size > most_rows) {
    <p>
      <button class="link" on.click={@shows_all = not @shows_all}>
        if @shows_all { "Show fewer" } else { "Show them all" }
      </button>
    </p>
  }
  if @columns.size == 1 { <p class="muted">"No page in the sample has this fault."</p> }
}

view Wires(from: Int, to: [Node]) {
  <div class="wires">
    <svg viewBox="0 0 100 100" preserveAspectRatio="none" aria-hidden="true">
      for position, node in to key position {
        for feeder in node.fed_by {
          start = middle(feeder, from)
          end = middle(position, to.size)
          <path class.spared={node.is_spared} d="M0 {start} C50 {start} 50 {end} 100 {end}"/>
        }
      }
    </svg>
  </div>
}

// How far down its column a node's middle is, in percent. A column's rows are all the same height.
fn middle(position: Int, count: Int) -> F64 { (F64(position) + 0.5) * 100.0 / F64(count) }
