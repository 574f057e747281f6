// The nodes are ordinary lists of links, and only the wires between them are drawn in SVG.
import ../rules/finding { FindingId }
import ../store
import ./spread { Column, Node, spread_of }

pub view SpreadDiagram(id: FindingId) {
  live columns = spread_of(store.audit, id)

  <div class="spread" class.fixed={not store.audit.findings[id].is_open()}>
    for at, column in @columns key column.title {
      if at > 0 {
        <Wires from={@columns[at - 1].nodes.size} to={column.nodes}/>
      }
      <div class="column">
        <p class="title">{column.title}</p>
        <ul aria-label={column.title}>
          for position, node in column.nodes key position {
            <li>
              <a class="node" class.origin={at == 0} class.spared={node.is_spared} href={node.href}>
                {node.label}
                if not node.note.is_empty() { " " <small>{node.note}</small> }
              </a>
            </li>
          }
        </ul>
      </div>
    }
  </div>
  if @columns.size == 1 { <p class="muted">"No page in the sample has this fault."</p> }
}

view Wires(from: Int, to: [Node]) {
  <div class="wires">
    <svg viewBox="0 0 100 100" preserveAspectRatio="none" aria-hidden="true">
      for position, node in to key position {
        for feeder in node.fed_by {
          start = middle(feeder, from)
          end = middle(position, to.size)
          <path class.spared={node.is_spared} d="M0 {start} C50 {start} 50 {end} 100 {end}"/>
        }
      }
    </svg>
  </div>
}

// How far down its column a node's middle is, in percent. A column's rows are all the same height.
fn middle(position: Int, count: Int) -> F64 { (F64(position) + 0.5) * 100.0 / F64(count) }
