import ../forms/open_form { open_form }
import ../frame { Frame, Missing }
import ../parts/edit_buttons { EditButtons }
import ../parts/worksheet { Worksheet }
import ../rules/nesting { ComponentId, routes_to }
import ../store
import ../wording { route_name }

view ComponentScreen(number: Int) at "/components/{number}" in Frame {
  id = ComponentId(number)

  if store.audit.components.has(id) { <Details id={id}/> } else { <Missing what="component"/> }
}

view Details(id: ComponentId) {
  component = store.audit.components.get(id) else return

  <title>"{component.name} · Findings Book"</title>
  <header>
    <hgroup>
      <p class="crumb"><a href="/components">"Components"</a></p>
      <h1>{component.name}</h1>
    </hgroup>
    <EditButtons
      name={component.name}
      removal={:component(id)}
      list="/components"
      on.open_form={open_form(:component(id, component))}
    />
  </header>
  <div class="with-aside">
    <section>
      <h2>"Results"</h2>
      if not component.parts.is_empty() {
        <p class="muted holds">
          "These cover its own content. What it holds is tested separately: "
          for at, part in component.parts key part {
            if at > 0 { ", " }
            <a href="/components/{part}">{store.audit.components[part].name}</a>
          }
          "."
        </p>
      }
      <Worksheet subject={:component(id)}/>
    </section>
    <Uses id={id}/>
  </div>
}

view Uses(id: ComponentId) {
  audit = store.audit
  pages = audit.pages_with(id)

  <section>
    <h2>"Carried to {pages.size.with_noun("page", "pages")}"</h2>
    if pages.is_empty() { <p class="muted">"No page in the sample has it yet."</p> }
    <ul class="list uses">
      for page in pages {
        routes = routes_to(audit.components, audit.pages[page].parts, id)
        <li>
          <div>
            <a href="/pages/{page}?part={id}">{audit.pages[page].name}</a>
            " "
            <small>{routes.map(route => route_name(audit, route)).join("; ")}</small>
            for spot, _ in audit.exceptions if spot.page == page and spot.component == id key spot {
              " " <small class="warning">"Exception for {audit.checks[spot.check].code}"</small>
            }
          </div>
        </li>
      }
    </ul>
  </section>
}
