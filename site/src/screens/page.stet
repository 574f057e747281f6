import ../forms/open_form { open_form }
import ../frame { Frame, Missing }
import ../parts/edit_buttons { EditButtons }
import ../parts/carried_sheet { CarriedSheet }
import ../parts/check_row { CheckRow, Sheet }
import ../parts/marks { VerdictBadge, tally }
import ../parts/page_tree { PageTree, read_part }
import ../parts/reasons { Reasons }
import ../parts/worksheet { Worksheet }
import ../rules/audit { PageId }
import ../store

// `part` is "own" for the page's own content, or a component's id. Anything else is the whole page.
view PageScreen(number: Int, edit part: Text = "") at "/pages/{number}" in Frame {
  id = PageId(number)

  if store.audit.pages.has(id) {
    <Details id={id} part={edit @part}/>
  } else {
    <Missing what="page"/>
  }
}

view Details(id: PageId, edit part: Text) {
  live subject = read_part(store.audit, id, @part)

  page = store.audit.pages.get(id) else return

  <title>"{page.name} · Findings Book"</title>
  <header>
    <hgroup>
      <p class="crumb">
        <a href="/pages">"Pages"</a>if not page.address.is_empty() { " · {page.address}" }
      </p>
      <h1>"{page.name} " <VerdictBadge verdict={store.audit.page_verdict(id)}/></h1>
    </hgroup>
    <EditButtons
      name={page.name}
      removal={:page(id)}
      list="/pages"
      on.open_form={open_form(:page(id, page))}
    />
  </header>
  <div class="with-aside leading">
    <section>
      <h2>"What's on it"</h2>
      <PageTree page={id} selected={@subject} on.select={@part = value}/>
      <p class="muted"><small>"A component's mark leaves out what it holds."</small></p>
    </section>
    <section>
      match @subject {
        none => <WholePage id={id}/>
        some(:page(_)) => {
          <h2>"Own content"</h2>
          <p class="muted">"Everything on the page that isn't one of its components."</p>
          <Worksheet subject={:page(id)}/>
        }
        some(:component(component)) => <CarriedSheet
          page={id}
          component={component}
          key={component}
        />
      }
    </section>
  </div>
}

view WholePage(id: PageId) {
  <h2>"Whole page"</h2>
  <p class="muted">
    "These verdicts follow from the page's components and "
    <a href="/pages/{id}?part=own">"the results for its own content"</a>"."
  </p>
  <p class="muted sheet-head">
    {tally(store.checklist.map(check => store.audit.verdict(id, check)))}
  </p>
  <Sheet label="Verdicts">
    for check in store.checklist {
      <CheckRow check={check}>
        view reasons() { <Reasons page={id} check={check}/> }
        <VerdictBadge verdict={store.audit.verdict(id, check)}/>
      </CheckRow>
    }
  </Sheet>
}
