// What surrounds every screen.
import icons { Icon }
import router
import widgets/tooltips

pub view Frame(children: view()) {
  <div class="shell side">
    <header>
      <button class="skip" on.click={Window.focus("main")}>"Skip to the content"</button>
      <a class="brand" href="/"><Icon name={icons.book_open_check}/>"Findings Book"</a>
      <nav aria-label="Sections">
        <a href="/" aria-current={current("")}><Icon name={icons.layout_grid}/>"Overview"</a>
        <a href="/findings" aria-current={current("findings")}>
          <Icon name={icons.flag}/>"Findings"
        </a>
      </nav>
    </header>
    <main id="main" class="flow" tabindex="-1">children()</main>
    <tooltips.Tooltips/>
  </div>
}

fn current(section: Str) -> Literal? {
  if (router.segments().first() else "") == section { "page" } else { none }
}

pub view Missing(what: Str) {
  <title>"Not found · Findings Book"</title>
  <div class="empty">
    <h1>"There's no such {what}"</h1>
    <p>"It may have been removed, or belong to another book."</p>
    <a class="button" href="/">"Go to the overview"</a>
  </div>
}
