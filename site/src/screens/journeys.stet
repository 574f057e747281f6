import icons { Icon }
import ../forms/open_form { open_form }
import ../frame { Frame }
import ../parts/edit_buttons { EditButtons }
import ../parts/journey_steps { JourneySteps }
import ../parts/marks { VerdictBadge }
import ../rules/audit { Journey, JourneyId }
import ../store

view Journeys() at "/journeys" in Frame {
  <title>"Journeys · Findings Book"</title>
  <header>
    <hgroup><h1>"Journeys"</h1><p>"A journey passes only if every step does."</p></hgroup>
    <button
      class="primary"
      disabled={store.audit.pages.is_empty()}
      on.click={open_form(:new_journey)}
    >
      <Icon name={icons.plus}/>"Add a journey"
    </button>
  </header>
  if store.audit.pages.is_empty() {
    <div class="empty">
      <p>"A journey goes from page to page, so " <a href="/pages">"add some pages"</a> " first."</p>
    </div>
  } else if store.audit.journeys.is_empty() {
    <div class="empty">
      <p>"No journeys yet. Add something that people come to do, such as checking out."</p>
    </div>
  }
  for id, journey in store.audit.journeys key id { <JourneyCard id={id} journey={journey}/> }
}

view JourneyCard(id: JourneyId, journey: Journey) {
  <article class="card stack">
    <div class="row spaced">
      <h2>"{journey.name} " <VerdictBadge verdict={store.audit.journey_verdict(journey)}/></h2>
      <EditButtons
        name={journey.name}
        removal={:journey(id)}
        list="/journeys"
        on.open_form={open_form(:journey(id, journey))}
      />
    </div>
    <JourneySteps journey={journey}/>
  </article>
}
