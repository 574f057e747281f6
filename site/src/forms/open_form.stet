// The one form that's open. The frame draws it, and not the screen that it was opened from, since
// another tab can take away whatever that screen shows.
import router
import ../rules/audit { Check, CheckId, Exception, Journey, JourneyId, Page, PageId, Spot }
import ../rules/client_csv { Row }
import ../rules/finding { Finding, FindingId, Place }
import ../rules/nesting { Component, ComponentId }
import ./check_forms { AddChecksForm, CheckForm }
import ./claim_form { ClaimForm }
import ./component_form { ComponentForm }
import ./cover_forms { CoverForm, NewAuditForm }
import ./exception_form { ExceptionForm }
import ./finding_form { EditFindingForm, NewFindingForm }
import ./journey_form { JourneyForm }
import ./merge_form { MergeForm }
import ./page_form { PageForm }
import ./retest_form { RetestForm }
import ./statuses_form { StatusesForm }

// One that edits a record has its own copy, which it starts from.
pub type Form =
  | new_audit
  | cover
  | new_checks
  | check(CheckId, Check)
  | new_page
  | page(PageId, Page)
  | new_component
  | component(ComponentId, Component)
  | new_journey
  | journey(JourneyId, Journey)
  | exception(Spot, Exception?)
  | new_finding(CheckId?, Place?)
  | finding(FindingId, Finding)
  | new_claim(FindingId)
  | retest(FindingId, PageId?)
  | merge
  | statuses(List<Row>)

var shown: Form? = none

pub fn open_form(take form: Form) { @shown = form }

fn close() { @shown = none }

pub view OpenForm() {
  // It goes when she leaves its screen, but not when the screen follows another tab's merge.
  task close_on_leaving {
    restart on router.url

    if router.arrival != :replaced { close() }
  }

  form = @shown else return

  match form {
    :new_audit => <NewAuditForm on.close={close()}/>
    :cover => <CoverForm on.close={close()}/>
    :new_checks => <AddChecksForm on.close={close()}/>
    :check(id, saved) => <CheckForm id={id} saved={saved} on.close={close()}/>
    :new_page => <PageForm on.close={close()}/>
    :page(id, saved) => <PageForm id={id} saved={saved} on.close={close()}/>
    :new_component => <ComponentForm on.close={close()}/>
    :component(id, saved) => <ComponentForm id={id} saved={saved} on.close={close()}/>
    :new_journey => <JourneyForm on.close={close()}/>
    :journey(id, saved) => <JourneyForm id={id} saved={saved} on.close={close()}/>
    :exception(spot, saved) => <ExceptionForm spot={spot} saved={saved} on.close={close()}/>
    :new_finding(check, place) => <NewFindingForm
      for_check={check}
      found_at={place}
      on.close={close()}
    />
    :finding(id, saved) => <EditFindingForm id={id} saved={saved} on.close={close()}/>
    :new_claim(id) => <ClaimForm id={id} on.close={close()}/>
    :retest(id, page) => <RetestForm id={id} suggested={page} on.close={close()}/>
    :merge => <MergeForm on.close={close()}/>
    :statuses(rows) => <StatusesForm rows={rows} on.close={close()}/>
  }
}
