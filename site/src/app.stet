// An auditor's register, which records each fault once and works out what it affects.
import widgets/dialog
import ./example { example_book }
import ./forms/exception_form { ExceptionForm }
import ./forms/form_dialog { FormDialog }
import ./forms/retest_form { RetestForm }
import ./forms/statuses_form { StatusesForm }
import ./frame { Frame, Missing }
import ./parts/worksheet { Worksheet }
import ./rules/audit { Audit }
import ./rules/book { Book }
import ./rules/client_statuses { take_statuses }
import ./screens/check
import ./screens/checklist
import ./screens/component
import ./screens/components
import ./screens/finding
import ./screens/findings
import ./screens/journeys
import ./screens/overview
import ./screens/page
import ./screens/pages
import ./screens/report
import ./screens/retest
import ./store

// Each kind of evidence has one form, so no other, such as the one for a claimed fix, can give a
// pass.
claim never uses Audit.record except [Worksheet, example_book]
claim never uses Audit.make_exception except [ExceptionForm, example_book]
claim never uses Audit.remove_exception except [ExceptionForm]
claim never uses Book.retest except [RetestForm, example_book]
claim never uses Book.withdraw_finding except [finding.withdraw]

// A client's file changes the book only from the form that shows what it will do.
claim never uses take_statuses except [StatusesForm]

// A screen's rows and details come and go with another tab's changes, so only the frame draws a
// form.
claim never uses FormDialog except [Frame]

// No question is asked without looking at whether another tab changed the book meanwhile.
claim never uses dialog.confirm except [store.confirm]

// Nothing is saved without first looking for another tab's save, even once a save has failed.
claim before store.save(_) { store.catch_up called }
claim before store.write(_) { store.is_overtaken returned false }

view NotFound() at else in Frame { <Missing what="screen"/> }
