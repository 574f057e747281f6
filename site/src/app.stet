// An auditor's register, which records each fault once and works out what it affects.
import ./frame { Frame, Missing }
import ./screens/check
import ./screens/checklist
import ./screens/component
import ./screens/components
import ./screens/finding
import ./screens/findings
import ./screens/journeys
import ./screens/overview
import ./screens/page
import ./screens/pages
import ./screens/report
import ./screens/retest

view NotFound() at else in Frame { <Missing what="screen"/> }
