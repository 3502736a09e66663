// An agreement form for neighbors who share a car. The rules are in rules/, what's been entered is
// in draft.stet, and each screen has a file in views/.
import ./draft
import ./rules/example { example_form }
import ./rules/form { Form }
import ./views/add_term
import ./views/agreement_screen
import ./views/correct_line
import ./views/finding_card
import ./views/own_terms
import ./views/question_card
import ./views/board_screen
import ./views/frame { Frame, Nowhere }
import ./views/neighbors_screen
import ./views/questions_screen
import ./views/shared_screen
import ./views/situation_screen
import ./views/sketch_screen
import ./views/welcome_screen

// A term or a choice gets into a form only from the control that offers it, or with the example.
claim never uses Form.adopt except [
  question_card.choose,
  add_term.AddTermDialog,
  own_terms.OwnTerms,
  example_form,
]

claim never uses Form.rule except [finding_card.choose]

// A correction rewords a term, so it too comes only from its own control. Undo tries one on a copy.
claim never uses Form.correct except [correct_line.CorrectLineDialog, draft.leads_to]

view Missing() at else in Frame {
  <Nowhere/>
}
