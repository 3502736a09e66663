// Why a situation or a correction wasn't saved.
import ../rules/refusal { Refusal }

// This is beside its field and isn't a toast, which a phone's keyboard could cover.
pub view Advice<Field: Equal>(field: Field, refusal: Refusal<Field>?) {
  if refusal is some(refused) and refused.field == field {
    <small class="danger" role="alert">{refused.advice}</small>
  }
}
