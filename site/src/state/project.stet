// The plan, which is saved in the browser, and the history of its changes.
import storage
import extra/undo
import widgets/toasts
import ../drawing/axis { Axis }
import ../examples { Example }
import ../rules/editing { Edit, edited }
import ../rules/entries { Field }
import ../rules/forecast { Forecast }
import ../rules/plan { Plan }
import ../rules/refusal { Refusal }
import ../rules/schedule { Schedule }

var history = undo.History<Plan>.new(max_steps: 200)

// Undo mustn't erase what another tab has done.
live store = storage.slot("tower-plan", Example.office.plan(), on.outside_change: @history.clear())

pub live is_unreadable = @store.is_unreadable

// An edit that's shown, but hasn't been made.
pub var preview: Edit? = none

// A preview that would be refused shows nothing, and its drop says why.
pub live plan = match @preview {
  some(change) => edited(@store.value, change) catch _ { @store.value }
  none => @store.value
}

pub live forecast = Forecast(@plan)

// The scale ignores the preview, so that it holds still under a drag.
pub live axis = Axis(Schedule(@store.value.clips).end())

pub live can_undo = @history.can_undo()
pub live can_redo = @history.can_redo()

pub fn show_preview(change: Edit?) { @preview = change }

// Returns false if the edit is refused, and says why.
pub fn apply(change: Edit) -> ignorable Bool {
  apply_or_fail(change) catch refusal {
    refuse(refusal)
    return false
  }

  true
}

pub fn apply_or_fail(change: Edit) {
  var next = copy @store.value
  @history.change(edit next, it => it = edited(copy it, change))
  @store.set(next)
}

// Makes the edit that an entry in a number's field asks for, or says why not.
pub fn enter(field: Field, typed: Str) {
  if read_entry(field, typed) is some(change) { apply(change) }
}

// Returns none if the entry is refused, and says why.
pub fn read_entry(field: Field, typed: Str) -> Edit? {
  field.edit_for(typed, @plan) catch refusal {
    refuse(refusal)
    none
  }
}

pub fn refuse(refusal: Refusal) { toasts.show(refusal.words()) }

pub fn go_back() {
  var next = copy @store.value
  if @history.undo(edit next) { @store.set(next) }
}

pub fn go_forward() {
  var next = copy @store.value
  if @history.redo(edit next) { @store.set(next) }
}
