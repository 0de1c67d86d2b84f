import ../rules/numbers

// A browser's own number field drops the keys that it doesn't like, so 2,5 would arrive as 25. This
// one passes on all that was typed. The up and down keys still step it.
pub view WholeField(number: Int, on.enter: Text, ...input) {
  fn step(typed: Str, change: Int) {
    on.enter(if numbers.whole(typed)?.checked_add(change) is some(next) { "{next}" } else { typed })
  }

  <input
    role="spinbutton"
    aria-valuenow={number}
    inputmode="numeric"
    autocomplete="off"
    value="{number}"
    on.change={on.enter(value)}
    on.keydown.up.prevent={step(value, 1)}
    on.keydown.down.prevent={step(value, -1)}
    ...
  />
}
