import widgets/dialog
import widgets/shortcuts
import ../state/commands

pub view Help() {
  <dialog.Dialog class="help" aria-label="How it works" on.close={commands.close_help()}>
    <h2 tabindex="-1" autofocus>"How it works"</h2>
    <p>
      "Concrete shortens under load: a little at once, and more over the years as it creeps and dries. The slim outer columns shorten more than the thick core, so floors that were cast flat end up tilted. The cure is to cast each support a little high, and let it settle into place."
    </p>
    <ul>
      <li>
        <strong>"Settlement"</strong>
        " counts only what happens after a floor is poured. What the storeys under it had already lost is made up that day."
      </li>
      <li>
        <strong>"Out of level"</strong>
        " is the largest gap between two of a floor's supports, or between one and the design level."
      </li>
      <li>
        <strong>"Clips wait their turn."</strong>
        " A pour waits for the floors beneath it, cladding waits for its floor, and a pause stops all work."
      </li>
      <li>
        <strong>"Corrections are for one date."</strong>
        " Floors are high before it, and go on sinking after. They don't take out the lean."
      </li>
      <li>
        <strong>"Corrections come in steps."</strong>
        " Set Step to the thickness of your packers, and each suggestion is rounded to a multiple of it. If that would leave a floor outside the tolerance, the page uses a finer step and says so. Changing the step changes no cast height."
      </li>
      <li>
        <strong>"Cast floors are fixed."</strong>
        " Once you count a floor as cast, it keeps its pour date and heights, and is named if it will miss the tolerance. Surveys compares what you measure on it with the forecast."
      </li>
    </ul>
    <h3>"Keys"</h3>
    <p>
      "The arrow keys move the ruler, a clip or the flag by a day, or with Shift by a week. Delete removes a clip, and Escape calls off a drag."
    </p>
    <shortcuts.Sheet commands={commands.all}/>
    <p class="muted">
      "This is a simple model, for learning and first estimates. It leaves out reinforcement, the foundations, temperature, and any load that the floors pass from one support to another."
    </p>
    <footer><button on.click={commands.close_help()}>"Close"</button></footer>
  </dialog.Dialog>
}
