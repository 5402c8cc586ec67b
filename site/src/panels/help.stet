import widgets/dialog
import widgets/shortcuts
import ../state/commands

pub view Help(on.close) {
  <dialog.Dialog class="help" aria-label="How to play" on.close={on.close()}>
    <header class="row">
      <h2>"How to play"</h2>
      <button class="primary end" on.click={on.close()}>"Got it"</button>
    </header>
    <div class="topics">
      <Topic title="Draw the runs">
        "Drag from a teammate to sketch their run, and tap or drag on the grass to add a leg. With the field in focus, the arrow keys move the end of the run, Shift and an arrow turns a corner, and Enter adds a leg. Everyone keeps to their run, with or without the ball."
      </Topic>
      <Topic title="Rank the passes">
        "Whoever has the ball plays the first pass on their list that no defender appears able to cut out, and keeps looking until there is one. A pass leads a runner. A lob clears heads, but is slow."
      </Topic>
      <Topic title="Time the pass">
        "“Holds it first” is how long a player keeps the ball before they look at their list. Tick “Sooner if closed down”, and they start looking as soon as a defender is within 4 m. They still only play a pass that looks open, and Biscuit doesn’t count."
      </Topic>
      <Topic title="Beat the defense">
        "They mark players and spaces, and the nearest goes for the ball. They can’t read your plan, and they can’t keep up with a sprint. There’s no offside in the park."
      </Topic>
      <Topic title="Mind the dog">
        "Biscuit is faster than anyone, and your players never think of him. When he sees a kick he bolts, head down, for where it’s going. So send him off with a decoy pass, and then play the other way."
      </Topic>
      <Topic title="Set up your own">
        "“Copy this situation” makes one of your own, and “Set up” lets you drag anyone, or type their place. With the field in focus, the arrow keys move the selected figure a meter, or a tenth with Shift. Everyone starts at least 2 m apart, and the defenders and Biscuit at least 5 m from Ana."
      </Topic>
    </div>
    <div class="wide-only"><shortcuts.Sheet commands={commands.all}/></div>
  </dialog.Dialog>
}

view Topic(title: Str, children: view()) {
  <section><h3>{title}</h3><p>children()</p></section>
}
