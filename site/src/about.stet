// The story behind the page, and how to use it.
import icons { Icon }
import widgets/dialog
import widgets/shortcuts
import ./keys

pub view About() {
  var is_open = false

  <button class="ghost" on.click={@is_open = true}><Icon name={icons.info}/>"About"</button>
  if @is_open {
    <dialog.Dialog class="about dark" aria-label="About this page" on.close={@is_open = false}>
      <h2 tabindex="-1" autofocus>"The best part was the foam"</h2>
      <p>
        "On a Maya vase that was painted some 1,300 years ago, and is now in Princeton, a woman "
        "pours chocolate from one jar into another on the floor. A fast stream drags air down "
        "with it, and the air comes back up as froth."
      </p>
      <p>
        "A batch here is 8,000 units, which is one " <i>"pik"</i> ", the number by which cacao "
        "beans were counted. The scale on the wall is in tens of centimeters, where a dot is one "
        "and a bar is five. The jars are cut away so that you can see inside."
      </p>
      <h3>"To pour"</h3>
      <p>
        "Drag a jar into the air, and it stays there. Tip it by its jade bead, or with the wheel. "
        "Or press Pour, which aims and tips for you, and leaves you to choose the height."
      </p>
      <h3>"To serve"</h3>
      <p>
        "Call the guests, and five come in turn. Each wants 1,200 units, under a thicker head than "
        "the last. Raise the froth from jar to jar, fill the cup, and serve it before it drains. "
        "Waste too much, and someone goes without."
      </p>
      <p>
        "To choose who drinks next, click or tap a guest's picture or their name in the list, or "
        "press 1 to 5. The best head comes out first, so you may want to begin with the king."
      </p>
      <shortcuts.Sheet commands={keys.commands}/>
      <button class="primary" on.click={@is_open = false}>"Back to the jars"</button>
    </dialog.Dialog>
  }
}
